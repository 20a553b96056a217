// Objections. Only a ruling that she has made or revived in this round is open to one.
part of game

// An objection that goes on to a quote stays an objection if the quote points to no ruling, or to
// one that she has made or revived in this round.
fn Game.outranks_objection(self, reference: Reference) -> Bool {
  hers = @her_own_moves().map(at => @record.book[at])
  match (reference, @argument.last_subject) {
    (:subject(subject), _) | (:vague, some(subject)) =>
      hers.all(ruling => ruling.excuse.subject != subject)
    (:round(round), _) => hers.all(ruling => ruling.made_in != round)
    (:last_round, _) => hers.all(ruling => ruling.made_in != @record.round() - 1)
    (:vague, none) | (:unclear, _) => false
  }
}

fn Game.hear_objection(edit self, subject: Subject?) {
  if subject is some(named) { @argument.last_subject = named }
  at = @her_own_moves().last_where(at => {
    ruling = @record.book[at]
    ruling.governs(@record.round()) and (subject is none or subject == ruling.excuse.subject)
  }) else return @say(:groundless)

  @argument.last_subject = @record.book[at].excuse.subject
  var without = copy @record
  without.waive(at)
  is_free = without.leader() == :cook
  if not scheming.gives_way(@mood, is_free, @argument.has_given_way) {
    @say(:overruled)
    if @argument.has_overruled { @stir(:nagged) }
    @argument.has_overruled = true
    return
  }

  @record.waive(at)
  @argument.has_given_way = true
  @say(:sustained)
  @narrate(
    "The {@record.book[at].excuse.subject.title} ruling is lifted from this round. She still said it."
  )
  @show_counts()
  if @mood == :fond {
    @argument.has_yielded = true
    @stir(:did_favor)
  }
}
