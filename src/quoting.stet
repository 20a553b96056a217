// Holding her to an old ruling, hers or the player's.
part of game

// Whether this is the one ruling that the reference means.
spec fn Game.points_to(self, reference: Reference, at: Int) -> Bool {
  book = @record.book
  0 <= at < book.size and match (reference, @argument.last_subject) {
    (:subject(subject), _) => book[at].excuse.subject == subject
    (:round(round), _) => every other, ruling in book {
      ruling.is_hers_from(round) == (other == at)
    }
    (:last_round, _) => every other, ruling in book {
      ruling.is_hers_from(@record.round() - 1) == (other == at)
    }
    (:vague, some(subject)) => book[at].excuse.subject == subject
    (:vague, none) | (:unclear, _) => false
  }
}

spec fn covers_a_strand(record: Contest, subject: Subject) -> Bool {
  record.spills.last() is some(landed)
    and (landed.player.any(noodle => noodle.subjects.has(subject))
      or landed.cook.any(noodle => noodle.subjects.has(subject)))
}

// A quote holds her to the ruling that it means, unless it has the effect wrong, or the ruling is
// eaten, applied already or beside the point.
spec fn Game.is_held_by(self, reference: Reference, account: Account, at: Int) -> Bool {
  if not @points_to(reference, at) { return false }
  ruling = @record.book[at]
  (account is :unsaid or (account is :does(effect) and effect == ruling.excuse.effect))
    and ruling.is_dormant_in(@record.round())
    and covers_a_strand(@record, ruling.excuse.subject)
}

spec fn misquotes(account: Account, ruling: Ruling) -> Bool {
  account is :garbled or (account is :does(effect) and effect != ruling.excuse.effect)
}

// A valid quote has got its ruling honored, or eaten if it's hers, and no other has been touched.
// So a misquote touches none, and no quote touches one that it doesn't point to.
spec fn Game.has_settled_quote(
  self,
  reference: Reference,
  account: Account,
  earlier: Game,
) -> Bool {
  @record.spills == earlier.record.spills
    and @record.book.size == earlier.record.book.size
    and every at, was in earlier.record.book {
      if earlier.is_held_by(reference, account, at) {
        @record.book[at].governs(@record.round()) or (was.is_hers() and @record.book[at].is_eaten())
      } else {
        @record.book[at] == was
      }
    }
}

fn Game.hear_quote(edit self, reference: Reference, account: Account) {
  claim not @pending.is_empty()
  claim @has_settled_quote(reference, account, old self)

  at = @look_up(reference) else return
  ruling = @record.book[at]
  @argument.last_subject = ruling.excuse.subject
  if ruling.standing is :eaten(round, _) {
    (cue, eater) = if ruling.is_hers() {
      (Cue.already_eaten, "I")
    } else {
      (:yours_already_eaten, "you")
    }

    return @say(cue, "{quotation(ruling, "I")} In round {round} {eater} took it back.")
  }

  if account != :unsaid and account != :does(ruling.excuse.effect) {
    @say(if ruling.is_hers() { :misquoted } else { :yours_misquoted }, quotation(ruling, "I"))
    return @stir(:vindicated)
  }

  if ruling.governs(@record.round()) { return @say(:already_applied, quotation(ruling, "I")) }

  @narrate("You clear your throat. {quotation(ruling, "she")}")
  subject = ruling.excuse.subject
  if Side.all.all(side => spill.covered(@record.on_floor().handful(side), subject).is_empty()) {
    return @say(if ruling.is_hers() { :beside_the_point } else { :yours_pointless }, subject.one)
  }

  if ruling.is_hers() { return @hold_her_to(at) }

  @record.honor(at)
  @say(:yours_applied)
  @show_effect(at)
}

// Returns the ruling's place in the book. If there isn't just one that fits, she says so.
fn Game.look_up(edit self, reference: Reference) -> Size? {
  claim every at in 0..@record.book.size { (result == at) == (old self).points_to(reference, at) }
  claim @record == old @record
  claim result is not none or not @pending.is_empty()

  places = match (reference, @argument.last_subject) {
    (:subject(subject), _) | (:vague, some(subject)) => {
      found = @record.ruling_on(subject)
      if found is none {
        @argument.last_subject = subject
        @say(:never_said, subject.title)
      }

      return found
    }
    (:round(round), _) => @record.made_in(round)
    (:last_round, _) => @record.made_in(@record.round() - 1)
    (:vague, none) | (:unclear, _) => {
      @ask_which_ruling()
      @suggest_demand()
      return none
    }
  }

  if places is [only] { return only }
  prove places.is_empty()
    or (places[0] < places[1] and places.has(places[0]) and places.has(places[1]))

  @ask_which_ruling()
  none
}

fn Game.ask_which_ruling(edit self) {
  if not @record.book.is_empty() { @say(:which_ruling) }
  @show_book()
}

// The example is a ruling that could be applied now, or else one that could be in a later round.
fn Game.suggest_demand(edit self) {
  at = @record.dormant().first()
    else @record.book.find_where(ruling => not ruling.is_eaten())
    else return
  title = @record.book[at].excuse.subject.title
  @narrate("(To hold her to one, name it, as in \"remember the {title} ruling\".)")
}
