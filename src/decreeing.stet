// The player makes a ruling, with or without a reason.
part of game

const rulings_per_evening = 2

type Refusal = nothing_spilled | had_enough | ruled_on(at: Size) | icy | no_help

// Returns the first reason that she has to refuse the player's ruling.
fn Game.refusal_of(self, excuse: Excuse) -> Refusal? {
  if @record.round() == 0 { return :nothing_spilled }
  if @record.rulings_by(:player) >= rulings_per_evening { return :had_enough }
  if @record.ruling_on(excuse.subject) is some(at) { return :ruled_on(at) }
  if @mood == :icy { return :icy }
  if @record.would_improve(excuse, :player) { none } else { :no_help }
}

spec fn Game.allows(self, subject: Subject, effect: Effect, reason: Str) -> Bool {
  @record.round() > 0
    and @record.book.count(ruling => ruling.excuse.author == :player) < 2
    and @record.book.all(ruling => ruling.excuse.subject != subject)
    and @mood != :icy
    and not contest.is_no_better_for(
      :player,
      @record.leader(),
      @record.leader_with(excuses.by_player(subject, effect, reason)),
    )
}

// The player's ruling is at this place in the book, and applies to the round on the floor.
spec fn Game.has_ruled(self, at: Int, subject: Subject, effect: Effect, reason: Str) -> Bool {
  @record.book.get(at) is some(ruling)
    and ruling.excuse.author == :player
    and ruling.excuse.subject == subject
    and ruling.excuse.effect == effect
    and ruling.excuse.reason == reason
    and ruling.governs(@record.round())
}

fn Game.hear_ruling(edit self, subject: Subject, effect: Effect, reason: Str) {
  claim not @pending.is_empty()
  claim every at, was in old @record.book { @record.book[at] == was }
  claim if (old self).allows(subject, effect, reason) {
    @has_ruled((old @record.book).size, subject, effect, reason) and @argument.has_yielded
  } else {
    @record == old @record
  }

  // The player never spends a ruling for nothing.
  claim if @record.book.size > (old @record.book).size {
    not contest.is_no_better_for(:player, (old @record).leader(), @record.leader())
  }

  @argument.last_subject = subject
  excuse = excuses.by_player(subject, effect, reason)
  if @refusal_of(excuse) is some(refusal) { return @refuse(refusal, excuse) }

  @record.invent(excuse)
  @argument.has_yielded = true
  left = if @record.rulings_by(:player) < rulings_per_evening { "one ruling" } else { "no rulings" }
  @narrate("You rule: \"{excuse.words()}\" You have {left} left.")
  @show_effect(@record.book.size - 1)
  @say(:allowing)
}

fn Game.refuse(edit self, refusal: Refusal, excuse: Excuse) {
  match refusal {
    :nothing_spilled => @say(:nothing_spilled)
    :had_enough => @say(:had_enough)
    :ruled_on(at) => @say(:ruled_on, quotation(@record.book[at], "I"))
    :icy => @say(:too_icy)
    :no_help => {
      @narrate("That would make it {@estimates_with(excuse)}, and wouldn't improve your result.")
      @say(:no_help)
    }
  }
}

fn Game.show_ruling_form(edit self) {
  claim not @pending.is_empty()

  @narrate("""
    To make a ruling, give one subject and one effect: "I rule that bent ones don't count", or
    "new rule: the cat counts double".
    """)
  @narrate("Subjects: {Subject.all.map(subject => subject.title).join(", ")}.")
  @narrate("Effects: don't count, count double, get no cracks.")
  @narrate("""
    You can add "because" and a reason, of at least two words and at most {reasons.max_characters}
    characters. It can't be a command, such as "good night". Add nothing else, and no question mark.
    """)
}

// The player's ruling whose reason this line repeats, alone or after its decree. If both rulings
// have that reason, it's the older one that could be brought up.
fn Game.excused_by(self, typed: Str) -> Excuse? {
  excused =
    @record.book.filter(ruling => not ruling.is_hers() and not ruling.excuse.reason.is_empty())
  if excused.first_where(own => reasons.repeats(typed, own.excuse.words())) is some(stated) {
    return stated.excuse
  }

  given = excused.filter(own => reasons.repeats(typed, own.excuse.reason))
  chosen = given.first_where(own => not own.is_eaten() and not own.governs(@record.round()))
    else try given.first()
  said = @record.book.map(ruling => ruling.excuse)
  if reasons.is_outranked(typed, chosen.excuse, said) { none } else { chosen.excuse }
}
