// How a ruling is reported: its words, where it stands, and the choice of honoring or eating it.
part of game

// Every mention of an old ruling's words goes through here. `cook` is the pronoun for her.
fn quotation(ruling: Ruling, cook: Str) -> Text {
  speaker = if ruling.is_hers() { cook } else { "you" }
  "In round {ruling.made_in} {speaker} said: \"{ruling.excuse.words()}\""
}

fn rounds_text(rounds: [Int]) -> Text {
  match rounds {
    [] => "no round"
    [round] => "round {round}"
    else => "rounds {rounds.map(round => "{round}").join(", ")}"
  }
}

fn standing_text(ruling: Ruling) -> Text {
  eater = if ruling.is_hers() { "She" } else { "You" }
  match ruling.standing {
    :eaten(round, []) => "{eater} ate those words in round {round}."
    :eaten(round, stands_in) => {
      "{eater} ate those words in round {round}. They still stand in {rounds_text(stands_in)}."
    }
    :governs(rounds) => "It's applied to {rounds_text(rounds)}."
  }
}

fn Game.recall(edit self, at: Size) {
  ruling = @record.book[at]
  @narrate("{quotation(ruling, "she")} {standing_text(ruling)}")
}

fn Game.show_book(edit self) {
  claim not @pending.is_empty()

  if @record.book.is_empty() { return @say(:no_rulings) }
  @argument.last_subject = none
  for at in 0..@record.book.size { @recall(at) }
}

// `eater` is "her" or "you".
fn price_text(dilemma: scheming.Dilemma, eater: Str) -> Text {
  if dilemma.rounds_at_stake.is_empty() { return "it costs {eater} no round, only pride" }
  "{rounds_text(dilemma.rounds_at_stake)} must be rescored against {eater}"
}

// The two ways out for whoever made this ruling, and is now held to it.
fn Game.dilemma_text(self, at: Size, dilemma: scheming.Dilemma) -> Text {
  ruling = @record.book[at]
  (honors, eats, eater, rivals) = if ruling.is_hers() {
    ("she honors", "she eats her", "her", "yours")
  } else {
    ("you honor", "you eat your", "you", "hers")
  }

  outcome = if @record.leader_with(ruling.excuse) is none { "a tie" } else { rivals }
  """
    If {honors} the ruling, this round is {outcome}: {@estimates_with(ruling.excuse)}.
    If {eats} words, {price_text(dilemma, eater)}.
    """
}

fn Game.announce_strike(edit self, at: Size) {
  stands_in = @record.book[at].rounds()
  exception = if stands_in.is_empty() { "" } else { " but {rounds_text(stands_in)}" }
  @narrate("The ruling is struck from every round{exception}. {@chalkboard()}")
}
