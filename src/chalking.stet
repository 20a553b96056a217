// The chalkboard: the counts for the round on the floor, and the rounds won.
part of game

fn Game.chalkboard(self) -> Text {
  "The chalkboard says: you {@record.rounds_won(:player)}, Ottavia {@record.rounds_won(:cook)}."
}

fn count_row(side: Side, count: Count, leader: Side?) -> Text {
  length = score.centimeters(count.length).pad_start(9)
  cracks = count.crossings.with_noun("crack ", "cracks").pad_start(10)
  mark = if leader == side { "  << closer" } else { "" }
  "{side.title.pad_end(8)}{length} {cracks}   {count.verdict()}{mark}"
}

fn Game.show_counts(edit self) {
  claim @pending.size == (old @pending).size + 2

  for side in Side.all {
    @show(count_row(side, @record.chalked(@record.round(), side), @record.leader()))
  }
}

fn Game.show_score(edit self) {
  claim not @pending.is_empty()

  if @record.round() == 0 {
    return @narrate("The chalkboard is blank. Nobody has spilled yet.")
  }

  @narrate("Round {@record.round()}, as it stands:")
  @show_counts()
  @narrate(
    "Counting this round: you {@record.rounds_won(:player)}, Ottavia {@record.rounds_won(:cook)}."
  )
}

fn Game.show_effect(edit self, at: Size) {
  excuse = @record.book[at].excuse
  landed = @record.on_floor()
  yours = spill.covered(landed.player, excuse.subject).size
  hers = spill.covered(landed.cook, excuse.subject).size
  @narrate("That's {yours} of yours and {hers} of hers: {excuse.effect.meaning}.")
  @show_counts()
}

// What this round's estimates would be with one more ruling.
fn Game.estimates_with(self, excuse: Excuse) -> Text {
  hers = @record.count_with(excuse, :cook)
  yours = @record.count_with(excuse, :player)
  "her {hers.figure()} to your {yours.figure()}"
}
