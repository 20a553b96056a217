import random
import ./spill
import ./staged

test "the tally ignores the ruling that won her a round, and says so" {
  var record = Contest.new()
  record.begin_round(staged.cat_saves_her())
  record.invent(staged.excuse(:cat, :double))
  record.begin_round(staged.laid(staged.handful(12), staged.handful(17)))
  expect reveal_tally(record)[2..] == [
    :figures("Round      You        Ottavia    Closer     Chalked to"),
    :figures("1          3.3333     3.8462     You        Ottavia"),
    :figures("2          4.1667     2.9412     Ottavia    Ottavia"),
    :figures("All night  3.7037     3.3333     Ottavia"),
    :gap,
    :dishwasher("Rounds as they really fell: you 1, Chef 1."),
    :dishwasher(
      "Chef chalked up 1 round that the floor didn't give. The board has round 1 as 3.1250 "
        + "against 3.3333. I have 3.8462 against 3.3333."
    ),
    :dishwasher("You stole nothing, but made pi 4.1667 in round 2. A hexagon does better."),
    :dishwasher(
      "That's 1000.0 cm of spaghetti. I did 22/7 on a napkin, got 3.1429, and beat you both. "
        + "The broom is by the door."
    ),
  ]
}

test "the napkin usually beats them both, and he admits it when it doesn't" {
  var beaten = 0
  for seed in 0..100 {
    var rng = random.new(seed), record = Contest.new()
    for _ in 0..9 { record.begin_round(spill.tip_out(edit rng, 8)) }
    night = tally.all_night(tally.by_round(record.spills))
    is_beaten = Side.all.all(side => (night.count(side).estimate() else 0) is not 31_403..=31_429)
    expect parting_shot(night).contains("beat you both") == is_beaten
    if is_beaten { beaten += 1 }
  }

  expect beaten >= 90

  // This happens on about one night in a hundred, so it's staged.
  exact = Entry { player: Count { length: 15_708, crossings: 100 }, cook: Count {} }
  expect parting_shot(exact).starts_with("One of you did as well as 22/7")
}
