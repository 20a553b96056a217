// Which lines spill or leave.
import ./game { Game }
import ./played { after, estimates, hear }

fn in_round_three() -> Game { after(12, "spill/spill/spill") }

test "a compliment on the round flatters her, and the round can still be won" {
  var evening = in_round_three(), plain = in_round_three()
  expect hear(edit evening, "well done this time") == hear(edit plain, "well done")
  _ = hear(edit evening, "remember the cat?")
  expect evening.record.round() == 3 and estimates(evening) == "3.0976 to 2.3173"
}

test "a remark in the words of an order spills nothing" {
  var evening = in_round_three()
  before = copy evening.record
  typed = each(
    "a fine throw, chef",
    "a fine handful",
    "I like my handful",
    "it's a big handful",
    "I'd like a tip",
    "throw them out",
    "a fistful, a pinch",
    "spill a pinch, 30",
  )
  _ = hear(edit evening, typed)
  expect evening.record == before
}

test "a handful of less than nothing is refused" {
  var evening = in_round_three(), plain = in_round_three()
  reply = hear(edit evening, "spill -5")
  expect reply.contains("1 to 60 strands") and reply == hear(edit plain, "spill 0")
  expect evening.record.round() == 3
}

test "an order starts the next round" {
  var evening = in_round_three()
  (typed, strands) = each(
    ("next round", 24),
    ("spill again", 24),
    ("spill, please", 24),
    ("another handful", 24),
    ("it's my turn", 24),
    ("can I spill?", 24),
    ("shall we spill again?", 24),
    ("a pinch", 10),
    ("a fistful", 48),
    ("spill twelve", 12),
  )
  _ = hear(edit evening, typed)
  expect evening.record.round() == 4 and evening.record.on_floor().player.size == strands
}

test "after the ninth round, an order to spill ends the evening, and a remark doesn't" {
  var evening = Game(12)
  while evening.record.round() < 9 { _ = hear(edit evening, "spill") }
  _ = hear(edit evening, "a fine throw, chef")
  expect not evening.is_over
  expect hear(edit evening, "spill").contains("Closing time") and evening.is_over
}
