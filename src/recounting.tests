// Asking for a recount, and declining one.
import ./played { after, estimates, hear }

// She has counted a near miss, and a recount would bring her closer.
fn in_round_two() -> Game { after(12, "spill/spill") }

test "declining a recount is answered as that, and leaves it to be had" {
  var game = in_round_two(), plain = in_round_two()
  typed = each(
    "no need for a recount",
    "I don't want a recount",
    "I don't really want a recount",
    "I'm not asking for a recount",
    "forget the recount",
    "never mind the recount",
    "skip the recount",
    "recount? no thanks",
  )
  reply = hear(edit game, typed)
  expect estimates(game) == "2.5380 to 2.9716"
  expect reply.contains("No recount") and reply == hear(edit plain, "no recount")
  _ = hear(edit game, "recount")
  expect estimates(game) == "2.5380 to 3.1367"
}

test "denying something else doesn't decline a recount" {
  var game = in_round_two()
  typed =
    each("no way, I demand a recount", "that's not right, recount", "I don't believe you, recount")
  _ = hear(edit game, typed)
  expect estimates(game) == "2.5380 to 3.1367"
}
