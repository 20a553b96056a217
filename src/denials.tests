// Lines that show why the lists differ.
import ./intent { understand }
import ./played { after_spills, estimates, hear }

test "\"maybe\" doesn't decline a recount" {
  var game = after_spills(12, 2)
  _ = hear(edit game, "maybe a recount")
  expect estimates(game) == "2.5380 to 3.1367"
}

test "\"maybe\" and \"ignore\" decline a ruling, so it's only shown" {
  var game = after_spills(12, 3)
  reply = hear(edit game, each("maybe apply the cat ruling", "ignore the cat ruling"))
  expect reply.contains("He is staff.\" It's applied to round 2.")
  expect estimates(game) == "3.7614 to 2.8322"
}

expect understand("stop the recount") == :recount
expect understand("stop applying the cat ruling") == :ask_about(:cat)
expect understand("never so lovely") == :flatter("lovely")
