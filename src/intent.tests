test "ways to spill" {
  expect understand(each("spill", "Next!", "ok, my turn", "I tip out a handful", "go again"))
    == :spill(20)
  expect understand("a pinch") == :spill(8)
  expect understand("throw a big handful on the floor") == :spill(40)
  expect understand("spill 33 strands") == :spill(33)
  expect understand("next round 2") == :spill(20)
}

test "mentioning a spill doesn't end the argument" {
  expect understand(each("don't spill", "what a spill", "drop it", "go away", "spill? never"))
    is not :spill(_)
}

test "ways to leave" {
  expect understand(each("quit", "Good night, chef.", "I give up")) == :leave
  expect understand("quit stalling") != :leave
}

expect understand("  ") == :silence
expect understand("?") == :help
expect understand("who's winning?") == :ask_score

test "praise and abuse" {
  expect understand("You're a GENIUS, chef") == :flatter("genius")
  expect understand("I've never seen such skill") == :flatter("skill")
  expect understand("not bad") == :flatter("not bad")
  expect understand(each("your sauce is bland", "you're not very good", "you're no genius"))
    == :insult
  expect understand("I'm sorry I called you stupid") == :apologize
}
