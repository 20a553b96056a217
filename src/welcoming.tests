import ./played { hear }

test "the opening and the help say that the player can rule" {
  var game = Game(1)
  expect played.as_text(game.open()).contains("I rule that")
  expect hear(edit game, "help").contains("I rule that")
  for _ in 0..3 {
    expect not hear(edit game, "remember the cat ruling").contains("don't get to")
  }
}
