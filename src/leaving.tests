// How the evening ends. Which lines end it is tested in orders.tests.
import ./played { after, hear }
import ./staged

test "the kitchen closes after the last round's argument" {
  var game = Game(1)
  for round in 1..=9 {
    expect hear(edit game, "spill").contains("Round {round} of 9")
  }

  expect not game.is_over
  expect hear(edit game, "done").contains("Closing time")
  expect game.is_over and game.record.round() == 9
}

test "at closing time she knows whether she has won, lost or drawn" {
  (her_cracks, words) = each((16, "I win"), (12, "The chalk is defective"), (15, "Level."))
  var game = Game(1)
  game.record.begin_round(staged.laid(staged.handful(15), staged.handful(her_cracks)))
  expect hear(edit game, "good night").cut_text("Closing time").1?.contains(words) == true
}

test "leaving gives her no chance to make the ruling that she was saving" {
  var game = after(1, "idiot/spill")
  expect hear(edit game, "good night").starts_with("Round 1 goes to you.")
  expect game.record.book.is_empty()
}
