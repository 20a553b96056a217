// What a spill does. Which lines ask for one is tested in orders.tests.
import ./played { hear }
import ./staged

test "she spills half as many, if a hand could hold them" {
  var game = Game(1)
  _ = hear(edit game, each("spill 0", "spill 61", "spill 99999999999999999999999"))
  expect game.record.round() == 0

  (strands, hers) = each((1, 1), (60, 30))
  _ = hear(edit game, "spill {strands}")
  expect game.record.spills[0].player.size == strands and game.record.spills[0].cook.size == hers
}

test "she stays icy for a whole round, and winning it is revenge enough" {
  var game = Game(1)
  _ = game.face(staged.cat_wrecks_her())
  _ = hear(edit game, "idiot")
  _ = hear(edit game, "spill")
  expect game.mood == :icy
  game.record.begin_round(staged.cat_wrecks_her())
  _ = hear(edit game, "spill")
  expect game.mood == :smug
}
