// What a recount does.
import ./played { after_spills, estimates, hear }
import ./staged

test "a recount takes back her near misses" {
  var game = Game(1)
  expect game.face(staged.two_near_misses()).contains("squints at 2 tips")
  expect game.record.chalked(1, :cook).crossings == 16 and game.record.leader() == :cook
  expect hear(edit game, "recount").contains("Ottavia 6 with 1, 4 with 2: 14 in all")
  expect game.record.chalked(1, :cook).crossings == 14 and game.record.leader() == :player
  expect game.mood == :rattled
}

test "a second recount upsets her" {
  var game = Game(1)
  _ = game.face(staged.cat_wrecks_her())
  expect hear(edit game, "recount").contains("with a ruler") and game.mood == :smug
  expect not hear(edit game, "recount").contains("with a ruler") and game.mood == :rattled
}

test "icy, she refuses a recount" {
  var game = Game(1)
  _ = game.face(staged.two_near_misses())
  game.mood = :icy
  _ = hear(edit game, "recount")
  expect game.record.chalked(1, :cook).crossings == 16
}

test "recounting an honest count changes nothing, and restores her confidence" {
  var game = after_cat_ruling()
  game.mood = :rattled
  before = copy game.record
  expect hear(edit game, "recount").contains("So it stays")
  expect game.record == before and game.mood == :smug
}

test "a recount is of the round on the floor, even if it names another" {
  var game = after_spills(12, 3)
  reply = hear(edit game, "recount round 2")
  expect reply.contains("28 in all Ottavia") and reply.contains("18 in all So it stays")
  expect estimates(game) == "3.7614 to 2.8322" and game.record.squinted.has(2)
}
