import ./played { after, estimates, hear }
import ./staged

test "when she's behind, and only then, she invents a ruling that really helps her" (seed: u32) {
  var game = Game(seed)
  _ = hear(edit game, "spill")
  var before = copy game.record
  if not before.book.is_empty() { before.eat(0) }
  expect game.record.book.is_empty()
    == (before.leader() != :player or game.argument.has_admitted_defeat)
  if not game.record.book.is_empty() { expect gap(game.record) < gap(before) }
}

// How much further from pi she is than the player, in the first round.
fn gap(record: Contest) -> Int {
  misses = Side.all.map(side => record.chalked(1, side).miss() else 1_000_000_000)
  misses[1] - misses[0]
}

test "she brings up her own ruling when it helps her, word for word" {
  var game = after_cat_ruling()
  _ = game.face(staged.cat_wrecks_her())
  expect game.face(staged.cat_saves_her())
    .contains("In round 1 I said: \"Anything touching the cat counts double. He is staff.\"")
  expect hear(edit game, "rulings").ends_with("He is staff.\" It's applied to rounds 1, 3.")
}

test "when she's icy, she waits until you reach for the box, and you can still answer" {
  var game = Game(1)
  game.mood = :icy
  expect game.face(staged.cat_saves_her()) == ""
  expect hear(edit game, "spill").contains("counts double")
  expect game.record.round() == 1 and game.record.leader() == :cook
}

test "if no ruling would save her, she makes none" {
  var game = Game(1)
  expect game.face(staged.laid(staged.handful(16), staged.handful(12))).contains("Ottavia")
  expect game.record.book.is_empty() and game.record.leader() == :player
}

test "icy and behind, she says nothing, and then her ladle holds up the next spill" {
  var game = after(1, "idiot")
  expect hear(edit game, "spill").ends_with("She studies the floor, and says nothing.")
  expect estimates(game) == "3.3594 to 2.8800"

  reply = hear(edit game, "spill")
  expect reply.contains("a ladle") and reply.contains("Bent ones count double.")
  expect estimates(game) == "2.7039 to 2.7284" and game.record.round() == 1
}
