import ./played { hear }
import ./staged

test "she gives away the ruling that would hurt" {
  var game = cornered(:rattled)
  expect hear(edit game, "score").contains("between you and the cat")
  expect not hear(edit game, "score").contains("the cat")
}

test "the first giveaway comes with a hint in any mood, and icy she gives no other" {
  var game = cornered(each(Mood.all))
  expect hear(edit game, "score")
    .ends_with("the cat. (You could try: \"remember the cat ruling?\")")
  _ = game.face(staged.cat_wrecks_her())
  game.mood = :rattled
  expect hear(edit game, "score").ends_with("between you and the cat.")
  _ = game.face(staged.cat_wrecks_her())
  game.mood = :icy
  expect not hear(edit game, "score").contains("the cat")
}
