import ./played { hear }
import ./staged

test "before the first spill there is nothing to show, and she has made no rulings" {
  var game = Game(12)
  reply = game.respond(each("look", "strands", "list mine", "recount"))
  expect reply is [:cook(_, words)] and words.contains("Spill")
  expect hear(edit game, "rulings").contains("I have made none.")
}

test "a handful is listed strand by strand, as it lies" {
  var game = Game(1)
  game.record.begin_round(
    staged.laid(staged.handful(11, on_cat: 1)[..2], staged.two_near_misses().cook[9..])
  )
  game.argument.has_yielded = true
  expect hear(edit game, "list mine")
    == "Your strands: 1  25.0 cm  1 crack   cat 2  25.0 cm  2 cracks"
  expect hear(edit game, "list hers").ends_with("yours): 1  25.0 cm  1 crack   near miss")
}

test "asking about an old ruling shows what it would do, without doing it" {
  var game = cornered(:icy)
  before = copy game.record
  reply = hear(edit game, "how many touch the cat?")
  expect reply.contains("You     no strand is touching the cat")
  expect reply.contains("Ottavia 4 are touching the cat: 100.0 cm, 4 cracks")
  expect reply.contains("20 cracks   pi = 2.5000")
  expect hear(edit game, "strands")
    .contains("are touching the cat        0      4   ruled on in round 1")
  expect game.record == before
}

test "asked why, she gives the reason that she gave" {
  var game = after_cat_ruling()
  expect hear(edit game, "why?").contains("He is staff.")
}

test "asked why after a later ruling, she gives the reason for that one" {
  var game = after_cat_ruling()
  _ = game.face(staged.laid(staged.handful(15), staged.handful(13, bent: 3)))
  expect hear(edit game, "why?").contains(game.record.book[1].excuse.reason)
}
