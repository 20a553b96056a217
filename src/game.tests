import ./played { as_text, hear }
import ./staged

// Puts a staged floor in front of her, and returns what she makes of it.
fn Game.face(edit self, take landed: spill.Spill) -> Text {
  @record.begin_round(landed)
  @argument = Argument {}
  @squint_if_it_helps()
  while @snap_back(is_last_chance: false) {}
  as_text(replace(edit @pending, []))
}

// Only the cat ruling from the spec can save her here.
fn after_cat_ruling(seed: Int = 1) -> Game {
  var game = Game(seed)
  expect game.face(staged.cat_saves_her()).contains("Anything touching the cat counts double.")
  game
}

// The cat ruling won her round 1, and five spills later it would lose her round 6.
fn cornered(mood: Mood) -> Game {
  var game = after_cat_ruling()
  for _ in 0..4 {
    _ = game.face(staged.laid(staged.handful(12), staged.handful(16)))
  }

  _ = game.face(staged.cat_wrecks_her())
  game.mood = mood
  game
}

test "a ruling that's misquoted, never made or beside the point changes nothing" {
  var game = cornered(:smug)
  before = copy game.record
  expect hear(edit game, "you said the cat doesn't count").contains("counts double. He is staff.")
  expect hear(edit game, "you said bent ones don't count").contains("no bent ruling")
  expect game.record == before

  _ = game.face(staged.laid(staged.handful(12), staged.handful(16)))
  expect hear(edit game, "what you said in round 1").contains("is touching the cat")
  expect game.record.book == before.book
}

test "a careless quote can hand her the round" {
  var game = after_cat_ruling()
  game.mood = :icy
  _ = game.face(staged.cat_saves_her())
  expect game.record.leader() == :player
  _ = hear(edit game, "remember the cat?")
  expect game.record.leader() == :cook
}

test "with several rulings to choose from, \"it\" is the one that was last asked about" {
  var game = after_cat_ruling()
  game.record.invent(staged.excuse(:bent, :void))
  _ = game.face(staged.cat_wrecks_her())
  _ = hear(edit game, "honor it")
  expect game.record.leader() == :cook
  _ = hear(edit game, "cat?")
  _ = hear(edit game, "honor it")
  expect game.record.leader() == :player
}

// The player's cat ruling won round 1.
fn after_players_cat_ruling() -> Game {
  var game = Game(1)
  game.record.begin_round(staged.cat_wrecks_her())
  game.record.invent(excuses.by_player(:cat, :double))
  game
}

const players_cat_ruling = "In round 1 you said: \"Anything touching the cat counts double.\""

test "she can't eat the player's ruling in any mood, and it's listed as the player's" {
  var game = after_players_cat_ruling()
  _ = game.face(staged.cat_wrecks_her())
  mood = each(Mood.all)
  game.mood = mood
  expect hear(edit game, "remember the cat").contains(players_cat_ruling)
  expect game.record.leader() == :player and game.mood == mood
  expect hear(edit game, each("rulings", "cat?"))
    .ends_with("{players_cat_ruling} It's applied to rounds 1, 2.")
}

test "she may answer a quote of the player's ruling with one of her own" {
  var game = after_players_cat_ruling()
  _ = game.face(staged.laid(staged.handful(15), staged.handful(16, on_cat: 2, bent: 2)))
  _ = hear(edit game, "remember the cat")
  expect game.record.in_force(2).map(excuse => excuse.author) == [:player, :cook]
}

test "the player's ruling isn't applied if it covers no strand, or once it's eaten" {
  var game = after_players_cat_ruling()
  _ = game.face(staged.laid(staged.handful(12), staged.handful(16)))
  expect hear(edit game, "remember the cat").contains("is touching the cat")
  expect game.record.in_force(2) == []

  _ = game.face(staged.cat_wrecks_her())
  game.record.eat(0)
  expect hear(edit game, "remember the cat")
    .contains("{players_cat_ruling} In round 3 you took it back.")
  expect hear(edit game, "rulings") == "{players_cat_ruling} You ate those words in round 3."
}

// This ruling was made in round 1, and it covers strands in round 2, where it has just come up.
// She'll make no move unasked.
pub fn with_old_ruling(excuse: Excuse) -> Game {
  var game = Game(1), landed = staged.cat_wrecks_her()
  for at in 0..4 { landed.cook[at].subjects = [excuse.subject] }
  game.record.begin_round(landed)
  game.record.invent(excuse)
  game.record.begin_round(landed)
  game.argument.last_subject = excuse.subject
  game.argument.has_yielded = true
  game
}

// She ruled on every subject in round 1, and each covers a strand in round 2. Between them, the
// editions 0, 1 and 2 have her whole repertoire.
pub fn with_full_book(edition: Size) -> Game {
  var game = Game(1), landed = staged.cat_wrecks_her()
  for at, subject in Subject.all { landed.cook[at].subjects = [subject] }
  game.record.begin_round(landed)
  for subject in Subject.all {
    choices = excuses.repertoire.filter(excuse => excuse.subject == subject)
    game.record.invent(choices[edition % choices.size])
  }

  game.record.begin_round(landed)
  game.argument.has_yielded = true
  game
}

// She made one ruling in each of rounds 1 to 3, and it's now round 4.
pub fn with_a_ruling_a_round() -> Game {
  var game = Game(1), landed = staged.cat_wrecks_her()
  landed.cook[0].subjects = [:cat, :bent, :drain]
  for subject in [Subject.cat, :bent, :drain] {
    game.record.begin_round(landed)
    game.record.invent(staged.excuse(subject, :double))
  }

  game.record.begin_round(landed)
  game.argument.has_yielded = true
  game
}

// What she takes the line to mean.
pub fn meaning(game: Game, typed: Str) -> Intent { game.meaning_of(typed) }

// Whether the two have the same record, the same argument and the same mood.
pub fn is_argued_alike(one: Game, other: Game) -> Bool {
  one.record == other.record and one.argument == other.argument and one.mood == other.mood
}
