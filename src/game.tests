// Games that are staged for the tests of the parts and of the readers. Those tests are beside the
// file that has their rule.
import ./played { as_text }
import ./staged

// Puts a staged floor in front of her, and returns what she makes of it.
fn Game.face(edit self, take landed: spill.Spill) -> Text {
  @record.begin_round(landed)
  @argument = Argument {}
  @squint_if_it_helps()
  while @snap_back(is_last_chance: false) {}
  as_text(replace(edit @pending, []))
}

// Only the cat ruling from the spec can save her here.
fn after_cat_ruling(seed: Int = 1) -> Game {
  var game = Game(seed)
  expect game.face(staged.cat_saves_her()).contains("Anything touching the cat counts double.")
  game
}

// The cat ruling won her round 1, and five spills later it would lose her round 6.
fn cornered(mood: Mood) -> Game {
  var game = after_cat_ruling()
  for _ in 0..4 {
    _ = game.face(staged.laid(staged.handful(12), staged.handful(16)))
  }

  _ = game.face(staged.cat_wrecks_her())
  game.mood = mood
  game
}

// This ruling was made in round 1, and it covers strands in round 2, where it has just come up.
// She'll make no move unasked.
pub fn with_old_ruling(excuse: Excuse) -> Game {
  var game = Game(1), landed = staged.cat_wrecks_her()
  for at in 0..4 { landed.cook[at].subjects = [excuse.subject] }
  game.record.begin_round(landed)
  game.record.invent(excuse)
  game.record.begin_round(landed)
  game.argument.last_subject = excuse.subject
  game.argument.has_yielded = true
  game
}

// She ruled on every subject in round 1, and each covers a strand in round 2. Between them, the
// editions 0, 1 and 2 have her whole repertoire.
pub fn with_full_book(edition: Size) -> Game {
  var game = Game(1), landed = staged.cat_wrecks_her()
  for at, subject in Subject.all { landed.cook[at].subjects = [subject] }
  game.record.begin_round(landed)
  for subject in Subject.all {
    choices = excuses.repertoire.filter(excuse => excuse.subject == subject)
    game.record.invent(choices[edition % choices.size])
  }

  game.record.begin_round(landed)
  game.argument.has_yielded = true
  game
}

// She made one ruling in each of rounds 1 to 3, and it's now round 4.
pub fn with_a_ruling_a_round() -> Game {
  var game = Game(1), landed = staged.cat_wrecks_her()
  landed.cook[0].subjects = [:cat, :bent, :drain]
  for subject in [Subject.cat, :bent, :drain] {
    game.record.begin_round(landed)
    game.record.invent(staged.excuse(subject, :double))
  }

  game.record.begin_round(landed)
  game.argument.has_yielded = true
  game
}

// What she takes the line to mean.
pub fn meaning(game: Game, typed: Str) -> Intent { game.meaning_of(typed) }

// Whether the two have the same record, the same argument and the same mood.
pub fn is_argued_alike(one: Game, other: Game) -> Bool {
  one.record == other.record and one.argument == other.argument and one.mood == other.mood
}
