import ./played { after, hear }
import ./staged

test "two compliments win her over, and a third in the same round gives the game away" {
  var game = Game(1)
  _ = hear(edit game, "you are a genius")
  expect game.mood == :smug
  _ = hear(edit game, "what a lovely wrist")
  expect game.mood == :fond
  _ = hear(edit game, "magnificent sauce")
  expect game.mood == :icy
}

test "it takes three compliments to win her over a second time" {
  var game = Game(1), moods = List<Mood>()
  for praise in ["genius", "lovely", "superb", "divine", "splendid"] {
    game.record.begin_round(staged.cat_wrecks_her())
    game.mood = :smug
    _ = hear(edit game, praise)
    moods.push(game.mood)
  }

  expect moods == [:smug, :fond, :smug, :smug, :fond]
}

test "a fresh compliment thaws her, but an insult has wiped out the ones before it" {
  var game = Game(1)
  for (line, mood) in [
    ("genius", Mood.smug),
    ("idiot", :icy),
    ("sorry", :smug),
    ("lovely", :smug),
    ("idiot", :icy),
  ] {
    _ = hear(edit game, line)
    expect game.mood == mood
  }

  game.record.begin_round(staged.cat_wrecks_her())
  _ = hear(edit game, "superb")
  expect game.mood == :smug
}

test "she quotes a compliment back when it's used again, and an apology thaws her" {
  var game = Game(1)
  game.record.begin_round(staged.cat_wrecks_her())
  _ = hear(edit game, "You're a Genius, 100%")
  game.record.begin_round(staged.cat_wrecks_her())
  expect hear(edit game, "pure genius").contains("In round 1 you said \"You're a Genius, 100%\".")
  expect game.mood == :icy
  _ = hear(edit game, "sorry")
  expect game.mood == :smug
}

test "she dates a compliment rightly if it came before the first spill" {
  var game = Game(1)
  _ = hear(edit game, "lovely apron")
  expect hear(edit game, "lovely").contains("Before we began you said \"lovely apron\".")
}

test "the player's praise of themselves is no compliment, and doesn't help to make her fond" {
  var game = Game(12)
  for _ in 0..3 { _ = hear(edit game, "spill") }
  _ = hear(edit game, "I am the best")
  expect game.compliments.is_empty() and game.charm == 0
  _ = hear(edit game, "you are the best")
  expect game.compliments.size == 1 and game.mood == :smug
  _ = hear(edit game, "what a lovely wrist")
  expect game.mood == :fond
}

test "a kind word after a denial of something else doesn't turn her icy" {
  var game = Game(1)
  _ = hear(
    edit game,
    each(
      "I didn't mean it, sorry",
      "no, sorry",
      "don't worry, you're brilliant",
      "aren't you clever",
    ),
  )
  expect game.mood == :smug
}

test "a boast only rattles her if it's true" {
  var game = after_cat_ruling()
  _ = hear(edit game, "I win")
  expect game.mood == :smug
  _ = game.face(staged.laid(staged.handful(16), staged.handful(12)))
  _ = hear(edit game, "I win")
  expect game.mood == :rattled
}

test "she turns a baffling remark back to pasta in every mood, and nothing else changes" {
  var game = cornered(each(Mood.all))
  before = copy game
  expect hear(edit game, "my uncle owns a submarine").contains("\"submarine")
  expect game.record == before.record and game.mood == before.mood
}

test "she seizes on each baffling word, and every third reply points to the help" {
  var game = after(12, "spill")
  for at, word in ["giraffes", "submarine", "accordion", "violin", "tractor", "umbrella"] {
    reply = hear(edit game, word)
    expect reply.contains(word)
    expect reply.ends_with("(Type \"help\" for things that she understands.)") == (at is 2 | 5)
  }
}
