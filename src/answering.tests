import ./played { after, estimates, hear }
import ./staged

const cat_quoted = "In round 1 you said: \"Anything touching the cat doesn't count.\""

const cat_choice: Text = "If you honor the ruling, this round is hers: her 3.3523 to your 2.8723. "
  + "If you eat your words, round 1 must be rescored against you. "
  + "(Say \"I honor it\" or \"I eat my words\".)"

fn held_to_the_cat() -> Game { after(12, "spill/I rule that the cat doesn't count/spill") }

test "when she's behind, she quotes the player instead of making a ruling" {
  var game = after(12, "spill/I rule that the cat doesn't count")
  reply = hear(edit game, "spill")
  expect reply.contains(cat_quoted) and reply.ends_with(cat_choice)
  expect estimates(game) == "2.8906 to 3.5288" and game.record.book.size == 1
}

test "any line but an answer, a report or leaving changes nothing, and repeats the choice" {
  var game = held_to_the_cat()
  before = copy game
  for typed in [
    "spill",
    "recount",
    "I object",
    "idiot",
    "should I honor it?",
    "should I honor it",
    "honor it?",
    "I don't honor it",
    "I honor it, you cheat",
    "I honor it and I take it back",
    "take it back",
    "eat your words",
    "look, I eat my words",
    "would I be ahead if it stands",
    "good night?",
    "",
    "remember the cat ruling",
    "I object, honor it",
    "new rule: loners count double",
    "I rule",
    "you are a genius",
    "what about the cat?",
    "why",
  ] {
    expect hear(edit game, typed) == "She's waiting. {cat_quoted} {cat_choice}"
    expect game.record == before.record and game.argument == before.argument
    expect game.mood == :rattled and game.compliments.is_empty()
  }
}

test "the reports work while she waits, and she makes no move" {
  var game = held_to_the_cat()
  before = copy game.record
  for (typed, shown) in [
    ("score", "pi = 2.8906"),
    ("what's the score?", "pi = 3.5288"),
    ("rulings", "{cat_quoted} It's applied to round 1."),
    ("strands", "ruled on in round 1"),
    ("list", "Her strands"),
    ("list mine", "Your strands"),
    ("look", "Her handful"),
    ("look at mine", "Your handful"),
    ("help", "Talk to her"),
  ] {
    expect hear(edit game, typed).contains(shown)
    expect game.record == before and game.argument.held_to == 0
  }
}

test "honoring applies the ruling, and she turns fond" {
  var game = held_to_the_cat()
  _ = hear(edit game, each("I honor it", "honor it", "It stands!", "I honour it."))
  expect estimates(game) == "2.8723 to 3.3523" and game.mood == :fond
  expect hear(edit game, "spill").starts_with("Round 2 goes to Ottavia.")
}

test "a ruling that she held the player to can't be objected to, and isn't hers to justify" {
  var game = held_to_the_cat()
  _ = hear(edit game, "I honor it")
  before = copy game
  _ = hear(edit game, each("I object", "I object to the cat ruling", "I take it back"))
  expect game.record == before.record and game.mood == :fond
  expect game.her_own_moves() == []
  expect game.meaning_of("I object, what you said in round 1") is :quote(_, _)
}

test "leaving, or the end of input, honors the ruling and then closes up" {
  var game = held_to_the_cat()
  reply =
    played.as_text(if each(false, true) { game.walk_out() } else { game.respond("good night") })
  expect game.is_over and reply.starts_with("You honor your ruling.")
  expect reply.contains("1          2.7820     3.1456     Ottavia    You")
  expect reply.contains("2          2.8906     3.7640     You        Ottavia")
}

test "eating strikes the ruling for good, and she turns smug and makes no ruling" {
  var game = held_to_the_cat()
  expect hear(edit game, each("I eat my words", "I take it back"))
    .contains("The ruling is struck from every round. The chalkboard says: you 1, Ottavia 1.")
  expect game.mood == :smug
  expect hear(edit game, "rulings") == "{cat_quoted} You ate those words in round 2."
  before = copy game.record
  _ = hear(edit game, "remember the cat ruling")
  expect game.record == before
}

test "icy, she waits for the next spill to hold the player, and an eaten ruling was one of the two" {
  var game = held_to_the_cat()
  for typed in ["I eat my words", "spill", "new rule: bent ones count double"] {
    _ = hear(edit game, typed)
  }

  expect estimates(game) == "2.8465 to 2.4276"
  _ = hear(edit game, "spill")
  expect game.mood == :icy and estimates(game) == "2.9333 to 2.8063"
  expect hear(edit game, "spill").contains("In round 3 you said: \"Bent ones count double.\"")
  _ = hear(edit game, "it stands")
  expect game.record.round() == 4 and estimates(game) == "2.0706 to 2.2217" and game.mood == :fond
  expect game.record.leader_with(excuses.by_player(:lonely, :double)) == :player
  expect hear(edit game, "I rule that loners count double").contains("two")
  expect game.record.ruling_on(:lonely) is none
}

test "eaten words still stand in the round that they lost the player" {
  var game = after(74, "spill/I rule that bent ones don't count")
  expect estimates(game) == "3.0080 to 2.8175"
  for typed in ["spill", "I honor it"] { _ = hear(edit game, typed) }
  expect estimates(game) == "2.9771 to 3.0360"
  expect hear(edit game, "spill").contains("round 1 must be rescored against you.")
  expect hear(edit game, "I take it back")
    .contains("struck from every round but round 2. The chalkboard says: you 1, Ottavia 2.")
  expect estimates(game) == "3.0459 to 2.8706"
  expect hear(edit game, "rulings")
    .ends_with("You ate those words in round 3. They still stand in round 2.")
}

test "in a later round, only quoting the ruling applies it, and it can't be eaten unasked" {
  var game = after(12, "spill/I rule that the drain counts double")
  expect estimates(game) == "2.7157 to 2.5736"
  for typed in ["spill", "honor it"] { _ = hear(edit game, typed) }
  expect estimates(game) == "2.4200 to 3.5288"
  for typed in ["spill", "what you said in round 1", "what about the drain?", "I eat my words"] {
    _ = hear(edit game, typed)
    expect estimates(game) == "3.7614 to 2.8322" and not game.record.book[0].is_eaten()
  }

  reply = hear(edit game, each("remember the drain ruling", "apply it"))
  expect reply.contains("pi = 3.5107") and reply.contains("pi = 2.6832")
}

// The player has ruled that the cat, and then bent ones, count double. She's behind on this floor.
fn with_two_rulings(take landed: spill.Spill) -> Game {
  var game = Game(1)
  game.record.begin_round(staged.laid(staged.handful(15), staged.handful(16)))
  for subject in [Subject.cat, :bent] { game.record.invent(excuses.by_player(subject, :double)) }
  game.record.begin_round(landed)
  game
}

test "she picks the oldest ruling that improves her result, even if only to a tie" {
  (on_cat, oldest, outcome) = each((4, 0, "hers"), (3, 0, "a tie"), (2, 1, "hers"))
  var game = with_two_rulings(staged.laid(staged.handful(15), staged.handful(12, on_cat, bent: 4)))
  game.mood = each(Mood.smug, Mood.rattled, Mood.fond)
  reply = hear(edit game, "score")
  expect game.argument.held_to == oldest
  expect reply.contains("this round is {outcome}:")
    and reply.contains("costs you no round, only pride")
}

test "holding the player is one of her rulings for the round, so she has to be rattled to do it again" {
  var game = with_two_rulings(staged.laid(staged.handful(15), staged.handful(12, 4, bent: 4)))
  for typed in ["score", "I eat my words"] { _ = hear(edit game, typed) }
  expect game.argument.held_to is none
  _ = hear(edit game, "I win")
  expect game.argument.held_to == 1
}

test "she doesn't hold the player in a round that she has given up" {
  var game = with_two_rulings(staged.cat_saves_her())
  game.argument.has_yielded = true
  expect hear(edit game, "spill").starts_with("Round 2 goes to you.")
}

test "icy, she holds up closing time too" {
  var game = with_two_rulings(staged.cat_saves_her())
  while game.record.round() < 9 { game.record.begin_round(staged.cat_saves_her()) }
  game.mood = :icy
  for typed in ["done", "done", "I honor it"] { _ = hear(edit game, typed) }
  expect not game.is_over
  expect hear(edit game, "done").starts_with("Round 9 goes to Ottavia.") and game.is_over
}
