// Her choice, and where eaten words still stand, whoever ate them.
import ./played { after_spills, hear, standing }
import ./staged

test "five spills later, smug or fond, she honors the cat ruling and loses the round" {
  var game = cornered(each(Mood.smug, Mood.fond))
  reply = hear(edit game, "remember the cat?")
  expect reply.contains(
    "In round 1 she said: \"Anything touching the cat counts double. He is staff.\""
  )
  expect reply.contains("yours: her 2.5000 to your 3.3333")
    and reply.contains("round 1 must be rescored")
  expect game.record.winner(1) == :cook and game.record.winner(6) == :player
}

test "icy, she eats her words, loses the old round, and can't be made to again" {
  var game = cornered(:icy)
  expect hear(edit game, "he is staff").contains("struck from every round")
  expect game.record.winner(1) == :player and game.record.winner(6) == :cook
  expect hear(edit game, "remember the cat?").contains("In round 6 I took it back.")
  expect game.record.winner(6) == :cook
}

test "rattled, she may go either way, and it costs her one round or the other" {
  var outcomes = Set<(Side?, Side?)>()
  for seed in 0..12 {
    var game = cornered(:rattled)
    game.whims = random.new(seed)
    _ = hear(edit game, "remember the cat?")
    outcomes.add((game.record.winner(1), game.record.winner(6)))
  }

  expect outcomes.size == 2 and outcomes.has((:player, :cook)) and outcomes.has((:cook, :player))
}

test "icy, she honors a ruling that has won her two rounds, and respects you for it" {
  var game = after_cat_ruling()
  _ = game.face(staged.cat_saves_her())
  _ = game.face(staged.cat_wrecks_her())
  game.mood = :icy
  expect hear(edit game, "the cat counts double").contains("rounds 1, 2 must be rescored")
  expect game.record.leader() == :player and game.mood == :fond
}

test "after honoring a ruling that hurts, she makes no other, though one would save her" {
  var game = after_cat_ruling()
  _ = game.face(staged.laid(staged.handful(15), staged.handful(16, on_cat: 2, bent: 2)))
  _ = hear(edit game, "remember the cat?")
  expect game.record.leader() == :player
  expect game.record.leader_with(staged.excuse(:bent, :no_cracks)) == :cook
  expect hear(edit game, "spill").starts_with("Round 2 goes to you.")
}

// A floor for each result under the cat ruling, and each result without it.
fn cat_floors() -> List<(spill.Spill, Side?, Side?)> {
  fair = staged.handful(15)
  [
    (staged.laid(fair, staged.handful(16)), :cook, :cook),
    (staged.laid(fair, staged.handful(15, on_cat: 1)), :cook, none),
    (staged.cat_saves_her(), :cook, :player),
    (staged.laid(staged.handful(12, on_cat: 3), fair), none, :cook),
    (staged.laid(fair, fair), none, none),
    (staged.laid(fair, staged.handful(12, on_cat: 3)), none, :player),
    (staged.cat_wrecks_her(), :player, :cook),
    (staged.laid(fair, staged.handful(15, on_cat: 4)), :player, none),
    (staged.laid(fair, staged.handful(12, on_cat: 1)), :player, :player),
  ]
}

test "eaten words stand just where striking them would help her, and the price is the real one" {
  floors = cat_floors()
  past = [floors[each(0..9)], floors[each(0..9)], floors[each(0..9)]]
  var game = Game(1), at_stake = List<Int>(), stands_in = List<Int>()
  for at, (landed, ruled, unruled) in past {
    game.record.begin_round(landed)
    if at == 0 { game.record.invent(staged.excuse(:cat, :double)) } else { game.record.honor(0) }
    if ruled == unruled { continue }
    if ruled == :player or unruled == :cook {
      stands_in.push(at + 1)
    } else {
      at_stake.push(at + 1)
    }
  }

  game.record.begin_round(staged.cat_wrecks_her())
  var eaten = copy game.record, honored = copy game.record
  eaten.eat(0)
  honored.honor(0)
  expect eaten.book[0].standing == :eaten(4, stands_in)
  for at, (_, ruled, unruled) in past {
    expect eaten.winner(at + 1) == if at_stake.has(at + 1) { unruled } else { ruled }
  }

  game.mood = :icy
  reply = hear(edit game, "remember the cat")
  price = if at_stake.is_empty() {
    "it costs her no round, only pride"
  } else {
    "{rounds_text(at_stake)} must be rescored against her"
  }

  expect reply.contains("If she eats her words, {price}.")
  expect game.record == if eaten.lead() >= honored.lead() { eaten } else { honored }
}

test "the player's eaten words stand just where striking them would help the player" {
  (landed, ruled, unruled) = each(cat_floors())
  var record = Contest.new()
  record.begin_round(landed)
  record.invent(excuses.by_player(:cat, :double))
  record.begin_round(staged.cat_saves_her())
  record.eat(0)

  would_help = ruled != unruled and (ruled == :cook or unruled == :player)
  expect record.book[0].governs(1) == would_help
  expect record.winner(1) == if would_help { ruled } else { unruled }
}

test "each round where eaten words stand is named, and she can't revive them" {
  var game = after_cat_ruling()
  for _ in 0..2 {
    _ = game.face(staged.cat_wrecks_her())
    game.mood = :smug
    _ = hear(edit game, "remember the cat")
  }

  _ = game.face(staged.cat_wrecks_her())
  game.mood = :icy
  expect hear(edit game, "remember the cat").contains("struck from every round but rounds 2, 3.")
  _ = game.face(staged.cat_saves_her())
  expect game.record.leader() == :player
  expect hear(edit game, "rulings").ends_with("in round 4. They still stand in rounds 2, 3.")
}

test "a round is judged as it's chalked when she eats, with whatever else still stands there" {
  // Either ruling is enough to lose her round 1.
  var record = Contest.new()
  record.begin_round(staged.laid(staged.handful(15), staged.handful(16, on_cat: 2, bent: 2)))
  for subject in [Subject.cat, :bent] { record.invent(staged.excuse(subject, :double)) }

  // Either would win her round 2, but she loses it with both, or with neither.
  record.begin_round(staged.laid(staged.handful(15), staged.handful(13, on_cat: 3, bent: 3)))
  for at in 0..2 { record.honor(at) }

  record.begin_round(staged.cat_wrecks_her())
  first = each(0..2)
  record.eat(first)
  record.eat(1 - first)
  expect record.book[first].standing == :eaten(3, [2])
  expect record.book[1 - first].standing == :eaten(3, [1, 2])
  expect record.rounds_won(:player) == 2
}

// The player has held her to this ruling in one round, and now does so in the next.
fn quote_in_two_rounds(edit evening: Game, name: Str) -> Text {
  for line in ["remember the {name}", "spill"] { _ = hear(edit evening, line) }
  hear(edit evening, "remember the {name}")
}

test "eating her words doesn't take back the round that they won the player" {
  var evening = after_spills(8, 2)
  reply = quote_in_two_rounds(edit evening, "puddle ruling")
  expect evening.record.winner(2) == :player
  expect reply.contains("If she eats her words, round 1 must be rescored against her.")
  expect reply.contains(
    "The ruling is struck from every round but round 2. The chalkboard says: you 2, Ottavia 1."
  )
  expect standing(edit evening) == ("3.1817", "3.1765", :cook)
  expect hear(edit evening, each("rulings", "what about the puddle?"))
    .ends_with("She ate those words in round 3. They still stand in round 2.")
}

test "eaten words that still stand can't be applied again, and are on the board at closing time" {
  var evening = after_spills(8, 2)
  _ = quote_in_two_rounds(edit evening, "puddle ruling")
  before = copy evening.record
  expect hear(edit evening, "remember the puddle ruling").contains("In round 3 I took it back.")
  expect evening.record == before

  closing = hear(edit evening, "good night")
  expect closing.contains("1          3.1627     2.7580     You        You")
  expect closing.contains("2          2.9444     3.0300     Ottavia    You")
  expect closing.contains("3          3.1817     3.1765     Ottavia    Ottavia")
}

test "eaten words are struck from a round that's the player's either way" {
  var evening = after_spills(136, 3)
  reply = quote_in_two_rounds(edit evening, "cat")
  expect reply.contains("it costs her no round, only pride.")
  expect reply.contains("every round but round 3. The chalkboard says: you 2, Ottavia 2.")
}

test "icy, she weighs the price of eating without the round that she won't get back" {
  var evening = after_spills(344, 4)
  expect quote_in_two_rounds(edit evening, "clog ruling")
    .contains("every round but round 4. The chalkboard says: you 2, Ottavia 3.")

  for _ in 0..3 { _ = hear(edit evening, "spill") }
  reply = quote_in_two_rounds(edit evening, "loner ruling")
  expect reply.contains("rounds 3, 7 must be rescored against her.") and reply.contains("(icy)")
  expect standing(edit evening) == ("4.7790", "9.5040", :player)
  expect hear(edit evening, "score").contains("you 5, Ottavia 4.")
}

test "eaten words that never helped the player are struck from every round" {
  var evening = after_spills(153, 3)
  expect hear(edit evening, "remember the cat ruling")
    .contains("The ruling is struck from every round. The chalkboard says: you 2, Ottavia 1.")
  listed = hear(edit evening, "rulings")
  expect listed.contains("She ate those words in round 3.") and not listed.contains("still stand")
}
