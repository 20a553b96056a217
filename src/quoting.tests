// What a quote does, and which ruling "it" is. Which lines are quotes is tested in citation.tests.
import ./phrasings { filled }
import ./played { after_spills, hear, standing, subjects_held }
import ./staged

test "a ruling that's misquoted, never made or beside the point changes nothing" {
  var game = cornered(:smug)
  before = copy game.record
  expect hear(edit game, "you said the cat doesn't count").contains("counts double. He is staff.")
  expect hear(edit game, "you said bent ones don't count").contains("no bent ruling")
  expect game.record == before

  _ = game.face(staged.laid(staged.handful(12), staged.handful(16)))
  expect hear(edit game, "what you said in round 1").contains("is touching the cat")
  expect game.record.book == before.book
}

test "a careless quote can hand her the round" {
  var game = after_cat_ruling()
  game.mood = :icy
  _ = game.face(staged.cat_saves_her())
  expect game.record.leader() == :player
  _ = hear(edit game, "remember the cat?")
  expect game.record.leader() == :cook
}

test "with several rulings to choose from, \"it\" is the one that was last asked about" {
  var game = after_cat_ruling()
  game.record.invent(staged.excuse(:bent, :void))
  _ = game.face(staged.cat_wrecks_her())
  _ = hear(edit game, "honor it")
  expect game.record.leader() == :cook
  _ = hear(edit game, "cat?")
  _ = hear(edit game, "honor it")
  expect game.record.leader() == :player
}

// Each of these gets her to speak of one ruling, and leaves it unapplied.
const raising = """
  what about the NAME ruling
  you said the NAME one counts triple
  don't apply the NAME ruling
  """

test "\"it\" is the ruling that came up last, however it came up" {
  game = with_full_book(0)
  form = each(raising.lines())
  for earlier in game.record.book.first_items(2) {
    for latest in game.record.book {
      var talked = copy game
      _ = talked.respond(filled("what about the NAME ruling", earlier.excuse)[0])
      _ = talked.respond(filled(form, latest.excuse)[0])
      expect subjects_held(talked, "honor it") == [latest.excuse.subject]
    }
  }
}

test "\"it\" is no old ruling, once another subject or all of her rulings have come up" {
  var game = with_full_book(0)
  _ = game.respond("what about the cat ruling")
  _ = game.respond(each("rulings", "what you said in round 1"))
  expect subjects_held(game, "honor it") == []

  for subject in Subject.all.filter(subject => subject != :cat) {
    for form in raising.lines() {
      var talked = with_old_ruling(staged.excuse(:cat, :double))
      _ = talked.respond(form.replace("NAME", subject.title))
      expect subjects_held(talked, "honor it") == []
    }
  }
}

test "\"it\" is no old ruling, just after she has made or revived one" {
  var moves = 0
  for seed in 0..10 {
    var game = Game(seed)
    while game.record.round() < rounds_until_closing {
      _ = game.respond("spill")
      if game.argument.her_rulings.is_empty() { continue }
      var after = copy game
      _ = after.respond("I'll hold you to that")
      expect after.record == game.record
      moves += 1
    }
  }

  expect moves > 20
}

const pointing_nowhere = """
  what an honor
  remember me?
  I remember
  you said it, chef
  honor it
  apply it to my strands
  use your ruling
  I'll hold you to that
  eat your words
  you said it counts double
  """

test "\"it\" is no ruling that hasn't come up in this round, however few are left" {
  var sizes = Set<Int>()
  for seed in 0..6 {
    var game = Game(seed)
    while game.record.round() < 6 {
      // Whatever came up in the last round is forgotten.
      for ruling in copy game.record.book { _ = game.respond("{ruling.excuse.subject.title}?") }
      _ = game.respond("spill")
      sizes.add(game.record.dormant().size)
      for talk in ["score", "strands", "rulings", "honor it"] {
        _ = game.respond(talk)
        expect pointing_nowhere.lines().filter(line => subjects_held(game, line) != []) == []
      }
    }
  }

  expect [0, 1, 2].all(size => sizes.has(size))
}

test "\"it\" isn't her only ruling, once she has listed it" {
  excuse = each(excuses.repertoire)
  var game = with_old_ruling(excuse)
  for line in filled("what about the NAME ruling\nrulings", excuse) { _ = game.respond(line) }
  expect pointing_nowhere.lines().filter(line => subjects_held(game, line) != []) == []
}

test "a round never picks out the player's ruling, and \"what I said\" never picks out hers" {
  var game = Game(1), landed = staged.cat_wrecks_her()
  landed.cook[0].subjects = [:cat, :bent]
  game.record.begin_round(landed)
  game.record.invent(excuses.by_player(:cat, :double))
  hers = each(List<Subject>(), [:bent])
  for subject in hers { game.record.invent(staged.excuse(subject, :double)) }
  game.record.begin_round(landed)
  game.argument.has_yielded = true

  when = each("in round 1", "last round")
  expect subjects_held(game, "remember what you said {when}") == hers
  expect subjects_held(game, "remember what I said {when}") == []
}

test "promising to remember her new ruling doesn't apply an old one" {
  var evening = after_spills(7, 2)
  reply = hear(edit evening, each("remember you said that", "I'll hold you to that"))
  expect reply.contains("In round 2 I said: \"No cracks for anything touching the cat.")
  expect standing(edit evening) == ("3.8371", "3.1513", :cook)
}

test "after asking about the drain, \"it\" isn't the cat ruling" {
  var evening = after_spills(12, 3)
  _ = hear(edit evening, "what about the drain ruling")
  expect hear(edit evening, "apply it").contains("no drain ruling")
  expect standing(edit evening) == ("3.7614", "2.8322", :cook)
}

test "a remark that points to no ruling applies none, and shows how to hold her to one" {
  var evening = after_spills(12, 3)
  typed = each("what an honor", "remember me?", "I remember", "you said it, chef", "honor it")
  reply = hear(edit evening, typed)
  expect standing(edit evening) == ("3.7614", "2.8322", :cook)
  expect reply.contains("In round 2 she said: \"Anything touching the cat counts double.")
  expect reply.contains("\"remember the cat ruling\"")

  for line in ["what about the cat?", "honor it"] { _ = hear(edit evening, line) }
  expect standing(edit evening) == ("3.0976", "2.3173", :player)
}

// The player's cat ruling won round 1.
fn after_players_cat_ruling() -> Game {
  var game = Game(1)
  game.record.begin_round(staged.cat_wrecks_her())
  game.record.invent(excuses.by_player(:cat, :double))
  game
}

const players_cat_ruling = "In round 1 you said: \"Anything touching the cat counts double.\""

test "she can't eat the player's ruling in any mood, and it's listed as the player's" {
  var game = after_players_cat_ruling()
  _ = game.face(staged.cat_wrecks_her())
  mood = each(Mood.all)
  game.mood = mood
  expect hear(edit game, "remember the cat").contains(players_cat_ruling)
  expect game.record.leader() == :player and game.mood == mood
  expect hear(edit game, each("rulings", "cat?"))
    .ends_with("{players_cat_ruling} It's applied to rounds 1, 2.")
}

test "she may answer a quote of the player's ruling with one of her own" {
  var game = after_players_cat_ruling()
  _ = game.face(staged.laid(staged.handful(15), staged.handful(16, on_cat: 2, bent: 2)))
  _ = hear(edit game, "remember the cat")
  expect game.record.in_force(2).map(excuse => excuse.author) == [:player, :cook]
}

test "the player's ruling isn't applied if it covers no strand, or once it's eaten" {
  var game = after_players_cat_ruling()
  _ = game.face(staged.laid(staged.handful(12), staged.handful(16)))
  expect hear(edit game, "remember the cat").contains("is touching the cat")
  expect game.record.in_force(2) == []

  _ = game.face(staged.cat_wrecks_her())
  game.record.eat(0)
  expect hear(edit game, "remember the cat")
    .contains("{players_cat_ruling} In round 3 you took it back.")
  expect hear(edit game, "rulings") == "{players_cat_ruling} You ate those words in round 3."
}
