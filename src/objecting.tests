// What an objection does, and when a quote that follows one is answered in its place.
import ./phrasings { asking, declining, describing, filled, holding, mentioning }
import ./played { after_spills, hear, standing, subjects_held }
import ./staged

test "smug, she lifts the ruling that's named if she doesn't need it, and icy she doesn't" {
  var game = Game(1)
  game.record.begin_round(staged.cat_saves_her())
  game.record.invent(staged.excuse(:bent, :void))
  game.record.invent(staged.excuse(:cat, :double))
  game.argument.her_rulings = [0, 1]
  mood = each(Mood.smug, Mood.icy)
  game.mood = mood
  _ = hear(edit game, "I object to the bent ruling")
  expect game.record.book.map(ruling => ruling.governs(1)) == [mood == :icy, true]
}

test "smug or icy, she overrules an objection to the ruling that she needs" {
  var game = after_cat_ruling()
  game.mood = each(Mood.smug, Mood.icy)
  _ = hear(edit game, "I object")
  expect game.record.leader() == :cook
}

test "fond, she lifts a ruling and lets the round go, but the ruling can still be quoted" {
  var game = after_cat_ruling()
  game.mood = :fond
  expect hear(edit game, "I object").contains("lifted from this round")
  expect game.record.leader() == :player and game.mood == :smug
  _ = game.face(staged.cat_wrecks_her())
  expect hear(edit game, "remember the cat").contains("only pride")
}

test "rattled, she gives way once and snaps straight back with another ruling" {
  var game = Game(1)
  game.record.begin_round(staged.laid(staged.handful(15), staged.handful(13, on_cat: 3, bent: 3)))
  game.record.invent(staged.excuse(:cat, :double))
  game.argument.her_rulings.push(0)
  _ = hear(edit game, "I object")
  _ = hear(edit game, "I object")
  expect game.mood == :rattled and game.record.book.size == 1
  expect hear(edit game, "I object").contains("lifted from this round")
  expect game.record.in_force(1).map(excuse => excuse.subject) == [:bent]
  _ = hear(edit game, "I object")
  expect game.mood == :icy and game.record.book[1].governs(1)
}

test "there's no objecting to the floor itself, or to your own quote" {
  var game = cornered(:fond)
  _ = hear(edit game, "I object")
  _ = hear(edit game, "remember the cat")
  _ = hear(edit game, "I object")
  expect game.record.book[0].standing == :governs([1, 6])
}

test "the first objection that she refuses doesn't upset her, though she granted one before it" {
  var game = Game(9)
  for line in ["spill", "recount"] { _ = hear(edit game, line) }
  expect hear(edit game, "I object").contains("lifted from this round")
  expect not hear(edit game, "I object").contains("lifted from this round")
  expect game.mood == :rattled
}

test "an objection upsets her just when she refuses it, and has refused one in this round" {
  var game = Game(1)
  game.record.begin_round(staged.laid(staged.handful(15), staged.handful(13, on_cat: 3)))
  for subject in [Subject.cat, :bent] { game.record.invent(staged.excuse(subject, :double)) }
  game.argument.her_rulings = [0, 1]
  game.argument.has_yielded = true

  var has_refused = false
  for _ in 0..3 {
    if game.record.in_force(1).is_empty() { return }
    was = each(Mood.all)
    game.mood = was
    if hear(edit game, "I object").contains("lifted from this round") {
      expect game.mood == if was == :fond { :smug } else { was }
    } else {
      expect game.mood == if has_refused { mood.after(was, :nagged) } else { was }
      has_refused = true
    }
  }
}

test "an objection that names no subject lifts the later of her two rulings" {
  var evening = after_spills(7, 1)
  _ = hear(edit evening, "I win")
  typed =
    each("I object to the first ruling", "I object to the soup ruling", "I withdraw my objection")
  expect hear(edit evening, typed).contains("The drain ruling is lifted")
}

test "an objection to an old ruling is an objection to nothing" {
  var evening = after_spills(12, 3), plain = after_spills(12, 3)
  expect hear(edit evening, "I object to the cat ruling") == hear(edit plain, "I object")
  expect standing(edit evening) == ("3.7614", "2.8322", :cook)
}

test "objecting in her own words holds her to them" {
  var evening = after_spills(12, 3)
  _ = hear(
    edit evening,
    each(
      "I object, you said the cat counts double",
      "Objection! Anything touching the cat counts double. He is staff.",
    ),
  )
  expect standing(edit evening) == ("3.0976", "2.3173", :player)
}

test "an objection that misquotes her is corrected" {
  var evening = after_spills(12, 3)
  expect hear(edit evening, "I object, you said the cat counts triple")
    .contains("In round 2 I said: \"Anything touching the cat counts double. He is staff.\"")
  expect standing(edit evening) == ("3.7614", "2.8322", :cook)
}

test "an objection that quotes the ruling that she has just made is still an objection" {
  var evening = after_spills(12, 2), plain = after_spills(12, 2)
  expect hear(edit evening, "I object, you said the cat counts double")
    == hear(edit plain, "I object")
  expect standing(edit evening) == ("2.5380", "2.9716", :cook)
}

// Whether the two lines get the same reply, and leave the same rulings and the same argument.
fn is_answered_alike(game: Game, typed: Str, model: Str) -> Bool {
  var one = copy game, other = copy game
  one.respond(typed) == other.respond(model)
    and one.record == other.record
    and one.argument == other.argument
}

test "after an objection, any quote of an old ruling is answered as it is by itself" {
  excuse = each(excuses.repertoire)
  game = with_old_ruling(excuse)
  quotes = filled(
    "{holding}\n{describing.replace("ACCOUNT", "counts triple")}\nDECREE, so recount",
    excuse,
  )
  for opening in ["I object,", "Objection!"] {
    expect quotes.filter(rest => not is_answered_alike(game, "{opening} {rest}", rest)) == []
  }
}

test "an objection can lead to a quote however it's punctuated, and whatever became of the ruling" {
  var game = with_a_ruling_a_round()
  game.record.eat(1)
  game.record.honor(2)
  opening = each("i object", " OBJECTION:", "I object —", "Objection?!", "Objection! I object.")
  for rest in [
    "the cat counts double",
    "he is staff",
    "what you said in round 1",
    "what you said last round",
    "remember the bent ruling",
    "remember the puddle ruling",
  ] {
    expect is_answered_alike(game, "{opening} {rest}", rest)
  }
}

test "an objection that asks about a ruling, declines it or is aimed at it never applies it" {
  excuse = each(excuses.repertoire)
  rests = filled("{asking}\n{declining}\n{mentioning}\nDECREE, that's nonsense", excuse)
  aimed =
    filled("DECREE\nDECREE. REASON\napplying the NAME ruling\nwhat you said in round 1", excuse)
  lines = rests.map(rest => "I object, {rest}") + aimed.map(target => "I object to {target}")
  game = with_old_ruling(excuse)

  // "Are you sure" gets a recount, and "I want it thrown out" is a misquote, as it is by itself.
  expect lines.map(line => game.meaning_of(line)).filter(meant => meant is not :object(_))
    == [:recount, :quote(:subject(excuse.subject), :garbled)]
}

test "an objection to something else can go on to a quote" {
  typed = each("I object to that, %", "I object to this because %", "I object. To quote you, %")
  expect subjects_held(with_a_ruling_a_round(), typed.replace("%", "the cat counts double"))
    == [:cat]
}

test "an objection stays one if it quotes her ruling of this round, lifted or not, or no ruling" {
  var game = with_a_ruling_a_round()
  game.record.honor(2)
  game.record.invent(staged.excuse(:flour, :double))
  game.argument.her_rulings = [2, 3]
  at = each(2, 3)
  if each(false, true) { game.record.waive(at) }
  expect game.meaning_of("I object, you said it") == :object(none)

  ruling = copy game.record.book[at]
  game.argument.last_subject = ruling.excuse.subject
  when = if ruling.made_in == 3 { "last round" } else { "in round 4" }
  quotes = filled(holding.replace("in round 1", when), ruling.excuse)
  expect quotes.filter(rest => game.meaning_of("I object, {rest}") is not :object(_)) == []
  expect subjects_held(game, "I object, you said the cat counts double") == [:cat]
}
