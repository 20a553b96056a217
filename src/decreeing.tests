import ./played { after, estimates, hear }
import ./staged

test "a ruling is read back and applied to both handfuls, and she lets it be" {
  var game = after(12, "spill")
  expect estimates(game) == "2.7820 to 3.1456"
  words = "\"Anything touching the cat doesn't count.\""
  expect hear(edit game, "I rule that the cat doesn't count")
    .starts_with("You rule: {words} You have one ruling left.")
  expect estimates(game) == "3.1141 to 3.2000" and game.mood == :smug
  expect hear(edit game, "rulings") == "In round 1 you said: {words} It's applied to round 1."
}

test "refusals and malformed rulings use up nothing" {
  var game = Game(12)
  expect hear(edit game, "I rule that the cat doesn't count").contains("Spill")
  _ = hear(edit game, "spill")
  expect hear(edit game, "I rule that the cat counts double").contains("her 2.4617 to your 2.0738")
  for typed in [
    "I rule",
    "I rule that the cat counts triple",
    "I rule that the cat and the flour don't count",
    "I rule that only her bent ones get no cracks",
    "I rule that the cat doesn't count?",
  ] {
    expect hear(edit game, typed).starts_with("To make a ruling")
  }

  _ = hear(edit game, "idiot")
  expect hear(edit game, "I rule that the drain gets no cracks").contains("Apologize")
  expect game.record.book.is_empty()
  _ = hear(edit game, "sorry")
  expect hear(edit game, "I rule that the drain gets no cracks").contains("one ruling left")
  expect estimates(game) == "2.8515 to 4.0443"
}

test "a word that only begins like a subject shows the form, and a plural makes a ruling" {
  var game = after(3, "spill")
  for word in ["stubborn", "flourless"] {
    expect hear(edit game, "I rule that {word} ones don't count").starts_with("To make a ruling")
  }

  expect hear(edit game, "I rule that stubs don't count").contains("You have one ruling left.")
  expect estimates(game) == "3.9600 to 4.0040"
}

test "a ruling on her subject is refused with her words, and doesn't hold her to them" {
  var game = after(12, "spill/spill/spill")
  before = copy game.record
  expect hear(edit game, "I rule that the cat counts double")
    .contains("In round 2 I said: \"Anything touching the cat counts double. He is staff.\"")
  _ = hear(edit game, "bent ones count double")
  expect game.record == before and estimates(game) == "3.7614 to 2.8322"
  _ = hear(edit game, "remember the cat ruling")
  expect estimates(game) == "3.0976 to 2.3173"
}

test "any other line that opens as a ruling only shows the form" {
  var game = after(12, "spill/spill/spill")
  before = copy game
  rest = each("remember the cat?", "he is staff", "spill", "recount", "I object", "idiot", "quit")
  expect hear(edit game, "{each("I rule,", "new rule:")} {rest}").starts_with("To make a ruling")
  expect game.record == before.record and game.argument == before.argument
  expect game.mood == before.mood and not game.is_over
}

test "she gives the first reason that fits" {
  var game = Game(1)
  game.mood = :icy
  cat = excuses.by_player(:cat, :double)
  expect game.refusal_of(cat) == :nothing_spilled
  game.record.begin_round(staged.cat_saves_her())
  expect game.refusal_of(cat) == :icy

  // An eaten ruling still uses up its subject, and one of the player's two.
  game.record.invent(excuses.by_player(:cat, :void))
  if each(false, true) { game.record.eat(0) }
  expect hear(edit game, "new rule: the cat counts double")
    .contains("In round 1 you said: \"Anything touching the cat doesn't count.\"")
  game.record.invent(excuses.by_player(:bent, :void))
  expect game.refusal_of(cat) == :had_enough
}

test "a ruling has to improve the result, and a tie is between winning and losing" {
  // The player has 15 cracks, and 16 is best.
  (her_cracks, on_cat, is_allowed) = each(
    (16, 4, true),   // A loss becomes a win.
    (15, 4, true),   // A tie becomes a win.
    (16, 0, false),  // A loss stays one.
    (15, 0, false),  // So does a tie.
    (15, 1, false),  // A tie becomes a loss.
    (12, 3, false),  // A win becomes a tie.
    (18, 2, false),  // A win only gets wider.
  )

  var game = Game(1)
  game.record.begin_round(staged.laid(staged.handful(15), staged.handful(her_cracks, on_cat)))
  _ = hear(edit game, "new rule: the cat counts double")
  expect (game.record.rulings_by(:player) == 1) == is_allowed
}

test "two rulings can turn a loss into a tie and then a win, and leave her mood alone" {
  var game = Game(1)
  game.record.begin_round(staged.laid(staged.handful(12, on_cat: 3), staged.handful(15, bent: 4)))
  mood = each(Mood.smug, Mood.rattled, Mood.fond)
  game.mood = mood
  _ = hear(edit game, "new rule: the cat counts double")
  expect game.record.leader() is none
  expect hear(edit game, "new rule: bent ones count double").contains("no rulings left")
  expect game.record.leader() == :player and game.mood == mood
}

test "she makes no ruling for the rest of the round, whatever comes over her" {
  var game = after(12, "spill/I rule that the cat doesn't count/{each("I win", "idiot", "score")}")
  expect hear(edit game, "spill").starts_with("Round 1 goes to you.")
  expect game.record.in_force(1).size == 1
}

const cat_asleep = "\"Anything touching the cat doesn't count. He is asleep.\""

test "a reason is read back as the ruling's second sentence, and she throws it back" {
  var game = after(12, "spill")
  expect hear(edit game, "I rule that the cat doesn't count because he is asleep")
    .starts_with("You rule: {cat_asleep} You have one ruling left.")
  expect estimates(game) == "3.1141 to 3.2000"
  for typed in [
    "what about the cat?",
    "remember the cat ruling",
    "I said the cat counts double",
    "I rule that the cat counts double because he is awake",
    "I rule that the cat doesn't count because he is asleep",
    "spill",
    "rulings",
  ] {
    expect hear(edit game, typed).contains("In round 1 you said: {cat_asleep}")
  }

  expect game.is_waiting()
}

test "a reason keeps its own capitals and its exclamation mark" {
  var game = after(12, "spill")
  expect hear(edit game, "new rule: the drain counts double, because Uncle   Beppe dug it HIMSELF!")
    .contains("\"Anything over the drain counts double. Uncle Beppe dug it HIMSELF!\"")
  expect estimates(game) == "2.7157 to 2.5736"
}

test "a reason that's out of bounds, or follows no ruling, only shows the form" {
  var game = after(12, "spill")
  opening = "I rule that the cat doesn't count because"
  long = "{opening} he has been asleep since supper and nobody is to wake him now"
  for typed in [
    "I rule because he is asleep",
    "I rule because the cat doesn't count",
    "I rule that the cat because it doesn't count",
    "I rule that the cat doesn't count? because he is asleep",
    "{opening}",
    "{opening} naps",
    "{opening} he is asleep?",
    long,
  ] {
    form = hear(edit game, typed)
    expect form.starts_with("To make a ruling")
    expect form.contains(
      "\"because\" and a reason, of at least two words and at most 60 characters"
    )
  }

  expect hear(edit game, long.replace("supper", "lunch")).contains("You have one ruling left.")
}

test "the reason for a ruling that she refuses is forgotten" {
  var game = after(12, "spill")
  expect hear(edit game, "I rule that the cat counts double because he is very heavy")
    .contains("her 2.4617 to your 2.0738")
  words = "\"Anything touching the cat doesn't count.\""
  expect hear(edit game, "I rule that the cat doesn't count")
    .starts_with("You rule: {words} You have one ruling left.")
  expect hear(edit game, "rulings") == "In round 1 you said: {words} It's applied to round 1."
  expect not hear(edit game, "he is very heavy").contains("you said")
}

test "a reason that names other strands or another effect changes neither" {
  reason = each("the flour is wet", "he is twice my size", "only hers smell", "he cracks no jokes")
  game = after(12, "spill/I rule that the cat doesn't count because {reason}")
  expect game.record.book[0].excuse is Excuse { subject: :cat, effect: :void, .. }
  expect estimates(game) == "3.1141 to 3.2000"
}

test "the words of a reason mean nothing new in any other line" {
  plain = after(12, "spill/I rule that the cat doesn't count")
  excused = after(12, "spill/I rule that the cat doesn't count because Beppe is not awake")
  typed = each(
    "Beppe",
    "not awake",
    "remember Beppe?",
    "I hear that Beppe is not awake",
    "remember the flour ruling, Beppe is not awake",
  )
  expect excused.meaning_of(typed) == plain.meaning_of(typed)
}

test "the reason is no answer while she waits, and afterward quotes the eaten words" {
  var game = after(12, "spill/I rule that the cat doesn't count because he is asleep/spill")
  before = copy game.record
  expect hear(edit game, "he is asleep").starts_with("She's waiting.") and game.record == before
  _ = hear(edit game, "I eat my words")
  expect hear(edit game, "he is asleep").contains("{cat_asleep} In round 2 you took it back.")
  expect estimates(game) == "2.8906 to 3.5288"
}

// It's round 3, and the drain ruling could be applied.
fn with_drain_excused(reason: Str) -> Game {
  after(12, "spill/new rule: the drain counts double, because {reason}/spill/honor it/spill")
}

test "the whole reason quotes the ruling, a question only shows it, and a part isn't enough" {
  var game = with_drain_excused("Uncle   Beppe dug it HIMSELF!")
  words = "\"Anything over the drain counts double. Uncle Beppe dug it HIMSELF!\""
  expect estimates(game) == "3.7614 to 2.8322"
  for typed in ["Uncle Beppe", "dug it himself", "they say Uncle Beppe dug it himself"] {
    expect not hear(edit game, typed).contains(words) and estimates(game) == "3.7614 to 2.8322"
  }

  expect hear(edit game, "Uncle Beppe dug it himself?").contains(words)
  expect estimates(game) == "3.7614 to 2.8322"
  reply = hear(edit game, "uncle beppe dug it himself")
  expect reply.contains(words) and reply.contains("pi = 3.5107") and reply.contains("pi = 2.6832")
}

test "a reason is answered just as the first sentence is, whatever else its words could mean" {
  reason = each(
    "you are a genius",
    "you are an idiot",
    "that is nonsense",
    "nobody can measure it",
    "you said so",
    "why not",
    "I rule this kitchen",
    "the flour is wet",
    "bent ones don't count",
    "drains can't count",
    "the drain is not here",
    "the drain is what it is",
    "I object to drains",
    "there is no rule against drains",
    "what about the flour",
    "remember the Alamo",
  )
  var by_reason = with_drain_excused(reason), by_decree = with_drain_excused(reason)
  expect hear(edit by_reason, "{reason}?") == hear(edit by_decree, "what about the drain?")
  expect hear(edit by_reason, reason) == hear(edit by_decree, "the drain counts double")
  expect by_reason.record.book[0].governs(3)
}

test "a reason that was given twice quotes the older ruling that could be brought up" {
  var game = Game(1)
  game.record.begin_round(staged.cat_saves_her())
  for subject in [Subject.cat, :bent] {
    game.record.invent(excuses.by_player(subject, :double, "I say so."))
  }

  game.record.begin_round(staged.laid(staged.handful(10, 1, bent: 1), staged.handful(16)))
  if each(false, true) { game.record.eat(0) } else { _ = hear(edit game, "I say so") }
  expect game.record.dormant() == [1]
  _ = hear(edit game, "I say so")
  expect game.record.book[1].governs(2)
}

test "a reason that misquotes, asks about or declines its own ruling never applies it" {
  reason = each(
    "the drain doesn't count",
    "the drain counts triple",
    "what about the drain",
    "does the drain count double",
    "what was that ruling",
    "I wonder about the drain rule",
    "forget the drain",
    "don't apply it",
    "I'd rather not apply the drain ruling",
  )
  var game = with_drain_excused(reason)
  before = copy game.record
  expect reasons.repeats(reason, before.book[0].excuse.reason)
  expect hear(edit game, reason).contains(before.book[0].excuse.words()) and game.record == before
}

test "a reason that misquotes its own ruling is accepted, and then corrected" {
  var game = after(12, "spill/I rule that the cat doesn't count because cats have no cracks")
  expect game.record.book[0].excuse.reason == "Cats have no cracks."
  expect game.meaning_of("cats have no cracks") == :quote(:subject(:cat), :does(:no_cracks))
}

test "her words are hers once she has said them, even if the player gave them as a reason" {
  hers = each(excuses.repertoire)
  typed = each(
    hers.decree,
    hers.reason,
    "I object, {hers.reason}",
    "Remember the {hers.subject.title} ruling.",
  )
  own = excuses.by_player(if hers.subject == :cat { :bent } else { :cat }, :double, typed)
  var game = Game(1)
  game.record.begin_round(staged.cat_saves_her())
  game.record.invent(own)
  expect game.meaning_of(typed) == :quote(:subject(own.subject), :does(:double))
  game.record.invent(hers)
  expect game.meaning_of(typed) is :quote(:subject(subject), _) and subject == hers.subject
}

test "a reason outranks a quote of her ruling that goes by \"it\" or by round" {
  reason = each("you said so", "you said so in round 4")
  var game = after(12, "spill/I rule that the cat doesn't count because {reason}/spill/I honor it")
  for typed in ["spill", "spill", "spill", "what about the flour ruling", reason] {
    _ = hear(edit game, typed)
  }

  expect game.record.in_force(5).map(excuse => excuse.subject) == [:cat, :bent]
  expect estimates(game) == "3.4133 to 4.8567"
}

test "a reason that gets her ruling wrong isn't her words, and quotes the player's" {
  var game = Game(1)
  game.record.begin_round(staged.cat_saves_her())
  game.record.invent(staged.excuse(:cat, :double))
  game.record.invent(excuses.by_player(:bent, :void, "Cats don't count."))
  expect game.meaning_of("cats don't count") == :quote(:subject(:bent), :does(:void))
}

test "a reason can't be a command, though it can have one in it" {
  command = each(
    "good night",
    "I give up",
    "spill 30",
    "it's my turn",
    "I object!",
    "a recount",
    "look at mine",
    "the score",
    "it stands",
    "I eat my words",
    "new rule: loners count double",
    "I rule loners count double because they are sad",
  )
  var game = after(12, "spill")
  opening = "I rule that the cat doesn't count because"
  expect hear(edit game, "{opening} {command}").contains("It can't be a command")
  expect hear(edit game, "{opening} he says {command}").contains("You have one ruling left.")
}

test "a remark in the words of an order is no command, and can be a reason" {
  reason = each("I like my handful", "go home, chef")
  var game = with_drain_excused(reason)
  _ = hear(edit game, reason)
  expect game.record.book[0].governs(3)
}

test "both sentences, as they were read back, are never taken for a misquote or a refusal" {
  game = with_drain_excused(each("it is not a crack", "it is worth half", "maybe it leaks"))
  words = game.record.book[0].excuse.words()
  expect game.meaning_of(words) == :quote(:subject(:drain), :does(:double))
  expect game.meaning_of("{words}?") == :ask_about(:drain)
}
