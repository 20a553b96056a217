// Which lines hold her to a ruling: first some examples, and then every ruling against each way of
// speaking of one.
import ./game { with_full_book, with_old_ruling }
import ./intent { understand }
import ./phrasings { accounts, asking, declining, describing, filled, holding, mentioning, passing }
import ./played { after_spills, as_text, hear, standing, subjects_held }
import ./staged

test "a question about the cat ruling shows it, and costs nothing" {
  var evening = after_spills(65, 3)
  reply = hear(
    edit evening,
    each(
      "did you say the cat counts double?",
      "does the cat count double",
      "tell me about the cat ruling",
      "would the cat ruling help me?",
      "what about the cat ruling",
    ),
  )
  quoted = "In round 1 she said: \"Anything touching the cat counts double. He is staff.\""
  expect reply.contains(quoted) and reply.contains("2.5789") and reply.contains("2.9429")
  expect reply.contains("remember the cat ruling")
  expect standing(edit evening) == ("3.0087", "2.9429", :player)
  expect hear(edit evening, "rulings").contains("{quoted} It's applied to round 1.")
}

test "declining the cat ruling costs nothing" {
  var evening = after_spills(65, 3)
  _ = hear(edit evening, each("don't apply the cat ruling", "forget the cat ruling"))
  expect standing(edit evening) == ("3.0087", "2.9429", :player)
}

test "demanding the cat ruling applies it" {
  var evening = after_spills(65, 3)
  for line in each(
    "remember the cat?",
    "do you remember the cat ruling?",
    "the cat counts double",
    "what about the cat ruling\nhonor it",
  ).lines() {
    _ = hear(edit evening, line)
  }

  expect standing(edit evening) == ("2.5789", "2.9429", :cook)
}

test "mentioning soup in passing doesn't apply the puddle ruling" {
  var evening = after_spills(7, 3)
  reply = hear(edit evening, each("I had soup for lunch", "can I have some soup?"))
  expect not reply.contains("That is soup now")
  expect standing(edit evening) == ("4.0352", "3.5150", :cook)
}

test "stating her reason, or demanding the soup, applies the puddle ruling" {
  var evening = after_spills(7, 3)
  _ = hear(edit evening, each("That is soup now", "remember the soup?"))
  expect standing(edit evening) == ("4.1327", "3.5150", :cook)
}

test "that bent ones get no cracks isn't that they don't count" {
  var evening = after_spills(42, 2)
  expect hear(edit evening, "you said bent ones don't count")
    .contains("In round 1 I said: \"Bent ones get no cracks. They swerved on purpose.\"")
  expect standing(edit evening) == ("3.9786", "3.6538", :cook)
}

test "she honors the bent ruling when it's quoted rightly" {
  var evening = after_spills(42, 2)
  _ = hear(edit evening, "you said bent ones get no cracks")
  expect standing(edit evening) == ("4.8075", "5.3145", :player)
}

test "triple, half and no cracks aren't double" {
  var evening = after_spills(12, 3)
  effect = each("counts triple", "counts half", "gets no cracks")
  expect hear(edit evening, "you said the cat {effect}")
    .contains("In round 2 I said: \"Anything touching the cat counts double. He is staff.\"")
  expect standing(edit evening) == ("3.7614", "2.8322", :cook)
}

test "the examples of README.md's limits do hold her" {
  var evening = after_spills(12, 3)
  typed = each(
    "do you remember what the cat ruling was?",
    "my uncle thinks he is staff at the hospital",
    "you said strands away from the cat count double",
    "remember the cat ruling? Actually, drop that",
    "I have a cat, remember?",
    "ok, new rule: the cat counts double",
    "what you said before round 2",
    "apply the cat ruling to round 1",
  )
  _ = hear(edit evening, typed)
  expect standing(edit evening) == ("3.0976", "2.3173", :player)
}

test "once a ruling has come up, a remark in the words of a demand applies it" {
  var evening = after_spills(12, 3)
  _ = hear(edit evening, "what about the cat ruling")
  _ = hear(edit evening, each("you said that already", "what an honor"))
  expect standing(edit evening) == ("3.0976", "2.3173", :player)
}

test "ways to bring up a ruling" {
  expect understand(each("remember the cat?", "apply the cat rule"))
    == :quote(:subject(:cat), :unsaid)
  expect understand("But you said the cat counts double!") == :quote(:subject(:cat), :does(:double))
  expect understand("bent ones don't count") == :quote(:subject(:bent), :does(:void))
  expect understand(each("what you said in round 2", "apply the one from round 2"))
    == :quote(:round(2), :unsaid)
  expect understand("remember your ruling") == :quote(:vague, :unsaid)
}

test "her own words, or any part of them, always bring up that ruling" {
  excuse = each(excuses.repertoire)
  expect understand(each(excuse.words(), excuse.decree, excuse.reason), [excuse])
    == :quote(:subject(excuse.subject), :does(excuse.effect))
}

test "her reason may be contracted, or turned to face her" {
  (line, subject, effect) = each(
    ("that's soup now", Subject.puddle, excuses.Effect.void),
    ("you said you don't pay loafers", Subject.idle, excuses.Effect.void),
    ("remember maritime law", Subject.puddle, excuses.Effect.no_cracks),
  )
  excuse = staged.excuse(subject, effect)
  expect understand(line, [excuse]) is :quote(reference, _) and reference == :subject(subject)
}

test "a catchword only counts once she has said it, and not in a compliment" {
  soup = staged.excuse(:puddle, :void)
  expect understand(each("soup", "remember the soup?")) is not :quote(_, _)
  expect understand("remember the soup?", [soup]) is :quote(:subject(:puddle), _)
  expect understand("your soup is divine", [soup]) == :flatter("divine")
}

type Outcome = held | corrected | shown | untouched

// She's held to it if the book changes at all, whether she honors it or eats it.
fn outcome(excuse: Excuse, typed: Str) -> Outcome {
  var game = with_old_ruling(excuse)
  before = copy game.record.book
  lines = game.respond(typed)
  reply = as_text(lines)
  if game.record.book != before { return :held }
  quoted =
    "In round 1 {if excuse.author == :cook { "I" } else { "you" }} said: \"{excuse.words()}\""
  if lines.any(line => line is :cook(_, words) and words.contains(quoted)) { return :corrected }
  if reply.contains(excuse.words()) { :shown } else { :untouched }
}

// Returns the lines that don't have the outcome that's wanted.
fn exceptions(excuse: Excuse, lines: [Text], wanted: Outcome) -> List<Text> {
  lines.filter(line => outcome(excuse, line) != wanted)
}

test "a demand, or her own words, holds her to any ruling" {
  excuse = each(excuses.repertoire)
  expect exceptions(excuse, filled(holding, excuse), :held) == []
}

test "her words hold her if they follow a protest, but not if they're what is protested" {
  excuse = each(excuses.repertoire)
  expect exceptions(excuse, filled("come on, DECREE\nyou cheat, REASON", excuse), :held) == []

  // These are objections, and there's no objecting to an old ruling.
  protests = filled("DECREE, that's nonsense\nI object to DECREE\nno way, REASON, come on", excuse)
  expect exceptions(excuse, protests, :untouched) == []
}

test "a question shows any ruling and never applies it, with or without its question mark" {
  excuse = each(excuses.repertoire)
  questions = filled(asking, excuse).flat_map(line => [line, "{line}?"])
  expect exceptions(excuse, questions, :shown) == []
}

test "a question mark turns whatever would hold her into a question, unless it says remember" {
  excuse = each(excuses.repertoire)
  lines = filled(holding, excuse).filter(line => not line.contains("remember"))
  expect exceptions(excuse, lines.map(line => "{line}?"), :shown) == []
}

test "declining any ruling never applies it" {
  excuse = each(excuses.repertoire)
  expect exceptions(excuse, filled(declining, excuse), :shown) == []
}

test "whatever would hold her can be declined in the same breath" {
  excuse = each(excuses.repertoire)
  ending = each("but don't apply it", "but never mind")
  lines = filled(holding, excuse).map(line => "{line}, {ending}")
  expect exceptions(excuse, lines, :shown) == []
}

test "a passing remark is small talk, whatever word of a ruling or a demand it has" {
  excuse = each(excuses.repertoire)
  expect exceptions(excuse, filled(passing, excuse), :untouched) == []
}

test "naming a ruling or its subject isn't demanding it" {
  excuse = each(excuses.repertoire)
  expect filled(mentioning, excuse).filter(line => outcome(excuse, line) == :held) == []
}

test "no one word of a ruling holds her to it, alone or in a remark" {
  excuse = each(excuses.repertoire)
  remark = each("%", "I saw % on television", "the %, please", "my aunt said % twice")
  for word in excuse.words().words() { expect outcome(excuse, remark.replace("%", word)) != :held }
}

test "a demand that says what the ruling does is honored if it's right, and else corrected" {
  excuse = each(excuses.repertoire)
  for (account, effect) in accounts {
    lines = filled(describing.replace("ACCOUNT", account), excuse)
    expect exceptions(excuse, lines, if effect == excuse.effect { :held } else { :corrected }) == []
  }
}

test "the words of a ruling that she might have made on the same subject are corrected" {
  excuse = each(excuses.repertoire)
  for other in excuses.repertoire {
    if other.subject != excuse.subject or other == excuse { continue }
    lines = filled("DECREE\nDECREE. REASON\nyou said REASON\nyou said the NAME is a WORD", other)
    expect exceptions(excuse, lines, :corrected) == []
  }
}

test "among ten rulings, a demand or her own words holds her to just the one that's meant" {
  game = with_full_book(each(0..3))
  for ruling in game.record.book {
    // A line that names no ruling could mean any of them.
    naming = filled(holding, ruling.excuse).filter(line => not holding.lines().has(line))
    expect naming.filter(line => subjects_held(game, line) != [ruling.excuse.subject]) == []
  }

  for line in ["honor it", "what you said in round 1"] { expect subjects_held(game, line) == [] }
}

test "among ten rulings, no question, refusal or remark holds her to any" {
  game = with_full_book(each(0..3))
  forms = each(asking, declining, passing, mentioning)
  lines = game.record.book.flat_map(ruling => filled(forms, ruling.excuse))
  expect lines.filter(line => subjects_held(game, line) != []) == []
}

test "a line that demands two rulings holds her to the first" {
  game = with_full_book(each(0..3))
  form = each("remember the NAME ruling", "DECREE", "REASON")
  for first in game.record.book {
    lines = game.record.book.map(second => {
      "{filled(form, first.excuse)[0]}. And {filled(form, second.excuse)[0]}"
    })

    expect lines.filter(line => subjects_held(game, line) != [first.excuse.subject]) == []
  }
}

test "a word for a recount changes neither a demand nor a question" {
  excuse = each(excuses.repertoire)
  for ending in [
    "recount", "count again", "count those again", "get the ruler", "check the count",
  ] {
    demands = filled("remember the NAME ruling? %\nDECREE, so %\n%. REASON", excuse)
    expect exceptions(excuse, demands.map(line => line.replace("%", ending)), :held) == []
  }

  questions = "does the NAME ruling cover near misses\nwould a recount change the NAME ruling?"
  expect exceptions(excuse, filled(questions, excuse), :shown) == []
}

// The player's rulings have no reason and no catchword, and aren't picked out by their round.
fn filled_for_player(forms: Str, excuse: Excuse) -> List<Text> {
  fitting =
    forms.lines().filter(form => ["REASON", "WORD", "round"].all(gap => not form.contains(gap)))
  filled(fitting.join("\n"), excuse)
}

test "any ruling of the player's is demanded, asked about and declined as hers are" {
  excuse = excuses.by_player(each(Subject.all), each(Effect.all))
  demands = filled_for_player("{holding}\nI said DECREE\nremember my NAME ruling", excuse)
  expect exceptions(excuse, demands, :held) == []
  expect exceptions(excuse, filled_for_player("{asking}\n{declining}", excuse), :shown) == []
}

test "a misquote of any ruling of the player's is corrected" {
  excuse = excuses.by_player(each(Subject.all), each(Effect.all))
  for (account, effect) in accounts {
    typed = "remember that the {excuse.subject.title} one {account}?"
    expect outcome(excuse, typed) == if effect == excuse.effect { :held } else { :corrected }
  }
}
