// Every ruling in her repertoire, against each way of speaking of one.
import ./phrasings { accounts, asking, declining, describing, filled, holding, mentioning, passing }
import ./played { subjects_held }
import ./staged

type Outcome = held | corrected | shown | untouched

// She's held to it if the book changes at all, whether she honors it or eats it.
fn outcome(excuse: Excuse, typed: Str) -> Outcome {
  var game = with_old_ruling(excuse)
  before = copy game.record.book
  lines = game.respond(typed)
  reply = played.as_text(lines)
  if game.record.book != before { return :held }
  quoted =
    "In round 1 {if excuse.author == :cook { "I" } else { "you" }} said: \"{excuse.words()}\""
  if lines.any(line => line is :cook(_, words) and words.contains(quoted)) { return :corrected }
  if reply.contains(excuse.words()) { :shown } else { :untouched }
}

// Returns the lines that don't have the outcome that's wanted.
fn exceptions(excuse: Excuse, lines: [Text], wanted: Outcome) -> List<Text> {
  lines.filter(line => outcome(excuse, line) != wanted)
}

test "a demand, or her own words, holds her to any ruling" {
  excuse = each(excuses.repertoire)
  expect exceptions(excuse, filled(holding, excuse), :held) == []
}

test "her words hold her if they follow a protest, but not if they're what is protested" {
  excuse = each(excuses.repertoire)
  expect exceptions(excuse, filled("come on, DECREE\nyou cheat, REASON", excuse), :held) == []

  // These are objections, and there's no objecting to an old ruling.
  protests = filled("DECREE, that's nonsense\nI object to DECREE\nno way, REASON, come on", excuse)
  expect exceptions(excuse, protests, :untouched) == []
}

test "a question shows any ruling and never applies it, with or without its question mark" {
  excuse = each(excuses.repertoire)
  questions = filled(asking, excuse).flat_map(line => [line, "{line}?"])
  expect exceptions(excuse, questions, :shown) == []
}

test "a question mark turns whatever would hold her into a question, unless it says remember" {
  excuse = each(excuses.repertoire)
  lines = filled(holding, excuse).filter(line => not line.contains("remember"))
  expect exceptions(excuse, lines.map(line => "{line}?"), :shown) == []
}

test "declining any ruling never applies it" {
  excuse = each(excuses.repertoire)
  expect exceptions(excuse, filled(declining, excuse), :shown) == []
}

test "whatever would hold her can be declined in the same breath" {
  excuse = each(excuses.repertoire)
  ending = each("but don't apply it", "but never mind")
  lines = filled(holding, excuse).map(line => "{line}, {ending}")
  expect exceptions(excuse, lines, :shown) == []
}

test "a passing remark is small talk, whatever word of a ruling or a demand it has" {
  excuse = each(excuses.repertoire)
  expect exceptions(excuse, filled(passing, excuse), :untouched) == []
}

test "naming a ruling or its subject isn't demanding it" {
  excuse = each(excuses.repertoire)
  expect filled(mentioning, excuse).filter(line => outcome(excuse, line) == :held) == []
}

test "no one word of a ruling holds her to it, alone or in a remark" {
  excuse = each(excuses.repertoire)
  remark = each("%", "I saw % on television", "the %, please", "my aunt said % twice")
  for word in excuse.words().words() { expect outcome(excuse, remark.replace("%", word)) != :held }
}

test "a demand that says what the ruling does is honored if it's right, and else corrected" {
  excuse = each(excuses.repertoire)
  for (account, effect) in accounts {
    lines = filled(describing.replace("ACCOUNT", account), excuse)
    expect exceptions(excuse, lines, if effect == excuse.effect { :held } else { :corrected }) == []
  }
}

test "the words of a ruling that she might have made on the same subject are corrected" {
  excuse = each(excuses.repertoire)
  for other in excuses.repertoire {
    if other.subject != excuse.subject or other == excuse { continue }
    lines = filled("DECREE\nDECREE. REASON\nyou said REASON\nyou said the NAME is a WORD", other)
    expect exceptions(excuse, lines, :corrected) == []
  }
}

test "among ten rulings, a demand or her own words holds her to just the one that's meant" {
  game = with_full_book(each(0..3))
  for ruling in game.record.book {
    // A line that names no ruling could mean any of them.
    naming = filled(holding, ruling.excuse).filter(line => not holding.lines().has(line))
    expect naming.filter(line => subjects_held(game, line) != [ruling.excuse.subject]) == []
  }

  for line in ["honor it", "what you said in round 1"] { expect subjects_held(game, line) == [] }
}

test "among ten rulings, no question, refusal or remark holds her to any" {
  game = with_full_book(each(0..3))
  forms = each(asking, declining, passing, mentioning)
  lines = game.record.book.flat_map(ruling => filled(forms, ruling.excuse))
  expect lines.filter(line => subjects_held(game, line) != []) == []
}

test "a line that demands two rulings holds her to the first" {
  game = with_full_book(each(0..3))
  form = each("remember the NAME ruling", "DECREE", "REASON")
  for first in game.record.book {
    lines = game.record.book.map(second => {
      "{filled(form, first.excuse)[0]}. And {filled(form, second.excuse)[0]}"
    })

    expect lines.filter(line => subjects_held(game, line) != [first.excuse.subject]) == []
  }
}

// Each of these gets her to speak of one ruling, and leaves it unapplied.
const raising = """
  what about the NAME ruling
  you said the NAME one counts triple
  don't apply the NAME ruling
  """

test "\"it\" is the ruling that came up last, however it came up" {
  game = with_full_book(0)
  form = each(raising.lines())
  for earlier in game.record.book.first_items(2) {
    for latest in game.record.book {
      var talked = copy game
      _ = talked.respond(filled("what about the NAME ruling", earlier.excuse)[0])
      _ = talked.respond(filled(form, latest.excuse)[0])
      expect subjects_held(talked, "honor it") == [latest.excuse.subject]
    }
  }
}

test "\"it\" is no old ruling, once another subject or all of her rulings have come up" {
  var game = with_full_book(0)
  _ = game.respond("what about the cat ruling")
  _ = game.respond(each("rulings", "what you said in round 1"))
  expect subjects_held(game, "honor it") == []

  for subject in Subject.all.filter(subject => subject != :cat) {
    for form in raising.lines() {
      var talked = with_old_ruling(staged.excuse(:cat, :double))
      _ = talked.respond(form.replace("NAME", subject.title))
      expect subjects_held(talked, "honor it") == []
    }
  }
}

test "\"it\" is no old ruling, just after she has made or revived one" {
  var moves = 0
  for seed in 0..10 {
    var game = Game(seed)
    while game.record.round() < rounds_until_closing {
      _ = game.respond("spill")
      if game.argument.her_rulings.is_empty() { continue }
      var after = copy game
      _ = after.respond("I'll hold you to that")
      expect after.record == game.record
      moves += 1
    }
  }

  expect moves > 20
}

const pointing_nowhere = """
  what an honor
  remember me?
  I remember
  you said it, chef
  honor it
  apply it to my strands
  use your ruling
  I'll hold you to that
  eat your words
  you said it counts double
  """

test "\"it\" is no ruling that hasn't come up in this round, however few are left" {
  var sizes = Set<Int>()
  for seed in 0..6 {
    var game = Game(seed)
    while game.record.round() < 6 {
      // Whatever came up in the last round is forgotten.
      for ruling in copy game.record.book { _ = game.respond("{ruling.excuse.subject.title}?") }
      _ = game.respond("spill")
      sizes.add(game.record.dormant().size)
      for talk in ["score", "strands", "rulings", "honor it"] {
        _ = game.respond(talk)
        expect pointing_nowhere.lines().filter(line => subjects_held(game, line) != []) == []
      }
    }
  }

  expect [0, 1, 2].all(size => sizes.has(size))
}

test "\"it\" isn't her only ruling, once she has listed it" {
  excuse = each(excuses.repertoire)
  var game = with_old_ruling(excuse)
  for line in filled("what about the NAME ruling\nrulings", excuse) { _ = game.respond(line) }
  expect pointing_nowhere.lines().filter(line => subjects_held(game, line) != []) == []
}

test "a word for a recount changes neither a demand nor a question" {
  excuse = each(excuses.repertoire)
  for ending in [
    "recount", "count again", "count those again", "get the ruler", "check the count",
  ] {
    demands = filled("remember the NAME ruling? %\nDECREE, so %\n%. REASON", excuse)
    expect exceptions(excuse, demands.map(line => line.replace("%", ending)), :held) == []
  }

  questions = "does the NAME ruling cover near misses\nwould a recount change the NAME ruling?"
  expect exceptions(excuse, filled(questions, excuse), :shown) == []
}

// The player's rulings have no reason and no catchword, and aren't picked out by their round.
fn filled_for_player(forms: Str, excuse: Excuse) -> List<Text> {
  fitting =
    forms.lines().filter(form => ["REASON", "WORD", "round"].all(gap => not form.contains(gap)))
  filled(fitting.join("\n"), excuse)
}

test "any ruling of the player's is demanded, asked about and declined as hers are" {
  excuse = excuses.by_player(each(Subject.all), each(Effect.all))
  demands = filled_for_player("{holding}\nI said DECREE\nremember my NAME ruling", excuse)
  expect exceptions(excuse, demands, :held) == []
  expect exceptions(excuse, filled_for_player("{asking}\n{declining}", excuse), :shown) == []
}

test "a misquote of any ruling of the player's is corrected" {
  excuse = excuses.by_player(each(Subject.all), each(Effect.all))
  for (account, effect) in accounts {
    typed = "remember that the {excuse.subject.title} one {account}?"
    expect outcome(excuse, typed) == if effect == excuse.effect { :held } else { :corrected }
  }
}

test "a round never picks out the player's ruling, and \"what I said\" never picks out hers" {
  var game = Game(1), landed = staged.cat_wrecks_her()
  landed.cook[0].subjects = [:cat, :bent]
  game.record.begin_round(landed)
  game.record.invent(excuses.by_player(:cat, :double))
  hers = each(List<Subject>(), [:bent])
  for subject in hers { game.record.invent(staged.excuse(subject, :double)) }
  game.record.begin_round(landed)
  game.argument.has_yielded = true

  when = each("in round 1", "last round")
  expect subjects_held(game, "remember what you said {when}") == hers
  expect subjects_held(game, "remember what I said {when}") == []
}
