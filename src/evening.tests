// Whole evenings of random argument, checked against the rules in NOTES.md.
import random
import ./contest { Contest }
import ./excuses { Effect, Excuse }
import ./floor { Point }
import ./game { Game }
import ./played
import ./score { Count, Side }
import ./spill { Subject }
import ./transcript { Line }

const remarks: List<Text> = [
  "spill 8",
  "a pinch",
  "spill 1",
  "I object",
  "I object",
  "recount",
  "genius",
  "lovely",
  "superb",
  "sorry",
  "idiot",
  "I win",
  "rulings",
  "why",
  "strands",
  "look",
  "list",
  "score",
  "honor it",
  "what you said in round 1",
  "giraffes",
  "",
]

fn random_remark(edit rng: random.Rng, record: Contest) -> Text {
  if rng.chance(0.3) and rng.choice(record.book) is some(ruling) {
    title = ruling.excuse.subject.title
    return rng.choice(["remember the {title} ruling", "{title}?", ruling.excuse.words()])
      else panic("there are choices")
  }

  rng.choice(remarks) else panic("there are choices")
}

fn text_of(line: Line) -> Text {
  match line {
    :gap => ""
    :narration(text) | :cook(_, text) | :dishwasher(text) | :figures(text) => text
  }
}

// Calls `check` after each reply, and returns the last reply.
fn argue_all_night(edit evening: Game, seed: Int, check: fn(Contest, [Line])) -> List<Line> {
  var rng = random.new(seed)
  for _ in 0..60 {
    reply = evening.respond(random_remark(edit rng, evening.record))
    check(evening.record, reply)
    if evening.is_over { return reply }
  }

  evening.walk_out()
}

test "whatever is quoted from a round was said aloud in that round" {
  seed = each(0..25)
  var evening = Game(seed), spoken = List<(Int, Text)>(), quotes = 0
  _ = argue_all_night(edit evening, seed, (record, reply) => {
    for line in reply {
      text = text_of(line)
      for speaker in [" I said: \"", " she said: \""] {
        (before, some(after)) = text.cut_text(speaker) else continue
        round = before.words().last()?.to_int() else panic("a quotation names its round")
        words = after.cut('"').0
        expect spoken.any(earlier => earlier.0 == round and earlier.1.contains(words))
        quotes += 1
      }

      if line is :cook(_, _) and not text.contains(" I said: ") {
        spoken.push((record.round(), text))
      }
    }
  })

  expect quotes > 0 or evening.record.book.size < 2
}

fn cracks_between(a: Point, b: Point) -> Int {
  var cracks = 0
  for board in -5..20 {
    if (a.x < board * 100) != (b.x < board * 100) { cracks += 1 }
  }

  cracks
}

// Recounts a handful from the strands' coordinates and the wording of the rulings.
fn model_count(record: Contest, round: Int, side: Side) -> Count {
  var total = Count {}
  for noodle in record.spills[round - 1].handful(side) {
    var length = 0, cracks = 0
    for leg in noodle.strand.legs() {
      exact = F64((leg.to.x - leg.from.x).pow(2) + (leg.to.y - leg.from.y).pow(2)).sqrt()
      length += exact.round().to_int() else panic("a length is finite")
      cracks += cracks_between(leg.from, leg.to)
    }

    if side == :cook and record.squinted.has(round) and noodle.strand.nearly_crosses() {
      cracks += 1
    }

    for ruling in record.book {
      rounds = match ruling.standing {
        :governs(applied_to) => applied_to
        :eaten(_, stands_in) => stands_in
      }

      if not rounds.has(round) or not noodle.subjects.has(ruling.excuse.subject) { continue }
      decree = ruling.excuse.decree.lower_ascii()
      if decree.contains("n't count") { length = 0 }
      cracks = if decree.contains("double") { 2 * cracks } else { 0 }
    }

    total = Count { length: total.length + length, crossings: total.crossings + cracks }
  }

  total
}

test "every chalked count matches a plain recount of the floor" {
  seed = each(0..15)
  var evening = Game(seed)
  _ = argue_all_night(edit evening, seed, (record, reply) => {
    expect not reply.is_empty()
    for round in 1..=record.round() {
      for side in Side.all {
        expect record.chalked(round, side) == model_count(record, round, side)
      }
    }
  })
}

fn model_winner(record: Contest, round: Int) -> Side? {
  score.closer(model_count(record, round, :player), model_count(record, round, :cook))
}

// The two rows of the chalkboard for the round on the floor, with single spaces.
fn model_rows(record: Contest) -> List<Text> {
  Side.all.map(side => {
    count = model_count(record, record.round(), side)
    cracks = count.crossings.with_noun("crack", "cracks")
    mark = if model_winner(record, record.round()) == side { " << closer" } else { "" }
    "{side.title} {(F64(count.length) / 10.0).to_fixed(1)} cm {cracks} {count.verdict()}{mark}"
  })
}

fn last_rows_in(reply: [Line]) -> List<Text> {
  rows = reply.filter(line => line is :figures(text) and text.contains(" pi "))
  rows.last_items(2).map(line => text_of(line).words().list().join(" "))
}

test "the counts and the rounds that are announced match a plain recount" {
  seed = each(0..15)
  var evening = Game(seed), announced = 0, shown = 0
  _ = argue_all_night(edit evening, seed, (record, reply) => {
    is_supposed = reply.any(line => text_of(line).starts_with("If you held her to it"))
    if not is_supposed and not last_rows_in(reply).is_empty() {
      expect last_rows_in(reply) == model_rows(record)
      shown += 1
    }

    if record.round() > announced + 1 {
      announced += 1
      winners = List.filled_by(announced, at => model_winner(record, at + 1))
      outcome = match winners[announced - 1] {
        some(:player) => "goes to you"
        some(:cook) => "goes to Ottavia"
        none => "is a tie"
      }

      won = Side.all.map(side => winners.count(winner => winner == side))
      expect text_of(reply[0])
        == "Round {announced} {outcome}. The chalkboard says: you {won[0]}, Ottavia {won[1]}."
    }
  })

  expect announced > 0 and shown > announced
}

test "asking about any ruling changes nothing, and shows just what honoring it would do" {
  var previews = 0
  for seed in 0..8 {
    var evening = Game(seed), rng = random.new(seed)
    while not evening.is_over {
      before = copy evening.record
      for at, ruling in before.book {
        reply = evening.respond("what about the {ruling.excuse.subject.title} ruling")
        expect evening.record == before
        if ruling.is_eaten() or ruling.governs(before.round()) { continue }

        var honored = copy before
        honored.honor(at)
        expect last_rows_in(reply) == model_rows(honored)
        previews += 1
      }

      _ = evening.respond(random_remark(edit rng, evening.record))
    }
  }

  expect previews > 100
}

// The table that the dishwasher reads out, without the column that repeats the chalkboard.
fn tally_in(reply: [Line]) -> List<Text> {
  start = reply.find_where(line => text_of(line).contains("Chalked to")) else return []
  reply[start..]
    .filter(line => line is :figures(_))
    .map(line => copy text_of(line).first_bytes(44).trim())
}

test "the strands fall the same and the tally reads the same, whatever is said" {
  seed = each(0..15)
  var argued = Game(seed), silent = Game(seed)
  argued_close = argue_all_night(edit argued, seed, (_, _) => {})
  for at, landed in argued.record.spills {
    while silent.record.round() == at { _ = silent.respond("spill {landed.player.size}") }
  }

  expect silent.record.spills == argued.record.spills
  expect tally_in(silent.walk_out()) == tally_in(argued_close)
  expect tally_in(argued_close).size == argued.record.round() + 2
}

test "any line gets an answer that's safe to print" (typed: Text, has_spilled: Bool) {
  var evening = Game(12)
  if has_spilled { _ = evening.respond("spill 6") }
  for line in ["lovely {typed}", "lovely", typed] {
    if evening.is_over { return }
    rows = evening.respond(line).flat_map(said => said.rows())
    expect not rows.is_empty() and rows.all(row => row.chars.all(c => not c.is_unsafe_to_print()))
  }
}

// The results of a round, from the worst for her to the best.
fn rank(winner: Side?) -> Size {
  [some(Side.player), none, some(Side.cook)].find(winner) else panic("that's every result")
}

test "however often she's quoted, eating her words improves no round for her" {
  var eatings = 0
  for seed in 0..40 {
    var evening = Game(seed)
    while evening.record.round() < game.rounds_until_closing {
      _ = evening.respond(if seed % 2 == 0 { "spill" } else { "spill 2" })
      for at in evening.record.dormant() {
        before = copy evening.record
        excuse = before.book[at].excuse
        if rank(before.leader_with(excuse)) >= rank(before.leader()) { continue }
        _ = evening.respond("remember the {excuse.subject.title} ruling")
        if not evening.record.book[at].is_eaten() { continue }

        eatings += 1
        for round in 1..=before.round() {
          expect rank(model_winner(evening.record, round)) <= rank(model_winner(before, round))
        }
      }
    }
  }

  expect eatings > 20
}

// This player also makes rulings, mostly ones that would help, and answers for them.
fn ruling_remark(edit rng: random.Rng, record: Contest) -> Text {
  if rng.chance(0.2) {
    return if rng.chance(0.7) { "I honor it" } else { "I eat my words" }
  }

  if record.round() == 0 or rng.chance(0.7) { return random_remark(edit rng, record) }

  every_ruling =
    Subject.all.flat_map(subject => Effect.all.map(effect => excuses.by_player(subject, effect)))
  tried = rng.sample(every_ruling, 6)
  chosen = tried.first_where(excuse => record.leader_with(excuse) != :cook) else tried[0]
  "I rule that {chosen.decree}"
}

// `was_held` says whether the screen had asked for an answer, and had yet to get one.
data Exchange { before: Contest, was_held: Bool, typed: Text, reply: List<Line>, after: Contest }

fn Exchange.says(self, words: Str) -> Bool { @reply.any(line => text_of(line).contains(words)) }

const how_to_answer = "Say \"I honor it\" or \"I eat my words\""

fn is_answer(typed: Str) -> Bool { typed is "I honor it" | "honor it" | "I eat my words" }

fn rule_all_night(seed: Int) -> List<Exchange> {
  var evening = Game(seed), rng = random.new(seed), exchanges = List<Exchange>(), is_held = false
  while not evening.is_over {
    before = copy evening.record
    typed = if exchanges.size < 120 { ruling_remark(edit rng, before) } else { "good night" }
    reply = evening.respond(typed)
    exchange = Exchange { before, was_held: is_held, typed, reply, after: evening.record }
    is_held = exchange.says(how_to_answer) or (is_held and not is_answer(typed))
    exchanges.push(exchange)
  }

  exchanges
}

test "nothing changes while she waits, and a finished round only changes against an eater" {
  var waits = 0, turned = Set<Side>()
  for seed in 0..35 {
    for exchange in rule_all_night(seed) {
      Exchange { before, was_held, typed, after, .. } = exchange
      if was_held and not is_answer(typed) and typed != "good night" {
        expect after == before
        waits += 1
      }

      eaten = after.book.filter(ruling => ruling.is_eaten() and not before.book.has(ruling))
      eaters = eaten.map(ruling => ruling.excuse.author)
      expect eaters.has(:player) == (was_held and typed == "I eat my words")
      if after == before { continue }

      for round in 1..before.round() {
        her_gain = rank(model_winner(after, round)) - rank(model_winner(before, round))
        if her_gain == 0 { continue }
        expect eaters == [if her_gain > 0 { Side.player } else { Side.cook }]
        turned.add(eaters[0])
      }
    }
  }

  expect waits > 50 and turned.size == 2
}

// The player's oldest ruling that's uneaten, isn't applied, and would improve her result.
fn model_hold(record: Contest) -> Size? {
  round = record.round()
  for at, ruling in record.book {
    if ruling.excuse.author == :cook or ruling.is_eaten() or ruling.governs(round) { continue }
    var honored = copy record
    honored.honor(at)
    if rank(model_winner(honored, round)) > rank(model_winner(record, round)) { return at }
  }

  none
}

test "she holds the player to the oldest ruling that helps her, and the terms are the real ones" {
  var holds = 0
  for seed in 20..55 {
    for exchange in rule_all_night(seed) {
      if exchange.was_held or not exchange.says(how_to_answer) { continue }
      record = exchange.after
      at = model_hold(record) else panic("she held the player to nothing")
      var honored = copy record, eaten = copy record
      honored.honor(at)
      eaten.eat(at)

      figures = Side.all.map(side => model_count(honored, record.round(), side).figure())
      lost = List
        .filled_by(record.round(), place => place + 1)
        .filter(round => model_winner(eaten, round) != model_winner(record, round))
        .map(round => "{round}")
      price = match lost {
        [] => "it costs you no round"
        [round] => "round {round} must"
        else => "rounds {lost.join(", ")} must"
      }

      expect exchange.says(record.book[at].excuse.words())
      expect exchange.says("her {figures[1]} to your {figures[0]}. If you eat your words, {price}")
      holds += 1
    }
  }

  expect holds > 20
}

test "the player's rulings are quoted as they were read back, recounted rightly, and never tallied" {
  var quotes = 0
  for seed in 55..70 {
    var read_back = List<Text>()
    exchanges = rule_all_night(seed)
    for exchange in exchanges {
      record = exchange.after
      for text in exchange.reply.map(line => text_of(line)) {
        if text.strip_prefix("You rule: \"") is some(rest) {
          read_back.push("In round {record.round()} you said: \"{rest.cut('"').0}\"")
          expect last_rows_in(exchange.reply) == model_rows(record)
        } else if text.contains(" you said: ") {
          expect read_back.any(quotation => text.contains(quotation))
          quotes += 1
        }
      }

      if exchange.typed == "rulings" { expect read_back.all(quotation => exchange.says(quotation)) }
    }

    last = exchanges[exchanges.size - 1]
    var silent = Game(seed)
    for at, landed in last.after.spills {
      while silent.record.round() == at { _ = silent.respond("spill {landed.player.size}") }
    }

    expect read_back.size <= 2 and tally_in(silent.walk_out()) == tally_in(last.reply)
  }

  expect quotes > 50
}

// Each subject has its own reason. They name other strands and effects, and have words that mean
// something to her.
fn reason_for(subject: Subject) -> Text {
  other = Subject.all[(Int(subject) + 1) % Subject.all.size]
  "\"Lovely\" {other.title} noodles are 100% NOT doubled, you cheat!"
}

test "an evening with reasons plays just as one without, but for the second sentences" {
  var quotes = 0, by_reason = 0
  for seed in 70..90 {
    var excused = Game(seed)
    for exchange in rule_all_night(seed) {
      var typed = copy exchange.typed, expected = exchange.reply.map(line => text_of(line))
      for subject in Subject.all {
        if Effect.all.any(
          effect => typed == "I rule that {excuses.by_player(subject, effect).decree}"
        ) {
          typed.add(" because {reason_for(subject)}")
        }
      }

      for ruling in exchange.after.book.filter(ruling => not ruling.is_hers()) {
        Excuse { subject, decree, .. } = ruling.excuse
        if typed == decree {
          typed = reason_for(subject).lower_ascii()
          by_reason += 1
        }

        for edit text in expected {
          quotes += text.count("\"{decree}\"")
          text = text.replace("\"{decree}\"", "\"{decree} {reason_for(subject)}\"")
        }
      }

      expect excused.respond(typed).map(line => text_of(line)) == expected
    }
  }

  expect quotes > 100 and by_reason > 10
}

test "any reason gets the form, or is always shown as it was read back" (typed: Text) {
  var evening = played.after(12, "spill")
  reply = evening.respond("I rule that the cat doesn't count because so {typed}")
  expect reply.all(line => text_of(line).chars.all(c => not c.is_unsafe_to_print()))
  [ruling] = evening.record.book else {
    expect text_of(reply[0]).starts_with("To make a ruling")
    return
  }

  expect ruling.excuse is Excuse { subject: :cat, effect: :void, .. }
  read_back = text_of(reply[0]).trim_prefix("You rule: ").trim_suffix(" You have one ruling left.")
  expect read_back.starts_with("\"Anything touching the cat doesn't count. So ")
  for line in ["so {typed}", "so {typed}?", "spill", "rulings", "so {typed}"] {
    expect evening.respond(line).any(said => text_of(said).contains(read_back))
  }
}
