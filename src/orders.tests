// Which lines spill or leave.
import random
import ./game { Game }
import ./intent { Intent, understand }
import ./phrasings { words_of }
import ./played { after, estimates, hear }

fn in_round_three() -> Game { after(12, "spill/spill/spill") }

test "a compliment on the round flatters her, and the round can still be won" {
  var evening = in_round_three(), plain = in_round_three()
  expect hear(edit evening, "well done this time") == hear(edit plain, "well done")
  _ = hear(edit evening, "remember the cat?")
  expect evening.record.round() == 3 and estimates(evening) == "3.0976 to 2.3173"
}

test "a remark in the words of an order spills nothing" {
  var evening = in_round_three()
  before = copy evening.record
  typed = each(
    "a fine throw, chef",
    "a fine handful",
    "I like my handful",
    "it's a big handful",
    "I'd like a tip",
    "throw them out",
    "a fistful, a pinch",
    "spill a pinch, 30",
  )
  _ = hear(edit evening, typed)
  expect evening.record == before
}

test "a handful of less than nothing is refused" {
  var evening = in_round_three(), plain = in_round_three()
  reply = hear(edit evening, "spill -5")
  expect reply.contains("1 to 60 strands") and reply == hear(edit plain, "spill 0")
  expect evening.record.round() == 3
}

test "an order starts the next round" {
  var evening = in_round_three()
  (typed, strands) = each(
    ("next round", 24),
    ("spill again", 24),
    ("spill, please", 24),
    ("another handful", 24),
    ("it's my turn", 24),
    ("can I spill?", 24),
    ("shall we spill again?", 24),
    ("a pinch", 10),
    ("a fistful", 48),
    ("spill twelve", 12),
  )
  _ = hear(edit evening, typed)
  expect evening.record.round() == 4 and evening.record.on_floor().player.size == strands
}

test "after the ninth round, an order to spill ends the evening, and a remark doesn't" {
  var evening = Game(12)
  while evening.record.round() < 9 { _ = hear(edit evening, "spill") }
  _ = hear(edit evening, "a fine throw, chef")
  expect not evening.is_over
  expect hear(edit evening, "spill").contains("Closing time") and evening.is_over
}

// Every line that has one choice from each part, in turn. The choices have bars between them.
fn spelled_out(parts: [Str]) -> List<Text> {
  var lines: List<Text> = [""]
  for part in parts {
    lines = lines.flat_map(line => part.split('|').map(choice => copy "{line} {choice}".trim()))
  }

  lines
}

// The forms that README.md lists, without punctuation. 30 and "one" stand for all the numbers.
fn orders_to_spill() -> Map<Text, Intent> {
  verb = spelled_out([
    "|I|I'll|let's|I want to|I'd like to|can I|can we|shall I|shall we",
    "spill|tip out",
  ]).join("|")

  var orders = Map<Text, Intent>()
  for (start, rest, strands) in [
    (verb[..], "|again|a handful|another handful", 24),
    (verb[..], "a pinch", 10),
    (verb[..], "a fistful", 48),
    (verb[..], "a dozen", 12),
    (verb[..], "30|30 strands|30 strand", 30),
    (verb[..], "one|one strands|one strand", 1),
    ("", "a pinch", 10),
    ("", "a fistful", 48),
    ("", "a handful|another handful|next|next round|my turn|it's my turn|done|I'm done", 24),
  ] {
    for line in spelled_out(["|ok|okay|please", start, rest, "|please|chef|Ottavia"]) {
      orders[line] = :spill(strands)
    }
  }

  orders
}

fn orders_to_leave() -> Map<Text, Intent> {
  giving_up = spelled_out(["I|I'll|let's|I want to", "give up|stop|quit|leave|go home"]).join("|")
  farewells =
    spelled_out(["|ok|okay", "good night|goodnight|goodbye|bye|{giving_up}", "|chef|Ottavia"])
  Map.of(farewells + ["quit", "q", "exit"], line => (copy line, Intent.leave))
}

const kitchen_talk = """
  a an the my mine your this it it's them I I'm I'll I'd let's we me you chef Ottavia ok okay please
  well fine oh so just now then not don't and but to of for in on out up like want can shall will
  spill tip throw toss drop pour scatter next again another more go start play ready done turn round
  time handful pinch fistful dozen few lot big little strand strands spaghetti floor 30 one
  good night goodnight goodbye bye quit q exit leave leaving going home close closing end game give
  stop
  """

// Takes a few words in and out of the order, and may leave nothing of it.
fn muddled(order: Str, edit rng: random.Rng) -> Text {
  pool = kitchen_talk.words().list()
  var words = order.words().list()
  for _ in 0..rng.below(4) {
    if not words.is_empty() { _ = words.remove(rng.below(words.size)) }
  }

  for _ in 0..rng.below(3) {
    words.insert(rng.below(words.size + 1), pool[rng.below(pool.size)])
  }

  words.join(" ")
}

test "every form of order spills its handful, and as a question only if it asks leave to" {
  for line, meant in orders_to_spill() {
    expect understand(line) == meant
    asks_leave = line.contains("can ") or line.contains("shall ")
    expect (understand("{line}?") is :spill(_)) == asks_leave
  }
}

test "every form of order to leave works as a statement, and none as a question" {
  for line, _ in orders_to_leave() {
    expect understand(line) == :leave and understand("{line}?") != :leave
  }
}

test "a line spills or leaves only if it's in one of the forms, however near it comes" {
  var orders = orders_to_spill()
  for line, meant in orders_to_leave() { orders[line] = meant }

  lines = each(orders_to_spill(), orders_to_leave()).keys()
  var rng = random.new(each(0..4)), misread = List<Text>()
  for _ in 0..1000 {
    line = muddled(lines[rng.below(lines.size)], edit rng)
    meant = understand(line)
    if meant is :spill(_) | :leave and orders.get(line) != meant { misread.push(line) }
  }

  expect misread == []
}

test "no mark in a size is passed over, so as to spill some other number" {
  size = each("-%", "- %", "−%", "–%", "—%", ".%", "%.5", "%/2", "%½", "½", "５")
  typed =
    each("spill %", "can I spill % strands?").replace("%", size.replace("%", each("5", "five")))
  var evening = Game(12)
  _ = hear(edit evening, typed)
  expect evening.record.round() == 0
}

test "a remark, or telling her to go, doesn't end the evening" {
  var evening = after(12, "spill")
  typed = each(
    "a close-up, please",
    "I want a close-up",
    "I want the chef to stop",
    "go home, chef",
    "please leave",
  )
  _ = hear(edit evening, typed)
  expect not evening.is_over and evening.record.round() == 1
}

test "an order to leave brings the tally" {
  var evening = after(12, "spill")
  typed = each("good night", "good night, chef", "goodbye", "bye", "quit", "exit", "I give up")
  expect hear(edit evening, typed).contains("Closing time") and evening.is_over
}

test "taunting her, or asking about closing time, doesn't end the evening" {
  var game = Game(12)
  _ = hear(edit game, "spill")
  _ = hear(edit game, each("give up?", "just give up, chef", "oh stop", "closing time?"))
  expect not game.is_over
}

test "a remark about spilling doesn't end the round" {
  var game = Game(12)
  _ = hear(edit game, "spill")
  _ = hear(
    edit game,
    each(
      "I tip my hat to you",
      "I spill better than you",
      "spill the beans about the cat ruling",
      "spill 1 was rigged",
      "my handful?",
    ),
  )
  expect game.record.round() == 1
}

test "the handful is the size that was asked for, however that's put" {
  (typed, strands) = each(("spill 30 strands", 30), ("spill twelve", 12), ("spill one", 1))
  var game = Game(12)
  _ = hear(edit game, typed)
  expect game.record.spills.map(landed => landed.player.size) == [strands]
}

test "a number that isn't a whole handful spills nothing" {
  var game = Game(12)
  _ = hear(edit game, each("spill 1,000", "spill 2.5"))
  expect game.record.round() == 0
}

test "ways to spill" {
  expect understand(each("spill", "Next!", "ok, my turn", "I tip out a handful", "spill again"))
    == :spill(24)
  expect understand("a pinch") == :spill(10)
  expect understand("tip out a fistful") == :spill(48)
  expect understand("spill 33 strands") == :spill(33)
  expect understand("spill a dozen") == :spill(12)
}

test "an order in unusual words is only talk" {
  typed = each(
    "go again",
    "throw a big handful on the floor",
    "next round 2",
    "spill my handful",
    "spill 30 this round",
    "next round, 30",
    "for round 2 I'll spill 30",
    "throw 30 noodles in round two",
    "a handful of 30",
    "spill one more",
    "another one",
    "one handful",
    "spill a big one",
    "spill one more strand",
  )
  expect understand(typed) is :chat(_) | :baffling(_) | :look(_)
}

test "mentioning a spill doesn't end the argument" {
  expect understand(each("don't spill", "what a spill", "drop it", "go away", "spill? never"))
    is not :spill(_)
}

test "every order to spill works, until it's only the start of a remark" {
  order = each("spill", "next", "my turn", "done", "a pinch", "I'll spill", "tip out", "next round")
  expect understand(order) is :spill(_)
  ending = each("better than you", "was rigged", "the beans", "I'll remember the cat ruling")
  expect understand("{order} {ending}") is not :spill(_)
}

test "naming the handful on the floor doesn't ask for another" {
  noun = each("handful", "spill", "throw", "toss")
  expect understand("{each("my", "the", "your")} {noun}") is not :spill(_)
}

fn in_words(number: Int) -> Text {
  small = """
    zero one two three four five six seven eight nine ten eleven twelve thirteen fourteen fifteen
    sixteen seventeen eighteen nineteen
    """.words()
    .list()
  if number < 20 { return small[number] }
  tens = ["twenty", "thirty", "forty", "fifty", "sixty"][number / 10 - 2]
  if number % 10 == 0 { tens } else { "{tens}-{small[number % 10]}" }
}

test "any number is read as the size of the handful, in digits or in words" {
  strands = each(0..70)
  for number in ["{strands}", in_words(strands)] {
    for form in ["spill %", "spill % strands", "ok, I'll tip out %, chef", "can I spill %?"] {
      expect understand(form.replace("%", number)) == :spill(strands)
      expect understand(form.replace("%", "-{number}")) == :spill(-strands)
    }
  }
}

test "a line with two sizes, or a size that isn't in strands, isn't an order" {
  form = each("spill 2.%", "spill 1,00%", "spill 30, %", "spill % dozen", "spill % handfuls")
  expect understand(form.replace("%", "{each(2..10)}")) is not :spill(_)
}

test "ways to leave" {
  expect understand(each("quit", "Good night, chef.", "I give up")) == :leave
  expect understand("quit stalling") != :leave
}

test "talk of leaving that's no order gets her to say how, and a question never leaves" {
  words = each(words_of(quitting))
  typed = each("%?", "ok, %?", "%, chef?", "oh, % then", "please %").replace("%", words)
  expect understand(typed) == :chat(:quitting)
}

expect understand("a close-up, please") == :baffling("close")

test "telling her to stop or to give up isn't leaving, but doing so yourself is" {
  verb = each("stop", "give up")
  expect understand(each("%!", "oh %", "just %, chef", "please %").replace("%", verb)) != :leave
  expect understand(each("I %", "ok, I'll %", "let's %", "I want to %").replace("%", verb))
    == :leave
}
