// Which lines spill or leave.
import random
import ./game { Game }
import ./intent { Intent, understand }
import ./played { after, estimates, hear }

fn in_round_three() -> Game { after(12, "spill/spill/spill") }

test "a compliment on the round flatters her, and the round can still be won" {
  var evening = in_round_three(), plain = in_round_three()
  expect hear(edit evening, "well done this time") == hear(edit plain, "well done")
  _ = hear(edit evening, "remember the cat?")
  expect evening.record.round() == 3 and estimates(evening) == "3.0976 to 2.3173"
}

test "a remark in the words of an order spills nothing" {
  var evening = in_round_three()
  before = copy evening.record
  typed = each(
    "a fine throw, chef",
    "a fine handful",
    "I like my handful",
    "it's a big handful",
    "I'd like a tip",
    "throw them out",
    "a fistful, a pinch",
    "spill a pinch, 30",
  )
  _ = hear(edit evening, typed)
  expect evening.record == before
}

test "a handful of less than nothing is refused" {
  var evening = in_round_three(), plain = in_round_three()
  reply = hear(edit evening, "spill -5")
  expect reply.contains("1 to 60 strands") and reply == hear(edit plain, "spill 0")
  expect evening.record.round() == 3
}

test "an order starts the next round" {
  var evening = in_round_three()
  (typed, strands) = each(
    ("next round", 24),
    ("spill again", 24),
    ("spill, please", 24),
    ("another handful", 24),
    ("it's my turn", 24),
    ("can I spill?", 24),
    ("shall we spill again?", 24),
    ("a pinch", 10),
    ("a fistful", 48),
    ("spill twelve", 12),
  )
  _ = hear(edit evening, typed)
  expect evening.record.round() == 4 and evening.record.on_floor().player.size == strands
}

test "after the ninth round, an order to spill ends the evening, and a remark doesn't" {
  var evening = Game(12)
  while evening.record.round() < 9 { _ = hear(edit evening, "spill") }
  _ = hear(edit evening, "a fine throw, chef")
  expect not evening.is_over
  expect hear(edit evening, "spill").contains("Closing time") and evening.is_over
}

// Every line that has one choice from each part, in turn. The choices have bars between them.
fn spelled_out(parts: [Str]) -> List<Text> {
  var lines: List<Text> = [""]
  for part in parts {
    lines = lines.flat_map(line => part.split('|').map(choice => copy "{line} {choice}".trim()))
  }

  lines
}

// The forms that README.md lists, without punctuation. 30 and "one" stand for all the numbers.
fn orders_to_spill() -> Map<Text, Intent> {
  verb = spelled_out([
    "|I|I'll|let's|I want to|I'd like to|can I|can we|shall I|shall we",
    "spill|tip out",
  ]).join("|")

  var orders = Map<Text, Intent>()
  for (start, rest, strands) in [
    (verb[..], "|again|a handful|another handful", 24),
    (verb[..], "a pinch", 10),
    (verb[..], "a fistful", 48),
    (verb[..], "a dozen", 12),
    (verb[..], "30|30 strands|30 strand", 30),
    (verb[..], "one|one strands|one strand", 1),
    ("", "a pinch", 10),
    ("", "a fistful", 48),
    ("", "a handful|another handful|next|next round|my turn|it's my turn|done|I'm done", 24),
  ] {
    for line in spelled_out(["|ok|okay|please", start, rest, "|please|chef|Ottavia"]) {
      orders[line] = :spill(strands)
    }
  }

  orders
}

fn orders_to_leave() -> Map<Text, Intent> {
  giving_up = spelled_out(["I|I'll|let's|I want to", "give up|stop|quit|leave|go home"]).join("|")
  farewells =
    spelled_out(["|ok|okay", "good night|goodnight|goodbye|bye|{giving_up}", "|chef|Ottavia"])
  Map.of(farewells + ["quit", "q", "exit"], line => (copy line, Intent.leave))
}

const kitchen_talk = """
  a an the my mine your this it it's them I I'm I'll I'd let's we me you chef Ottavia ok okay please
  well fine oh so just now then not don't and but to of for in on out up like want can shall will
  spill tip throw toss drop pour scatter next again another more go start play ready done turn round
  time handful pinch fistful dozen few lot big little strand strands spaghetti floor 30 one
  good night goodnight goodbye bye quit q exit leave leaving going home close closing end game give
  stop
  """

// Takes a few words in and out of the order, and may leave nothing of it.
fn muddled(order: Str, edit rng: random.Rng) -> Text {
  pool = kitchen_talk.words().list()
  var words = order.words().list()
  for _ in 0..rng.below(4) {
    if not words.is_empty() { _ = words.remove(rng.below(words.size)) }
  }

  for _ in 0..rng.below(3) {
    words.insert(rng.below(words.size + 1), pool[rng.below(pool.size)])
  }

  words.join(" ")
}

test "every form of order spills its handful, and as a question only if it asks leave to" {
  for line, meant in orders_to_spill() {
    expect understand(line) == meant
    asks_leave = line.contains("can ") or line.contains("shall ")
    expect (understand("{line}?") is :spill(_)) == asks_leave
  }
}

test "every form of order to leave works as a statement, and none as a question" {
  for line, _ in orders_to_leave() {
    expect understand(line) == :leave and understand("{line}?") != :leave
  }
}

test "a line spills or leaves only if it's in one of the forms, however near it comes" {
  var orders = orders_to_spill()
  for line, meant in orders_to_leave() { orders[line] = meant }

  lines = each(orders_to_spill(), orders_to_leave()).keys()
  var rng = random.new(each(0..4)), misread = List<Text>()
  for _ in 0..1000 {
    line = muddled(lines[rng.below(lines.size)], edit rng)
    meant = understand(line)
    if meant is :spill(_) | :leave and orders.get(line) != meant { misread.push(line) }
  }

  expect misread == []
}

test "no mark in a size is passed over, so as to spill some other number" {
  size = each("-%", "- %", "−%", "–%", "—%", ".%", "%.5", "%/2", "%½", "½", "５")
  typed =
    each("spill %", "can I spill % strands?").replace("%", size.replace("%", each("5", "five")))
  var evening = Game(12)
  _ = hear(edit evening, typed)
  expect evening.record.round() == 0
}

test "a remark, or telling her to go, doesn't end the evening" {
  var evening = after(12, "spill")
  typed = each(
    "a close-up, please",
    "I want a close-up",
    "I want the chef to stop",
    "go home, chef",
    "please leave",
  )
  _ = hear(edit evening, typed)
  expect not evening.is_over and evening.record.round() == 1
}

test "an order to leave brings the tally" {
  var evening = after(12, "spill")
  typed = each("good night", "good night, chef", "goodbye", "bye", "quit", "exit", "I give up")
  expect hear(edit evening, typed).contains("Closing time") and evening.is_over
}
