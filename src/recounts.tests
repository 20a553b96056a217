// Which lines ask for a recount, and which decline one.
import ./game { Game, is_argued_alike, meaning }
import ./intent { understand }
import ./phrasings { words_of }
import ./played { after, after_spills, estimates, hear, standing }

// She has counted a near miss, and a recount would bring her closer.
fn in_round_two() -> Game { after(12, "spill/spill") }

test "declining a recount is answered as that, and leaves it to be had" {
  var game = in_round_two(), plain = in_round_two()
  typed = each(
    "no need for a recount",
    "I don't want a recount",
    "I don't really want a recount",
    "I'm not asking for a recount",
    "forget the recount",
    "never mind the recount",
    "skip the recount",
    "recount? no thanks",
  )
  reply = hear(edit game, typed)
  expect estimates(game) == "2.5380 to 2.9716"
  expect reply.contains("No recount") and reply == hear(edit plain, "no recount")
  _ = hear(edit game, "recount")
  expect estimates(game) == "2.5380 to 3.1367"
}

test "denying something else doesn't decline a recount" {
  var game = in_round_two()
  typed =
    each("no way, I demand a recount", "that's not right, recount", "I don't believe you, recount")
  _ = hear(edit game, typed)
  expect estimates(game) == "2.5380 to 3.1367"
}

const requests: List<Text> = [
  "a recount",
  "recounting",
  "the ruler",
  "to measure",
  "to remeasure",
  "to count again",
  "to count them again",
  "to check the count",
  "to double-check",
  "to verify",
]

// Whether the line leaves the round just as it was, and is answered as "no recount" is.
fn is_spared(game: Game, typed: Str) -> Bool {
  var after_line = copy game
  hear(edit after_line, typed).contains("No recount") and is_argued_alike(after_line, game)
}

test "a refusal declines a recount from anywhere earlier in its clause" {
  game = in_round_two()
  refusal = each(
    "no need for",
    "I don't want",
    "I don't think we need",
    "I'm not asking for",
    "I'm not so keen on",
    "I wouldn't want",
    "I never wanted",
    "I can do without",
    "I refuse",
    "forget",
    "never mind",
    "skip",
    "cancel",
    "spare me",
  )
  for between in ["", "really", "all the trouble of", "any more of your talk about"] {
    lines = requests.map(request => "ok, {refusal} {between} {request}, chef")
    expect lines.filter(line => not is_spared(game, line)) == []
  }
}

test "a refusal declines a recount if it ends that clause or a later one" {
  game = in_round_two()
  ending = each(
    "? no",
    "? No thanks, chef.",
    "? no thank you",
    "? nah",
    "? not now",
    "? not really",
    "? no need for that",
    "? I'd rather not",
    "? I don't think so",
    ", never mind",
    "... actually, forget it",
    " isn't necessary",
    " won't be needed",
    " is unnecessary",
  )
  expect requests.filter(request => not is_spared(game, "{request}{ending}")) == []
}

test "a line that declines a recount gets none for its other words" {
  ending = each("are you sure?", "that near miss is fine", "you only squinted a bit", "the ruler")
  expect is_spared(in_round_two(), "no need for a recount, {ending}")
}

test "a denial of something else leaves a recount demanded" {
  game = in_round_two()
  form = each(
    "no way, %",
    "no way I demand %",
    "no I want %",
    "that's not right I want %",
    "I don't believe you but I want %",
    "I don't trust you so I want %",
    "don't squint, I want %",
    "why don't we ask for %",
    "shouldn't we ask for %?",
    "%, no excuses",
    "%, I don't believe you",
    "%, like it or not",
    "I want % of the ones that don't cross",
  )
  expect requests.filter(request => meaning(game, form.replace("%", request)) != :recount) == []
}

expect meaning(in_round_two(), "don't forget to do a recount") == :recount

test "a line that declines a recount can still object, flatter or ask" {
  game = in_round_two()
  for rest in ["I object", "that's not fair", "you're a genius", "what's the score?"] {
    expect meaning(game, "no need for a recount, {rest}") == meaning(game, rest)
  }
}

expect understand(each("I demand a recount", "count them", "double-check that")) == :recount

test "a recount or an objection that's declined isn't made" {
  form =
    each("no %", "don't %", "I won't %", "no need to %", "I don't want to %", "I'd rather not %")
  for word in words_of("{recounting}, {doubting}, object, objection, protest, disagree, appeal") {
    expect understand(form.replace("%", word)) is not :recount | :object(_)
  }
}

test "a recount or an objection is still made after a denial of something else" {
  opening = each("no,", "that can't be.", "I don't believe it,")
  for word in words_of(recounting) { expect understand("{opening} {word}") == :recount }
  expect understand("{opening} I object") == :object(none)
  expect understand("no objection, but I want a recount") == :recount
  expect understand("no objection, remember the cat") == :quote(:subject(:cat), :unsaid)
  expect understand(each("don't cheat", "don't be ridiculous")) == :object(none)
}

test "a ruling that's protested or declined doesn't stop a recount" {
  opening = each("the cat counts double, that's nonsense", "forget what you said about the cat")
  expect understand("{opening}, I want a recount") == :recount
}

test "a question about a ruling, or declining a recount, gets no recount" {
  var evening = after_spills(12, 3)
  typed = each("does the cat ruling cover near misses?", "I don't want a recount")
  expect not hear(edit evening, typed).contains("with a ruler")
}

test "quoting her and asking for a fresh count applies the ruling" {
  var evening = after_spills(12, 3)
  _ = hear(
    edit evening,
    each(
      "remember the cat ruling? count them again",
      "Anything touching the cat counts double, so recount",
    ),
  )
  expect standing(edit evening) == ("3.0976", "2.3173", :player)
}

test "\"double, check\" gets a recount in place of her words, unless they're demanded" {
  var evening = after_spills(12, 3)
  expect hear(edit evening, "the cat counts double, check it").contains("with a ruler")
  expect estimates(evening) == "3.7614 to 2.8322"
  _ = hear(edit evening, "you said the cat counts double, check it")
  expect estimates(evening) == "3.0976 to 2.3173"
}
