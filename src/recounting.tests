// Asking for a recount, and declining one.
import ./played { after, estimates, hear }

// She has counted a near miss, and a recount would bring her closer.
fn in_round_two() -> Game { after(12, "spill/spill") }

test "declining a recount is answered as that, and leaves it to be had" {
  var game = in_round_two(), plain = in_round_two()
  typed = each(
    "no need for a recount",
    "I don't want a recount",
    "I don't really want a recount",
    "I'm not asking for a recount",
    "forget the recount",
    "never mind the recount",
    "skip the recount",
    "recount? no thanks",
  )
  reply = hear(edit game, typed)
  expect estimates(game) == "2.5380 to 2.9716"
  expect reply.contains("No recount") and reply == hear(edit plain, "no recount")
  _ = hear(edit game, "recount")
  expect estimates(game) == "2.5380 to 3.1367"
}

test "denying something else doesn't decline a recount" {
  var game = in_round_two()
  typed =
    each("no way, I demand a recount", "that's not right, recount", "I don't believe you, recount")
  _ = hear(edit game, typed)
  expect estimates(game) == "2.5380 to 3.1367"
}

const requests: List<Text> = [
  "a recount",
  "recounting",
  "the ruler",
  "to measure",
  "to remeasure",
  "to count again",
  "to count them again",
  "to check the count",
  "to double-check",
  "to verify",
]

// Whether the line leaves the round just as it was, and is answered as "no recount" is.
fn is_declined(game: Game, typed: Str) -> Bool {
  var after_line = copy game
  hear(edit after_line, typed).contains("No recount")
    and after_line.record == game.record
    and after_line.argument == game.argument
    and after_line.mood == game.mood
}

test "a refusal declines a recount from anywhere earlier in its clause" {
  game = in_round_two()
  refusal = each(
    "no need for",
    "I don't want",
    "I don't think we need",
    "I'm not asking for",
    "I'm not so keen on",
    "I wouldn't want",
    "I never wanted",
    "I can do without",
    "I refuse",
    "forget",
    "never mind",
    "skip",
    "cancel",
    "spare me",
  )
  for between in ["", "really", "all the trouble of", "any more of your talk about"] {
    lines = requests.map(request => "ok, {refusal} {between} {request}, chef")
    expect lines.filter(line => not is_declined(game, line)) == []
  }
}

test "a refusal declines a recount if it ends that clause or a later one" {
  game = in_round_two()
  ending = each(
    "? no",
    "? No thanks, chef.",
    "? no thank you",
    "? nah",
    "? not now",
    "? not really",
    "? no need for that",
    "? I'd rather not",
    "? I don't think so",
    ", never mind",
    "... actually, forget it",
    " isn't necessary",
    " won't be needed",
    " is unnecessary",
  )
  expect requests.filter(request => not is_declined(game, "{request}{ending}")) == []
}

test "a line that declines a recount gets none for its other words" {
  ending = each("are you sure?", "that near miss is fine", "you only squinted a bit", "the ruler")
  expect is_declined(in_round_two(), "no need for a recount, {ending}")
}

test "a denial of something else leaves a recount demanded" {
  game = in_round_two()
  form = each(
    "no way, %",
    "no way I demand %",
    "no I want %",
    "that's not right I want %",
    "I don't believe you but I want %",
    "I don't trust you so I want %",
    "don't squint, I want %",
    "why don't we ask for %",
    "shouldn't we ask for %?",
    "%, no excuses",
    "%, I don't believe you",
    "%, like it or not",
    "I want % of the ones that don't cross",
  )
  expect requests.filter(request => game.meaning_of(form.replace("%", request)) != :recount) == []
}

expect in_round_two().meaning_of("don't forget to do a recount") == :recount

test "a line that declines a recount can still object, flatter or ask" {
  game = in_round_two()
  for rest in ["I object", "that's not fair", "you're a genius", "what's the score?"] {
    expect game.meaning_of("no need for a recount, {rest}") == game.meaning_of(rest)
  }
}
