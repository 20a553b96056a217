// Which ruling a demand gets when it speaks of a round.
import ./game { Game, with_a_ruling_a_round }
import ./played { after_spills, hear, standing, subjects_held }
import ./spill { Subject }

// She ruled on the cat in round 2, and on broken ones in round 4. "It" is the broken ruling.
fn in_round_six() -> Game {
  var evening = after_spills(12, 6)
  _ = hear(edit evening, "what about the broken ruling")
  evening
}

test "round 2's ruling is the one from round 2, whichever came up last" {
  var evening = in_round_six()
  _ = hear(edit evening, each("remember round 2's ruling", "apply round 2's ruling"))
  expect standing(edit evening) == ("3.0376", "2.7657", :player)
}

test "if she can't make out the round, she applies nothing and shows her rulings" {
  var evening = in_round_six(), plain = in_round_six()
  typed = each(
    "in the second round, remember what you said",
    "remember what you said, four rounds ago",
    "remember the ruling before that",
    "remember the ruling before this one",
    "remember the first",
  )
  expect hear(edit evening, typed).contains(hear(edit plain, "rulings"))
  expect standing(edit evening) == ("3.4427", "3.0568", :cook)
}

test "a demand that speaks of no earlier round gets the ruling that came up last" {
  var evening = in_round_six()
  _ = hear(edit evening, each("honor it", "apply it in this round"))
  expect standing(edit evening) == ("4.3033", "3.0568", :cook)
}

test "a demand for the first round's ruling doesn't apply the second's" {
  var evening = after_spills(12, 3)
  _ = hear(edit evening, "what you said in the first round")
  expect standing(edit evening) == ("3.7614", "2.8322", :cook)
}

test "the examples of README.md's limits get the ruling that it says" {
  (typed, subject) = each(
    ("oh yes, I remember", Subject.broken),
    ("remember what I said", Subject.broken),
    ("that time you lost, remember what you said", Subject.broken),
    ("the broken ruling is silly, remember round 2's ruling", Subject.broken),
    ("apply it in round 5", Subject.lonely),
  )
  var evening = in_round_six()
  before = copy evening.record.book
  _ = hear(edit evening, typed)
  expect evening.record.book
      .filter(ruling => not before.has(ruling))
      .map(ruling => ruling.excuse.subject)
    == [subject]
}

test "a ruling that's picked out by when she made it is that one, or none" {
  var game = with_a_ruling_a_round()
  _ = game.respond(each("cat?", "bent?", "drain?"))
  for (when, subject) in [
    ("in round 1", Subject.cat),
    ("in round one", :cat),
    ("in the first round", :cat),
    ("in round two", :bent),
    ("last round", :drain),
    ("a round ago", :drain),
  ] {
    expect subjects_held(game, "remember what you said {when}") == [subject]
  }

  for which in [
    "your first ruling",
    "the last ruling",
    "the first one",
    "the last thing you said",
    "what you said the round before last",
    "the ruling from the round before the last",
  ] {
    expect subjects_held(game, "apply {which}") == []
  }
}

// Ways to speak of round 1, 2 or 3 during round 4, whether she can follow them or not.
fn ways_to_speak_of(round: Int) -> List<Text> {
  numbers = ["one", "two", "three"]
  forms = """
    in round DIGIT
    in round NUMBER
    in round DIGIT's argument
    in round NUMBER's argument
    in round #DIGIT
    in round no. DIGIT
    in roundDIGIT
    in the ORDINAL round
    in the SHORT round
    in the ORDINAL round's argument
    in that ORDINAL round one
    on the ORDINAL spill
    on your ORDINAL throw
    in spill DIGIT
    in DIGIT
    in rDIGIT
    in number NUMBER
    AGO back
    AGO round before
    before this round
    AGO rounds ago
    AGO round ago
    AGO rounds back
    AGO spills ago
    AGO turns earlier
    in the round before round NEXT
    in the round before the NEXTth
    """
  dated = forms.lines().map(form => {
    form
      .replace("DIGIT", "{round}")
      .replace("NUMBER", numbers[round - 1])
      .replace("ORDINAL", ["first", "second", "third"][round - 1])
      .replace("SHORT", ["1st", "2nd", "3rd"][round - 1])
      .replace("AGO", numbers[3 - round])
      .replace("NEXT", "{round + 1}")
  })

  others = [
    "in the opening round|the first time|in the round before that",
    "the round before last|in the second to last round|in the second last round",
    "last round|in the previous round|in the round before|last time|on the last spill",
  ]
  dated + others[round - 1].split('|').map(when => copy when)
}

test "a demand that speaks of an earlier round gets that round's ruling, or else the list" {
  var game = with_a_ruling_a_round()
  _ = game.respond(each("cat?", "bent?", "drain?"))
  form = each(
    "remember what you said %",
    "%, remember what you said",
    "honor it, you said it %",
    "apply the ruling that you made %",
    "apply it in this round, what you said %",
  )
  for round in 1..=3 {
    misread = ways_to_speak_of(round).map(when => form.replace("%", when)).filter(typed => {
      var after = copy game
      reply = hear(edit after, typed)
      is_listed = game.record.book.all(ruling => reply.contains(ruling.excuse.words()))
      held = subjects_held(game, typed)
      held != [game.record.book[round - 1].excuse.subject] and not (held == [] and is_listed)
    })

    expect misread == []
  }
}

test "a round's ruling can be demanded by a possessive" {
  var game = with_a_ruling_a_round()
  _ = game.respond(each("cat?", "bent?", "drain?"))
  for (round, subject) in [("1", Subject.cat), ("one", :cat), ("2", :bent), ("three", :drain)] {
    expect subjects_held(game, "remember round {round}'s ruling in this round") == [subject]
  }
}

test "a demand for this round's ruling, or one that names two rounds, gets no other round's" {
  var game = with_a_ruling_a_round()
  _ = game.respond("drain?")
  typed = each(
    "apply the ruling from this round",
    "remember what you said this round",
    "this round's ruling, honor it",
    "remember this round 2 ruling",
    "I lost round 1. Remember what you said in round 2",
  )
  expect subjects_held(game, typed) == []
}

test "a number that isn't a round's leaves \"it\" as the ruling that came up last" {
  var game = with_a_ruling_a_round()
  _ = game.respond("drain?")
  typed = each("apply it in this round, one of mine is on it", "wait a second, honor it")
  expect subjects_held(game, typed) == [:drain]
}
