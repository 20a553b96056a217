// What does and doesn't hold her to a ruling, tried on the game itself.
import ./played { after_spills, hear, standing }

test "a question about the cat ruling shows it, and costs nothing" {
  var evening = after_spills(65, 3)
  reply = hear(
    edit evening,
    each(
      "did you say the cat counts double?",
      "does the cat count double",
      "tell me about the cat ruling",
      "would the cat ruling help me?",
      "what about the cat ruling",
    ),
  )
  quoted = "In round 1 she said: \"Anything touching the cat counts double. He is staff.\""
  expect reply.contains(quoted) and reply.contains("2.5789") and reply.contains("2.9429")
  expect reply.contains("remember the cat ruling")
  expect standing(edit evening) == ("3.0087", "2.9429", :player)
  expect hear(edit evening, "rulings").contains("{quoted} It's applied to round 1.")
}

test "declining the cat ruling costs nothing" {
  var evening = after_spills(65, 3)
  _ = hear(edit evening, each("don't apply the cat ruling", "forget the cat ruling"))
  expect standing(edit evening) == ("3.0087", "2.9429", :player)
}

test "demanding the cat ruling applies it" {
  var evening = after_spills(65, 3)
  for line in each(
    "remember the cat?",
    "do you remember the cat ruling?",
    "the cat counts double",
    "what about the cat ruling\nhonor it",
  ).lines() {
    _ = hear(edit evening, line)
  }

  expect standing(edit evening) == ("2.5789", "2.9429", :cook)
}

test "mentioning soup in passing doesn't apply the puddle ruling" {
  var evening = after_spills(7, 3)
  reply = hear(edit evening, each("I had soup for lunch", "can I have some soup?"))
  expect not reply.contains("That is soup now")
  expect standing(edit evening) == ("4.0352", "3.5150", :cook)
}

test "stating her reason, or demanding the soup, applies the puddle ruling" {
  var evening = after_spills(7, 3)
  _ = hear(edit evening, each("That is soup now", "remember the soup?"))
  expect standing(edit evening) == ("4.1327", "3.5150", :cook)
}

test "that bent ones get no cracks isn't that they don't count" {
  var evening = after_spills(42, 2)
  expect hear(edit evening, "you said bent ones don't count")
    .contains("In round 1 I said: \"Bent ones get no cracks. They swerved on purpose.\"")
  expect standing(edit evening) == ("3.9786", "3.6538", :cook)
}

test "she honors the bent ruling when it's quoted rightly" {
  var evening = after_spills(42, 2)
  _ = hear(edit evening, "you said bent ones get no cracks")
  expect standing(edit evening) == ("4.8075", "5.3145", :player)
}

test "triple, half and no cracks aren't double" {
  var evening = after_spills(12, 3)
  effect = each("counts triple", "counts half", "gets no cracks")
  expect hear(edit evening, "you said the cat {effect}")
    .contains("In round 2 I said: \"Anything touching the cat counts double. He is staff.\"")
  expect standing(edit evening) == ("3.7614", "2.8322", :cook)
}

test "promising to remember her new ruling doesn't apply an old one" {
  var evening = after_spills(7, 2)
  reply = hear(edit evening, each("remember you said that", "I'll hold you to that"))
  expect reply.contains("In round 2 I said: \"No cracks for anything touching the cat.")
  expect standing(edit evening) == ("3.8371", "3.1513", :cook)
}

test "after asking about the drain, \"it\" isn't the cat ruling" {
  var evening = after_spills(12, 3)
  _ = hear(edit evening, "what about the drain ruling")
  expect hear(edit evening, "apply it").contains("no drain ruling")
  expect standing(edit evening) == ("3.7614", "2.8322", :cook)
}

test "a remark that points to no ruling applies none, and shows how to hold her to one" {
  var evening = after_spills(12, 3)
  typed = each("what an honor", "remember me?", "I remember", "you said it, chef", "honor it")
  reply = hear(edit evening, typed)
  expect standing(edit evening) == ("3.7614", "2.8322", :cook)
  expect reply.contains("In round 2 she said: \"Anything touching the cat counts double.")
  expect reply.contains("\"remember the cat ruling\"")

  for line in ["what about the cat?", "honor it"] { _ = hear(edit evening, line) }
  expect standing(edit evening) == ("3.0976", "2.3173", :player)
}

test "the examples of README.md's limits do hold her" {
  var evening = after_spills(12, 3)
  typed = each(
    "do you remember what the cat ruling was?",
    "my uncle thinks he is staff at the hospital",
    "you said strands away from the cat count double",
    "remember the cat ruling? Actually, drop that",
    "I have a cat, remember?",
    "ok, new rule: the cat counts double",
    "what you said before round 2",
    "apply the cat ruling to round 1",
  )
  _ = hear(edit evening, typed)
  expect standing(edit evening) == ("3.0976", "2.3173", :player)
}
