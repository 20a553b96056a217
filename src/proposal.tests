test "every subject goes with every effect, in every wording of each" {
  subject = each(Subject.all)
  effect = each(Effect.all)
  for name in senses.names(subject).split(',') {
    for wording in senses.wordings(effect).split(',') {
      expect parse(Phrase("I rule that the {name} {wording}")) == (subject, effect)
    }
  }
}

test "any decree of hers, and any sentence that's read back, can be typed as a ruling" {
  players = Subject.all.flat_map(subject => {
    Effect.all.map(effect => excuses.by_player(subject, effect))
  })

  opening = each("I rule that", "i rule", "New rule:", " NEW RULE —")
  for excuse in excuses.repertoire + players {
    phrase = Phrase("{opening} {excuse.decree}")
    expect is_attempted(phrase) and parse(phrase) == (excuse.subject, excuse.effect)
  }
}

test "a line with anything more or less than one subject and one effect is no ruling" {
  opening = each("I rule that", "new rule:")
  rest = each(
    "",
    "the cat",
    "the cat counts",
    "everything counts double",
    "the cat counts triple",
    "show-offs count triple",
    "show-offs don't count triple",
    "the cat and the flour don't count",
    "bent ones in the flour don't count",
    "the cat doesn't count double",
    "the cat counts double twice",
    "the cat is not doubled",
    "only her bent ones get no cracks",
    "my bent ones count double",
    "your strands touching the cat don't count",
    "the cat counts double for me",
    "one bent strand counts double",
    "strands away from the cat count double",
    "anything not touching the cat counts double",
    "anything touching bent ones counts double",
    "the cat counts double in round 1",
    "the cat doesn't count?",
    "the cat doesn't count, right",
    "does the cat count double",
    "the cat counts double. He is staff.",
    "remember the cat ruling",
  )

  phrase = Phrase("{opening} {rest}")
  expect is_attempted(phrase) and parse(phrase) is none
}

expect parse(Phrase("new rule: is the cat doubled")) is none
expect parse(Phrase("new rule: the cat is doubled")) == (:cat, :double)
expect parse(Phrase("I rule that strands touching your clogs don't count")) == (:clogs, :void)
expect not is_attempted(Phrase("I ruled that the cat counts double"))
