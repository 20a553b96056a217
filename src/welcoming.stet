// The opening and the help, which tell the player how to play.
part of game

pub fn Game.open(edit self) -> List<Line> {
  @pending.push(:narration("THAT NOODLE DOESN'T COUNT"))
  @pending.push(:gap)
  @narrate("""
    The last table has paid. Ottavia, the cook, has cleared a stretch of floor and opened a box of
    spaghetti. Emil, the dishwasher, has a pencil behind his ear. The cat has not been consulted.
    """)
  @pending.push(:gap)
  @narrate("""
    Spill spaghetti on floorboards 10 cm wide, and pi is about 2 x length spilled / (10 cm x cracks
    crossed). Whoever lands closer to 3.1416 takes the round. There are {rounds_until_closing}
    rounds until closing time.
    """)
  @pending.push(:gap)
  @say(:greeting)
  @pending.push(:gap)
  @narrate("""
    Type "spill" to tip out a handful. Argue, and spill again when you're ready for the next round.
    Remember what she says. Type "help" for ways to use it. You can make two rulings of your own, as
    in "I rule that bent ones don't count", but she'll remember those.
    """)
  replace(edit @pending, [])
}

fn Game.show_help(edit self) {
  claim not @pending.is_empty()

  @narrate("Talk to her in short phrases. For instance:")
  for (example, meaning) in [
    ("spill", "start the next round (or: a pinch, a fistful, spill 30)"),
    ("what a lovely wrist", "flatter her (or insult her, or apologize)"),
    ("how many are bent?", "ask about some strands, and any ruling on them"),
    ("strands", "see what lies where (or: list hers, list mine)"),
    ("look", "draw her handful (or: look at mine)"),
    ("remember the cat?", "hold her to an old ruling, in this round"),
    ("I rule that...", "make a ruling, twice an evening (\"I rule\" shows how)"),
    ("I honor it", "answer when she holds you to one (or: I eat my words)"),
    ("I object", "challenge the ruling that she has just made"),
    ("recount", "check her eyesight with a ruler"),
    ("rulings", "go over everything that either of you has ruled"),
    ("score", "read the chalkboard"),
    ("how are you?", "find out what her mood is good for"),
    ("good night", "close up early"),
  ] {
    @show("{example.pad_end(23)}{meaning}")
  }
}
