// Which reading wins. Each kind of line has its own tests, beside its reader.
expect understand("  ") == :silence
expect understand("?") == :help

test "small talk" {
  expect understand("good evening") == :chat(:hello)
  expect understand("pet the cat") == :chat(:petting)
  expect understand("what does the dishwasher's tally say?") == :chat(:dishwasher)
  expect understand("I'm winning") == :boast
  expect understand("how are you?") == :ask_mood
  expect understand("my uncle owns a submarine") == :baffling("submarine")
}

test "phrases that were misheard in trial games" {
  expect understand(
    each("you're making things up", "you can't be serious", "I don't think that's right")
  ) == :object(none)
  expect understand("I'd like to spill another handful") == :spill(24)
  expect understand("are you sure?") == :recount
  expect understand("what do you mean") == :ask_why
  expect understand("who won that round") == :ask_score
  expect understand("what now?") == :help
  expect understand("I love spaghetti") == :chat(:romance)
}

test "a line that could be read in two ways gets the earlier reading" {
  for (line, meant) in [
    ("new rule: recount", Intent.malformed_ruling),
    ("bye", :leave),
    ("I object, recount", :recount),
    ("I object to your rulings", :object(none)),
    ("remember the cat rulings", :ask_rulings),
    ("remember the cat ruling, idiot", :quote(:subject(:cat), :unsaid)),
    ("how many times can I pet the cat", :ask_about(:cat)),
    ("are you mad about the cat?", :ask_mood),
    ("is that a lovely cat?", :ask_about(:cat)),
    ("I win, idiot", :boast),
    ("no recount, genius", :flatter("genius")),
    ("no recount, remember the weather in round 2", :decline_recount),
    ("remember the weather in round 2", :ask_rulings),
  ] {
    expect understand(line) == meant
  }
}
