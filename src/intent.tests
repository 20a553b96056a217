expect understand("  ") == :silence
expect understand("?") == :help

test "ways to bring up a ruling" {
  expect understand(each("remember the cat?", "apply the cat rule"))
    == :quote(:subject(:cat), :unsaid)
  expect understand("But you said the cat counts double!") == :quote(:subject(:cat), :does(:double))
  expect understand("bent ones don't count") == :quote(:subject(:bent), :does(:void))
  expect understand(each("what you said in round 2", "apply the one from round 2"))
    == :quote(:round(2), :unsaid)
  expect understand("remember your ruling") == :quote(:vague, :unsaid)
}

test "her own words, or any part of them, always bring up that ruling" {
  excuse = each(excuses.repertoire)
  expect understand(each(excuse.words(), excuse.decree, excuse.reason), [excuse])
    == :quote(:subject(excuse.subject), :does(excuse.effect))
}

test "her reason may be contracted, or turned to face her" {
  (line, subject, effect) = each(
    ("that's soup now", Subject.puddle, excuses.Effect.void),
    ("you said you don't pay loafers", Subject.idle, excuses.Effect.void),
    ("remember maritime law", Subject.puddle, excuses.Effect.no_cracks),
  )
  excuse = excuses.find(subject, effect) else panic("no such excuse")
  expect understand(line, [excuse]) is :quote(reference, _) and reference == :subject(subject)
}

test "a catchword only counts once she has said it, and not in a compliment" {
  soup = excuses.find(:puddle, :void) else panic("no such excuse")
  expect understand(each("soup", "remember the soup?")) is not :quote(_, _)
  expect understand("remember the soup?", [soup]) is :quote(:subject(:puddle), _)
  expect understand("your soup is divine", [soup]) == :flatter("divine")
}

test "small talk" {
  expect understand("good evening") == :chat(:hello)
  expect understand("pet the cat") == :chat(:petting)
  expect understand("what does the dishwasher's tally say?") == :chat(:dishwasher)
  expect understand("I'm winning") == :boast
  expect understand("how are you?") == :ask_mood
  expect understand("my uncle owns a submarine") == :baffling("submarine")
}

test "phrases that were misheard in trial games" {
  expect understand(
    each("you're making things up", "you can't be serious", "I don't think that's right")
  ) == :object(none)
  expect understand("I'd like to spill another handful") == :spill(24)
  expect understand("are you sure?") == :recount
  expect understand("what do you mean") == :ask_why
  expect understand("who won that round") == :ask_score
  expect understand("what now?") == :help
  expect understand("I love spaghetti") == :chat(:romance)
}
