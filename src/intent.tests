import ./phrasings { words_of }

expect understand("  ") == :silence
expect understand("?") == :help
expect understand("who's winning?") == :ask_score

test "praise and abuse" {
  expect understand("You're a GENIUS, chef") == :flatter("genius")
  expect understand("I've never seen such skill") == :flatter("skill")
  expect understand("not bad") == :flatter("not bad")
  expect understand(each("your sauce is bland", "you're not very good", "you're no genius"))
    == :insult
  expect understand("I'm sorry I called you stupid") == :apologize
}

test "every word of praise is a compliment, and not an order" {
  form = each("%", "oh, %!", "%, chef")
  for word in words_of(praising) { expect understand(form.replace("%", word)) is :flatter(_) }
}

// These say what the player feels for her, or is doing to her, even after "I am".
const feelings: List<Text> = ["flatter", "compliment", "admire", "adore", "like you", "love you"]

test "no word of praise flatters her if it's said of the player, and each does if it's said of her" {
  words = words_of(praising).filter(word => not feelings.has(word))
  (players, hers) = each(
    ("I am the %", "you are the %"),
    ("I'm so very %!", "you're so very %!"),
    ("ha, I was simply %, chef", "ha, you were simply %, chef"),
    ("am I %?", "aren't you %?"),
    ("I threw %", "you threw %"),
    ("mine is %", "yours is %"),
    ("my throw was really %", "your throw was really %"),
    ("what a % I am", "what a % you are"),
    ("I am % and wise", "you are % and wise"),
    ("I'm % than you, I am the best", "I'm sure that you're the %"),
  )
  expect words.filter(word => understand(players.replace("%", word)) != :boast) == []
  expect words.filter(word => understand(hers.replace("%", word)) is not :flatter(_)) == []
}

test "a compliment may speak of the player too" {
  (typed, praise) = each(
    ("I'm impressed", "impressed"),
    ("I am so inspired", "inspired"),
    ("I admire you", "admire"),
    ("I am in awe of such skill", "skill"),
    ("I am your greatest fan", "greatest"),
    ("my compliments", "compliments"),
    ("here I am, lovely chef", "lovely"),
    ("you're the best I am sure", "best"),
    ("what a genius, I am lost", "genius"),
    ("I am good, but you are the best", "best"),
  )
  expect understand(typed) == :flatter(praise)
}

expect understand(each("I'm not bad", "mine isn't bad", "I am impressive")) == :boast

expect understand("I'm terrible at this") == :insult
expect understand("well played") == understand("well done")

test "a negation only turns a courtesy around if it denies it" {
  opening = each("no,", "don't worry,", "I can't.", "I didn't mean it,", "aren't you", "isn't that")
  for word in words_of("{praising}, {insulting}, {apologizing}") {
    expect understand("{opening} {word}") == understand(word)
  }

  for word in words_of("{praising}, {apologizing}") {
    expect understand("{opening} well, not {word}") == :insult
  }
}

test "ways to bring up a ruling" {
  expect understand(each("remember the cat?", "apply the cat rule"))
    == :quote(:subject(:cat), :unsaid)
  expect understand("But you said the cat counts double!") == :quote(:subject(:cat), :does(:double))
  expect understand("bent ones don't count") == :quote(:subject(:bent), :does(:void))
  expect understand(each("what you said in round 2", "apply the one from round 2"))
    == :quote(:round(2), :unsaid)
  expect understand("remember your ruling") == :quote(:vague, :unsaid)
}

test "her own words, or any part of them, always bring up that ruling" {
  excuse = each(excuses.repertoire)
  expect understand(each(excuse.words(), excuse.decree, excuse.reason), [excuse])
    == :quote(:subject(excuse.subject), :does(excuse.effect))
}

test "her reason may be contracted, or turned to face her" {
  (line, subject, effect) = each(
    ("that's soup now", Subject.puddle, excuses.Effect.void),
    ("you said you don't pay loafers", Subject.idle, excuses.Effect.void),
    ("remember maritime law", Subject.puddle, excuses.Effect.no_cracks),
  )
  excuse = excuses.find(subject, effect) else panic("no such excuse")
  expect understand(line, [excuse]) is :quote(reference, _) and reference == :subject(subject)
}

test "a catchword only counts once she has said it, and not in a compliment" {
  soup = excuses.find(:puddle, :void) else panic("no such excuse")
  expect understand(each("soup", "remember the soup?")) is not :quote(_, _)
  expect understand("remember the soup?", [soup]) is :quote(:subject(:puddle), _)
  expect understand("your soup is divine", [soup]) == :flatter("divine")
}

test "ways to object" {
  expect understand(each("I object!", "you made that up", "no", "that noodle doesn't count"))
    == :object(none)
  expect understand(each("I object to the cat ruling", "the cat doesn't count double"))
    == :object(:cat)
  expect understand(each("bent ones count", "bent ones should count")) == :object(:bent)
  expect understand("not fair, you said the cat counts double")
    == :quote(:subject(:cat), :does(:double))
}

expect understand("that one doesn't count, it rolled") == :object(none)
expect understand(each("I demand a recount", "count them", "double-check that")) == :recount

test "a recount or an objection that's declined isn't made" {
  form =
    each("no %", "don't %", "I won't %", "no need to %", "I don't want to %", "I'd rather not %")
  for word in words_of("{recounting}, {doubting}, object, objection, protest, disagree, appeal") {
    expect understand(form.replace("%", word)) is not :recount | :object(_)
  }
}

test "a recount or an objection is still made after a denial of something else" {
  opening = each("no,", "that can't be.", "I don't believe it,")
  for word in words_of(recounting) { expect understand("{opening} {word}") == :recount }
  expect understand("{opening} I object") == :object(none)
  expect understand("no objection, but I want a recount") == :recount
  expect understand("no objection, remember the cat") == :quote(:subject(:cat), :unsaid)
  expect understand(each("don't cheat", "don't be ridiculous")) == :object(none)
}

test "a ruling that's protested or declined doesn't stop a recount" {
  opening = each("the cat counts double, that's nonsense", "forget what you said about the cat")
  expect understand("{opening}, I want a recount") == :recount
}

test "ways to ask" {
  expect understand(each("cat", "how many touch the cat?", "what was the cat ruling?"))
    == :ask_about(:cat)
  expect understand(each("what about the cat ruling", "does the cat still count double?"))
    == :ask_about(:cat)
  expect understand(each("tell me about the strands", "how many cracks did I cross"))
    == :ask_strands
  expect understand("list mine") == :ask_list(:player)
  expect understand("but why?") == :ask_why
  expect understand("how does this work") == :ask_method
  expect understand("what did you say earlier?") == :ask_rulings
  expect understand("what a handsome cat") == :flatter("handsome")
}

test "ways to look" {
  expect understand(each("look", "show me the floor")) == :look(:cook)
  expect understand("look at mine") == :look(:player)
  expect understand("you look lovely") == :flatter("lovely")
}

test "small talk" {
  expect understand("good evening") == :chat(:hello)
  expect understand("pet the cat") == :chat(:petting)
  expect understand("what does the dishwasher's tally say?") == :chat(:dishwasher)
  expect understand("I'm winning") == :boast
  expect understand("how are you?") == :ask_mood
  expect understand("my uncle owns a submarine") == :baffling("submarine")
}

test "phrases that were misheard in trial games" {
  expect understand(
    each("you're making things up", "you can't be serious", "I don't think that's right")
  ) == :object(none)
  expect understand("I'd like to spill another handful") == :spill(24)
  expect understand("are you sure?") == :recount
  expect understand("what do you mean") == :ask_why
  expect understand("who won that round") == :ask_score
  expect understand("what now?") == :help
  expect understand("I love spaghetti") == :chat(:romance)
}
