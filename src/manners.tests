import ./intent { understand }
import ./phrasings { words_of }
import ./played { after_spills, hear }

test "praise and abuse" {
  expect understand("You're a GENIUS, chef") == :flatter("genius")
  expect understand("I've never seen such skill") == :flatter("skill")
  expect understand("not bad") == :flatter("not bad")
  expect understand(each("your sauce is bland", "you're not very good", "you're no genius"))
    == :insult
  expect understand("I'm sorry I called you stupid") == :apologize
}

test "every word of praise is a compliment, and not an order" {
  form = each("%", "oh, %!", "%, chef")
  for word in words_of(praising) { expect understand(form.replace("%", word)) is :flatter(_) }
}

// These say what the player feels for her, or is doing to her, even after "I am".
const feelings: List<Text> = ["flatter", "compliment", "admire", "adore", "like you", "love you"]

test "no word of praise flatters her if it's said of the player, and each does if it's said of her" {
  words = words_of(praising).filter(word => not feelings.has(word))
  (players, hers) = each(
    ("I am the %", "you are the %"),
    ("I'm so very %!", "you're so very %!"),
    ("ha, I was simply %, chef", "ha, you were simply %, chef"),
    ("am I %?", "aren't you %?"),
    ("I threw %", "you threw %"),
    ("mine is %", "yours is %"),
    ("my throw was really %", "your throw was really %"),
    ("what a % I am", "what a % you are"),
    ("I am % and wise", "you are % and wise"),
    ("I'm % than you, I am the best", "I'm sure that you're the %"),
  )
  expect words.filter(word => understand(players.replace("%", word)) != :boast) == []
  expect words.filter(word => understand(hers.replace("%", word)) is not :flatter(_)) == []
}

test "a compliment may speak of the player too" {
  (typed, praise) = each(
    ("I'm impressed", "impressed"),
    ("I am so inspired", "inspired"),
    ("I admire you", "admire"),
    ("I am in awe of such skill", "skill"),
    ("I am your greatest fan", "greatest"),
    ("my compliments", "compliments"),
    ("here I am, lovely chef", "lovely"),
    ("you're the best I am sure", "best"),
    ("what a genius, I am lost", "genius"),
    ("I am good, but you are the best", "best"),
  )
  expect understand(typed) == :flatter(praise)
}

expect understand(each("I'm not bad", "mine isn't bad", "I am impressive")) == :boast

expect understand("I'm terrible at this") == :insult

expect understand("well played") == understand("well done")

test "a negation only turns a courtesy around if it denies it" {
  opening = each("no,", "don't worry,", "I can't.", "I didn't mean it,", "aren't you", "isn't that")
  for word in words_of("{praising}, {insulting}, {apologizing}") {
    expect understand("{opening} {word}") == understand(word)
  }

  for word in words_of("{praising}, {apologizing}") {
    expect understand("{opening} well, not {word}") == :insult
  }
}

test "praise that follows \"not only\" is an insult" {
  var evening = after_spills(12, 3)
  expect hear(edit evening, "not only beautiful but brilliant").contains("She turns icy.")
}
