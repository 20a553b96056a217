test "a line is cut at the first \"because\" that's a word by itself" {
  expect cut("a, BECAUSE  b because c ") == ("a, ", "b because c")
  expect cut("İ—because{each(",", ":", "...", " ")} b") == ("İ—", "b")
  expect cut("a because ...b") == ("a ", "...b")
  expect cut("a because? b") == ("a ", "? b")
  expect cut("a because") == ("a ", "")
  expect cut("ébecause becauses") == ("ébecause becauses", none)
}

test "a reason gains a capital and a full stop, loses its extra spaces, and is otherwise as typed" {
  for (typed, recorded) in [
    ("he is asleep", "He is asleep."),
    ("he  is \t asleep.", "He is asleep."),
    ("Uncle   Beppe dug it HIMSELF!", "Uncle Beppe dug it HIMSELF!"),
    ("he naps. a lot...", "He naps. a lot..."),
    ("he naps,", "He naps,."),
    ("\"no\" means \"no!\"", "\"No\" means \"no!\"."),
    ("è l’ora", "È l’ora."),
    ("3rd time lucky", "3rd time lucky."),
    ("100% \{fur}", "100% \{fur}."),
  ] {
    expect sentence(typed) == recorded
  }
}

test "a reason has two words, no question mark and nothing that's unsafe to print" {
  expect sentence(each("", "naps", "naps !", "well-fed", "- -", "he naps?", "he \u{1b}[2J naps"))
    is none
}

test "the limit counts characters as they were typed" {
  expect sentence("a {"é".repeat(58)}") is not none and sentence("a {"é".repeat(59)}") is none
  expect sentence("a{" ".repeat(58)}b") == "A b." and sentence("a{" ".repeat(59)}b") is none
}

test "a line repeats a reason whatever its capitals and punctuation" {
  for (line, reason) in [
    ("  HE is, asleep!?", "He is asleep."),
    ("he...is...asleep", "He is asleep."),
    ("hes a well fed cat", "He's a well-fed cat."),
    ("he’s a wellfed cat", "He's a well-fed cat."),
    ("usa rules - ok", "U.S.A. rules ok."),
    ("DIE STRASSE", "Die Straße."),
    ("ılık su", "Ilık su."),
  ] {
    expect repeats(line, reason)
  }
}

test "no more or less than the whole reason repeats it" {
  line = each("", "?", "asleep", "he is", "he is a sleep", "is he asleep", "but he is asleep")
  expect not repeats(line, "He is asleep.") and not repeats(line, "")
}
