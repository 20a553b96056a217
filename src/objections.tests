// Which lines are objections. A quote that follows one is tested in objecting.tests.
import ./intent { understand }
import ./played { after_spills, hear, standing }

test "ways to object" {
  expect understand(each("I object!", "you made that up", "no", "that noodle doesn't count"))
    == :object(none)
  expect understand(each("I object to the cat ruling", "the cat doesn't count double"))
    == :object(:cat)
  expect understand(each("bent ones count", "bent ones should count")) == :object(:bent)
  expect understand("not fair, you said the cat counts double")
    == :quote(:subject(:cat), :does(:double))
}

expect understand("that one doesn't count, it rolled") == :object(none)

test "saying that you don't object lifts no ruling" {
  var evening = after_spills(7, 2)
  _ = hear(edit evening, each("no objection", "I don't object"))
  expect standing(edit evening) == ("3.8371", "3.1513", :cook)
}
