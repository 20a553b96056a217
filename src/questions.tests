import ./intent { understand }

test "ways to ask" {
  expect understand(each("cat", "how many touch the cat?", "what was the cat ruling?"))
    == :ask_about(:cat)
  expect understand(each("what about the cat ruling", "does the cat still count double?"))
    == :ask_about(:cat)
  expect understand(each("tell me about the strands", "how many cracks did I cross"))
    == :ask_strands
  expect understand("list mine") == :ask_list(:player)
  expect understand("but why?") == :ask_why
  expect understand("how does this work") == :ask_method
  expect understand("what did you say earlier?") == :ask_rulings
  expect understand("what a handsome cat") == :flatter("handsome")
}

test "ways to look" {
  expect understand(each("look", "show me the floor")) == :look(:cook)
  expect understand("look at mine") == :look(:player)
  expect understand("you look lovely") == :flatter("lovely")
}

expect understand("who's winning?") == :ask_score
