// Reads a request to be shown or told something.
import ./intent { Intent }
import ./phrase { Phrase }
import ./score { Side }
import ./senses
import ./spill { Subject }

const helping = """
  help, h, commands, instructions, hint, how do i play, what can i say, what do i do, what now,
  what next
  """

pub fn asks_for_help(phrase: Phrase) -> Bool { phrase.is_only(helping) }

pub fn asks_for_rulings(phrase: Phrase) -> Bool {
  phrase.says("rulings, excuses, precedents, history, rulebook")
}

const asking_after_her =
  "how are you, how do you feel, mood, are you ok*, are you angry, are you mad, are you upset"

pub fn asks_after_her(phrase: Phrase) -> Bool { phrase.says(asking_after_her) }

const inquiring =
  "what was, what is, whats, what did, what have, what if, what would, how many, why"

// The subject of a phrase that opens as an inquiry, such as "how many are bent".
pub fn subject_of_inquiry(phrase: Phrase) -> Subject? {
  if phrase.find(inquiring) == 0 { senses.subject_in(phrase) } else { none }
}

const strand_nouns = """
  strand*, noodle*, spaghetti, handful*, crack*, cross*, how many, how long, length, longest,
  shortest, inspect, examine, mine, yours, hers
  """

const method_nouns = """
  pi, π, buffon*, formula, math*, theorem, explain, this work, it work, that work, the rules
  """

fn side_of(phrase: Phrase) -> Side {
  if phrase.says("mine, my") { :player } else { :cook }
}

// The phrase needn't be worded as a question, so "cat" asks about the cat.
pub fn question_in(phrase: Phrase) -> Intent? {
  if senses.subject_in(phrase) is some(subject) { return :ask_about(subject) }
  if phrase.says("ruling, rule") { return :ask_rulings }
  if phrase.says("list, each strand, every strand, one by one") {
    return :ask_list(side_of(phrase))
  }

  if phrase.says(
    "score*, winning, ahead, losing, chalkboard, standings, closer, who won, what round, estimate*"
  ) {
    return :ask_score
  }

  if phrase.says("look, draw, picture, map, floor, show me") { return :look(side_of(phrase)) }
  if phrase.says(method_nouns) { return :ask_method }

  // "I love spaghetti" isn't a request to see it.
  is_request =
    phrase.is_question() or phrase.says("ask, about, show, check, inspect, examine, count")
  if (is_request and phrase.says(strand_nouns)) or phrase.is_only(strand_nouns, "my, her, your") {
    return :ask_strands
  }

  if phrase.is_only("why, how come, how so, what do you mean, huh", "not, is, that, though") {
    return :ask_why
  }

  none
}
