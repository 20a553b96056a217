// Works out whether a line asks for a recount, or declines one. README.md gives the rule.
import ./citation { Citation }
import ./denials
import ./objections
import ./phrase { Phrase }

// senses reads these two lists too, since "count" and "double" would be talk of a ruling there.
pub const counting_again = """
  re count, count again, count them again, count it again, count that again, count those again
  """
pub const double_checking = "double check"

const asking: Text =
  "{counting_again}, recount*, remeasure, measure, ruler, check again, check the count"

const checking: Text = "{double_checking}, verify"

// Both of these ask for a recount, but they rank differently against talk of a ruling.
// `is_declined` only looks for `asking` and `checking`, so "forget the near misses" gets a recount.
pub const recounting: Text = "{asking}, miscount*, near miss*, squint*, counted wrong"
const doubting: Text = "{checking}, are you sure"

type Part = request | refusal | padding | other

// These have a word of refusal, but deny something else, or ask.
const not_refusals = """
  no way, no i, no you, no lets, no fair, not fair, not right, or not, cant believe, dont forget,
  why not, why dont, arent you, isnt it, isnt that, cant i, cant we, cant you, wont you,
  shouldnt we, shouldnt you, shouldnt there, dont you think
  """

// A clause still ends in a refusal if only these follow it.
const padding = """
  thanks, thank you, please, chef, ottavia, now, yet, really, this time, it, for that, be, needed,
  necessary
  """

// The longest term wins.
const parts: List<(Text, Part)> = [
  ("{asking}, {checking}", :request),
  (denials.of_recount, :refusal),
  (not_refusals, :other),
  (padding, :padding),
]

// Whether a refusal comes before a word for a recount in the same clause, or ends a clause after
// one.
pub fn is_declined(phrase: Phrase) -> Bool {
  var has_come_up = false
  for clause in phrase.clauses(parts, Part.other) {
    if clause.find(:refusal) is some(at) and clause[at..].has(:request) { return true }
    if clause.has(:request) { has_come_up = true }
    if has_come_up and clause.last_where(part => part != :padding) == :refusal { return true }
  }

  false
}

// A line that holds her to a ruling, or asks about one, doesn't get a recount as well.
fn is_demanded(phrase: Phrase, cited: Citation?) -> Bool {
  if cited is some(talk) {
    is_quote =
      talk.request is :hold(_, _) and (talk.outranks_protest or not objections.is_protest(phrase))
    if is_quote or talk.is_asked { return false }
  }

  phrase.affirms(recounting) or phrase.is_only("count", "them, it, those, cracks")
}

pub type Stance = asks | declines | neither

// `cited` is what the phrase says of a ruling, and `can_protest` is whether a protest would count.
pub fn stance_in(phrase: Phrase, cited: Citation?, can_protest: Bool) -> Stance {
  if is_declined(phrase) { return :declines }
  if is_demanded(phrase, cited) { return :asks }

  // A doubt ranks as a protest does. So "are you sure that the cat counts double?" only asks about
  // the ruling, but "the cat counts double, check it" gets a recount.
  if can_protest and phrase.affirms(doubting) { :asks } else { :neither }
}
