// Works out whether a line asks for a recount, or declines one. README.md gives the rule.
import ./phrase { Phrase }

const asking = """
  recount*, re count, remeasure, measure, ruler, count again, count them again, count it again,
  count that again, count those again, check again, check the count
  """
const checking = "double check, verify"

pub const recounting: Text = "{asking}, miscount*, near miss*, squint*, counted wrong"
pub const doubting: Text = "{checking}, are you sure"

type Part = request | refusal | padding | other

const refusals = """
  no, nope, nah, not, never, dont, doesnt, didnt, isnt, arent, cant, cannot, wont, wouldnt,
  shouldnt, neednt, hardly, without, unnecessary, forget, skip, cancel, refuse, decline, spare,
  never mind, nevermind, no need, not so, dont think so
  """

// These have a word of refusal, but deny something else, or ask.
const not_refusals = """
  no way, no i, no you, no lets, no fair, not fair, not right, or not, cant believe, dont forget,
  why not, why dont, arent you, isnt it, isnt that, cant i, cant we, cant you, wont you,
  shouldnt we, shouldnt you, shouldnt there, dont you think
  """

// A clause still ends in a refusal if only these follow it.
const padding = """
  thanks, thank you, please, chef, ottavia, now, yet, really, this time, it, for that, be, needed,
  necessary
  """

// The longest term wins.
const parts: List<(Text, Part)> = [
  ("{asking}, {checking}", :request),
  (refusals, :refusal),
  (not_refusals, :other),
  (padding, :padding),
]

// Whether a refusal comes before a word for a recount in the same clause, or ends a clause after
// one.
pub fn is_declined(phrase: Phrase) -> Bool {
  var has_come_up = false
  for clause in phrase.clauses(parts, Part.other) {
    if clause.find(:refusal) is some(at) and clause[at..].has(:request) { return true }
    if clause.has(:request) { has_come_up = true }
    if has_come_up and clause.last_where(part => part != :padding) == :refusal { return true }
  }

  false
}
