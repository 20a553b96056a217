// Works out whether a line is an objection, and whether it goes on from one to a quote.
import unicode
import ./citation { Account, Citation, Reference }
import ./excuses { Excuse }
import ./intent
import ./phrase { Phrase }
import ./recounts
import ./senses

const doubling = "double*, twice"

// A negation takes these back, but not the others: "don't cheat" is a protest.
const dissenting = "object*, protest, disagree, appeal"

const objecting = """
  unfair, not fair, no fair, cheat*, nonsense, ridiculous, absurd, outrage*, rubbish, bullshit,
  baloney, illegal, not allowed, not a rule, no such rule, made that up, made it up, making that up,
  making it up, making this up, just made, cant do, cant just, liar, lying through, no way,
  come on, since when, says who, do count, does count, should count, still count*, counts too,
  count too, take that back, take it back, withdraw, overrule, challenge, drop it, stupid rule,
  silly, makes no sense, made up, making up, making things up, be serious, kidding, not right,
  dont agree
  """

// Whether it has the words of an objection. Talk of a ruling may still outrank them.
pub fn is_protest(phrase: Phrase) -> Bool {
  is_denial = phrase.find(doubling) is some(at)
    and phrase.is_negated_at(at)
    and not phrase.precedes(at, "check")
  names_a_subject = senses.subject_in(phrase) is not none
  is_about_nothing_named = not names_a_subject and phrase.says("doesnt count, dont count")
  is_insisting = names_a_subject
    and phrase.words.last() == "count"
    and not phrase.is_negated()
    and not phrase.is_question()

  // "Don't count again" and "check the count" have these words, but are about a recount.
  finds_fault = is_about_nothing_named or is_insisting or phrase.affirms("wrong")
  is_denial
    or (phrase.says("refuse, dont think") and not recounts.is_declined(phrase))
    or (finds_fault and not phrase.says(recounts.recounting))
    or phrase.affirms(dissenting)
    or phrase.says(objecting)
    or phrase.is_only("no, nope, never")
}

// Whether a protest would count, or the line's talk of a ruling would outrank it. Nothing outranks
// the word "object".
pub fn can_protest(phrase: Phrase, cited: Citation?) -> Bool {
  cited?.outranks_protest != true or phrase.affirms("object*")
}

// The rest of a line that opens with "I object" or "Objection", once or more.
pub fn after_opening(line: Str) -> Text? {
  words = Phrase(line).words
  lowered = unicode.lower(line)
  var rest: Str = lowered, at = 0
  while at < words.size {
    at += match words[at..] {
      ["i", "object", ..] => 2
      ["objection", ..] => 1
      else => break
    }

    rest = try rest.cut_text(words[at - 1]).1
  }

  if at == 0 { none } else { rest }
}

const end_marks = ascii_set("!?")

// Returns the quote that follows an opening objection, as in "I object, you said the cat counts
// double". In "I object to applying the cat ruling", what follows is only what's objected to.
pub fn quote_after_opening(line: Str, said: [Excuse]) -> (Reference, Account)? {
  rest = try after_opening(line)
  if rest.words().first() == "to" and citation.opens_with_quote(Phrase(rest), said) { return none }

  // The question mark of "Objection?!" doesn't make a question of the rest.
  :quote(reference, account) =
    intent.understand(rest[rest.skip(0, end_marks)..], said) else return none
  (reference, account)
}
