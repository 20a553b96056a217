// Works out whether a line only asks about a ruling, or declines it.
import ./excuses { Excuse }
import ./phrase { Phrase }
import ./senses { Clause, Sense }
import ./spill { Subject }

pub type Citation = asks(Subject?) | declines(Subject?)

fn has_subject(words: [Sense]) -> Bool { words.any(word => word.named() is not none) }

fn has_demand(words: [Sense]) -> Bool { words.any(word => word is :demand | :attribution) }

fn has_effect(words: [Sense]) -> Bool { words.any(word => word is :effect(_)) }

fn has_her_words(words: [Sense]) -> Bool { words.any(word => word is :her_words(_, _)) }

fn is_understood(words: [Sense]) -> Bool { not words.has(:unknown) }

fn speaks_of_ruling(words: [Sense]) -> Bool {
  if words.has(:ruling) or has_demand(words) or has_her_words(words) { return true }
  if has_subject(words) { return has_effect(words) or words.has(:counting) }
  is_understood(words) and words.any(word => word is :effect(_) | :catchword(_))
}

const inversions = """
  did you, didnt you, do you, does it, doesnt it, is it, isnt it, would you, would it, could you,
  can you, can i, should i
  """

fn is_question(phrase: Phrase, clauses: [Clause]) -> Bool {
  phrase.has_question_mark or phrase.says(inversions) or clauses.any(clause => {
    clause.first_where(word => word is not :interjection | :unknown) is some(:query | :auxiliary)
  })
}

// A negation that comes after "you said" is put in her mouth, and isn't the player's.
fn is_negated(clause: Clause) -> Bool {
  clause[..clause.find(:attribution) else clause.size].has(:negation)
}

// What comes before the ruling is mentioned may deny something else, as in "no, remember the cat".
fn is_declined(clauses: [Clause]) -> Bool {
  first = clauses.find_where(clause => has_subject(clause) or speaks_of_ruling(clause)) else 0
  clauses.any(clause => clause.has(:refusal)) or clauses[first..].any(clause => is_negated(clause))
}

// `said` has the rulings that she has made so far.
pub fn find(phrase: Phrase, said: [Excuse]) -> Citation? {
  clauses = senses.clauses(phrase, said)
  words = clauses.flat_map(clause => clause)
  if not speaks_of_ruling(words) { return none }

  subject = words.filter_map(word => word.named()).first()
  if not phrase.says("remember") {
    if is_question(phrase, clauses) { return :asks(subject) }

    // These may be questions too, or else protests, as in "that rule isn't right".
    if words.has(:query) or phrase.words.last() == "right" { return :declines(subject) }
  }

  if is_declined(clauses) { :declines(subject) } else { none }
}
