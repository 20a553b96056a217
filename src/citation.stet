// Works out whether a line holds the cook to a ruling. That can't be taken back, so a line only
// holds her if it has a shape that's known here. README.md gives the rule.
import ./dating
import ./excuses { Effect, Excuse }
import ./phrase { Phrase }
import ./senses { Clause, Sense }
import ./spill { Subject }

// How the player points to a ruling. One that's vague means whichever came up last. One that's
// unclear speaks of a time that she can't make out, and means none.
pub type Reference = subject(Subject) | round(Int) | last_round | vague | unclear

// What the player says that the ruling does. No ruling fits an account that's garbled.
pub type Account = unsaid | does(Effect) | garbled

pub type Request = show(Subject?) | hold(Reference, Account)

// A word of protest doesn't make an objection of a question, a demand or a line that ends in her
// own words, as in "that's not fair, you said the cat counts double".
pub data Citation { request: Request, is_asked: Bool, outranks_protest: Bool }

fn has_subject(words: [Sense]) -> Bool { words.any(word => word.named() is not none) }

fn has_demand(words: [Sense]) -> Bool { words.any(word => word is :demand | :attribution) }

fn has_effect(words: [Sense]) -> Bool { words.any(word => word is :effect(_)) }

fn has_her_words(words: [Sense]) -> Bool { words.any(word => word is :her_words(_, _)) }

fn is_understood(words: [Sense]) -> Bool { not words.has(:unknown) }

fn speaks_of_ruling(words: [Sense]) -> Bool {
  if words.has(:ruling) or has_demand(words) or has_her_words(words) { return true }
  if has_subject(words) { return has_effect(words) or words.has(:counting) }
  is_understood(words) and words.any(word => word is :effect(_) | :catchword(_))
}

const inversions = """
  did you, didnt you, do you, does it, doesnt it, is it, isnt it, would you, would it, could you,
  can you, can i, should i, doesnt the
  """
const negative_openers = "arent, isnt, wasnt, wouldnt, shouldnt"

fn is_question(phrase: Phrase, clauses: [Clause]) -> Bool {
  if phrase.has_question_mark or phrase.says(inversions) { return true }
  phrase.find(negative_openers) == 0 or clauses.any(clause => {
    clause.first_where(word => word is not :interjection | :unknown) is some(:query | :auxiliary)
  })
}

// A negation that comes after "you said" is put in her mouth, and isn't the player's.
fn is_negated(clause: Clause) -> Bool {
  clause[..clause.find(:attribution) else clause.size].has(:negation)
}

// What comes before the ruling is mentioned may deny something else, as in "no, remember the cat".
fn is_declined(clauses: [Clause]) -> Bool {
  first = clauses.find_where(clause => has_subject(clause) or speaks_of_ruling(clause)) else 0
  clauses.any(clause => clause.has(:refusal)) or clauses[first..].any(clause => is_negated(clause))
}

// Whether the phrase plainly asks about the ruling on this subject, or declines it. "Cats can't
// count" and "there is no rule against cats" do neither.
pub fn only_asks_or_declines(phrase: Phrase, subject: Subject, said: [Excuse]) -> Bool {
  clauses = senses.clauses(phrase, said)
  words = clauses.flat_map(clause => clause)
  is_about_it = if has_subject(words) {
    words.any(word => word.named() == subject)
  } else {
    speaks_of_ruling(words)
  }

  if not is_about_it or not (is_understood(words) or phrase.says("ruling")) { return false }

  if is_question(phrase, clauses) or words.has(:refusal) { return true }
  (has_demand(words) or words.has(:ruling)) and (words.has(:query) or is_declined(clauses))
}

// Among words that aren't understood, a bare "twice" may be about anything.
fn has_clear_effect(clause: Clause) -> Bool {
  has_her_words(clause)
    or clause.any(word => word is :effect(:void | :no_cracks))
    or (has_effect(clause) and clause.has(:counting))
}

// Whether it says that strands count, or get cracks, but in none of the three ways.
fn has_other_effect(words: [Sense]) -> Bool { words.has(:counting) and not has_effect(words) }

fn holds_her(clause: Clause) -> Bool {
  if has_her_words(clause) or (has_subject(clause) and clause.has(:attribution)) { return true }

  first_unknown = clause.find(:unknown)
    else return has_demand(clause)
      or (clause.has(:wish) and clause.has(:ruling))
      or (has_subject(clause) and has_effect(clause))
      or (has_subject(clause) and clause.has(:counting) and clause.has(:falsehood))

  // "Apply your silly cat rule" is a demand, but "I'd hate to apply the cat rule" isn't.
  opening = clause[..first_unknown]
  if not has_demand(opening) { return false }
  if has_clear_effect(opening) or has_other_effect(clause) { return true }
  clause.any(word => word.pointed_to() is not none)
    and (clause.has(:ruling) or has_clear_effect(clause))
}

// Whether its first clause demands or states a ruling.
pub fn opens_with_quote(phrase: Phrase, said: [Excuse]) -> Bool {
  senses.clauses(phrase, said).first() is some(clause) and holds_her(clause)
}

// Whether it demands something from a round, even in words that are too unusual to hold her.
pub fn demands_by_round(phrase: Phrase) -> Bool {
  phrase.says("{senses.demands}, {senses.attributions}") and dating.round_in(phrase) is not none
}

fn first_pointed_to(clauses: [Clause]) -> Subject? {
  clauses.flat_map(clause => clause).filter_map(word => word.pointed_to()).first()
}

// A round only picks out her rulings, so "what I said in round 1" mustn't get one of those.
fn dates_own_ruling(phrase: Phrase, reference: Reference, said: [Excuse]) -> Bool {
  reference is :round(_) | :last_round
    and said.any(excuse => excuse.author == :player)
    and phrase.says("i said, i ruled, i made, my rul*, my own, my words")
}

// `holding` has the clauses that hold her.
fn reference_in(phrase: Phrase, clauses: [Clause], holding: [Clause]) -> Reference? {
  to_the_point = clauses.filter(clause => is_understood(clause) or speaks_of_ruling(clause))
  if (first_pointed_to(holding) else first_pointed_to(to_the_point)) is some(subject) {
    return :subject(subject)
  }

  // In "I had lunch, remember?" and "I fed the cat, remember that" there's no ruling to remember.
  is_tag = holding.all(clause => clause.size == 1) and not is_understood(clauses[0])
  if is_tag or first_pointed_to(clauses) is not none { return none }
  dating.reference_in(phrase)
}

// Whether it mixes up two rulings, negates one, or has her say something that isn't understood.
fn is_garbled(clause: Clause) -> Bool {
  subjects = clause.filter_map(word => word.pointed_to())
  subjects.any(subject => subject != subjects[0])
    or clause.has(:negation)
    or (clause.has(:attribution) and not is_understood(clause) and not has_clear_effect(clause))
}

fn account_of(reference: Reference, words: [Sense], holding: [Clause]) -> Account {
  if words.has(:falsehood) or has_other_effect(words) or holding.any(clause => is_garbled(clause)) {
    return :garbled
  }

  effects = words.filter_map(word => match word {
    :effect(effect) => some(effect)
    :her_words(subject, effect) if reference == :subject(subject) => some(effect)
    else => none
  })

  effect = effects.first() else return :unsaid
  if effects.all(other => other == effect) { :does(effect) } else { :garbled }
}

// Returns none if the phrase has nothing to do with a ruling, or only mentions one in passing.
// `said` has the rulings that have been made so far.
pub fn find(phrase: Phrase, said: [Excuse]) -> Citation? {
  clauses = senses.clauses(phrase, said)
  words = clauses.flat_map(clause => clause)
  if not speaks_of_ruling(words) { return none }

  showing = Request.show(words.filter_map(word => word.named()).first())
  is_asked = is_question(phrase, clauses)
  outranks_protest = is_asked or has_demand(words) or words.last() is some(:her_words(_, _))

  // "I wonder whether..." and "..., right" ask too, though they may be part of a protest.
  is_unsure =
    is_asked or words.has(:query) or phrase.words.last() is some("right" | "correct" | "eh")
  if (is_unsure and not phrase.says("remember")) or is_declined(clauses) {
    return Citation { request: showing, is_asked, outranks_protest }
  }

  holding = clauses.filter(clause => holds_her(clause))
  if holding.is_empty() {
    return if is_asked { Citation { request: showing, is_asked, outranks_protest } } else { none }
  }

  reference = try reference_in(phrase, clauses, holding)
  if dates_own_ruling(phrase, reference, said) {
    return Citation { request: showing, is_asked, outranks_protest }
  }

  Citation {
    request: :hold(reference, account_of(reference, words, holding)),
    is_asked,
    outranks_protest,
  }
}
