// Reads a ruling that the player proposes. It can't be taken back, so every word has to be one
// that's known here. README.md gives the wordings.
import ./excuses { Effect }
import ./phrase { Phrase }
import ./senses
import ./spill { Subject }

type Part =
  | opening
  | subject(Subject)
  | effect(Effect)
  | position  // This only goes with a place: "anything touching bent ones" isn't the bent ones.
  | verb      // This asks a question if it comes first.
  | plain
  | unknown

const common_parts: List<(Text, Part)> = [
  ("i rule, new rule", :opening),
  ("her clogs, your clogs, my clogs", :subject(:clogs)),
  ("cross* three cracks, cross* 3 cracks", :subject(:greedy)),
  ("triple", :unknown),
  ("touch*, lying, lie, lies, land*, in, on, at, over", :position),
  ("is, are", :verb),
  ("that, the, all, any, every, anything, everything, ones, strand*, noodle*, spaghetti", :plain),
  ("count, counts, counted, worth, get, gets, have, has, for", :plain),
]

pub fn is_attempted(phrase: Phrase) -> Bool { phrase.words is ["i" | "new", "rule", ..] }

// Returns none unless the whole phrase is an opening, with one subject and one effect.
pub fn parse(phrase: Phrase) -> (Subject, Effect)? {
  var glossary = copy common_parts
  for effect in Effect.all { glossary.push((senses.wordings(effect), :effect(effect))) }
  for subject in Subject.all { glossary.push((senses.names(subject), :subject(subject))) }

  parts = phrase.clauses(glossary, Part.unknown).flat_map(clause => clause)
  if phrase.has_question_mark or parts.first() != :opening or parts.get(1) == :verb { return none }

  // A subject may be named twice, as in "idlers that cross nothing".
  var subjects = List<Subject>(), effects = List<Effect>()
  for word in parts[1..] {
    match word {
      :subject(subject) => _ = subjects.push_unique(subject)
      :effect(effect) => effects.push(effect)
      :opening | :unknown => return none
      :position | :verb | :plain => {}
    }
  }

  ([subject], [effect]) = (subjects, effects) else return none
  if parts.has(:position) and not subject.is_a_place() { return none }
  (subject, effect)
}
