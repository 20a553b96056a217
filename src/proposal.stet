// Reads a ruling that the player proposes. It can't be taken back, so every word has to be one
// that's known here. README.md gives the wordings.
import ./answers
import ./excuses { Effect }
import ./intent { Intent }
import ./orders
import ./phrase { Phrase }
import ./reasons
import ./senses
import ./spill { Subject }

type Part =
  | opening
  | subject(Subject)
  | effect(Effect)
  | position  // This only goes with a place: "anything touching bent ones" isn't the bent ones.
  | verb      // This asks a question if it comes first.
  | plain
  | unknown

const common_parts: List<(Text, Part)> = [
  ("i rule, new rule", :opening),
  ("her clogs, your clogs, my clogs", :subject(:clogs)),
  ("cross* three cracks, cross* 3 cracks", :subject(:greedy)),
  ("touch*, lying, lie, lies, land*, in, on, at, over", :position),
  ("is, are", :verb),
  ("that, the, all, any, every, anything, everything, ones, strand*, noodle*, spaghetti", :plain),
  ("count, counts, counted, worth, get, gets, have, has, for", :plain),
]

pub fn is_attempted(phrase: Phrase) -> Bool { phrase.words is ["i" | "new", "rule", ..] }

// Returns none unless the whole phrase is an opening, with one subject and one effect.
pub fn parse(phrase: Phrase) -> (Subject, Effect)? {
  var glossary = copy common_parts
  for effect in Effect.all { glossary.push((senses.wordings(effect), :effect(effect))) }
  for subject in Subject.all { glossary.push((senses.names(subject), :subject(subject))) }

  parts = phrase.clauses(glossary, Part.unknown).flat_map(clause => clause)
  if phrase.has_question_mark or parts.first() != :opening or parts.get(1) == :verb { return none }

  // A subject may be named twice, as in "idlers that cross nothing".
  var subjects = List<Subject>(), effects = List<Effect>()
  for word in parts[1..] {
    match word {
      :subject(subject) => _ = subjects.push_unique(subject)
      :effect(effect) => effects.push(effect)
      :opening | :unknown => return none
      :position | :verb | :plain => {}
    }
  }

  ([subject], [effect]) = (subjects, effects) else return none
  if parts.has(:position) and not subject.is_a_place() { return none }
  (subject, effect)
}

// Typing a reason quotes its ruling, so a reason that was one of these would take a command away.
fn is_command(line: Str) -> Bool {
  phrase = Phrase(line)
  orders.is_leaving(phrase)
    or phrase.is_only("object, objection, recount")
    or answers.names_a_report(phrase)
    or orders.handful_asked_for(line, phrase) is not none
    or answers.answer_in(phrase) is not none
    or parse(Phrase(reasons.cut(line).0)) is not none
}

// Returns none unless the line is a ruling, with a reason that can go on record or with none.
pub fn ruling_in(line: Str) -> Intent? {
  (decree, offered) = reasons.cut(line)
  (subject, effect) = try parse(Phrase(decree))
  typed = offered else return :rule(subject, effect, "")
  reason = try reasons.sentence(typed)
  if is_command(reason) { none } else { :rule(subject, effect, reason) }
}
