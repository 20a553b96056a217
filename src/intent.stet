// Works out what the player means by a line.
import ./chatter
import ./citation { Account, Reference }
import ./excuses { Effect, Excuse }
import ./manners
import ./objections
import ./orders
import ./phrase { Phrase }
import ./proposal
import ./questions
import ./reasons
import ./recounts
import ./score { Side }
import ./senses
import ./spill { Subject }

pub type Intent =
  | silence
  | help
  | leave
  | spill(strands: Int)
  | ask_score
  | ask_rulings
  | ask_about(Subject)
  | ask_strands
  | ask_list(Side)
  | look(Side)
  | ask_why
  | ask_method
  | recount
  | decline_recount
  | object(Subject?)
  | quote(Reference, Account)
  | rule(Subject, Effect, reason: Text)  // The reason is empty if none was given.
  | malformed_ruling
  | honor_own
  | eat_own
  | stall
  | flatter(praise: Text)
  | insult
  | apologize
  | boast
  | ask_mood
  | chat(chatter.Topic)
  | baffling(word: Text?)

// Any intent that's added counts as talk, until it's listed here.
pub spec fn Intent.is_only_talk(self) -> Bool {
  self is not :spill(_)
    | :recount
    | :object(_)
    | :quote(_, _)
    | :rule(_, _, _)
    | :honor_own
    | :eat_own
}

fn read_remark(phrase: Phrase) -> Intent? {
  if chatter.set_phrase(phrase) is some(topic) { return :chat(topic) }
  if questions.asks_after_her(phrase) { return :ask_mood }
  if phrase.is_question() {
    return questions.question_in(phrase) else manners.courtesy_in(phrase)
  }

  if manners.is_boast(phrase) { return :boast }
  manners.courtesy_in(phrase) else questions.question_in(phrase)
}

// Typing a reason quotes its ruling, so a reason that was one of these would take a command away.
fn is_command(line: Str) -> Bool {
  phrase = Phrase(line)
  orders.is_leaving(phrase)
    or phrase.is_only("object, objection, recount")
    or phrase.is_only(reports, report_extras)
    or orders.handful_asked_for(line, phrase) is not none
    or answer_in(phrase) is not none
    or proposal.parse(Phrase(reasons.cut(line).0)) is not none
}

fn read_ruling(line: Str) -> Intent? {
  (decree, offered) = reasons.cut(line)
  (subject, effect) = try proposal.parse(Phrase(decree))
  typed = offered else return :rule(subject, effect, "")
  reason = try reasons.sentence(typed)
  if is_command(reason) { none } else { :rule(subject, effect, reason) }
}

// `said` has the rulings that have been made so far.
pub fn understand(line: Str, said: [Excuse] = []) -> Intent {
  phrase = Phrase(line)
  if phrase.words.is_empty() {
    return if line.has('?') { :help } else { :silence }
  }

  if proposal.is_attempted(phrase) { return read_ruling(line) else :malformed_ruling }

  if orders.is_leaving(phrase) { return :leave }
  if orders.speaks_of_leaving(phrase) { return :chat(:quitting) }
  if questions.asks_for_help(phrase) { return :help }
  if orders.handful_asked_for(line, phrase) is some(strands) { return :spill(strands) }

  cited = citation.find(phrase, said)
  on_recount = recounts.stance_in(phrase, cited)
  if on_recount == :asks { return :recount }
  if objections.is_made(phrase, cited) { return :object(senses.subject_in(phrase)) }

  if questions.asks_for_rulings(phrase) { return :ask_rulings }

  match cited?.request {
    some(:hold(reference, account)) => return :quote(reference, account)
    some(:show(some(subject))) => return :ask_about(subject)
    some(:show(none)) => return :ask_rulings
    none => {}
  }

  if questions.subject_of_inquiry(phrase) is some(subject) { return :ask_about(subject) }

  if read_remark(phrase) is some(remark) { return remark }
  if on_recount == :declines { return :decline_recount }
  if citation.demands_by_round(phrase) { return :ask_rulings }

  chatter.topic_of(phrase).map(topic => Intent.chat(topic))
    else :baffling(chatter.striking_word(phrase))
}

// Whether a line that's the reason for the player's `own` ruling has to be read like any other. It
// does if it misquotes, asks about or declines that ruling, or if it quotes another.
pub fn outranks_reason(line: Str, own: Excuse, said: [Excuse]) -> Bool {
  statement = line.replace("?", ".")
  :quote(:subject(subject), account) = understand(
    objections.after_opening(statement) else statement,
    said,
  ) else return citation.only_asks_or_declines(Phrase(statement), own.subject, said)

  if subject == own.subject { return account != :unsaid and account != :does(own.effect) }

  // A garbled quote may still have her own words in it.
  said.any(other => {
    other.subject == subject and (account is :unsaid | :garbled or account == :does(other.effect))
  })
}

const reports = "score, rulings, strands, list, look, help"
const report_extras = "at, mine, my, hers, her, yours, your, handful, floor, show, whats, what is"

fn answer_in(phrase: Phrase) -> Intent? {
  if phrase.has_question_mark { return none }

  match phrase.words.join(" ") {
    "i honor it" | "honor it" | "i honour it" | "honour it" | "it stands" => :honor_own
    "i eat my words" | "i take it back" => :eat_own
    else => none
  }
}

// What a line means while she's holding the player to a ruling.
pub fn understand_answer(line: Str) -> Intent {
  claim result is :honor_own | :eat_own or result.is_only_talk()

  phrase = Phrase(line)
  if answer_in(phrase) is some(answer) { return answer }

  // A report has to be asked for by name, or "should I honor it?" would only list the rulings.
  meant = understand(line)
  is_report = meant is :ask_score | :ask_rulings | :ask_strands | :ask_list(_) | :look(_) | :help
  if meant is :leave or (is_report and phrase.is_only(reports, report_extras)) {
    meant
  } else {
    :stall
  }
}
