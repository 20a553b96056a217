// Works out what the player means by a line.
import ./chatter
import ./citation { Account, Reference }
import ./excuses { Effect, Excuse }
import ./manners
import ./objections
import ./orders
import ./phrase { Phrase }
import ./proposal
import ./questions
import ./recounts
import ./score { Side }
import ./senses
import ./spill { Subject }

pub type Intent =
  | silence
  | help
  | leave
  | spill(strands: Int)
  | ask_score
  | ask_rulings
  | ask_about(Subject)
  | ask_strands
  | ask_list(Side)
  | look(Side)
  | ask_why
  | ask_method
  | recount
  | decline_recount
  | object(Subject?)
  | quote(Reference, Account)
  | rule(Subject, Effect, reason: Text)  // The reason is empty if none was given.
  | malformed_ruling
  | honor_own
  | eat_own
  | stall
  | flatter(praise: Text)
  | insult
  | apologize
  | boast
  | ask_mood
  | chat(chatter.Topic)
  | baffling(word: Text?)

// Any intent that's added counts as talk, until it's listed here.
pub spec fn Intent.is_only_talk(self) -> Bool {
  self is not :spill(_)
    | :recount
    | :object(_)
    | :quote(_, _)
    | :rule(_, _, _)
    | :honor_own
    | :eat_own
}

fn read_remark(phrase: Phrase) -> Intent? {
  if chatter.set_phrase(phrase) is some(topic) { return :chat(topic) }
  if questions.asks_after_her(phrase) { return :ask_mood }
  if phrase.is_question() {
    return questions.question_in(phrase) else manners.courtesy_in(phrase)
  }

  if manners.is_boast(phrase) { return :boast }
  manners.courtesy_in(phrase) else questions.question_in(phrase)
}

// `said` has the rulings that have been made so far.
pub fn understand(line: Str, said: [Excuse] = []) -> Intent {
  phrase = Phrase(line)
  if phrase.words.is_empty() {
    return if line.has('?') { :help } else { :silence }
  }

  if proposal.is_attempted(phrase) { return proposal.ruling_in(line) else :malformed_ruling }

  if orders.is_leaving(phrase) { return :leave }
  if orders.speaks_of_leaving(phrase) { return :chat(:quitting) }
  if questions.asks_for_help(phrase) { return :help }
  if orders.handful_asked_for(line, phrase) is some(strands) { return :spill(strands) }

  cited = citation.find(phrase, said)
  on_recount = recounts.stance_in(phrase, cited)
  if on_recount == :asks { return :recount }
  if objections.is_made(phrase, cited) { return :object(senses.subject_in(phrase)) }

  if questions.asks_for_rulings(phrase) { return :ask_rulings }

  match cited?.request {
    some(:hold(reference, account)) => return :quote(reference, account)
    some(:show(some(subject))) => return :ask_about(subject)
    some(:show(none)) => return :ask_rulings
    none => {}
  }

  if questions.subject_of_inquiry(phrase) is some(subject) { return :ask_about(subject) }

  if read_remark(phrase) is some(remark) { return remark }
  if on_recount == :declines { return :decline_recount }
  if citation.demands_by_round(phrase) { return :ask_rulings }

  chatter.topic_of(phrase).map(topic => Intent.chat(topic))
    else :baffling(chatter.striking_word(phrase))
}
