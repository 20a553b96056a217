// What the player means by a line. Other modules read each kind of line, and this one decides which
// wins when a line could be read in several ways.
import ./chatter
import ./citation { Account, Reference }
import ./excuses { Effect, Excuse }
import ./manners
import ./objections
import ./orders
import ./phrase { Phrase }
import ./proposal
import ./questions
import ./recounts
import ./score { Side }
import ./senses
import ./spill { Subject }

pub type Intent =
  | silence
  | help
  | leave
  | spill(strands: Int)
  | ask_score
  | ask_rulings
  | ask_about(Subject)
  | ask_strands
  | ask_list(Side)
  | look(Side)
  | ask_why
  | ask_method
  | recount
  | decline_recount
  | object(Subject?)
  | quote(Reference, Account)
  | rule(Subject, Effect, reason: Text)  // The reason is empty if none was given.
  | malformed_ruling
  | honor_own
  | eat_own
  | stall
  | flatter(praise: Text)
  | insult
  | apologize
  | boast
  | ask_mood
  | chat(chatter.Topic)
  | baffling(word: Text?)

// Any intent that's added counts as talk, until it's listed here.
pub spec fn Intent.is_only_talk(self) -> Bool {
  self is not :spill(_)
    | :recount
    | :object(_)
    | :quote(_, _)
    | :rule(_, _, _)
    | :honor_own
    | :eat_own
}

// The first reading that fits is the one that counts, so the order here is part of the game. `said`
// has the rulings that have been made so far.
pub fn understand(line: Str, said: [Excuse] = []) -> Intent {
  phrase = Phrase(line)
  if phrase.words.is_empty() {
    return if line.has('?') { :help } else { :silence }
  }

  // A new ruling has the words of a quote, and its reason may have any words at all. So a line that
  // opens as one is never read as anything else.
  if proposal.is_attempted(phrase) { return proposal.ruling_in(line) else :malformed_ruling }

  // These have to be the whole line, so they go before the readings that only need a word or two.
  // An order to leave is also talk of leaving, and so has to be tried first.
  if orders.is_leaving(phrase) { return :leave }
  if orders.speaks_of_leaving(phrase) { return :chat(:quitting) }
  if questions.asks_for_help(phrase) { return :help }
  if orders.handful_asked_for(line, phrase) is some(strands) { return :spill(strands) }

  // A recount goes before an objection, since one is often demanded with a protest. Both go before
  // a quote, since they may repeat the ruling that they dispute. But each gives way to a line that
  // plainly holds her or asks.
  cited = citation.find(phrase, said)
  can_protest = objections.can_protest(phrase, cited)
  on_recount = recounts.stance_in(phrase, cited, can_protest)
  if on_recount == :asks { return :recount }
  if can_protest and objections.is_protest(phrase) { return :object(senses.subject_in(phrase)) }

  // A quote can't be taken back, so a line that speaks of all her rulings only gets the list.
  if questions.asks_for_rulings(phrase) { return :ask_rulings }

  // Talk of a ruling goes before remarks, since it may have praise or abuse thrown in.
  match cited?.request {
    some(:hold(reference, account)) => return :quote(reference, account)
    some(:show(some(subject))) => return :ask_about(subject)
    some(:show(none)) => return :ask_rulings
    none => {}
  }

  if read_remark(phrase) is some(remark) { return remark }

  // These come late, since a line that declines a recount may still flatter or ask, and so may one
  // whose demand was too unusual to hold her.
  if on_recount == :declines { return :decline_recount }
  if citation.demands_by_round(phrase) { return :ask_rulings }

  // One word is enough to suggest a topic, so that's her last guess.
  chatter.topic_of(phrase).map(topic => Intent.chat(topic))
    else :baffling(chatter.striking_word(phrase))
}

// Questions, courtesies and set phrases. The order matters here too.
fn read_remark(phrase: Phrase) -> Intent? {
  // An inquiry is about its subject, even if it has a set phrase in it.
  if questions.subject_of_inquiry(phrase) is some(subject) { return :ask_about(subject) }

  // Otherwise "good evening" would be praise, and "pet the cat" would ask about the cat.
  if chatter.set_phrase(phrase) is some(topic) { return :chat(topic) }

  // Otherwise "are you mad about the cat?" would ask about the cat.
  if questions.asks_after_her(phrase) { return :ask_mood }

  // A line that has both a courtesy and a thing to ask about goes by how it's worded. "Is that a
  // lovely cat?" asks, and "what a lovely cat" flatters.
  if phrase.is_question() {
    return questions.question_in(phrase) else manners.courtesy_in(phrase)
  }

  // Otherwise "I'm winning" would ask for the score, and "I win, idiot" would be an insult.
  if manners.is_boast(phrase) { return :boast }
  manners.courtesy_in(phrase) else questions.question_in(phrase)
}
