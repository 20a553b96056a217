// Reads a line that's typed while she's holding the player to a ruling.
import ./intent { Intent }
import ./phrase { Phrase }

const reports = "score, rulings, strands, list, look, help"
const report_extras = "at, mine, my, hers, her, yours, your, handful, floor, show, whats, what is"

// Whether it asks, by name, for one of the reports that work while she waits.
pub fn names_a_report(phrase: Phrase) -> Bool { phrase.is_only(reports, report_extras) }

pub fn answer_in(phrase: Phrase) -> Intent? {
  if phrase.has_question_mark { return none }

  match phrase.words.join(" ") {
    "i honor it" | "honor it" | "i honour it" | "honour it" | "it stands" => :honor_own
    "i eat my words" | "i take it back" => :eat_own
    else => none
  }
}

pub fn understand(line: Str) -> Intent {
  claim result is :honor_own | :eat_own or result.is_only_talk()

  phrase = Phrase(line)
  if answer_in(phrase) is some(answer) { return answer }

  // A report has to be asked for by name, or "should I honor it?" would only list the rulings.
  meant = intent.understand(line)
  is_report = meant is :ask_score | :ask_rulings | :ask_strands | :ask_list(_) | :look(_) | :help
  if meant is :leave or (is_report and names_a_report(phrase)) { meant } else { :stall }
}
