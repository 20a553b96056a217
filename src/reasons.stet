// The reason that the player gives for a ruling: how it goes on record, and which lines repeat it.
// It's free text, and its meaning has no say in what the ruling does.
import unicode
import ./citation
import ./excuses { Excuse }
import ./intent
import ./objections
import ./phrase { Phrase }

pub const max_characters = 60

fn is_in_word(c: Char) -> Bool { unicode.is_letter(c) or c.is_digit() }

fn is_pause(c: Char) -> Bool { c is ',' | '.' | ';' | ':' | '!' | '-' | '—' | '…' }

// Returns what comes before the word "because", and what was typed after it, if the line has it.
pub fn cut(line: Str) -> (Str, Str?) {
  var word_start = 0
  for (at, c) in unicode.char_indices("{line} ") {
    if is_in_word(c) { continue }
    if line[word_start..at].equals_no_case_ascii("because") {
      typed = unicode.split_prefix_where(line[at..], mark => is_pause(mark)).1
      return (line[..word_start], unicode.trim(typed))
    }

    word_start = at + c.utf8_size()
  }

  (line, none)
}

// A sentence that opens with a number has no capital, or "3rd" would become "3Rd".
fn capitalized(text: Str) -> Text {
  (opening, rest) = unicode.split_prefix_where(text, c => not is_in_word(c))
  first = rest.chars.first() else return text
  "{opening}{unicode.title_char(first)}{rest[first.utf8_size()..]}"
}

// The reason as it goes on record. Returns none if it's too short or too long, if it's a question,
// or if it couldn't be printed back as it is.
pub fn sentence(typed: Str) -> Text? {
  if typed.char_count() > max_characters or typed.has('?') { return none }

  words = unicode.words(typed)
  if words.count(word => word.chars.any(c => is_in_word(c))) < 2 { return none }

  text = capitalized(words.join(" "))
  if text.chars.any(c => c.is_unsafe_to_print()) { return none }
  if text.ends_with(".") or text.ends_with("!") { text } else { "{text}." }
}

// Punctuation may stand for a space or for nothing: "well-fed" is "well fed" and "wellfed". Going
// through capitals makes "ß" the same as "SS".
fn spellings(text: Str) -> (List<Text>, List<Text>) {
  upper = unicode.upper(text)
  closed_up = unicode.words(upper).map(word => Phrase(word).words.join(""))
  (Phrase(upper).words, closed_up.filter(word => not word.is_empty()))
}

// Whether the line is the whole reason and nothing more, apart from capitals and punctuation.
pub fn repeats(line: Str, reason: Str) -> Bool {
  if reason.is_empty() { return false }

  typed = spellings(line)
  recorded = spellings(reason)
  typed.0 == recorded.0 or typed.1 == recorded.1
}

// Whether a line that's the reason for the player's `own` ruling has to be read like any other. It
// does if it misquotes, asks about or declines that ruling, or if it quotes another by its subject
// or its words.
pub fn is_outranked(line: Str, own: Excuse, said: [Excuse]) -> Bool {
  statement = line.replace("?", ".")
  meant = intent.understand(objections.after_opening(statement) else statement, said)
  :quote(:subject(subject), account) =
    meant else return citation.only_asks_or_declines(Phrase(statement), own.subject, said)

  if subject == own.subject { return account != :unsaid and account != :does(own.effect) }

  // A garbled quote may still have her own words in it.
  said.any(other => {
    other.subject == subject and (account is :unsaid | :garbled or account == :does(other.effect))
  })
}
