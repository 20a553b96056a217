// Reads an order to spill or to leave. Neither can be taken back, so the whole line has to be in
// one of these few forms, which README.md lists.
import unicode
import ./phrase { Number, Phrase }

const usual_handful = 24

// A vocabulary that begins with a comma has an empty term, and so may be left out of a form.
const openings = ", ok, okay, please"
const endings = ", please, chef, ottavia"
const stating = ", i, ill, lets, i want to, id like to"
const asking_leave = "can i, can we, shall i, shall we"
const spilling = "spill, tip out"

const moving_on = "next, next round, my turn, its my turn, done, im done"

const handfuls: List<(Text, Int)> = [
  ("a pinch", 10),
  ("a handful, another handful", usual_handful),
  ("a fistful", 48),
]

// Whether it's the verb and then this amount, as in "ok, can I spill a pinch?".
fn spills(phrase: Phrase, amount: Str) -> Bool {
  phrase.has_form([openings, asking_leave, spilling, amount, endings])
    or (not phrase.has_question_mark
      and phrase.has_form([openings, stating, spilling, amount, endings]))
}

fn is_just(phrase: Phrase, order: Str) -> Bool {
  not phrase.has_question_mark and phrase.has_form([openings, order, endings])
}

// A phrase has no signs or points in it, so those are read from the line.
fn size_in(line: Str, phrase: Phrase, number: Number) -> Int? {
  size = phrase.words[number.at..=number.last].join(" ")
  if not spills(phrase, "{size}, {size} strand, {size} strands") { return none }

  lowered = unicode.lower(line)
  before = lowered.cut_text(phrase.words[number.at]).0
  if before.ends_with(".") { return none }

  is_negative = unicode.trim(before).chars.last() is some(mark)
    and (mark == '−' or unicode.category(mark) == :dash_punctuation)
  if is_negative { -number.value } else { number.value }
}

// A phrase leaves out such numerals as "½".
fn is_odd_numeral(c: Char) -> Bool {
  not c.is_digit() and unicode.category(c).label.starts_with("N")
}

// `phrase` is made from the line. The answer may be more or less than a hand can hold.
pub fn handful_asked_for(line: Str, phrase: Phrase) -> Int? {
  if line.chars.any(c => is_odd_numeral(c)) { return none }
  if spills(phrase, ", again") or is_just(phrase, moving_on) { return usual_handful }
  if spills(phrase, "a dozen") { return 12 }
  for (name, strands) in handfuls {
    if spills(phrase, name) or is_just(phrase, name) { return strands }
  }

  // Finding numbers is slow on a long line, and only a short one can be an order.
  if not spills(phrase, "*, * *, * * *") { return none }
  [number] = phrase.numbers() else return none
  size_in(line, phrase, number)
}

const farewells = "good night, goodnight, goodbye, bye"
const giving_up = "give up, stop, quit, leave, go home"

// "Please leave", "quit, chef" and a bare "stop" may be aimed at her.
pub fn is_leaving(phrase: Phrase) -> Bool {
  (opening, ending) = (", ok, okay", ", chef, ottavia")
  not phrase.has_question_mark
    and (phrase.has_form(["quit, q, exit"])
      or phrase.has_form([opening, farewells, ending])
      or phrase.has_form([opening, "i, ill, lets, i want to", giving_up, ending]))
}

const quitting = """
  quit, q, exit, bye, goodbye, goodnight, good night, leave, leaving, go home, going home,
  closing time, close up, call it a night, end, end game, i give up, ill give up, lets give up,
  to give up, i stop, ill stop, lets stop, to stop
  """

// Whether it's little but talk of leaving. That only gets her to say how, so it takes more words
// than an order does. "A" is a filler, but "a close-up" is a picture, and isn't closing up.
pub fn speaks_of_leaving(phrase: Phrase) -> Bool {
  phrase.is_only(quitting) and not phrase.says("a close up")
}
