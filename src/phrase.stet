// A typed line, reduced to lower-case words so that it can be searched.
import unicode
import ./denials

pub type Phrase {
  pub readonly words: List<Text>,
  pub readonly has_question_mark: Bool,
  pauses: Set<Int> = Set(),  // These are the places of the words that follow punctuation.
}

// Apostrophes are dropped, so "don't" and "dont" are one word. Other punctuation ends a word.
pub fn Phrase.new(line: Str) -> Phrase {
  var spaced = ""
  for c in unicode.lower(line).chars {
    if unicode.is_letter(c) or c.is_digit() {
      spaced.push_char(c)
    } else if c is ',' | '.' | ';' | ':' | '!' | '?' | '—' {
      spaced.push(',')
    } else if c is not '\'' | '’' {
      spaced.push(' ')
    }
  }

  var words = List<Text>(), pauses = Set<Int>()
  for stretch in spaced.split(',') {
    pauses.add(words.size)
    for word in stretch.words() { words.push(word) }
  }

  Phrase { words, has_question_mark: line.has('?'), pauses }
}

// A vocabulary is a list of terms with commas between them. A term may have several words, and a
// word that ends in * stands for any word that begins that way.
fn terms(vocabulary: Str) -> List<List<Str>> {
  vocabulary.split(',').map(term => term.words().list())
}

fn fits(word: Str, pattern: Str) -> Bool {
  if pattern.strip_suffix("*") is some(stem) { word.starts_with(stem) } else { word == pattern }
}

fn Phrase.has_at(self, at: Size, term: [Str]) -> Bool {
  at + term.size <= @words.size and every i in 0..term.size { fits(@words[at + i], term[i]) }
}

fn Phrase.find_from(self, start: Size, wanted: [List<Str>]) -> Size? {
  for at in start..@words.size {
    if wanted.any(term => @has_at(at, term)) { return at }
  }

  none
}

// Returns where the earliest of the vocabulary's terms begins.
pub fn Phrase.find(self, vocabulary: Str) -> Size? { @find_from(0, terms(vocabulary)) }

// Returns every place where one of the vocabulary's terms begins.
pub fn Phrase.places(self, vocabulary: Str) -> List<Size> {
  wanted = terms(vocabulary)
  var places = List<Size>(), start: Size = 0
  while @find_from(start, wanted) is some(at) {
    places.push(at)
    start = at + 1
  }

  places
}

pub fn Phrase.says(self, vocabulary: Str) -> Bool { @find(vocabulary) is not none }

// Whether the whole phrase is one term from each of the vocabularies, in turn.
pub fn Phrase.has_form(self, vocabularies: [Str]) -> Bool {
  var ends: List<Size> = [0]
  for vocabulary in vocabularies {
    ends = ends.flat_map(at => {
      terms(vocabulary).filter(term => @has_at(at, term)).map(term => at + term.size)
    })
  }

  ends.has(@words.size)
}

// "Don't, forget it" doesn't say "dont forget". But a term that's a whole sentence may have a
// comma.
fn Phrase.has_unbroken_at(self, at: Size, term: [Str]) -> Bool {
  @has_at(at, term) and (term.size > 4 or every i in 1..term.size { not @pauses.has(at + i) })
}

// Splits the phrase at its pauses and conjunctions, and gives the meanings of each clause's terms.
// The glossary has vocabularies and what they mean. The longest term wins, and then the first.
pub fn Phrase.clauses<T: Copy>(self, glossary: [(Text, T)], unknown: T) -> List<List<T>> {
  vocabularies = glossary.map(entry => terms(entry.0))
  var clauses = List<List<T>>(), at = 0
  while at < @words.size {
    var meaning = copy unknown, size = 0
    for entry, vocabulary in vocabularies {
      for term in vocabulary {
        if term.size > size and @has_unbroken_at(at, term) {
          meaning = glossary[entry].1
          size = term.size
        }
      }
    }

    if @pauses.has(at) or @words[at] is "and" | "but" | "so" | "because" { clauses.push([]) }
    clauses[clauses.size - 1].push(meaning)
    at += max(size, 1)
  }

  clauses
}

const fillers = """
  ok, okay, alright, well, so, please, now, then, just, chef, ottavia, i, ill, im, lets, let, me,
  a, an, the, and, to, will, want, fine, oh, but, hey
  """

// Whether the phrase has one of these terms, and nothing else but fillers and the `extras`.
pub fn Phrase.is_only(self, vocabulary: Str, extras: Str = fillers) -> Bool {
  allowed = terms(vocabulary) + terms(extras) + terms(fillers)
  var covered = 0
  for at, word in @words {
    for term in allowed {
      if @has_at(at, term) { covered = max(covered, at + term.size) }
    }

    if covered <= at and not is_number(word) { return false }
  }

  @says(vocabulary)
}

fn is_number(word: Str) -> Bool { word.bytes.all(byte => byte.is_digit()) }

const below_twenty = """
  zero, one, two, three, four, five, six, seven, eight, nine, ten, eleven, twelve, thirteen,
  fourteen, fifteen, sixteen, seventeen, eighteen, nineteen
  """
const tens = "twenty, thirty, forty, fifty, sixty, seventy, eighty, ninety"

// Digits that are too long for an Int are the largest Int.
fn value_of(word: Str) -> Int? {
  if is_number(word) { return word.to_int() else Int.max_value() }
  if terms(tens).find_where(term => term[0] == word) is some(at) { return 20 + 10 * at }
  terms(below_twenty).find_where(term => term[0] == word)
}

// `at` is the place of its first word, and `last` is the place of its last.
pub data Number { value: Int, at: Size, last: Size }

// The numbers in the phrase, whether they're in digits or in words.
pub fn Phrase.numbers(self) -> List<Number> {
  var numbers = List<Number>()
  for at, word in @words {
    value = value_of(word) else continue
    if 1 <= value <= 9 and @follows(at, tens) {
      edit number = numbers[numbers.size - 1]
      number.value += value
      number.last = at
    } else {
      numbers.push(Number { value, at, last: at })
    }
  }

  numbers
}

// Whether the word before this one is in the vocabulary, with no pause between them.
pub fn Phrase.follows(self, at: Size, vocabulary: Str) -> Bool {
  at > 0 and not @pauses.has(at) and terms(vocabulary).any(term => @has_at(at - 1, term))
}

// Whether one of the vocabulary's terms comes before this word, with no pause and only words from
// `links` between them.
pub fn Phrase.is_led_by(self, at: Size, vocabulary: Str, links: Str) -> Bool {
  wanted = terms(vocabulary)
  for end in reverse 1..=at {
    if @pauses.has(end) { break }
    if wanted.any(term => term.size <= end and @has_unbroken_at(end - term.size, term)) {
      return true
    }

    if not @follows(end, links) { break }
  }

  false
}

// Whether one of the vocabulary's terms comes just after this word.
pub fn Phrase.precedes(self, at: Size, vocabulary: Str) -> Bool {
  terms(vocabulary).any(term => @has_at(at + 1, term))
}

pub fn Phrase.is_question(self) -> Bool {
  is_exclamation = @find("what a, what an") == 0
  @has_question_mark
    or (not is_exclamation
      and @find("what*, which, how*, why, where*, who, whos, whose, tell me") == 0)
}

pub fn Phrase.is_negated(self) -> Bool { @says(denials.of_next_words) or @says("no, never") }

// These have a negation, but deny nothing that follows.
const exclamations = """
  arent you, isnt that, isnt it, isnt she, cant believe, cant help, why not, why dont
  """

// Whether a negation comes in the three words before this one, and since the last pause.
pub fn Phrase.is_negated_at(self, at: Size) -> Bool {
  var start = at
  while start > max(at - 3, 0) and not @pauses.has(start) { start -= 1 }

  before = Phrase { words: @words[start..at], has_question_mark: false }
  (before.says(denials.of_next_words) and not before.says(exclamations)) or @follows(at, "no")
}

// Whether it has one of the vocabulary's terms somewhere that isn't negated.
pub fn Phrase.affirms(self, vocabulary: Str) -> Bool {
  @places(vocabulary).any(at => not @is_negated_at(at))
}

expect Phrase("  Don’t  TOUCH the cat's-tail!").words == ["dont", "touch", "the", "cats", "tail"]
expect Phrase("you are cheating").says("liar, cheat*")
expect Phrase("no, no way").places("no, way") == [0, 1, 2]
expect not Phrase("scatter them").says("cat")
expect Phrase("ok, I give up").is_only("quit, give up")
expect not Phrase("quit cheating").is_only("quit, give up")
expect not Phrase("ok").is_only("quit")
expect Phrase(each("I give up", "ok, give up")).has_form([", ok", ", i", "give, give up"])
expect not Phrase(each("I ok give", "I give up now", "")).has_form([", ok", ", i", "give, give up"])

expect Phrase("12, twenty-one or twenty, one").numbers().map(number => number.value)
  == [12, 21, 20, 1]

test "a phrase splits into clauses, and the longest term that has no pause in it wins" {
  glossary: List<(Text, Int)> = [("dont, forget", 1), ("dont forget", 2), ("cat*, forget", 3)]
  expect Phrase("Don't forget the cats!").clauses(glossary, 0) == [[2, 0, 3]]
  expect Phrase("...don't, forget it and go").clauses(glossary, 0) == [[1], [1, 0], [0, 0]]
  expect Phrase("?!").clauses(glossary, 0) == []
}
