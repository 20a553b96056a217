// Works out which round a demand speaks of. A wording that isn't known in full has to come out as
// unclear, since a demand that speaks of no round gets whichever ruling came up last.
import ./citation { Reference }
import ./phrase { Phrase }

const round_numbers = "one two three four five six seven eight nine"

// A round with its number, for senses to pass over. These are looser than the ones that she
// follows, so that a demand for "round 0" or "round 12" is still a demand, though its round is
// unclear.
pub const numbered_rounds: Text =
  "0 1 2 3 4 5 6 7 8 9 {round_numbers}".words().map(number => "round {number}*").join(",")

const ordinals = """
  second, third, fourth, fifth, sixth, seventh, eighth, ninth, 1st, 2nd, 3rd, 4th, 5th, 6th, 7th,
  8th, 9th, previous, earlier
  """
const like_a_round = "spill, turn, throw, toss, handful"

// The longest term wins, so each of these overrides a clear one that it overlaps.
const unclear_rounds = """
  round*, round before *, to last round, second last round, third last round, from this round,
  of this round, said this round, said in this round, made this round, made in this round,
  ruled this round, ruled in this round, last time, first time, in spill, from spill, in turn,
  on turn, from turn, before this round
  """

fn glossary() -> List<(Text, Reference)> {
  var entries: List<(Text, Reference)> = [
    ("this round, current round", :vague),
    ("first round", :round(1)),
    ("last round, a round ago, one round ago, 1 round ago", :last_round),
    ("round before, round before this, round before this round", :last_round),
  ]

  for at, word in round_numbers.words().list() {
    for number in ["{at + 1}", "{at + 1}s", "{word}", "{word}s"] {
      entries.push(("round {number}", :round(at + 1)))
      entries.push(("this round {number}", :unclear))
      entries.push(("in {number}, number {number}, r{number}, {number} back", :unclear))
      if at > 0 { entries.push(("{number} round", :unclear)) }
    }
  }

  entries.push((unclear_rounds, :unclear))
  for ordinal in ordinals.split(',') { entries.push(("{ordinal} round", :unclear)) }
  for noun in like_a_round.split(',') {
    for which in "first, last, {ordinals}".split(',') { entries.push(("{which} {noun}", :unclear)) }
    entries.push(("{noun}* ago, {noun}* back, {noun}* earlier", :unclear))
  }

  entries
}

const ways_to_date: List<(Text, Reference)> = glossary()

// Returns none if the phrase speaks of no round but this one. Two different ones are unclear.
pub fn round_in(phrase: Phrase) -> Reference? {
  mentions = phrase.clauses(ways_to_date, Reference.vague)
    .flat_map(clause => clause)
    .filter(mention => mention != :vague)
  first = try mentions.first()
  if mentions.all(mention => mention == first) { first } else { :unclear }
}

// "Your first ruling" isn't followed.
const other_times = """
  first rul*, first excuse, first one, first thing, last rul*, last excuse, last one, last thing,
  the start, the beginning, before that, before this, before it, ago
  """

// How a demand that names no subject points to a ruling.
pub fn reference_in(phrase: Phrase) -> Reference {
  if round_in(phrase) is some(round) { return round }

  in_order = "first, last, {ordinals}".split(',').map(which => "the {which}, your {which}")
  if phrase.says(in_order.join(",")) or phrase.says(other_times) { :unclear } else { :vague }
}
