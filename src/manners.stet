// Reads praise, abuse, apologies and boasts.
import ./intent { Intent }
import ./phrase { Phrase }

const praising = """
  brillian*, genius, beautiful*, lovely, gorgeous, wonderful*, amazing*, magnificent*, superb*,
  splendid, marvel*, fantastic, excellent, incredible, impress*, elegan*, graceful*, talent*,
  gifted, clever*, smart*, wise, wisdom, delicious, divine, perfect*, master*, maestr*, legend*,
  artist*, best, finest, great*, good, nice*, awesome, stunning, exquisite, admire, adore, brava,
  bravo, skill*, inspir*, queen, goddess, handsome, charming, radiant, sublime, flatter*,
  compliment*, praise, well done, well played, like you*, love you*, cute, tasty, heavenly
  """

const insulting = """
  stupid, idiot*, dumb, fool*, moron*, ugly, terrible, awful, horrible, worst, lousy, bad, hate,
  suck*, stink*, shut up, fraud, hack, hag, witch, loser, overcook*, soggy, mushy, bland, amateur,
  disgusting, pathetic, useless, crazy, insane, ketchup, canned, microwave*, pineapple, insult,
  fuck*, shit*, bitch*, screw you, go to hell, clumsy, incompetent, rude, petty
  """

const apologizing = "sorry, apolog*, forgive, pardon me, my bad"

const oneself = """
  i am, im, i was, am i, arent i, i did, i played, i threw, mine, mines, my throw*, my spill*,
  my toss*, my handful*, my strand*, my noodle*, my spaghetti, my wrist*, my aim, my technique
  """

const linking = """
  is, was, are, were, isnt, not, a, an, the, so, such, very, really, truly, simply, just, quite,
  pretty, rather, too, much, far, most, more, still, clearly, obviously, absolutely, definitely
  """

// These are about her, even after "I am".
const tributes = """
  impressed, inspired, flatter*, compliment*, marveling, marvelling, admire, adore, like you*,
  love you*
  """

fn is_said_of_player(phrase: Phrase, at: Size) -> Bool {
  // As in "how clever I am" and "what a great thrower I was".
  is_exclaimed = phrase.words[0] is "what" | "how"
    and phrase.words[at + 1..] is ["i", "am" | "was"] | [_, "i", "am" | "was"]
  is_exclaimed or phrase.is_led_by(at, oneself, linking)
}

// Returns the place of the first praise that's meant for her. Once the player has praised
// themselves, all the praise that follows is theirs too, until a "you".
fn praise_for_her(phrase: Phrase) -> Size? {
  praises = Set.of(phrase.places(praising))
  for_her = Set.of(phrase.places(tributes))
  var is_about_player = false
  for at, word in phrase.words {
    if word is "you" | "your" | "youre" | "yours" { is_about_player = false }
    if not praises.has(at) { continue }
    if for_her.has(at) { return at }

    is_about_player = is_about_player or is_said_of_player(phrase, at)
    if not is_about_player { return at }
  }

  none
}

// "Not bad" is praise and "not very good" isn't, but "I've never seen such skill" is.
pub fn courtesy_in(phrase: Phrase) -> Intent? {
  if phrase.find(apologizing) is some(at) {
    return if phrase.is_negated_at(at) { :insult } else { :apologize }
  }

  if phrase.find(insulting) is some(at) {
    if not phrase.is_negated_at(at) { return :insult }
    return if is_said_of_player(phrase, at) { :boast } else { :flatter("not {phrase.words[at]}") }
  }

  first = try phrase.find(praising)
  if phrase.is_negated_at(first) { return :insult }

  at = praise_for_her(phrase) else return :boast
  if phrase.is_negated_at(at) { :insult } else { :flatter(phrase.words[at]) }
}

const boasting = """
  i win, i won, im winning, im closer, im ahead, im better, i am winning, i am closer, i am better,
  im the best, mine is closer, mine is better, mines closer, beat that, beat you, you lose,
  youre losing, gotcha, take that, in your face
  """

pub fn is_boast(phrase: Phrase) -> Bool { phrase.says(boasting) }
