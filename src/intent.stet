// Works out what the player means by a line.
import ./phrase { Phrase }

pub type Intent =
  | silence
  | help
  | leave
  | spill(strands: Int)
  | ask_score
  | ask_rulings
  | flatter(praise: Text)
  | insult
  | apologize
  | baffling

pub const usual_handful = 20

const leaving = """
  quit, q, exit, bye, goodbye, goodnight, good night, leave, leaving, go home, going home, give up,
  closing time, close up, call it a night
  """
const helping = "help, h, commands, instructions, how do i play, what can i say, what do i do"

const spilling = """
  spill, tip, drop, throw, toss, pour, dump, scatter, next, again, another, go, continue, move on,
  my turn, your turn, handful, pinch, fistful, start, begin, play, ready, done
  """
const spilling_extras = """
  out, some, more, of, them, my, mine, spaghetti, pasta, noodle*, strand*, round, one, on, floor,
  big, large, huge, small, little, tiny, few, lot, can, shall, we, onto, ahead
  """

// Spilling ends the argument for good, so a remark that only mentions a spill isn't taken for one.
fn handful_asked_for(phrase: Phrase) -> Int? {
  is_order = phrase.find("spill, i spill, ill spill, tip out, i tip, next round") == 0
    and not phrase.is_question()
    and not phrase.is_negated()
  if not is_order and not phrase.is_only(spilling, spilling_extras) { return none }

  if phrase.number() is some(strands) and not phrase.says("round") { return strands }
  if phrase.says("pinch, small, little, tiny, few") { return 8 }
  if phrase.says("fistful, big, large, huge, lot") { return 40 }
  usual_handful
}

const praising = """
  brillian*, genius, beautiful*, lovely, gorgeous, wonderful*, amazing*, magnificent*, superb*,
  splendid, marvel*, fantastic, excellent, incredible, impress*, elegan*, graceful*, talent*,
  gifted, clever*, smart*, wise, wisdom, delicious, divine, perfect*, master*, maestr*, legend*,
  artist*, best, finest, great*, good, nice*, awesome, stunning, exquisite, admire, adore, brava,
  bravo, skill*, inspir*, queen, goddess, handsome, charming, radiant, sublime, flatter*,
  compliment*, praise, well done, well played, like you*, love you*, cute, tasty, heavenly
  """
const insulting = """
  stupid, idiot*, dumb, fool*, moron*, ugly, terrible, awful, horrible, worst, lousy, bad, hate,
  suck*, stink*, shut up, fraud, hack, hag, witch, loser, overcook*, soggy, mushy, bland, amateur,
  disgusting, pathetic, useless, crazy, insane, ketchup, canned, microwave*, pineapple, insult,
  fuck*, shit*, bitch*, screw you, go to hell, clumsy, incompetent, rude, petty
  """
const apologizing = "sorry, apolog*, forgive, pardon me, my bad, i take it back"

// "Not bad" is praise and "not very good" isn't, but "I've never seen such skill" is.
fn read_courtesy(phrase: Phrase) -> Intent? {
  if phrase.find(apologizing) is some(at) {
    return if phrase.is_negated_at(at) { :insult } else { :apologize }
  }

  if phrase.find(insulting) is some(at) {
    return if phrase.is_negated_at(at) { :flatter("not {phrase.words[at]}") } else { :insult }
  }

  at = try phrase.find(praising)
  if phrase.is_negated_at(at) { :insult } else { :flatter(phrase.words[at]) }
}

pub fn understand(line: Str) -> Intent {
  phrase = Phrase(line)
  if phrase.words.is_empty() {
    return if line.has('?') { :help } else { :silence }
  }

  if phrase.is_only(leaving) { return :leave }
  if phrase.is_only(helping) { return :help }
  if handful_asked_for(phrase) is some(strands) { return :spill(strands) }
  if phrase.says("rulings, excuses, precedents, history, rulebook") { return :ask_rulings }
  if phrase.says("score*, winning, ahead, losing, chalkboard, standings, closer") {
    return :ask_score
  }

  read_courtesy(phrase) else :baffling
}
