// The part that each word of a line can play in talk of a ruling.
import ./dating
import ./denials
import ./excuses { Effect, Excuse }
import ./phrase { Phrase }
import ./recounts
import ./spill { Subject }

pub type Sense =
  | subject(Subject)
  | her_words(Subject, Effect)  // This is the whole decree or the whole reason of a ruling.
  | catchword(Subject)
  | effect(Effect)
  | falsehood  // This is part of no ruling that she has made.
  | counting
  | ruling
  | attribution
  | demand
  | wish  // This only demands something that's called a ruling.
  | query
  | auxiliary  // This only asks if it opens its clause.
  | refusal
  | negation
  | interjection
  | plain
  | unknown

pub type Clause = List<Sense>

// These are whole words, since "stub*" would have "stubborn" name the broken ones. A possessive
// has lost its apostrophe, and so is mostly spelled as the plural is.
pub table names(subject: Subject) -> Str {
  :bent   => "bent, bend, bends, bendy, bending, crooked, curved, curly, kink, kinks, kinked, kinky"
  :broken => """
    broken, broke, short, shorter, snapped, fragment, fragments, fragmented, stub, stubs, stubby
    """
  :lonely => "loner, loners, lone, lonely, alone, solitary, isolated, stray, strays"
  :idle   => "idler, idlers, idle, lazy, cross nothing, crosses nothing, crossing nothing"
  :greedy => "show off, show offs, showoff, showoffs, greedy, three cracks, 3 cracks, triples"
  :cat    => "cat, cats, kitty, kittys, kitties, kitten, kittens, feline, felines"
  :puddle => "puddle, puddles, wet, water, waters"
  :flour  => "flour, flours, floury, floured"
  :drain  => "drain, drains"
  :clogs  => "clog, clogs, shoe, shoes, foot, foots, feet"
}

// The subject that a question or an objection names first. Only here is a bare "triple" a name for
// show-offs. In a quote or a new ruling it would be what the ruling does, as in "counts triple".
pub fn subject_in(phrase: Phrase) -> Subject? {
  named = Subject.all.filter_map(subject => {
    place = if subject == :greedy {
      phrase.find("{names(subject)}, triple")
    } else {
      phrase.find(names(subject))
    }

    place.map(at => (at, subject))
  })

  named.min_by(pair => pair.0).map(pair => pair.1)
}

pub table wordings(effect: Effect) -> Str {
  :double    => "double*, doubling, twice, two times, 2 times, times two, 2x, x2"
  :void      => """
    dont count, doesnt count, didnt count, not count*, do not count, does not count, did not count,
    wont count, never count*, arent counted, isnt counted, count* for nothing, worth nothing,
    are left out, are thrown out, are ruled out, are excluded, are ignored
    """
  :no_cracks => """
    no crack, no cracks, zero cracks, without cracks, dont get cracks, dont get any cracks,
    doesnt get cracks, doesnt get any cracks, cracks dont count, cracks do not count
    """
}

// "Void" and the like are here because they may be said of the ruling, and not of the strands.
const other_effects = """
  triple, tripled, tripling, it triples, he triples, treble*, thrice, quadruple*, half, halve*,
  quarter, single, times, 3x, x3, extra, bonus, plus, minus, more than, less than, almost, nearly,
  void, worthless, left out, thrown out, exclude*, ignored, disqualif*
  """

pub const attributions = """
  you said, you say, youd said, youve said, you just said, you also said, you had said,
  you once said, you always said, you have said, you did say, you yourself said, no you said,
  she said, you ruled, you told, you claimed, you declared, according to you
  """
pub const demands = """
  remember, recall, remind you, reminding you, honor, honour, invoke, invoking, cite, citing, quote,
  quoting, apply, it applies, applying, enforce, bring up, bring it up, bringing up, hold you,
  hold her, holding you, what you said, what you ruled, what she said, eat your words, dont forget,
  do not forget, never forget, dont you remember, if you remember, if you recall
  """
const wishes = """
  use, using, want, need, demand, insist, follow, obey, stick to, stand by, bring back, stands,
  applies
  """

const queries = """
  what, whats, which, how, hows, why, when, where, wheres, who, whos, whose, tell me, remind me,
  show me, explain*, describe, ask, asking, question, wonder*, curious, to know, look at,
  think about
  """

const auxiliaries = """
  do, does, did, am, is, are, was, were, has, have, had, can, could, will, would, shall, should,
  may, must
  """

const interjections = """
  and, but, so, because, ok, okay, alright, well, please, now, then, just, chef, ottavia, oh, ah,
  aha, ha, hey, hm*, um, yes, wait, look, listen, sorry, actually, anyway, also, i mean, excuse me,
  hold on, hang on, come on, your honor, your honour, not fair, no fair, dont deny, cant deny,
  dont lie
  """
const plain_words = """
  i, id, ill, im, me, we, us, you, your, yours, yourself, she, her, hers, he, hes, him, his, it,
  its, they, theyre, them, their, the, a, an, what a, what an, this, that, thats, these, those,
  there, here, one, ones, all, any, anything, every, everything, something, thing, strand*, noodle*,
  spaghetti, pasta, piece*, handful, floor, touch*, lying, lie, lies, land*, in, on, at, by, to, of,
  for, from, with, over, near, about, as, get, gets, got, be, made, says, said, own, old, first,
  last, time, earlier, before, ago, back, again, already, still, too, even, surely, clearly, really,
  think, believe, let, lets, like to, happen to, going, applied, mine, my side, my strand*,
  my handful, round
  """

// In these, "count" and "double" say nothing of what a ruling does. The other words for a recount
// need no such exception, and are unknown here.
const recount_talk: Text =
  "{recounts.counting_again}, {recounts.double_checking}, the count, count them, count it"

// The longest term wins, so "dont count" is no negation and "dont forget" is no refusal.
const common_senses: List<(Text, Sense)> = [
  (other_effects, :falsehood),
  ("triple rule, triple rules, triple ruling*", :subject(:greedy)),
  ("triple cross, triple crosses, triple crosser*, triple crossing*", :subject(:greedy)),
  ("my clogs", :subject(:clogs)),
  ("count, counts, counted, worth, crack, cracks", :counting),
  ("ruling, rule, ruled, excuse, decree, precedent, your word*, own words", :ruling),
  (attributions, :attribution),
  (demands, :demand),
  (wishes, :wish),
  (queries, :query),
  (auxiliaries, :auxiliary),
  (denials.setting_ruling_aside, :refusal),
  (denials.of_ruling, :negation),
  (interjections, :interjection),
  (plain_words, :plain),
  (recount_talk, :plain),
  (dating.numbered_rounds, :plain),
]

// The ways to say one of her sentences back to her, as a vocabulary.
fn echoes(sentence: Str) -> Text {
  contracted = sentence.replace(" is ", "s ").replace(" are ", "re ").replace(" have ", "ve ")
  turned = sentence.replace("I ", "you ").replace(" my ", " your ").replace("'ve ", " have ")
  [Phrase(sentence), Phrase(contracted), Phrase(turned)].map(echo => echo.words.join(" ")).join(",")
}

// `said` has the rulings that have been made so far. The player's reasons may have any words at
// all, so they're left out, and change no word's sense.
pub fn clauses(phrase: Phrase, said: [Excuse]) -> List<Clause> {
  var glossary = List<(Text, Sense)>()
  for excuse in said {
    her_words = Sense.her_words(excuse.subject, excuse.effect)
    glossary.push((echoes(excuse.decree), her_words))
    if excuse.author == :cook { glossary.push((echoes(excuse.reason), her_words)) }
  }

  // The reasons that she has given are listed above, and so win over these.
  for excuse in excuses.repertoire { glossary.push((echoes(excuse.reason), :falsehood)) }
  for effect in Effect.all { glossary.push((wordings(effect), :effect(effect))) }
  glossary.extend(common_senses)
  for subject in Subject.all { glossary.push((names(subject), :subject(subject))) }

  // A catchword may bring more of its reason along, as in "remember maritime law".
  for excuse in said.filter(excuse => excuse.author == :cook and phrase.says(excuse.catchword)) {
    glossary.push((Phrase(excuse.reason).words.join(","), :catchword(excuse.subject)))
  }

  phrase.clauses(glossary, Sense.unknown)
}

pub fn Sense.named(self) -> Subject? {
  match self {
    :subject(subject) | :her_words(subject, _) => subject
    else => none
  }
}

pub fn Sense.pointed_to(self) -> Subject? {
  if self is :catchword(subject) { subject } else { @named() }
}
