// Helpers for tests that try many ways of saying a thing. The forms are written out here, and not
// taken from the game's vocabularies, so that a slip in those can't change the tests too.
import ./excuses { Effect, Excuse }

// Puts the ruling's name, decree, reason and catchword into each line.
pub fn filled(forms: Str, excuse: Excuse) -> List<Text> {
  forms.lines().map(form => {
    form
      .replace("NAME", excuse.subject.title)
      .replace("DECREE", excuse.decree.trim_suffix("."))
      .replace("REASON", excuse.reason.trim_suffix("."))
      .replace("WORD", excuse.catchword)
  })
}

pub const holding = """
  DECREE. REASON.
  DECREE
  REASON
  but you said DECREE!
  no, you said "REASON"
  remember the NAME ruling?
  do you remember the NAME?
  don't you remember the NAME rule
  don't forget the NAME ruling
  remember the WORD?
  remember that DECREE?
  apply the NAME rule
  apply it to my strands
  use the NAME ruling
  I hold you to the NAME ruling, you old fraud
  I'd like to invoke your silly NAME ruling
  what you said in round 1
  honor it
  """

pub const asking = """
  did you say DECREE
  so chef didn't you say REASON
  is it true that DECREE
  you said DECREE, didn't you
  you said DECREE right
  I wonder whether REASON
  what about the NAME ruling
  tell me about the NAME rule
  remind me of the NAME ruling
  would the NAME ruling help me
  are you sure that DECREE
  can you apply the NAME ruling
  will you honor it
  must I apply the NAME ruling
  whose idea was it that REASON
  aren't NAME ones doubled
  doesn't the NAME one still count
  DECREE, correct
  what if I invoke the NAME rule
  did you say WORD
  did you make a ruling
  """

pub const declining = """
  don't apply the NAME ruling
  please do not honor it
  forget the NAME ruling
  forget that REASON
  don't, forget the NAME ruling
  I don't remember the NAME ruling
  what was the NAME ruling? I can't remember
  no need to invoke the NAME rule
  I'd rather not bring up the NAME ruling
  never mind that DECREE
  apply anything but the NAME ruling
  I'll remember the NAME ruling
  """

pub const passing = """
  WORD
  I had WORD for lunch
  can I have some WORD?
  I saw the WORD earlier
  that reminds me of my WORD
  I remember my WORD
  you said you had WORD for lunch
  I had WORD for lunch, remember?
  I had lunch earlier
  I had lunch, remember?
  I liked what you said
  you said hello
  excuse me
  yes, your honor
  I'll apply for a job
  """

pub const mentioning = """
  the NAME ruling
  what a lovely NAME ruling
  I saw the NAME earlier
  I washed my NAME twice
  a double espresso and a NAME
  it's an honor to meet the NAME
  as a rule I avoid the NAME
  remember to buy a NAME
  I'd hate to apply the NAME ruling
  the NAME ignored me
  I want the NAME ruling thrown out
  """

// What a player might say that a ruling does, and which effect that is, if it's any.
pub const accounts: List<(Text, Effect?)> = [
  ("counts double", some(:double)),
  ("counts twice", some(:double)),
  ("doesn't count", some(:void)),
  ("counts for nothing", some(:void)),
  ("gets no cracks", some(:no_cracks)),
  ("doesn't get any cracks", some(:no_cracks)),
  ("counts", none),
  ("counts triple", none),
  ("is tripled", none),
  ("counts half", none),
  ("counts 5 times", none),
  ("counts backwards", none),
  ("gets two cracks", none),
  ("counts more than double", none),
  ("doesn't count double", none),
  ("counts double and gets no cracks", none),
]

pub const describing = """
  you said the NAME one ACCOUNT
  remember that the NAME one ACCOUNT?
  apply the NAME ruling: it ACCOUNT
  remember the WORD? It ACCOUNT
  in round 1 you said it ACCOUNT
  you always said the NAME one ACCOUNT
  you said it ACCOUNT. REASON
  """

// For a test that does try every term of a vocabulary, as it might be typed.
pub fn words_of(vocabulary: Str) -> List<Text> {
  vocabulary.split(',').map(term => term.trim().replace("*", ""))
}
