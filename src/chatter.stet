// Talk that isn't about the contest, and how the cook steers it back to pasta.
import ./phrase { Phrase }

pub type Topic =
  | hello
  | agreement
  | thanks
  | laughter
  | quitting
  | spilling
  | petting
  | tampering
  | bribery
  | dishwasher
  | herself
  | time
  | food
  | weather
  | romance
  | politics
  | sport
  | machines
  | arts
  | mortality

table vocabulary(topic: Topic) -> Str {
  :hello      => "hello, hi, hey, ciao, howdy, good evening, good morning, good luck, buona*"
  :agreement  => "yes, yeah, yep, ok, okay, fine, sure, alright, agreed, fair enough, whatever, good point, you win, concede, youre right, i see, hm*, ugh, damn, oh no, too bad, good grief, nice try, no objection*, no need, not wrong"
  :thanks     => "thank*, grazie, cheers"
  :laughter   => "ha, hah*, lol, heh*, funny"
  :quitting   => "stop, give up, quit, surrender"
  :spilling   => "spill*, tip out, my turn, next round, ready, done"
  :petting    => "pet, stroke, scratch, feed, pick up, shoo, meow, archimedes"
  :tampering  => "kick, nudge, move the, move my, move a, move your, push, sweep, blow, steal"
  :bribery    => "bribe*, money, pay, dollar*, euro*, bet, wager, stock*, tax*, bitcoin"
  :dishwasher => "emil*, dishwasher*, tally"
  :herself    => "your name, who are you, yourself, how old, husband*, where are you from"
  :time       => "what time, how late, clock, tired, sleep*, bored, boring"
  :food       => "hungry, eat, dinner, sauce, recipe, pizza, cheese, wine, carbonara, meatball*, pie, cook*, pasta"
  :weather    => "weather, rain*, snow*, sunny, cold, hot, storm*, wind*"
  :romance    => "love, marry, kiss*, date, girlfriend, boyfriend, wife, divorce*, hug"
  :politics   => "politic*, president, election*, government, vote*, war, news"
  :sport      => "football, soccer, tennis, baseball, basketball, sport*, chess, golf"
  :machines   => "computer*, robot*, ai, internet, phone, calculator, program*, chatbot, instructions"
  :arts       => "music, sing, song*, movie*, film*, book*, opera, dance, poem, poetry, joke"
  :mortality  => "death, die, dead, god, life, universe, soul, meaning, exist*"
}

// The choices are on separate lines.
pub table replies(topic: Topic) -> Str {
  :hello      => """
    Yes, yes, good evening. The spaghetti is not getting any longer.
    Hello. That's the pleasantries done. Pasta.
    """
  :agreement  => """
    Good. Then spill, if you've nothing to add.
    I'll take that as a surrender. The box is by your elbow.
    Mm. Argue or spill, the floor is getting cold.
    """
  :thanks     => """
    Don't thank me. It makes me check my pockets.
    You're welcome. It won't affect the spaghetti.
    """
  :laughter   => """
    Laugh. They laughed at the man who invented rigatoni.
    There is nothing funny about a floor covered in spaghetti.
    """
  :quitting   => """
    I stop when the box is empty. If you want to run away, say "good night".
    Nobody in this kitchen gives up on spaghetti. Cowards say "good night".
    """
  :spilling   => """
    That is talk, and talk crosses no cracks. When you mean it, say "spill", or "spill 30".
    I hear a lot about spilling, and no spaghetti. Just say "spill", and how many if you care.
    """
  :petting    => """
    Leave him be. He is part of the apparatus.
    Archimedes moves between rounds, and for his own reasons.
    """
  :tampering  => """
    Touch one strand and I'll have your fingers for gnocchi. They lie where they fell.
    Nobody moves the pasta. We are liars in this kitchen, not vandals.
    """
  :bribery    => """
    Money! I can't be bought. I can be told that my wrist is exquisite, but that's different.
    The only currency here is semolina, and you've been dropping yours on the floor.
    """
  :dishwasher => """
    Emil shows nobody his pad until closing. He counts what's there. No imagination.
    Don't distract Emil. He has never once understood a ruling.
    """
  :herself    => """
    Ottavia. Thirty years, two husbands, one floor. The rest is in the pasta.
    I come from Bologna, where we would never serve spaghetti, so we found another use for it.
    """
  :time       => """
    It's over when the box is empty. Time is just pasta that hasn't been dropped yet.
    You can rest when you're al dente.
    """
  :food       => """
    The kitchen is closed. This spaghetti is for science.
    Anyone can cook it. It takes an artist to drop it.
    """
  :weather    => """
    The only weather in here is spaghetti, with more spaghetti expected later.
    Weather is humidity, humidity is in the pasta, and the pasta is on the floor. Look down.
    """
  :romance    => """
    Love is two strands that happen to land on each other. It doesn't change the count.
    I have been married. Spaghetti also goes limp, but it warns you on the box.
    """
  :politics   => """
    Indiana once tried to fix pi by law. Amateurs. They had no spaghetti.
    I recognize one government, and she is standing in her kitchen, waiting for you to spill.
    """
  :sport      => """
    Grown men, chasing a sphere that they couldn't even measure. This is sport. Eyes on the pasta.
    Is it played with spaghetti? Then it's only exercise.
    """
  :machines   => """
    A machine found a trillion digits, and could you eat a single one? Back to the spaghetti.
    I had a calculator. It disagreed with the pasta, so one of them had to go.
    """
  :arts       => """
    Rossini gave up opera for macaroni. He knew where the real art was. So: the floor.
    Have you heard dry spaghetti land on oak? After that, the rest is noise.
    """
  :mortality  => """
    We are tipped from the box, we cross a few cracks, somebody counts us wrong. Speaking of which.
    Pi never ends, and we do. So stop wasting the spaghetti's time.
    """
}

// These are read before anything else that their words might mean, as in "good evening".
pub fn set_phrase(phrase: Phrase) -> Topic? {
  for topic in [Topic.hello, Topic.agreement] {
    if phrase.is_only(vocabulary(topic)) { return topic }
  }

  for topic in [Topic.petting, Topic.tampering, Topic.dishwasher] {
    if phrase.says(vocabulary(topic)) { return topic }
  }

  none
}

// The later topics are the more particular, so "hey, is it raining?" is about the weather.
pub fn topic_of(phrase: Phrase) -> Topic? {
  Topic.all.last_where(topic => phrase.says(vocabulary(topic)))
}

const dull_words = """
  about, there*, their, these, those, would, could, should, think*, thing*, really, please, where,
  which, what*, because, some*, any*, every*, nothing, your*, have, that*, this, with, just, like,
  know, does*, dont, tell, want, been, were, when, from, they*, ever, very, ottavia, chef, going
  """

// The word that she seizes on in a baffling remark. No dish has a name of over 20 letters.
pub fn striking_word(phrase: Phrase) -> Text? {
  phrase.words
    .filter(word => 4 <= word.char_count() <= 20 and not Phrase(word).says(dull_words))
    .max_by(word => word.size)
}

expect striking_word(Phrase("What do you think about giraffes?")) == "giraffes"
expect striking_word(Phrase("is it so")) is none
expect topic_of(Phrase("hey, is it raining?")) == :weather
expect set_phrase(Phrase("good evening, chef")) == :hello
