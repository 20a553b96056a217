// The cook's moods, and what moves her from one to another.

// - `pause` is how long she takes to answer.
// - `aim` is how much likelier she is to pick a ruling that wins than one that only helps.
// - `tells` is the chance that she gives away an old ruling that would hurt her.
pub table Mood | pause: Duration | rulings_per_round: Int | aim: F64 | tells: F64 {
  smug         | 900ms           | 1                      | 2.0      | 0.8
  rattled      | 0ms             | 2                      | 1.0      | 1.0
  icy          | 2s              | 1                      | 20.0     | 0.0
  fond         | 500ms           | 1                      | 0.5      | 1.0
}

// Whether she holds her ruling back until the player reaches for the next handful.
pub fn Mood.bides_her_time(self) -> Bool { self == :icy }

// What's seen as the mood comes over her.
pub table onset(mood: Mood) -> Str {
  :smug    => "She folds her arms. The smugness is back."
  :rattled => "She wipes a clean spoon, very fast. She's rattled."
  :icy     => "She turns icy. Somewhere, a sauce splits."
  :fond    => "Much against her will, she's growing fond of you."
}

pub type Stir =
  | flattered
  | charmed  // The compliments have added up.
  | offended
  | apologized_to
  | won_round
  | lost_round
  | cornered  // She honored a ruling that hurt.
  | ate_words
  | vindicated
  | nagged
  | did_favor
  | caught_out
  | had_revenge  // She has been icy for a whole round, and won it.
  | saw_honored  // She held the player to a ruling, and it was honored.
  | saw_eaten

pub table after(mood: Mood, stir: Stir) -> Mood {
  _             | :offended                                => :icy
  _             | :saw_honored                             => :fond
  _             | :saw_eaten                               => :smug
  :smug         | :nagged                                  => :rattled
  _             | :nagged                                  => :icy
  _             | :did_favor or :had_revenge               => :smug
  :fond         | :caught_out                              => :fond
  _             | :caught_out                              => :rattled
  :icy          | :flattered or :charmed or :apologized_to => :smug
  _             | :charmed                                 => :fond
  :rattled      | :won_round or :vindicated                => :smug
  :fond         | :lost_round                              => :smug
  :rattled      | :lost_round                              => :icy
  _             | :lost_round                              => :rattled
  :icy or :fond | :cornered                                => :fond
  _             | :cornered                                => :rattled
  :icy          | :ate_words                               => :rattled
  _             | :ate_words                               => :icy
  _             | :flattered or :apologized_to or :won_round or :vindicated => mood
}

// However she's been treated, an apology thaws her.
claim every mood: Mood { after(mood, :apologized_to) != :icy }
