// The cook's moods, and what moves her from one to another.

// `pause` is how long she takes to answer, and `onset` is what's seen as the mood comes over her.
pub table Mood | pause: Duration | onset: Str {
  smug         | 900ms           | "She folds her arms. The smugness is back."
  rattled      | 0ms             | "She wipes a clean spoon, very fast. She's rattled."
  icy          | 2s              | "She turns icy. Somewhere, a sauce splits."
  fond         | 500ms           | "Much against her will, she's growing fond of you."
}

pub type Stir =
  | flattered
  | charmed  // The compliments have added up.
  | offended
  | apologized_to
  | won_round
  | lost_round

pub table after(mood: Mood, stir: Stir) -> Mood {
  _        | :offended                                  => :icy
  :icy     | :flattered or :charmed or :apologized_to   => :smug
  _        | :charmed                                   => :fond
  :rattled | :won_round                                 => :smug
  :fond    | :lost_round                                => :smug
  _        | :lost_round                                => :rattled
  _        | :flattered or :apologized_to or :won_round => mood
}

// However she's been treated, an apology thaws her.
claim every mood: Mood { after(mood, :apologized_to) != :icy }
