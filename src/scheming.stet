// How the cook looks for a way out. She tries each ruling against the real floor before she speaks.
import random
import ./contest { Contest, Ruling }
import ./excuses { Excuse }
import ./mood { Mood }
import ./score { Count, Side }

pub type Move = invent(Excuse) | revive(at: Size)

// She has a weakness for the classics.
table appeal(excuse: Excuse) -> F64 {
  Excuse { subject: :cat, effect: :double, .. } => 12.0
  Excuse { subject: :bent, effect: :void, .. } => 8.0
  else                                         => 1.0
}

// How much closer to pi she is than the player. Having no estimate is worse than any estimate.
fn margin(player: Count, cook: Count) -> Int {
  no_estimate = 1_000_000_000
  (player.miss() else no_estimate) - (cook.miss() else no_estimate)
}

fn helps(record: Contest, excuse: Excuse) -> Bool {
  round = record.round()
  margin(record.count_with(excuse, :player), record.count_with(excuse, :cook))
    > margin(record.chalked(round, :player), record.chalked(round, :cook))
}

// Returns a move that helps her in this round, if there's one that she hasn't `tried`. An old
// ruling of hers is only worth reviving if it wins.
pub fn find_move(record: Contest, mood: Mood, tried: [Size], edit rng: random.Rng) -> Move? {
  claim if result is some(:invent(excuse)) {
    excuse.author == :cook and record.book.all(ruling => ruling.excuse.subject != excuse.subject)
  }

  claim if result is some(:revive(at)) {
    record.book[at].is_hers()
      and not tried.has(at)
      and record.leader_with(record.book[at].excuse) == :cook
  }

  inventions = excuses.repertoire.filter(excuse => {
    record.ruling_on(excuse.subject) is none and helps(record, excuse)
  })

  precedents = record.dormant().filter(at => {
    ruling = record.book[at]
    ruling.is_hers() and not tried.has(at) and record.leader_with(ruling.excuse) == :cook
  })

  // Early on she prefers to invent, which gives the player something to remember.
  if inventions.is_empty() or (record.rulings_by(:cook) >= 4 and rng.chance(0.4)) {
    if rng.choice(precedents) is some(at) { return :revive(at) }
  }

  chosen = try rng.weighted(inventions.map(excuse => {
    appeal(excuse) * if record.leader_with(excuse) == :cook { mood.aim } else { 1.0 }
  }))

  :invent(inventions[chosen])
}

spec fn haunts_player(record: Contest, ruling: Ruling) -> Bool {
  ruling.excuse.author == :player
    and ruling.is_dormant_in(record.round())
    and not contest.is_no_better_for(:cook, record.leader(), record.leader_with(ruling.excuse))
}

// Returns the place of the player's oldest ruling that would improve her result in this round.
pub fn find_hold(record: Contest) -> Size? {
  claim if result is some(at) {
    at < record.book.size and haunts_player(record, record.book[at])
  }

  claim every at, ruling in record.book {
    if haunts_player(record, ruling) { result is some(oldest) and oldest <= at }
  }

  record.dormant().first_where(at => {
    not record.book[at].is_hers() and record.would_improve(record.book[at].excuse, :cook)
  })
}

// Whether applying this ruling would make this round's result worse for her.
pub fn would_wreck(record: Contest, at: Size) -> Bool {
  record.would_improve(record.book[at].excuse, :player)
}

// The two ways out for whoever is held to a ruling of their own. Both leads are hers, even if the
// ruling is the player's. The rounds at stake are those that eating the words would turn.
pub data Dilemma { lead_if_honored: Int, lead_if_eaten: Int, rounds_at_stake: List<Int> }

pub fn weigh(record: Contest, at: Size) -> Dilemma {
  var honored = copy record, eaten = copy record
  honored.honor(at)
  eaten.eat(at)

  var rounds_at_stake = List<Int>()
  for round in 1..=record.round() {
    if eaten.winner(round) != record.winner(round) { rounds_at_stake.push(round) }
  }

  Dilemma { lead_if_honored: honored.lead(), lead_if_eaten: eaten.lead(), rounds_at_stake }
}

pub type Choice = honor | eat

// Pride and affection honor. Rattled, she blurts out either. Only icy does she count the cost.
pub fn choose(mood: Mood, dilemma: Dilemma, edit rng: random.Rng) -> Choice {
  is_honored = match mood {
    :smug | :fond => true
    :icy => dilemma.lead_if_honored > dilemma.lead_if_eaten
    :rattled => rng.chance(0.5)
  }

  if is_honored { :honor } else { :eat }
}

// Whether she lifts a ruling on objection. It's free if she would still be ahead without it.
pub table gives_way(mood: Mood, is_free: Bool, has_given_way: Bool) -> Bool {
  :icy              | _     | _     => false
  :smug             | true  | _     => true
  :smug             | false | _     => false
  :rattled or :fond | _     | false => true
  :rattled or :fond | _     | true  => false
}
