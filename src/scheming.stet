// How the cook looks for a way out. She tries each ruling against the real floor before she speaks.
import random
import ./contest { Contest }
import ./excuses { Excuse }

pub type Move = invent(Excuse) | revive(at: Size)

// She has a weakness for the classics.
table appeal(excuse: Excuse) -> F64 {
  Excuse { subject: :cat, effect: :double, .. } => 12.0
  Excuse { subject: :bent, effect: :void, .. } => 8.0
  else                                         => 1.0
}

fn winning_inventions(record: Contest) -> List<Excuse> {
  excuses.repertoire.filter(excuse => {
    record.ruling_on(excuse.subject) is none and record.leader_with(excuse) == :cook
  })
}

// Returns a move that puts her ahead in this round, if there is one.
pub fn find_move(record: Contest, edit rng: random.Rng) -> Move? {
  inventions = winning_inventions(record)
  precedents = record.dormant().filter(at => record.leader_with(record.book[at].excuse) == :cook)

  // Early on she prefers to invent, which gives the player something to remember.
  if inventions.is_empty() or (record.book.size >= 4 and rng.chance(0.4)) {
    if rng.choice(precedents) is some(at) { return :revive(at) }
  }

  chosen = try rng.weighted(inventions.map(excuse => appeal(excuse)))
  :invent(inventions[chosen])
}
