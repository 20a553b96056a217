// The dishwasher's tally. It's made from the spills alone, and this module knows nothing of
// rulings.
import ./score { Count, Side }
import ./spill { Spill, is_as_they_lie }

pub data Entry { player: Count, cook: Count }

pub fn Entry.count(self, side: Side) -> Count {
  match side {
    :player => @player
    :cook => @cook
  }
}

pub fn Entry.winner(self) -> Side? { score.closer(@player, @cook) }

// Returns an entry for each round.
pub fn by_round(spills: [Spill]) -> List<Entry> {
  claim result.size == spills.size
  claim every at, landed in spills {
    is_as_they_lie(result[at].player, landed.player)
      and is_as_they_lie(result[at].cook, landed.cook)
  }

  spills.map(landed => Entry { player: spill.count(landed.player), cook: spill.count(landed.cook) })
}

pub fn all_night(entries: [Entry]) -> Entry {
  claim every side: Side {
    result.count(side).length == entries.sum(entry => entry.count(side).length)
      and result.count(side).crossings == entries.sum(entry => entry.count(side).crossings)
  }

  var total = Entry { player: Count {}, cook: Count {} }
  for entry in entries {
    total = Entry { player: total.player.plus(entry.player), cook: total.cook.plus(entry.cook) }
  }

  total
}
