// Floors laid out by hand, for tests that need a particular score.
import ./excuses { Effect, Excuse }
import ./floor { Leg, Point, Strand }
import ./spill { Noodle, Spill, Subject }

// A 250 mm strand, well clear of the cracks at both ends.
fn noodle(crossings: Int, subjects: [Subject]) -> Noodle {
  tip = if crossings == 1 { Point { x: 170, y: 200 } } else { Point { x: 220, y: 150 } }
  Noodle { strand: Strand.straight(Leg { from: Point { x: 20, y: 0 }, to: tip }), subjects }
}

// Ten strands, which cross 10 to 20 cracks. 16 gives 3.1250, and the further from 16 the worse.
// The first `on_cat` of them touch the cat, and the last `bent` are bent. Those cross one crack
// each.
pub fn handful(cracks: Int, on_cat: Int = 0, bent: Int = 0) -> List<Noodle> {
  var noodles = List<Noodle>()
  for _ in 0..on_cat { noodles.push(noodle(1, [:cat])) }
  for _ in 10..cracks { noodles.push(noodle(2, [])) }
  while noodles.size + bent < 10 { noodles.push(noodle(1, [])) }
  for _ in 0..bent { noodles.push(noodle(1, [:bent])) }
  noodles
}

// She has 14 cracks to the player's 15, and two tips that stop 2 mm short.
pub fn two_near_misses() -> Spill {
  leg = Leg { from: Point { x: 48, y: 0 }, to: Point { x: 198, y: 200 } }
  near_miss = Noodle { strand: :straight(leg), subjects: [] }
  laid(handful(15), handful(14)[..8] + [near_miss, near_miss])
}

pub fn laid(take player: List<Noodle>, take cook: List<Noodle>) -> Spill {
  Spill { patches: [], player, cook }
}

// She's behind, until the cat counts double.
pub fn cat_saves_her() -> Spill { laid(handful(15), handful(13, on_cat: 3)) }

// She's ahead, until the cat counts double.
pub fn cat_wrecks_her() -> Spill { laid(handful(15), handful(16, on_cat: 4)) }

pub fn excuse(subject: Subject, effect: Effect) -> Excuse {
  excuses.repertoire.first_where(hers => hers.subject == subject and hers.effect == effect)
    else panic("no such excuse")
}
