// One round's two handfuls as they landed, and all that can be said of each strand.
import random
import ./floor { Leg, Point, Strand }
import ./score { Side }

// The kinds of strand that can be asked about, or ruled on. `one` and `many` follow a number.
pub table Subject | title: Str | one: Str                | many: Str {
  bent            | "bent"     | "is bent"               | "are bent"
  broken          | "broken"   | "is broken short"       | "are broken short"
  lonely          | "loner"    | "touches no other"      | "touch no other"
  idle            | "idler"    | "crosses no crack"      | "cross no crack"
  greedy          | "show-off" | "crosses 3+ cracks"     | "cross 3+ cracks"
  cat             | "cat"      | "is touching the cat"   | "are touching the cat"
  puddle          | "puddle"   | "is in the puddle"      | "are in the puddle"
  flour           | "flour"    | "is in the flour"       | "are in the flour"
  drain           | "drain"    | "is over the drain"     | "are over the drain"
  clogs           | "clog"     | "is touching her clogs" | "are touching her clogs"
}

// Whether it's about where a strand lies, and not about the strand itself.
pub fn Subject.is_a_place(self) -> Bool { self is :cat | :puddle | :flour | :drain | :clogs }

// Something on the floor that a strand can touch. To a first approximation, the cat is round.
pub data Patch { subject: Subject, center: Point, radius: u8 }

// A strand, and every subject that covers it.
pub data Noodle { strand: Strand, subjects: List<Subject> }

pub data Spill { patches: List<Patch>, player: List<Noodle>, cook: List<Noodle> }

pub fn Spill.handful(self, side: Side) -> [Noodle] {
  match side {
    :player => @player
    :cook => @cook
  }
}

pub fn covered(noodles: [Noodle], subject: Subject) -> List<Noodle> {
  noodles.filter(noodle => noodle.subjects.has(subject))
}

pub spec fn is_as_they_lie(counted: score.Count, noodles: [Noodle]) -> Bool {
  counted.length == noodles.sum(noodle => noodle.strand.length())
    and counted.crossings == noodles.sum(noodle => noodle.strand.crossings())
}

// Counts the strands as they lie, with no rulings.
pub fn count(noodles: [Noodle]) -> score.Count {
  claim is_as_they_lie(result, noodles)

  score.count(noodles.map(noodle => noodle.strand))
}

// Positive if the point is on one side of the leg's line, and negative if it's on the other.
fn side_of(leg: Leg, point: Point) -> Int {
  (leg.to.x - leg.from.x) * (point.y - leg.from.y)
    - (leg.to.y - leg.from.y) * (point.x - leg.from.x)
}

fn overlaps(a: Int, b: Int, c: Int, d: Int) -> Bool {
  max(min(a, b), min(c, d)) <= min(max(a, b), max(c, d))
}

fn legs_touch(a: Leg, b: Leg) -> Bool {
  side_of(a, b.from) * side_of(a, b.to) <= 0
    and side_of(b, a.from) * side_of(b, a.to) <= 0
    and overlaps(a.from.x, a.to.x, b.from.x, b.to.x)
    and overlaps(a.from.y, a.to.y, b.from.y, b.to.y)
}

fn strands_touch(a: Strand, b: Strand) -> Bool {
  a.legs().any(first => b.legs().any(second => legs_touch(first, second)))
}

pub fn Patch.covers(self, point: Point) -> Bool {
  (point.x - @center.x).pow(2) + (point.y - @center.y).pow(2) <= Int(@radius).pow(2)
}

fn Patch.touches(self, leg: Leg) -> Bool {
  if @covers(leg.from) or @covers(leg.to) { return true }

  // Otherwise the point of the line that's nearest the center has to be between the ends.
  across = leg.to.x - leg.from.x
  along = leg.to.y - leg.from.y
  squared_length = across * across + along * along
  progress = (@center.x - leg.from.x) * across + (@center.y - leg.from.y) * along
  0 < progress < squared_length
    and side_of(leg, @center).pow(2) <= Int(@radius).pow(2) * squared_length
}

fn applies(subject: Subject, at: Size, handful: [Strand], patches: [Patch]) -> Bool {
  strand = handful[at]
  match subject {
    :bent => strand is :bent(_, _, _)
    :broken => strand.length() < 200
    :lonely => not handful[..at].any(other => strands_touch(strand, other))
      and not handful[at + 1..].any(other => strands_touch(strand, other))
    :idle => strand.crossings() == 0
    :greedy => strand.crossings() >= 3
    :cat | :puddle | :flour | :drain | :clogs => patches.any(patch => {
      patch.subject == subject and strand.legs().any(leg => patch.touches(leg))
    })
  }
}

pub fn survey(handful: [Strand], patches: [Patch]) -> List<Noodle> {
  // No strand is added, lost or moved.
  claim result.map(noodle => noodle.strand) == handful

  var noodles = List<Noodle>()
  for at, strand in handful {
    subjects = Subject.all.filter(subject => applies(subject, at, handful, patches))
    noodles.push(Noodle { strand, subjects })
  }

  noodles
}

const fixtures: List<Patch> = [
  Patch { subject: :puddle, center: Point { x: 170, y: 120 }, radius: 90 },
  Patch { subject: :flour, center: Point { x: 830, y: 110 }, radius: 100 },
  Patch { subject: :drain, center: Point { x: 230, y: 400 }, radius: 60 },
  Patch { subject: :clogs, center: Point { x: 790, y: 410 }, radius: 80 },
]

// She takes half as many strands as the player, out of vanity, and so is more often behind.
pub fn her_share(size: Size) -> Size { size.ceil_div(2) }

// The cat finds a new place for each round.
pub fn tip_out(edit rng: random.Rng, size: Size) -> Spill {
  cat = Patch {
    subject: :cat,
    center: Point { x: rng.between(380, 620), y: rng.between(120, 380) },
    radius: 125,
  }

  patches = fixtures + [cat]
  player = survey(floor.drop_handful(edit rng, size), patches)
  cook = survey(floor.drop_handful(edit rng, her_share(size)), patches)
  Spill { patches, player, cook }
}

// Each round has random numbers of its own, so nothing that's said changes how strands fall.
pub fn for_round(seed: Int, round: Int, size: Size) -> Spill {
  claim result.player.size == size and result.cook.size == (size + 1) / 2

  var rng = random.stream(seed, round)
  tip_out(edit rng, size)
}

// Each spill depends only on the seed, the round and the size of the handful.
pub spec fn fell_by_seed(seed: Int, spills: [Spill]) -> Bool {
  opaque
  every at, landed in spills { landed == for_round(seed, at + 1, landed.player.size) }
}

pub proof fn one_more_fell_by_seed(seed: Int, was: [Spill], now: [Spill]) {
  require now.size == was.size + 1 and every at, landed in was { now[at] == landed }
  claim if fell_by_seed(seed, was)
      and now[was.size] == for_round(seed, now.size, now[was.size].player.size) {
    fell_by_seed(seed, now)
  }
}
