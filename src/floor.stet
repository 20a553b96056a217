// The kitchen floor, and where spaghetti lands on it. Distances are in millimeters.
import math { tau }
import random

pub const board_width = 100

// The middle of each strand lands in this area. Its width is a whole number of boards, or the
// estimate would be biased. The boards carry on beyond it.
pub const landing_width = 10 * board_width
pub const landing_depth = 500

pub const whole_strand = 250
const shortest_piece = 60

pub type Coordinate = Int where -10_000 <= it <= 10_000

// x runs across the boards, and y along them.
pub data Point { x: Coordinate, y: Coordinate }

// A straight stretch of spaghetti.
pub data Leg { from: Point, to: Point }

pub type Strand = straight(Leg) | bent(Point, Point, Point)

// Board n begins at x = n * board_width. A crack runs between two millimeters, so no point is on
// one.
fn Point.board(self) -> Int { @x.floor_div(board_width) }

pub fn Leg.length(self) -> Size {
  // It's within half a millimeter of the distance between the ends.
  spec squared = (@to.x - @from.x) * (@to.x - @from.x) + (@to.y - @from.y) * (@to.y - @from.y)
  claim 4 * squared < (2 * result + 1) * (2 * result + 1)
  claim result == 0 or (2 * result - 1) * (2 * result - 1) <= 4 * squared

  across = @to.x - @from.x
  along = @to.y - @from.y

  // This rounds to the nearest millimeter.
  ((4 * (across * across + along * along)).isqrt() + 1) / 2
}

// Walks across a millimeter at a time. There's a crack just before every hundredth.
spec fn cracks_walked(left: Int, right: Int) -> Int {
  claim if left <= right { result == right.floor_div(100) - left.floor_div(100) }
  decreases max(right - left, 0)

  if right <= left { return 0 }
  cracks_walked(left, right - 1) + if right % 100 == 0 { 1 } else { 0 }
}

pub fn Leg.crossings(self) -> Size {
  claim result == cracks_walked(min(@from.x, @to.x), max(@from.x, @to.x))

  (@to.board() - @from.board()).abs()
}

pub fn Strand.legs(self) -> List<Leg> {
  match self {
    :straight(leg) => [leg]
    :bent(head, elbow, tail) => [Leg { from: head, to: elbow }, Leg { from: elbow, to: tail }]
  }
}

pub fn Strand.length(self) -> Size { @legs().sum(leg => leg.length()) }

// A bent strand that crosses a crack and comes back has crossed it twice.
pub fn Strand.crossings(self) -> Size { @legs().sum(leg => leg.crossings()) }

const hair = 5

// Whether the leg's far end would reach another board if it went a hair further across.
fn Leg.stops_just_short(self) -> Bool {
  (@to.x + hair * (@to.x - @from.x).sign()).floor_div(board_width) != @to.board()
}

pub fn Strand.nearly_crosses(self) -> Bool {
  tips = match self {
    :straight(leg) => [leg, Leg { from: leg.to, to: leg.from }]
    :bent(head, elbow, tail) => [Leg { from: elbow, to: head }, Leg { from: elbow, to: tail }]
  }

  tips.any(tip => tip.stops_just_short())
}

fn Point.moved(self, heading: F64, distance: Int) -> Point {
  Point {
    x: @x + nearest_millimeter(F64(distance) * heading.cos()),
    y: @y + nearest_millimeter(F64(distance) * heading.sin()),
  }
}

fn nearest_millimeter(distance: F64) -> Int {
  distance.round().to_int() else panic("a distance on the floor is finite")
}

fn drop_strand(edit rng: random.Rng) -> Strand {
  length = if rng.chance(0.25) { rng.between(shortest_piece, 190) } else { whole_strand }
  middle = Point { x: rng.below(landing_width), y: rng.below(landing_depth) }
  heading = rng.float() * tau
  head = middle.moved(heading, length / 2)
  if rng.chance(0.7) {
    return :straight(Leg { from: head, to: middle.moved(heading, -(length / 2)) })
  }

  elbow_angle = F64(rng.between(60, 140)).to_radians()
  :bent(head, middle, middle.moved(heading + elbow_angle, length / 2))
}

pub fn drop_handful(edit rng: random.Rng, size: Size) -> List<Strand> {
  var strands = List<Strand>()
  for _ in 0..size { strands.push(drop_strand(edit rng)) }
  strands
}
