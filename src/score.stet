// Buffon's noodle: pi is about twice the length spilled, over board width times cracks crossed.
import ./floor { Strand, board_width }

// Estimates are kept in ten-thousandths, exactly as they're chalked up, so that what's shown is
// what's compared.
pub const pi = 31_416

pub table Side | title: Str {
  player       | "You"
  cook         | "Ottavia"
}

pub fn Side.other(self) -> Side {
  if self == :cook { :player } else { :cook }
}

pub data Count { length: Size = 0, crossings: Size = 0 }

pub fn Count.plus(self, other: Count) -> Count {
  Count { length: @length + other.length, crossings: @crossings + other.crossings }
}

// Counts the strands as they lie, with no rulings.
pub fn count(strands: [Strand]) -> Count {
  Count {
    length: strands.sum(strand => strand.length()),
    crossings: strands.sum(strand => strand.crossings()),
  }
}

pub fn Count.estimate(self) -> Size? {
  claim (result is none) == (@crossings == 0)

  // It's within half a ten-thousandth of 2 * length / (100 mm * crossings).
  claim if result is some(estimate) {
    2 * (estimate * 100 * @crossings - 10_000 * 2 * @length).abs() <= 100 * @crossings
  }

  if @crossings == 0 { return none }
  divisor = board_width * @crossings
  (20_000 * @length + divisor / 2) / divisor
}

// How far the estimate is from pi, in ten-thousandths.
pub fn Count.miss(self) -> Size? { @estimate().map(estimate => (estimate - pi).abs()) }

// Any estimate beats having none.
pub spec fn is_closer(a: Size?, b: Size?) -> Bool {
  match (a, b) {
    (some(x), some(y)) => (x - 31_416) * (x - 31_416) < (y - 31_416) * (y - 31_416)
    (some(_), none) => true
    (none, _) => false
  }
}

// Returns none for a tie.
pub fn closer(player: Count, cook: Count) -> Side? {
  claim (result is some(:player)) == is_closer(player.estimate(), cook.estimate())
  claim (result is some(:cook)) == is_closer(cook.estimate(), player.estimate())

  match (player.miss(), cook.miss()) {
    (some(yours), some(hers)) if yours < hers => :player
    (some(yours), some(hers)) if hers < yours => :cook
    (some(_), none) => :player
    (none, some(_)) => :cook
    else => none
  }
}

pub fn decimal(ten_thousandths: Size) -> Text {
  "{ten_thousandths / 10_000}.{(ten_thousandths % 10_000).zero_pad(4)}"
}

pub fn Count.figure(self) -> Text { @estimate().map(estimate => decimal(estimate)) else "none" }

// As in "pi = 3.1250, off by 0.0166".
pub fn Count.verdict(self) -> Text {
  (some(estimate), some(miss)) = (@estimate(), @miss()) else return "no cracks, so no pi at all"
  "pi = {decimal(estimate)}, off by {decimal(miss)}"
}

pub fn centimeters(millimeters: Size) -> Text { "{millimeters / 10}.{millimeters % 10} cm" }

expect Count { length: 5000, crossings: 32 }.verdict() == "pi = 3.1250, off by 0.0166"
expect Count { length: 250 }.verdict() == "no cracks, so no pi at all"
expect closer(Count { length: 9999, crossings: 1 }, Count { length: 250 }) == :player
expect closer(Count { length: 157, crossings: 1 }, Count { length: 314, crossings: 2 }) is none
expect centimeters(2505) == "250.5 cm"
