// Draws one handful on the floorboards, in characters.
import ./floor { Leg, Point, board_width }
import ./spill { Noodle, Patch, Subject }

// A character is about twice as tall as it's wide.
const cell_width = 20
const cell_height = 40

// This leaves room for a strand whose middle is at the edge of the landing area.
const margin = 160
const columns = (floor.landing_width + 2 * margin) / cell_width
const rows = (floor.landing_depth + 2 * margin) / cell_height + 1

pub const legend = "C cat   ~ puddle   \" flour   # drain   U her clogs   : crack"

table ink(subject: Subject) -> u8 {
  :cat    => 'C'
  :puddle => '~'
  :flour  => '"'
  :drain  => '#'
  :clogs  => 'U'
  :bent or :broken or :lonely or :idle or :greedy => panic("only a thing on the floor has a patch")
}

fn stroke(leg: Leg) -> u8 {
  across = leg.to.x - leg.from.x
  along = leg.to.y - leg.from.y
  if 2 * along.abs() < across.abs() { return '-' }
  if 3 * across.abs() < along.abs() { return '|' }
  if (across > 0) == (along > 0) { '\\' } else { '/' }
}

// A crack runs down the middle of its column.
fn background(column: Int, row: Int, patches: [Patch]) -> u8 {
  point = Point { x: column * cell_width - margin, y: row * cell_height - margin }
  if patches.last_where(patch => patch.covers(point)) is some(patch) { return ink(patch.subject) }
  if point.x.floor_mod(board_width) == 0 { ':' } else { ' ' }
}

fn plot(edit grid: List<List<u8>>, leg: Leg) {
  across = leg.to.x - leg.from.x
  along = leg.to.y - leg.from.y
  steps = max(across.abs().ceil_div(cell_width), along.abs().ceil_div(cell_height))
  for step in 0..=steps {
    column = (leg.from.x + across * step / steps + margin + cell_width / 2) / cell_width
    row = (leg.from.y + along * step / steps + margin + cell_height / 2) / cell_height
    grid[row][column] = stroke(leg)
  }
}

pub fn draw(handful: [Noodle], patches: [Patch]) -> List<Text> {
  var grid =
    List.filled_by(rows, row => List.filled_by(columns, column => background(column, row, patches)))
  for noodle in handful {
    for leg in noodle.strand.legs() { plot(edit grid, leg) }
  }

  grid.map(row => copy row.utf8_lossy().trim_end())
}
