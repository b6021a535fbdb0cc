// The lattice that dots are aimed at.
//
// Each level has a lattice with one point in each block, and every other point of it, both ways,
// makes the lattice of the level above. So dots keep apart even where they come from two levels.
import ./geometry { Cell, Ground, Point, Side, max_halvings }

// A cell's shape on the ground. One that isn't square has its width over its height.
//
// On wide cells, a plain lattice would make upright lines. So each of its rows is shifted from the
// last by the golden section of a block, which stays even however far it's stretched. On tall
// cells, each column is.
pub type CellShape = square | wide(F64) | tall(F64)

const golden_section = 0.3819660112501051

pub type Lattice {
  pub readonly shape: CellShape,
  // The two shortest steps from a point of the lattice to others, in blocks.
  steps: (Point, Point),
}

// Returns the lattice for a map of this size that covers the ground.
pub fn Lattice.new(ground: Ground, width: Side, height: Side) -> Lattice {
  (columns, rows) = (F64(width) / F64(ground.width), F64(height) / F64(ground.height))
  if rows == columns {
    Lattice { shape: :square, steps: (Point { x: 1.0, y: 0.0 }, Point { x: 0.0, y: 1.0 }) }
  } else if rows > columns {
    Lattice { shape: :wide(rows / columns), steps: shortest_steps(rows / columns) }
  } else {
    (first, second) = shortest_steps(columns / rows)
    Lattice { shape: :tall(rows / columns), steps: (first.transposed(), second.transposed()) }
  }
}

// For wide cells, each step to try is the sum of the last two, so it's a Fibonacci number of rows.
fn shortest_steps(stretch: F64) -> (Point, Point) {
  var first = Point { x: 1.0, y: 0.0 }, second = Point { x: golden_section - 1.0, y: 1.0 }
  for _ in 0..max_halvings {
    next = Point { x: first.x + second.x, y: first.y + second.y }
    if product(next, next, stretch) >= product(first, first, stretch) { break }
    (first, second) = (second, next)
  }

  // A cell's dots keep furthest apart with the steps in this order, and at an acute angle.
  is_acute = product(first, second, stretch) > 0.0
  (if is_acute { second } else { Point { x: -second.x, y: -second.y } }, first)
}

// The dot product of two steps, on the ground.
fn product(a: Point, b: Point, stretch: F64) -> F64 { a.x * b.x * stretch * stretch + a.y * b.y }

pub const no_offset = Point { x: 0.0, y: 0.0 }

// Returns the offset that's some part of each of the lattice's steps.
pub fn Lattice.offset_by(self, first: F64, second: F64) -> Point {
  (a, b) = @steps
  Point { x: first * a.x + second * b.x, y: first * a.y + second * b.y }
}

// Returns the offset from a point of the lattice to the middle of a gap in it.
pub fn Lattice.offset_to_gap(self) -> Point { @offset_by(0.5, 0.5) }

// The lattice is turned and shrunk a little, so its points drift evenly over the blocks, and no
// part of a block is favored. A faster drift would crowd more dots, and a slower one would be less
// fair to a small map. These rates, in blocks per block, were found by measuring.
const turn_rate = Point { x: 0.0865, y: 0.0851 }
const shrink_rate = Point { x: 0.0176, y: 0.0205 }

// Returns how far across a block its lattice point is, if the lattice is moved by an offset. The
// drift is that of a place nearby. Both are measured in blocks.
pub fn Lattice.point_in(self, level: Int, block: Cell, place: Point, offset: Point) -> Point {
  claim 0.0 <= result.x < 1.0 and 0.0 <= result.y < 1.0

  (x, y) = (offset.x - shrink_rate.x * place.x, offset.y - shrink_rate.y * place.y)
  turn_x = turn_rate.x * place.y + bend(level, place.y)
  turn_y = turn_rate.y * place.x + bend(level, place.x)

  // A turn moves a point less far along a cell's long side, as a fraction of that side.
  (across, down) = match @shape {
    :square => (x + turn_x, y - turn_y)
    :wide(stretch) => (x + turn_x / stretch + shift(block.row, y - turn_y), y - turn_y)
    :tall(stretch) => (x + turn_x, y - turn_y * stretch + shift(block.column, x + turn_x))
  }

  Point { x: wrapped(across), y: wrapped(down) }
}

// Returns how far a row or a column is shifted. The lattice has drifted, so this goes by its own
// row or column, and not the block's.
fn shift(index: Int, drift: F64) -> F64 { golden_section * (F64(index) - drift.floor()) }

// A straight lattice wouldn't drift at all along a road of just the right slope. So it's bent by a
// slow wave, which is the same number of cells long at every level.
const wave_length_in_cells = 1500.0
const wave_strength = 0.015

fn bend(level: Int, blocks: F64) -> F64 {
  length = wave_length_in_cells / F64(1).ldexp(level)
  phase = 2.0 * wrapped(blocks / length) - 1.0
  wave_strength * length * phase * (1.0 - phase.abs())
}

// Drops a number's whole part. Just below 0, what's left rounds to 1, and that wraps too.
pub fn wrapped(value: F64) -> F64 {
  claim 0.0 <= result < 1.0

  rest = value - value.floor()
  if 0.0 <= rest < 1.0 { rest } else { 0.0 }
}
