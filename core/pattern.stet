// The patterns that dots follow. A block's depends on no weight outside it, so an edit elsewhere
// can't change it.
//
// Each level has a lattice with one point in each block, and every other point of it, both ways,
// makes the lattice of the level above. So dots keep apart even where they come from two levels.
import ./geometry { Cell, Ground, Point, Side, max_halvings }
import ./sequences { halves_dither, in_half, quarters_dither, r2_point }
import ./span { Patch }
import ./weights { Quad, Weight }
import ./worth { Aims }

// Where cells are wider than they're high, a plain lattice would make upright lines. So each of its
// rows is shifted from the last by the golden section of a block, which stays even however far it's
// stretched. Where they're higher than they're wide, each column is.
pub type Pattern {
  // A cell's width on the ground, over its height.
  stretch: F64,
  // The two shortest steps from a point of the lattice to others, in blocks.
  steps: (Point, Point),
}

const golden_section = 0.3819660112501051

// Returns the pattern for a map of this size that covers the ground.
pub fn Pattern.new(ground: Ground, width: Side, height: Side) -> Pattern {
  (columns, rows) = (F64(width) / F64(ground.width), F64(height) / F64(ground.height))
  steps = if rows == columns {
    (Point { x: 1.0, y: 0.0 }, Point { x: 0.0, y: 1.0 })
  } else if rows > columns {
    shortest_steps(rows / columns)
  } else {
    (first, second) = shortest_steps(columns / rows)
    (first.transposed(), second.transposed())
  }

  Pattern { stretch: rows / columns, steps }
}

// For wide cells, each step to try is the sum of the last two, so it's a Fibonacci number of rows.
fn shortest_steps(stretch: F64) -> (Point, Point) {
  var first = Point { x: 1.0, y: 0.0 }, second = Point { x: golden_section - 1.0, y: 1.0 }
  for _ in 0..max_halvings {
    next = Point { x: first.x + second.x, y: first.y + second.y }
    if product(next, next, stretch) >= product(first, first, stretch) { break }
    (first, second) = (second, next)
  }

  // A cell's dots keep furthest apart with the steps in this order, and at an acute angle.
  is_acute = product(first, second, stretch) > 0.0
  (if is_acute { second } else { Point { x: -second.x, y: -second.y } }, first)
}

// The dot product of two steps, on the ground.
fn product(a: Point, b: Point, stretch: F64) -> F64 { a.x * b.x * stretch * stretch + a.y * b.y }

// Returns the point that a block aims its only dot at, as a fraction of the way across it.
pub fn Pattern.aim_of(self, level: Int, block: Cell, quad: Quad) -> Point {
  proved require quad.sum() <= Int.max_value()

  claim Patch.full().has(result)

  @point_in(level, block, lean_of(quad), middle_above(block), @part_way(0.0, 0.0))
}

// Returns how a block shares its spare dots among its quarters. The one that has its lattice point
// comes first, and then the one that has the middle of a gap in the lattice.
pub fn Pattern.aims_of(self, level: Int, block: Cell, quad: Quad) -> Aims {
  proved require quad.sum() <= Int.max_value()

  claim result.are_fractions()

  (lean, middle) = (lean_of(quad), Point { x: F64(block.column) + 0.5, y: F64(block.row) + 0.5 })
  point = @point_in(level, block, lean, middle, @part_way(0.0, 0.0))
  gap = @point_in(level, block, lean, middle, @part_way(0.5, 0.5))

  // Each half gets a dot before either gets two, so those quarters have to be in different halves.
  // A street is divided along its length first.
  is_by_rows = lean.x != 0 or (lean.y == 0 and (point.x >= 0.5) == (gap.x >= 0.5))
  (first, next) = if is_by_rows { (point.transposed(), gap.transposed()) } else { (point, gap) }
  (in_first, in_second) = if first.x < 0.5 { (first, next) } else { (next, first) }

  // The rest of the point settles where a quarter puts its dot. If it also settled whether the
  // quarter gets one, some of the quarter's cells would be favored.
  (across, down) = (halves_dither.at(level, block), quarters_dither.at(level, block))
  Aims {
    is_by_rows,
    halves: in_half(first.x >= 0.5, across),
    first: in_half(in_first.y >= 0.5, down),
    second: in_half(in_second.y >= 0.5, down),
  }
}

// Returns where a cell's dot goes, as a fraction of the way across it. It doesn't depend on the
// cell's count, so a cell can gain or lose a dot without moving the others.
pub fn Pattern.spot(self, cell: Cell, index: Size) -> Point {
  claim result.is_in_square()

  spot = r2_point(index)

  // A stretched cell would stretch the sequence, so there it's laid along the lattice's steps.
  if @stretch == 1.0 { return spot }
  @point_near(0, cell, middle_above(cell), @part_way(spot.x - 0.5, spot.y - 0.5))
}

// A block goes by the middle of the one above it, so its point is the very one that it was chosen
// for.
fn middle_above(block: Cell) -> Point { Point { x: F64(block.column | 1), y: F64(block.row | 1) } }

// Returns the offset that's some part of each of the lattice's steps.
fn Pattern.part_way(self, first: F64, second: F64) -> Point {
  (a, b) = @steps
  Point { x: first * a.x + second * b.x, y: first * a.y + second * b.y }
}

// On each axis, this is -1 or 1 if four fifths of a block's weight is in its first or second half.
data Lean { x: Int, y: Int }

fn lean_of(quad: Quad) -> Lean {
  proved require quad.sum() <= Int.max_value()

  Lean { x: lean_between(quad.columns()), y: lean_between(quad.transposed().columns()) }
}

fn lean_between(halves: (Weight, Weight)) -> Int {
  if halves.1 <= halves.0 / 4 { -1 } else { Int(halves.0 <= halves.1 / 4) }
}

// Returns a block's lattice point, as a fraction of the way across it.
//
// A street on the line between two blocks has weight against that edge of both, so their dots would
// be abreast. Both then go by the lattice at that edge, and move a third of a block along it, in
// opposite ways. A third of a block is two thirds of a quarter, which comes to a third the other
// way, so the levels take turns.
fn Pattern.point_in(
  self,
  level: Int,
  block: Cell,
  lean: Lean,
  middle: Point,
  offset: Point,
) -> Point {
  claim Patch.full().has(result)

  place = Point {
    x: if lean.x == 0 { middle.x } else { F64(block.column) + F64(Int(lean.x > 0)) },
    y: if lean.y == 0 { middle.y } else { F64(block.row) + F64(Int(lean.y > 0)) },
  }

  point = @point_near(level, block, place, offset)

  // The quarters of a block of level 1 are cells, which are far enough apart already.
  third = if level == 1 { 0.0 } else if level % 2 == 0 { 1.0 / 3.0 } else { -1.0 / 3.0 }

  // Rows or columns that the pattern shifts aren't abreast to begin with.
  Point {
    x: if @stretch > 1.0 { point.x } else { wrapped(point.x + third * F64(lean.y)) },
    y: if @stretch < 1.0 { point.y } else { wrapped(point.y - third * F64(lean.x)) },
  }
}

// The lattice is turned and shrunk a little, so its points drift evenly over the blocks, and no
// part of a block is favored. A faster drift would crowd more dots, and a slower one would be less
// fair to a small map. These rates, in blocks per block, were found by measuring.
const turn_rate = Point { x: 0.0865, y: 0.0851 }
const shrink_rate = Point { x: 0.0176, y: 0.0205 }

// Returns how far across a block its lattice point is, if the lattice is moved by an offset. The
// drift is that of a place nearby. Both are measured in blocks.
fn Pattern.point_near(self, level: Int, block: Cell, place: Point, offset: Point) -> Point {
  claim Patch.full().has(result)

  // A turn moves a point less far along a cell's long side, as a fraction of that side.
  turn_x = (turn_rate.x * place.y + bend(level, place.y)) / max(@stretch, 1.0)
  turn_y = (turn_rate.y * place.x + bend(level, place.x)) * min(@stretch, 1.0)
  (x, y) =
    (offset.x - shrink_rate.x * place.x + turn_x, offset.y - shrink_rate.y * place.y - turn_y)

  // The lattice has drifted, so the shift goes by its own row or column, and not the block's.
  Point {
    x: wrapped(if @stretch > 1.0 { x + golden_section * (F64(block.row) - y.floor()) } else { x }),
    y: wrapped(
      if @stretch < 1.0 { y + golden_section * (F64(block.column) - x.floor()) } else { y }
    ),
  }
}

// A straight lattice wouldn't drift at all along a road of just the right slope. So it's bent by a
// slow wave, which is the same number of cells long at every level.
const bend_length = 1500.0
const bend_size = 0.015  // The wave's height is a quarter of this times its length.

fn bend(level: Int, blocks: F64) -> F64 {
  length = bend_length / F64(1).ldexp(level)
  phase = 2.0 * wrapped(blocks / length) - 1.0
  bend_size * length * phase * (1.0 - phase.abs())
}

// Drops a number's whole part. Just below 0, what's left rounds to 1, and that wraps too.
fn wrapped(value: F64) -> F64 {
  claim 0.0 <= result < 1.0

  rest = value - value.floor()
  if 0.0 <= rest < 1.0 { rest } else { 0.0 }
}
