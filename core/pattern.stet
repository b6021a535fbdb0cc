// The patterns that dots follow. A block's depends on no weight outside it, so an edit elsewhere
// can't change it.
//
// Each level has a lattice with one point in each block, and every other point of it, both ways,
// makes the lattice of the level above. So dots keep apart even where they come from two levels.
import ./geometry { Cell, Point }
import ./span { Patch }
import ./weights { Quad, Weight }
import ./worth { Aims }

// Returns the point that a block aims its only dot at, as a fraction of the way across it.
pub fn aim_of(level: Int, block: Cell, quad: Quad) -> Point {
  proved require quad.sum() <= Int.max_value()

  claim Patch.full().has(result)

  // This goes by the middle of the block above, so it's the very point that aims_of chose it for.
  middle = Point { x: F64(block.column | 1), y: F64(block.row | 1) }
  point_in(level, block, lean_of(quad), middle)
}

// Returns how a block shares its spare dots among its quarters. The one that has its lattice point
// comes first, and then the one that's diagonal to that.
pub fn aims_of(level: Int, block: Cell, quad: Quad) -> Aims {
  proved require quad.sum() <= Int.max_value()

  claim result.are_fractions()

  (lean, middle) = (lean_of(quad), Point { x: F64(block.column) + 0.5, y: F64(block.row) + 0.5 })
  point = point_in(level, block, lean, middle)

  // An upright street is divided along its length first, as one that runs across is.
  is_by_rows = lean.x != 0
  first = if is_by_rows { point.transposed() } else { point }
  (half, quarter) = (first.x >= 0.5, first.y >= 0.5)

  // The rest of the point settles where a quarter puts its dot. If it also settled whether the
  // quarter gets one, some of the quarter's cells would be favored.
  (across, down) = dither(level, block)
  Aims {
    is_by_rows,
    halves: in_half(half, across),
    first: in_half(quarter != half, down),
    second: in_half(quarter == half, down),
  }
}

// Returns where a cell's dot goes, as a fraction of the way across it. This is the R2 sequence,
// begun at the middle. Any number of its first points are evenly spread, and stay so when they're
// repeated in the cells around, so a cell can gain or lose a dot without moving the others.
pub fn spot(index: Size) -> Point {
  claim result.is_in_square()

  Point {
    x: fraction(one_half +% u64(index) *% 0xc13f_a9a9_02a6_328f),
    y: fraction(one_half +% u64(index) *% 0x91e1_0da5_c79e_7b1c),
  }
}

// On each axis, this is -1 or 1 if four fifths of a block's weight is in its first or second half.
data Lean { x: Int, y: Int }

fn lean_of(quad: Quad) -> Lean {
  proved require quad.sum() <= Int.max_value()

  Lean { x: lean_between(quad.columns()), y: lean_between(quad.transposed().columns()) }
}

fn lean_between(halves: (Weight, Weight)) -> Int {
  if halves.1 <= halves.0 / 4 { -1 } else { Int(halves.0 <= halves.1 / 4) }
}

// Returns a block's lattice point, as a fraction of the way across it.
//
// A street on the line between two blocks has weight against that edge of both, so their dots would
// be abreast. Both then go by the lattice at that edge, and move a third of a block along it, in
// opposite ways. A third of a block is two thirds of a quarter, which comes to a third the other
// way, so the levels take turns.
fn point_in(level: Int, block: Cell, lean: Lean, middle: Point) -> Point {
  claim Patch.full().has(result)

  point = point_near(level, Point {
    x: if lean.x == 0 { middle.x } else { F64(block.column) + F64(Int(lean.x > 0)) },
    y: if lean.y == 0 { middle.y } else { F64(block.row) + F64(Int(lean.y > 0)) },
  })

  // The quarters of a block of level 1 are cells, which are far enough apart already.
  third = if level == 1 { 0.0 } else if level % 2 == 0 { 1.0 / 3.0 } else { -1.0 / 3.0 }
  Point { x: wrapped(point.x + third * F64(lean.y)), y: wrapped(point.y - third * F64(lean.x)) }
}

// Returns how far across a block its lattice point is, near a place that's measured in blocks.
//
// The lattice is turned and shrunk a little, so its points drift evenly over the blocks, and no
// part of a block is favored. A faster drift would crowd more dots, and a slower one would be less
// fair to a small map. These rates were found by measuring.
fn point_near(level: Int, place: Point) -> Point {
  claim Patch.full().has(result)

  Point {
    x: wrapped(-0.0176 * place.x + (0.0865 * place.y + bend(level, place.y))),
    y: wrapped(-0.0205 * place.y - (0.0851 * place.x + bend(level, place.x))),
  }
}

// A straight lattice wouldn't drift at all along a road of just the right slope. So it's bent by a
// slow wave, which is the same number of cells long at every level.
fn bend(level: Int, blocks: F64) -> F64 {
  length = 1500.0 / F64(1).ldexp(level)
  phase = 2.0 * wrapped(blocks / length) - 1.0
  0.015 * length * phase * (1.0 - phase.abs())
}

// Returns two fractions that are evenly spread over any patch of blocks. The steps are those of the
// R4 sequence, and differ at each level. They grow slowly, so that no road stays in step with them.
fn dither(level: Int, block: Cell) -> (u64, u64) {
  (column, row) = (u64.wrap(block.column), u64.wrap(block.row))
  (pace, growth) = (2 *% u64.wrap(level) -% 1, column *% column +% row *% row)
  (
    pace *% (column *% 0xdb4f_0b91_75ae_2000 +% row *% 0xbbe0_5633_03a4_6000)
      +% growth *% 0x0027_84a9_478c_868c,
    pace *% (column *% 0xa0f2_ec75_a1fe_1000 +% row *% 0x89e1_8285_7d9e_d000)
      +% growth *% 0x003f_f0c2_05af_a88c,
  )
}

// A u64 stands for a fraction of 2^64.
const one_half: u64 = 1 << 63

fn fraction(bits: u64) -> F64 {
  claim 0.0 <= result < 1.0

  F64(bits >> 11) / F64(1 << 53)
}

// Squeezes a fraction into the first or second half of its range.
fn in_half(is_second: Bool, bits: u64) -> F64 {
  fraction(if is_second { one_half | (bits >> 1) } else { bits >> 1 })
}

// Drops a number's whole part. Just below 0, what's left rounds to 1, and that wraps too.
fn wrapped(value: F64) -> F64 {
  claim 0.0 <= result < 1.0

  rest = value - value.floor()
  if 0.0 <= rest < 1.0 { rest } else { 0.0 }
}
