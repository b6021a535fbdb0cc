// The patterns that dots follow. A block's depends on no weight outside it, so an edit elsewhere
// can't change it.
import ./geometry { Cell, Point }
import ./lattice { Lattice, no_offset, wrapped }
import ./sequences { halves_dither, in_half, quarters_dither, r2_point }
import ./span { Patch }
import ./weights { Quad, Weight }
import ./worth { Aims }

// Returns the point that a block aims its only dot at, as a fraction of the way across it.
pub fn aim_of(lattice: Lattice, level: Int, block: Cell, quad: Quad) -> Point {
  proved require quad.sum() <= Int.max_value()

  claim Patch.full().has(result)

  staggered_point(lattice, level, block, lean_of(quad), middle_above(block), no_offset)
}

// Returns how a block shares its spare dots among its quarters. The one that has its lattice point
// comes first, and then the one that has the middle of a gap in the lattice.
pub fn aims_of(lattice: Lattice, level: Int, block: Cell, quad: Quad) -> Aims {
  proved require quad.sum() <= Int.max_value()

  claim result.are_fractions()

  (lean, middle) = (lean_of(quad), Point { x: F64(block.column) + 0.5, y: F64(block.row) + 0.5 })
  point = staggered_point(lattice, level, block, lean, middle, no_offset)
  gap = staggered_point(lattice, level, block, lean, middle, lattice.offset_to_gap())

  // Each half gets a dot before either gets two, so those quarters have to be in different halves.
  // A street is divided along its length first.
  is_by_rows = lean.x != 0 or (lean.y == 0 and (point.x >= 0.5) == (gap.x >= 0.5))
  (first, next) = if is_by_rows { (point.transposed(), gap.transposed()) } else { (point, gap) }
  (in_first, in_second) = if first.x < 0.5 { (first, next) } else { (next, first) }

  // The rest of the point settles where a quarter puts its dot. If it also settled whether the
  // quarter gets one, some of the quarter's cells would be favored.
  (across, down) = (halves_dither.at(level, block), quarters_dither.at(level, block))
  Aims {
    is_by_rows,
    halves: in_half(first.x >= 0.5, across),
    first: in_half(in_first.y >= 0.5, down),
    second: in_half(in_second.y >= 0.5, down),
  }
}

// Returns where a cell's dot goes, as a fraction of the way across it. It doesn't depend on the
// cell's count, so a cell can gain or lose a dot without moving the others.
pub fn spot(lattice: Lattice, cell: Cell, index: Size) -> Point {
  claim result.is_in_square()

  spot = r2_point(index)

  // A stretched cell would stretch the sequence, so there it's laid along the lattice's steps.
  if lattice.shape is :square { return spot }
  lattice.point_in(0, cell, middle_above(cell), lattice.offset_by(spot.x - 0.5, spot.y - 0.5))
}

// A block goes by the middle of the one above it, so its point is the very one that it was chosen
// for.
fn middle_above(block: Cell) -> Point { Point { x: F64(block.column | 1), y: F64(block.row | 1) } }

// On each axis, this is -1 or 1 if four fifths of a block's weight is in its first or second half.
data Lean { x: Int, y: Int }

fn lean_of(quad: Quad) -> Lean {
  proved require quad.sum() <= Int.max_value()

  Lean { x: lean_between(quad.columns()), y: lean_between(quad.transposed().columns()) }
}

fn lean_between(halves: (Weight, Weight)) -> Int {
  if halves.1 <= halves.0 / 4 { -1 } else { Int(halves.0 <= halves.1 / 4) }
}

// Returns a block's lattice point, moved along any street that lies against the block's edge.
//
// A street on the line between two blocks has weight against that edge of both, so their dots would
// be abreast. Both then go by the lattice at that edge, and move a third of a block along it, in
// opposite ways. A third of a block is two thirds of a quarter, which comes to a third the other
// way, so the levels take turns.
fn staggered_point(
  lattice: Lattice,
  level: Int,
  block: Cell,
  lean: Lean,
  middle: Point,
  offset: Point,
) -> Point {
  claim Patch.full().has(result)

  place = Point {
    x: if lean.x == 0 { middle.x } else { F64(block.column) + F64(Int(lean.x > 0)) },
    y: if lean.y == 0 { middle.y } else { F64(block.row) + F64(Int(lean.y > 0)) },
  }

  point = lattice.point_in(level, block, place, offset)

  // The quarters of a block of level 1 are cells, which are far enough apart already.
  third = if level == 1 { 0.0 } else if level % 2 == 0 { 1.0 / 3.0 } else { -1.0 / 3.0 }
  (x, y) = (wrapped(point.x + third * F64(lean.y)), wrapped(point.y - third * F64(lean.x)))

  // Rows or columns that the lattice shifts aren't abreast to begin with.
  match lattice.shape {
    :square => Point { x, y }
    :wide(_) => Point { x: point.x, y }
    :tall(_) => Point { x, y: point.y }
  }
}
