// The patterns that dots follow. A block's depends on no weight outside it, so an edit elsewhere
// can't change it.
import ./geometry { Cell, Point }
import ./lattice { Lattice, no_offset, wrapped }
import ./sequences { halves_dither, in_half, quarters_dither, r2_point }
import ./span { Patch }
import ./weights { Quad, Weight }
import ./worth { Aims }

// Returns the input that a block warps, over its own cells, to place its only dot.
pub fn lone_dot_input(lattice: Lattice, level: Int, block: Cell, quad: Quad) -> Point {
  proved require quad.sum() <= Int.max_value()

  claim Patch.full().has(result)

  staggered_point(lattice, level, block, lean_of(quad), middle_above(block), no_offset)
}

// Returns how a block shares its spare dots among its quarters. The one that has its lattice point
// comes first, and then the one that has the middle of a gap in the lattice.
pub fn aims_for_quarters(lattice: Lattice, level: Int, block: Cell, quad: Quad) -> Aims {
  proved require quad.sum() <= Int.max_value()

  claim result.are_fractions()

  (lean, middle) = (lean_of(quad), middle_of_block(block))
  point = staggered_point(lattice, level, block, lean, middle, no_offset)
  gap = staggered_point(lattice, level, block, lean, middle, lattice.offset_to_gap())
  dithered(order_of(point, gap, divides_by_rows(lean, point, gap)), level, block)
}

// Each half gets a dot before either gets two, so the point and the gap have to be in different
// halves. But a street is divided along its length first.
fn divides_by_rows(lean: Lean, point: Point, gap: Point) -> Bool {
  lean.x != 0 or (lean.y == 0 and (point.x >= 0.5) == (gap.x >= 0.5))
}

// For each of the three divisions in Aims, whether its second part is first in line for a dot.
data Order { is_by_rows: Bool, halves: Bool, first: Bool, second: Bool }

// The point's half comes first, and the point leads there. The gap leads in the other half.
fn order_of(point: Point, gap: Point, is_by_rows: Bool) -> Order {
  (leader, next) = if is_by_rows { (point.transposed(), gap.transposed()) } else { (point, gap) }
  (in_first, in_second) = if leader.x < 0.5 { (leader, next) } else { (next, leader) }
  Order {
    is_by_rows,
    halves: leader.x >= 0.5,
    first: in_first.y >= 0.5,
    second: in_second.y >= 0.5,
  }
}

// Turns an order into fractions. They can't come from the lattice point, which settles where a
// quarter puts its dot. If it also settled whether it gets one, some of its cells would be favored.
fn dithered(order: Order, level: Int, block: Cell) -> Aims {
  claim result.are_fractions()

  (for_halves, for_quarters) = (halves_dither.at(level, block), quarters_dither.at(level, block))
  Aims {
    is_by_rows: order.is_by_rows,
    halves: in_half(order.halves, for_halves),
    first: in_half(order.first, for_quarters),
    second: in_half(order.second, for_quarters),
  }
}

// Returns where a cell's dot goes, as a fraction of the way across it. It doesn't depend on the
// cell's count, so a cell can gain or lose a dot without moving the others.
pub fn spot(lattice: Lattice, cell: Cell, index: Size) -> Point {
  claim result.is_in_square()

  spot = r2_point(index)
  if lattice.shape is :square { return spot }

  // A stretched cell would stretch the sequence, so there it's laid along the lattice's steps.
  lattice.point_in(0, cell, middle_above(cell), lattice.offset_by(spot.x - 0.5, spot.y - 0.5))
}

fn middle_of_block(block: Cell) -> Point {
  Point { x: F64(block.column) + 0.5, y: F64(block.row) + 0.5 }
}

// A block places its dots by the middle of the one above it, so its point is the very one that it
// was chosen for.
fn middle_above(block: Cell) -> Point { Point { x: F64(block.column | 1), y: F64(block.row | 1) } }

// A block leans toward a half that's at least this many times as heavy as the other.
const lean_ratio = 4

// On each axis, this is -1 or 1 if a block leans toward its first or second half, and otherwise 0.
data Lean { x: Int, y: Int }

fn lean_of(quad: Quad) -> Lean {
  proved require quad.sum() <= Int.max_value()

  Lean { x: lean_between(quad.columns()), y: lean_between(quad.transposed().columns()) }
}

fn lean_between(halves: (Weight, Weight)) -> Int {
  if halves.1 <= halves.0 / lean_ratio { -1 } else { Int(halves.0 <= halves.1 / lean_ratio) }
}

// Returns a block's lattice point, moved along any street that lies against the block's edge.
//
// A street on the line between two blocks has weight against that edge of both, so their dots would
// be abreast. Both then go by the lattice at that edge, and move a third of a block along it, in
// opposite ways. A third of a block is two thirds of a quarter, which comes to a third the other
// way, so the levels take turns.
inline fn staggered_point(
  lattice: Lattice,
  level: Int,
  block: Cell,
  lean: Lean,
  middle: Point,
  offset: Point,
) -> Point {
  claim Patch.full().has(result)

  place = Point {
    x: if lean.x == 0 { middle.x } else { F64(block.column) + F64(Int(lean.x > 0)) },
    y: if lean.y == 0 { middle.y } else { F64(block.row) + F64(Int(lean.y > 0)) },
  }

  point = lattice.point_in(level, block, place, offset)

  // The quarters of a block of level 1 are cells, which are far enough apart already.
  third = if level == 1 { 0.0 } else if level % 2 == 0 { 1.0 / 3.0 } else { -1.0 / 3.0 }
  (x, y) = (wrapped(point.x + third * F64(lean.y)), wrapped(point.y - third * F64(lean.x)))

  // Rows or columns that the lattice shifts aren't abreast to begin with.
  match lattice.shape {
    :square => Point { x, y }
    :wide(_) => Point { x: point.x, y }
    :tall(_) => Point { x, y: point.y }
  }
}
