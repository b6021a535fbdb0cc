// Converts between cells and positions along one side of a map, where positions run from 0 to 1.
import ./geometry { Side }

// A position stays this far from its cell's edges, so that rounding can't put it in the next cell,
// which may have no weight.
const margin = 1e-15

// Returns the cell that a position is in. The far edge belongs to the last cell.
pub fn index_at(position: F64, count: Side) -> Int {
  claim if 0.0 <= position <= 1.0 { is_in_cell(position, result, count) } by {
    prove 0.0 <= position * F64(count) <= F64(count)
  }

  (position * F64(count)).to_int_clamped(0, count - 1)
}

// Returns the position that's a fraction of the way across a cell.
pub fn position_in(index: Int, fraction: F64, count: Side) -> F64 {
  proved require 0 <= index < count, 0.0 <= fraction <= 1.0

  claim is_inside(result, index, count) and index_at(result, count) == index
  claim 0.0 <= fraction_at(result, count) <= 1.0
  claim (fraction_at(result, count) - fraction).abs() <= F64(count) * 2e-15

  inset = F64(count) * margin
  (F64(index) + fraction.clamp(inset, 1.0 - inset)) / F64(count)
}

// Returns how far across its cell a position is, from 0 to 1.
pub fn fraction_at(position: F64, count: Side) -> F64 {
  claim if 0.0 <= position <= 1.0 { 0.0 <= result <= 1.0 } by {
    index = index_at(position, count)
    prove F64(index) + 1.0 == F64(index + 1) and F64(index + 1) - F64(index) == 1.0
  }

  position * F64(count) - F64(index_at(position, count))
}

// Returns the position of a cell's middle.
pub fn middle_of(index: Int, count: Side) -> F64 { (F64(index) + 0.5) / F64(count) }

// Returns how far an input may be from what comes back after it's warped and mapped back. The more
// cells there are, the fewer of a position's bits are left for its place in one of them.
pub fn tolerance(count: Side) -> F64 { F64(count) * 1e-14 }

// The position is strictly between the cell's edges.
pub spec fn is_inside(position: F64, index: Int, count: Side) -> Bool {
  0 <= index < count
    and 0.0 < position < 1.0
    and F64(index) < position * F64(count) < F64(index) + 1.0
}

// A cell includes its near edge. Only the last one includes its far edge.
pub spec fn is_in_cell(position: F64, index: Int, count: Side) -> Bool {
  0 <= index < count
    and F64(index) <= position * F64(count) <= F64(index) + 1.0
    and (position * F64(count) < F64(index) + 1.0 or index == count - 1)
}
