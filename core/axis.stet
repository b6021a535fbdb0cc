// Converts between cells and positions along one side of a map, where positions run from 0 to 1.
part lemmas/axis

import ./geometry { Side, max_picture_side }

// A position stays this far from its cell's edges, so that rounding can't put it in the next cell,
// which may have no weight.
const margin = 1e-15

// Returns the cell that a position is in. The far edge belongs to the last cell.
pub fn index_at(position: F64, count: Side) -> Int {
  claim if 0.0 <= position <= 1.0 { is_in_cell(position, result, count) } by {
    prove 0.0 <= position * F64(count) <= F64(count)
  }

  (position * F64(count)).to_int_clamped(0, count - 1)
}

// Returns the position that's a fraction of the way across a cell.
pub fn position_in(index: Int, fraction: F64, count: Side) -> F64 {
  proved require 0 <= index < count, 0.0 <= fraction <= 1.0

  claim is_inside(result, index, count) and index_at(result, count) == index
  claim 0.0 <= fraction_at(result, count) <= 1.0
  claim (fraction_at(result, count) - fraction).abs() <= F64(count) * 2e-15

  inset = F64(count) * margin
  (F64(index) + fraction.clamp(inset, 1.0 - inset)) / F64(count)
}

// Returns how far across its cell a position is, from 0 to 1.
pub fn fraction_at(position: F64, count: Side) -> F64 {
  claim if 0.0 <= position <= 1.0 { 0.0 <= result <= 1.0 } by {
    index = index_at(position, count)
    prove F64(index) + 1.0 == F64(index + 1) and F64(index + 1) - F64(index) == 1.0
  }

  position * F64(count) - F64(index_at(position, count))
}

// Returns the position of the middle of a cell, or of a pixel.
pub fn middle_of(index: Int, count: Side) -> F64 { (F64(index) + 0.5) / F64(count) }

// Returns the pixel that a position is in, unless floats or whole numbers put that pixel's middle
// in another cell, which may have no weight. Then it returns the next pixel toward the position's
// own cell. No pixel is wider than a cell, so that one's middle is always in it.
pub fn pixel_for(position: F64, cells: Side, pixels: Side) -> Int {
  proved require 0.0 <= position <= 1.0, cells <= pixels <= max_picture_side

  claim 0 <= result < pixels and is_pixel_for(position, result, cells, pixels)
  claim 0.0 < middle_of(result, pixels) < 1.0 by { is_halfway(result, pixels) }
  claim index_at(middle_of(result, pixels), cells) == index_at(position, cells)
  claim has_middle_in(result, pixels, index_at(position, cells), cells)

  // A cell's middle is often on the line between two pixels, where rounding would choose the side.
  own = index_at(position, cells)
  if position == middle_of(own, cells) {
    proof the_middle_pixel_fits(own, cells, pixels)
    return under_middle(own, cells, pixels)
  }

  pixel = index_at(position, pixels)
  proof touches_its_cell(position, cells, pixels)
  proof the_next_pixel_fits(pixel, pixels, own, cells)

  // Rounding can take a middle that's on a line into the cell before it, and never the other way.
  if index_at(middle_of(pixel, pixels), cells) < own { return pixel + 1 }
  if under_middle(pixel, pixels, cells) > own { pixel - 1 } else { pixel }
}

// Returns the cell that a pixel's middle is in, or the pixel that a cell's is in, with no rounding.
fn under_middle(index: Int, count: Side, other_count: Side) -> Int {
  proved require 0 <= index < count <= max_picture_side, other_count <= max_picture_side

  claim has_middle_in(index, count, result, other_count)

  (2 * index + 1) * other_count / (2 * count)
}

// Returns how far an input may be from what comes back after it's warped and mapped back. The more
// cells there are, the fewer of a position's bits are left for its place in one of them.
pub fn tolerance(count: Side) -> F64 { F64(count) * 1e-14 }

// The position is strictly between the cell's edges.
pub spec fn is_inside(position: F64, index: Int, count: Side) -> Bool {
  0 <= index < count
    and 0.0 < position < 1.0
    and F64(index) < position * F64(count) < F64(index) + 1.0
}

// A cell includes its near edge. Only the last one includes its far edge.
pub spec fn is_in_cell(position: F64, index: Int, count: Side) -> Bool {
  0 <= index < count
    and F64(index) <= position * F64(count) <= F64(index) + 1.0
    and (position * F64(count) < F64(index) + 1.0 or index == count - 1)
}

// The position is the middle of a pixel that's in the picture.
pub spec fn is_middle(position: F64, pixel: Int, pixels: Side) -> Bool {
  0 <= pixel < pixels and position == (F64(pixel) + 0.5) / F64(pixels)
}

// One of so many parts of a side has its middle in one of so many others, with no rounding. A
// middle that's on a line is in the later one.
pub spec fn has_middle_in(index: Int, count: Int, other: Int, other_count: Int) -> Bool {
  2 * other * count <= (2 * index + 1) * other_count < 2 * (other + 1) * count
}

// A position at its cell's middle takes the pixel that has that middle, with no rounding. Any other
// takes the pixel that it's in, or the next one toward its cell if floats or whole numbers put that
// pixel's middle in another.
pub spec fn is_pixel_for(position: F64, pixel: Int, cells: Side, pixels: Side) -> Bool {
  (own, under) = (index_at(position, cells), index_at(position, pixels))
  if is_middle(position, own, cells) { return has_middle_in(own, cells, pixel, pixels) }
  by_floats = index_at((F64(under) + 0.5) / F64(pixels), cells)
  exactly = (2 * under + 1) * cells / (2 * pixels)
  pixel - under == (own - if by_floats == own { exactly } else { by_floats }).clamp(-1, 1)
}
