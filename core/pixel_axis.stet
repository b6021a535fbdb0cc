// Chooses a position's pixel along one side of a picture. The side is divided evenly both into
// cells and into pixels, so the functions of axis.stet serve for either.
part lemmas/pixel_axis

import ./axis { index_at, middle_of }
import ./geometry { Side, max_picture_side }

// Returns the pixel that a position is in, unless floats or whole numbers put that pixel's middle
// in another cell, which may have no weight. Then it returns the next pixel toward the position's
// own cell. No pixel is wider than a cell, so that one's middle is always in it.
pub fn pixel_for(position: F64, cells: Side, pixels: Side) -> Int {
  proved require 0.0 <= position <= 1.0, cells <= pixels <= max_picture_side

  claim 0 <= result < pixels and is_pixel_for(position, result, cells, pixels)
  claim 0.0 < middle_of(result, pixels) < 1.0 by { is_halfway(result, pixels) }
  claim index_at(middle_of(result, pixels), cells) == index_at(position, cells)
  claim pixel_middle_is_in_cell(result, pixels, index_at(position, cells), cells)

  // A cell's middle is often on the line between two pixels, where rounding would choose the side.
  own = index_at(position, cells)
  if position == middle_of(own, cells) {
    proof the_middle_pixel_fits(own, cells, pixels)
    return pixel_at_cell_middle(own, cells, pixels)
  }

  pixel = index_at(position, pixels)
  proof touches_its_cell(position, cells, pixels)
  proof the_next_pixel_fits(pixel, pixels, own, cells)

  // Rounding can take a middle that's on a line into the cell before it, and never the other way.
  if index_at(middle_of(pixel, pixels), cells) < own { return pixel + 1 }
  if cell_at_pixel_middle(pixel, pixels, cells) > own { pixel - 1 } else { pixel }
}

// Returns the cell that a pixel's middle is in, with no rounding.
fn cell_at_pixel_middle(pixel: Int, pixels: Side, cells: Side) -> Int {
  proved require 0 <= pixel < pixels <= max_picture_side, cells <= max_picture_side

  claim pixel_middle_is_in_cell(pixel, pixels, result, cells)

  (2 * pixel + 1) * cells / (2 * pixels)
}

// Returns the pixel that a cell's middle is in, with no rounding.
fn pixel_at_cell_middle(cell: Int, cells: Side, pixels: Side) -> Int {
  proved require 0 <= cell < cells <= max_picture_side, pixels <= max_picture_side

  claim cell_middle_is_in_pixel(cell, cells, result, pixels)

  (2 * cell + 1) * pixels / (2 * cells)
}

// The claims are written in terms of these definitions, which are never compiled.

// The position is the middle of one of so many cells or pixels.
pub spec fn is_middle(position: F64, index: Int, count: Side) -> Bool {
  0 <= index < count and position == (F64(index) + 0.5) / F64(count)
}

// These two have no rounding. A middle that's on a line is in the later cell or pixel.
pub spec fn pixel_middle_is_in_cell(pixel: Int, pixels: Int, cell: Int, cells: Int) -> Bool {
  2 * cell * pixels <= (2 * pixel + 1) * cells < 2 * (cell + 1) * pixels
}

spec fn cell_middle_is_in_pixel(cell: Int, cells: Int, pixel: Int, pixels: Int) -> Bool {
  2 * pixel * cells <= (2 * cell + 1) * pixels < 2 * (pixel + 1) * cells
}

// A position at its cell's middle takes the pixel that has that middle, with no rounding. Any other
// takes the pixel that it's in, or the next one toward its cell if floats or whole numbers put that
// pixel's middle in another.
pub spec fn is_pixel_for(position: F64, pixel: Int, cells: Side, pixels: Side) -> Bool {
  (own, under) = (index_at(position, cells), index_at(position, pixels))
  if is_middle(position, own, cells) { return cell_middle_is_in_pixel(own, cells, pixel, pixels) }

  by_floats = index_at((F64(under) + 0.5) / F64(pixels), cells)
  exactly = (2 * under + 1) * cells / (2 * pixels)
  cell_of_middle = if by_floats == own { exactly } else { by_floats }
  if cell_of_middle < own { return pixel == under + 1 }
  if cell_of_middle > own { return pixel == under - 1 }
  pixel == under
}
