// Why a cell always has a pixel's middle close by, with the floats' rounding counted.
part of pixel_axis

// The pixel and the cell overlap, or at least meet at an edge.
spec fn touches(pixel: Int, pixels: Side, cell: Int, cells: Side) -> Bool {
  pixel * cells <= (cell + 1) * pixels and cell * pixels <= (pixel + 1) * cells
}

proof fn touches_its_cell(position: F64, cells: Side, pixels: Side) {
  require 0.0 <= position <= 1.0, cells <= pixels <= max_picture_side

  spec (pixel, own) = (index_at(position, pixels), index_at(position, cells))
  claim touches(pixel, pixels, own, cells) and (cells < pixels or pixel == own)

  keeps_order(position, pixel, pixels, own + 1, cells)
  keeps_order(position, own, cells, pixel + 1, pixels)
}

// If a position seems to be between two fractions, they're in order. Rounding is far smaller than
// the least gap between them.
proof fn keeps_order(position: F64, low: Int, low_count: Side, high: Int, high_count: Side) {
  require 0.0 <= position <= 1.0, 0 <= low <= low_count <= max_picture_side
  require 0 <= high <= high_count <= max_picture_side
  require F64(low) <= position * F64(low_count), position * F64(high_count) <= F64(high)
  claim low * high_count <= high * low_count

  (lows, highs) = (F64(low_count), F64(high_count))
  prove F64(low) * highs <= position * lows * highs + 0.01
  prove position * highs * lows <= F64(high) * lows + 0.01
  prove position * lows * highs <= position * highs * lows + 0.01
  multiplies_closely(low, high_count)
  multiplies_closely(high, low_count)
  prove F64(low * high_count) <= F64(high * low_count) + 0.1
}

proof fn multiplies_closely(a: Int, b: Int) {
  require 0 <= a <= max_picture_side, 0 <= b <= max_picture_side
  claim 0 <= a * b <= 1_000_000_000_000 and (F64(a) * F64(b) - F64(a * b)).abs() <= 0.01
}

// The floats put a pixel's middle in the right cell, or in the one before if it's on their line.
proof fn rounds_back_on_a_line(pixel: Int, pixels: Side, cell: Int, cells: Side) {
  require 0 <= pixel < pixels <= max_picture_side, cells <= pixels
  require pixel_middle_is_in_cell(pixel, pixels, cell, cells)

  spec found = index_at(middle_of(pixel, pixels), cells)
  claim found == cell or (found == cell - 1 and (2 * pixel + 1) * cells == 2 * cell * pixels)

  is_halfway(pixel, pixels)
  scaled = middle_of(pixel, pixels) * F64(cells)
  prove (scaled * F64(pixels) - (F64(pixel) + 0.5) * F64(cells)).abs() <= 0.01
  prove 2 * found * pixels <= (2 * pixel + 1) * cells
  prove (2 * pixel + 1) * cells <= 2 * (found + 1) * pixels
}

// Floats and whole numbers both put the pixel's middle in the cell.
spec fn belongs_to(pixel: Int, pixels: Side, cell: Int, cells: Side) -> Bool {
  0 <= pixel < pixels
    and index_at(middle_of(pixel, pixels), cells) == cell
    and pixel_middle_is_in_cell(pixel, pixels, cell, cells)
}

// If a pixel touches a cell and has its middle in another, the next middle is in the cell.
proof fn the_next_pixel_fits(pixel: Int, pixels: Side, cell: Int, cells: Side) {
  require 0 <= pixel < pixels <= max_picture_side, 0 <= cell < cells <= pixels
  require touches(pixel, pixels, cell, cells), cells < pixels or pixel == cell

  spec found = index_at(middle_of(pixel, pixels), cells)
  spec exact = cell_at_pixel_middle(pixel, pixels, cells)
  spec step = if found < cell { 1 } else if exact > cell { -1 } else { 0 }
  claim exact - 1 <= found <= exact and belongs_to(pixel + step, pixels, cell, cells)

  rounds_back_on_a_line(pixel, pixels, exact, cells)
  if step != 0 {
    // The next middle is on neither of the cell's edges, so rounding can't move it.
    prove 2 * cell * pixels < (2 * (pixel + step) + 1) * cells < 2 * (cell + 1) * pixels
    rounds_back_on_a_line(pixel + step, pixels, cell, cells)
  }
}

// The pixel that has a cell's middle has its own middle in that cell.
proof fn the_middle_pixel_fits(cell: Int, cells: Side, pixels: Side) {
  require 0 <= cell < cells <= pixels <= max_picture_side

  spec pixel = pixel_at_cell_middle(cell, cells, pixels)
  claim belongs_to(pixel, pixels, cell, cells)

  rounds_back_on_a_line(pixel, pixels, cell, cells)
}

proof fn is_halfway(index: Int, count: Side) {
  require 0 <= index < count <= max_picture_side
  claim 0.0 < middle_of(index, count) < 1.0
  claim (middle_of(index, count) * F64(count) - F64(index) - 0.5).abs() <= 1e-9
}
