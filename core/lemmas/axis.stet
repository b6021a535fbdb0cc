// Why a cell always has a pixel's middle close by, with the floats' rounding counted.
part of axis

// If the middle of a position's pixel is in another cell, the next middle is in the position's own.
proof fn the_next_pixel_fits(position: F64, cells: Side, pixels: Side) {
  require 0.0 <= position <= 1.0, cells <= pixels <= max_picture_side

  spec (pixel, own) = (index_at(position, pixels), index_at(position, cells))
  spec other = index_at(middle_of(pixel, pixels), cells)
  claim if other < own {
    pixel + 1 < pixels and index_at(middle_of(pixel + 1, pixels), cells) == own
  }

  claim if other > own {
    pixel > 0 and index_at(middle_of(pixel - 1, pixels), cells) == own
  }

  middle = middle_of(pixel, pixels)
  is_halfway(pixel, pixels)
  if cells == pixels {
    is_found(middle, pixel, pixels)
    return
  }

  is_one_more(cells, pixels)
  if other < own {
    next = middle_of(pixel + 1, pixels)
    is_halfway(pixel + 1, pixels)
    stays_ahead(position, next, F64(cells), F64(pixels))
    is_under_a_cell(middle, next, F64(cells), F64(pixels))
    prove F64(own) < next * F64(cells) < F64(own) + 1.0
    is_found(next, own, cells)
    is_on_the_side(pixel + 1, pixels)
  } else if other > own {
    previous = middle_of(pixel - 1, pixels)
    is_halfway(pixel - 1, pixels)
    stays_ahead(previous, position, F64(cells), F64(pixels))
    is_under_a_cell(previous, middle, F64(cells), F64(pixels))
    prove F64(own) < previous * F64(cells) < F64(own) + 1.0
    is_found(previous, own, cells)
    is_on_the_side(pixel - 1, pixels)
  }
}

proof fn is_halfway(index: Int, count: Side) {
  require -1 <= index <= count <= max_picture_side
  claim -1.0 <= middle_of(index, count) <= 2.0
  claim if 0 <= index < count { 0.0 < middle_of(index, count) < 1.0 }
  claim (middle_of(index, count) * F64(count) - F64(index) - 0.5).abs() <= 1e-9
}

proof fn is_found(position: F64, index: Int, count: Side) {
  require 0 <= index < count, -1.0 <= position <= 2.0
  require F64(index) < position * F64(count) < F64(index) + 1.0
  claim index_at(position, count) == index and 0.0 < position < 1.0

  prove position * F64(count) < F64(count)
}

proof fn is_on_the_side(index: Int, count: Side) {
  require -1 <= index <= count <= max_picture_side, 0.0 < middle_of(index, count) < 1.0
  claim 0 <= index < count
}

proof fn is_one_more(fewer: Side, more: Side) {
  require fewer < more
  claim F64(more) - F64(fewer) >= 0.99
}

// Rounding can't close a gap of nearly half a pixel.
proof fn stays_ahead(first: F64, second: F64, cells: F64, pixels: F64) {
  require -1.0 <= first <= 2.0, -1.0 <= second <= 2.0, 1.0 <= cells <= pixels <= 1e6
  require second * pixels - first * pixels >= 0.4
  claim second * cells > first * cells

  gap = second - first
  prove gap >= 3e-7
}

// If there are more pixels than cells, a step of one pixel is too short to cross a cell.
proof fn is_under_a_cell(first: F64, second: F64, cells: F64, pixels: F64) {
  require -1.0 <= first <= 2.0, -1.0 <= second <= 2.0, 1.0 <= cells <= pixels <= 1e6
  require pixels - cells >= 0.99, second * pixels - first * pixels <= 1.0 + 1e-8
  claim second * cells - first * cells <= 1.0 - 1e-7

  gap = second - first
  prove gap * pixels <= 1.0 + 2e-8
  if gap >= 5e-7 { prove gap * pixels - gap * cells >= 4e-7 } else { prove gap * cells <= 0.6 }
}
