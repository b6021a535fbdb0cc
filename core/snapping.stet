// Snaps a region's dots to the pixels of a picture that covers its whole map.
part of region

// The position is the middle of the pixel, in the unit square. The cell is the one that the dot has
// without a picture, and the position is still in it.
pub data SnappedDot { pixel: Pixel, position: Point, cell: Cell }

// Returns the dots of dots_by_worth, in the same order, each at the middle of a pixel.
pub fn Region.snapped_dots_by_worth(self, worth: Int, picture: Picture) -> List<SnappedDot>
    fails Problem {
  claim succeeds == (is_allowed_picture(@map, picture) and @dots_by_worth(worth) returns _)
  claim if succeeds { @are_snapped(result, @dots_by_worth(worth), picture) }
  claim if succeeds {
    every dot in result { @allows_snapped(dot, picture) }
  }

  check_picture(@map, picture)
  @dots_by_worth(worth).map(dot => @snapped(dot, picture))
}

// Returns the dots of dots_by_count, in the same order, each at the middle of a pixel.
pub fn Region.snapped_dots_by_count(self, count: Int, picture: Picture) -> List<SnappedDot>
    fails Problem {
  claim succeeds == (is_allowed_picture(@map, picture) and @dots_by_count(count) returns _)
  claim if succeeds { @are_snapped(result, @dots_by_count(count), picture) }
  claim if succeeds {
    every dot in result { @allows_snapped(dot, picture) }
  }

  check_picture(@map, picture)
  @dots_by_count(count).map(dot => @snapped(dot, picture))
}

fn check_picture(map: DensityMap, picture: Picture) fails Problem {
  least = Picture { width: map.width(), height: map.height() }
  if not (least.width <= picture.width <= max_picture_side
      and least.height <= picture.height <= max_picture_side) {
    fail :bad_picture(picture, least)
  }
}

// This reads no weights, so an edit can't move a snapped dot unless it moves the dot itself.
fn Region.snapped(self, dot: Dot, picture: Picture) -> SnappedDot {
  proved require is_allowed_picture(@map, picture), @allows(dot.position, dot.cell)

  claim @is_snapped(result, dot, picture) and @allows_snapped(result, picture)

  pixel = Pixel {
    column: pixel_for(dot.position.x, @map.width(), picture.width),
    row: pixel_for(dot.position.y, @map.height(), picture.height),
  }

  position = Point {
    x: axis.middle_of(pixel.column, picture.width),
    y: axis.middle_of(pixel.row, picture.height),
  }

  SnappedDot { pixel, position, cell: dot.cell }
}

// The claims are written in terms of these definitions, which are never compiled.

spec fn is_allowed_picture(map: DensityMap, picture: Picture) -> Bool {
  map.width() <= picture.width <= 1_000_000 and map.height() <= picture.height <= 1_000_000
}

// There's one snapped dot for each plain one, in the same order.
pub spec fn Region.are_snapped(self, dots: [SnappedDot], plain: [Dot], picture: Picture) -> Bool {
  dots.size == plain.size and every i, dot in dots { @is_snapped(dot, plain[i], picture) }
}

pub spec fn Region.is_snapped(self, dot: SnappedDot, plain: Dot, picture: Picture) -> Bool {
  is_allowed_picture(@map, picture)
    and dot.cell == plain.cell
    and is_middle(dot.position.x, dot.pixel.column, picture.width)
    and is_middle(dot.position.y, dot.pixel.row, picture.height)
    and is_pixel_for(plain.position.x, dot.pixel.column, @map.width(), picture.width)
    and is_pixel_for(plain.position.y, dot.pixel.row, @map.height(), picture.height)
}

// Both the position and the pixel lead to the cell, which has some weight and is inside the
// rectangle. Unlike a plain dot, it may be right on the cell's left or top edge.
pub spec fn Region.allows_snapped(self, dot: SnappedDot, picture: Picture) -> Bool {
  (@map.cell_at(dot.position) returns cell and cell == dot.cell)
    and pixel_middle_is_in_cell(dot.pixel.column, picture.width, dot.cell.column, @map.width())
    and pixel_middle_is_in_cell(dot.pixel.row, picture.height, dot.cell.row, @map.height())
    and @map.levels[0].weight_at(dot.cell.column, dot.cell.row) > 0
    and @rect.has(dot.cell.column, dot.cell.row)
}
