// Snaps a region's dots to the pixels of a picture that covers its whole map.
part of region

// The position is the middle of the pixel, in the unit square. The cell is the one that the dot has
// without a picture, and the position is still in it.
pub data SnappedDot { pixel: Pixel, position: Point, cell: Cell }

// Returns the dots of dots_by_worth, in the same order, each at the middle of a pixel.
pub fn Region.snapped_dots_by_worth(self, worth: Int, picture: Picture) -> List<SnappedDot>
    fails Problem {
  check_picture(@map, picture)
  @dots_by_worth(worth).map(dot => dot.snapped(@map, picture))
}

// Returns the dots of dots_by_count, in the same order, each at the middle of a pixel.
pub fn Region.snapped_dots_by_count(self, count: Int, picture: Picture) -> List<SnappedDot>
    fails Problem {
  check_picture(@map, picture)
  @dots_by_count(count).map(dot => dot.snapped(@map, picture))
}

fn check_picture(map: DensityMap, picture: Picture) fails Problem {
  least = Picture { width: map.width(), height: map.height() }
  if not (least.width <= picture.width <= max_picture_side
      and least.height <= picture.height <= max_picture_side) {
    fail :bad_picture(picture, least)
  }
}

// This reads no weights, so an edit can't move a snapped dot unless it moves the dot itself.
fn Dot.snapped(self, map: DensityMap, picture: Picture) -> SnappedDot {
  pixel = Pixel {
    column: axis.pixel_for(@position.x, map.width(), picture.width),
    row: axis.pixel_for(@position.y, map.height(), picture.height),
  }

  position = Point {
    x: axis.middle_of(pixel.column, picture.width),
    y: axis.middle_of(pixel.row, picture.height),
  }

  SnappedDot { pixel, position, cell: @cell }
}
