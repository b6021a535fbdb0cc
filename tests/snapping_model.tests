// Compares snapped dots with a plain search of the pixels, and checks the harm that mustn't happen.
import pointwarp { DensityMap, Dot, Picture, Point, Region, SnappedDot }
import ./helpers/generators { Insets, Sketch }
import ./helpers/maps { map_by, ones }

// Searches outward from a position's pixel, for one whose middle is in the position's cell, both by
// cell_at and in whole numbers. The two maps have one row each, and are as long as a side of the
// real map and of its picture. A position at its cell's middle counts as exactly there.
fn plain_pixel(position: F64, cells: DensityMap, pixels: DensityMap) -> Int {
  cell = column_at(cells, position)
  own = if position == middle(cell, cells.width()) {
    (2 * cell + 1) * pixels.width() / (2 * cells.width())
  } else {
    column_at(pixels, position)
  }

  candidates = [0, -1, 1, -2, 2, -3, 3].map(step => own + step)
  candidates.first_where(pixel => {
    0 <= pixel < pixels.width()
      and column_at(cells, middle(pixel, pixels.width())) == cell
      and (2 * pixel + 1) * cells.width() / (2 * pixels.width()) == cell
  }) else panic("the cell has no pixel")
}

fn column_at(map: DensityMap, x: F64) -> Int { map.cell_at(Point { x, y: 0.0 }).column }
fn middle(pixel: Int, count: Int) -> F64 { F64(2 * pixel + 1) / F64(2 * count) }

fn expect_snapped(region: Region, picture: Picture, plain: [Dot], dots: [SnappedDot]) {
  (across, down) = (ones(region.map.width(), 1), ones(region.map.height(), 1))
  (columns, rows) = (ones(picture.width, 1), ones(picture.height, 1))
  expect dots.size == plain.size
  for i, dot in dots {
    expect dot.pixel.column == plain_pixel(plain[i].position.x, across, columns)
    expect dot.pixel.row == plain_pixel(plain[i].position.y, down, rows)
    expect dot.position.x == middle(dot.pixel.column, picture.width)
    expect dot.position.y == middle(dot.pixel.row, picture.height)
    expect dot.cell == plain[i].cell and region.map.cell_at(dot.position) == dot.cell
    expect region.density(dot.position) > 0.0
  }
}

fn expect_snapped_by_count(region: Region, picture: Picture, count: Int) {
  expect_snapped(
    region,
    picture,
    region.dots_by_count(count),
    region.snapped_dots_by_count(count, picture),
  )
}

test "snapped dots match a plain search" (
  sketch: Sketch,
  insets: Insets,
  wider: u8,
  taller: u8,
  count: u8,
) {
  map = sketch.model().build()
  region = Region.within(map, insets.rect(sketch.model())) catch :weightless { return }
  picture = Picture { width: map.width() + wider, height: map.height() + taller }
  expect_snapped_by_count(region, picture, count)

  worth = region.total / (Int(count) + 1) + 1
  expect_snapped(
    region,
    picture,
    region.dots_by_worth(worth),
    region.snapped_dots_by_worth(worth, picture),
  )
}

// These sizes put many pixels' middles right on a cell's edge.
test "every small strip keeps its dots in their cells, on every small picture" {
  for cells in 1..=50 {
    map = ones(cells, 1)
    for width in cells..=2 * cells + 10 {
      expect_snapped_by_count(Region.whole(map), Picture { width, height: 1 }, 8 * cells)
    }
  }
}

test "a middle that rounds to the left of a cell's edge takes no dot into an empty cell" {
  // The middle of pixel 22 of 33 is 15/22, which cell_at puts in cell 14.
  map = map_by(22, 1, (column, _) => Int(column == 15))
  expect column_at(map, middle(22, 33)) == 14
  expect Region.whole(map).dots_by_count(20).any(dot => dot.position.x * 33.0 < 23.0)

  dots = Region.whole(map).snapped_dots_by_count(20, Picture { width: 33, height: 1 })
  expect dots.all(dot => dot.pixel.column == 23)
}
