import pointwarp { DensityMap, Picture, Pixel, Problem, Rect, Region, SnappedDot }
import ./helpers/maps { hill, hill_and_lane, map_by, ones }
import ./helpers/points { gap }

fn picture(width: Int, height: Int) -> Picture { Picture { width, height } }

fn pixels(dots: [SnappedDot]) -> List<(Int, Int)> {
  dots.map(dot => (dot.pixel.column, dot.pixel.row))
}

fn towns() -> DensityMap { DensityMap(3, 2, [300, 0, 100, 0, 200, 0]) }

test "each dot moves to the middle of the pixel that it's in" {
  map = DensityMap(1, 1, [3])
  region = Region.whole(map)
  dots = region.snapped_dots_by_worth(1, picture(10, 10))
  expect pixels(dots) == [(5, 5), (2, 0), (0, 6)]
  expect dots.map(dot => (dot.position.x, dot.position.y))
    == [(0.55, 0.55), (0.25, 0.05), (0.05, 0.65)]
  expect pixels(region.snapped_dots_by_worth(1, picture(100, 50))) == [(50, 25), (25, 3), (0, 31)]
  expect pixels(region.snapped_dots_by_worth(1, picture(1_000_000, 1_000_000)))
    == [(500_000, 500_000), (254_877, 69_840), (9755, 639_680)]
}

test "snapped dots keep their order, and pixels needn't be square or a whole number to a cell" {
  map = towns()
  expect pixels(Region.whole(map).snapped_dots_by_worth(100, picture(15, 10)))
    == [(2, 2), (1, 0), (0, 3), (7, 7), (6, 5), (14, 4)]
  expect pixels(Region.whole(map).snapped_dots_by_worth(100, picture(100, 50)))
    == [(16, 12), (8, 1), (0, 15), (50, 37), (41, 26), (99, 23)]
}

test "the picture covers the whole map, even for a rectangle" {
  map = towns()
  east = Region.within(map, Rect { left: 1, top: 0, right: 3, bottom: 2 })
  expect pixels(east.snapped_dots_by_worth(100, picture(15, 10))) == [(7, 7), (6, 5), (14, 4)]
}

test "dots that land on one pixel are all kept" {
  map = towns()
  expect pixels(Region.whole(map).snapped_dots_by_count(12, picture(3, 2)))
    == List.filled(6, (0, 0)) + List.filled(4, (1, 1)) + List.filled(2, (2, 0))
  expect Region.whole(map).snapped_dots_by_count(0, picture(3, 2)).is_empty()
}

test "a hill's dots get a pixel each, and move by half a pixel at most" {
  map = hill()
  plain = Region.whole(map).dots_by_worth(146)
  dots = Region.whole(map).snapped_dots_by_worth(146, picture(640, 640))
  expect dots.size == 3009 and Set.of(pixels(dots)).size == 3009

  // Some dots are right on a line, so this allows for the rounding of the positions.
  for i, dot in dots {
    expect gap(dot.position, plain[i].position) <= 0.5 / 640.0 + F64.epsilon()
  }
}

test "a regular field of dots on the lines between pixels has no seams" {
  map = ones(360, 180)
  dots = Region.whole(map).snapped_dots_by_worth(1, picture(720, 360))
  expect dots.size == 64_800
  expect dots.count(dot => {
    dot.pixel != Pixel { column: 2 * dot.cell.column + 1, row: 2 * dot.cell.row + 1 }
  }) == 0
}

// In each map, the middle pixel is half in either cell, and its own middle counts as the second's.
test "a pixel that straddles two cells takes no dot into an empty one" {
  (across, down) = (DensityMap(2, 1, [1, 0]), DensityMap(1, 2, [1, 0]))
  expect Region.whole(across).dots_by_count(20).any(dot => dot.position.x > 1.0 / 3.0)
  expect Region.whole(down).dots_by_count(20).any(dot => dot.position.y > 1.0 / 3.0)
  expect pixels(Region.whole(across).snapped_dots_by_count(20, picture(3, 1)))
    == List.filled(20, (0, 0))
  expect pixels(Region.whole(down).snapped_dots_by_count(20, picture(1, 3)))
    == List.filled(20, (0, 0))
}

// The middle cell has a part of pixels 1 and 3, and the middle of neither.
test "a pixel that straddles the rectangle's edge takes no dot outside it" {
  map = DensityMap(3, 1, [1, 1, 1])
  middle = Region.within(map, Rect { left: 1, top: 0, right: 2, bottom: 1 })
  expect middle.dots_by_count(20).any(dot => dot.position.x < 0.4)
  expect middle.dots_by_count(20).any(dot => dot.position.x > 0.6)
  expect pixels(middle.snapped_dots_by_count(20, picture(5, 1))) == List.filled(20, (2, 0))
}

test "a pixel that straddles two cells with weight leaves each its fair count" {
  map = DensityMap(2, 1, [20, 20])
  dots = Region.whole(map).snapped_dots_by_worth(1, picture(3, 1))
  expect dots.count(dot => map.cell_at(dot.position).column == 0) == 20

  // The second cell's dots don't shun that pixel, since its middle is theirs.
  expect dots[20..].any(dot => dot.pixel.column == 1)
}

// The middle of pixel 22 of 33 is exactly 15/22, though cell_at rounds it into cell 14.
test "a pixel whose middle is on the line between two cells takes no dot into an empty one" {
  across = map_by(22, 1, (column, _) => 20 * (1 - column % 2))
  down = map_by(1, 22, (_, row) => 20 * (1 - row % 2))
  expected = List.filled_by(220, i => i / 20 * 3)
  expect pixels(Region.whole(across).snapped_dots_by_worth(1, picture(33, 1)))
    == expected.map(column => (column, 0))
  expect pixels(Region.whole(down).snapped_dots_by_worth(1, picture(1, 33)))
    == expected.map(row => (0, row))
}

test "neither cell takes a pixel that whole numbers put in one, and cell_at in the other" {
  map = map_by(22, 1, (_, _) => 20)
  dots = Region.whole(map).snapped_dots_by_worth(1, picture(33, 1))
  expect pixels(dots.filter(dot => dot.cell.column == 14)) == List.filled(20, (21, 0))
  expect pixels(dots.filter(dot => dot.cell.column == 15)) == List.filled(20, (23, 0))
}

test "a picture that's too coarse or too large is refused, even for no dots" {
  map = towns()
  bad = each(
    picture(2, 10),
    picture(15, 1),
    picture(0, 0),
    picture(-15, 10),
    picture(15, 1_000_001),
    picture(1_000_001, 10),
    picture(Int.max_value(), Int.min_value()),
  )

  first_column = Region.within(map, Rect { left: 0, top: 0, right: 1, bottom: 2 })
  for region in [Region.whole(map), first_column] {
    for worth in [100, 10_000] {
      expect region.snapped_dots_by_worth(worth, bad) fails :bad_picture(given, least)
        and given == bad
        and least == picture(3, 2)
    }

    for count in [12, 0] {
      expect region.snapped_dots_by_count(count, bad) fails :bad_picture(given, least)
        and given == bad
        and least == picture(3, 2)
    }
  }
}

test "a merged map needs a pixel for each of its own cells" {
  map = hill_and_lane()
  region = Region.whole(map)
  expect region.snapped_dots_by_count(3000, picture(200, 200)) fails :bad_picture(_, least)
    and least == picture(32, 224)

  dots = region.snapped_dots_by_count(3000, picture(32, 224))
  expect pixels(dots) == dots.map(dot => (dot.cell.column, dot.cell.row))
  expect dots.map(dot => dot.cell) == region.dots_by_count(3000).map(dot => dot.cell)
}

test "a bad worth or count is refused as it is without a picture, unless the picture is bad too" {
  map = towns()
  region = Region.whole(map)
  expect region.snapped_dots_by_worth(0, picture(15, 10)) fails :bad_worth(0)
  expect region.snapped_dots_by_count(-1, picture(15, 10)) fails :negative_count(-1)
  expect region.snapped_dots_by_count(1 << 27, picture(15, 10)) fails :too_many_dots(134_217_728)
  expect region.snapped_dots_by_worth(0, picture(2, 10)) fails :bad_picture(_, _)
  expect region.snapped_dots_by_count(-1, picture(2, 10)) fails :bad_picture(_, _)
}

test "a refusal of a picture gives the sizes allowed" {
  expect "{Problem.bad_picture(picture(2, 10), picture(3, 2))}"
    == "the picture has to be from 3 to 1000000 pixels wide and from 2 to 1000000 high, not 2 by 10"
  expect "{Problem.bad_picture(picture(3, 10), picture(3, 1_000_003))}"
    == "no picture fits this map, which needs at least 3 by 1000003 pixels, "
      + "and the limit is 1000000 on a side"
}
