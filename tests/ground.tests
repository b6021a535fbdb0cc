// A merged map's dots are even on the ground of its first layer that has a share.
import pointwarp { Blend, Cell, DensityMap, Layer, Point, Rect, Region }
import ./helpers/crowding { Ground, dot_crowding }
import ./helpers/maps { blend_of, hill, hill_and_lane, lane, ones }
import ./helpers/points { gap }

test "a hill's dots stay even when it's merged with a map of another shape" {
  (other, count) = each(
    (lane(1, 7), 3000),
    (lane(7, 1), 3000),
    (lane(1, 9), 5000),
    (ones(20, 32), 1000),
    (ones(20, 32), 3000),
  )

  map = blend_of([hill(), other], [5, 1]).merged()
  expect dot_crowding(:sides(1, 1), Region.whole(map), count) < 0.15
}

test "a merged map's dots don't stand in upright lines" {
  map = hill_and_lane()
  expect map.width() == 32 and map.height() == 224

  // Each column is cut into ten upright strips, and these are the dots in the nth strips of them
  // all.
  var strips = [0; 10]
  for dot in Region.whole(map).dots_by_count(3000) {
    strips[(dot.position.x * 320.0).to_int_clamped(0, 319) % 10] += 1
  }

  expect strips.all(count => 240 <= count <= 360)
}

test "two world grids merge into a map whose dots are even on the world" {
  map = blend_of([ones(360, 180), ones(360, 181)], [1, 1]).merged()
  expect map.width() == 360 and map.height() == 32_580
  expect dot_crowding(:sides(2, 1), Region.whole(map), 5000) < 0.15
}

test "a layer with no share doesn't set the ground" {
  (plain, led) = (hill_and_lane(), blend_of([ones(5, 1), hill(), lane(1, 7)], [0, 5, 1]).merged())
  expect Region.whole(led).dots_by_count(3000) == Region.whole(plain).dots_by_count(3000)
}

test "the order of the layers changes only the dots' positions" {
  (across, down) = (DensityMap(2, 1, [1, 3]), ones(1, 2))
  maps = [blend_of([across, down], [1, 1]).merged(), blend_of([down, across], [1, 1]).merged()]
  cells = List.filled_by(4, i => Cell { column: i % 2, row: i / 2 })
  expect cells.all(cell => maps[0].weight(cell) == maps[1].weight(cell))

  dots = maps.map(map => Region.whole(map).dots_by_count(16))
  expect dots[0] != dots[1]
  for i, map in maps {
    expect map.width() == 2 and map.height() == 2
    expect cells.map(cell => dots[i].count(dot => dot.cell == cell)) == [3, 5, 3, 5]

    sample = Region.whole(map).warp(Point { x: 0.625, y: 0.25 })
    expect gap(sample.position, Point { x: 0.7, y: 0.25 }) < 1e-14 and sample.density == 1.25
  }
}

test "a layer's rectangle doesn't change the ground" {
  (flat, thirds) = (ones(4, 2), ones(1, 3))
  west = Region.within(flat, Rect { left: 0, top: 0, right: 2, bottom: 2 })
  limited = Blend([west, Region.whole(thirds)].map(region => Layer { region, share: 1 })).merged()
  masked = blend_of([DensityMap(4, 2, [1, 1, 0, 0, 1, 1, 0, 0]), thirds], [1, 1]).merged()
  expect Region.whole(limited).dots_by_count(500) == Region.whole(masked).dots_by_count(500)
}

test "a merged map's ground carries over when it's merged again" {
  map = blend_of([hill_and_lane()], [1]).merged()
  expect dot_crowding(:sides(1, 1), Region.whole(map), 3000) < 0.15
}

// The cells come out square, wide or tall, by up to 181 times, with anything from thousands of dots
// in each to one in hundreds. The last merge has a layer with no share ahead of a merged one.
test "dots are even on the first layer's ground, in a rectangle, after an edit and merged again" {
  set_time_limit(120s)
  first = each(hill(), ones(1, 1), ones(12, 6), ones(5, 40))
  (width, height) = each((1, 1), (1, 3), (7, 1), (10, 9), (3, 35), (1, 181), (181, 2))
  ground = Ground.sides(first.width(), first.height())
  merged = blend_of([first, ones(width, height)], [3, 1]).merged()

  var edited = copy merged
  edited.set(Cell { column: 0, row: 0 }, merged.total() / (merged.width() * merged.height()) / 2)
  rect = Rect { left: merged.width() / 5, top: merged.height() / 3, right: 9999, bottom: 9999 }
  again = blend_of([ones(11, 1), merged, ones(1, 3)], [0, 1, 1]).merged()
  regions = [
    Region.whole(merged),
    Region.within(merged, rect),
    Region.whole(edited),
    Region.whole(again),
  ]
  for region in regions {
    for count in [400, 700, 1300, 2700, 4400] { expect dot_crowding(ground, region, count) < 0.15 }
  }
}
