import pointwarp { DensityMap, Point, Rect, Region }
import random
import ./helpers/crowding { crowding, dot_crowding }
import ./helpers/maps { hill, map_by, noise, ones, ring, thin_line, town }

fn expect_even(region: Region, worth: Int, count: Int, limit: F64) {
  dots = region.dots_by_worth(worth)
  expect dots.size == count
  expect crowding(:square_cells, region, dots.map(dot => dot.position)) < limit
}

test "dots are evenly spread on a hill, from a third to thirty in a cell" {
  (worth, count) = each((1464, 300), (146, 3009), (15, 29_286))
  map = hill()
  expect_even(Region.whole(map), worth, count, 0.05)
}

test "thousands of dots in one cell are evenly spread" {
  map = DensityMap(1, 1, [3000])
  expect_even(Region.whole(map), 1, 3000, 0.05)
}

test "dots that are many cells apart are evenly spread" {
  (worth, count) = each((20_000, 328), (5000, 1311), (1000, 6554))
  map = map_by(256, 256, (_, _) => 100)
  expect_even(Region.whole(map), worth, count, 0.1)
}

// The counts go up by a fifth at a time, to meet each way that a level's blocks can be filled.
test "a flat map's dots are evenly spread at any count, whatever its shape" {
  (width, height, limit) = each((128, 128, 0.04), (500, 30, 0.1), (3, 700, 0.05), (7, 5, 0.04))
  map = ones(width, height)
  for step in 0..16 {
    expect dot_crowding(:square_cells, Region.whole(map), 200 * 6.pow(step) / 5.pow(step)) < limit
  }
}

test "a rectangle's dots are evenly spread" {
  map = hill()
  region = Region.within(map, Rect { left: 3, top: 0, right: 27, bottom: 19 })
  expect dot_crowding(:square_cells, region, each(300, 2000)) < 0.05
}

// These are the limits that README.md gives. A noisy map is at its worst near 2,700 and 10,000
// dots, where some blocks are due less than one dot and their neighbors more.
test "dots keep most of their spacing on a ring, a noisy map and a thin line" {
  expect dot_crowding(:square_cells, Region.whole(ring()), 2000) < 0.06
  expect dot_crowding(:square_cells, Region.whole(noise()), 2000) < 0.06
  for count in [2700, 9948] {
    expect dot_crowding(:square_cells, Region.whole(noise()), count) < 0.11
  }

  expect dot_crowding(:square_cells, Region.whole(thin_line()), 2000) < 0.03
}

// The last is the worst that a search found. The edge cuts through a row of blocks, whose dots
// are then squeezed toward those of the row above.
test "a strip that's only two dots high has more seams" {
  (width, height, count) = each((700, 3, 528), (1000, 20, 216), (11, 1024, 353))
  map = ones(width, height)
  expect dot_crowding(:square_cells, Region.whole(map), count) < 0.15
}

// A street that runs the whole way across or down a map.
fn street(map: DensityMap, is_upright: Bool, first: Int, end: Int) -> Region {
  Region.within(
    map,
    if is_upright {
      Rect { left: first, top: 0, right: end, bottom: map.height() }
    } else {
      Rect { left: 0, top: first, right: map.width(), bottom: end }
    },
  )
}

test "dots along a street on the line between two blocks don't bunch into pairs" {
  map = map_by(1024, 1024, (_, _) => 100)
  region = street(map, each(false, true), 511, 513)
  expect_even(region, 790, 259, 0.15)
  expect_even(region, 700, 293, 0.15)
  for count in 200..=600 by 10 { expect dot_crowding(:square_cells, region, count) < 0.2 }
}

test "nor do dots along a wider band" {
  map = ones(4096, 64)
  expect dot_crowding(:square_cells, street(map, false, 28, 36), 265) < 0.15
}

// Each street is moved a cell at a time across the line between two of the largest blocks. One
// that's cut unevenly has its two sides' dots at different rates, so some of those have to be
// abreast.
test "a street's dots are even wherever it lies, whatever its width and their count" {
  set_time_limit(120s)
  map = ones(1024, 1024)
  (is_upright, width) = (each(false, true), each(1, 2, 3, 4, 5, 6, 8, 12))
  var crowded = List<F64>()
  for before in 0..width {
    region = street(map, is_upright, 512 - before, 512 - before + width)
    for step in 0..10 {
      crowded.push(dot_crowding(:square_cells, region, 200 * 6.pow(step) / 5.pow(step)))
      expect crowded[crowded.size - 1] < if 2 * before % width == 0 { 0.15 } else { 0.2 }
    }
  }

  expect crowded.sum() / F64(crowded.size) < 0.08
}

// This is the worst that a search found, which README.md gives.
test "a street that's cut unevenly has more seams" {
  map = ones(1024, 1024)
  expect dot_crowding(:square_cells, street(map, false, 501, 515), 448).is_near(0.22, 0.01)
}

test "a town's streets have even dots, whether or not they're on the lines between blocks" {
  (on_lines, off_lines) = (town(1), town(0))
  expect_even(Region.whole(on_lines), 750, 4233, 0.15)
  expect_even(Region.whole(off_lines), 750, 4233, 0.05)
  for count in 3000..=5000 by 100 {
    expect dot_crowding(:square_cells, Region.whole(on_lines), count) < 0.2
  }
}

test "the measure sees that about half of random points are crowded" {
  var rng = random.new(1)
  map = ones(500, 30)
  positions = List.filled_by(2000, _ => Point { x: rng.float(), y: rng.float() })
  expect 0.45 < crowding(:square_cells, Region.whole(map), positions) < 0.65
}
