// Cells that are each worth far less than a dot have to get about their share between them.
import pointwarp { Cell, DensityMap, Region }
import random
import ./helpers/maps { blend_of, lane, map_by }
import ./helpers/road { Road }

// Returns the fraction of the dots that are in cells of weight 1.
fn light_share(map: DensityMap, worth: Int) -> F64 {
  dots = Region.whole(map).dots_by_worth(worth)
  F64(dots.count(dot => map.weight(dot.cell) == 1)) / F64(dots.size)
}

test "the light cells of a checkerboard get their tenth of the dots" {
  light = each(0, 1)
  map = map_by(256, 256, (column, row) => if (column + row) % 2 == light { 1 } else { 9 })
  expect Region.whole(map).dots_by_worth(100).size == 3277
  expect 0.07 <= light_share(map, 100) <= 0.13
}

test "light stripes and squares get their tenth, whatever their size and the worth" {
  (across, down) = each((1, 0), (0, 1), (1, 1))
  (size, light) = (each(1, 2, 4, 8), each(0, 1))
  map = map_by(256, 256, (column, row) => {
    if (across * (column / size) + down * (row / size)) % 2 == light { 1 } else { 9 }
  })

  for worth in [25, 60, 100, 250] { expect 0.08 <= light_share(map, worth) <= 0.12 }
}

test "light cells get their tenth along a single row or column" {
  (width, height) = each((32_768, 1), (1, 32_768))
  light = each(0, 1)
  map = map_by(width, height, (column, row) => if (column + row) % 2 == light { 1 } else { 9 })
  for worth in [25, 60, 100] { expect 0.08 <= light_share(map, worth) <= 0.12 }
}

// Each block of 2 by 2 has one town. At these worths the towns are due less than a dot, about one,
// and several, so the spare dots are shared out in each of the ways that they can be.
test "light cells beside a town get their share, on any side of it" {
  corner = each(0..4)
  map = map_by(128, 128, (column, row) => if column % 2 + row % 2 * 2 == corner { 97 } else { 1 })
  for worth in [200, 99, 49, 30] { expect 0.024 <= light_share(map, worth) <= 0.036 }
}

test "light cells that are scattered at random get their share" {
  var rng = random.new(1)
  weights = List.filled_by(200 * 200, _ => if rng.below(10) == 0 { 21 } else { 1 })
  due = F64(weights.count(weight => weight == 1)) / F64(weights.sum())
  expect light_share(DensityMap(200, 200, weights), each(10, 30, 100)).is_near(due, 0.03)
}

// Returns a square map with no weight. If it's stretched, its cells are eight times as wide on the
// ground as they're high.
fn empty_map(side: Int, is_stretched: Bool) -> DensityMap {
  if not is_stretched { return map_by(side, side, (_, _) => 0) }
  var map = blend_of([lane(side, side / 8), lane(1, side)], [1, 1]).merged()
  for i in side * (side - 8)..side * side { map.set(Cell { column: i % side, row: i / side }, 0) }
  map
}

// The slopes are the simple fractions, which a pattern can fall into step with, and a fine sweep.
test "light cells beside a road get their tenth, on either side and at any slope" {
  set_time_limit(120s)
  var slopes = List.filled_by(101, i => (101, 2 * i - 100))
  for along in 1..=12 {
    for across in -along..=along {
      if along.gcd(across.abs()) == 1 { slopes.push((along, across)) }
    }
  }

  var map = empty_map(4096, each(false, true))
  for (along, across) in slopes {
    for (side, is_steep) in [(-1, false), (1, false), (-1, true), (1, true)] {
      road = Road { along, across, side, is_steep, inset: 1 }
      road.lay(edit map, 9, 1)
      for worth in [7, 12] { expect 0.08 <= light_share(map, worth) <= 0.12 }
      road.lay(edit map, 0, 0)
    }
  }
}

// This is the limit that README.md gives. Nearby blocks round alike, which keeps their dots apart.
test "a checkerboard with few dots can be far from its tenth either way" {
  (light, share) = each((0, 0.05), (1, 0.15))
  map = map_by(32, 32, (column, row) => if (column / 4 + row / 4) % 2 == light { 1 } else { 9 })
  expect light_share(map, 33).is_near(share, 0.01)
}
