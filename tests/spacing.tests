import pointwarp { Blend, Cell, DensityMap, Layer, Point, Rect, Region }
import random
import ./helpers/crowding { crowding, dot_crowding, warp_crowding }
import ./helpers/maps { blend_of, hill, map_by, noise, ones, ring, thin_line }
import ./helpers/points { lattice }

fn square_grid(side: Size) -> List<Point> {
  List.filled_by(side * side, i => {
    Point { x: (F64(i % side) + 0.5) / F64(side), y: (F64(i / side) + 0.5) / F64(side) }
  })
}

fn crowding_by_layer(blend: Blend, inputs: [Point]) -> List<F64> {
  samples = inputs.map(input => blend.warp(input))
  List.filled_by(blend.layers.size, layer => {
    own = samples.filter(sample => sample.layer == layer).map(sample => sample.position)
    crowding(:unit_square, blend.layers[layer].region, own)
  })
}

test "even inputs don't bunch up" {
  map = hill()
  expect warp_crowding(:unit_square, Region.whole(map), lattice(1000)) == 0.0
}

test "a lattice keeps its spacing within each layer, whatever the shares" {
  (smooth, flat) = (hill(), ones(3, 5))
  corner = Region.within(smooth, Rect { left: 3, top: 0, right: 27, bottom: 19 })
  regions = [Region.whole(smooth), Region.whole(flat), corner]
  shares = each([1, 1, 1], [5, 2, 1], [1, 18, 1])
  blend = Blend(List.filled_by(3, i => Layer { region: regions[i], share: shares[i] }))
  expect crowding_by_layer(blend, lattice(2000)).all(crowded => crowded < 0.02)
}

test "a square grid keeps its spacing within each of two equal layers" {
  map = hill()
  blend = blend_of([map, map], [1, 1])
  expect crowding_by_layer(blend, square_grid(56)) == [0.0, 0.0]
}

// On the hill, neighboring columns are cut at nearly the same height, so it has hardly any seams.
test "a lattice keeps most of its spacing across the seams of a ring or a noisy map" {
  part = Rect { left: 13, top: 41, right: 170, bottom: 200 }
  for map in [ring(), noise()] {
    for region in [Region.whole(map), Region.within(map, part)] {
      expect warp_crowding(:unit_square, region, lattice(2000)) < 0.05
    }
  }
}

test "a merged blend keeps the points of equal layers apart" {
  (map, layers) = each((hill(), 2), (DensityMap(1, 1, [1]), 8))
  merged = Blend(List.filled(layers, Layer { region: Region.whole(map), share: 1 })).merged()
  expect warp_crowding(:unit_square, Region.whole(merged), lattice(each(2000, 3000))) < 0.01
}

test "a merged blend of different layers is as even as one map of their summed weights" {
  island = DensityMap(24, 24, List.filled_by(24 * 24, i => {
    max(100 - (i % 24 - 12).pow(2) - (i / 24 - 12).pow(2), 0)
  }))

  flat = ones(3, 2)
  blend = blend_of([island, flat], [1, 1])

  by_hand = DensityMap(24, 24, List.filled_by(24 * 24, i => {
    weight = island.weight(Cell { column: i % 24, row: i / 24 }) else panic("it's on the map")
    weight * 24 * 24 + island.total()
  }))

  (merged, count) = (blend.merged(), each(2000, 3000))
  crowded = warp_crowding(:unit_square, Region.whole(merged), lattice(count))
  expect crowded == warp_crowding(:unit_square, Region.whole(by_hand), lattice(count))
    and crowded < 0.05

  unmerged = lattice(count).map(input => blend.warp(input).position)
  expect crowding(:unit_square, Region.whole(merged), unmerged) > 0.2
}

// The rest show that the measure does see crowding, and are the limits that README.md gives.

test "about half of random points are crowded" {
  var rng = random.new(1)
  map = hill()
  blend = blend_of([map, map], [1, 1])
  inputs = List.filled_by(2000, _ => Point { x: rng.float(), y: rng.float() })
  expect crowding_by_layer(blend, inputs).all(crowded => 0.45 < crowded < 0.65)
}

test "a blend's own warp doesn't keep the points of two layers apart" {
  map = hill()
  region = Region.whole(map)
  blend = Blend([1, 1].map(share => Layer { region, share }))
  expect crowding(:unit_square, region, square_grid(56).map(input => blend.warp(input).position))
    == 1.0

  // A lattice doesn't help. How crowded it gets depends on its count.
  (count, crowded) = each((2000, 0.12), (3000, 0.98))
  positions = lattice(count).map(input => blend.warp(input).position)
  expect crowding(:unit_square, region, positions).is_near(crowded, 0.01)
}

test "a square grid can miss a small layer altogether, and a lattice doesn't" {
  map = hill()
  blend = blend_of([map, map], [99, 1])
  expect square_grid(32).count(input => blend.warp(input).layer == 1) == 0
  expect lattice(1024).count(input => blend.warp(input).layer == 1) == 10
}

test "a square grid that's stretched eight times falls into lines, and a lattice doesn't" {
  (flat, band) = (DensityMap(1, 1, [1]), DensityMap(8, 1, [0, 0, 0, 1, 0, 0, 0, 0]))
  blend = blend_of([flat, flat], [7, 1])
  expect crowding_by_layer(blend, square_grid(32)) == [0.0, 1.0]
  expect crowding_by_layer(blend, lattice(1024)) == [0.0, 0.0]

  narrow = Region.whole(band)
  expect warp_crowding(:unit_square, narrow, square_grid(32)) == 1.0
  expect warp_crowding(:unit_square, narrow, lattice(1024)) == 0.0
}

test "a thin slanting line has more seams" {
  line = thin_line()
  expect 0.1 < warp_crowding(:unit_square, Region.whole(line), lattice(each(500, 2000))) < 0.15
}

test "a narrow diagonal band crowds over a quarter of a few hundred points or dots" {
  map = map_by(1024, 1024, (column, row) => max(8 - (column - row).abs(), 0))
  region = Region.whole(map)
  expect 0.25 < warp_crowding(:unit_square, region, lattice(300)) < 0.3
  expect 0.25 < dot_crowding(:square_cells, region, 300) < 0.3
}
