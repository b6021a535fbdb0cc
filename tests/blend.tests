import pointwarp { Blend, Cell, DensityMap, Layer, Point, Rect, Region, Scale }
import ./helpers/generators { Input, LayerSketch, Mass, Sketch }
import ./helpers/maps { blend_of }
import ./helpers/points { gap, lattice }

test "a blend agrees with its layers" (sketches: [LayerSketch], inputs: [Input]) {
  usable = sketches.filter(layer => layer.sketch.model().masked(layer.rect()).weights.sum() > 0)
  maps = usable.map(layer => layer.sketch.model().build())
  models = usable.map(layer => layer.sketch.model().masked(layer.rect()))
  shares = usable.map(layer => layer.share.weight())
  var layers = List<Layer>()
  for i, map in maps {
    layers.push(Layer { region: Region.within(map, usable[i].rect()), share: shares[i] })
  }

  if shares.sum() == 0 {
    expect Blend(layers) fails :weightless
    return
  }

  blend = Blend(layers)
  for input in inputs {
    sample = blend.warp(input.point())
    expect shares[sample.layer] > 0 and models[sample.layer].density(sample.position) > 0.0
    expect maps[sample.layer].cell_at(sample.position) == sample.cell

    var expected = 0.0
    for i, model in models {
      expected += F64(shares[i]) / F64(shares.sum()) * model.density(sample.position)
    }

    expect sample.density.is_near(expected, expected * 1e-13)
    expect blend.density(sample.position) == sample.density

    back = blend.unwarp(sample.layer, sample.position)
    expect gap(back, input.point()) <= maps[sample.layer].tolerance()
  }
}

test "points land as often as the combined density says" {
  (coarse, fine) = (DensityMap(2, 1, [1, 3]), DensityMap(3, 2, [5000, 0, 1000, 0, 2000, 9000]))
  blend = Blend([
    Layer { region: Region.whole(coarse), share: 2 },
    Layer { region: Region.whole(fine), share: 5 },
    Layer { region: Region.within(fine, Rect { left: 1, top: 0, right: 3, bottom: 2 }), share: 1 },
  ])

  // The density is constant in each of these 6 by 2 bins.
  bins = DensityMap(6, 2, List.filled(12, 0))
  var counts = [0; 12]
  for input in lattice(12_000) {
    bin = bins.cell_at(blend.warp(input).position)
    counts[bin.row * 6 + bin.column] += 1
  }

  for i, count in counts {
    middle = Point { x: (F64(i % 6) + 0.5) / 6.0, y: (F64(i / 6) + 0.5) / 2.0 }
    expect F64(count).is_near(1000.0 * blend.density(middle), 5.0)
  }
}

test "a point's density counts the layers that it didn't come from" {
  (left, even) = (DensityMap(2, 1, [7, 0]), DensityMap(1, 1, [1000]))
  blend = blend_of([left, even], [3, 1])

  overlapped = blend.warp(Point { x: 0.8, y: 0.5 })
  expect overlapped.layer == 1 and overlapped.density == 0.75 * 2.0 + 0.25
  expect blend.warp(Point { x: 0.95, y: 0.5 }).density == 0.25
}

test "the density is zero just where no layer with a share reaches" {
  most = Int.max_value() - 1
  (left, right) = (DensityMap(3, 1, [most, 1, 0]), DensityMap(3, 1, [0, 0, 1]))
  first_column = Rect { left: 0, top: 0, right: 1, bottom: 1 }
  blend = Blend([
    Layer { region: Region.within(left, first_column), share: most },
    Layer { region: Region.whole(left), share: 1 },
    Layer { region: Region.whole(right), share: 0 },
  ])

  // The middle cell is the faintest part of the faintest layer that there can be.
  expect [0.1, 0.5, 0.9].map(x => blend.density(Point { x, y: 0.5 }))
    == [3.0, F64(3).ldexp(-126), 0.0]
}

// Returns how many of 1,001 points go to the first map, if each map's total is its share.
fn points_for_first(first: [Int], second: [Int]) -> Int {
  maps = [DensityMap(2, 1, first), DensityMap(2, 1, second)]
  blend = Blend(maps.map(map => Layer { region: Region.whole(map), share: map.total() }))
  lattice(1001).count(input => blend.warp(input).layer == 0)
}

test "totals only serve as shares if the maps have the same scale" {
  (dim, bright) = ([1.0, 1.0], [1000.0, 1000.0])
  scale = Scale.fit(dim[..] + bright)
  expect points_for_first(scale.weights(dim), scale.weights(bright)) == 1
  expect points_for_first(Scale.fit(dim).weights(dim), Scale.fit(bright).weights(bright)) == 339
}

test "a layer with no share gets no points, even at the edge of its strip" {
  map = DensityMap(1, 1, [1])
  blend = Blend([0, 1, 0, 1, 0].map(share => Layer { region: Region.whole(map), share }))
  expect [0.0, 0.5, 1.0].map(x => blend.warp(Point { x, y: 0.0 }).layer) == [1, 3, 3]
  expect blend.unwarp(each(-1, 0, 2, 5), Point { x: 0.5, y: 0.5 }) fails :unused_layer(_)
}

test "shares and points that make no sense are refused" {
  map = DensityMap(1, 1, [1])
  region = Region.whole(map)
  expect Blend([]) fails :weightless
  expect Blend([Layer { region, share: -1 }]) fails :negative_weight(-1)
  expect Blend([Int.max_value(), 1].map(share => Layer { region, share })) fails :too_heavy

  blend = Blend([Layer { region, share: 1 }])
  bad = Point { x: F64.nan(), y: 0.5 }
  expect blend.warp(bad) fails :off_square(_)
  expect blend.density(bad) fails :off_square(_)
  expect blend.unwarp(0, bad) fails :off_square(_)
}

test "a position that's mapped back comes back through its layer" (
  sketch: Sketch,
  masses: [Mass],
  place: Input,
) {
  model = sketch.model()
  map = model.build()
  region = Region.whole(map) catch :weightless { return }
  shares = [1] + masses.first_items(3).map(mass => mass.weight())
  blend = Blend(shares.map(share => Layer { region, share }))
  for layer, share in shares {
    if share == 0 { continue }

    for i in 0..model.weights.size {
      position = model.position_in(i, place.point())
      chance = F64(share) / F64(shares.sum()) * model.density(position) / F64(model.weights.size)
      input = blend.unwarp(layer, position) catch :unreachable(_) {
        expect chance < 1e-14
        continue
      }

      again = blend.warp(input)
      expect again.layer == layer and again.cell == map.cell_at(position)
      expect gap(again.position, position) <= 2e-15 / chance
    }
  }
}

test "a position at the square's far edge doesn't come back through the next layer" {
  map = DensityMap(1, 1, [1])
  blend = blend_of([map, map], [1, 1])
  position = Point { x: 1.0, y: 0.5 }
  again = blend.warp(blend.unwarp(0, position))
  expect again.layer == 0 and gap(again.position, position) < 1e-14
}

test "a position outside one layer's rectangle only maps back through the other" {
  (halves, flat) = (DensityMap(2, 1, [1, 1]), DensityMap(1, 1, [1]))
  west = Region.within(halves, Rect { left: 0, top: 0, right: 1, bottom: 1 })
  blend = Blend([west, Region.whole(flat)].map(region => Layer { region, share: 1 }))
  position = Point { x: 0.75, y: 0.5 }
  expect blend.density(position) == 0.5
  expect blend.unwarp(0, position) fails :unreachable(Cell { column: 1, row: 0 })
  expect blend.unwarp(1, position) == Point { x: 0.875, y: 0.5 }
}
