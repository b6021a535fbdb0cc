import pointwarp { Blend, Cell, DensityMap, Layer, Point, Problem, Rect, Region }
import ./helpers/generators { Input, LayerSketch }
import ./helpers/maps { blend_of, ones }
import ./helpers/model { Model, expect_exact_subtotals }
import ./helpers/points { gap }

fn model_of(map: DensityMap) -> Model {
  weights = List.filled_by(map.width() * map.height(), i => {
    cell = Cell { column: i % map.width(), row: i / map.width() }
    Int(map.weight(cell) else panic("the cell is on the map"))
  })

  Model { width: map.width(), height: map.height(), weights }
}

// A density of 0 has to be exact.
fn expect_densities(map: DensityMap, width: Int, height: Int, densities: [F64]) {
  expect map.width() == width and map.height() == height and densities.size == width * height
  (model, region) = (model_of(map), Region.whole(map))
  for i, density in densities {
    middle = model.position_in(i, Point { x: 0.5, y: 0.5 })
    expect region.density(middle).is_near(density, density * 1e-6)
    expect (model.weights[i] == 0) == (density == 0.0)
  }
}

// Tries each number in turn.
fn first_multiple_of_all(sides: [Int]) -> Int {
  var multiple = 1
  while not sides.all(side => multiple % side == 0) { multiple += 1 }
  multiple
}

// Three layers keep the merged map small.
test "a merged map agrees with its layers" (sketches: [LayerSketch; 3], inputs: [Input]) {
  usable = sketches.filter(layer => layer.sketch.model().masked(layer.rect()).weights.sum() > 0)
  maps = usable.map(layer => layer.sketch.model().build())
  blend = Blend(List.filled_by(maps.size, i => {
    Layer { region: Region.within(maps[i], usable[i].rect()), share: usable[i].share.weight() }
  })) catch :weightless {
    return
  }

  counted = usable.filter(layer => layer.share.weight() > 0)
  models = counted.map(layer => layer.sketch.model().masked(layer.rect()))
  shares = counted.map(layer => layer.share.weight())
  merged = blend.merged()
  expect merged.width() == first_multiple_of_all(models.map(model => model.width))
  expect merged.height() == first_multiple_of_all(models.map(model => model.height))
  expect merged.total() <= Int.max_value() / 2000

  region = Region.whole(merged)
  cells = F64(merged.width() * merged.height())
  for input in inputs {
    // One position is anywhere in the square, and one is where a point landed.
    anywhere = merged.cell_at(input.point())
    sample = region.warp(input.point())
    expect blend.density(sample.position) > 0.0
    for cell in [anywhere, sample.cell] {
      var fraction = 0.0
      for i, model in models {
        (across, down) = (merged.width() / model.width, merged.height() / model.height)
        weight = model.weights[cell.row / down * model.width + cell.column / across]
        of_layer = F64(weight) / F64(model.weights.sum()) / F64(across * down)
        fraction += F64(shares[i]) / F64(shares.sum()) * of_layer
      }

      found = F64(merged.weight(cell) else panic("the cell is on the map")) / F64(merged.total())
      expect (found == 0.0) == (fraction == 0.0)
      expect fraction * (1.0 - 1e-6) <= found <= max(fraction, 1e-9) * (1.0 + 1e-6)
    }

    if sample.density >= 1e-9 * cells {
      expect blend.density(sample.position).is_near(sample.density, sample.density * 1e-6)
    }
  }
}

test "maps of different sizes merge into one that maps back with no layer named" {
  maps = [DensityMap(2, 1, [1, 3]), DensityMap(3, 1, [0, 0, 5])]
  merged = blend_of(maps, [1, 1]).merged()
  expect_densities(merged, 6, 1, [0.25, 0.25, 0.25, 0.75, 2.25, 2.25])

  (region, input) = (Region.whole(merged), Point { x: 0.75, y: 0.5 })
  sample = region.warp(input)
  expect gap(sample.position, Point { x: 8.0 / 9.0, y: 0.5 }) < 1e-7 and sample.cell.column == 5
  expect gap(region.unwarp(sample.position), input) <= merged.tolerance()
}

test "a merge counts each layer's rectangle and share, and leaves out a layer with none" {
  (towns, east, unused) =
    (DensityMap(3, 2, [3, 0, 3, 0, 2, 0]), DensityMap(2, 1, [0, 7]), ones(7, 5))
  blend = Blend([
    Layer { region: Region.within(towns, Rect { left: 0, top: 0, right: 3, bottom: 1 }), share: 3 },
    Layer { region: Region.whole(east), share: 1 },
    Layer { region: Region.whole(unused), share: 0 },
  ])

  (top, bottom) = ([2.25, 2.25, 0.0, 0.5, 2.75, 2.75], [0.0, 0.0, 0.0, 0.5, 0.5, 0.5])
  expect_densities(blend.merged(), 6, 2, top[..] + bottom)
}

test "the largest weights and shares merge, and the faintest cell keeps some weight" {
  most = Int.max_value()
  (heavy, faint) = (DensityMap(3, 1, [most, 0, 0]), DensityMap(3, 1, [most - 1, 0, 1]))
  merged = blend_of([heavy, faint], [most - 1, 1]).merged()

  expect Region.whole(merged).density(Point { x: 0.1, y: 0.5 }).is_near(3.0, 3e-6)
  expect model_of(merged).weights[1..] == [0, 1]
}

// If each layer were rounded by itself, the cell would gain a step for each of them.
test "a cell with a billionth of the weight keeps its density, however many layers make it up" {
  map = DensityMap(2, 1, [999_999_999, 1])
  blend = Blend(List.filled(each(1, 8, 10_000), Layer { region: Region.whole(map), share: 7 }))
  expect_densities(blend.merged(), 2, 1, [2.0 - 2e-9, 2e-9])
}

test "cells that have just over a billionth of the weight each keep their density" {
  weights = List.filled_by(50, i => if i == 0 { 999_000_000_000 } else { 1000 + i })
  map = DensityMap(50, 1, weights)
  merged = blend_of([map], [1]).merged()
  expect_densities(merged, 50, 1, weights.map(weight => 50.0 * F64(weight) / F64(weights.sum())))
}

// In floats, 1 / 49 * 49 is less than 1.
test "a merged cell isn't read from its neighbor when their edge is rounded" {
  stripes = List.filled_by(49, i => i % 2)
  (width, height) = each((49, 1), (1, 49))
  map = DensityMap(width, height, stripes)
  merged = blend_of([map], [1]).merged()
  expect_densities(merged, width, height, stripes.map(weight => F64(weight) * 49.0 / 24.0))
}

test "an edit to a layer's map or to the merged map leaves the other alone" {
  var first = DensityMap(2, 1, [1, 3])
  second = DensityMap(3, 1, [0, 0, 5])
  var merged = Blend([
    Layer { region: Region.whole(first), share: 1 },
    Layer { region: Region.whole(second), share: 1 },
  ]).merged()

  var model = model_of(merged)
  first.set(Cell { column: 0, row: 0 }, 100)
  expect_exact_subtotals(merged, model)

  model.weights[0] = 1000 * merged.total()
  merged.set(Cell { column: 0, row: 0 }, model.weights[0])
  expect_exact_subtotals(merged, model)
  expect model_of(first).weights == [100, 3] and model_of(second).weights == [0, 0, 5]
}

test "a merged map can be warped in a batch, kept to a rectangle and blended again" {
  maps = [DensityMap(2, 1, [1, 3]), DensityMap(3, 1, [0, 0, 5])]
  merged = blend_of(maps, [1, 1]).merged()
  middle = Region.within(merged, Rect { left: 2, top: 0, right: 4, bottom: 1 })
  samples = middle.warp_all([0.0, 0.24, 0.26, 1.0].map(x => Point { x, y: 0.5 }))
  expect samples.map(sample => sample.cell.column) == [2, 2, 3, 3]

  west = DensityMap(2, 1, [1, 0])
  again = Blend([middle, Region.whole(west)].map(region => Layer { region, share: 1 })).merged()
  expect_densities(again, 6, 1, [1.0, 1.0, 1.75, 2.25, 0.0, 0.0])
}

test "a merge that's too large is refused, and its blend still warps" {
  primes = [2, 3, 5, 7, 11, 13, 17, 19, 23, 29, 31, 37, 41, 43, 47, 53, 59]
  sizes: List<(Int, Int)> = each(
    [(8193, 1), (1, 8192)],
    [(1920, 1080), (1024, 1024)],
    primes.map(prime => (prime, 1)),
    primes.map(prime => (1, prime)),
    // Each side fits, but the number of cells doesn't even fit in an Int.
    [(65_536, 1), (65_535, 1), (1, 65_536), (1, 65_535)],
  )

  maps = sizes.map(((width, height)) => ones(width, height))
  blend = blend_of(maps, List.filled(maps.size, 1))
  expect blend.merged() fails :too_large(67_108_864)
  expect blend.warp(Point { x: 0.7, y: 0.2 }).density.is_near(1.0, 1e-12)
}

test "a layer with no share can't make a merge too large" {
  (wide, tall) = (ones(8193, 1), ones(1, 8192))
  merged = blend_of([wide, tall], [0, 1]).merged()

  expect merged.width() == 1 and merged.height() == 8192
}

test "a merge's refusal gives the limit" {
  expect "{Problem.too_large(1 << 26)}" == "the merged map would have more than 67108864 cells"
}
