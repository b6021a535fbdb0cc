import pointwarp { Cell, DensityMap, Point, Region }
import random
import ./helpers/generators { Input, Insets, Sketch }
import ./helpers/model { Model }
import ./helpers/points { lattice }

test "a point is rescaled within the cell whose share it falls in" {
  map = DensityMap(2, 2, [1, 1, 0, 2])
  sample = Region.whole(map).warp(Point { x: 0.625, y: 0.5 })
  expect sample.cell == Cell { column: 1, row: 1 } and sample.density == 2.0
  expect sample.position.x.is_near(0.75, 1e-14) and sample.position.y.is_near(0.625, 1e-14)
}

test "a point lands in a cell with weight, and has its density" (sketch: Sketch, inputs: [Input]) {
  model = sketch.model()
  map = model.build()
  total = model.weights.sum()
  if total == 0 {
    expect Region.whole(map) fails :weightless
    return
  }

  region = Region.whole(map)
  for input in inputs {
    sample = region.warp(input.point())
    expect (sample.position.x * F64(model.width)).to_int() == sample.cell.column
    expect (sample.position.y * F64(model.height)).to_int() == sample.cell.row

    weight = model.weights[sample.cell.row * model.width + sample.cell.column]
    expected = F64(weight) * F64(model.weights.size) / F64(total)
    expect weight > 0 and sample.density.is_near(expected, expected * 1e-14)
    expect region.density(sample.position) == sample.density
  }
}

test "a point right on a cut stays out of the empty cells on both sides" {
  // 1/49 is the first such fraction that doesn't give 1 when it's multiplied back.
  map = DensityMap(49, 1, List.filled_by(49, column => column % 2))
  region = Region.whole(map)
  for step in 0..=24 {
    cut = F64(step) / 24.0
    for x in [cut.nextafter(0.0), cut, cut.nextafter(1.0)] {
      expect map.cell_at(region.warp(Point { x, y: x }).position).column % 2 == 1
    }
  }
}

test "equal weights leave every point where it was" {
  (width, height) = each((1, 1), (1, 7), (5, 3), (16, 16), (100, 3))
  map = DensityMap(width, height, List.filled(width * height, 3))
  for input in lattice(50) {
    sample = Region.whole(map).warp(input)
    expect sample.position.x.is_near(input.x, 1e-13) and sample.position.y.is_near(input.y, 1e-13)
    expect sample.density.is_near(1.0, 1e-14)
  }
}

// Returns how far the counts in the cells are from their fair shares, as a root mean square.
fn unevenness(model: Model, inputs: [Point]) -> F64 {
  map = model.build()
  var counts = List.filled(model.weights.size, 0), squares = 0.0
  for input in inputs {
    cell = Region.whole(map).warp(input).cell
    counts[cell.row * model.width + cell.column] += 1
  }

  for i, weight in model.weights {
    squares += (F64(counts[i]) - F64(inputs.size * weight) / F64(model.weights.sum())).powi(2)
  }

  (squares / F64(counts.size)).sqrt()
}

test "even inputs fill the cells far more evenly than random ones" {
  var rng = random.new(each(1, 2, 3))
  model = Model { width: 7, height: 6, weights: List.filled_by(42, _ => rng.below(10)) }
  expect unevenness(model, lattice(10_000)) < 2.0
  expect unevenness(model, List.filled_by(10_000, _ => Point { x: rng.float(), y: rng.float() }))
    > 10.0
}

test "the far edges of the square belong to the last cells" {
  map = DensityMap(2, 1, [0, 5])
  expect Region.whole(map).density(Point { x: 1.0, y: 1.0 }) == 2.0
  expect Region.whole(map).density(Point { x: 0.0, y: 0.0 }) == 0.0
}

test "a point that isn't in the square is refused" {
  map = DensityMap(1, 1, [1])
  bad = each(-1e-300, 1.0000001, F64.nan(), F64.infinity())
  point = each(Point { x: bad, y: 0.5 }, Point { x: 0.5, y: bad })
  expect Region.whole(map).warp(point) fails :off_square(_)
  expect Region.whole(map).density(point) fails :off_square(_)
}

test "points follow an edit" {
  var map = DensityMap(2, 1, [1, 0])
  map.set(Cell { column: 0, row: 0 }, 0)
  expect Region.whole(map) fails :weightless
  map.set(Cell { column: 1, row: 0 }, 1)
  expect Region.whole(map).warp(Point { x: 0.0, y: 0.0 }).cell.column == 1
}

test "a batch gives the same samples as one point at a time" (sketch: Sketch, insets: Insets?) {
  model = sketch.model()
  map = model.build()
  region = match insets {
    none => Region.whole(map)
    some(edges) => Region.within(map, edges.rect(model))
  } catch :weightless {
    return
  }

  inputs = lattice(each(0, 1, 150))
  expect region.warp_all(inputs) == inputs.map(input => region.warp(input))
  expect region.warp_all(inputs + [Point { x: 2.0, y: 0.0 }]) fails :off_square(_)
}

test "a batch keeps its order, with inputs on cuts and edges" (sketch: Sketch, inputs: [Input]) {
  map = sketch.model().build()
  region = Region.whole(map) catch :weightless { return }

  // A batch goes down 64 points at a time, so these straddle the end of the first group.
  points = lattice(62) + inputs.map(input => input.point())
  expect region.warp_all(points) == points.map(point => region.warp(point))
}
