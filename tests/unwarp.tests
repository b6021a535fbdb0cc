import pointwarp { Cell, DensityMap, Point, Region }
import ./model { Input, Sketch, gap, lattice }

test "a warped point maps back to its input" (sketch: Sketch, inputs: [Input]) {
  map = sketch.model().build()
  region = Region.whole(map) catch :weightless { return }
  for input in inputs {
    back = region.unwarp(region.warp(input.point()).position)
    expect back.is_in_square() and gap(back, input.point()) <= map.tolerance()
  }
}

test "the inputs that lead to a cell cover its share of the square" (sketch: Sketch) {
  model = sketch.model()
  map = model.build()
  region = Region.whole(map) catch :weightless { return }
  for i, weight in model.weights {
    if weight == 0 { continue }

    // These two positions span the middle quarter of the cell.
    (x, y) = (F64(i % model.width), F64(i / model.width))
    (width, height) = (F64(model.width), F64(model.height))
    low = region.unwarp(Point { x: (x + 0.25) / width, y: (y + 0.25) / height })
    high = region.unwarp(Point { x: (x + 0.75) / width, y: (y + 0.75) / height })
    area = 4.0 * (high.x - low.x) * (high.y - low.y)
    expect area.is_near(F64(weight) / F64(model.weights.sum()), 1e-13)
  }
}

test "a point maps back from the far end of a long, nearly empty map" {
  var map = DensityMap(10_001, 1, List.filled(10_001, 0))
  map.set(Cell { column: 10_000, row: 0 }, 1)
  expect map.tolerance().is_near(1.0001e-10, 1e-20)

  region = Region.whole(map)
  for input in lattice(100) + [Point { x: 0.0, y: 0.0 }, Point { x: 1.0, y: 1.0 }] {
    expect gap(region.unwarp(region.warp(input).position), input) <= map.tolerance()
  }
}

test "a position that no point lands on can't be mapped back" {
  map = DensityMap(2, 1, [1, 0])
  region = Region.whole(map)
  expect region.unwarp(Point { x: 0.75, y: 0.5 }) fails :unreachable(Cell { column: 1, row: 0 })
  expect region.unwarp(Point { x: each(-0.1, 1.1, F64.nan()), y: 0.5 }) fails :off_square(_)
}
