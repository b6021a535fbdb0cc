import pointwarp { Cell, DensityMap, Point, Region }
import ./helpers/generators { Input, Insets, Sketch }
import ./helpers/points { gap, lattice }

test "a warped point maps back to its input" (sketch: Sketch, inputs: [Input]) {
  map = sketch.model().build()
  region = Region.whole(map) catch :weightless { return }
  for input in inputs {
    back = region.unwarp(region.warp(input.point()).position)
    expect back.is_in_square() and gap(back, input.point()) <= map.tolerance()
  }
}

test "the inputs that lead to a cell cover its share of the square" (sketch: Sketch) {
  model = sketch.model()
  map = model.build()
  region = Region.whole(map) catch :weightless { return }
  for i, weight in model.weights {
    if weight == 0 { continue }

    // These two positions span the middle quarter of the cell.
    (x, y) = (F64(i % model.width), F64(i / model.width))
    (width, height) = (F64(model.width), F64(model.height))
    area = {
      low = region.unwarp(Point { x: (x + 0.25) / width, y: (y + 0.25) / height })
      high = region.unwarp(Point { x: (x + 0.75) / width, y: (y + 0.75) / height })
      4.0 * (high.x - low.x) * (high.y - low.y)
    } catch :unreachable(_) {
      0.0
    }

    expect area.is_near(F64(weight) / F64(model.weights.sum()), 1e-13)
  }
}

test "a point maps back from the far end of a long, nearly empty map" {
  var map = DensityMap(10_001, 1, List.filled(10_001, 0))
  map.set(Cell { column: 10_000, row: 0 }, 1)
  expect map.tolerance().is_near(1.0001e-10, 1e-20)

  region = Region.whole(map)
  for input in lattice(100) + [Point { x: 0.0, y: 0.0 }, Point { x: 1.0, y: 1.0 }] {
    expect gap(region.unwarp(region.warp(input).position), input) <= map.tolerance()
  }
}

test "a position that no point lands on can't be mapped back" {
  map = DensityMap(2, 1, [1, 0])
  region = Region.whole(map)
  expect region.unwarp(Point { x: 0.75, y: 0.5 }) fails :unreachable(Cell { column: 1, row: 0 })
  expect region.unwarp(Point { x: each(-0.1, 1.1, F64.nan()), y: 0.5 }) fails :off_square(_)
}

test "a position that's mapped back is warped to where it was" (
  sketch: Sketch,
  insets: Insets,
  place: Input,
) {
  model = sketch.model()
  map = model.build()
  masked = model.masked(insets.rect(model))
  region = Region.within(map, insets.rect(model)) catch :weightless { return }
  for i in 0..model.weights.size {
    position = model.position_in(i, place.point())
    share = masked.density(position) / F64(model.weights.size)
    input = region.unwarp(position) catch :unreachable(_) {
      expect share < 1e-14
      continue
    }

    again = region.warp(input)
    expect again.cell == map.cell_at(position)
    expect gap(again.position, position) <= 2e-15 / share
  }
}

test "a position at a cell's far edge doesn't come back across a gap" {
  map = DensityMap(4, 1, [1000, 1, 0, 1])
  region = Region.whole(map)
  position = Point { x: 0.5 - 1e-14, y: 0.25 }
  expect gap(region.warp(region.unwarp(position)).position, position) < 1e-13
}

test "a cell that's too faint for any input can't be mapped back" {
  map = DensityMap(4, 1, [1 << 60, 1, 0, 1 << 60])
  region = Region.whole(map)
  expect [F64(0.5).nextafter(0.0), 0.5].map(x => region.warp(Point { x, y: 0.5 }).cell.column)
    == [0, 3]
  expect region.unwarp(Point { x: 0.3, y: 0.5 }) fails :unreachable(Cell { column: 1, row: 0 })

  // It still has its density.
  expect region.density(Point { x: 0.3, y: 0.5 }) == F64(4).ldexp(-61)
}
