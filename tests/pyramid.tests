import pointwarp { Cell, DensityMap, Problem }
import ./helpers/generators { Mass, Sketch }
import ./helpers/model { Model, expect_exact_subtotals }

test "each subtotal of a new map is the sum of its cells" (sketch: Sketch) {
  model = sketch.model()
  expect_exact_subtotals(model.build(), model)
}

// A generated map has no more than five levels.
test "a tall pyramid has every subtotal, before and after an edit" {
  (width, height, top_level) = each((33, 20, 6), (257, 1, 9), (2, 128, 7))
  var model = Model { width, height, weights: List.filled_by(width * height, i => i * i % 11) }
  var map = model.build()
  expect map.top_level() == top_level
  expect_exact_subtotals(map, model)

  map.set(Cell { column: width - 1, row: height - 1 }, 1000)
  model.weights[width * height - 1] = 1000
  expect_exact_subtotals(map, model)
}

test "the blocks at an odd edge cover fewer cells" {
  map = DensityMap(3, 2, [1, 2, 3, 4, 5, 6])
  expect map.top_level() == 2 and map.total() == 21
  expect map.weight(Cell { column: 0, row: 1 }) == 4
  expect map.subtotal(1, Cell { column: 0, row: 0 }) == 12
  expect map.subtotal(1, Cell { column: 1, row: 0 }) == 9
}

test "there's nothing to read off the map or above its top" {
  map = DensityMap(3, 2, [1, 2, 3, 4, 5, 6])
  expect map.weight(Cell { column: each(-1, 3), row: 0 }) is none
  expect map.weight(Cell { column: 0, row: each(-1, 2) }) is none
  expect map.subtotal(each(-1, 3), Cell { column: 0, row: 0 }) is none
}

test "a map that makes no sense is refused" {
  expect DensityMap(0, 1, []) fails :bad_size(0, 1)
  expect DensityMap(-1, -1, [1]) fails :bad_size(-1, -1)
  expect DensityMap(1, Int.max_value(), [1]) fails :bad_size(1, _)
  expect DensityMap(1 << 32, 1 << 32, []) fails :wrong_count(0)
  expect DensityMap(2, 2, [1, 2, 3]) fails :wrong_count(3)
  expect DensityMap(2, 1, [5, -1]) fails :negative_weight(-1)
}

test "the weights may add up to the largest Int, and no more" {
  expect DensityMap(2, 1, [Int.max_value() - 1, 1]).total() == Int.max_value()
  expect DensityMap(2, 1, [Int.max_value(), 1]) fails :too_heavy
}

// A generated column or row may be one past either edge.
data Edit { column: u8, row: u8, mass: Mass }

test "each subtotal is still exact after any edits" (sketch: Sketch, edits: List<Edit>) {
  var model = sketch.model()
  var map = model.build()
  for change in edits {
    column = Int(change.column) % (model.width + 2) - 1
    row = Int(change.row) % (model.height + 2) - 1
    weight = change.mass.weight()
    if 0 <= column < model.width and 0 <= row < model.height {
      map.set(Cell { column, row }, weight)
      model.weights[row * model.width + column] = weight
    } else {
      expect map.set(Cell { column, row }, weight) fails :cell_off_map(_)
    }

    expect map.total() == model.weights.sum()
  }

  expect_exact_subtotals(map, model)
}

test "a huge weight that comes and goes leaves no trace" {
  model = Model { width: 3, height: 1, weights: [1, 0, 1] }
  var map = model.build()
  map.set(Cell { column: 1, row: 0 }, Int.max_value() - 2)
  map.set(Cell { column: 1, row: 0 }, 0)
  expect_exact_subtotals(map, model)
}

test "an edit that's refused changes nothing" {
  model = Model { width: 2, height: 1, weights: [Int.max_value() - 5, 5] }
  var map = model.build()
  expect map.set(Cell { column: 1, row: 0 }, 6) fails :too_heavy
  expect map.set(Cell { column: 1, row: 0 }, -1) fails :negative_weight(-1)
  expect map.set(Cell { column: Int.min_value(), row: 0 }, 1) fails :cell_off_map(_)
  expect_exact_subtotals(map, model)

  // The weight that's replaced doesn't count toward the limit.
  expect map.set(Cell { column: 1, row: 0 }, 5) succeeds
}

test "a problem says what was wrong" {
  expect "{Problem.bad_size(0, 3)}" == "each side has to be from 1 to 4294967296, not 0 by 3"
  expect "{Problem.cell_off_map(Cell { column: 4, row: -1 })}"
    == "column 4, row -1 isn't on the map"
}
