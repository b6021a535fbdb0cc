// A plain version of a map, written from the spec, for the other tests to compare with.
import pointwarp { Cell, DensityMap, Point, Rect }

pub data Model { width: Int, height: Int, weights: List<Int> }

pub fn Model.build(self) -> DensityMap { DensityMap(@width, @height, @weights) }

// Adds up the cells that pass a test of their column and row.
pub fn Model.sum_where(self, matches: fn(Int, Int) -> Bool) -> Int {
  var sum = 0
  for i, weight in @weights {
    if matches(i % @width, i / @width) { sum += weight }
  }

  sum
}

pub fn expect_exact_subtotals(map: DensityMap, model: Model) {
  expect map.width() == model.width and map.height() == model.height
  expect map.total() == model.weights.sum()

  for level in 0..=map.top_level() {
    size = 1 << level
    for row in 0..model.height.ceil_div(size) {
      for column in 0..model.width.ceil_div(size) {
        sum = model.sum_where((x, y) => x / size == column and y / size == row)
        expect map.subtotal(level, Cell { column, row }) == sum
      }
    }

    expect map.subtotal(level, Cell { column: model.width.ceil_div(size), row: 0 }) is none
    expect map.subtotal(level, Cell { column: 0, row: model.height.ceil_div(size) }) is none
  }
}

// Returns the density that points should have at a position, in a map that has some weight.
pub fn Model.density(self, position: Point) -> F64 {
  column = (position.x * F64(@width)).to_int_clamped(0, @width - 1)
  row = (position.y * F64(@height)).to_int_clamped(0, @height - 1)
  cell_area = 1.0 / F64(@weights.size)
  F64(@weights[row * @width + column]) / F64(@weights.sum()) / cell_area
}

// Returns the position that's some way across the cell with this index.
pub fn Model.position_in(self, index: Int, fractions: Point) -> Point {
  Point {
    x: (F64(index % @width) + fractions.x) / F64(@width),
    y: (F64(index / @width) + fractions.y) / F64(@height),
  }
}

// Returns the same map with no weight outside a rectangle.
pub fn Model.masked(self, rect: Rect) -> Model {
  weights = List.filled_by(@weights.size, i => {
    is_inside = rect.left <= i % @width < rect.right and rect.top <= i / @width < rect.bottom
    if is_inside { @weights[i] } else { 0 }
  })

  Model { ..self, weights }
}
