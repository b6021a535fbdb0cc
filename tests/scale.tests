import pointwarp { Cell, DensityMap, Point, Rect, Region, Scale }

test "a fitted scale keeps proportions, and only zero becomes zero" (floats: [F64]) {
  values = floats.filter(value => value.is_finite()).map(value => value.abs())
  weights = Scale.fit(values).weights(values)
  largest = values.max() else return
  heaviest = weights.max() else panic("there's a weight for each value")
  for i, value in values {
    expect (weights[i] == 0) == (value == 0.0)
    if value > 0.0 {
      expect (F64(weights[i]) / F64(heaviest)).is_near(value / largest, 1e-12)
    }
  }

  if largest > 0.0 {
    expect (1 << 51) - values.size <= weights.sum() <= (1 << 52) + values.size
  }
}

test "values at both ends of the floats' range" {
  (tiny, huge) = (F64(0).nextafter(1.0), F64.max_value())
  expect Scale.fit([huge, huge]).weights([huge, tiny, 0.0, -0.0]) == [1 << 51, 1, 0, 0]
  expect Scale.fit([tiny]).weight(tiny) == 1 << 51
}

test "an edit can use the scale that its map was made with" {
  values = [0.25, 0.75]
  scale = Scale.fit(values)
  var map = DensityMap(2, 1, scale.weights(values))
  map.set(Cell { column: 0, row: 0 }, scale.weight(1999.25))
  expect map.total() == 2000 * scale.weight(1.0)
  expect scale.weight(1e6) fails :too_heavy
}

test "a value's weight depends on the total that the scale was fitted to" {
  expect Scale.fit([1e6]).weight(100.0) == 429_496_729_600
  expect Scale.fit([0.02, 0.01]).weight(100.0) fails :too_heavy
}

test "a value that's negative or isn't finite is refused" {
  bad = each(-1e-300, F64.nan(), F64.infinity())
  expect Scale.fit([1.0, bad]) fails :bad_value(_)
  expect Scale.fit([1.0]).weights([1.0, bad]) fails :bad_value(_)
}

test "a value between two weights is rounded up" {
  scale = Scale.fit([1.0])
  step = 1.0 / F64(scale.weight(1.0))
  expect scale.weights([2.0 * step, 2.25 * step, 2.75 * step]) == [2, 3, 3]
}

// A faint value may be all that's in a rectangle, so its error is measured against its own size.
test "two weights are in proportion, but for less than a step each" (mantissas: [u8], spread: u8) {
  values = List.filled_by(mantissas.size, i => F64(mantissas[i]).ldexp(-(i * spread % 64)))
  weights = Scale.fit(values).weights(values)
  largest = values.max() else return
  if largest == 0.0 { return }

  heaviest = F64(weights.max() else panic("there's a weight for each value"))
  for i, value in values {
    proportion = value / largest
    expect proportion * (heaviest - 1.0) * (1.0 - 1e-15) <= F64(weights[i])
    expect F64(weights[i]) <= proportion * heaviest * (1.0 + 1e-15) + 1.0
  }
}

// The rest are the limits that README.md gives.

test "values that are below one step all get the same weight, even alone in a rectangle" {
  values = [1e18, 1.0, 9.0]
  map = DensityMap(3, 1, Scale.fit(values).weights(values))
  faint = Region.within(map, Rect { left: 1, top: 0, right: 3, bottom: 1 })
  expect [0.5, 0.9].map(x => faint.density(Point { x, y: 0.5 })) == [1.5, 1.5]
}

test "a scale that's fitted to zeros only suits a total near 1" {
  scale = Scale.fit([0.0, 0.0])
  expect scale.weights([1e-20, 9e-20, 1.0]) == [1, 1, 1 << 52]
  expect scale.weight(2048.0) fails :too_heavy
}
