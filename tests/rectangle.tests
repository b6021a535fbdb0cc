import pointwarp { DensityMap, Point, Rect, Region }
import random
import ./helpers/generators { Input, Insets, Sketch }
import ./helpers/model { Model }
import ./helpers/points { gap, lattice }

// A rectangle has to act just like a map whose other cells are empty.
fn expect_same_as_masked(model: Model, rect: Rect, inputs: [Point]) {
  map = model.build()
  masked = model.masked(rect)
  if masked.weights.sum() == 0 {
    expect Region.within(map, rect) fails :weightless
    return
  }

  masked_map = masked.build()
  (region, expected) = (Region.within(map, rect), Region.whole(masked_map))
  expect region.total == masked.weights.sum()
  for input in inputs {
    sample = region.warp(input)
    expect sample == expected.warp(input)
    expect rect.left <= sample.cell.column < rect.right
      and rect.top <= sample.cell.row < rect.bottom
    expect gap(region.unwarp(sample.position), input) <= map.tolerance()
    expect region.density(input) == expected.density(input)
  }
}

test "a rectangle hides the other cells" (sketch: Sketch, insets: Insets, inputs: [Input]) {
  model = sketch.model()
  expect_same_as_masked(model, insets.rect(model), inputs.map(input => input.point()))
}

test "every rectangle of a small map hides the other cells" {
  model = Model { width: 7, height: 5, weights: List.filled_by(35, i => i * i % 11) }
  for left in 0..7 {
    for top in 0..5 {
      for right in left..=7 {
        for bottom in top..=5 {
          expect_same_as_masked(model, Rect { left, top, right, bottom }, lattice(8))
        }
      }
    }
  }
}

test "a rectangle that's wide enough to have inner blocks at several levels" {
  var rng = random.new(7)
  model = Model { width: 90, height: 70, weights: List.filled_by(6300, _ => rng.below(4)) }
  rect = Rect { left: each(0, 5, 16), top: each(3, 8), right: each(64, 83), bottom: each(61, 70) }
  expect_same_as_masked(model, rect, lattice(100))
}

test "a rectangle may overhang the map by any amount" {
  map = DensityMap(2, 2, [1, 2, 3, 4])
  (low, high) = (Int.min_value(), Int.max_value())
  expect Region.within(map, Rect { left: 1, top: low, right: high, bottom: high }).total == 6
}

test "a rectangle with no weight is refused, though the map has some" {
  map = DensityMap(3, 1, [9, 0, 9])
  (left, right) = each((1, 2), (1, 1), (2, 0), (3, 9), (-5, 0), (Int.max_value(), Int.min_value()))
  expect Region.within(map, Rect { left, top: 0, right, bottom: 1 }) fails :weightless
}

test "a position outside the rectangle has no density, and can't be mapped back" {
  map = DensityMap(2, 1, [1, 1])
  region = Region.within(map, Rect { left: 0, top: 0, right: 1, bottom: 1 })
  expect region.density(Point { x: 0.25, y: 0.5 }) == 2.0
  expect region.density(Point { x: 0.75, y: 0.5 }) == 0.0
  expect region.unwarp(Point { x: 0.75, y: 0.5 }) fails :unreachable(_)
}
