// Checks the words that a caller gets from a call that's refused.
import pointwarp { Blend, DensityMap, Layer, Point, Problem, Rect, Region, Scale }

fn refusal_of(call: fn() fails Problem) -> Text {
  call() catch problem { return "{problem}" }
  panic("the call wasn't refused")
}

test "a refusal of weights or values says why" {
  expect refusal_of(() => { _ = DensityMap(2, 2, [1, 2, 3]) })
    == "there are 3 weights, which isn't one for each cell"
  expect refusal_of(() => { _ = DensityMap(2, 1, [5, -1]) }) == "the weight -1 is negative"
  expect refusal_of(() => { _ = DensityMap(2, 1, [Int.max_value(), 1]) })
    == "the weights add up to more than 9223372036854775807"
  expect refusal_of(() => { _ = Scale.fit([-1.5]) }) == "the value -1.5 is negative or isn't finite"
}

test "a refusal of a region, a point or a layer says why" {
  map = DensityMap(2, 1, [1, 0])
  (region, east) = (Region.whole(map), Rect { left: 1, top: 0, right: 2, bottom: 1 })
  expect refusal_of(() => { _ = Region.within(map, east) })
    == "there's no weight there for a point to follow"
  expect refusal_of(() => { _ = region.warp(Point { x: 1.5, y: 0.25 }) })
    == "(1.5, 0.25) isn't in the unit square"
  expect refusal_of(() => { _ = region.unwarp(Point { x: 0.75, y: 0.5 }) })
    == "no point lands in column 1, row 0"

  blend = Blend([Layer { region, share: 1 }])
  expect refusal_of(() => { _ = blend.unwarp(2, Point { x: 0.25, y: 0.5 }) })
    == "the blend sends no points through layer 2"
}
