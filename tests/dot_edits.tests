import pointwarp { Cell, DensityMap, Dot, Picture, Rect, Region }
import random
import ./helpers/generators { Insets, Mass, Sketch }
import ./helpers/maps { hill, hill_and_lane, map_by }
import ./helpers/model { Model }

// Returns how many dots outside a cell are in one list and not the other.
fn changes(before: [Dot], after: [Dot], edited: Cell) -> Int {
  var balance = Map<(u64, u64), Int>()
  for (dots, sign) in [(before, 1), (after, -1)] {
    for dot in dots {
      if dot.cell == edited { continue }
      balance.get_or_insert((dot.position.x.bits(), dot.position.y.bits()), 0) += sign
    }
  }

  balance.values().sum(difference => difference.abs())
}

fn dots_in(map: DensityMap, rect: Rect, worth: Int) -> List<Dot> {
  region = Region.within(map, rect) catch :weightless { return [] }
  region.dots_by_worth(worth)
}

// Makes an edit, and checks how many dots it disturbs.
fn expect_to_stay_put(edit map: DensityMap, rect: Rect, worth: Int, cell: Cell, weight: Int) {
  before = dots_in(map, rect, worth)
  map.set(cell, weight)
  after = dots_in(map, rect, worth)
  expect changes(before, after, cell) <= 3 * (map.top_level() + 1)
  if not rect.has(cell.column, cell.row) { expect after == before }
}

test "a town's growth leaves the hill's other dots where they were" {
  var map = hill()
  (town, east) = (Cell { column: 10, row: 10 }, Rect { left: 16, top: 0, right: 32, bottom: 32 })
  (first, first_east) = (Region.whole(map).dots_by_worth(146), dots_in(map, east, 146))
  expect map.weight(town) == 528 and map.top_level() + 1 == 6 and first.size == 3009

  map.set(town, 5000)
  second = Region.whole(map).dots_by_worth(146)
  expect second.size == 3040 and 34 <= second.count(dot => dot.cell == town) <= 35
  expect changes(first, second, town) <= 18
  expect dots_in(map, east, 146) == first_east

  map.set(town, 528)
  expect Region.whole(map).dots_by_worth(146) == first
}

test "an edit to a merged map leaves its other dots where they were" {
  var map = hill_and_lane()
  (cell, worth) = (Cell { column: 10, row: 70 }, map.total() / 3000)
  weight = map.weight(cell) else panic("the cell is on the map")
  first = Region.whole(map).dots_by_worth(worth)

  map.set(cell, 0)
  expect map.top_level() + 1 == 9
  expect changes(first, Region.whole(map).dots_by_worth(worth), cell) <= 27

  map.set(cell, weight)
  expect Region.whole(map).dots_by_worth(worth) == first
}

data Edit { index: u8, weight: u8 }

test "edits leave the other dots alone" (sketch: Sketch, insets: Insets, edits: [Edit], worth: u8) {
  // The weights are kept small, so that any worth comes to a few thousand dots at most.
  model = Model { ..sketch.model(), weights: sketch.model().weights.map(weight => weight % 31) }
  var map = model.build()
  for change in edits {
    index = Int(change.index) % model.weights.size
    cell = Cell { column: index % model.width, row: index / model.width }
    expect_to_stay_put(edit map, insets.rect(model), Int(worth) + 1, cell, change.weight)
  }
}

// The edits are the size of a dot or so, which turns blocks with one dot into ones with several.
test "edits leave the other dots alone in a deep pyramid, whether dots are dense or sparse" {
  var rng = random.new(1)
  var map = map_by(90, 70, (_, _) => rng.below(20))
  (rect, worth) = (Rect { left: 5, top: 3, right: 83, bottom: 70 }, each(15, 40, 160, 700, 30_000))
  for _ in 0..30 {
    cell = Cell { column: rng.below(90), row: rng.below(70) }
    expect_to_stay_put(edit map, rect, worth, cell, rng.below(3 * worth))
    expect_to_stay_put(edit map, rect, worth, cell, 0)
  }
}

test "the dots don't depend on the edits that led to a map" (
  sketch: Sketch,
  stray: Mass,
  count: u8,
) {
  model = sketch.model()
  if model.weights.sum() == 0 { return }
  var edited = map_by(model.width, model.height, (_, _) => stray.weight())
  for i, weight in reverse model.weights {
    edited.set(Cell { column: i % model.width, row: i / model.width }, weight)
  }

  built = model.build()
  everything = Rect { left: -1, top: -1, right: 99, bottom: 99 }
  worth = built.total() / (Int(count) + 1) + 1
  for region in [Region.whole(edited), Region.within(edited, everything)] {
    expect region.dots_by_worth(worth) == Region.whole(built).dots_by_worth(worth)
    expect region.dots_by_count(count) == Region.whole(built).dots_by_count(count)
  }
}

// No side has a whole number of pixels to a cell, and most edits empty a cell or fill an empty one.
test "edits leave the other snapped dots alone, and undoing one brings them all back" {
  var rng = random.new(1)
  var map = map_by(13, 9, (_, _) => 200 * rng.below(2))
  (rect, worth) = (Rect { left: 1, top: 0, right: 12, bottom: 8 }, each(7, 150, 900))
  for _ in 0..30 {
    cell = Cell { column: rng.below(13), row: rng.below(9) }
    weight = map.weight(cell) else panic("the cell is on the map")
    before = snapped_in(map, rect, worth)
    map.set(cell, 200 - weight)
    after = snapped_in(map, rect, worth)
    expect changes(before, after, cell) <= 3 * map.top_level()
    if not rect.has(cell.column, cell.row) { expect after == before }

    map.set(cell, weight)
    expect snapped_in(map, rect, worth) == before
  }
}

fn snapped_in(map: DensityMap, rect: Rect, worth: Int) -> List<Dot> {
  dots = Region.within(map, rect).snapped_dots_by_worth(worth, Picture { width: 30, height: 14 })
  dots.map(dot => Dot { position: dot.position, cell: dot.cell })
}
