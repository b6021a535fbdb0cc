import pointwarp { DensityMap, Dot, Problem, Rect, Region }
import ./helpers/generators { Insets, Sketch }
import ./helpers/maps { blend_of, hill, hill_and_lane, lane, town }
import ./helpers/model { Model }

// Returns each cell's number of dots, row by row, having checked that each dot is in its cell.
fn tally(map: DensityMap, dots: [Dot]) -> List<Int> {
  var counts = List.filled(map.width() * map.height(), 0)
  for dot in dots {
    expect map.cell_at(dot.position) == dot.cell
    counts[dot.cell.row * map.width() + dot.cell.column] += 1
  }

  counts
}

fn tally_by_worth(map: DensityMap, worth: Int) -> List<Int> {
  tally(map, Region.whole(map).dots_by_worth(worth))
}

fn tally_by_count(map: DensityMap, count: Int) -> List<Int> {
  tally(map, Region.whole(map).dots_by_count(count))
}

// A dot's worth is `weight` over `per`. The counts are added up cell by cell, as the weights are.
fn expect_fair(model: Model, counts: List<Int>, weight: Int, per: Int) {
  dotted = Model { ..model, weights: counts }
  for size in [1, 2, 4, 8, 16] {
    for row in 0..model.height.ceil_div(size) {
      for column in 0..model.width.ceil_div(size) {
        due = i128(model.sum_where((x, y) => x / size == column and y / size == row)) * per
        count = dotted.sum_where((x, y) => x / size == column and y / size == row)
        expect due / weight <= count <= (due + weight - 1) / weight
      }
    }
  }
}

// The worth is a fraction of the total, so that the dots are few enough however heavy the map is.
test "every block gets its fair count by worth" (sketch: Sketch, insets: Insets, parts: u8) {
  (map, rect) = (sketch.model().build(), insets.rect(sketch.model()))
  model = sketch.model().masked(rect)
  region = Region.within(map, rect) catch :weightless { return }
  for worth in [region.total / (Int(parts) + 1) + 1, region.total / 1000 + 1, 2 * region.total] {
    dots = region.dots_by_worth(worth)
    expect dots.size == (2 * i128(region.total) + worth) / (2 * i128(worth))
    expect_fair(model, tally(map, dots), worth, 1)
  }
}

test "every block gets its fair count by count" (sketch: Sketch, insets: Insets, few: u8) {
  (map, rect) = (sketch.model().build(), insets.rect(sketch.model()))
  model = sketch.model().masked(rect)
  region = Region.within(map, rect) catch :weightless { return }
  for count in [Int(few), 1000 + Int(few)] {
    dots = region.dots_by_count(count)
    expect dots.size == count
    expect_fair(model, tally(map, dots), model.weights.sum(), count)
  }
}

test "every small map gets its fair counts, whether or not they're whole" {
  for code in 1..4096 {
    model = Model { width: 3, height: 2, weights: List.filled_by(6, i => (code >> (2 * i)) % 4) }
    for worth in [2, 3, 6] {
      expect_fair(model, tally_by_worth(model.build(), worth), worth, 1)
    }
  }
}

test "whole fair counts are met exactly" {
  map = DensityMap(3, 2, [300, 0, 100, 0, 200, 0])
  expect tally_by_worth(map, 100) == [3, 0, 1, 0, 2, 0]
  expect tally_by_count(map, 12) == [6, 0, 2, 0, 4, 0]
  expect Region.whole(map).dots_by_count(0).is_empty()

  top_row = Region.within(map, Rect { left: 0, top: 0, right: 3, bottom: 1 })
  expect tally(map, top_row.dots_by_worth(100)) == [3, 0, 1, 0, 0, 0]
}

test "the number of dots is the nearest whole one, with a half rounded up" {
  (half, under) = (DensityMap(4, 1, [50, 50, 150, 100]), DensityMap(4, 1, [50, 50, 149, 100]))
  counts = tally_by_worth(half, 100)
  expect counts[0] + counts[1] == 1 and counts[2..] == [2, 1]

  fewer = tally_by_worth(under, 100)
  expect fewer[0] + fewer[1] == 1 and fewer[2..] == [1, 1]
  expect tally_by_worth(half, 1000).sum() == 0 and tally_by_worth(under, 1000).sum() == 0
}

fn heaviest() -> DensityMap { DensityMap(2, 1, [1 << 62, (1 << 62) - 1]) }

test "the largest weights and worths are exact" {
  expect tally_by_worth(heaviest(), 1 << 61) == [2, 2]
  counts = tally_by_count(heaviest(), 1000)
  expect counts == [500, 500] or counts == [501, 499]
  expect tally_by_worth(heaviest(), Int.max_value()).sum() == 1
  expect tally_by_worth(DensityMap(1, 1, [1 << 62]), Int.max_value()) == [1]
  expect tally_by_worth(DensityMap(1, 1, [(1 << 62) - 1]), Int.max_value()) == [0]
}

test "a worth below 1 is refused, and so is one that comes to too many dots" {
  (map, just_over) = (heaviest(), DensityMap(1, 1, [(1 << 27) + 1]))
  worth = each(0, -1, Int.min_value())
  expect Region.whole(map).dots_by_worth(worth) fails :bad_worth(given) and given == worth
  expect Region.whole(map).dots_by_worth(1) fails :too_many_dots(0x7fff_ffff_ffff_ffff)
  expect Region.whole(just_over).dots_by_worth(2) fails :too_many_dots(67_108_865)
}

test "a negative count is refused, and so is one that's too large" {
  map = heaviest()
  expect Region.whole(map).dots_by_count(-1) fails :negative_count(-1)
  expect Region.whole(map).dots_by_count((1 << 26) + 1) fails :too_many_dots(67_108_865)
}

test "a refusal of dots says why" {
  expect "{Problem.negative_count(-1)}" == "the count -1 is negative"
  expect "{Problem.bad_worth(0)}" == "a dot's worth has to be 1 or more, not 0"
  expect "{Problem.too_many_dots(70_000_000)}"
    == "that comes to 70000000 dots, and the limit is 67108864"
}

test "a merged blend has dots like any other map" {
  maps = [DensityMap(2, 1, [1, 3]), DensityMap(3, 1, [0, 0, 5])]
  merged = blend_of(maps, [1, 1]).merged()
  counts = tally_by_count(merged, 10)
  expect counts.size == 6 and counts.sum() == 10
  expect counts[..2].sum() <= 1 and 2 <= counts[..4].sum() <= 3
  expect 3 <= counts[4] <= 4 and 3 <= counts[5] <= 4
}

fn checksum(dots: [Dot]) -> u64 {
  var sum: u64 = 0
  for dot in dots {
    (column, row) = (u64(dot.cell.column), u64(dot.cell.row))
    for part in [dot.position.x.bits(), dot.position.y.bits(), column, row] {
      sum = sum *% 0x100_0000_01b3 +% part
    }
  }

  sum
}

// A map that has been printed has to come out the same again, unless its owner lets the dots move.
test "dots keep their exact positions and order from one version to the next" {
  map = hill()
  part = Region.within(map, Rect { left: 3, top: 0, right: 27, bottom: 19 })
  expect checksum(Region.whole(map).dots_by_worth(146)) == 1_795_052_211_172_248_589
  expect checksum(Region.whole(map).dots_by_count(300)) == 779_556_395_164_294_995
  expect checksum(part.dots_by_worth(1464)) == 3_837_667_184_328_294_132
  expect checksum(part.dots_by_count(2000)) == 5_550_270_110_916_851_379

  merged = hill_and_lane()
  expect checksum(Region.whole(merged).dots_by_count(5000)) == 3_444_583_253_261_270_616
}

test "so do the dots of tall cells and of wide ones" {
  (tall, wide) = (blend_of([hill(), lane(7, 1)], [5, 1]).merged(), hill_and_lane())
  expect checksum(Region.whole(tall).dots_by_count(300)) == 9_017_607_398_772_634_429
  expect checksum(Region.whole(tall).dots_by_count(30_000)) == 11_163_410_897_749_260_070
  expect checksum(Region.whole(wide).dots_by_count(300)) == 8_661_212_275_828_523_209
}

test "so do the dots of streets on the lines between blocks" {
  map = town(1)
  dots = Region.whole(map).dots_by_worth(750)
  expect dots.size == 4233 and checksum(dots) == 2_658_676_212_798_881_391
}
