// Checks dot maps of a real size, up to the limit on their dots.
import pointwarp { Cell, DensityMap, Dot, Region }
import ./helpers/check { check }

// Counts the dots into a map of their own, whose subtotals are then each block's count.
fn check_fair(map: DensityMap, dots: [Dot], weight: Int, per: Int) {
  var counts = List.filled(map.width() * map.height(), 0)
  for dot in dots {
    check(map.cell_at(dot.position) == dot.cell, "a dot is in the cell that it names")
    counts[dot.cell.row * map.width() + dot.cell.column] += 1
  }

  dotted = DensityMap(map.width(), map.height(), counts)
  for level in 0..=map.top_level() {
    for row in 0..map.height().ceil_div(1 << level) {
      for column in 0..map.width().ceil_div(1 << level) {
        block = Cell { column, row }
        due = i128(map.subtotal(level, block) else panic("the block is on the map")) * per
        count = dotted.subtotal(level, block) else panic("the block is on the map")
        check(due / weight <= count <= (due + weight - 1) / weight, "a block has its fair count")
      }
    }
  }
}

fn check_a_million() {
  map = DensityMap(4096, 2048, List.filled_by(4096 * 2048, i => (i % 4096 + i / 4096) % 7))
  start = Clock.monotonic()
  dots = Region.whole(map).dots_by_count(1_000_000)
  check(Clock.monotonic() - start < 5s, "a million dots take under 5 seconds")
  check(dots.size == 1_000_000, "there are as many dots as were asked for")
  check_fair(map, dots, map.total(), 1_000_000)
}

fn check_a_long_strip() {
  map = DensityMap(3, 1_000_003, List.filled_by(3_000_009, i => (i * i % 11) << (i % 37)))
  worth = map.total() / 500_000
  check_fair(map, Region.whole(map).dots_by_worth(worth), worth, 1)
}

fn check_at_the_limit() {
  // The total is just short of the half that would round up to one dot too many.
  map = DensityMap(3, 1, [1 << 27, 0, (1 << 26) + 1])
  dots = Region.whole(map).dots_by_worth(3)
  check(dots.size == 1 << 26, "a request at the limit is met")
  check_fair(map, dots, 3, 1)
}

fn check_the_heaviest_at_the_limit() {
  map = DensityMap(512, 512, List.filled_by(512 * 512, i => (1 << 45) - 1 - i * i))
  dots = Region.whole(map).dots_by_count(1 << 26)
  check(dots.size == 1 << 26, "a count at the limit is met")
  check_fair(map, dots, map.total(), 1 << 26)
}

fn main() {
  check_a_million()
  check_a_long_strip()
  check_at_the_limit()
  check_the_heaviest_at_the_limit()
}
