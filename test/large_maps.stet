// Checks the rules on maps of a real size, which the generated tests are too small to reach.
import pointwarp { Cell, DensityMap, Point, Rect, Region }
import random
import ./helpers/check { check }

fn check_map(width: Int, height: Int) {
  // Half of the cells are empty, and the rest differ by up to nine orders of magnitude.
  var rng = random.new(width)
  var weights = List.filled_by(width * height, _ => rng.below(2) << rng.below(31))
  var map = DensityMap(width, height, weights)
  for _ in 0..100_000 {
    (i, weight) = (rng.below(weights.size), rng.below(2) << rng.below(31))
    map.set(Cell { column: i % width, row: i / width }, weight)
    weights[i] = weight
  }

  check(map.total() == weights.sum(), "the map's total is exact")
  for level in 0..=map.top_level() {
    size = 1 << level
    last = Cell { column: (width - 1) / size, row: (height - 1) / size }
    var covered = 0
    for row in last.row * size..height {
      covered += weights[row * width..][last.column * size..width].sum()
    }

    check(map.subtotal(level, last) == covered, "each level's last subtotal is exact")
  }

  rect = Rect { left: width / 7, top: height / 5, right: width - width / 9, bottom: height }
  region = Region.within(map, rect)
  var sum = 0
  for row in rect.top..rect.bottom { sum += weights[row * width..][rect.left..rect.right].sum() }
  check(region.total == sum, "the rectangle's total is exact")

  inputs = List.filled_by(100_000, _ => Point { x: rng.float(), y: rng.float() })
  for i, sample in region.warp_all(inputs) {
    Cell { column, row } = map.cell_at(sample.position)
    check(weights[row * width + column] > 0, "a point's cell has weight")
    check(rect.has(column, row), "a point is in its rectangle")
    check(sample == region.warp(inputs[i]), "a batch gives the same samples as warp")

    back = region.unwarp(sample.position)
    gap = max((back.x - inputs[i].x).abs(), (back.y - inputs[i].y).abs())
    check(gap <= map.tolerance(), "a point maps back to its input")

    density = F64(weights[row * width + column]) * F64(weights.size) / F64(sum)
    check(sample.density.is_near(density, density * 1e-14), "a point has its cell's density")

    again = region.warp(back)
    moved = max(
      (again.position.x - sample.position.x).abs(),
      (again.position.y - sample.position.y).abs(),
    )
    check(again.cell == sample.cell and moved <= 1e-13, "a position comes back to where it was")
  }
}

fn main() {
  check_map(4096, 2048)
  check_map(5_000_001, 1)
  check_map(3, 1_000_003)
}
