// Checks that the light cells beside a long slanting road get their tenth of the dots.
import pointwarp { Cell, DensityMap, Region }

// The road has a 9 in each row, and a 1 to one side of that.
data Road { length: Int, across: Int, down: Int, side: Int }

fn Road.build(self) -> DensityMap {
  var map = DensityMap(@length, @length, List.filled(@length * @length, 0))
  for row in 0..@length {
    column = row * @across / @down
    map.set(Cell { column, row }, 9)
    if 0 <= column + @side < @length { map.set(Cell { column: column + @side, row }, 1) }
  }

  map
}

fn check_share(map: DensityMap, worth: Int, count: Int) {
  dots = Region.whole(map).dots_by_worth(worth)
  light = dots.count(dot => map.weight(dot.cell) == 1)
  if dots.size != count or not (8 * count <= 100 * light <= 12 * count) {
    panic("broken: the light cells got {light} of {dots.size} dots, and not a tenth of {count}")
  }
}

fn main() {
  for side in [1, -1] {
    diagonal = Road { length: 8192, across: 1, down: 1, side }.build()
    check_share(diagonal, 20, 4096)
    check_share(diagonal, 25, 3277)
    check_share(Road { length: 4096, across: 5, down: 18, side }.build(), 12, 3413)
    check_share(Road { length: 4096, across: 7, down: 10, side }.build(), 12, 3413)
  }
}
