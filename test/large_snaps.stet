// Checks snapped dots at a real size, and at the limits on the picture and on the dots.
import pointwarp { Cell, DensityMap, Picture, Region, SnappedDot }
import ./helpers/check { check }
import /tests/helpers/maps { ones }

fn check_snapped(region: Region, picture: Picture, dots: [SnappedDot], count: Int) {
  check(dots.size == count, "there are as many dots as were asked for")
  for dot in dots {
    (column, row) = (dot.pixel.column, dot.pixel.row)
    check(0 <= column < picture.width and 0 <= row < picture.height, "a pixel is in the picture")
    check(dot.position.x == F64(2 * column + 1) / F64(2 * picture.width), "x is a pixel's middle")
    check(dot.position.y == F64(2 * row + 1) / F64(2 * picture.height), "y is a pixel's middle")
    check(region.map.cell_at(dot.position) == dot.cell, "a dot is in the cell that it names")
    by_pixel = Cell {
      column: (2 * column + 1) * region.map.width() / (2 * picture.width),
      row: (2 * row + 1) * region.map.height() / (2 * picture.height),
    }

    check(by_pixel == dot.cell, "a pixel's middle is in the cell, in whole numbers too")
    check(region.density(dot.position) > 0.0, "a dot's cell has weight")
  }
}

fn check_a_million() {
  map = DensityMap(4096, 2048, List.filled_by(4096 * 2048, i => (i % 4096 + i / 4096) % 7))
  for (width, height) in [(8192, 4096), (4097, 2049), (1_000_000, 1_000_000)] {
    picture = Picture { width, height }
    start = Clock.monotonic()
    dots = Region.whole(map).snapped_dots_by_count(1_000_000, picture)
    check(Clock.monotonic() - start < 5s, "a million dots take under 5 seconds")
    check_snapped(Region.whole(map), picture, dots, 1_000_000)
  }
}

// Every other cell is empty, and the pixels are the cells' size or only just smaller.
fn check_the_longest_strips() {
  picture = Picture { width: 3, height: 1_000_000 }
  for height in [999_999, 1_000_000] {
    map = DensityMap(1, height, List.filled_by(height, i => 4 * (i % 2)))
    dots = Region.whole(map).snapped_dots_by_worth(1, picture)
    check_snapped(Region.whole(map), picture, dots, map.total())
  }

  too_long = ones(1, 1_000_001)
  _ = Region.whole(too_long).snapped_dots_by_count(1, picture) catch :bad_picture(_, _) { return }
  panic("broken: a map that's longer than any picture is refused")
}

fn check_at_the_limit() {
  map = DensityMap(3, 1, [1 << 27, 0, (1 << 26) + 1])
  picture = Picture { width: 1_000_000, height: 1_000_000 }
  dots = Region.whole(map).snapped_dots_by_worth(3, picture)
  check_snapped(Region.whole(map), picture, dots, 1 << 26)
}

fn main() {
  check_a_million()
  check_the_longest_strips()
  check_at_the_limit()
}
