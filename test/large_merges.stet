// Checks merges of a real size, up to the limit and just past it.
import pointwarp { Blend, Cell, DensityMap, Layer, Point, Region }
import ./helpers/check { check }
import /tests/helpers/maps { blend_of, ones }

fn check_flat(map: DensityMap, width: Int, height: Int) {
  check(map.width() == width and map.height() == height, "a merged map has the common size")
  mean = F64(map.total()) / F64(width * height)
  for row in 0..height {
    for column in 0..width {
      weight = map.weight(Cell { column, row }) else panic("the cell is on the map")
      check((F64(weight) / mean).is_near(1.0, 1e-6), "maps of ones merge to a density of 1")
    }
  }
}

fn check_refused(blend: Blend, limit: Int) {
  _ = blend.merged() catch :too_large(found) {
    check(found == limit, "a refusal gives the limit")
    return
  }

  panic("broken: a merge that's too large is refused")
}

// The worst case for rounding: the most cells, and nearly all of them rounded up from almost
// nothing.
fn check_at_the_limit() {
  spike = DensityMap(8192, 1, List.filled_by(8192, i => if i == 0 { 1 << 62 } else { 1 }))
  stripe = DensityMap(1, 8192, List.filled_by(8192, i => if i == 5 { 1 } else { 0 }))
  maps = [spike, stripe]
  blend = blend_of(maps, [99_999, 1])
  merged = blend.merged()
  check(merged.width() == 8192 and merged.height() == 8192, "2^26 cells are allowed")
  check(merged.total() <= Int.max_value() / 2000, "a merged map has room for edits")
  check(merged.weight(Cell { column: 1, row: 0 }) == 1, "a faint cell keeps some weight")

  // Each cell of row 5 holds just over a billionth of the weight.
  region = Region.whole(merged)
  for i in 0..8192 {
    along = (F64(i) + 0.5) / 8192.0
    for position in [Point { x: 0.5 / 8192.0, y: along }, Point { x: along, y: 5.5 / 8192.0 }] {
      density = blend.density(position)
      check(region.density(position).is_near(density, density * 1e-6), "the density is the blend's")
    }
  }
}

fn check_past_the_limit() {
  maps = [ones(8193, 8192), ones(3, 2), ones(2, 1)]
  check_flat(blend_of(maps, [1, 1, 0]).merged(), 8193, 8192)
  check_refused(blend_of(maps, [1, 1, 1]), 8193 * 8192)

  // A large map that has no share doesn't raise the limit.
  (wide, tall) = (ones(8193, 1), ones(1, 8192))
  blend = Blend([
    Layer { region: Region.whole(maps[0]), share: 0 },
    Layer { region: Region.whole(wide), share: 1 },
    Layer { region: Region.whole(tall), share: 1 },
  ])

  check_refused(blend, 1 << 26)
}

fn main() {
  sky = [ones(4096, 2048), ones(64, 32), ones(1, 1)]
  check_flat(blend_of(sky, [1, 1, 1]).merged(), 4096, 2048)
  check_at_the_limit()
  check_past_the_limit()
}
