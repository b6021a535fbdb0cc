// Times each call on a map the size of a large sky. Times are for one call.
import pointwarp { Blend, Cell, DensityMap, Layer, Picture, Point, Rect, Region }
import random

const width = 4096
const height = 2048
const calls = 1_000_000

// The work returns a number that depends on its results, so that none of it can be skipped.
fn report<E>(name: Str, count: Int, work: fn(Int) -> F64 fails E) fails E {
  start = Clock.monotonic()
  var checksum = 0.0
  for i in 0..count { checksum += work(i) }
  nanoseconds = (Clock.monotonic() - start).float_seconds() * 1e9 / F64(count)
  Console.print(
    "{name.pad_end(24)}{nanoseconds.to_fixed(0).pad_start(10)} ns   (checksum {checksum})"
  )
}

fn main() {
  var rng = random.new(1)
  weights = List.filled_by(width * height, _ => rng.below(1000))
  inputs = List.filled_by(calls, _ => Point { x: rng.float(), y: rng.float() })
  report("build", 3, _ => F64(DensityMap(width, height, weights).total()))

  var map = DensityMap(width, height, weights)
  report("edit", calls, i => {
    map.set(Cell { column: rng.below(width), row: rng.below(height) }, 1 + i % 1000)
    F64(map.total())
  })

  rect = Rect { left: 333, top: 111, right: 3777, bottom: 1999 }
  report("make a rectangle", 100, _ => F64(Region.within(map, rect).total))

  small = DensityMap(64, 64, weights[..4096])
  (whole, part, cached) = (Region.whole(map), Region.within(map, rect), Region.whole(small))
  report("warp, 64 by 64", calls, i => cached.warp(inputs[i]).position.x)
  report("warp", calls, i => whole.warp(inputs[i]).position.x)
  report("warp in a rectangle", calls, i => part.warp(inputs[i]).position.x)
  report("1,000 warps, 64 by 64", 1000, i => cached.warp_all(inputs[i * 1000..][..1000])[0].density)
  report("1,000 warps", 1000, i => whole.warp_all(inputs[i * 1000..][..1000])[0].density)
  report("1,000 in a rectangle", 1000, i => part.warp_all(inputs[i * 1000..][..1000])[0].density)
  report("density", calls, i => whole.density(inputs[i]))

  positions = inputs.map(input => whole.warp(input).position)
  report("map back", calls, i => whole.unwarp(positions[i]).x)
  report("1,000,000 dots", 3, _ => F64(whole.dots_by_count(1_000_000).size))
  for side in [8192, 1_000_000] {
    picture = Picture { width: side, height: side }
    report("snapped to {side}", 3, _ => F64(whole.snapped_dots_by_count(1_000_000, picture).size))
  }

  blend = Blend([whole, part, cached].map(region => Layer { region, share: 1 }))
  report("warp in a blend of 3", calls, i => blend.warp(inputs[i]).density)
  report("merge a blend of 3", 3, _ => F64(blend.merged().total()))
}
