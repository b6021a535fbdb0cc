// The sample maps. This isn't a .tests file, so that the scripts in test/ can use it too.
import pointwarp { Blend, DensityMap, Layer, Region, Scale }
import random

pub fn map_by(width: Int, height: Int, weight: fn(Int, Int) -> Int) -> DensityMap {
  DensityMap(width, height, List.filled_by(width * height, i => weight(i % width, i / width)))
}

// Blends whole maps, each with the share that has its index.
pub fn blend_of(maps: [DensityMap], shares: [Int]) -> Blend {
  require maps.size == shares.size

  Blend(List.filled_by(maps.size, i => Layer { region: Region.whole(maps[i]), share: shares[i] }))
}

pub fn ones(width: Int, height: Int) -> DensityMap { map_by(width, height, (_, _) => 1) }

pub fn hill() -> DensityMap {
  map_by(32, 32, (column, row) => 600 - (column - 16).pow(2) - (row - 16).pow(2))
}

// Returns a map whose last cell is a shipping lane.
pub fn lane(width: Int, height: Int) -> DensityMap {
  map_by(width, height, (column, row) => Int(column == width - 1 and row == height - 1))
}

// Returns a merged map whose cells are seven times as wide as they're high.
pub fn hill_and_lane() -> DensityMap { blend_of([hill(), lane(1, 7)], [5, 1]).merged() }

// Returns a grid of streets two cells wide. A shift of 1 puts them on the lines between blocks.
pub fn town(shift: Int) -> DensityMap {
  map_by(512, 512, (column, row) => 100 * Int((column + shift) % 32 < 2 or (row + shift) % 32 < 2))
}

pub fn noise() -> DensityMap {
  var rng = random.new(1)
  map_by(200, 200, (_, _) => rng.below(1000))
}

pub fn ring() -> DensityMap { glow(0.05, (x, y) => (x - 0.5).hypot(y - 0.5) - 0.3) }

pub fn thin_line() -> DensityMap { glow(0.01, (x, y) => x - 0.7 * y - 0.1) }

// Returns a map of a bright line, given how far a position is from that line.
fn glow(width: F64, distance: fn(F64, F64) -> F64) -> DensityMap {
  values = List.filled_by(200 * 200, i => {
    (x, y) = ((F64(i % 200) + 0.5) / 200.0, (F64(i / 200) + 0.5) / 200.0)
    (-(distance(x, y) / width).powi(2)).exp()
  })

  DensityMap(200, 200, Scale.fit(values).weights(values))
}
