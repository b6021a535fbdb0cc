// The sample maps that tests share.
import pointwarp { Blend, DensityMap, Layer, Region, Scale }

pub fn map_by(width: Int, height: Int, weight: fn(Int, Int) -> Int) -> DensityMap {
  DensityMap(width, height, List.filled_by(width * height, i => weight(i % width, i / width)))
}

pub fn hill() -> DensityMap {
  DensityMap(32, 32, List.filled_by(1024, i => 600 - (i % 32 - 16).pow(2) - (i / 32 - 16).pow(2)))
}

// Returns a map whose last cell is a shipping lane.
pub fn lane(width: Int, height: Int) -> DensityMap {
  map_by(width, height, (column, row) => Int(column == width - 1 and row == height - 1))
}

// Merges whole maps, each of which has its share.
pub fn merge(layers: [(DensityMap, Int)]) -> DensityMap {
  Blend(List.filled_by(layers.size, i => {
    Layer { region: Region.whole(layers[i].0), share: layers[i].1 }
  })).merged()
}

// Returns a map of a bright line, given how far a position is from that line.
pub fn glow(width: F64, distance: fn(F64, F64) -> F64) -> DensityMap {
  values = List.filled_by(200 * 200, i => {
    (x, y) = ((F64(i % 200) + 0.5) / 200.0, (F64(i / 200) + 0.5) / 200.0)
    (-(distance(x, y) / width).powi(2)).exp()
  })

  DensityMap(200, 200, Scale.fit(values).weights(values))
}

// Returns a grid of streets two cells wide. A shift of 1 puts them on the lines between blocks.
pub fn town(shift: Int) -> DensityMap {
  map_by(512, 512, (column, row) => 100 * Int((column + shift) % 32 < 2 or (row + shift) % 32 < 2))
}
