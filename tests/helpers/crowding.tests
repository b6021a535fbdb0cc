// The one measure of how evenly points or dots are spread.
import pointwarp { DensityMap, Point, Region }

// The shape that a map is stretched to before any distance is measured.
pub type Ground =
  | unit_square      // where a warp's points are even
  | square_cells     // where the dots of a map that wasn't merged are even
  | sides(Int, Int)  // a width and a height, such as those of a merged map's first layer

fn Ground.size(self, map: DensityMap) -> (F64, F64) {
  match self {
    :unit_square => (1.0, 1.0)
    :square_cells => (F64(map.width()), F64(map.height()))
    :sides(width, height) => (F64(width), F64(height))
  }
}

// Returns the fraction of positions that have another within half of the local spacing.
pub fn crowding(ground: Ground, region: Region, positions: [Point]) -> F64 {
  (width, height) = ground.size(region.map)
  points = positions.sorted_by(point => point.x)
  var crowded = 0
  for i, a in points {
    reach = (width * height / (region.density(a) * F64(points.size))).sqrt() / 2.0
    first = points.partition_point(b => (a.x - b.x) * width >= reach)
    end = points.partition_point(b => (b.x - a.x) * width < reach)
    for j in first..end {
      (across, down) = ((a.x - points[j].x) * width, (a.y - points[j].y) * height)
      if j != i and across * across + down * down < reach * reach {
        crowded += 1
        break
      }
    }
  }

  F64(crowded) / F64(points.size)
}

pub fn dot_crowding(ground: Ground, region: Region, count: Int) -> F64 {
  crowding(ground, region, region.dots_by_count(count).map(dot => dot.position))
}

pub fn warp_crowding(ground: Ground, region: Region, inputs: [Point]) -> F64 {
  crowding(ground, region, region.warp_all(inputs).map(sample => sample.position))
}
