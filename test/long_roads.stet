// Checks that the light cells beside a long slanting road get their tenth of the dots.
import pointwarp { DensityMap, Region }
import /tests/helpers/maps { map_by }
import /tests/helpers/road { Road }

// The road has a 9 in each row, and a 1 to one side of that.
fn road_map(length: Int, along: Int, across: Int, side: Int) -> DensityMap {
  var map = map_by(length, length, (_, _) => 0)
  Road { along, across, side, is_steep: true, inset: 0 }.lay(edit map, 9, 1)
  map
}

fn check_share(map: DensityMap, worth: Int, count: Int) {
  dots = Region.whole(map).dots_by_worth(worth)
  light = dots.count(dot => map.weight(dot.cell) == 1)
  if dots.size != count or not (8 * count <= 100 * light <= 12 * count) {
    panic("broken: the light cells got {light} of {dots.size} dots, and not a tenth of {count}")
  }
}

fn main() {
  for side in [1, -1] {
    diagonal = road_map(8192, along: 1, across: 1, side: side)
    check_share(diagonal, 20, 4096)
    check_share(diagonal, 25, 3277)
    check_share(road_map(4096, along: 18, across: 5, side: side), 12, 3413)
    check_share(road_map(4096, along: 10, across: 7, side: side), 12, 3413)
  }
}
