// Prints an SVG with four maps of an island. Two are dot maps with a legend, before and after an
// edit. The others warp a lattice, within a rectangle and blended with a second map.
import pointwarp { Blend, Cell, DensityMap, Layer, Point, Rect, Region, Scale }

const side = 96
const panel_size = 400.0
const people_per_dot = 3.0

// Returns evenly spread points, in a lattice that's based on the golden ratio.
fn even_points(count: Size) -> List<Point> {
  List.filled_by(count, i => Point {
    x: (F64(i) + 0.5) / F64(count),
    y: (F64(i) * 0.6180339887498949).floor_mod(1.0),
  })
}

fn town(x: F64, y: F64, radius: F64) -> F64 { (-(x * x + y * y) / (radius * radius)).exp() }

// The island has two towns, and nobody lives in the sea.
fn population(column: Int, row: Int) -> F64 {
  (x, y) = (F64(column - side / 2), F64(row - side / 2))
  coast = 39.0 + 4.0 * (3.0 * y.atan2(x)).sin() + 2.0 * (7.0 * y.atan2(x)).cos()
  if x.hypot(y) > coast { return 0.0 }
  1.0 + 9.0 * town(x + 14.0, y + 12.0, 11.0) + 5.0 * town(x - 18.0, y - 14.0, 8.0)
}

fn dig_lake(edit map: DensityMap) {
  for row in 0..side {
    for column in 0..side {
      if F64(column - 46).hypot(F64(row - 50)) < 13.0 { map.set(Cell { column, row }, 0) }
    }
  }
}

fn print_panel(index: Int, title: Str, positions: [Point]) {
  Console.print("<g transform='translate({index % 2 * 420 + 20} {index / 2 * 450 + 40})'>")
  Console.print("<text y='-10' font-family='sans-serif'>{title}</text>")
  Console.print("<rect width='{panel_size}' height='{panel_size}' fill='#eef4f8'/>")
  for position in positions {
    (x, y) = (position.x * panel_size, position.y * panel_size)
    Console.print("<circle cx='{x.to_fixed(1)}' cy='{y.to_fixed(1)}' r='1.3' fill='#16324f'/>")
  }

  Console.print("</g>")
}

fn print_dot_map(index: Int, title: Str, map: DensityMap, scale: Scale) {
  dots = Region.whole(map).dots_by_worth(scale.weight(people_per_dot))
  legend = "one dot is {people_per_dot} people"
  print_panel(index, "{title} ({legend})", dots.map(dot => dot.position))
}

fn warped(region: Region, count: Size) -> List<Point> {
  region.warp_all(even_points(count)).map(sample => sample.position)
}

fn main() {
  people = List.filled_by(side * side, i => population(i % side, i / side))
  scale = Scale.fit(people)
  var island = DensityMap(side, side, scale.weights(people))

  Console.print("<svg xmlns='http://www.w3.org/2000/svg' width='860' height='910'>")
  print_dot_map(0, "Where people live", island, scale)

  dig_lake(edit island)
  print_dot_map(1, "After a lake is dug", island, scale)

  northwest = Region.within(island, Rect { left: 0, top: 0, right: 56, bottom: 52 })
  print_panel(2, "Only the northwest", warped(northwest, 1800))

  // This map has only eight cells, and the last of them is a shipping lane.
  lane = DensityMap(1, 8, [0, 0, 0, 0, 0, 0, 0, 1])
  blend = Blend([
    Layer { region: Region.whole(island), share: 5 },
    Layer { region: Region.whole(lane), share: 1 },
  ])

  blended = even_points(3000).map(input => blend.warp(input).position)
  print_panel(3, "Blended with a shipping lane", blended)
  Console.print("</svg>")
}
