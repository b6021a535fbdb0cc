// Makes and compares points of the unit square.
import pointwarp { Point }

// Returns evenly spread points, in a lattice that's based on the golden ratio.
pub fn lattice(count: Size) -> List<Point> {
  List.filled_by(count, i => {
    Point { x: (F64(i) + 0.5) / F64(count), y: (F64(i) * 0.6180339887498949 + 0.5).floor_mod(1.0) }
  })
}

// Returns the larger of the differences between two points' coordinates.
pub fn gap(a: Point, b: Point) -> F64 { max((a.x - b.x).abs(), (a.y - b.y).abs()) }
