// The shapes that the package's calls take and return.

// A position is an F64, which has to tell apart both the cells and the places inside one cell.
pub const max_halvings = 32
pub const max_side = 1 << max_halvings

// The number of cells along one side of a map.
pub type Side = Int where 1 <= it <= max_side

// The shape of what a map covers, as a number of squares across and down.
pub data Ground { width: Side, height: Side }

pub data Cell { column: Int, row: Int }

// A rectangle of cells. It includes its left column and top row, and not its right or bottom.
pub data Rect { left: Int, top: Int, right: Int, bottom: Int }

pub fn Rect.has(self, column: Int, row: Int) -> Bool {
  @left <= column < @right and @top <= row < @bottom
}

pub const max_picture_side = 1_000_000

// The size in pixels of a picture that covers a whole map.
pub data Picture { width: Int, height: Int }

// Pixels are numbered from 0 at the picture's top left.
pub data Pixel { column: Int, row: Int }

// A point of the unit square, in which x runs along the columns and y along the rows. Both inputs
// and positions on a map are Points, whatever the map's size.
pub data Point { x: F64, y: F64 }

// This is false for a NaN.
pub fn Point.is_in_square(self) -> Bool { 0.0 <= @x <= 1.0 and 0.0 <= @y <= 1.0 }

pub fn Point.transposed(self) -> Point { Point { x: @y, y: @x } }

// Neither coordinate differs by more than the tolerance.
pub spec fn Point.is_near(self, other: Point, tolerance: F64) -> Bool {
  (@x - other.x).abs() <= tolerance and (@y - other.y).abs() <= tolerance
}
