// The shapes that the package's calls take and return.

// A position is an F64, which has to tell apart both the cells and the places inside one cell.
pub const max_side = 1 << 32

// The number of cells along one side of a map.
pub type Side = Int where 1 <= it <= max_side

pub data Cell { column: Int, row: Int }
