// Lays slanting roads, for both the tests and the scripts in test/.
import pointwarp { Cell, DensityMap }

// A road runs the length of a square map, from left to right, or from top to bottom if it's steep.
// It starts `inset` cells from a corner, and goes `across` cells sideways for every `along`. Its
// light cells are on one `side`, which is -1 or 1.
pub data Road { along: Int, across: Int, side: Int, is_steep: Bool, inset: Int }

// Gives each of the road's cells the heavy weight, and the one beside it the light weight.
pub fn Road.lay(self, edit map: DensityMap, heavy: Int, light: Int) {
  for along in 0..map.width() {
    run = @inset + along * @across.abs() / @along
    middle = if @across < 0 { map.width() - 1 - run } else { run }
    for (off, weight) in [(middle, heavy), (middle + @side, light)] {
      (column, row) = if @is_steep { (off, along) } else { (along, off) }
      if 0 <= off < map.width() { map.set(Cell { column, row }, weight) }
    }
  }
}
