import ./geometry { Side }
import ./weights { Quad, Weight }

// One level of a pyramid, stored row by row.
pub type Grid { pub readonly width: Side, pub readonly height: Side, weights: List<Weight> }
  where weights.size == width * height

pub fn Grid.new(width: Side, height: Side, take weights: List<Weight>) -> Grid {
  require weights.size == width * height

  Grid { width, height, weights }
}

pub fn Grid.has(self, column: Int, row: Int) -> Bool { 0 <= column < @width and 0 <= row < @height }

// There's no weight beyond the edges, which is how a side of any length can be halved.
pub fn Grid.at(self, column: Int, row: Int) -> Weight {
  if @has(column, row) { @weights[row * @width + column] } else { 0 }
}

pub fn Grid.set(edit self, column: Int, row: Int, weight: Weight) {
  require @has(column, row)

  @weights[row * @width + column] = weight
}

// Returns the weights that lie under one block of the next level up.
pub fn Grid.quad(self, column: Int, row: Int) -> Quad {
  Quad {
    top_left: @at(2 * column, 2 * row),
    top_right: @at(2 * column + 1, 2 * row),
    bottom_left: @at(2 * column, 2 * row + 1),
    bottom_right: @at(2 * column + 1, 2 * row + 1),
  }
}

// Builds the next level up.
pub fn Grid.halved(self) -> Grid {
  width = (@width + 1) / 2
  height = (@height + 1) / 2
  Grid(width, height, List.filled_by(width * height, i => @quad(i % width, i / width).total()))
}
