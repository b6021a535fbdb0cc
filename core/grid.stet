part lemmas/grid

import ./geometry { Side, max_side }
import ./weights { Quad, Weight }

// One level of a pyramid, stored row by row.
pub type Grid { pub readonly width: Side, pub readonly height: Side, weights: List<Weight> }
  where weights.size == width * height

pub fn Grid.new(width: Side, height: Side, take weights: List<Weight>) -> Grid {
  require weights.size == width * height

  claim result.total() == (old weights).sum() by { rows_add_up(result, height) }

  Grid { width, height, weights }
}

pub fn Grid.has(self, column: Int, row: Int) -> Bool { 0 <= column < @width and 0 <= row < @height }

// There's no weight beyond the edges, which is how a side of any length can be halved.
pub fn Grid.at(self, column: Int, row: Int) -> Weight {
  claim result == @weight_at(column, row)

  if @has(column, row) { @weights[row * @width + column] } else { 0 }
}

pub fn Grid.set(edit self, column: Int, row: Int, weight: Weight) {
  require @has(column, row)

  claim @weight_at(column, row) == weight and @differs_only_at(old self, column, row)

  @weights[row * @width + column] = weight
}

// Returns the weights that lie under one block of the next level up.
pub fn Grid.quad(self, column: Int, row: Int) -> Quad {
  require 0 <= column < max_side, 0 <= row < max_side

  Quad {
    top_left: @at(2 * column, 2 * row),
    top_right: @at(2 * column + 1, 2 * row),
    bottom_left: @at(2 * column, 2 * row + 1),
    bottom_right: @at(2 * column + 1, 2 * row + 1),
  }
}

// Builds the next level up.
pub fn Grid.halved(self) -> Grid {
  proved require @total() <= Int.max_value()

  claim result.is_above(self)
  claim result.total() == @total() by { halving_keeps_total(self, result) }

  prove every row in 0..(@height + 1) / 2 {
    every column in 0..(@width + 1) / 2 { @sum_under(column, row) <= @total() }
  } by {
    quad_is_part_of_total(self, column, row)
  }

  width = (@width + 1) / 2
  height = (@height + 1) / 2
  Grid(width, height, List.filled_by(width * height, i => @quad(i % width, i / width).total()))
}

// The claims are written in terms of these definitions, which are never compiled.

pub spec fn Grid.weight_at(self, column: Int, row: Int) -> Int {
  claim result >= 0

  if 0 <= column < @width and 0 <= row < @height { @weights[row * @width + column] } else { 0 }
}

pub spec fn Grid.differs_only_at(self, other: Grid, column: Int, row: Int) -> Bool {
  @width == other.width and @height == other.height and every y in 0..@height {
    every x in 0..@width {
      (x == column and y == row) or @weight_at(x, y) == other.weight_at(x, y)
    }
  }
}

// The sum of the four weights under one block of the next level up.
pub spec fn Grid.sum_under(self, column: Int, row: Int) -> Int {
  @weight_at(2 * column, 2 * row)
    + @weight_at(2 * column + 1, 2 * row)
    + @weight_at(2 * column, 2 * row + 1)
    + @weight_at(2 * column + 1, 2 * row + 1)
}

pub spec fn Grid.is_half_of(self, below: Grid) -> Bool {
  @width == (below.width + 1) / 2 and @height == (below.height + 1) / 2
}

pub spec fn Grid.is_above(self, below: Grid) -> Bool {
  @is_half_of(below) and every row in 0..@height {
    every column in 0..@width { @weight_at(column, row) == below.sum_under(column, row) }
  }
}

pub spec fn Grid.total(self) -> Int { @sum_in(0, 0, @width, @height) }

// The sum of the weights in a rectangle, added up one by one.
pub spec fn Grid.sum_in(self, left: Int, top: Int, right: Int, bottom: Int) -> Int {
  claim result >= 0

  range_list(top, bottom).sum(row => @sum_along(row, left, right))
}

pub spec fn Grid.sum_along(self, row: Int, left: Int, right: Int) -> Int {
  claim result >= 0

  range_list(left, right).sum(column => @weight_at(column, row))
}
