// A plain version of a map, written from the spec, for the other tests to compare with.
import pointwarp { DensityMap }

// Half of the generated cells are empty, and the rest differ by up to 17 orders of magnitude.
pub type Mass = empty | also_empty | light(u8) | heavy(u8, Shift)
pub type Shift = Int where 0 <= it <= 46
pub type Length = Int where 1 <= it <= 13

pub fn Mass.weight(self) -> Int {
  match self {
    :empty | :also_empty => 0
    :light(weight) => weight
    :heavy(weight, shift) => Int(weight) << shift
  }
}

// What a test generates. The masses repeat until they fill the map.
pub data Sketch { width: Length, height: Length, first: Mass, rest: List<Mass> }

pub fn Sketch.model(self) -> Model {
  masses = [@first] + @rest
  weights = List.filled_by(@width * @height, i => masses[i % masses.size].weight())
  Model { width: @width, height: @height, weights }
}

pub data Model { width: Int, height: Int, weights: List<Int> }

pub fn Model.build(self) -> DensityMap { DensityMap(@width, @height, @weights) }

// Adds up the cells that pass a test of their column and row.
pub fn Model.sum_where(self, matches: fn(Int, Int) -> Bool) -> Int {
  var sum = 0
  for i, weight in @weights {
    if matches(i % @width, i / @width) { sum += weight }
  }

  sum
}
