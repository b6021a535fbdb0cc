// A plain version of a map, written from the spec, for the other tests to compare with.
import pointwarp { Blend, Cell, DensityMap, Layer, Point, Rect, Region, Scale }

// Half of the generated cells are empty, and the rest differ by up to 17 orders of magnitude.
pub type Mass = empty | also_empty | light(u8) | heavy(u8, Shift)
pub type Shift = Int where 0 <= it <= 46
pub type Length = Int where 1 <= it <= 13

pub fn Mass.weight(self) -> Int {
  match self {
    :empty | :also_empty => 0
    :light(weight) => weight
    :heavy(weight, shift) => Int(weight) << shift
  }
}

// What a test generates. The masses repeat until they fill the map.
pub data Sketch { width: Length, height: Length, first: Mass, rest: List<Mass> }

pub fn Sketch.model(self) -> Model {
  masses = [@first] + @rest
  weights = List.filled_by(@width * @height, i => masses[i % masses.size].weight())
  Model { width: @width, height: @height, weights }
}

pub data Model { width: Int, height: Int, weights: List<Int> }

pub fn Model.build(self) -> DensityMap { DensityMap(@width, @height, @weights) }

// Adds up the cells that pass a test of their column and row.
pub fn Model.sum_where(self, matches: fn(Int, Int) -> Bool) -> Int {
  var sum = 0
  for i, weight in @weights {
    if matches(i % @width, i / @width) { sum += weight }
  }

  sum
}

pub fn expect_exact_subtotals(map: DensityMap, model: Model) {
  expect map.width() == model.width and map.height() == model.height
  expect map.total() == model.weights.sum()

  for level in 0..=map.top_level() {
    size = 1 << level
    for row in 0..model.height.ceil_div(size) {
      for column in 0..model.width.ceil_div(size) {
        sum = model.sum_where((x, y) => x / size == column and y / size == row)
        expect map.subtotal(level, Cell { column, row }) == sum
      }
    }

    expect map.subtotal(level, Cell { column: model.width.ceil_div(size), row: 0 }) is none
    expect map.subtotal(level, Cell { column: 0, row: model.height.ceil_div(size) }) is none
  }
}

// Returns the density that points should have at a position, in a map that has some weight.
pub fn Model.density(self, position: Point) -> F64 {
  column = (position.x * F64(@width)).to_int_clamped(0, @width - 1)
  row = (position.y * F64(@height)).to_int_clamped(0, @height - 1)
  cell_area = 1.0 / F64(@weights.size)
  F64(@weights[row * @width + column]) / F64(@weights.sum()) / cell_area
}

// Returns the position that's some way across the cell with this index.
pub fn Model.position_in(self, index: Int, fractions: Point) -> Point {
  Point {
    x: (F64(index % @width) + fractions.x) / F64(@width),
    y: (F64(index / @width) + fractions.y) / F64(@height),
  }
}

// Returns the same map with no weight outside a rectangle.
pub fn Model.masked(self, rect: Rect) -> Model {
  weights = List.filled_by(@weights.size, i => {
    is_inside = rect.left <= i % @width < rect.right and rect.top <= i / @width < rect.bottom
    if is_inside { @weights[i] } else { 0 }
  })

  Model { ..self, weights }
}

// A generated rectangle, as how far each edge is from the map's. It may overhang or be inside out.
pub type Inset = Int where -1 <= it <= 5
pub data Insets { left: Inset, top: Inset, right: Inset, bottom: Inset }

pub fn Insets.rect(self, model: Model) -> Rect {
  Rect { left: @left, top: @top, right: model.width - @right, bottom: model.height - @bottom }
}

pub data LayerSketch { sketch: Sketch, insets: Insets?, share: Mass }

pub fn LayerSketch.rect(self) -> Rect {
  (@insets else Insets { left: 0, top: 0, right: 0, bottom: 0 }).rect(@sketch.model())
}

// Generated inputs favor the ends of the range and simple fractions, which fall right on a cut.
pub type Coordinate = fine(u64) | sixteenths(u8) | almost_one | tiny

pub fn Coordinate.value(self) -> F64 {
  match self {
    :fine(bits) => F64((bits *% 0x9e37_79b9_7f4a_7c15) >> 11).ldexp(-53)
    :sixteenths(count) => F64(count % 17) / 16.0
    :almost_one => F64(1).nextafter(0.0)
    :tiny => F64(0).nextafter(1.0)
  }
}

pub data Input { x: Coordinate, y: Coordinate }

pub fn Input.point(self) -> Point { Point { x: @x.value(), y: @y.value() } }

// Returns evenly spread points, in a lattice that's based on the golden ratio.
pub fn lattice(count: Size) -> List<Point> {
  List.filled_by(count, i => {
    Point { x: (F64(i) + 0.5) / F64(count), y: (F64(i) * 0.6180339887498949 + 0.5).floor_mod(1.0) }
  })
}

// Returns the larger of the differences between two points' coordinates.
pub fn gap(a: Point, b: Point) -> F64 { max((a.x - b.x).abs(), (a.y - b.y).abs()) }

pub fn map_by(width: Int, height: Int, weight: fn(Int, Int) -> Int) -> DensityMap {
  DensityMap(width, height, List.filled_by(width * height, i => weight(i % width, i / width)))
}

pub fn hill() -> DensityMap {
  DensityMap(32, 32, List.filled_by(1024, i => 600 - (i % 32 - 16).pow(2) - (i / 32 - 16).pow(2)))
}

// Returns a map whose last cell is a shipping lane.
pub fn lane(width: Int, height: Int) -> DensityMap {
  map_by(width, height, (column, row) => Int(column == width - 1 and row == height - 1))
}

// Merges whole maps, each of which has its share.
pub fn merge(layers: [(DensityMap, Int)]) -> DensityMap {
  Blend(List.filled_by(layers.size, i => {
    Layer { region: Region.whole(layers[i].0), share: layers[i].1 }
  })).merged()
}

// Returns a map of a bright line, given how far a position is from that line.
pub fn glow(width: F64, distance: fn(F64, F64) -> F64) -> DensityMap {
  values = List.filled_by(200 * 200, i => {
    (x, y) = ((F64(i % 200) + 0.5) / 200.0, (F64(i / 200) + 0.5) / 200.0)
    (-(distance(x, y) / width).powi(2)).exp()
  })

  DensityMap(200, 200, Scale.fit(values).weights(values))
}

// Returns a grid of streets two cells wide. A shift of 1 puts them on the lines between blocks.
pub fn town(shift: Int) -> DensityMap {
  map_by(512, 512, (column, row) => 100 * Int((column + shift) % 32 < 2 or (row + shift) % 32 < 2))
}
