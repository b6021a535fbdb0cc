// The maps, rectangles, layers and inputs that tests have generated for them.
import pointwarp { Point, Rect }
import ./model { Model }

// Half of the generated cells are empty, and the rest differ by up to 17 orders of magnitude.
pub type Mass = empty | also_empty | light(u8) | heavy(u8, Shift)
pub type Shift = Int where 0 <= it <= 46
pub type Length = Int where 1 <= it <= 13

pub fn Mass.weight(self) -> Int {
  match self {
    :empty | :also_empty => 0
    :light(weight) => weight
    :heavy(weight, shift) => Int(weight) << shift
  }
}

// What a test generates. The masses repeat until they fill the map.
pub data Sketch { width: Length, height: Length, first: Mass, rest: List<Mass> }

pub fn Sketch.model(self) -> Model {
  masses = [@first] + @rest
  weights = List.filled_by(@width * @height, i => masses[i % masses.size].weight())
  Model { width: @width, height: @height, weights }
}

// A generated rectangle, as how far each edge is from the map's. It may overhang or be inside out.
pub type Inset = Int where -1 <= it <= 5
pub data Insets { left: Inset, top: Inset, right: Inset, bottom: Inset }

pub fn Insets.rect(self, model: Model) -> Rect {
  Rect { left: @left, top: @top, right: model.width - @right, bottom: model.height - @bottom }
}

pub data LayerSketch { sketch: Sketch, insets: Insets?, share: Mass }

pub fn LayerSketch.rect(self) -> Rect {
  (@insets else Insets { left: 0, top: 0, right: 0, bottom: 0 }).rect(@sketch.model())
}

// Generated inputs favor the ends of the range and simple fractions, which fall right on a cut.
pub type Coordinate = fine(u64) | sixteenths(u8) | almost_one | tiny

pub fn Coordinate.value(self) -> F64 {
  match self {
    :fine(bits) => F64((bits *% 0x9e37_79b9_7f4a_7c15) >> 11).ldexp(-53)
    :sixteenths(count) => F64(count % 17) / 16.0
    :almost_one => F64(1).nextafter(0.0)
    :tiny => F64(0).nextafter(1.0)
  }
}

pub data Input { x: Coordinate, y: Coordinate }

pub fn Input.point(self) -> Point { Point { x: @x.value(), y: @y.value() } }
