import ./geometry { Cell, Picture, Point, max_picture_side, max_side }
import ./worth { max_dots }

// Why a call was refused. A call that's refused changes nothing.
pub type Problem =
  | bad_size(Int, Int)  // the width and the height
  | wrong_count(Int)    // the number of weights that were given
  | negative_weight(Int)
  | bad_value(F64)
  | too_heavy
  | cell_off_map(Cell)
  | weightless
  | off_square(Point)
  | unreachable(Cell)
  | unused_layer(Int)
  | too_large(Int)  // the most cells that the merged map may have
  | bad_worth(Int)
  | negative_count(Int)
  | too_many_dots(Int)             // the number that the request came to
  | bad_picture(Picture, Picture)  // the one that was given, and the smallest for the map

Problem is Shown {
  fn text(self) -> Text {
    match self {
      :bad_size(width, height) =>
        "each side has to be from 1 to {max_side}, not {width} by {height}"
      :wrong_count(count) => "there are {count} weights, which isn't one for each cell"
      :negative_weight(weight) => "the weight {weight} is negative"
      :bad_value(value) => "the value {value} is negative or isn't finite"
      :too_heavy => "the weights add up to more than {Int.max_value()}"
      :cell_off_map(cell) => "column {cell.column}, row {cell.row} isn't on the map"
      :weightless => "there's no weight there for a point to follow"
      :off_square(point) => "({point.x}, {point.y}) isn't in the unit square"
      :unreachable(cell) => "no point lands in column {cell.column}, row {cell.row}"
      :unused_layer(layer) => "the blend sends no points through layer {layer}"
      :too_large(limit) => "the merged map would have more than {limit} cells"
      :bad_worth(worth) => "a dot's worth has to be 1 or more, not {worth}"
      :negative_count(count) => "the count {count} is negative"
      :too_many_dots(count) => "that comes to {count} dots, and the limit is {max_dots}"
      :bad_picture(_, least) if max(least.width, least.height) > max_picture_side =>
        "no picture fits this map, which needs at least {least.width} by {least.height} pixels, "
          + "and the limit is {max_picture_side} on a side"
      :bad_picture(given, least) =>
        "the picture has to be from {least.width} to {max_picture_side} pixels wide and from "
          + "{least.height} to {max_picture_side} high, not {given.width} by {given.height}"
    }
  }
}
