import ./geometry { Cell, Point, max_side }
import ./span { Patch }
import ./weights { Quad }

// A point on its way down a pyramid. The patch is all the inputs that reach the same block.
pub data Descent { point: Point, patch: Patch, block: Cell }

pub fn Descent.new(inputs: Patch, point: Point) -> Descent {
  Descent { point, patch: inputs, block: Cell { column: 0, row: 0 } }
}

// Goes down one level, given the weights under the current block. It chooses a column by x, and
// then a row within that column by y, so that neighbors stay together.
pub inline fn Descent.step(self, quad: Quad) -> Descent {
  require 0 <= @block.column < max_side, 0 <= @block.row < max_side
  proved require quad.sum() <= Int.max_value()

  cut_x = @patch.x.cut(quad.columns())
  is_right = @point.x >= cut_x
  cut_y = @patch.y.cut(quad.column(is_right))
  is_lower = @point.y >= cut_y

  Descent {
    point: @point,
    patch: Patch { x: @patch.x.part(cut_x, is_right), y: @patch.y.part(cut_y, is_lower) },
    block: Cell { column: 2 * @block.column + Int(is_right), row: 2 * @block.row + Int(is_lower) },
  }
}
