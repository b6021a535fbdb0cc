import ./problem { Problem }

// Weights are whole numbers so that their sums are exact, however many edits they go through.
pub type Weight = Int where it >= 0

// Adds up weights that came from a caller, and refuses them if one is negative or the sum doesn't
// fit in an Int.
pub fn checked_total(weights: [Int]) -> Weight fails Problem {
  claim succeeds == (weights.all(weight => weight >= 0) and weights.sum() <= Int.max_value())
  claim if succeeds { result == weights.sum() }

  var total: Weight = 0
  for weight in weights {
    if weight < 0 { fail :negative_weight(weight) }
    total = total.checked_add(weight) else fail :too_heavy
  }

  total
}

// The weights of two blocks by two, which together make one block of the next level up.
pub data Quad { top_left: Weight, top_right: Weight, bottom_left: Weight, bottom_right: Weight }

pub spec fn Quad.sum(self) -> Int { @top_left + @top_right + @bottom_left + @bottom_right }

pub fn Quad.total(self) -> Weight {
  proved require @sum() <= Int.max_value()

  @top_left + @top_right + @bottom_left + @bottom_right
}

// Returns the total of the left column and of the right one.
pub fn Quad.columns(self) -> (Weight, Weight) {
  proved require @sum() <= Int.max_value()

  (@top_left + @bottom_left, @top_right + @bottom_right)
}

// Returns the top and bottom weights of one column.
pub fn Quad.column(self, is_right: Bool) -> (Weight, Weight) {
  if is_right { (@top_right, @bottom_right) } else { (@top_left, @bottom_left) }
}

// Swaps the columns with the rows.
pub fn Quad.transposed(self) -> Quad {
  Quad { ..self, top_right: @bottom_left, bottom_left: @top_right }
}
