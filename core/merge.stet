// Merges a blend into one ordinary map, whose one pyramid keeps all the layers' points apart.
part of blend

// Sizes that don't fit together make a huge map out of small ones. A merge may have this many
// cells, or as many as its largest layer, which the caller has already found room for.
const max_merged_cells = 1 << 26

// Returns a map of its own that has the blend's density. Each of its cells lies within one cell of
// each layer that has a share. It takes about as long as calling density for each of its cells.
pub fn Blend.merged(self) -> DensityMap fails Problem {
  (width, height) = @merged_size()
  weights = List.filled_by(width * height, i => {
    @merged_weight(Cell { column: i % width, row: i / width }, width, height)
  })

  DensityMap(width, height, weights)
}

fn Blend.merged_size(self) -> (Side, Side) fails Problem {
  var limit = max_merged_cells
  for layer in @layers {
    if layer.share > 0 {
      limit = max(limit, layer.region.map.width() * layer.region.map.height())
    }
  }

  var width: Side = 1, height: Side = 1
  for layer in @layers {
    if layer.share == 0 { continue }
    width = least_common_multiple(width, layer.region.map.width()) else fail :too_large(limit)
    height = least_common_multiple(height, layer.region.map.height()) else fail :too_large(limit)
  }

  if i128(width) * height > limit { fail :too_large(limit) }
  (width, height)
}

// Returns none if it's too long for a side.
fn least_common_multiple(a: Side, b: Side) -> Side? { Side.of(try (a / a.gcd(b)).checked_mul(b)) }

// The layers are added up before anything is rounded, so the error doesn't grow with their number.
// It rounds up, so that points can still land on the faintest cell.
fn Blend.merged_weight(self, cell: Cell, width: Side, height: Side) -> Int fails Problem {
  density = @density(middle_of(cell, width, height))
  (density * mean_weight(width, height)).ceil().to_int() else fail :too_heavy
}

// At a cell's edge, rounding could put a position in a layer's next cell.
fn middle_of(cell: Cell, width: Side, height: Side) -> Point {
  Point { x: (F64(cell.column) + 0.5) / F64(width), y: (F64(cell.row) + 0.5) / F64(height) }
}

// A merged map gets the largest total that a fitted Scale gives. Past 2^32 cells it needs more, or
// rounding each of them up could add over a millionth to the total.
fn mean_weight(width: Side, height: Side) -> F64 {
  max(F64(1 << total_bits) / (F64(width) * F64(height)), F64(1 << 20))
}
