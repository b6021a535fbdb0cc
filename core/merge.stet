// Merges a blend into one ordinary map, whose one pyramid keeps all the layers' points apart.
part of blend

// Sizes that don't fit together make a huge map out of small ones. A merge may have this many
// cells, or as many as its largest layer, which the caller has already found room for.
const max_merged_cells = 1 << 26

// Returns a map of its own that has the blend's density. Each of its cells lies within one cell of
// each layer that has a share, and it covers the ground of the first of those. It takes about as
// long as calling density for each of its cells.
pub fn Blend.merged(self) -> DensityMap fails Problem {
  claim if succeeds { @is_merged_size(result.width(), result.height()) }
  claim every i, layer in @layers {
    if succeeds and layer.share > 0 and @layers[..i].all(earlier => earlier.share == 0) {
      result.ground == layer.region.map.ground
    }
  }

  // No weights or shares can make it fail.
  claim every width: Side {
    every height: Side {
      if @is_common_multiple(@layers.size, width, height)
          and @is_within_limit(@layers.size, width * height)
          and @is_covered(width, height) {
        succeeds
      }
    }
  } by {
    if @merged_size() returns size
        and @is_common_multiple(@layers.size, width, height)
        and @is_covered(width, height) {
      covers_a_divisor(self, size.0, size.1, width, height)
    }
  }

  // There's room for edits to make the total 2,000 times larger.
  claim if succeeds and @is_covered(result.width(), result.height()) {
    is_near_its_aim(result.total()) and 2000 * result.total() <= Int.max_value()
  }

  // The rules about each cell, in laws/merge.stet, follow from this.
  claim if succeeds {
    every cell: Cell {
      if result.weight(cell) is some(weight) {
        weight == @weight_if_merged(cell, result.width(), result.height())
      }
    }
  }

  (width, height) = @merged_size()
  prove if @is_covered(width, height) { @weights_fit(width, height) } by {
    total_is_near_its_aim(self, width, height)
  }

  var weights = List<Int>()
  weights.reserve(width * height)
  for i in 0..width * height {
    invariant weights.size == i and every j in 0..i { weights[j] == @nth_weight(j, width, height) }
    invariant weights.sum() == range_list(0, i).sum(j => @nth_weight(j, width, height))

    weights.push(@merged_weight(nth_cell(i, width), width, height))
  }

  map = DensityMap(width, height, weights)
  prove every cell: Cell {
    if map.weight(cell) is some(weight) { weight == @weight_if_merged(cell, width, height) }
  }

  map.covering(@ground())
}

fn Blend.ground(self) -> Ground {
  first = @layers.find_where(layer => layer.share > 0) else never
  @layers[first].region.map.ground
}

fn Blend.merged_size(self) -> (Side, Side) fails Problem {
  claim if succeeds {
    @is_merged_size(result.0, result.1) and result.0 * result.1 <= 1 << 48
  }

  claim every width: Side {
    every height: Side {
      if @is_common_multiple(@layers.size, width, height)
          and @is_within_limit(@layers.size, width * height) {
        succeeds
      }
    }
  }

  var limit = max_merged_cells
  for i, layer in @layers {
    invariant limit <= 1 << 48 and @is_within_limit(i, limit)
    invariant limit >= max_merged_cells
      and every j in 0..i { @layers[j].share == 0 or cells_of(@layers[j]) <= limit }

    if layer.share > 0 {
      limit = max(limit, layer.region.map.width() * layer.region.map.height())
    }
  }

  var width: Side = 1, height: Side = 1
  for i, layer in @layers {
    invariant @is_common_multiple(i, width, height) and @divides_common_multiples(i, width, height)

    if layer.share == 0 { continue }
    width = least_common_multiple(width, layer.region.map.width()) else fail :too_large(limit)
    height = least_common_multiple(height, layer.region.map.height()) else fail :too_large(limit)
  }

  if i128(width) * height > limit { fail :too_large(limit) }
  (width, height)
}

// The layers are added up before anything is rounded, so the error doesn't grow with their number.
// It rounds up, so that points can still land on the faintest cell.
fn Blend.merged_weight(self, cell: Cell, width: Side, height: Side) -> Int fails Problem {
  density = @density(cell_middle(cell, width, height))
  rounded_up(density * mean_weight(width, height))
}

fn rounded_up(weight: F64) -> Int fails Problem {
  claim if 0.0 <= weight <= 9e18 { succeeds }
  claim if succeeds and weight == 0.0 { result == 0 }
  claim if succeeds and weight >= 1e-40 { result > 0 }

  weight.ceil().to_int() else fail :too_heavy
}

fn nth_cell(index: Size, width: Side) -> Cell { Cell { column: index % width, row: index / width } }

// At a cell's edge, rounding could put a position in a layer's next cell.
fn cell_middle(cell: Cell, width: Side, height: Side) -> Point {
  Point { x: axis.middle_of(cell.column, width), y: axis.middle_of(cell.row, height) }
}

// A merged map gets the largest total that a fitted Scale gives. Past 2^32 cells it needs more, or
// rounding each of them up could add over a millionth to the total.
fn mean_weight(width: Side, height: Side) -> F64 {
  claim 1e6 <= result <= 5e15

  max(F64(1 << total_bits) / (F64(width) * F64(height)), F64(1 << 20))
}

// The claims are written in terms of these definitions, which are never compiled.

// Each side is the least common multiple of the layers' sides, and the size is within the limit.
spec fn Blend.is_merged_size(self, width: Side, height: Side) -> Bool {
  @is_common_multiple(@layers.size, width, height)
    and @divides_common_multiples(@layers.size, width, height)
    and @is_within_limit(@layers.size, width * height)
}

// Each side is a multiple of that side in each of the first few layers that has a share.
spec fn Blend.is_common_multiple(self, count: Size, width: Side, height: Side) -> Bool {
  require count <= @layers.size

  every i in 0..count {
    map = @layers[i].region.map
    @layers[i].share == 0 or (width % map.width() == 0 and height % map.height() == 0)
  }
}

spec fn Blend.divides_common_multiples(self, count: Size, width: Side, height: Side) -> Bool {
  require count <= @layers.size

  every other_width: Side {
    every other_height: Side {
      if @is_common_multiple(count, other_width, other_height) {
        other_width % width == 0 and other_height % height == 0
      }
    }
  }
}

// There are no more cells than 2^26, or than one of the first few layers that has a share.
spec fn Blend.is_within_limit(self, count: Size, cells: Int) -> Bool {
  require count <= @layers.size

  cells <= 1 << 26 or any i in 0..count { @layers[i].share > 0 and cells <= cells_of(@layers[i]) }
}

// The proof of the total covers merges up to this size. Its bounds on rounding are the worst case,
// and beyond this they add up to more than a millionth.
spec fn Blend.is_covered(self, width: Side, height: Side) -> Bool {
  width * height <= 1 << 27
    and @layers.size <= 1 << 16
    and @layers.size * (width * height) <= 1 << 36
}

// The total is 2^52, to within 6.9e-7 of that.
spec fn is_near_its_aim(total: Int) -> Bool { (total - (1 << 52)).abs() <= 3_100_000_000 }

// This is merged_weight, with -1 for a failure. No cell of a map can have that weight.
spec fn Blend.weight_if_merged(self, cell: Cell, width: Side, height: Side) -> Int {
  @merged_weight(cell, width, height) catch _ { -1 }
}

spec fn Blend.nth_weight(self, index: Int, width: Side, height: Side) -> Int {
  if 0 <= index < 1 << 48 { @weight_if_merged(nth_cell(index, width), width, height) } else { -1 }
}

// The layer's own cell that a merged cell lies in.
spec fn cell_around(layer: Layer, cell: Cell, width: Side, height: Side) -> Cell {
  map = layer.region.map
  Cell {
    column: cell.column / max(width / map.width(), 1),
    row: cell.row / max(height / map.height(), 1),
  }
}

spec fn cells_of(layer: Layer) -> Int { layer.region.map.width() * layer.region.map.height() }
