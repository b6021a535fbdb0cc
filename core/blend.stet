// Mixes several regions, whose maps may have different sizes, since each covers the unit square.
//
// The inputs are divided into one upright strip for each layer, as wide as its share. A strip of
// evenly spread points is evenly spread too, so each layer's points keep their spacing.
part merge, laws/blend, laws/merge, lemmas/blend, lemmas/merge, lemmas/merged_total

import ./axis
import ./density_map { DensityMap }
import ./geometry { Cell, Ground, Point, Side }
import ./lemmas/sums {
  is_a_portion, portion, portions_add_up, splits, two_portions_add_up, units, whole_portion,
}
import ./multiples { least_common_multiple }
import ./problem { Problem }
import ./region {
  Region, cell_gets_its_share, comes_back, has_most_of_its_share, is_within_tolerance,
  lands_in_its_cell, share_is_counted, total_is_its_cells,
}
import ./scale { total_bits }
import ./span { Patch, Span, checked_input, is_in_proportion, part_gets_its_share, ratio }
import ./weights { Weight, checked_total }

// Layers get points in proportion to their shares, however heavy their maps are.
pub data Layer { region: Region, share: Int }

pub type Blend {
  pub readonly layers: List<Layer>,
  total_share: Weight,
  // The x coordinates of each layer's inputs.
  strips: List<Span>,
}
  claim @total_share > 0 and @total_share == @layers.sum(layer => layer.share)
  claim @strips.size == @layers.size and are_cut_for(@strips, @layers, 1.0)
  claim are_in_order(@strips, 1.0)
  claim every i, strip in @strips {
    is_in_proportion(strip, @layers[i].share, @total_share, i + 2)
  }

// Where a point landed. The layer is an index, and the cell is in that layer's map. The density is
// that of all the layers together.
pub data BlendSample { layer: Int, position: Point, cell: Cell, density: F64 }

pub fn Blend.new(take layers: List<Layer>) -> Blend fails Problem {
  spec sum = (old layers).sum(layer => layer.share)
  claim succeeds == ((old layers).all(layer => layer.share >= 0) and 0 < sum <= Int.max_value())
  claim if succeeds { identical(result.layers, old layers) }

  total_share = checked_total(layers.map(layer => layer.share))
  if total_share == 0 { fail :weightless }

  var strips = List<Span>(), rest = Span.full(), later_shares = total_share
  for i, layer in layers {
    invariant strips.size == i and are_cut_for(strips, layers, rest.low)
    invariant later_shares == layers[i..].sum(later => later.share)
    invariant rest.high == 1.0 and (later_shares > 0 or rest.low == 1.0)
    invariant are_in_order(strips, rest.low)

    // What's left is as wide as the later shares, and each cut adds a little rounding.
    invariant later_shares <= total_share
      and is_in_proportion(rest, later_shares, total_share, i + 1)

    later_shares -= layer.share
    proof part_gets_its_share(rest, layer.share, later_shares, false, total_share, i + 1)
    proof part_gets_its_share(rest, layer.share, later_shares, true, total_share, i + 1)
    cut = rest.cut((layer.share, later_shares))
    strips.push(rest.part(cut, is_second: false))
    rest = rest.part(cut, is_second: true)
  }

  Blend { layers, total_share, strips }
}

// Chooses a layer by the input's x, and steers the point down that layer's pyramid.
pub fn Blend.warp(self, input: Point) -> BlendSample fails Problem {
  claim succeeds == input.is_in_square()
  claim if succeeds {
    chosen = @layers[result.layer]
    chosen.share > 0 and chosen.region.allows(result.position, result.cell)
  }

  claim if succeeds {
    tolerance = @layers[result.layer].region.map.tolerance()
    @unwarp(result.layer, result.position).is_near(input, tolerance)
  }

  claim if succeeds { identical(result.density, @density(result.position)) }

  // Callers divide by the density.
  claim if succeeds { 1e-40 <= result.density <= 1e57 }

  point = checked_input(input)
  layer = @strips.find_where(strip => strip.has(point.x)) else never
  proof is_within_tolerance(@layers[layer].region, point, input)
  sample = @layers[layer].region.warp_from(@inputs_of(layer), point)
  density = @density(sample.position)
  BlendSample { layer, position: sample.position, cell: sample.cell, density }
}

// Returns the input that warps to a position by way of a layer. Where layers overlap, each of them
// has an input for the same position.
pub fn Blend.unwarp(self, layer: Int, position: Point) -> Point fails Problem {
  chosen = @layers.get(layer) else fail :unused_layer(layer)
  if chosen.share == 0 { fail :unused_layer(layer) }
  chosen.region.unwarp_to(@inputs_of(layer), position)
}

// Returns the density of warped points at a position, counting every layer that reaches it.
pub fn Blend.density(self, position: Point) -> F64 fails Problem {
  claim succeeds == position.is_in_square()
  claim if succeeds {
    is_close(result, @mixture(@layers.size, position), F64(@layers.size))
  }

  claim if succeeds {
    if @reaches(@layers.size, position) { 1e-40 <= result <= 1e57 } else { result == 0.0 }
  }

  var sum = 0.0
  for i, layer in @layers {
    invariant i == 0 or position.is_in_square()
    invariant if @reaches(i, position) { 1e-20 <= sum <= 1e56 } else { sum == 0.0 }
    invariant is_close(sum / F64(@total_share), @mixture(i, position), F64(i))

    proof mixes_one_more(self, position, i, sum)
    sum += F64(layer.share) * layer.region.density(position)
  }

  sum / F64(@total_share)
}

fn Blend.inputs_of(self, layer: Int) -> Patch {
  require 0 <= layer < @strips.size

  Patch { x: @strips[layer], y: Span.full() }
}

// The claims are written in terms of these definitions, which are never compiled.

// The sum of the first few layers' densities, each times its fraction of the shares.
spec fn Blend.mixture(self, count: Size, position: Point) -> F64 {
  require count <= @layers.size

  claim 0.0 <= result <= 1e57

  if count == 0 { return 0.0 }
  layer = @layers[count - 1]
  fraction = ratio(layer.share, @total_share)
  prove layer.share >= 0
  prove 0.0 <= fraction <= 1e19
  prove 0.0 <= fraction * density_of(layer, position) <= 2e39
  @mixture(count - 1, position) + fraction * density_of(layer, position)
}

// The fraction of all the points that should land in one cell of one layer.
spec fn Blend.share_of(self, layer: Size, cell: Cell) -> F64 {
  require layer < @layers.size

  ratio(@layers[layer].share, @total_share) * @layers[layer].region.share_of(cell)
}

// One of the first few layers sends points to the position.
spec fn Blend.reaches(self, count: Size, position: Point) -> Bool {
  require count <= @layers.size

  any i in 0..count {
    @layers[i].share > 0 and density_of(@layers[i], position) > 0.0
  }
}

spec fn density_of(layer: Layer, position: Point) -> F64 {
  claim result == 0.0 or 1e-20 <= result <= 1e20

  layer.region.density(position) catch _ { 0.0 }
}

// The relative error is at most 1e-14 for each term that was added up.
spec fn is_close(value: F64, expected: F64, terms: F64) -> Bool {
  (value - expected).abs() <= value * (terms * 1e-14)
}

// The strips cover every x below the end, and a layer that has no share has an empty one.
spec fn are_cut_for(strips: [Span], layers: [Layer], end: F64) -> Bool {
  strips.size <= layers.size
    and (every i, strip in strips {
      layers[i].share > 0 or (layers[i].share == 0 and strip.low == strip.high)
    })
    and every x: F64 {
      if 0.0 <= x < end {
        any strip in strips { strip.has(x) }
      }
    }
}

// No strip overlaps another, or goes past the end.
spec fn are_in_order(strips: [Span], end: F64) -> Bool {
  every i, strip in strips {
    strip.high <= end and every j in 0..i { strips[j].high <= strip.low }
  }
}
