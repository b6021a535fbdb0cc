// Mixes several regions, whose maps may have different sizes, since each covers the unit square.
//
// The inputs are divided into one upright strip for each layer, as wide as its share. A strip of
// evenly spread points is evenly spread too, so each layer's points keep their spacing.
import ./geometry { Cell, Point }
import ./problem { Problem }
import ./region { Region }
import ./span { Patch, Span, checked_input }
import ./weights { Weight, checked_total }

// Layers get points in proportion to their shares, however heavy their maps are.
pub data Layer { region: Region, share: Int }

pub type Blend {
  pub readonly layers: List<Layer>,
  total_share: Weight,
  // The x coordinates of each layer's inputs.
  strips: List<Span>,
}

// Where a point landed. The layer is an index, and the cell is in that layer's map. The density is
// that of all the layers together.
pub data BlendSample { layer: Int, position: Point, cell: Cell, density: F64 }

pub fn Blend.new(take layers: List<Layer>) -> Blend fails Problem {
  total_share = checked_total(layers.map(layer => layer.share))
  if total_share == 0 { fail :weightless }

  var strips = List<Span>(), rest = Span.full(), later_shares = total_share
  for layer in layers {
    later_shares -= layer.share
    cut = rest.cut((layer.share, later_shares))
    strips.push(rest.part(cut, is_second: false))
    rest = rest.part(cut, is_second: true)
  }

  Blend { layers, total_share, strips }
}

// Chooses a layer by the input's x, and steers the point down that layer's pyramid.
pub fn Blend.warp(self, input: Point) -> BlendSample fails Problem {
  point = checked_input(input)
  layer = @strips.find_where(strip => strip.has(point.x)) else panic("the strips cover every x")
  sample = @layers[layer].region.warp_from(@inputs_of(layer), point)
  density = @density(sample.position)
  BlendSample { layer, position: sample.position, cell: sample.cell, density }
}

// Returns the input that warps to a position by way of a layer. Where layers overlap, each of them
// has an input for the same position.
pub fn Blend.unwarp(self, layer: Int, position: Point) -> Point fails Problem {
  chosen = @layers.get(layer) else fail :unused_layer(layer)
  if chosen.share == 0 { fail :unused_layer(layer) }
  chosen.region.unwarp_to(@inputs_of(layer), position)
}

// Returns the density of warped points at a position, counting every layer that reaches it.
pub fn Blend.density(self, position: Point) -> F64 fails Problem {
  var sum = 0.0
  for layer in @layers { sum += F64(layer.share) * layer.region.density(position) }
  sum / F64(@total_share)
}

fn Blend.inputs_of(self, layer: Int) -> Patch { Patch { x: @strips[layer], y: Span.full() } }
