// The rules about a blend that take more than one call to state.
part of blend

// Points land as often as the combined density says. The inputs that lead to one cell of one layer
// make a rectangle. Its area is the layer's fraction of the shares times the cell's share of the
// layer, and it's stretched evenly over the cell.
pub proof fn a_layer_gets_its_share_of_the_inputs(
  blend: Blend,
  layer: Size,
  cell: Cell,
  input: Point,
) {
  require layer < blend.layers.size, 0.0 <= input.x < 1.0, 0.0 <= input.y < 1.0

  spec region = blend.layers[layer].region

  require blend.layers[layer].share > 0, region.share_of(cell) > 0.0

  spec rectangle = region.patch_at(blend.inputs_of(layer), 0, cell.column, cell.row)
  claim (blend.warp(input).layer == layer and blend.warp(input).cell == cell)
    == rectangle.has(input)
  claim (rectangle.area() - blend.share_of(layer, cell)).abs() <= 5e-13 + F64(layer) * 2e-14
  claim if rectangle.has(input) {
    region.stretches(rectangle, input, cell, blend.warp(input).position)
  }

  strip = blend.strips[layer]
  cell_gets_its_share(region, blend.inputs_of(layer), cell)
  goes_by_its_strip(blend, layer, input)
  if strip.has(input.x) {
    lands_in_its_cell(region, blend.inputs_of(layer), input, cell)
  }

  errors_of_strip_and_cell(
    rectangle.area(),
    strip.length(),
    blend.inputs_of(layer).y.length(),
    ratio(blend.layers[layer].share, blend.total_share),
    region.share_of(cell),
    F64(layer),
  )
}

// A position that's mapped back through a layer and warped again is in the same layer and cell.
// Unless very few points go that way, it can be mapped back, and it returns to the same place.
pub proof fn a_position_comes_back_through_its_layer(blend: Blend, layer: Size, position: Point) {
  require layer < blend.layers.size, position.is_in_square()

  spec region = blend.layers[layer].region
  spec cell = region.map.cell_at(position)
  spec share = blend.share_of(layer, cell)
  claim if blend.unwarp(layer, position) returns input {
    blend.warp(input).layer == layer and blend.warp(input).cell == cell
  }

  claim if share >= (F64(layer) + 1.0) * 1e-12 {
    region.is_same_place(blend.warp(blend.unwarp(layer, position)).position, position, share)
  }

  inputs = blend.inputs_of(layer)
  comes_back(region, inputs, position, share)
  if blend.unwarp(layer, position) returns input { goes_by_its_strip(blend, layer, input) }
  if share >= (F64(layer) + 1.0) * 1e-12 {
    is_a_share(blend, layer, cell)
    a_layer_gets_its_share_of_the_inputs(blend, layer, cell, Point { x: 0.0, y: 0.0 })
    has_most_of_its_share(
      region.patch_at(inputs, 0, cell.column, cell.row).area(),
      share,
      F64(layer),
    )
  }
}
