// The rules about a blend that take more than one call to state.
part of blend

// Points land as often as the combined density says. The inputs that lead to one cell of one layer
// make a rectangle. Its area is the layer's fraction of the shares times the cell's share of the
// layer, and it's stretched evenly over the cell.
pub proof fn a_layer_gets_its_share_of_the_inputs(
  blend: Blend,
  layer: Size,
  cell: Cell,
  input: Point,
) {
  require layer < blend.layers.size, 0.0 <= input.x < 1.0, 0.0 <= input.y < 1.0

  spec region = blend.layers[layer].region

  require blend.layers[layer].share > 0, region.share_of(cell) > 0.0

  spec rectangle = region.patch_at(blend.inputs_of(layer), 0, cell.column, cell.row)
  spec share = ratio(blend.layers[layer].share, blend.total_share) * region.share_of(cell)
  claim (blend.warp(input).layer == layer and blend.warp(input).cell == cell)
    == rectangle.has(input)
  claim (rectangle.area() - share).abs() <= 5e-13 + F64(layer) * 2e-14
  claim if rectangle.has(input) {
    region.stretches(rectangle, input, blend.warp(input).position)
  }

  strip = blend.strips[layer]
  cell_gets_its_share(region, blend.inputs_of(layer), cell)
  goes_by_its_strip(blend, layer, input)
  if strip.has(input.x) {
    lands_in_its_cell(region, blend.inputs_of(layer), input, cell)
  }

  prove blend.inputs_of(layer).y.length() == 1.0
  prove identical(F64(layer + 2), F64(layer) + 2.0)
  errors_of_strip_and_cell(
    rectangle.area(),
    strip.length(),
    blend.inputs_of(layer).y.length(),
    ratio(blend.layers[layer].share, blend.total_share),
    region.share_of(cell),
    F64(layer),
  )
}
