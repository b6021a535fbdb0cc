// The rules about a merged map that take more than one call to state.
part of blend

// A cell has weight exactly when a layer with a share has weight there, inside its rectangle.
pub proof fn a_merged_cell_has_weight_where_a_layer_does(blend: Blend, cell: Cell) {
  claim if blend.merged() returns merged and merged.weight(cell) is some(weight) {
    (weight > 0) == any layer in blend.layers {
      own = cell_around(layer, cell, merged.width(), merged.height())
      layer.share > 0
        and layer.region.rect.has(own.column, own.row)
        and layer.region.map.weight(own) != 0
    }
  }

  if blend.merged() returns merged and merged.weight(cell) is some(weight) {
    prove weight == blend.weight_of(cell, merged.width(), merged.height())
    weighs_where_a_layer_does(blend, cell, merged.width(), merged.height())
  }
}
