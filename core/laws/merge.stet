// The rules about a merged map that take more than one call to state.
part of blend

// A cell has weight exactly when a layer with a share has weight there, inside its rectangle.
pub proof fn a_merged_cell_has_weight_where_a_layer_does(blend: Blend, cell: Cell) {
  claim if blend.merged() returns merged and merged.weight(cell) is some(weight) {
    (weight > 0) == any layer in blend.layers {
      own = cell_around(layer, cell, merged.width(), merged.height())
      layer.share > 0
        and layer.region.rect.has(own.column, own.row)
        and layer.region.map.weight(own) != 0
    }
  }

  if blend.merged() returns merged and merged.weight(cell) is some(weight) {
    weighs_where_a_layer_does(blend, cell, merged.width(), merged.height())
  }
}

// The merged map's density is the blend's to within a millionth. A cell that has less than a
// billionth of the weight may be rounded up, though no further than that.
pub proof fn a_merged_map_has_the_blends_density(blend: Blend, cell: Cell) {
  claim if blend.merged() returns merged
      and merged.weight(cell) is not none
      and blend.is_covered(merged.width(), merged.height()) {
    middle = cell_middle(cell, merged.width(), merged.height())
    billionth = 1e-9 * (F64(merged.width()) * F64(merged.height()))
    merged.cell_at(middle) == cell
      and is_to_a_millionth(Region.whole(merged).density(middle), blend.density(middle), billionth)
  }

  if blend.merged() returns merged
      and merged.weight(cell) is some(weight)
      and blend.is_covered(merged.width(), merged.height()) {
    has_the_blends_density(blend, merged, cell)
  }
}

spec fn is_to_a_millionth(found: F64, expected: F64, faintest: F64) -> Bool {
  expected * (1.0 - 1e-6) <= found <= max(expected, faintest) * (1.0 + 1e-6)
}
