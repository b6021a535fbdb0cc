part of blend

// Rounding can't move a merged cell's middle out of the layer's cell that's around it.
proof fn middle_is_in_its_cell(index: Size, count: Side, coarse: Side) {
  require index < count, count % coarse == 0

  spec middle = (F64(index) + 0.5) / F64(count)
  claim 0.0 <= middle <= 1.0 and count / coarse >= 1 and index / (count / coarse) < coarse
  claim axis.index_at(middle, coarse) == index / (count / coarse)

  middle_is_between(index, index / (count / coarse), count / coarse, coarse, count)
}

proof fn middle_is_between(index: Size, around: Size, parts: Side, coarse: Side, count: Side) {
  require count == parts * coarse, around < coarse, around * parts <= index < around * parts + parts

  spec scaled = (F64(index) + 0.5) / F64(count) * F64(coarse)
  claim F64(around) < scaled < F64(around) + 1.0

  prove index < count
  prove (F64(count) - F64(parts) * F64(coarse)).abs() <= 1e-5
  prove F64(around) * F64(parts) <= F64(index) + 0.001
  prove F64(index) + 0.999 <= (F64(around) + 1.0) * F64(parts)
  prove (scaled * F64(parts) - (F64(index) + 0.5)).abs() <= 0.01
}

proof fn reads_the_cell_around(layer: Layer, cell: Cell, width: Side, height: Side) {
  require 0 <= cell.column < width, 0 <= cell.row < height
  require width % layer.region.map.width() == 0, height % layer.region.map.height() == 0

  spec own = cell_around(layer, cell, width, height)
  spec density = density_of(layer, cell_middle(cell, width, height))
  claim layer.region.map.weight(own) is not none
  claim layer.region.is_density_of(own, density)
  claim (density > 0.0) == (layer.region.share_of(own) > 0.0)

  middle_is_in_its_cell(cell.column, width, layer.region.map.width())
  middle_is_in_its_cell(cell.row, height, layer.region.map.height())
}

proof fn weighs_where_a_layer_does(blend: Blend, cell: Cell, width: Side, height: Side) {
  require 0 <= cell.column < width, 0 <= cell.row < height
  require blend.is_common_multiple(blend.layers.size, width, height)
  claim if blend.merged_weight(cell, width, height) returns weight {
    (weight > 0) == any layer in blend.layers {
      own = cell_around(layer, cell, width, height)
      layer.share > 0
        and layer.region.rect.has(own.column, own.row)
        and layer.region.map.weight(own) != 0
    }
  }

  middle = cell_middle(cell, width, height)
  prove middle.is_in_square()
  exact = blend.density(middle) * mean_weight(width, height)
  prove if blend.reaches(blend.layers.size, middle) { exact >= 1e-40 } else { exact == 0.0 }
  prove if blend.merged_weight(cell, width, height) returns weight {
    (weight > 0) == blend.reaches(blend.layers.size, middle)
  }

  prove every layer in blend.layers {
    own = cell_around(layer, cell, width, height)
    if layer.share > 0 {
      (density_of(layer, middle) > 0.0)
        == (layer.region.rect.has(own.column, own.row) and layer.region.map.weight(own) != 0)
    }
  } by {
    if layer.share > 0 { reads_the_cell_around(layer, cell, width, height) }
  }
}

proof fn has_the_blends_density(blend: Blend, map: DensityMap, cell: Cell) {
  spec width = map.width()
  spec height = map.height()

  require width * height <= 1 << 27, is_near_its_aim(map.total())
  require map.weight(cell) is some(weight) and weight == blend.weight_if_merged(cell, width, height)

  spec middle = cell_middle(cell, width, height)
  spec cells = F64(width) * F64(height)
  claim map.cell_at(middle) == cell
  claim is_to_a_millionth(Region.whole(map).density(middle), blend.density(middle), 1e-9 * cells)

  middle_is_in_its_cell(cell.column, width, width)
  middle_is_in_its_cell(cell.row, height, height)
  prove map.cell_at(middle) == cell
  region = Region.whole(map)
  share_is_counted(region, cell)
  weight = region.counted_weight(cell.column, cell.row)
  aims_for_the_total(width, height)
  rounding_is_small(region.density(middle), blend.density(middle), cells, weight, region.total)
}

// A billionth of the weight is over four million steps, so one more is under 2.3e-7 of it. That and
// the total's error are under a millionth together.
proof fn rounding_is_small(found: F64, density: F64, cells: F64, weight: Weight, total: Weight) {
  require 0.0 <= found <= 1e20, density == 0.0 or 1e-40 <= density <= 1e57, 1.0 <= cells <= 2e8
  require is_near_its_aim(total), weight <= total
  require rounded_up(density * (all_steps / cells)) returns rounded and rounded == weight
  require (found * (1.0 / cells) - ratio(weight, total)).abs() <= ratio(weight, total) * 1e-14
  claim is_to_a_millionth(found, density, 1e-9 * cells)

  exact = density * (all_steps / cells)
  if density == 0.0 {
    prove exact == 0.0 and weight == 0
    prove ratio(weight, total) == 0.0
    prove found <= 1e-20
    return
  }

  prove exact >= 1e-40
  prove weight >= 1
  prove exact <= 9e18
  prove exact * 0.999999999 <= F64(weight) <= exact * 1.000000001 + 1.001
  prove 4503596500000000.0 <= F64(total) <= 4503602750000000.0
  errors_of_weight_and_total(found, density, cells, F64(weight), F64(total))
}

proof fn errors_of_weight_and_total(found: F64, density: F64, cells: F64, weight: F64, total: F64) {
  spec exact = density * (all_steps / cells)

  require 0.0 <= found <= 1e20, 1e-40 <= density <= 1e57, 1.0 <= cells <= 2e8, 1.0 <= weight <= 5e15
  require 4503596500000000.0 <= total <= 4503602750000000.0
  require exact * 0.999999999 <= weight <= exact * 1.000000001 + 1.001
  require (found * (1.0 / cells) - weight / total).abs() <= weight / total * 1e-14

  claim is_to_a_millionth(found, density, 1e-9 * cells)

  prove density <= 1e9
  scaled = weight * cells / all_steps
  prove density * 0.999999998 <= scaled <= density * 1.000000002 + cells * 2.3e-16
  prove scaled * 0.9999993 <= found <= scaled * 1.0000007
}
