part of blend

// One pass of Blend.density's loop keeps the sum close to the mixture.
proof fn mixes_one_more(blend: Blend, position: Point, i: Size, sum: F64) {
  require i < blend.layers.size, i <= 1 << 48, sum == 0.0 or 1e-20 <= sum <= 1e56
  require is_close(sum / F64(blend.total_share), blend.mixture(i, position), F64(i))

  spec share = F64(blend.layers[i].share)
  spec total = F64(blend.total_share)
  spec density = density_of(blend.layers[i], position)
  spec next = sum + share * density
  claim is_close(next / total, blend.mixture(i + 1, position), F64(i + 1))
  claim if blend.layers[i].share > 0 and density > 0.0 {
    1e-20 <= next <= 1e56
  } else {
    next == sum
  }

  (mixed, terms) = (blend.mixture(i, position), F64(i))
  prove identical(F64(i + 1), terms + 1.0)
  if blend.layers[i].share == 0 or density == 0.0 {
    adds_nothing(sum, mixed, terms, share, total, density)
  } else {
    adds_a_term(sum, mixed, terms, share, total, density)
  }
}

proof fn adds_a_term(sum: F64, mixed: F64, terms: F64, share: F64, total: F64, density: F64) {
  require 0.0 <= terms <= 3e14, 1.0 <= share <= 1e19, 1.0 <= total <= 1e19, 1e-20 <= density <= 1e20
  require sum == 0.0 or 1e-20 <= sum <= 1e56, mixed >= 0.0, is_close(sum / total, mixed, terms)
  claim is_close((sum + share * density) / total, mixed + share / total * density, terms + 1.0)
  claim 1e-20 <= sum + share * density <= 1e56

  prove 1e-20 <= share * density <= 2e39

  if sum == 0.0 {
    prove mixed == 0.0
    return
  }

  prove 0.0 <= mixed <= 1e57
}

proof fn adds_nothing(sum: F64, mixed: F64, terms: F64, share: F64, total: F64, density: F64) {
  require 0.0 <= terms <= 3e14, 0.0 <= share <= 1e19, 1.0 <= total <= 1e19, 0.0 <= density <= 1e20
  require share == 0.0 or density == 0.0, 0.0 <= sum <= 1e56, is_close(sum / total, mixed, terms)
  claim is_close((sum + share * density) / total, mixed + share / total * density, terms + 1.0)
  claim sum + share * density == sum

  prove -1e57 <= mixed <= 1e57
  prove (sum + share * density) / total == sum / total
  prove mixed + share / total * density == mixed
  prove terms * 1e-14 <= (terms + 1.0) * 1e-14
  prove sum / total * (terms * 1e-14) <= sum / total * ((terms + 1.0) * 1e-14)
}

proof fn errors_of_strip_and_cell(
  area: F64,
  width: F64,
  height: F64,
  of_layer: F64,
  of_cell: F64,
  layer: F64,
) {
  require 0.0 <= area <= 1.0, 0.0 <= width <= 1.0, 0.0 <= of_cell <= 1.0, 0.0 <= layer <= 3e14
  require height == 1.0,
    (area - width * height * of_cell).abs() <= 4e-13,
    (width - of_layer).abs() <= (layer + 2.0) * 1e-14
  claim (area - of_layer * of_cell).abs() <= 5e-13 + layer * 2e-14
}

// An input goes through the one layer whose strip it's in.
proof fn goes_by_its_strip(blend: Blend, layer: Size, input: Point) {
  require layer < blend.layers.size, 0.0 <= input.x < 1.0, 0.0 <= input.y < 1.0

  spec sample = blend.warp(input)
  spec inputs = blend.inputs_of(layer)
  claim (sample.layer == layer) == inputs.has(input)
  claim if inputs.has(input) {
    own = blend.layers[layer].region.warp_from(inputs, input)
    identical(sample.position, own.position) and sample.cell == own.cell
  }

  prove identical(checked_input(input), input)
}

proof fn is_a_share(blend: Blend, layer: Size, cell: Cell) {
  require layer < blend.layers.size, blend.share_of(layer, cell) > 0.0

  spec chosen = blend.layers[layer]
  claim chosen.share > 0
    and chosen.region.share_of(cell) > 0.0
    and blend.share_of(layer, cell) <= 1.0

  prove 0 <= chosen.share <= blend.total_share
  prove 0.0 <= ratio(chosen.share, blend.total_share) <= 1.0
  prove chosen.region.share_of(cell) >= 0.0
  prove chosen.region.share_of(cell) > 0.0
  cell_gets_its_share(chosen.region, Patch.full(), cell)
}
