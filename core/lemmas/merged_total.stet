// A merged map's total is near 2^52, because the blend's density averages 1.
//
// A proof can only add up whole numbers exactly. So each cell's fraction of the blend is rounded
// down to a number of units, which is its mass, and the layers are added to it one at a time.
part of blend

// The whole blend is 2^52 steps of a merged map's weights, and 2^61 units, so a step is 512 units.
const all_steps = 4_503_599_627_370_496.0
const all_units = 2_305_843_009_213_693_952.0

spec fn mean_mass(width: Side, height: Side) -> F64 {
  claim 0.1 <= result <= 2.4e18

  all_units / (F64(width) * F64(height))
}

// The units that the first few layers put in one cell.
spec fn Blend.mass(self, count: Size, index: Int, width: Side, height: Side) -> Int {
  opaque

  claim result >= 0

  if count > @layers.size or not (0 <= index < 1 << 48) { return 0 }

  units(
    @mixture(count, cell_middle(nth_cell(index, width), width, height)) * mean_mass(width, height)
  )
}

spec fn Blend.total_mass(self, count: Size, width: Side, height: Side) -> Int {
  range_list(0, width * height).sum(i => @mass(count, i, width, height))
}

// The units that a layer would put in each merged cell if all of its weight were around that one.
spec fn spread(fraction: F64, mean: F64, map_width: Side, map_height: Side) -> F64 {
  fraction * mean * (F64(map_width) * F64(map_height))
}

// A layer's cell covers several merged ones, which share its units between them.
proof fn spreads_its_units(
  fraction: F64,
  map_width: Side,
  map_height: Side,
  across: Side,
  down: Side,
  width: Side,
  height: Side,
) {
  require 0.0 <= fraction <= 1.0,
    width == across * map_width,
    height == down * map_height,
    width * height <= 1 << 27

  spec amount = spread(fraction, mean_mass(width, height), map_width, map_height)
  claim 0.0 <= amount <= 2.4e18
  claim (across * down * units(amount) - units(all_units * fraction)).abs()
    <= 2 * across * down + (1 << 15)

  parts = across * down
  prove parts * (map_width * map_height) == width * height
  prove 1 <= parts <= 1 << 27 and 1 <= map_width * map_height <= 1 << 27
  product_converts(width, height)
  product_converts(map_width, map_height)
  product_converts(parts, map_width * map_height)
  spreading_cancels(
    fraction,
    F64(width) * F64(height),
    F64(map_width) * F64(map_height),
    F64(parts),
  )
  multiple_of_units(parts, amount, all_units * fraction)
}

proof fn product_converts(a: Side, b: Side) {
  require a * b <= 1 << 27
  claim (F64(a) * F64(b) - F64(a * b)).abs() <= F64(a * b) * 1e-15
}

proof fn spreading_cancels(fraction: F64, cells: F64, own_cells: F64, parts: F64) {
  require 0.0 <= fraction <= 1.0,
    1.0 <= own_cells <= 2e8,
    1.0 <= parts <= 2e8,
    1.0 <= cells <= 2e8,
    (cells - parts * own_cells).abs() <= cells * 4e-15

  spec amount = fraction * (all_units / cells) * own_cells
  claim 0.0 <= amount <= 2.4e18 and (parts * amount - all_units * fraction).abs() <= 15000.0
}

proof fn multiple_of_units(parts: Side, amount: F64, whole: F64) {
  require parts <= 1 << 27,
    0.0 <= amount <= 2.4e18,
    0.0 <= whole <= 2.4e18,
    (F64(parts) * amount - whole).abs() <= 15000.0
  claim (parts * units(amount) - units(whole)).abs() <= 2 * parts + (1 << 15)

  each_part = units(amount)
  prove (F64(parts) * F64(each_part) - whole).abs() <= 1.5 * F64(parts) + 20000.0
  too_many = 3_000_000_000_000_000_000 / parts + 1
  prove 3_000_000_000_000_000_000 < parts * too_many <= 3_100_000_000_000_000_000
  prove F64(parts * too_many) >= 2.9e18
  prove F64(parts) * F64(too_many) >= 2.8e18
  prove F64(parts) * F64(each_part) <= 2.5e18
  is_fewer(parts, each_part, too_many)
  prove parts * each_part <= 3_000_000_000_000_000_000
  prove (F64(parts * each_part) - F64(parts) * F64(each_part)).abs() <= 3000.0
}

proof fn is_fewer(parts: Side, a: Weight, b: Weight) {
  require a <= Int.max_value(), b <= Int.max_value()
  require F64(parts) * F64(a) <= 2.5e18, F64(parts) * F64(b) >= 2.8e18
  claim a < b
}

// Over all the merged cells, a layer's weights get the units that its share should have.
proof fn layer_gets_its_units(
  region: Region,
  fraction: F64,
  across: Side,
  down: Side,
  width: Side,
  height: Side,
) {
  require 0.0 <= fraction <= 1.0, width * height <= 1 << 27
  require width == across * region.map.width(), height == down * region.map.height()

  spec amount = spread(fraction, mean_mass(width, height), region.map.width(), region.map.height())
  spec sum = range_list(0, width * height).sum(i => {
    portion(amount, region.counted_weight(i % width / across, i / width / down), region.total)
  })

  spec due = units(all_units * fraction)
  claim (sum - due).abs() <= 8 * (width * height) + due / (1 << 22) + (1 << 16)

  (map_width, map_height) = (region.map.width(), region.map.height())
  spreads_its_units(fraction, map_width, map_height, across, down, width, height)
  splits(
    map_width,
    map_height,
    across,
    down,
    (column, row) => portion(amount, region.counted_weight(column, row), region.total),
  )
  total_is_its_cells(region)
  prove across * down * (map_width * map_height) == width * height
  portions_add_up(
    amount,
    map_width * map_height,
    region.total,
    i => region.counted_weight(i % map_width, i / map_width),
  )
  whole_portion(amount, region.total)
  own = range_list(0, map_width * map_height)
    .sum(i => portion(amount, region.counted_weight(i % map_width, i / map_width), region.total))
  prove sum == across * down * own
  prove map_width * map_height * (3 + units(amount) / (1 << 49)) <= 1 << 42
  errors_multiply(own, units(amount), due, across * down, map_width * map_height, width * height)
}

proof fn errors_multiply(sum: Int, amount: Int, due: Int, parts: Int, own_cells: Int, cells: Int) {
  require parts >= 1,
    own_cells >= 1,
    cells == parts * own_cells,
    cells <= 1 << 27,
    amount >= 0,
    due >= 0
  require (sum - amount).abs() <= own_cells * (3 + amount / (1 << 49)) + 3 + amount / (1 << 49)
  require (parts * amount - due).abs() <= 2 * parts + (1 << 15)
  claim (parts * sum - due).abs() <= 8 * cells + due / (1 << 22) + (1 << 16)

  small = amount / (1 << 49)
  prove (parts * sum - parts * amount).abs() <= parts * (own_cells * (3 + small) + 3 + small)
}

// One more layer adds its portion to a cell's mass.
proof fn cell_gains_its_portion(
  blend: Blend,
  count: Size,
  index: Size,
  across: Side,
  down: Side,
  width: Side,
  height: Side,
) {
  require count < blend.layers.size, index < width * height, width * height <= 1 << 27

  spec layer = blend.layers[count]
  spec map = layer.region.map

  require width == across * map.width(), height == down * map.height()
  require blend.mass(count, index, width, height) <= 2_400_000_000_000_000_000

  spec amount = spread(
    ratio(layer.share, blend.total_share),
    mean_mass(width, height),
    map.width(),
    map.height(),
  )
  spec weight = layer.region.counted_weight(index % width / across, index / width / down)
  spec after = blend.mass(count + 1, index, width, height)
  spec gain = after - blend.mass(count, index, width, height)
  claim (gain - portion(amount, weight, layer.region.total)).abs() <= 3 + after / (1 << 44)

  cell = nth_cell(index, width)
  middle = cell_middle(cell, width, height)
  prove width % map.width() == 0 and height % map.height() == 0
  prove width / map.width() == across and height / map.height() == down
  reads_the_cell_around(layer, cell, width, height)
  own = cell_around(layer, cell, width, height)
  prove own.column == index % width / across and own.row == index / width / down
  share_is_counted(layer.region, own)
  is_a_fraction(blend, count)
  fraction = ratio(layer.share, blend.total_share)
  spreads_its_units(fraction, map.width(), map.height(), across, down, width, height)
  prove 1.0 <= F64(map.width()) * F64(map.height()) <= 2e19
  adds_units(
    blend.mixture(count, middle),
    fraction,
    density_of(layer, middle),
    ratio(weight, layer.region.total),
    F64(map.width()) * F64(map.height()),
    mean_mass(width, height),
  )
}

proof fn is_a_fraction(blend: Blend, layer: Size) {
  require layer < blend.layers.size

  spec share = blend.layers[layer].share
  claim 0 <= share <= blend.total_share and 0.0 <= ratio(share, blend.total_share) <= 1.0
}

proof fn adds_units(mixed: F64, fraction: F64, density: F64, share: F64, cells: F64, mean: F64) {
  require 0.0 <= mixed <= 1e57, 0.0 <= fraction <= 1.0, 0.0 <= density <= 1e20, 0.0 <= share <= 1.0
  require 1.0 <= cells <= 2e19, 0.1 <= mean <= 2.4e18, 0.0 <= fraction * mean * cells <= 2.4e18
  require (density * (1.0 / cells) - share).abs() <= share * 1e-14
  require units(mixed * mean) <= 2_400_000_000_000_000_000

  spec after = units((mixed + fraction * density) * mean)
  claim (after - units(mixed * mean) - units(fraction * mean * cells * share)).abs()
    <= 3 + after / (1 << 44)

  (before, gain, both) =
    (mixed * mean, fraction * mean * cells * share, (mixed + fraction * density) * mean)
  prove mixed <= 1e20 by {
    if mixed > 1e20 { prove mixed * mean >= 1e20 * 0.1 }
  }

  prove 0.0 <= before <= 2.41e18
  prove 0.0 <= gain <= 2.41e18

  prove (fraction * density * mean - gain).abs() <= gain * 1.3e-14 + 0.001
  prove (both - before - gain).abs() <= (before + gain) * 2e-14 + 0.01
  nearly_add_up(before, gain, both)
}

proof fn nearly_add_up(first: F64, second: F64, both: F64) {
  require 0.0 <= first <= 2.41e18, 0.0 <= second <= 2.41e18, 0.0 <= both
  require (both - first - second).abs() <= (first + second) * 2e-14 + 0.01
  claim (units(both) - units(first) - units(second)).abs() <= 3 + units(both) / (1 << 44)

  prove both <= 4.9e18
}

// One more layer adds its share of the units to the map.
proof fn map_gains_its_share(blend: Blend, count: Size, width: Side, height: Side) {
  require count < blend.layers.size,
    width * height <= 1 << 27,
    blend.is_common_multiple(blend.layers.size, width, height)
  require blend.total_mass(count, width, height) <= 2_400_000_000_000_000_000

  spec due = portion(all_units, blend.layers[count].share, blend.total_share)
  spec gain = blend.total_mass(count + 1, width, height) - blend.total_mass(count, width, height)
  claim (gain - due).abs() <= 11 * (width * height) + due / (1 << 22) + (1 << 19)

  (layer, cells) = (blend.layers[count], width * height)
  is_a_fraction(blend, count)
  if layer.share == 0 {
    prove every i in 0..cells {
      blend.mass(count + 1, i, width, height) == blend.mass(count, i, width, height)
    } by {
      adds_no_mass(blend, count, i, width, height)
    }

    prove due == 0
    return
  }

  map = layer.region.map
  (across, down) = (width / map.width(), height / map.height())
  prove width == across * map.width()
    and height == down * map.height()
    and 1 <= across <= width
    and 1 <= down <= height
  layer_fills_the_cells(blend, count, across, down, width, height)
}

proof fn adds_no_mass(blend: Blend, count: Size, index: Size, width: Side, height: Side) {
  require count < blend.layers.size, index < width * height, blend.layers[count].share == 0
  claim blend.mass(count + 1, index, width, height) == blend.mass(count, index, width, height)

  middle = cell_middle(nth_cell(index, width), width, height)
  prove ratio(0, blend.total_share) == 0.0
  (mixed, density) = (blend.mixture(count, middle), density_of(blend.layers[count], middle))
  prove identical(blend.mixture(count + 1, middle), mixed + ratio(0, blend.total_share) * density)
  adds_no_units(mixed, ratio(0, blend.total_share), density, mean_mass(width, height))
}

proof fn adds_no_units(mixed: F64, fraction: F64, density: F64, mean: F64) {
  require 0.0 <= mixed <= 1e57, fraction == 0.0, 0.0 <= density <= 1e20, 0.1 <= mean <= 2.4e18
  claim units((mixed + fraction * density) * mean) == units(mixed * mean)
}

proof fn layer_fills_the_cells(
  blend: Blend,
  count: Size,
  across: Side,
  down: Side,
  width: Side,
  height: Side,
) {
  require count < blend.layers.size, width * height <= 1 << 27

  spec layer = blend.layers[count]
  spec map = layer.region.map

  require width == across * map.width(), height == down * map.height()
  require blend.total_mass(count, width, height) <= 2_400_000_000_000_000_000

  spec due = portion(all_units, layer.share, blend.total_share)
  spec gain = blend.total_mass(count + 1, width, height) - blend.total_mass(count, width, height)
  claim (gain - due).abs() <= 11 * (width * height) + due / (1 << 22) + (1 << 19)

  is_a_fraction(blend, count)
  fraction = ratio(layer.share, blend.total_share)
  amount = spread(fraction, mean_mass(width, height), map.width(), map.height())
  layer_gets_its_units(layer.region, fraction, across, down, width, height)
  prove due == units(all_units * fraction) and due <= 2_400_000_000_000_000_000
  prove every i in 0..width * height {
    blend.mass(count, i, width, height) <= blend.total_mass(count, width, height)
  }

  prove every i in 0..width * height {
    after = blend.mass(count + 1, i, width, height)
    own = portion(
      amount,
      layer.region.counted_weight(i % width / across, i / width / down),
      layer.region.total,
    )
    (after - blend.mass(count, i, width, height) - own).abs() * (1 << 44) <= 3 * (1 << 44) + after
  } by {
    cell_gains_its_portion(blend, count, i, across, down, width, height)
  }

  sum = range_list(0, width * height).sum(i => {
    portion(
      amount,
      layer.region.counted_weight(i % width / across, i / width / down),
      layer.region.total,
    )
  })

  prove (gain - sum) * (1 << 44)
    <= 3 * (1 << 44) * (width * height) + blend.total_mass(count + 1, width, height)
  prove (sum - gain) * (1 << 44)
    <= 3 * (1 << 44) * (width * height) + blend.total_mass(count + 1, width, height)
}

// The first few layers have the units that their shares should, and each adds a little rounding.
proof fn layers_get_their_units(blend: Blend, count: Size, width: Side, height: Side) {
  require count <= blend.layers.size,
    blend.is_common_multiple(blend.layers.size, width, height),
    blend.is_covered(width, height)
  decreases count

  spec due = portion(all_units, blend.layers[..count].sum(layer => layer.share), blend.total_share)
  claim (blend.total_mass(count, width, height) - due).abs()
    <= count * (11 * (width * height) + (1 << 20)) + due / (1 << 22)

  if count == 0 {
    prove every i in 0..width * height { blend.mass(0, i, width, height) == 0 }
    prove due == 0
    return
  }

  layers_get_their_units(blend, count - 1, width, height)
  earlier = blend.layers[..count - 1].sum(layer => layer.share)
  prove every layer in blend.layers { layer.share >= 0 }
  prove 0 <= earlier and earlier + blend.layers[count - 1].share <= blend.total_share
  prove blend.layers[..count].sum(layer => layer.share) == earlier + blend.layers[count - 1].share
  two_portions_add_up(all_units, earlier, blend.layers[count - 1].share, blend.total_share)
  is_a_portion(all_units, earlier, blend.total_share)
  prove (count - 1) * (width * height) <= blend.layers.size * (width * height)
  map_gains_its_share(blend, count - 1, width, height)
}

proof fn aims_for_the_total(width: Side, height: Side) {
  require width * height <= 1 << 27

  spec cells = F64(width) * F64(height)
  claim 1.0 <= cells <= 2e8 and identical(mean_weight(width, height), all_steps / cells)

  prove F64(width * height) <= 1.5e8
}

// A cell's weight is its mass, in larger steps and rounded up.
proof fn weight_follows_mass(blend: Blend, index: Size, width: Side, height: Side) {
  require blend.is_covered(width, height), index < width * height

  spec mass = blend.mass(blend.layers.size, index, width, height)

  require mass <= 2_400_000_000_000_000_000

  spec weight = blend.nth_weight(index, width, height)
  claim weight >= 0 and (512 * weight - mass).abs() * (1 << 28) <= 520 * (1 << 28) + mass

  middle = cell_middle(nth_cell(index, width), width, height)
  prove middle.is_in_square()
  aims_for_the_total(width, height)
  cells = F64(width) * F64(height)
  rounds_to_steps(
    blend.density(middle),
    blend.mixture(blend.layers.size, middle),
    F64(blend.layers.size),
    cells,
  )
}

proof fn rounds_to_steps(density: F64, mixed: F64, terms: F64, cells: F64) {
  require 0.0 <= density <= 1e57,
    0.0 <= mixed <= 1e57,
    0.0 <= terms <= 65_536.0,
    1.0 <= cells <= 2e8
  require is_close(density, mixed, terms)

  spec mass = units(mixed * (all_units / cells))

  require mass <= 2_400_000_000_000_000_000

  claim rounded_up(density * (all_steps / cells)) returns weight
    and weight >= 0
    and (512 * weight - mass).abs() * (1 << 28) <= 520 * (1 << 28) + mass

  (exact, amount) = (density * (all_steps / cells), mixed * (all_units / cells))

  prove 0.0 <= amount <= 2.41e18
  steps_follow_units(exact, amount)
}

proof fn steps_follow_units(exact: F64, amount: F64) {
  require 0.0 <= exact,
    0.0 <= amount <= 2.41e18,
    (512.0 * exact - amount).abs() <= amount * 1e-9 + 0.001
  claim rounded_up(exact) returns weight
    and weight >= 0
    and (512 * weight - units(amount)).abs() * (1 << 28) <= 520 * (1 << 28) + units(amount)

  prove exact <= 5e15
}

// The masses add up to nearly all the units, so the weights add up to nearly all the steps.
proof fn total_is_near_its_aim(blend: Blend, width: Side, height: Side) {
  require blend.is_common_multiple(blend.layers.size, width, height),
    blend.is_covered(width, height)

  spec total = range_list(0, width * height).sum(i => blend.nth_weight(i, width, height))
  claim blend.weights_fit(width, height)

  (count, cells) = (blend.layers.size, width * height)
  layers_get_their_units(blend, count, width, height)
  mass = blend.total_mass(count, width, height)
  prove blend.layers[..count].sum(layer => layer.share) == blend.total_share
  whole_portion(all_units, blend.total_share)
  prove (units(all_units) - (1 << 61)).abs() <= 2048
  prove (mass - (1 << 61)).abs() <= 20 * (1 << 36) + 8192
  prove every i in 0..cells { blend.mass(count, i, width, height) <= mass }
  prove every i in 0..cells {
    (weight, own) = (blend.nth_weight(i, width, height), blend.mass(count, i, width, height))
    weight >= 0 and (512 * weight - own).abs() * (1 << 28) <= 520 * (1 << 28) + own
  } by {
    weight_follows_mass(blend, i, width, height)
  }

  prove (512 * total - mass) * (1 << 28) <= 520 * (1 << 28) * cells + mass
  prove (mass - 512 * total) * (1 << 28) <= 520 * (1 << 28) * cells + mass
}

spec fn Blend.weights_fit(self, width: Side, height: Side) -> Bool {
  is_near_its_aim(range_list(0, width * height).sum(i => @nth_weight(i, width, height)))
    and every i in 0..width * height { @nth_weight(i, width, height) >= 0 }
}

proof fn covers_a_divisor(blend: Blend, width: Side, height: Side, wider: Side, taller: Side) {
  require blend.is_covered(wider, taller), wider % width == 0, taller % height == 0
  claim blend.is_covered(width, height)

  prove width <= wider and height <= taller
}
