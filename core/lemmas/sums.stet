// Facts about sums, for proofs about all of a map's cells at once.
import ../geometry { Side }
import ../weights { Weight }

// A sum over cells, by their indexes, can go row by row.
pub proof fn goes_by_rows(width: Side, height: Size, f: fn(Int, Int) -> Int) {
  decreases height
  claim range_list(0, width * height).sum(i => f(i % width, i / width))
    == range_list(0, height).sum(row => range_list(0, width).sum(column => f(column, row)))

  if height == 0 { return }
  goes_by_rows(width, height - 1, f)
  adds_a_row(width, height - 1, width, f)
}

proof fn adds_a_row(width: Side, row: Size, columns: Size, f: fn(Int, Int) -> Int) {
  require columns <= width
  decreases columns
  claim range_list(0, width * row + columns).sum(i => f(i % width, i / width))
    == range_list(0, width * row).sum(i => f(i % width, i / width))
      + range_list(0, columns).sum(column => f(column, row))

  if columns == 0 { return }
  adds_a_row(width, row, columns - 1, f)
  prove (width * row + columns - 1) / width == row
    and (width * row + columns - 1) % width == columns - 1
}

proof fn repeats(times: Side, count: Size, f: fn(Int) -> Int) {
  claim range_list(0, times * count).sum(i => f(i / times)) == times * range_list(0, count).sum(f)

  goes_by_rows(times, count, (_, i) => f(i))
  sum_scaled(range_list(0, count), times, f, i => range_list(0, times).sum(_ => f(i)))
}

// If each cell is split into so many across by so many down, each is counted that many times.
pub proof fn splits(width: Side, height: Side, across: Side, down: Side, f: fn(Int, Int) -> Int) {
  spec wider = across * width
  spec taller = down * height

  require wider <= 1 << 32, taller <= 1 << 32

  claim range_list(0, wider * taller).sum(i => f(i % wider / across, i / wider / down))
    == across * down * range_list(0, width * height).sum(i => f(i % width, i / width))

  goes_by_rows(wider, taller, (column, row) => f(column / across, row / down))
  goes_by_rows(width, height, f)
  repeats(down, height, row => range_list(0, wider).sum(column => f(column / across, row)))
  splits_rows(width, height, across, f)
  split = range_list(0, wider * taller).sum(i => f(i % wider / across, i / wider / down))
  widened =
    range_list(0, height).sum(row => range_list(0, wider).sum(column => f(column / across, row)))
  whole = range_list(0, width * height).sum(i => f(i % width, i / width))
  prove split == range_list(0, taller)
    .sum(row => range_list(0, wider).sum(column => f(column / across, row / down)))
  prove split == down * widened
  prove widened == across * whole
  prove split == across * down * whole
}

proof fn splits_rows(width: Side, height: Size, across: Side, f: fn(Int, Int) -> Int) {
  decreases height
  claim range_list(0, height)
      .sum(row => range_list(0, across * width).sum(column => f(column / across, row)))
    == across * range_list(0, height).sum(row => range_list(0, width).sum(column => f(column, row)))

  if height == 0 { return }
  splits_rows(width, height - 1, across, f)
  repeats(across, width, column => f(column, height - 1))
}

// A proof can add up whole numbers exactly, so amounts are rounded down to those.
pub spec fn units(amount: F64) -> Int {
  claim 0 <= result <= 6_000_000_000_000_000_000

  claim if 0.0 <= amount <= 5e18 {
    amount * (1.0 - 3e-16) - 1.01 <= F64(result) <= amount * (1.0 + 3e-16) + 0.01
  }

  amount.to_int_clamped(0, 6_000_000_000_000_000_000)
}

// A weight's part of an amount.
pub spec fn portion(amount: F64, weight: Int, total: Int) -> Int {
  if not (0 <= weight <= total <= Int.max_value()) { return 0 }
  units(amount * (F64(weight) / F64(total)))
}

pub proof fn is_a_portion(amount: F64, weight: Weight, total: Weight) {
  require 0.0 <= amount <= 2.31e18, weight <= total, 0 < total <= Int.max_value()
  claim portion(amount, weight, total) <= 2_320_000_000_000_000_000

  prove 0.0 <= amount * (F64(weight) / F64(total)) <= 2.311e18
}

pub proof fn whole_portion(amount: F64, total: Weight) {
  require 0.0 <= amount <= 2.4e18, 0 < total <= Int.max_value()
  claim (portion(amount, total, total) - units(amount)).abs() <= 3 + units(amount) / (1 << 49)

  whole = amount * (F64(total) / F64(total))
  whole_units_add_up(amount, amount, 0.0, whole)
}

pub proof fn two_portions_add_up(amount: F64, a: Weight, b: Weight, total: Weight) {
  require 0.0 <= amount <= 2.4e18, a + b <= total, 0 < total <= Int.max_value()

  spec error = portion(amount, a, total) + portion(amount, b, total) - portion(amount, a + b, total)
  claim error.abs() <= 3 + units(amount) / (1 << 49)

  (first, second, both) = (
    amount * (F64(a) / F64(total)),
    amount * (F64(b) / F64(total)),
    amount * (F64(a + b) / F64(total)),
  )
  whole_units_add_up(amount, first, second, both)
}

proof fn whole_units_add_up(amount: F64, first: F64, second: F64, both: F64) {
  require 0.0 <= amount <= 2.4e18, both <= amount * 1.001 + 0.001
  require 0.0 <= first <= 2.5e18 and 0.0 <= second <= 2.5e18 and 0.0 <= both <= 2.5e18
  require (first + second - both).abs() <= amount * 1e-15 + 0.001
  claim (units(first) + units(second) - units(both)).abs() <= 3 + units(amount) / (1 << 49)
}

pub proof fn portions_add_up(amount: F64, count: Size, total: Weight, weight: fn(Int) -> Int) {
  spec sum = range_list(0, count).sum(weight)

  require 0.0 <= amount <= 2.4e18, 0 < total <= Int.max_value()
  require every i in 0..count { weight(i) >= 0 }
  require sum <= total
  decreases count

  spec portions = range_list(0, count).sum(i => portion(amount, weight(i), total))
  claim (portions - portion(amount, sum, total)).abs() <= count * (3 + units(amount) / (1 << 49))

  if count == 0 { return }
  portions_add_up(amount, count - 1, total, weight)
  two_portions_add_up(amount, range_list(0, count - 1).sum(weight), weight(count - 1), total)
}
