// Sequences of evenly spread fractions. A u64 stands for a fraction of 2^64, so a sum that wraps
// just drops its whole part.
import ./geometry { Cell, Point }

const one_half: u64 = 1 << 63

const r2_step_x: u64 = 0xc13f_a9a9_02a6_328f
const r2_step_y: u64 = 0x91e1_0da5_c79e_7b1c

// Returns a point of the R2 sequence, begun at the middle of the square. Any number of its first
// points are evenly spread, and stay so when they're repeated in the squares around.
pub fn r2_point(index: Size) -> Point {
  claim result.is_in_square()

  Point {
    x: fraction(one_half +% u64(index) *% r2_step_x),
    y: fraction(one_half +% u64(index) *% r2_step_y),
  }
}

// Gives each block a fraction, so that they're evenly spread over any patch of blocks.
pub type Dither { column_step: u64, row_step: u64, growth: u64 }

// The four steps are those of the R4 sequence, so one dither says nothing about the other.
pub const halves_dither = Dither {
  column_step: 0xdb4f_0b91_75ae_2000,
  row_step: 0xbbe0_5633_03a4_6000,
  growth: 0x0027_84a9_478c_868c,
}

pub const quarters_dither = Dither {
  column_step: 0xa0f2_ec75_a1fe_1000,
  row_step: 0x89e1_8285_7d9e_d000,
  growth: 0x003f_f0c2_05af_a88c,
}

// The steps differ at each level. They grow slowly, so that no road stays in step with them.
pub fn Dither.at(self, level: Int, block: Cell) -> u64 {
  (column, row) = (u64.wrap(block.column), u64.wrap(block.row))
  pace = 2 *% u64.wrap(level) -% 1
  pace *% (column *% @column_step +% row *% @row_step)
    +% (column *% column +% row *% row) *% @growth
}

// Squeezes a fraction into the first or second half of its range.
pub fn in_half(is_second: Bool, bits: u64) -> F64 {
  fraction(if is_second { one_half | (bits >> 1) } else { bits >> 1 })
}

fn fraction(bits: u64) -> F64 {
  claim 0.0 <= result < 1.0

  F64(bits >> 11) / F64(1 << 53)
}
