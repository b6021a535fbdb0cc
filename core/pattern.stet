// The fixed patterns that dots follow. They depend on no weight, so an edit can't change them.
import ./geometry { Cell, Point }
import ./span { Patch, just_below_one }

// Returns the point that a block aims its spare dots at, as a fraction of the way across it.
//
// Neighbors have nearly the same aim, which keeps their dots a block apart. Further away it drifts
// evenly over the whole square, so that no part of a block is favored. Faster waves would crowd
// more dots, and slower ones would be less fair to a small map. These rates were found by
// measuring.
pub fn aim_of(level: Int, block: Cell) -> Point {
  claim Patch.full().has(result)

  // Each level has a pace of its own, so that its choices don't follow those of the level above.
  phase = (F64(level) * 0.6180339887498949).floor_mod(1.0)
  pace = 1.0 + 0.34 * phase
  (column, row) = (F64(block.column) * pace, F64(block.row) * pace)

  // A little noise keeps the waves from falling into step with fine stripes in the weights.
  noise = scrambled((u64.wrap(block.row) <<% 32) +% u64.wrap(block.column))
  Point {
    x: zigzag(phase + 0.02 * column + 0.11 * row + fraction(noise) / 32.0),
    y: zigzag(phase + 0.09 * column - 0.025 * row + fraction(noise <<% 32) / 32.0),
  }
}

// Returns where a cell's dot goes, as a fraction of the way across it. This is the R2 sequence,
// begun at the middle. Any number of its first points are evenly spread, and stay so when they're
// repeated in the cells around, so a cell can gain or lose a dot without moving the others.
pub fn spot(index: Size) -> Point {
  claim result.is_in_square()

  middle: u64 = 1 << 63
  Point {
    x: fraction(middle +% u64(index) *% 0xc13f_a9a9_02a6_328f),
    y: fraction(middle +% u64(index) *% 0x91e1_0da5_c79e_7b1c),
  }
}

// Goes from 1 down to 0 and back at a steady rate, once for each whole turn. It stays just below 1.
fn zigzag(turns: F64) -> F64 {
  claim 0.0 <= result < 1.0

  height = (2.0 * turns.floor_mod(1.0) - 1.0).abs()
  if height < 1.0 { height } else { just_below_one }
}

fn fraction(bits: u64) -> F64 { F64(bits >> 11) / F64(1 << 53) }

// This is the mixing step of SplitMix64.
fn scrambled(bits: u64) -> u64 {
  first = (bits ^ (bits >> 30)) *% 0xbf58_476d_1ce4_e5b9
  second = (first ^ (first >> 27)) *% 0x94d0_49bb_1331_11eb
  second ^ (second >> 31)
}
