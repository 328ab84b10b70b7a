// Why six rounds of swaps move each bit across the diagonal.

part of tiles

spec fn are_low_halves(mask: u64, width: Int) -> Bool {
  (width == 32 and mask == 0x0000_0000_ffff_ffff)
    or (width == 16 and mask == 0x0000_ffff_0000_ffff)
    or (width == 8 and mask == 0x00ff_00ff_00ff_00ff)
    or (width == 4 and mask == 0x0f0f_0f0f_0f0f_0f0f)
    or (width == 2 and mask == 0x3333_3333_3333_3333)
    or (width == 1 and mask == 0x5555_5555_5555_5555)
}

// Whether the squares of this width have been moved across the diagonal, each just as it was.
spec fn is_swapped(tile: [u64; 64], original: [u64; 64], width: Int) -> Bool {
  opaque
  width > 0 and every i in 0..64 {
    every j in 0..64 {
      has_bit(tile[i], j)
        == has_bit(original.get(j - j % width + i % width) else 0, i - i % width + j % width)
    }
  }
}

spec fn swapped_word(tile: [u64; 64], at: Int, width: Int, low_halves: u64) -> u64 {
  if not (0 <= at < 64 and 1 <= width <= 32) { return 0 }
  if at % (2 * width) < width {
    upper_word(tile[at], tile.get(at + width) else 0, width, low_halves)
  } else {
    lower_word(tile.get(at - width) else 0, tile[at], width, low_halves)
  }
}

spec fn upper_word(upper: u64, lower: u64, width: Int, mask: u64) -> u64 {
  require 1 <= width <= 32

  upper ^ ((((upper >> width) ^ lower) & mask) <<% width)
}

spec fn lower_word(upper: u64, lower: u64, width: Int, mask: u64) -> u64 {
  require 1 <= width <= 32

  lower ^ (((upper >> width) ^ lower) & mask)
}

proof fn words_trade_halves(upper: u64, lower: u64, width: Int, mask: u64, j: Int) {
  require are_low_halves(mask, width), 0 <= j < 64

  spec is_low = j % (2 * width) < width
  claim has_bit(upper_word(upper, lower, width, mask), j)
      == if is_low { has_bit(upper, j) } else { has_bit(lower, j - width) } by {
    cases width
  }

  claim has_bit(lower_word(upper, lower, width, mask), j)
    == if is_low { has_bit(upper, j + width) } else { has_bit(lower, j) }
}

proof fn swaps_combine(
  tile: [u64; 64],
  before: [u64; 64],
  original: [u64; 64],
  width: Int,
  mask: u64,
) {
  require are_low_halves(mask, width), is_swapped(before, original, 2 * width)
  require every at in 0..64 { tile[at] == swapped_word(before, at, width, mask) }
  claim is_swapped(tile, original, width)

  prove every i in 0..64 {
    every j in 0..64 {
      has_bit(tile[i], j)
        == has_bit(original.get(j - j % width + i % width) else 0, i - i % width + j % width)
    }
  } by {
    spec (is_upper, is_low) = (i % (2 * width) < width, j % (2 * width) < width)
    spec step = if is_upper == is_low { 0 } else if is_upper { width } else { -width }
    positions_combine(i, j, width, step)
    if is_upper {
      words_trade_halves(before[i], before.get(i + width) else 0, width, mask, j)
    } else {
      words_trade_halves(before.get(i - width) else 0, before[i], width, mask, j)
    }
  }
}

// Where the bit at i and j was before this step, and so where it was at first.
proof fn positions_combine(i: Int, j: Int, width: Int, step: Int) {
  require width is 1 | 2 | 4 | 8 | 16 | 32, 0 <= i < 64, 0 <= j < 64

  spec (is_upper, is_low) = (i % (2 * width) < width, j % (2 * width) < width)

  require step == if is_upper == is_low { 0 } else if is_upper { width } else { -width }

  spec (from_i, from_j) = (i + step, j - step)
  claim 0 <= from_i < 64 and 0 <= from_j < 64
  claim from_j - from_j % (2 * width) + from_i % (2 * width) == j - j % width + i % width

  claim from_i - from_i % (2 * width) + from_j % (2 * width) == i - i % width + j % width
}
