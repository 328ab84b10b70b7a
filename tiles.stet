// Transposes a tile of 64 by 64 bits.

part proofs/tiles

// Swaps bit j of word i with bit i of word j. It swaps two quarters of the tile, then two quarters
// of each quarter, and so on down to single bits.
pub simd fn transpose(edit tile: [u64; 64]) {
  claim every i in 0..64 {
    every j in 0..64 { has_bit(tile[i], j) == has_bit((old tile)[j], i) }
  }

  swap_quarters(edit tile, 32, 0x0000_0000_ffff_ffff)
  swap_quarters(edit tile, 16, 0x0000_ffff_0000_ffff)
  swap_quarters(edit tile, 8, 0x00ff_00ff_00ff_00ff)
  swap_quarters(edit tile, 4, 0x0f0f_0f0f_0f0f_0f0f)
  swap_quarters(edit tile, 2, 0x3333_3333_3333_3333)
  swap_quarters(edit tile, 1, 0x5555_5555_5555_5555)
}

// low_halves has the lower width bits of each group of 2 * width.
inline fn swap_quarters(edit tile: [u64; 64], width: Int, low_halves: u64) {
  proved require are_low_halves(low_halves, width)
  claim every original: [u64; 64] {
    if is_swapped(old tile, original, 2 * width) { is_swapped(tile, original, width) }
  }

  for square in 0..32 / width {
    invariant every at in 0..64 {
      tile[at]
        == if at < 2 * width * square {
          swapped_word(old tile, at, width, low_halves)
        } else {
          (old tile)[at]
        }
    }

    for k in 0..width {
      invariant every at in 0..64 {
        offset = at - 2 * width * square
        tile[at]
          == if offset < k or width <= offset < width + k {
            swapped_word(old tile, at, width, low_halves)
          } else {
            (old tile)[at]
          }
      }

      i = 2 * width * square + k
      difference = ((tile[i] >> width) ^ tile[i + width]) & low_halves
      tile[i] ^= difference << width
      tile[i + width] ^= difference
    }
  }

  prove every original: [u64; 64] {
    if is_swapped(old tile, original, 2 * width) { is_swapped(tile, original, width) }
  } by {
    if is_swapped(old tile, original, 2 * width) {
      swaps_combine(tile, old tile, original, width, low_halves)
    }
  }
}
