// The pairs of variables that can't share a register.

pub module

import ./bit_set { BitSet }
import ./shader { Variable }

// Row a has b exactly when row b has a, and no row has itself.
pub type Clashes { rows: List<BitSet> }

// Row a of one_way has the variables that a would overwrite if they shared its register.
internal fn Clashes.from_rows(take one_way: List<BitSet>) -> Clashes {
  var rows = one_way
  for a in 0..rows.size { rows[a].remove(a) }

  // Mirroring a bit at a time would miss the cache for each pair, so this mirrors 64 by 64 tiles.
  tiles = rows.size.ceil_div(64)
  for down in 0..tiles {
    for across in 0..tiles { mirror_tile(edit rows, down, across) }
  }

  Clashes { rows }
}

// Adds one tile's reflection to the tile that's opposite it, across the diagonal.
fn mirror_tile(edit rows: [BitSet], down: Size, across: Size) {
  var tile = [u64(0); 64]
  for k in 0..min(64, rows.size - 64 * down) { tile[k] = rows[64 * down + k].word(across) }
  transpose(edit tile)
  for k in 0..min(64, rows.size - 64 * across) { rows[64 * across + k].add_word(down, tile[k]) }
}

// Swaps bit j of word i with bit i of word j. It swaps two quarters of the tile, then two quarters
// of each quarter, and so on down to single bits.
simd fn transpose(edit tile: [u64; 64]) {
  swap_quarters(edit tile, 32, 0x0000_0000_ffff_ffff)
  swap_quarters(edit tile, 16, 0x0000_ffff_0000_ffff)
  swap_quarters(edit tile, 8, 0x00ff_00ff_00ff_00ff)
  swap_quarters(edit tile, 4, 0x0f0f_0f0f_0f0f_0f0f)
  swap_quarters(edit tile, 2, 0x3333_3333_3333_3333)
  swap_quarters(edit tile, 1, 0x5555_5555_5555_5555)
}

// low_halves has the lower width bits of each group of 2 * width.
inline fn swap_quarters(edit tile: [u64; 64], width: Int, low_halves: u64) {
  for square in 0..32 / width {
    for k in 0..width {
      i = 2 * width * square + k
      difference = ((tile[i] >> width) ^ tile[i + width]) & low_halves
      tile[i] ^= difference << width
      tile[i + width] ^= difference
    }
  }
}

pub fn Clashes.has(self, a: Variable, b: Variable) -> Bool { @rows[Int(a)].has(Int(b)) }

// Returns the numbers of the variables that clash with this one.
pub fn Clashes.of(self, variable: Variable) -> read BitSet { @rows[Int(variable)] }

// Counts the pairs without listing them.
pub fn Clashes.count(self) -> Int { @rows.sum(row => row.count()) / 2 }

// Lists each pair once, in ascending order, with the lower variable first.
pub fn Clashes.pairs(self) -> List<(Variable, Variable)> {
  var pairs = List<(Variable, Variable)>()
  pairs.reserve(@count())
  for a, row in @rows {
    for b in row.members() {
      if a < b { pairs.push((Variable(a), Variable(b))) }
    }
  }

  pairs
}
