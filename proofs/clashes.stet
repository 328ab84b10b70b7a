// Why the rows end up with just the clashes.

part of clashes

spec fn is_held(sets: [BitSet], rows: [Size], a: Int, b: Int) -> Bool {
  opaque
  0 <= a < rows.size
    and rows[a] < sets.size
    and 0 <= b < sets[rows[a]].limit
    and sets[rows[a]].has(b)
}

spec fn is_within_ends(ends: [Size], a: Int, b: Int) -> Bool {
  0 <= a < 64 * ends.size and b / 64 < ends[a / 64]
}

spec fn is_in_row(rows: [List<u64>], a: Int, b: Int) -> Bool {
  opaque
  0 <= a < rows.size and is_in(b, rows[a])
}

spec fn OneWay.has(self, a: Int, b: Int) -> Bool { is_in_row(@rows, a, b) }

spec fn Span.covers(self, word: Int) -> Bool { @start <= word < @end }

spec fn is_confined(set: [u64], shared_words: Int, span: Span) -> Bool {
  every b: Int {
    if is_in(b, set) { b / 64 < shared_words or span.covers(b / 64) }
  }
}

spec fn OneWay.is_in_shape(self) -> Bool {
  opaque
  @spans.size == (@rows.size + 63) / 64 and every a: Int {
    every b: Int {
      if @has(a, b) {
        a != b and (b / 64 < @shared_words or @spans[a / 64].covers(b / 64))
      }
    }
  }
}

spec fn OneWay.is_justified(self, blocks: [Block]) -> Bool {
  every a: Int {
    every b: Int {
      if @has(a, b) { would_overwrite(blocks, a, b) }
    }
  }
}

spec fn OneWay.has_stores_from(self, blocks: [Block], block: Int, index: Int) -> Bool {
  0 <= block < blocks.size and every at in max(index, 0)..blocks[block].instructions.size {
    a = target_of(blocks[block].instructions[at])
    every b: Int {
      if a >= 0 and b != a and is_live(blocks, block, at + 1, b) { @has(a, b) }
    }
  }
}

spec fn OneWay.has_stores_below(self, blocks: [Block], end: Int) -> Bool {
  every block in 0..end { @has_stores_from(blocks, block, 0) }
}

proof fn only_shared_are_live_out(sets: LiveSets, shader: Shader, block: Int) {
  require sets.describe(shader)
  claim every v: Int {
    if meaning.is_live_out(shader.blocks, block, v) { v < 64 * sets.used_words }
  }
}

spec fn is_in_tile(a: Int, b: Int, down: Int, across: Int) -> Bool {
  a >= 0 and b >= 0 and a / 64 == down and b / 64 == across
}

// Whether these are the original's pairs and some of their reflections. Those include all for the
// groups above down, and that group's as far as these ends of its shared words and its span.
spec fn OneWay.is_mirrored(
  self,
  original: OneWay,
  ends: [Size],
  down: Int,
  shared_end: Int,
  span_end: Int,
) -> Bool {
  @spans == original.spans
    and @shared_words == original.shared_words
    and ends.size == @spans.size
    and (every a: Int {
      every b: Int {
        if @has(a, b) { original.has(a, b) or original.has(b, a) }
      }
    })
    and every a: Int {
      every b: Int {
        is_done = a / 64 < down
          or (a / 64 == down
            and (b / 64 < shared_end
              or (0 <= down < @spans.size and @spans[down].start <= b / 64 < span_end)))
        if original.has(a, b) {
          @has(a, b)
            and (not is_done
              or (@has(b, a) and is_within_ends(ends, a, b) and is_within_ends(ends, b, a)))
        }
      }
    }
}

spec fn is_set_of(set: BitSet, row: [u64], size: Int) -> Bool {
  opaque
  set.limit == size and every b: Int { set.has(b) == is_in(b, row) }
}

spec fn word_at(rows: [List<u64>], a: Int, at: Int) -> u64 {
  if 0 <= a < rows.size and 0 <= at < rows[a].size { rows[a][at] } else { 0 }
}

proof fn tile_is_read(rows: [List<u64>], tile: [u64; 64], down: Int, across: Int) {
  require down >= 0,
    across >= 0,
    every i in 0..64 { tile[i] == word_at(rows, 64 * down + i, across) }
  claim every a: Int {
    every b: Int {
      if is_in_tile(a, b, down, across) { is_in_row(rows, a, b) == has_bit(tile[a % 64], b % 64) }
    }
  }
}

spec fn has_word_added(
  rows: [List<u64>],
  earlier: [List<u64>],
  row: Int,
  at: Int,
  word: u64,
) -> Bool {
  every a: Int {
    every b: Int {
      is_in_row(rows, a, b)
        == (is_in_row(earlier, a, b)
          or (a == row and b >= 0 and b / 64 == at and has_bit(word, b % 64)))
    }
  }
}

// Whether the tile's words below end have been added, on the other side of the diagonal.
spec fn has_tile_added(
  rows: [List<u64>],
  earlier: [List<u64>],
  tile: [u64; 64],
  down: Int,
  across: Int,
  end: Int,
) -> Bool {
  every a: Int {
    every b: Int {
      is_in_row(rows, a, b)
        == (is_in_row(earlier, a, b)
          or (is_in_tile(b, a, down, across) and a % 64 < end and has_bit(tile[a % 64], b % 64)))
    }
  }
}

spec fn are_low_halves(mask: u64, width: Int) -> Bool {
  (width == 32 and mask == 0x0000_0000_ffff_ffff)
    or (width == 16 and mask == 0x0000_ffff_0000_ffff)
    or (width == 8 and mask == 0x00ff_00ff_00ff_00ff)
    or (width == 4 and mask == 0x0f0f_0f0f_0f0f_0f0f)
    or (width == 2 and mask == 0x3333_3333_3333_3333)
    or (width == 1 and mask == 0x5555_5555_5555_5555)
}

// Whether the squares of this width have been moved across the diagonal, each just as it was.
spec fn is_swapped(tile: [u64; 64], original: [u64; 64], width: Int) -> Bool {
  opaque
  width > 0 and every i in 0..64 {
    every j in 0..64 {
      has_bit(tile[i], j)
        == has_bit(original.get(j - j % width + i % width) else 0, i - i % width + j % width)
    }
  }
}

spec fn swapped_word(tile: [u64; 64], at: Int, width: Int, low_halves: u64) -> u64 {
  if not (0 <= at < 64 and 1 <= width <= 32) { return 0 }
  if at % (2 * width) < width {
    upper_word(tile[at], tile.get(at + width) else 0, width, low_halves)
  } else {
    lower_word(tile.get(at - width) else 0, tile[at], width, low_halves)
  }
}

spec fn upper_word(upper: u64, lower: u64, width: Int, mask: u64) -> u64 {
  require 1 <= width <= 32

  upper ^ ((((upper >> width) ^ lower) & mask) <<% width)
}

spec fn lower_word(upper: u64, lower: u64, width: Int, mask: u64) -> u64 {
  require 1 <= width <= 32

  lower ^ (((upper >> width) ^ lower) & mask)
}

proof fn words_trade_halves(upper: u64, lower: u64, width: Int, mask: u64, j: Int) {
  require are_low_halves(mask, width), 0 <= j < 64

  spec is_low = j % (2 * width) < width
  claim has_bit(upper_word(upper, lower, width, mask), j)
      == if is_low { has_bit(upper, j) } else { has_bit(lower, j - width) } by {
    cases width
  }

  claim has_bit(lower_word(upper, lower, width, mask), j)
    == if is_low { has_bit(upper, j + width) } else { has_bit(lower, j) }
}

proof fn swaps_combine(
  tile: [u64; 64],
  before: [u64; 64],
  original: [u64; 64],
  width: Int,
  mask: u64,
) {
  require are_low_halves(mask, width), is_swapped(before, original, 2 * width)
  require every at in 0..64 { tile[at] == swapped_word(before, at, width, mask) }
  claim is_swapped(tile, original, width)

  prove every i in 0..64 {
    every j in 0..64 {
      has_bit(tile[i], j)
        == has_bit(original.get(j - j % width + i % width) else 0, i - i % width + j % width)
    }
  } by {
    spec (is_upper, is_low) = (i % (2 * width) < width, j % (2 * width) < width)
    spec step = if is_upper == is_low { 0 } else if is_upper { width } else { -width }
    positions_combine(i, j, width, step)
    if is_upper {
      words_trade_halves(before[i], before.get(i + width) else 0, width, mask, j)
    } else {
      words_trade_halves(before.get(i - width) else 0, before[i], width, mask, j)
    }
  }
}

// Where the bit at i and j was before this step, and so where it was at first.
proof fn positions_combine(i: Int, j: Int, width: Int, step: Int) {
  require width is 1 | 2 | 4 | 8 | 16 | 32, 0 <= i < 64, 0 <= j < 64

  spec (is_upper, is_low) = (i % (2 * width) < width, j % (2 * width) < width)

  require step == if is_upper == is_low { 0 } else if is_upper { width } else { -width }

  spec (from_i, from_j) = (i + step, j - step)
  claim 0 <= from_i < 64 and 0 <= from_j < 64
  claim from_j - from_j % (2 * width) + from_i % (2 * width) == j - j % width + i % width

  claim from_i - from_i % (2 * width) + from_j % (2 * width) == i - i % width + j % width
}
