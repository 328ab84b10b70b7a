// Why the rows end up with just the clashes.

part of one_way

spec fn OneWay.has(self, a: Int, b: Int) -> Bool { is_in_row(@rows, a, b) }

spec fn Span.covers(self, word: Int) -> Bool { @start <= word < @end }

spec fn is_confined(set: [u64], shared_words: Int, span: Span) -> Bool {
  every b: Int {
    if is_in(b, set) { b / 64 < shared_words or span.covers(b / 64) }
  }
}

spec fn OneWay.is_in_shape(self) -> Bool {
  opaque
  @spans.size == (@rows.size + 63) / 64 and every a: Int {
    every b: Int {
      if @has(a, b) {
        a != b and (b / 64 < @shared_words or @spans[a / 64].covers(b / 64))
      }
    }
  }
}

spec fn OneWay.is_justified(self, blocks: [Block]) -> Bool {
  every a: Int {
    every b: Int {
      if @has(a, b) { would_overwrite(blocks, a, b) }
    }
  }
}

spec fn OneWay.has_stores_from(self, blocks: [Block], block: Int, index: Int) -> Bool {
  0 <= block < blocks.size and every at in max(index, 0)..blocks[block].instructions.size {
    a = target_of(blocks[block].instructions[at])
    every b: Int {
      if a >= 0 and b != a and is_live(blocks, block, at + 1, b) { @has(a, b) }
    }
  }
}

spec fn OneWay.has_stores_below(self, blocks: [Block], end: Int) -> Bool {
  every block in 0..end { @has_stores_from(blocks, block, 0) }
}

proof fn only_shared_are_live_out(sets: LiveSets, shader: Shader, block: Int) {
  require sets.describe(shader)
  claim every v: Int {
    if meaning.is_live_out(shader.blocks, block, v) { v < 64 * sets.used_words }
  }
}

spec fn is_in_tile(a: Int, b: Int, down: Int, across: Int) -> Bool {
  a >= 0 and b >= 0 and a / 64 == down and b / 64 == across
}

// Whether these are the original's pairs and some of their reflections. Those include all for the
// groups above down, and that group's as far as these ends of its shared words and its span.
spec fn OneWay.is_mirrored(
  self,
  original: OneWay,
  ends: [Size],
  down: Int,
  shared_end: Int,
  span_end: Int,
) -> Bool {
  @spans == original.spans
    and @shared_words == original.shared_words
    and ends.size == @spans.size
    and (every a: Int {
      every b: Int {
        if @has(a, b) { original.has(a, b) or original.has(b, a) }
      }
    })
    and every a: Int {
      every b: Int {
        is_done = a / 64 < down
          or (a / 64 == down
            and (b / 64 < shared_end
              or (0 <= down < @spans.size and @spans[down].start <= b / 64 < span_end)))
        if original.has(a, b) {
          @has(a, b)
            and (not is_done
              or (@has(b, a) and is_within_ends(ends, a, b) and is_within_ends(ends, b, a)))
        }
      }
    }
}

spec fn word_at(rows: [List<u64>], a: Int, at: Int) -> u64 {
  if 0 <= a < rows.size and 0 <= at < rows[a].size { rows[a][at] } else { 0 }
}

proof fn tile_is_read(rows: [List<u64>], tile: [u64; 64], down: Int, across: Int) {
  require down >= 0,
    across >= 0,
    every i in 0..64 { tile[i] == word_at(rows, 64 * down + i, across) }
  claim every a: Int {
    every b: Int {
      if is_in_tile(a, b, down, across) { is_in_row(rows, a, b) == has_bit(tile[a % 64], b % 64) }
    }
  }
}

spec fn has_word_added(
  rows: [List<u64>],
  earlier: [List<u64>],
  row: Int,
  at: Int,
  word: u64,
) -> Bool {
  every a: Int {
    every b: Int {
      is_in_row(rows, a, b)
        == (is_in_row(earlier, a, b)
          or (a == row and b >= 0 and b / 64 == at and has_bit(word, b % 64)))
    }
  }
}

// Whether the tile's words below end have been added, on the other side of the diagonal.
spec fn has_tile_added(
  rows: [List<u64>],
  earlier: [List<u64>],
  tile: [u64; 64],
  down: Int,
  across: Int,
  end: Int,
) -> Bool {
  every a: Int {
    every b: Int {
      is_in_row(rows, a, b)
        == (is_in_row(earlier, a, b)
          or (is_in_tile(b, a, down, across) and a % 64 < end and has_bit(tile[a % 64], b % 64)))
    }
  }
}
