// Why each block's set has just what its bands do.

part of live_sets

// Whether each block's number is that of an owner which has the same bands.
spec fn are_owners(settled: Flow, owners: [u32], set_numbers: [u32]) -> Bool {
  (every owner in owners { owner < set_numbers.size }) and every b, number in set_numbers {
    number < owners.size and every band in 0..settled.band_count {
      settled.live_at(band, owners[number]) == settled.live_at(band, b)
    }
  }
}

proof fn equal_bands_are_equal_sets(settled: Flow, shader: Shader, set: BitSet, a: Int, b: Int) {
  require settled.is_settled_for(shader.blocks),
    0 <= a < shader.blocks.size,
    0 <= b < shader.blocks.size
  require every band in 0..settled.band_count {
    settled.live_at(band, a) == settled.live_at(band, b)
  }

  require is_live_in(set, shader, a)
  claim is_live_in(set, shader, b)

  prove every v: Int {
    is_live(shader.blocks, a, 0, v) == is_live(shader.blocks, b, 0, v)
  } by {
    if is_live(shader.blocks, a, 0, v) { live_in_equal_bands(settled, shader.blocks, a, b, v) }
  }
}

proof fn live_in_equal_bands(settled: Flow, blocks: [Block], a: Int, b: Int, v: Int) {
  require settled.is_settled_for(blocks),
    0 <= a < blocks.size,
    0 <= b < blocks.size,
    is_live(blocks, a, 0, v)
  require every band in 0..settled.band_count {
    settled.live_at(band, a) == settled.live_at(band, b)
  }

  claim is_live(blocks, b, 0, v)

  flow.live_has_column(blocks, settled.variables, settled.variable_limit, a, v)
  flow.bands_hold_live(settled, blocks, a)
  flow.bands_hold_live(settled, blocks, b)
  spec column = if settled.variables is some(listed) {
    listed.find_where(other => Int(other) == v) else 0
  } else {
    v
  }

  prove is_in(column % band_size, settled.live_at(column / band_size, a))
}

spec fn can_make_sets(settled: Flow, blocks: [u32], shader: Shader) -> Bool {
  settled.is_settled_for(shader.blocks)
    and settled.variable_limit <= shader.variable_names.size
    and every block in blocks { block < shader.blocks.size }
}

spec fn are_live_in(sets: [BitSet], shader: Shader, blocks: [u32]) -> Bool {
  sets.size == blocks.size and every n, set in sets { is_live_in(set, shader, blocks[n]) }
}

// Whether the words have what's live at the next block for the columns below end, and what's live
// at the previous one for the others.
spec fn is_between(
  words: [u64],
  variables: [u32],
  blocks: [Block],
  previous: Int,
  next: Int,
  end: Int,
) -> Bool {
  (every column, v in variables {
    is_in(v, words) == is_live(blocks, if column < end { next } else { previous }, 0, v)
  })
    and every v: Int {
      if is_in(v, words) {
        any other in variables { Int(other) == v }
      }
    }
}

// Whether just the variables of the bits below end that differ have been toggled.
spec fn is_toggled(
  words: [u64],
  earlier: [u64],
  before: Band,
  after: Band,
  variables: [u32],
  end: Int,
) -> Bool {
  (every bit, v in variables {
    (is_in(v, words) != is_in(v, earlier))
      == (bit < end and is_in(bit, before) != is_in(bit, after))
  })
    and every v: Int {
      if is_in(v, words) != is_in(v, earlier) {
        any other in variables { Int(other) == v }
      }
    }
}

proof fn unchanged_need_no_toggle(
  words: [u64],
  earlier: [u64],
  before: Band,
  after: Band,
  variables: [u32],
  k: Int,
  start: Int,
  end: Int,
) {
  require 0 <= k < band_words,
    0 <= start <= end <= 64,
    is_toggled(words, earlier, before, after, variables, 64 * k + start)
  require every bit in start..end { not has_bit(before[k] ^ after[k], bit) }
  claim is_toggled(words, earlier, before, after, variables, 64 * k + end)
}

proof fn toggled_is_live(
  words: [u64],
  variables: [u32],
  limit: Int,
  blocks: [Block],
  previous: Int,
  next: Int,
  end: Int,
) {
  require is_between(words, variables, blocks, previous, next, end), end >= variables.size
  require 0 <= next < blocks.size, are_columns_for(blocks, variables, limit)
  claim every v: Int { is_in(v, words) == is_live(blocks, next, 0, v) } by {
    if is_live(blocks, next, 0, v) { flow.live_has_column(blocks, variables, limit, next, v) }
  }
}
