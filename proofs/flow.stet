// Why a settled flow has all that's live.

part of flow

pub proof fn chunk_is_there<T: Exact>(items: [T], count: Int, size: Int, number: Int) {
  require items.size == count * size, size >= 0, 0 <= number < count
  claim 0 <= number * size and number * size + size <= items.size
  claim identical(chunk_of(items, number, size), items[number * size..number * size + size])
}

spec fn Flow.live_at(self, band: Int, block: Int) -> Band {
  opaque
  (@cells.get(band * @cells_per_band + block) else Cell {}).live
}

// The end of a run has a cell too, where nothing is live.
proof fn bands_hold_live(settled: Flow, blocks: [Block], block: Int) {
  require settled.is_settled_for(blocks), 0 <= block <= blocks.size
  claim every band in 0..settled.band_count {
    every bit in 0..band_size {
      is_in(bit, settled.live_at(band, block))
        == is_live(blocks, block, 0, variable_in(settled.variables, band_size * band + bit))
    }
  }
}

proof fn only_columns_are_live(settled: Flow, blocks: [Block]) {
  require settled.has_columns_for(blocks)
  claim every b in 0..blocks.size {
    every v: Int {
      if is_live(blocks, b, 0, v) { 0 <= v < settled.variable_limit }
    }
  } by {
    live_has_column(blocks, settled.variables, settled.variable_limit, b, v)
  }
}

// Whether each block's number is that of an owner which has the same bands.
spec fn Flow.are_owners(self, owners: [u32], set_numbers: [u32]) -> Bool {
  (every owner in owners { owner < set_numbers.size }) and every b, number in set_numbers {
    number < owners.size
      and every band in 0..@band_count { @live_at(band, owners[number]) == @live_at(band, b) }
  }
}

proof fn equal_bands_are_equal_sets(settled: Flow, shader: Shader, set: BitSet, a: Int, b: Int) {
  require settled.is_settled_for(shader.blocks),
    0 <= a < shader.blocks.size,
    0 <= b < shader.blocks.size
  require every band in 0..settled.band_count {
    settled.live_at(band, a) == settled.live_at(band, b)
  }

  require is_live_in(set, shader, a)
  claim is_live_in(set, shader, b)

  prove every v: Int {
    is_live(shader.blocks, a, 0, v) == is_live(shader.blocks, b, 0, v)
  } by {
    if is_live(shader.blocks, a, 0, v) { live_in_equal_bands(settled, shader.blocks, a, b, v) }
  }
}

proof fn live_in_equal_bands(settled: Flow, blocks: [Block], a: Int, b: Int, v: Int) {
  require settled.is_settled_for(blocks),
    0 <= a < blocks.size,
    0 <= b < blocks.size,
    is_live(blocks, a, 0, v)
  require every band in 0..settled.band_count {
    settled.live_at(band, a) == settled.live_at(band, b)
  }

  claim is_live(blocks, b, 0, v)

  live_has_column(blocks, settled.variables, settled.variable_limit, a, v)
  bands_hold_live(settled, blocks, a)
  bands_hold_live(settled, blocks, b)
  spec column = if settled.variables is some(listed) {
    listed.find_where(other => Int(other) == v) else 0
  } else {
    v
  }

  prove is_in(column % band_size, settled.live_at(column / band_size, a))
}

spec fn Flow.can_make_sets(self, blocks: [u32], shader: Shader) -> Bool {
  @is_settled_for(shader.blocks)
    and @variable_limit <= shader.variable_names.size
    and every block in blocks { block < shader.blocks.size }
}

spec fn are_live_in(sets: [BitSet], shader: Shader, blocks: [u32]) -> Bool {
  sets.size == blocks.size and every n, set in sets { is_live_in(set, shader, blocks[n]) }
}

// Whether the words have what's live at the next block for the columns below end, and what's live
// at the previous one for the others.
spec fn is_between(
  words: [u64],
  variables: [u32],
  blocks: [Block],
  previous: Int,
  next: Int,
  end: Int,
) -> Bool {
  (every column, v in variables {
    is_in(v, words) == is_live(blocks, if column < end { next } else { previous }, 0, v)
  })
    and every v: Int {
      if is_in(v, words) {
        any other in variables { Int(other) == v }
      }
    }
}

// Whether just the variables of the bits below end that differ have been toggled.
spec fn is_toggled(
  words: [u64],
  earlier: [u64],
  before: Band,
  after: Band,
  variables: [u32],
  end: Int,
) -> Bool {
  (every bit, v in variables {
    (is_in(v, words) != is_in(v, earlier))
      == (bit < end and is_in(bit, before) != is_in(bit, after))
  })
    and every v: Int {
      if is_in(v, words) != is_in(v, earlier) {
        any other in variables { Int(other) == v }
      }
    }
}

proof fn unchanged_need_no_toggle(
  words: [u64],
  earlier: [u64],
  before: Band,
  after: Band,
  variables: [u32],
  k: Int,
  start: Int,
  end: Int,
) {
  require 0 <= k < band_words,
    0 <= start <= end <= 64,
    is_toggled(words, earlier, before, after, variables, 64 * k + start)
  require every bit in start..end { not has_bit(before[k] ^ after[k], bit) }
  claim is_toggled(words, earlier, before, after, variables, 64 * k + end)
}

proof fn toggled_is_live(
  words: [u64],
  variables: [u32],
  limit: Int,
  blocks: [Block],
  previous: Int,
  next: Int,
  end: Int,
) {
  require is_between(words, variables, blocks, previous, next, end), end >= variables.size
  require 0 <= next < blocks.size, are_columns_for(blocks, variables, limit)
  claim every v: Int { is_in(v, words) == is_live(blocks, next, 0, v) } by {
    if is_live(blocks, next, 0, v) { live_has_column(blocks, variables, limit, next, v) }
  }
}

pub proof fn live_has_column(
  blocks: [Block],
  variables: List<u32>?,
  limit: Int,
  block: Int,
  v: Int,
) {
  require are_columns_for(blocks, variables, limit),
    0 <= block < blocks.size,
    is_live(blocks, block, 0, v)
  claim 0 <= v < limit
  claim if variables is some(listed) {
    any other in listed { Int(other) == v }
  }

  if every other in blocks { not reads_first(other, 0, v) } {
    meaning.unread_is_not_live(blocks, block, v)
  }
}

pub proof fn declared_have_columns(shader: Shader) {
  claim are_columns_for(shader.blocks, none, shader.variable_names.size)
}
