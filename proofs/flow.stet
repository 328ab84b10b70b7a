// Why bands can be settled side by side.

part of flow

// Whether these are whole bands, before and after each of them was settled.
spec fn all_settle(before: [Cell], after: [Cell], blocks: [Block]) -> Bool {
  decreases before.size

  if before.size != after.size { return false }
  last = before.size - (blocks.size + 1)
  if last < 0 { return before.size == 0 }
  settles(before[last..], after[last..], blocks)
    and all_settle(before[..last], after[..last], blocks)
}

spec fn band_of(graph: Graph, cells: [Cell], band: Int) -> [Cell] {
  chunk_of(cells, band, graph.nodes.size + 1)
}

// Whether this band is still on its way to what's live, and has got there if it's said to be done.
spec fn has_advanced(
  graph: Graph,
  before: [Cell],
  after: [Cell],
  band: Int,
  is_done: Bool,
) -> Bool {
  is_advance(graph, band_of(graph, before, band), band_of(graph, after, band), is_done)
}

spec fn is_advance(graph: Graph, before: [Cell], after: [Cell], is_done: Bool) -> Bool {
  opaque
  keeps_track(after, before, graph.blocks)
    and (not is_done or every node in graph.nodes { is_settled(graph.blocks, after, node.block) })
}

proof fn only_one_band_changed(graph: Graph, before: [Cell], after: [Cell], band: Int) {
  spec size = graph.nodes.size + 1
  spec (start, end) = (band * size, band * size + size)

  require band >= 0, end <= before.size, before.size == after.size
  require after[..start] == before[..start], after[end..] == before[end..]

  claim band_of(graph, before, band) == before[start..end]
  claim band_of(graph, after, band) == after[start..end]
  claim every other: Int {
    other == band or band_of(graph, after, other) == band_of(graph, before, other)
  }
}

proof fn done_bands_settle(graph: Graph, before: [Cell], after: [Cell], count: Int) {
  spec end = count * (graph.nodes.size + 1)

  require count >= 0, end <= before.size, before.size == after.size
  require every band in 0..count { has_advanced(graph, before, after, band, true) }
  decreases count

  claim all_settle(before[..end], after[..end], graph.blocks)

  if count > 0 {
    done_bands_settle(graph, before, after, count - 1)
    worklist.nothing_pending_is_settled(
      graph,
      band_of(graph, before, count - 1),
      band_of(graph, after, count - 1),
    )
  }
}

proof fn runs_of_bands_join(before: [Cell], after: [Cell], blocks: [Block], middle: Int) {
  require before.size == after.size, 0 <= middle <= before.size
  require all_settle(before[..middle], after[..middle], blocks)
  require all_settle(before[middle..], after[middle..], blocks)
  decreases before.size
  claim all_settle(before, after, blocks)

  spec last = before.size - (blocks.size + 1)
  if middle < before.size {
    runs_of_bands_join(before[..last], after[..last], blocks, middle)
  }
}

proof fn each_band_settles(before: [Cell], after: [Cell], blocks: [Block], count: Int, band: Int) {
  spec size = blocks.size + 1

  require all_settle(before, after, blocks), before.size == count * size, 0 <= band < count
  decreases count

  claim settles(chunk_of(before, band, size), chunk_of(after, band, size), blocks)

  spec last = before.size - size
  if band < count - 1 {
    each_band_settles(before[..last], after[..last], blocks, count - 1, band)
  }
}

pub proof fn chunk_is_there<T: Exact>(items: [T], count: Int, size: Int, number: Int) {
  require items.size == count * size, size >= 0, 0 <= number < count
  claim 0 <= number * size and number * size + size <= items.size
  claim identical(chunk_of(items, number, size), items[number * size..number * size + size])
}

spec fn Flow.live_at(self, band: Int, block: Int) -> Band {
  opaque
  (@cells.get(band * @cells_per_band + block) else Cell {}).live
}

// The end of a run has a cell too, where nothing is live.
proof fn bands_hold_live(settled: Flow, blocks: [Block], block: Int) {
  require settled.is_settled_for(blocks), 0 <= block <= blocks.size
  claim every band in 0..settled.band_count {
    every bit in 0..band_size {
      is_in(bit, settled.live_at(band, block))
        == is_live(blocks, block, 0, variable_in(settled.variables, band_size * band + bit))
    }
  }
}

proof fn only_columns_are_live(settled: Flow, blocks: [Block]) {
  require settled.has_columns_for(blocks)
  claim every b in 0..blocks.size {
    every v: Int {
      if is_live(blocks, b, 0, v) { 0 <= v < settled.variable_limit }
    }
  } by {
    live_has_column(blocks, settled.variables, settled.variable_limit, b, v)
  }
}

// Whether each block's number is that of an owner which has the same bands.
spec fn Flow.are_owners(self, owners: [u32], set_numbers: [u32]) -> Bool {
  (every owner in owners { owner < set_numbers.size }) and every b, number in set_numbers {
    number < owners.size
      and every band in 0..@band_count { @live_at(band, owners[number]) == @live_at(band, b) }
  }
}

proof fn equal_bands_are_equal_sets(settled: Flow, shader: Shader, set: BitSet, a: Int, b: Int) {
  require settled.is_settled_for(shader.blocks),
    0 <= a < shader.blocks.size,
    0 <= b < shader.blocks.size
  require every band in 0..settled.band_count {
    settled.live_at(band, a) == settled.live_at(band, b)
  }

  require is_live_in(set, shader, a)
  claim is_live_in(set, shader, b)

  prove every v: Int {
    is_live(shader.blocks, a, 0, v) == is_live(shader.blocks, b, 0, v)
  } by {
    if is_live(shader.blocks, a, 0, v) { live_in_equal_bands(settled, shader.blocks, a, b, v) }
  }
}

proof fn live_in_equal_bands(settled: Flow, blocks: [Block], a: Int, b: Int, v: Int) {
  require settled.is_settled_for(blocks),
    0 <= a < blocks.size,
    0 <= b < blocks.size,
    is_live(blocks, a, 0, v)
  require every band in 0..settled.band_count {
    settled.live_at(band, a) == settled.live_at(band, b)
  }

  claim is_live(blocks, b, 0, v)

  live_has_column(blocks, settled.variables, settled.variable_limit, a, v)
  bands_hold_live(settled, blocks, a)
  bands_hold_live(settled, blocks, b)
  spec column = if settled.variables is some(listed) {
    listed.find_where(other => Int(other) == v) else 0
  } else {
    v
  }

  prove is_in(column % band_size, settled.live_at(column / band_size, a))
}

spec fn Flow.can_make_sets(self, blocks: [u32], shader: Shader) -> Bool {
  @is_settled_for(shader.blocks)
    and @variable_limit <= shader.variable_names.size
    and every block in blocks { block < shader.blocks.size }
}

spec fn are_live_in(sets: [BitSet], shader: Shader, blocks: [u32]) -> Bool {
  sets.size == blocks.size and every n, set in sets { is_live_in(set, shader, blocks[n]) }
}

// Whether the words have what's live at the next block for the columns below end, and what's live
// at the previous one for the others.
spec fn is_between(
  words: [u64],
  variables: [u32],
  blocks: [Block],
  previous: Int,
  next: Int,
  end: Int,
) -> Bool {
  (every column, v in variables {
    is_in(v, words) == is_live(blocks, if column < end { next } else { previous }, 0, v)
  })
    and every v: Int {
      if is_in(v, words) {
        any other in variables { Int(other) == v }
      }
    }
}

// Whether just the variables of the bits below end that differ have been toggled.
spec fn is_toggled(
  words: [u64],
  earlier: [u64],
  before: Band,
  after: Band,
  variables: [u32],
  end: Int,
) -> Bool {
  (every bit, v in variables {
    (is_in(v, words) != is_in(v, earlier))
      == (bit < end and is_in(bit, before) != is_in(bit, after))
  })
    and every v: Int {
      if is_in(v, words) != is_in(v, earlier) {
        any other in variables { Int(other) == v }
      }
    }
}

proof fn unchanged_need_no_toggle(
  words: [u64],
  earlier: [u64],
  before: Band,
  after: Band,
  variables: [u32],
  k: Int,
  start: Int,
  end: Int,
) {
  require 0 <= k < band_words,
    0 <= start <= end <= 64,
    is_toggled(words, earlier, before, after, variables, 64 * k + start)
  require every bit in start..end { not has_bit(before[k] ^ after[k], bit) }
  claim is_toggled(words, earlier, before, after, variables, 64 * k + end)
}

proof fn toggled_is_live(
  words: [u64],
  variables: [u32],
  limit: Int,
  blocks: [Block],
  previous: Int,
  next: Int,
  end: Int,
) {
  require is_between(words, variables, blocks, previous, next, end), end >= variables.size
  require 0 <= next < blocks.size, are_columns_for(blocks, variables, limit)
  claim every v: Int { is_in(v, words) == is_live(blocks, next, 0, v) } by {
    if is_live(blocks, next, 0, v) { live_has_column(blocks, variables, limit, next, v) }
  }
}

pub proof fn live_has_column(
  blocks: [Block],
  variables: List<u32>?,
  limit: Int,
  block: Int,
  v: Int,
) {
  require are_columns_for(blocks, variables, limit),
    0 <= block < blocks.size,
    is_live(blocks, block, 0, v)
  claim 0 <= v < limit
  claim if variables is some(listed) {
    any other in listed { Int(other) == v }
  }

  if every other in blocks { not reads_first(other, 0, v) } {
    meaning.unread_is_not_live(blocks, block, v)
  }
}

pub proof fn declared_have_columns(shader: Shader) {
  claim are_columns_for(shader.blocks, none, shader.variable_names.size)
}
