// Why bands can be settled side by side.

part of settling

// Whether these are whole bands, before and after each of them was settled.
spec fn all_settle(before: [Cell], after: [Cell], blocks: [Block]) -> Bool {
  decreases before.size

  if before.size != after.size { return false }
  last = before.size - (blocks.size + 1)
  if last < 0 { return before.size == 0 }
  settles(before[last..], after[last..], blocks)
    and all_settle(before[..last], after[..last], blocks)
}

spec fn band_of(graph: Graph, cells: [Cell], band: Int) -> [Cell] {
  chunk_of(cells, band, graph.nodes.size + 1)
}

// Whether this band is still on its way to what's live, and has got there if it's said to be done.
spec fn has_advanced(
  graph: Graph,
  before: [Cell],
  after: [Cell],
  band: Int,
  is_done: Bool,
) -> Bool {
  is_advance(graph, band_of(graph, before, band), band_of(graph, after, band), is_done)
}

spec fn is_advance(graph: Graph, before: [Cell], after: [Cell], is_done: Bool) -> Bool {
  opaque
  keeps_track(after, before, graph.blocks)
    and (not is_done or every node in graph.nodes { is_settled(graph.blocks, after, node.block) })
}

proof fn only_one_band_changed(graph: Graph, before: [Cell], after: [Cell], band: Int) {
  spec size = graph.nodes.size + 1
  spec (start, end) = (band * size, band * size + size)

  require band >= 0, end <= before.size, before.size == after.size
  require after[..start] == before[..start], after[end..] == before[end..]

  claim band_of(graph, before, band) == before[start..end]
  claim band_of(graph, after, band) == after[start..end]
  claim every other: Int {
    other == band or band_of(graph, after, other) == band_of(graph, before, other)
  }
}

proof fn done_bands_settle(graph: Graph, before: [Cell], after: [Cell], count: Int) {
  spec end = count * (graph.nodes.size + 1)

  require count >= 0, end <= before.size, before.size == after.size
  require every band in 0..count { has_advanced(graph, before, after, band, true) }
  decreases count

  claim all_settle(before[..end], after[..end], graph.blocks)

  if count > 0 {
    done_bands_settle(graph, before, after, count - 1)
    worklist.nothing_pending_is_settled(
      graph,
      band_of(graph, before, count - 1),
      band_of(graph, after, count - 1),
    )
  }
}

proof fn runs_of_bands_join(before: [Cell], after: [Cell], blocks: [Block], middle: Int) {
  require before.size == after.size, 0 <= middle <= before.size
  require all_settle(before[..middle], after[..middle], blocks)
  require all_settle(before[middle..], after[middle..], blocks)
  decreases before.size
  claim all_settle(before, after, blocks)

  spec last = before.size - (blocks.size + 1)
  if middle < before.size {
    runs_of_bands_join(before[..last], after[..last], blocks, middle)
  }
}

proof fn each_band_settles(before: [Cell], after: [Cell], blocks: [Block], count: Int, band: Int) {
  spec size = blocks.size + 1

  require all_settle(before, after, blocks), before.size == count * size, 0 <= band < count
  decreases count

  claim settles(chunk_of(before, band, size), chunk_of(after, band, size), blocks)

  spec last = before.size - size
  if band < count - 1 {
    each_band_settles(before[..last], after[..last], blocks, count - 1, band)
  }
}
