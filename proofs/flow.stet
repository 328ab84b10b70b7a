// Why a settled flow has all that's live.

part of flow

pub proof fn chunk_is_there<T: Exact>(items: [T], count: Int, size: Int, number: Int) {
  require items.size == count * size, size >= 0, 0 <= number < count
  claim 0 <= number * size and number * size + size <= items.size
  claim identical(chunk_of(items, number, size), items[number * size..number * size + size])
}

pub spec fn Flow.live_at(self, band: Int, block: Int) -> Band {
  opaque
  (@cells.get(band * @cells_per_band + block) else Cell {}).live
}

// The end of a run has a cell too, where nothing is live.
pub proof fn bands_hold_live(settled: Flow, blocks: [Block], block: Int) {
  require settled.is_settled_for(blocks), 0 <= block <= blocks.size
  claim every band in 0..settled.band_count {
    every bit in 0..band_size {
      is_in(bit, settled.live_at(band, block))
        == is_live(blocks, block, 0, variable_in(settled.variables, band_size * band + bit))
    }
  }
}

pub proof fn only_columns_are_live(settled: Flow, blocks: [Block]) {
  require settled.has_columns_for(blocks)
  claim every b in 0..blocks.size {
    every v: Int {
      if is_live(blocks, b, 0, v) { 0 <= v < settled.variable_limit }
    }
  } by {
    live_has_column(blocks, settled.variables, settled.variable_limit, b, v)
  }
}

pub proof fn live_has_column(
  blocks: [Block],
  variables: List<u32>?,
  limit: Int,
  block: Int,
  v: Int,
) {
  require are_columns_for(blocks, variables, limit),
    0 <= block < blocks.size,
    is_live(blocks, block, 0, v)
  claim 0 <= v < limit
  claim if variables is some(listed) {
    any other in listed { Int(other) == v }
  }

  if every other in blocks { not reads_first(other, 0, v) } {
    meaning.unread_is_not_live(blocks, block, v)
  }
}

pub proof fn declared_have_columns(shader: Shader) {
  claim are_columns_for(shader.blocks, none, shader.variable_names.size)
}
