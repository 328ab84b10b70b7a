// What the bands hold as a block is walked backward.

part of narrow

proof fn single_bits_are_right(table: SingleBits) {
  claim every at in 0..3 * band_size {
    every n in 0..band_size { is_in(n, table[at]) == (at == band_size + n) }
  }
}

// Whether these have what the block reads first and what it writes, from this index on.
spec fn sums_up(live: Band, written: Band, band: Int, block: Block, index: Int) -> Bool {
  every bit in 0..band_size {
    is_in(bit, live) == reads_first(block, index, band_size * band + bit)
      and is_in(bit, written) == overwrites(block, index, band_size * band + bit)
  }
}

spec fn is_summary_of_band(cells: [Cell], band: Int, blocks: [Block]) -> Bool {
  every bit in 0..band_size { is_summary(cells, bit, blocks, band_size * band + bit) }
}

spec fn is_by_number(settled: Flow, blocks: [Block]) -> Bool {
  settled.is_settled_for(blocks)
    and settled.variables is none
    and settled.variable_limit <= max_variables
}

// From this index on, unused has each target that the block doesn't go on to read, and overwritten
// has those of them that it writes again.
spec fn has_unread_targets(
  unused: Band,
  overwritten: Band,
  band: Int,
  block: Block,
  index: Int,
) -> Bool {
  every at in max(index, 0)..block.instructions.size {
    v = target_of(block.instructions[at])
    bit = v - band_size * band
    if v >= 0 and 0 <= bit < band_size and not reads_first(block, at + 1, v) {
      is_in(bit, unused) and (is_in(bit, overwritten) or not overwrites(block, at + 1, v))
    }
  }
}

// Whether each of the block's dead stores in this band is to a variable in the set, which isn't
// live after the block.
spec fn has_dead_targets(set: Band, band: Int, blocks: [Block], block: Int) -> Bool {
  opaque
  0 <= block < blocks.size and every at, instruction in blocks[block].instructions {
    bit = target_of(instruction) - band_size * band
    if is_dead_store(blocks, block, at) and 0 <= bit < band_size {
      is_in(bit, set) and not is_live_out(blocks, block, target_of(instruction))
    }
  }
}

proof fn dead_targets_are_unread(
  unused: Band,
  overwritten: Band,
  band: Int,
  blocks: [Block],
  block: Int,
) {
  require 0 <= block < blocks.size, has_unread_targets(unused, overwritten, band, blocks[block], 0)
  require every bit: Int { not is_in(bit, overwritten) }
  claim has_dead_targets(unused, band, blocks, block)

  prove every at, instruction in blocks[block].instructions {
    v = target_of(instruction)
    if is_dead_store(blocks, block, at) {
      not reads_first(blocks[block], at + 1, v)
        and (overwrites(blocks[block], at + 1, v) or not is_live_out(blocks, block, v))
    }
  } by {
    meaning.live_across_block(blocks, block, at + 1, target_of(instruction))
  }
}

spec fn are_suspects(unread: [Band], has_dead_store: [Bool], band: Int, blocks: [Block]) -> Bool {
  unread.size == blocks.size and has_dead_store.size == blocks.size and every b in 0..blocks.size {
    has_dead_store[b] or has_dead_targets(unread[b], band, blocks, b)
  }
}

spec fn has_no_dead_below(limit: Int, blocks: [Block], block: Int) -> Bool {
  0 <= block < blocks.size and every at, instruction in blocks[block].instructions {
    if is_dead_store(blocks, block, at) { target_of(instruction) >= limit }
  }
}

proof fn live_targets_are_not_dead(
  unused: Band,
  after: Band,
  band: Int,
  blocks: [Block],
  block: Int,
) {
  require has_dead_targets(unused, band, blocks, block),
    has_no_dead_below(band_size * band, blocks, block)
  require every bit in 0..band_size {
    is_in(bit, after) == is_live_out(blocks, block, band_size * band + bit)
  }

  claim if is_empty(without(unused, after)) {
    has_no_dead_below(band_size * (band + 1), blocks, block)
  }
}

// Whether these are the dead stores from this place on, with the last of them first.
spec fn are_dead_from(dead: [Place], blocks: [Block], block: Int, index: Int) -> Bool {
  (every j in 0..dead.size {
    every i in 0..j { comes_before(dead[j], dead[i]) }
  })
    and (every place in dead {
      is_dead_store(blocks, Int(place.block), place.index)
        and (Int(place.block) > block or (Int(place.block) == block and place.index >= index))
    })
    and every b in max(block, 0)..blocks.size {
      every at: Int {
        if is_dead_store(blocks, b, at) and (b > block or at >= index) { is_listed(dead, b, at) }
      }
    }
}
