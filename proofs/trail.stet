// Why a trail marks every store that may supply a read, and no useless one.

part of trail

spec fn is_store_to(blocks: [Block], block: Int, index: Int, v: Int) -> Bool {
  0 <= block < blocks.size
    and 0 <= index < blocks[block].instructions.size
    and writes(blocks[block].instructions[index], v)
}

// Whether these are just the stores to the variable that come before this block and index, in
// order.
spec fn are_stores_before(
  stores: [Place],
  blocks: [Block],
  v: Int,
  block: Int,
  index: Int,
) -> Bool {
  opaque
  is_in_order(stores)
    and (every store in stores {
      is_store_to(blocks, Int(store.block), store.index, v)
        and (Int(store.block), store.index) < (block, index)
    })
    and every b in 0..blocks.size {
      every i in 0..blocks[b].instructions.size {
        if writes(blocks[b].instructions[i], v) and (b, i) < (block, index) {
          is_listed(stores, b, i)
        }
      }
    }
}

spec fn are_stores_to(stores: [Place], blocks: [Block], v: Int) -> Bool {
  are_stores_before(stores, blocks, v, blocks.size, 0)
}

// Whether the set has been given its room, and has just the blocks that write the variable.
spec fn are_writers_of(set: [u64], blocks: [Block], v: Int) -> Bool {
  set.size > 0 and every b in 0..blocks.size {
    is_in(b, set) == (last_store(blocks[b], blocks[b].instructions.size, v) >= 0)
  }
}

// Whether the variable is needed at the end of each block that's been reached.
spec fn reaches_only_needs(frontier: Frontier, blocks: [Block], v: Int) -> Bool {
  every b: Int {
    if frontier.has_reached(b) { is_needed_at_end(blocks, b, v) }
  }
}

spec fn is_needed_at_end(blocks: [Block], block: Int, v: Int) -> Bool {
  0 <= block < blocks.size and is_needed(blocks, block, blocks[block].instructions.size, v)
}

// Whether a read here has been followed one step, which is to a store or out of the block.
spec fn is_followed(
  frontier: Frontier,
  marks: Marks,
  blocks: [Block],
  block: Int,
  index: Int,
  v: Int,
) -> Bool {
  if not (0 <= block < blocks.size) { return false }
  store = last_store(blocks[block], index, v)
  if store >= 0 { return marks.has(block, store) }
  every from in 0..blocks.size {
    frontier.has_reached(from) or not leads_to(blocks[from].exit, block)
  }
}

pub spec fn Trail.has_followed(
  self,
  marks: Marks,
  blocks: [Block],
  block: Int,
  index: Int,
  v: Int,
) -> Bool {
  is_followed(@frontier, marks, blocks, block, index, v)
}

pub spec fn Trail.has_reached(self, block: Int) -> Bool { @frontier.has_reached(block) }

// Whether this is the variable's trail, and only goes where that's needed.
pub spec fn Trail.belongs_to(self, blocks: [Block], v: Int) -> Bool {
  opaque
  are_stores_to(@stores, blocks, v)
    and reaches_only_needs(@frontier, blocks, v)
    and (every b: Int { @frontier.has_taken(b) == @has_reached(b) })
    and if @written.size == 0 {
      every b: Int { not @has_reached(b) }
    } else {
      are_writers_of(@written, blocks, v)
    }
}

// Whether it has gone on from the end of every block that it has reached.
pub spec fn Trail.is_complete(self, marks: Marks, blocks: [Block], v: Int) -> Bool {
  every b in 0..blocks.size {
    if @has_reached(b) {
      @has_followed(marks, blocks, b, blocks[b].instructions.size, v)
    }
  }
}

// What's true partway through following a read. Each block that's been taken has been crossed,
// apart from those that are left.
spec fn Trail.is_on_its_way(self, marks: Marks, blocks: [Block], v: Int, left: Group) -> Bool {
  reaches_only_needs(@frontier, blocks, v)
    and are_deserved(marks, blocks)
    and (every b: Int {
      @has_reached(b) or not (@frontier.has_taken(b) or left.has(b))
    })
    and every b in 0..blocks.size {
      if @frontier.has_taken(b) and not left.has(b) {
        @has_followed(marks, blocks, b, blocks[b].instructions.size, v)
      }
    }
}

spec fn Trail.grew_from(self, earlier: Trail) -> Bool {
  @stores == earlier.stores
    and @written == earlier.written
    and every b: Int { @has_reached(b) or not earlier.has_reached(b) }
}

// Whether each block's set has just the blocks that lead to it.
pub spec fn are_predecessors(sets: [BlockSet], blocks: [Block]) -> Bool {
  sets.size >= blocks.size and every to in 0..blocks.size {
    every from: Int {
      sets[to].has(from) == (0 <= from < blocks.size and leads_to(blocks[from].exit, to))
    }
  }
}

// Whether each mark is on an exit, an output or a needed store.
pub spec fn are_deserved(marks: Marks, blocks: [Block]) -> Bool {
  every b: Int {
    every i: Int {
      if marks.has(b, i) {
        0 <= b < blocks.size
          and 0 <= i <= blocks[b].instructions.size
          and not is_useless_store(blocks, b, i)
      }
    }
  }
}
