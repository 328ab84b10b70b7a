// Why a trail marks every store that may supply a read, and no useless one.

part of trail

spec fn is_store_to(blocks: [Block], block: Int, index: Int, v: Int) -> Bool {
  0 <= block < blocks.size
    and 0 <= index < blocks[block].instructions.size
    and writes(blocks[block].instructions[index], v)
}

// Whether these are just the stores to the variable that come before this block and index, in
// order.
spec fn are_stores_before(
  stores: [Place],
  blocks: [Block],
  v: Int,
  block: Int,
  index: Int,
) -> Bool {
  opaque
  is_in_order(stores)
    and (every store in stores {
      is_store_to(blocks, Int(store.block), store.index, v)
        and (Int(store.block), store.index) < (block, index)
    })
    and every b in 0..blocks.size {
      every i in 0..blocks[b].instructions.size {
        if writes(blocks[b].instructions[i], v) and (b, i) < (block, index) {
          is_listed(stores, b, i)
        }
      }
    }
}

spec fn are_stores_to(stores: [Place], blocks: [Block], v: Int) -> Bool {
  are_stores_before(stores, blocks, v, blocks.size, 0)
}

// Whether the set has just the ranks of the blocks that write the variable.
spec fn are_writers_of(set: [u64], graph: Graph, v: Int) -> Bool {
  every rank, node in graph.nodes {
    block = graph.blocks[node.block]
    is_in(rank, set) == (last_store(block, block.instructions.size, v) >= 0)
  }
}

// Whether the variable is needed at the end of each block that's been reached.
spec fn reaches_only_needs(frontier: Frontier, graph: Graph, v: Int) -> Bool {
  every rank: Int {
    if frontier.has_reached(rank) { is_needed_at_end(graph, rank, v) }
  }
}

spec fn is_needed_at_end(graph: Graph, rank: Int, v: Int) -> Bool {
  node = graph.nodes.get(rank) else return false
  is_needed(graph.blocks, node.block, graph.blocks[node.block].instructions.size, v)
}

spec fn needs_at_ends(graph: Graph, v: Int) -> [Bool] {
  graph.nodes.map(
    node => is_needed(graph.blocks, node.block, graph.blocks[node.block].instructions.size, v)
  )
}

proof fn needs_are_closed(writers: [u64], graph: Graph, v: Int) {
  require are_writers_of(writers, graph, v)
  claim frontier.is_closed(needs_at_ends(graph, v), writers, graph)
  claim every rank: Int {
    frontier.allows(needs_at_ends(graph, v), rank) == is_needed_at_end(graph, rank, v)
  }

  prove every to, node in graph.nodes {
    if is_needed_at_end(graph, to, v) and not is_in(to, writers) {
      every from: Int {
        is_needed_at_end(graph, from, v) or not graph.leads(from, to)
      }
    }
  } by {
    meaning.needed_since_last_store(
      graph.blocks,
      node.block,
      graph.blocks[node.block].instructions.size,
      v,
    )
  }
}

// Whether a read here has been followed one step, which is to a store or out of the block.
pub spec fn Trail.has_followed(
  self,
  marks: Marks,
  graph: Graph,
  block: Int,
  index: Int,
  v: Int,
) -> Bool {
  if not (0 <= block < graph.blocks.size) { return false }
  store = last_store(graph.blocks[block], index, v)
  if store >= 0 { return marks.has(block, store) }
  every from: Int {
    @has_reached(from) or not graph.leads(from, graph.ranks[block])
  }
}

// The same, from the end of the block with this rank.
spec fn Room.has_crossed(self, marks: Marks, graph: Graph, rank: Int, v: Int) -> Bool {
  node = graph.nodes.get(rank) else return false
  block = graph.blocks[node.block]
  store = last_store(block, block.instructions.size, v)
  if store >= 0 { marks.has(node.block, store) } else { @frontier.has_passed(rank, graph) }
}

pub spec fn Trail.has_reached(self, rank: Int) -> Bool {
  @room is some(room) and room.frontier.has_reached(rank)
}

// Whether this is the variable's trail, and hasn't left any block yet.
pub spec fn Trail.is_new(self, blocks: [Block], v: Int) -> Bool {
  are_stores_to(@stores, blocks, v) and @room is none
}

// Whether this is the variable's trail, and only goes where that's needed.
pub spec fn Trail.belongs_to(self, graph: Graph, v: Int) -> Bool {
  opaque
  are_stores_to(@stores, graph.blocks, v) and if @room is some(room) { room.belongs_to(graph, v) }
}

spec fn Room.belongs_to(self, graph: Graph, v: Int) -> Bool {
  reaches_only_needs(@frontier, graph, v)
    and (every rank: Int { @frontier.has_taken(rank) == @frontier.has_reached(rank) })
    and are_writers_of(@writers, graph, v)
}

// Whether it has gone on from the end of every block that it has reached.
pub spec fn Trail.is_complete(self, marks: Marks, graph: Graph, v: Int) -> Bool {
  if @room is some(room) { room.is_complete(marks, graph, v) } else { true }
}

spec fn Room.is_complete(self, marks: Marks, graph: Graph, v: Int) -> Bool {
  every rank: Int {
    if @frontier.has_reached(rank) { @has_crossed(marks, graph, rank, v) }
  }
}

// What's true partway through following a read. Each block that's been taken has been crossed,
// apart from those that are left.
spec fn Room.is_on_its_way(self, marks: Marks, graph: Graph, v: Int, left: Group) -> Bool {
  reaches_only_needs(@frontier, graph, v)
    and are_deserved(marks, graph.blocks)
    and (every rank: Int {
      @frontier.has_reached(rank) or not (@frontier.has_taken(rank) or left.has(rank))
    })
    and every rank: Int {
      if @frontier.has_taken(rank) and not left.has(rank) { @has_crossed(marks, graph, rank, v) }
    }
}

// Whether each mark is on an exit, an output or a needed store.
pub spec fn are_deserved(marks: Marks, blocks: [Block]) -> Bool {
  every b: Int {
    every i: Int {
      if marks.has(b, i) {
        0 <= b < blocks.size
          and 0 <= i <= blocks[b].instructions.size
          and not is_useless_store(blocks, b, i)
      }
    }
  }
}
