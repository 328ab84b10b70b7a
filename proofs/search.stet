// Why following one variable at a time finds just what's live.

part of search

// Whether it has what the cells say about the ranks below end, and nothing else.
spec fn Column.is_loaded(self, bit: Int, cells: [Cell], graph: Graph, end: Int) -> Bool {
  every rank: Int {
    not @frontier.has_taken(rank)
      and @frontier.has_reached(rank) == (rank < end and is_live_in(cells, bit, graph, rank))
      and is_in(rank, @stops) == (rank < end and is_stop(cells, bit, graph, rank))
  }
}

spec fn is_live_in(cells: [Cell], bit: Int, graph: Graph, rank: Int) -> Bool {
  graph.nodes.get(rank) is some(node)
    and cells.get(node.block) is some(cell)
    and is_in(bit, cell.live)
}

spec fn is_stop(cells: [Cell], bit: Int, graph: Graph, rank: Int) -> Bool {
  graph.nodes.get(rank) is some(node)
    and cells.get(node.block) is some(cell)
    and is_in(bit, cell.written)
    and not is_in(bit, cell.live)
}

// Whether the cells are the earlier ones, but live in the ranks below end that it has found.
spec fn Column.is_stored(
  self,
  bit: Int,
  cells: [Cell],
  earlier: [Cell],
  graph: Graph,
  end: Int,
) -> Bool {
  cells.size == earlier.size and every b, cell in cells {
    is_in(bit, cell.live)
      == (is_in(bit, earlier[b].live)
        or (graph.ranks.get(b) is some(rank)
          and rank < end
          and @frontier.has_reached(rank)
          and not is_in(rank, @stops)))
  }
}

// For each rank, whether it's a stop or else this bit's variable is live there.
spec fn live_or_stops(cells: [Cell], bit: Int, graph: Graph) -> [Bool] {
  graph.nodes.map(node => is_live_or_stop(cells, bit, graph.blocks, node.block))
}

spec fn is_live_or_stop(cells: [Cell], bit: Int, blocks: [Block], block: Int) -> Bool {
  opaque
  cell = cells.get(block) else return false
  (is_in(bit, cell.written) and not is_in(bit, cell.live)) or every v: Int {
    if tracks(cells, bit, blocks, v) { is_live(blocks, block, 0, v) }
  }
}

// Whether this bit has crossed every edge that it can.
spec fn has_spread(cells: [Cell], bit: Int, blocks: [Block]) -> Bool {
  opaque
  cells.size == blocks.size + 1 and every from in 0..blocks.size {
    every to in 0..blocks.size {
      if leads_to(blocks[from].exit, to) and is_in(bit, cells[to].live) {
        is_in(bit, cells[from].live) or is_in(bit, cells[from].written)
      }
    }
  }
}

spec fn differ_only_in(bit: Int, cells: [Cell], earlier: [Cell]) -> Bool {
  cells.size == earlier.size and every b in 0..cells.size {
    cells[b].written == earlier[b].written and every other: Int {
      other == bit or is_in(other, cells[b].live) == is_in(other, earlier[b].live)
    }
  }
}

// Whether it has only gone on from the loaded one, and has passed each block that it took.
spec fn Column.is_on_its_way(self, loaded: Column, graph: Graph) -> Bool {
  @stops == loaded.stops and every rank: Int {
    (@frontier.has_reached(rank)
        or not (loaded.frontier.has_reached(rank) or @frontier.has_taken(rank)))
      and if @frontier.has_taken(rank) and not is_in(rank, @stops) {
        @frontier.has_passed(rank, graph)
      } else {
        true
      }
  }
}

proof fn live_or_stops_are_closed(loaded: Column, cells: [Cell], bit: Int, graph: Graph) {
  require cells.size == graph.nodes.size + 1, loaded.is_loaded(bit, cells, graph, graph.nodes.size)

  spec bound = live_or_stops(cells, bit, graph)
  claim frontier.is_closed(bound, loaded.stops, graph) and loaded.frontier.is_within(bound)

  prove every from in 0..graph.nodes.size {
    every to in 0..graph.nodes.size {
      if graph.leads(from, to) and bound[to] and not is_in(to, loaded.stops) { bound[from] }
    }
  } by {
    spec block = graph.nodes[from].block
    prove every v: Int {
      if tracks(cells, bit, graph.blocks, v) and not is_stop(cells, bit, graph, from) {
        is_live(graph.blocks, block, 0, v)
      }
    } by {
      meaning.live_across_block(graph.blocks, block, 0, v)
    }
  }
}

proof fn stored_has_spread(
  column: Column,
  loaded: Column,
  cells: [Cell],
  earlier: [Cell],
  bit: Int,
  graph: Graph,
) {
  require earlier.size == graph.nodes.size + 1,
    loaded.is_loaded(bit, earlier, graph, graph.nodes.size)
  require column.is_on_its_way(loaded, graph),
    column.frontier.is_within(live_or_stops(earlier, bit, graph))
  require every rank: Int {
    column.frontier.has_taken(rank) == column.frontier.has_reached(rank)
  }

  require differ_only_in(bit, cells, earlier),
    column.is_stored(bit, cells, earlier, graph, graph.nodes.size)
  claim has_spread(cells, bit, graph.blocks)
  claim every v: Int {
    if tracks(earlier, bit, graph.blocks, v) { tracks(cells, bit, graph.blocks, v) }
  }

  prove every from in 0..graph.nodes.size {
    every to in 0..graph.nodes.size {
      graph.leads(graph.ranks[from], graph.ranks[to]) == leads_to(graph.blocks[from].exit, to)
    }
  }
}
