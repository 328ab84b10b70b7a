// Finishes a band that the worklist is too slow for, by following one variable at a time. That's
// usually more work, but it visits each block once for each variable, whatever the graph's shape.

part proofs/search

import ./bands { band_size }
import ./frontier { Frontier }
import ./graph { Graph }
import ./meaning { is_live, leads_to }
import ./predecessors { Predecessors }
import ./shader { Block }
import ./word_sets { is_in }
import ./worklist { Cell, is_settled, keeps_track, tracks }

// All the room that a search needs. One serves any number of a graph's bands.
pub type Search { predecessors: Predecessors, column: Column }

// One variable's bit of every cell, as sets of ranks. The stops are the blocks that write it before
// any read, and it's live in each other block that's been reached.
type Column { frontier: Frontier, stops: List<u64> }

pub fn Search.new(graph: Graph) -> Search {
  claim result.suits(graph)
  claim terminates

  count = graph.nodes.size
  column = Column { frontier: Frontier(count), stops: word_sets.empty(count) }
  Search { predecessors: Predecessors(graph), column }
}

pub spec fn Search.suits(self, graph: Graph) -> Bool { @predecessors.suit(graph) }

internal fn Search.finish(edit self, graph: Graph, edit cells: [Cell]) {
  proved require @suits(graph), cells.size == graph.nodes.size + 1
  claim keeps_track(cells, old cells, graph.blocks)
  claim every block in 0..graph.nodes.size { is_settled(graph.blocks, cells, block) }
  claim @suits(graph)
  claim terminates
  claim never allocates

  for bit in 0..band_size { @column.settle(bit, edit cells, graph, @predecessors) }
}

simd fn Column.settle(
  edit self,
  bit: Size,
  edit cells: [Cell],
  graph: Graph,
  predecessors: Predecessors,
) {
  proved require bit < band_size, cells.size == graph.nodes.size + 1, predecessors.suit(graph)
  claim differ_only_in(bit, cells, old cells) and has_spread(cells, bit, graph.blocks)
  claim every v: Int {
    if tracks(old cells, bit, graph.blocks, v) { tracks(cells, bit, graph.blocks, v) }
  }

  claim never allocates

  @load(bit, cells, graph)
  spec loaded = self
  proof live_or_stops_are_closed(loaded, cells, bit, graph)
  while @frontier.advance(@stops, graph, predecessors) is not none {
    // Only a stop is reached where the variable isn't live.
    invariant @frontier.is_within(live_or_stops(cells, bit, graph))
    decreases @frontier.untaken()
  }

  @store(bit, edit cells, graph)
  proof stored_has_spread(self, loaded, cells, old cells, bit, graph)
}

inline fn Column.load(edit self, bit: Size, cells: [Cell], graph: Graph) {
  claim @is_loaded(bit, cells, graph, graph.nodes.size)

  @frontier.clear()
  @stops.fill(0)
  for rank, node in graph.nodes {
    if word_sets.has(cells[node.block].live, bit) {
      @frontier.add_rank(rank)
    } else if word_sets.has(cells[node.block].written, bit) {
      word_sets.add(edit @stops, rank)
    }
  }
}

inline fn Column.store(self, bit: Size, edit cells: [Cell], graph: Graph) {
  proved require cells.size == graph.nodes.size + 1
  claim differ_only_in(bit, cells, old cells)
    and @is_stored(bit, cells, old cells, graph, graph.nodes.size)

  for rank, node in graph.nodes {
    if @frontier.has(rank) and not word_sets.has(@stops, rank) {
      word_sets.add(edit cells[node.block].live, bit)
    }
  }
}
