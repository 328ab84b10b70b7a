// Finishes a band that the worklist is too slow for, by following one variable at a time. That's
// usually more work, but it visits each block once for each variable, whatever the graph's shape.

part proofs/search

import ./bands { band_size }
import ./graph { Graph, Successors, is_in_chain, names, stands_for }
import ./meaning { is_live, leads_to, overwrites, reads_first }
import ./predecessors { Group, is_in_groups }
import ./shader { Block }
import ./word_sets { is_in }
import ./worklist { Cell, is_settled, keeps_track, tracks }

// One variable's bit of every cell, as two sets of blocks. Each block joins the queue as it's
// found to be live.
type Column { live: List<u64>, written: List<u64>, queue: List<u32>, queued: Size }

// All the room that a search needs. One serves any number of a graph's bands.
pub type Search { predecessors: List<List<Group>>, column: Column }

pub fn Search.new(graph: Graph) -> Search {
  claim result.suits(graph.blocks)
  claim terminates

  count = graph.nodes.size
  column = Column {
    live: word_sets.empty(count),
    written: word_sets.empty(count),
    queue: List.filled(count, u32(0)),
    queued: 0,
  }

  Search { predecessors: predecessors_of(graph), column }
}

pub spec fn Search.suits(self, blocks: [Block]) -> Bool { are_predecessors(@predecessors, blocks) }

internal fn Search.finish(edit self, graph: Graph, edit cells: [Cell]) {
  proved require @suits(graph.blocks), cells.size == graph.nodes.size + 1
  claim keeps_track(cells, old cells, graph.blocks)
  claim every block in 0..graph.nodes.size { is_settled(graph.blocks, cells, block) }
  claim @suits(graph.blocks)
  claim terminates
  claim never allocates

  for bit in 0..band_size { @column.settle(bit, edit cells, @predecessors, graph.blocks) }
}

// The blocks are taken in order, so a list has at most one group for each word.
fn predecessors_of(graph: Graph) -> List<List<Group>> {
  claim are_predecessors(result, graph.blocks)

  var predecessors = List.filled(graph.nodes.size + 1, List<Group>())
  var exits = List.filled(graph.nodes.size, Successors { first: 0, second: 0 })
  for _rank, node in graph.nodes {
    invariant every b in 0..exits.size {
      if graph.ranks[b] < _rank { exits[b] == graph.nodes[graph.ranks[b]].successors }
    }

    exits[node.block] = node.successors
  }

  for block, successors in exits {
    invariant are_predecessors_below(predecessors, graph.blocks, block)

    add_edges(edit predecessors, block, successors, graph)
  }

  predecessors
}

fn add_edges(edit predecessors: [List<Group>], block: Size, successors: Successors, graph: Graph) {
  claim every to in 0..predecessors.size {
    every from: Int {
      is_in_groups(from, predecessors[to])
        == (is_in_groups(from, (old predecessors)[to])
          or (from == block and names(successors, graph.links, to)))
    }
  }

  add_block(edit predecessors[successors.first], block)
  add_block(edit predecessors[successors.second], block)
  for next in graph.numbers_in(successors.cases) {
    invariant every to in 0..predecessors.size {
      every from: Int {
        (is_in_groups(from, predecessors[to])
            or (from == block and is_in_chain(graph.links, _rest.rest, to)))
          == (is_in_groups(from, (old predecessors)[to])
            or (from == block and names(successors, graph.links, to)))
      }
    }

    add_block(edit predecessors[next], block)
  }
}

inline fn add_block(edit groups: List<Group>, block: Size) {
  claim every n: Int {
    is_in_groups(n, groups) == (is_in_groups(n, old groups) or n == block)
  }

  if groups.last()?.word != block / 64 { groups.push(Group { word: block / 64, blocks: 0 }) }
  groups[groups.size - 1].blocks |= u64(1) << (block % 64)
}

simd fn Column.settle(
  edit self,
  bit: Size,
  edit cells: [Cell],
  predecessors: [List<Group>],
  blocks: ProofOnly<List<Block>>,
) {
  proved require bit < band_size,
    cells.size == blocks.size + 1,
    are_predecessors(predecessors, blocks)
  claim differ_only_in(bit, cells, old cells) and has_spread(cells, bit, blocks)
  claim every v: Int {
    if tracks(old cells, bit, blocks, v) { tracks(cells, bit, blocks, v) }
  }

  claim never allocates

  @load(bit, cells[..cells.size - 1])
  @spread(predecessors, blocks)
  store(@queue[..@queued], bit, edit cells)
}

inline fn Column.load(edit self, bit: Size, cells: [Cell]) {
  claim @has_queued_live(cells.size)
  claim every b, cell in cells {
    is_in(b, @live) == is_in(bit, cell.live) and is_in(b, @written) == is_in(bit, cell.written)
  }

  @live.fill(0)
  @written.fill(0)
  @queued = 0
  for block, cell in cells {
    invariant every b in 0..cells.size {
      is_in(b, @live) == (b < block and is_in(bit, cells[b].live))
        and is_in(b, @written) == (b < block and is_in(bit, cells[b].written))
    }

    if word_sets.has(cell.written, bit) { word_sets.add(edit @written, block) }
    if word_sets.has(cell.live, bit) { @make_live(block) }
  }
}

inline fn Column.spread(edit self, predecessors: [List<Group>], blocks: ProofOnly<List<Block>>) {
  proved require @has_queued_live(blocks.size), are_predecessors(predecessors, blocks)
  claim @grew_from(old self, blocks)
  claim every k in 0..@queued { @has_passed_on(@queue[k], blocks) }

  var done = 0
  while done < @queued {
    // Nothing is queued without a path to a read, and a block that's done has no more to give.
    invariant 0 <= done <= @queued and @grew_from(old self, blocks)
    invariant every k in 0..done { @has_passed_on(@queue[k], blocks) }
    decreases @queue.size - done

    block = @queue[done]
    spec before = self
    for _at, group in predecessors[block] {
      invariant @grew_from(before, blocks)
      invariant every k in 0.._at { @has_reached(predecessors[block][k]) }

      @reach(group, proof_only(block), blocks)
    }

    prove @has_passed_on(block, blocks)
    done += 1
  }
}

// Makes the variable live in each of the group's blocks that doesn't write it.
inline fn Column.reach(
  edit self,
  group: Group,
  successor: ProofOnly<u32>,
  blocks: ProofOnly<List<Block>>,
) {
  proved require @has_queued_live(blocks.size), successor < blocks.size, is_in(successor, @live)
  proved require every from: Int {
    if group.has(from) {
      0 <= from < blocks.size and leads_to(blocks[from].exit, successor)
    }
  }

  claim @grew_from(old self, blocks) and @has_reached(group)

  var fresh = group.blocks & ~(@live[group.word] | @written[group.word])
  while fresh != 0 {
    invariant @grew_from(old self, blocks)
    invariant every n: Int {
      if n >= 0 and n / 64 == group.word {
        has_bit(fresh, n % 64) == (group.has(n) and not @is_closed(n))
      }
    }

    decreases fresh

    block = 64 * group.word + fresh.trailing_zeros()
    prove group.has(block) and not @is_closed(block)
    prove every v: Int {
      if @follows(blocks, v) { is_live(blocks, block, 0, v) }
    } by {
      meaning.live_across_block(blocks, block, 0, v)
    }

    @make_live(block)
    fresh &= fresh - 1
  }
}

inline fn Column.make_live(edit self, block: Size) {
  word_sets.add(edit @live, block)
  @queue[@queued] = u32(block)
  @queued += 1
}

inline fn store(live_blocks: [u32], bit: Size, edit cells: [Cell]) {
  claim differ_only_in(bit, cells, old cells)
  claim every b in 0..cells.size {
    is_in(bit, cells[b].live)
      == (is_in(bit, (old cells)[b].live) or any k in 0..live_blocks.size { live_blocks[k] == b })
  }

  for block in live_blocks { word_sets.add(edit cells[block].live, bit) }
}
