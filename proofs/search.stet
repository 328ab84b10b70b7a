// Why following one variable at a time finds just what's live.

part of search

// Whether each block's list has just the blocks below end that lead to it.
spec fn are_predecessors_below(lists: [List<Group>], blocks: [Block], end: Int) -> Bool {
  end <= blocks.size and lists.size == blocks.size + 1 and every to in 0..blocks.size {
    every from: Int {
      is_in_groups(from, lists[to]) == (0 <= from < end and leads_to(blocks[from].exit, to))
    }
  }
}

spec fn are_predecessors(lists: [List<Group>], blocks: [Block]) -> Bool {
  are_predecessors_below(lists, blocks, blocks.size)
}

// Whether the queue has just the live blocks.
spec fn Column.has_queued_live(self, count: Int) -> Bool {
  @queued <= @queue.size
    and (every k in 0..@queued { @queue[k] < count and is_in(@queue[k], @live) })
    and every b in 0..count {
      if is_in(b, @live) {
        any k in 0..@queued { @queue[k] == b }
      }
    }
}

// What tracks says of a bit of the cells, for a column.
spec fn Column.follows(self, blocks: [Block], v: Int) -> Bool {
  opaque
  every b in 0..blocks.size {
    is_in(b, @written) == overwrites(blocks[b], 0, v)
      and if is_in(b, @live) { is_live(blocks, b, 0, v) } else { not reads_first(blocks[b], 0, v) }
  }
}

// Whether it's the earlier one with more blocks queued, in each of which the variable is live.
spec fn Column.grew_from(self, earlier: Column, blocks: [Block]) -> Bool {
  @has_queued_live(blocks.size)
    and @written == earlier.written
    and @queue.size == earlier.queue.size
    and @queued >= earlier.queued
    and (every k in 0..earlier.queued { @queue[k] == earlier.queue[k] })
    and (every n: Int { is_in(n, @live) or not is_in(n, earlier.live) })
    and every v: Int { @follows(blocks, v) or not earlier.follows(blocks, v) }
}

// Whether a successor has nothing more to give this block.
spec fn Column.is_closed(self, block: Int) -> Bool { is_in(block, @live) or is_in(block, @written) }

spec fn Column.has_reached(self, group: Group) -> Bool {
  every n: Int { @is_closed(n) or not group.has(n) }
}

spec fn Column.has_passed_on(self, to: Int, blocks: [Block]) -> Bool {
  every from in 0..blocks.size { @is_closed(from) or not leads_to(blocks[from].exit, to) }
}

// Whether this bit has crossed every edge that it can.
spec fn has_spread(cells: [Cell], bit: Int, blocks: [Block]) -> Bool {
  opaque
  cells.size == blocks.size + 1 and every from in 0..blocks.size {
    every to in 0..blocks.size {
      if leads_to(blocks[from].exit, to) and is_in(bit, cells[to].live) {
        is_in(bit, cells[from].live) or is_in(bit, cells[from].written)
      }
    }
  }
}

spec fn differ_only_in(bit: Int, cells: [Cell], earlier: [Cell]) -> Bool {
  cells.size == earlier.size and every b in 0..cells.size {
    cells[b].written == earlier[b].written and every other: Int {
      other == bit or is_in(other, cells[b].live) == is_in(other, earlier[b].live)
    }
  }
}
