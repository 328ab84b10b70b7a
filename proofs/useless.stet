// Why every needed store has been marked once nothing is pending.

part of useless

spec fn is_read_at(blocks: [Block], block: Int, index: Int, v: Int) -> Bool {
  if not (0 <= block < blocks.size and 0 <= index <= blocks[block].instructions.size) {
    return false
  }

  instruction = blocks[block].instructions.get(index) else return selects(blocks[block].exit, v)
  reads(instruction, v)
}

spec fn has_outputs_and_exit(marks: Marks, blocks: [Block], block: Int) -> Bool {
  0 <= block < blocks.size
    and marks.has(block, blocks[block].instructions.size)
    and every index, instruction in blocks[block].instructions {
      marks.has(block, index) or target_of(instruction) >= 0
    }
}

// What's true between one read and the next.
spec fn Tracer.suits(self, blocks: [Block]) -> Bool {
  meaning.is_well_formed(blocks, @trails.size)
    and identical(@graph.blocks, blocks)
    and @predecessors.suit(@graph)
    and trail.are_deserved(@marks, blocks)
    and every v in 0..@trails.size {
      @trails[v].belongs_to(@graph, v) and @trails[v].is_complete(@marks, @graph, v)
    }
}

spec fn Tracer.has_followed(self, block: Int, index: Int, v: Int) -> Bool {
  opaque
  0 <= v < @trails.size and @trails[v].has_followed(@marks, @graph, block, index, v)
}

spec fn Tracer.has_followed_reads(self, blocks: [Block], block: Int, index: Int) -> Bool {
  every v: Int {
    if is_read_at(blocks, block, index, v) { @has_followed(block, index, v) }
  }
}

spec fn Tracer.grew_from(self, earlier: Tracer) -> Bool {
  @marks.grew_from(earlier.marks) and every b: Int {
    every i: Int {
      every v: Int { @has_followed(b, i, v) or not earlier.has_followed(b, i, v) }
    }
  }
}

// Whether each output and exit is marked, and the reads of all that's marked have been followed.
spec fn Tracer.is_finished(self, blocks: [Block]) -> Bool {
  @suits(blocks) and every b in 0..blocks.size {
    has_outputs_and_exit(@marks, blocks, b) and every i: Int {
      if @marks.has(b, i) { @has_followed_reads(blocks, b, i) }
    }
  }
}

// The path's last read has been followed, and so has each step back from there.
proof fn needs_are_followed(
  tracer: Tracer,
  blocks: [Block],
  block: Int,
  index: Int,
  v: Int,
  steps: Int,
) {
  require tracer.is_finished(blocks), is_needed_within(blocks, block, index, v, steps)
  require index <= blocks[block].instructions.size
  decreases max(steps, 0)
  claim tracer.has_followed(block, index, v)

  if index < blocks[block].instructions.size {
    spec instruction = blocks[block].instructions[index]
    if not writes(instruction, v) and is_needed_within(blocks, block, index + 1, v, steps - 1) {
      needs_are_followed(tracer, blocks, block, index + 1, v, steps - 1)
    } else if target_of(instruction) >= 0 {
      // The read is by a needed store, which was marked when its own variable was followed to it.
      needs_are_followed(tracer, blocks, block, index + 1, target_of(instruction), steps - 1)
    }
  } else if not selects(blocks[block].exit, v) {
    prove every next in 0..blocks.size {
      if is_needed_within(blocks, next, 0, v, steps - 1) { tracer.has_followed(next, 0, v) }
    } by {
      needs_are_followed(tracer, blocks, next, 0, v, steps - 1)
    }
  }
}

proof fn unmarked_is_useless(tracer: Tracer, blocks: [Block], block: Int) {
  require tracer.is_finished(blocks), 0 <= block < blocks.size
  claim every index, instruction in blocks[block].instructions {
    tracer.marks.has(block, index) or is_useless_store(blocks, block, index)
  } by {
    spec v = target_of(instruction)
    prove every steps: Steps {
      if is_needed_within(blocks, block, index + 1, v, steps.count) {
        tracer.marks.has(block, index)
      }
    } by {
      needs_are_followed(tracer, blocks, block, index + 1, v, steps.count)
    }
  }
}
