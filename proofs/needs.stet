// How a variable's being needed at one place follows from the next, and back to its last store.

part of meaning

pub proof fn needed_before_instruction(blocks: [Block], block: Int, index: Int, v: Int) {
  require 0 <= block < blocks.size, 0 <= index < blocks[block].instructions.size

  spec instruction = blocks[block].instructions[index]
  claim is_needed(blocks, block, index, v)
    == ((reads(instruction, v) and not is_useless_store(blocks, block, index))
      or (not writes(instruction, v) and is_needed(blocks, block, index + 1, v)))

  prove every steps: Steps {
    if is_needed_within(blocks, block, index + 1, v, steps.count) and not writes(instruction, v) {
      is_needed(blocks, block, index, v)
    }
  } by {
    path_shows_needed(blocks, block, index, v, steps.count + 1)
  }

  prove every steps: Steps {
    if is_needed_within(blocks, block, index + 1, target_of(instruction), steps.count)
        and reads(instruction, v) {
      is_needed(blocks, block, index, v)
    }
  }
}

pub proof fn needed_before_exit(blocks: [Block], block: Int, v: Int) {
  require 0 <= block < blocks.size

  spec end = blocks[block].instructions.size
  spec exit = blocks[block].exit
  claim is_needed(blocks, block, end, v)
    == (selects(exit, v)
      or any next in 0..blocks.size { leads_to(exit, next) and is_needed(blocks, next, 0, v) })

  path_shows_needed(blocks, block, end, v, 1)
  prove every next in 0..blocks.size {
    if leads_to(exit, next) and is_needed(blocks, next, 0, v) { is_needed(blocks, block, end, v) }
  } by {
    prove every steps: Steps {
      if is_needed_within(blocks, next, 0, v, steps.count) { is_needed(blocks, block, end, v) }
    } by {
      path_shows_needed(blocks, block, end, v, steps.count + 1)
    }
  }
}

proof fn path_shows_needed(blocks: [Block], block: Int, index: Int, v: Int, count: Int) {
  spec steps = Steps { count }
  claim if is_needed_within(blocks, block, index, v, steps.count) {
    is_needed(blocks, block, index, v)
  }
}

// The index of the block's last store to the variable before end, or -1 if there's none.
pub spec fn last_store(block: Block, end: Int, v: Int) -> Int {
  decreases max(end, 0)
  claim result == -1
    or (0 <= result < end <= block.instructions.size and writes(block.instructions[result], v))
  claim if end <= block.instructions.size {
    every i in result + 1..end { not writes(block.instructions[i], v) }
  }

  if not (0 < end <= block.instructions.size) { return -1 }
  if writes(block.instructions[end - 1], v) { end - 1 } else { last_store(block, end - 1, v) }
}

// A needed variable has been needed since its last store, or else in every block that leads here.
pub proof fn needed_since_last_store(blocks: [Block], block: Int, index: Int, v: Int) {
  require 0 <= block < blocks.size, 0 <= index <= blocks[block].instructions.size
  require is_needed(blocks, block, index, v)
  decreases index

  spec store = last_store(blocks[block], index, v)
  claim if store >= 0 {
    not is_useless_store(blocks, block, store)
  } else {
    every from in 0..blocks.size {
      if leads_to(blocks[from].exit, block) {
        is_needed(blocks, from, blocks[from].instructions.size, v)
      }
    }
  }

  if index == 0 {
    prove every from in 0..blocks.size {
      if leads_to(blocks[from].exit, block) {
        is_needed(blocks, from, blocks[from].instructions.size, v)
      }
    } by {
      needed_before_exit(blocks, from, v)
    }
  } else if store != index - 1 {
    needed_before_instruction(blocks, block, index - 1, v)
    needed_since_last_store(blocks, block, index - 1, v)
  }
}

pub proof fn needs_step_back_over(blocks: [Block], block: Int, index: Int) {
  require 0 <= block < blocks.size, 0 <= index < blocks[block].instructions.size

  spec instruction = blocks[block].instructions[index]
  claim every v: Int {
    is_needed(blocks, block, index, v)
      == ((reads(instruction, v) and not is_useless_store(blocks, block, index))
        or (not writes(instruction, v) and is_needed(blocks, block, index + 1, v)))
  } by {
    needed_before_instruction(blocks, block, index, v)
  }
}

pub proof fn needs_step_back_over_exit(blocks: [Block], block: Int) {
  require 0 <= block < blocks.size

  spec exit = blocks[block].exit
  claim every v: Int {
    is_needed(blocks, block, blocks[block].instructions.size, v)
      == (selects(exit, v)
        or any next in 0..blocks.size { leads_to(exit, next) and is_needed(blocks, next, 0, v) })
  } by {
    needed_before_exit(blocks, block, v)
  }
}

pub proof fn needed_is_live(blocks: [Block], block: Int, index: Int) {
  claim every v: Int {
    if is_needed(blocks, block, index, v) { is_live(blocks, block, index, v) }
  } by {
    prove every steps: Steps {
      if is_needed_within(blocks, block, index, v, steps.count) { is_live(blocks, block, index, v) }
    } by {
      needing_path_reads(blocks, block, index, v, steps.count)
    }
  }
}

proof fn needing_path_reads(blocks: [Block], block: Int, index: Int, v: Int, steps: Int) {
  require is_needed_within(blocks, block, index, v, steps)
  decreases max(steps, 0)
  claim is_read_within(blocks, block, index, v, steps)

  if index < blocks[block].instructions.size {
    if not reads(blocks[block].instructions[index], v) {
      needing_path_reads(blocks, block, index + 1, v, steps - 1)
    }
  } else {
    prove every next in 0..blocks.size {
      if is_needed_within(blocks, next, 0, v, steps - 1) {
        is_read_within(blocks, next, 0, v, steps - 1)
      }
    } by {
      needing_path_reads(blocks, next, 0, v, steps - 1)
    }
  }
}

pub proof fn dead_are_useless(blocks: [Block], dead: [Place]) {
  require are_the_dead_stores(dead, blocks)
  claim every place in dead { is_useless_store(blocks, Int(place.block), place.index) } by {
    needed_is_live(blocks, Int(place.block), place.index + 1)
  }
}
