// How liveness at one place follows from liveness at the next, and across a whole block.

part of meaning

pub proof fn live_before_instruction(blocks: [Block], block: Int, index: Int, v: Int) {
  require 0 <= block < blocks.size, 0 <= index < blocks[block].instructions.size

  spec instruction = blocks[block].instructions[index]
  claim is_live(blocks, block, index, v)
    == (reads(instruction, v)
      or (not writes(instruction, v) and is_live(blocks, block, index + 1, v)))

  prove every steps: Steps {
    if is_read_within(blocks, block, index + 1, v, steps.count) and not writes(instruction, v) {
      is_live(blocks, block, index, v)
    }
  } by {
    path_shows_live(blocks, block, index, v, steps.count + 1)
  }
}

pub proof fn live_before_exit(blocks: [Block], block: Int, v: Int) {
  require 0 <= block < blocks.size

  spec end = blocks[block].instructions.size
  spec exit = blocks[block].exit
  claim is_live(blocks, block, end, v) == (selects(exit, v) or is_live_out(blocks, block, v))

  if selects(exit, v) { path_shows_live(blocks, block, end, v, 1) }
  prove every next in 0..blocks.size {
    if leads_to(exit, next) and is_live(blocks, next, 0, v) { is_live(blocks, block, end, v) }
  } by {
    prove every steps: Steps {
      if is_read_within(blocks, next, 0, v, steps.count) { is_live(blocks, block, end, v) }
    } by {
      path_shows_live(blocks, block, end, v, steps.count + 1)
    }
  }
}

proof fn path_shows_live(blocks: [Block], block: Int, index: Int, v: Int, count: Int) {
  spec steps = Steps { count }
  claim if is_read_within(blocks, block, index, v, steps.count) { is_live(blocks, block, index, v) }
}

// Whether the block, from this index on, reads the variable before it writes it.
pub spec fn reads_first(block: Block, index: Int, v: Int) -> Bool {
  decreases max(block.instructions.size - index, 0)

  if not (0 <= index < block.instructions.size) { return selects(block.exit, v) }
  instruction = block.instructions[index]
  reads(instruction, v) or (not writes(instruction, v) and reads_first(block, index + 1, v))
}

// Whether the block writes the variable, at this index or later.
pub spec fn overwrites(block: Block, index: Int, v: Int) -> Bool {
  decreases max(block.instructions.size - index, 0)

  0 <= index < block.instructions.size
    and (writes(block.instructions[index], v) or overwrites(block, index + 1, v))
}

pub proof fn live_across_block(blocks: [Block], block: Int, index: Int, v: Int) {
  require 0 <= block < blocks.size, 0 <= index <= blocks[block].instructions.size
  decreases blocks[block].instructions.size - index
  claim is_live(blocks, block, index, v)
    == (reads_first(blocks[block], index, v)
      or (not overwrites(blocks[block], index, v) and is_live_out(blocks, block, v)))

  if index == blocks[block].instructions.size {
    live_before_exit(blocks, block, v)
  } else {
    live_before_instruction(blocks, block, index, v)
    live_across_block(blocks, block, index + 1, v)
  }
}

// Whether the marks are on each block that reads the variable first, and have spread from there to
// each block that leads to a marked one and doesn't write it.
pub spec fn have_spread(blocks: [Block], marks: [Bool], v: Int) -> Bool {
  marks.size == blocks.size and every block in 0..blocks.size {
    marks[block] or not is_owed_mark(blocks, marks, block, 0, v)
  }
}

pub spec fn is_owed_mark(blocks: [Block], marks: [Bool], block: Int, index: Int, v: Int) -> Bool {
  0 <= block < blocks.size
    and (reads_first(blocks[block], index, v)
      or (not overwrites(blocks[block], index, v)
        and any next in 0..marks.size { leads_to(blocks[block].exit, next) and marks[next] }))
}

// Marks that have spread as far as they can are on every block where the variable is live.
pub proof fn marks_cover_live(blocks: [Block], marks: [Bool], block: Int, v: Int) {
  require have_spread(blocks, marks, v), 0 <= block < blocks.size, is_live(blocks, block, 0, v)
  claim marks[block]

  prove every steps: Steps {
    if is_read_within(blocks, block, 0, v, steps.count) { marks[block] }
  } by {
    marks_cover_path(blocks, marks, block, 0, v, steps.count)
  }
}

proof fn marks_cover_path(
  blocks: [Block],
  marks: [Bool],
  block: Int,
  index: Int,
  v: Int,
  steps: Int,
) {
  require have_spread(blocks, marks, v), is_read_within(blocks, block, index, v, steps)
  decreases max(steps, 0)
  claim is_owed_mark(blocks, marks, block, index, v)

  if index < blocks[block].instructions.size {
    if not reads(blocks[block].instructions[index], v) {
      marks_cover_path(blocks, marks, block, index + 1, v, steps - 1)
    }
  } else {
    prove every next in 0..blocks.size {
      if is_read_within(blocks, next, 0, v, steps - 1) { marks[next] }
    } by {
      marks_cover_path(blocks, marks, next, 0, v, steps - 1)
    }
  }
}

// A variable can only be live at a block's start if some block reads it before writing it.
pub proof fn unread_is_not_live(blocks: [Block], block: Int, v: Int) {
  require 0 <= block < blocks.size, every other in blocks { not reads_first(other, 0, v) }
  claim not is_live(blocks, block, 0, v)

  if is_live(blocks, block, 0, v) { marks_cover_live(blocks, blocks.map(_ => false), block, v) }
}

pub proof fn undeclared_is_unread(block: Block, index: Int, v: Int, count: Int) {
  require selects_only(block.exit, count),
    every instruction in block.instructions { uses_only(instruction, count) }
  require not (0 <= v < count)
  decreases max(block.instructions.size - index, 0)
  claim not reads_first(block, index, v) and not overwrites(block, index, v)

  if 0 <= index < block.instructions.size { undeclared_is_unread(block, index + 1, v, count) }
}

// The blocks that the exit names, in the order that each_successor visits them.
pub spec fn successors(exit: Exit) -> [BlockId] {
  claim every next: Int {
    leads_to(exit, next) == any id in result { Int(id) == next }
  }

  match exit {
    :jump(a) => [a]
    :branch(_, a, b) => [a, b]
    :switch(_, cases, a) => cases + [a]
    :finish | :discard => []
  }
}

// Whether the variable is live at the start of one of the first count blocks that the exit names.
pub spec fn is_live_after_first(blocks: [Block], exit: Exit, count: Int, v: Int) -> Bool {
  any k in 0..min(count, successors(exit).size) { is_live(blocks, Int(successors(exit)[k]), 0, v) }
}

pub proof fn live_after_all(blocks: [Block], block: Int, count: Int) {
  require 0 <= block < blocks.size,
    leads_only_below(blocks[block].exit, blocks.size),
    count == successors(blocks[block].exit).size
  claim every v: Int {
    is_live_after_first(blocks, blocks[block].exit, count, v) == is_live_out(blocks, block, v)
  }
}

// The words hold just the variables that are live at this place.
pub spec fn holds_live(words: [u64], blocks: [Block], block: Int, index: Int) -> Bool {
  every v: Int { is_in(v, words) == is_live(blocks, block, index, v) }
}

pub proof fn step_back_over(blocks: [Block], block: Int, index: Int) {
  require 0 <= block < blocks.size, 0 <= index < blocks[block].instructions.size

  spec instruction = blocks[block].instructions[index]
  claim every v: Int {
    is_live(blocks, block, index, v)
      == (reads(instruction, v)
        or (not writes(instruction, v) and is_live(blocks, block, index + 1, v)))
  } by {
    live_before_instruction(blocks, block, index, v)
  }
}

pub proof fn step_back_over_exit(blocks: [Block], block: Int) {
  require 0 <= block < blocks.size
  claim every v: Int {
    is_live(blocks, block, blocks[block].instructions.size, v)
      == (selects(blocks[block].exit, v) or is_live_out(blocks, block, v))
  } by {
    live_before_exit(blocks, block, v)
  }
}

pub proof fn nothing_reads_negative(block: Block, index: Int, v: Int) {
  require v < 0
  decreases max(block.instructions.size - index, 0)
  claim not reads_first(block, index, v)

  if 0 <= index < block.instructions.size { nothing_reads_negative(block, index + 1, v) }
}

pub proof fn store_would_overwrite(blocks: [Block], block: Int, index: Int) {
  require 0 <= block < blocks.size, 0 <= index < blocks[block].instructions.size

  spec a = target_of(blocks[block].instructions[index])
  claim every b: Int {
    if a >= 0 and is_live(blocks, block, index + 1, b) { would_overwrite(blocks, a, b) }
  }
}
