// How what scratch has at one place follows from what it had at the one before.

part of held

proof fn more_steps_find_more(
  blocks: [Block],
  homes: [Home?],
  block: Int,
  index: Int,
  n: Int,
  fewer: Int,
  more: Int,
) {
  require fewer <= more
  decreases (max(fewer + 1, 0), max(index, 0))
  claim every v: Variable {
    if is_held_within(blocks, homes, block, index, n, v, fewer) {
      is_held_within(blocks, homes, block, index, n, v, more)
    }
  }

  if fewer >= 0 and index > 0 {
    more_steps_find_more(blocks, homes, block, index - 1, n, fewer, more)
  }

  if fewer >= 0 and index == 0 {
    prove every source in 0..blocks.size {
      every v: Variable {
        if is_held_within(blocks, homes, source, end_of(blocks[source]), n, v, fewer - 1) {
          is_held_within(blocks, homes, source, end_of(blocks[source]), n, v, more - 1)
        }
      }
    } by {
      more_steps_find_more(blocks, homes, source, end_of(blocks[source]), n, fewer - 1, more - 1)
    }
  }
}

pub proof fn steps_show_held(
  blocks: [Block],
  homes: [Home?],
  block: Int,
  index: Int,
  n: Int,
  v: Variable,
  count: Int,
) {
  spec steps = Steps { count }
  claim if is_held_within(blocks, homes, block, index, n, v, steps.count) {
    is_held(blocks, homes, block, index, n, v)
  }
}

// Whether register n has v's value once the operands here have been loaded.
pub spec fn is_ready(
  blocks: [Block],
  homes: [Home?],
  block: Int,
  index: Int,
  n: Int,
  v: Variable,
) -> Bool {
  if not (0 <= block < blocks.size) { return false }
  if wanted_at(blocks[block], index, homes).get(n) is some(wanted)
      and not is_held(blocks, homes, block, index, n, wanted) {
    wanted == v
  } else {
    is_held(blocks, homes, block, index, n, v)
  }
}

// The same as has_after, but an exit changes nothing.
pub spec fn has_past(
  block: Block,
  index: Int,
  homes: [Home?],
  n: Int,
  v: Variable,
  had_it: Bool,
) -> Bool {
  instruction = block.instructions.get(index) else return had_it
  has_after(instruction, homes, n, v, had_it)
}

pub proof fn held_past(
  blocks: [Block],
  homes: [Home?],
  block: Int,
  index: Int,
  n: Int,
  v: Variable,
) {
  require 0 <= block < blocks.size, 0 <= index

  spec own = blocks[block]
  spec expected = has_past(own, index, homes, n, v, is_ready(blocks, homes, block, index, n, v))
  claim is_held(blocks, homes, block, index + 1, n, v) == expected

  spec wanted = wanted_at(own, index, homes).get(n) else v

  prove every one: Steps {
    every other: Steps {
      if is_held_within(blocks, homes, block, index, n, v, one.count)
          and is_held_within(blocks, homes, block, index, n, wanted, other.count)
          and expected {
        is_held(blocks, homes, block, index + 1, n, v)
      }
    }
  } by {
    spec most = max(one.count, other.count)
    more_steps_find_more(blocks, homes, block, index, n, one.count, most)
    more_steps_find_more(blocks, homes, block, index, n, other.count, most)
  }
}

pub proof fn held_at_start(blocks: [Block], homes: [Home?], block: Int, n: Int, v: Variable) {
  require 0 <= block < blocks.size
  claim is_held(blocks, homes, block, 0, n, v) == any source in 0..blocks.size {
    is_only_way_in(blocks, source, block)
      and is_held(blocks, homes, source, end_of(blocks[source]), n, v)
  }

  prove every source in 0..blocks.size {
    every steps: Steps {
      if is_only_way_in(blocks, source, block)
          and is_held_within(blocks, homes, source, end_of(blocks[source]), n, v, steps.count) {
        is_held(blocks, homes, block, 0, n, v)
      }
    }
  } by {
    steps_show_held(blocks, homes, block, 0, n, v, steps.count + 1)
  }
}
