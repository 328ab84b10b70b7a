// Why a variable that's never named has no cost, and clashes with nothing.

part of fit_meaning

pub proof fn named_has_a_cost(blocks: [Block], weights: [Int]?, end: Int, v: Int) {
  require are_valid_weights(weights, blocks.size), 0 <= end <= blocks.size
  decreases end
  claim cost_before(blocks, weights, end, v) >= 0
  claim (cost_before(blocks, weights, end, v) > 0) == any n in 0..end { is_named_in(blocks[n], v) }

  if end > 0 { named_has_a_cost(blocks, weights, end - 1, v) }
}

proof fn read_is_named(blocks: [Block], block: Int, index: Int, v: Int, steps: Int) {
  require meaning.is_read_within(blocks, block, index, v, steps)
  decreases max(steps, 0)
  claim is_named(blocks, v)

  if index < blocks[block].instructions.size {
    if not reads(blocks[block].instructions[index], v) {
      read_is_named(blocks, block, index + 1, v, steps - 1)
    }
  } else {
    prove every next in 0..blocks.size {
      if meaning.is_read_within(blocks, next, 0, v, steps - 1) { is_named(blocks, v) }
    } by {
      read_is_named(blocks, next, 0, v, steps - 1)
    }
  }
}

pub proof fn live_is_named(blocks: [Block], block: Int, index: Int, v: Int) {
  claim if is_live(blocks, block, index, v) { is_named(blocks, v) }

  prove every steps: meaning.Steps {
    if meaning.is_read_within(blocks, block, index, v, steps.count) { is_named(blocks, v) }
  } by {
    read_is_named(blocks, block, index, v, steps.count)
  }
}

pub proof fn clashing_are_named(blocks: [Block], a: Int, b: Int) {
  claim if clash(blocks, a, b) { is_named(blocks, a) and is_named(blocks, b) }

  // Each of a clashing pair is written, or else is live. It may be live at the entry.
  live_is_named(blocks, 0, 0, a)

  // The same goes for b.
  live_is_named(blocks, 0, 0, b)

  // Or it may be live after a store to the other.
  prove every number, block in blocks {
    every index in 0..block.instructions.size {
      (is_named(blocks, a) or not is_live(blocks, number, index + 1, a))
        and (is_named(blocks, b) or not is_live(blocks, number, index + 1, b))
    }
  } by {
    live_is_named(blocks, number, index + 1, a)
  }
}
