// Why dropping the useless stores leaves none. A store is needed by way of needed stores alone, and
// those are all kept.

part of meaning

// Where the instruction that's kept at this index came from.
spec fn origin_of(
  index: Int,
  original: [Instruction],
  end: Int,
  block: Int,
  places: [Place],
) -> Int {
  decreases max(end, 0)
  claim if 0 <= index < kept(original, end, block, places).size {
    0 <= result < end
      and not is_listed(places, block, result)
      and kept(original, result, block, places).size == index
  }

  if end <= 0 or kept(original, end - 1, block, places).size == index { return end - 1 }
  origin_of(index, original, end - 1, block, places)
}

proof fn unlisted_is_kept(
  index: Int,
  original: [Instruction],
  end: Int,
  block: Int,
  places: [Place],
) {
  require 0 <= index < end <= original.size, not is_listed(places, block, index)
  decreases end

  spec at = kept(original, index, block, places).size
  spec all = kept(original, end, block, places)
  claim at < all.size and identical(all[at], original[index])

  if index < end - 1 { unlisted_is_kept(index, original, end - 1, block, places) }
}

proof fn need_survives(
  stripped: [Block],
  blocks: [Block],
  useless: [Place],
  block: Int,
  index: Int,
  v: Int,
  steps: Int,
) {
  require are_the_useless_stores(useless, blocks), are_without(stripped, blocks, useless)
  require is_needed_within(blocks, block, index, v, steps), index <= blocks[block].instructions.size
  decreases max(steps, 0)

  spec original = blocks[block].instructions
  spec at = kept(original, index, block, useless).size
  claim is_needed(stripped, block, at, v)

  if index == original.size {
    needed_before_exit(stripped, block, v)
    prove every next in 0..blocks.size {
      if is_needed_within(blocks, next, 0, v, steps - 1) { is_needed(stripped, next, 0, v) }
    } by {
      need_survives(stripped, blocks, useless, next, 0, v, steps - 1)
    }
  } else {
    if not is_listed(useless, block, index) { needed_before_instruction(stripped, block, at, v) }

    spec target = target_of(original[index])
    if not writes(original[index], v) and is_needed_within(blocks, block, index + 1, v, steps - 1) {
      need_survives(stripped, blocks, useless, block, index + 1, v, steps - 1)
    } else if target >= 0 {
      need_survives(stripped, blocks, useless, block, index + 1, target, steps - 1)
    }
  }
}

pub proof fn stripping_leaves_none(
  stripped: [Block],
  blocks: [Block],
  useless: [Place],
  block: Int,
) {
  require are_the_useless_stores(useless, blocks), are_without(stripped, blocks, useless)
  require 0 <= block < blocks.size
  claim every at in 0..stripped[block].instructions.size {
    not is_useless_store(stripped, block, at) and not is_dead_store(stripped, block, at)
  } by {
    spec original = blocks[block].instructions
    spec index = origin_of(at, original, original.size, block, useless)
    spec v = target_of(original[index])
    unlisted_is_kept(index, original, original.size, block, useless)
    needed_is_live(stripped, block, at + 1)
    prove every steps: Steps {
      if is_needed_within(blocks, block, index + 1, v, steps.count) {
        is_needed(stripped, block, at + 1, v)
      }
    } by {
      need_survives(stripped, blocks, useless, block, index + 1, v, steps.count)
    }
  }
}
