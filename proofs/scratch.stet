// Why a Scratch that's right at one place is right at the next.

part of scratch

// Whether it has only what scratch really has at this place.
pub spec fn Scratch.is_sound(
  self,
  blocks: [Block],
  homes: [Home?],
  block: Int,
  index: Int,
) -> Bool {
  opaque
  every n in 0..scratch_count {
    every v: Variable {
      if @has(n, v) { held.is_held(blocks, homes, block, index, n, v) }
    }
  }
}

// Whether it has all that comes from within so many blocks before this one.
pub spec fn Scratch.covers(
  self,
  blocks: [Block],
  homes: [Home?],
  block: Int,
  index: Int,
  steps: Int,
) -> Bool {
  opaque
  every n in 0..scratch_count {
    every v: Variable {
      if held.is_held_within(blocks, homes, block, index, n, v, steps) { @has(n, v) }
    }
  }
}

// Whether it has lost nothing on the way here from the block's start.
pub spec fn Scratch.comes_from(
  self,
  start: Scratch,
  blocks: [Block],
  homes: [Home?],
  block: Int,
  index: Int,
) -> Bool {
  opaque
  every steps: Steps {
    if start.covers(blocks, homes, block, 0, steps.count) {
      @covers(blocks, homes, block, index, steps.count)
    }
  }
}

pub spec fn Scratch.is_exact(
  self,
  blocks: [Block],
  homes: [Home?],
  block: Int,
  index: Int,
) -> Bool {
  opaque
  every n in 0..scratch_count {
    every v: Variable {
      @has(n, v) == held.is_held(blocks, homes, block, index, n, v)
    }
  }
}

pub spec fn Scratch.follows(
  self,
  before: Scratch,
  block: Block,
  index: Int,
  homes: [Home?],
) -> Bool {
  every n in 0..scratch_count {
    every v: Variable {
      @has(n, v) == held.has_past(
        block,
        index,
        homes,
        n,
        v,
        before.has_once_loaded(held.wanted_at(block, index, homes), n, v),
      )
    }
  }
}

pub proof fn step_is_right(
  after: Scratch,
  before: Scratch,
  blocks: [Block],
  homes: [Home?],
  block: Int,
  index: Int,
) {
  require 0 <= block < blocks.size, 0 <= index, after.follows(before, blocks[block], index, homes)
  claim if before.is_sound(blocks, homes, block, index) {
    after.is_sound(blocks, homes, block, index + 1)
  }

  claim if before.is_exact(blocks, homes, block, index) {
    after.is_exact(blocks, homes, block, index + 1)
  }

  prove every n in 0..scratch_count {
    every v: Variable {
      held.is_held(blocks, homes, block, index + 1, n, v) == held.has_past(
        blocks[block],
        index,
        homes,
        n,
        v,
        held.is_ready(blocks, homes, block, index, n, v),
      )
    }
  } by {
    held.held_past(blocks, homes, block, index, n, v)
  }
}

proof fn step_loses_nothing(
  after: Scratch,
  before: Scratch,
  start: Scratch,
  blocks: [Block],
  homes: [Home?],
  block: Int,
  index: Int,
) {
  require 0 <= block < blocks.size, 0 <= index, after.follows(before, blocks[block], index, homes)
  require before.comes_from(start, blocks, homes, block, index)
  claim after.comes_from(start, blocks, homes, block, index + 1)
}

pub spec fn Scratch.spare_among(self, wanted: [Variable]) -> [Bool] {
  range_list(0, wanted.size).map(n => 0 <= n < scratch_count and @has(n, wanted[n]))
}

pub proof fn exact_finds_the_spare(
  values: Scratch,
  blocks: [Block],
  homes: [Home?],
  block: Int,
  index: Int,
) {
  require 0 <= block < blocks.size, values.is_exact(blocks, homes, block, index)
  claim values.spare_among(held.wanted_at(blocks[block], index, homes))
    == moves.spare_at(blocks, homes, block, index)
}
