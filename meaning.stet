// What the package's claims mean by their words. None of this is compiled, and it calls none of the
// package's code. Variables and blocks are given by their numbers.

part proofs/paths, proofs/needs, proofs/stripping

import ./shader { Block, BlockId, Exit, Instruction, Place }
import ./word_sets { is_in }

pub spec fn reads(instruction: Instruction, v: Int) -> Bool {
  match instruction {
    :constant(_, _) | :input(_, _) => false
    :move(_, a) | :unary(_, _, a) | :sample(_, _, a) | :output(_, a) => Int(a) == v
    :binary(_, _, a, b) => Int(a) == v or Int(b) == v
    :mix(_, a, b, c) => Int(a) == v or Int(b) == v or Int(c) == v
  }
}

// An output writes no variable, which is given as -1.
pub spec fn target_of(instruction: Instruction) -> Int {
  match instruction {
    :constant(a, _) | :input(a, _) | :move(a, _) | :unary(a, _, _) => Int(a)
    :binary(a, _, _, _) | :mix(a, _, _, _) | :sample(a, _, _) => Int(a)
    :output(_, _) => -1
  }
}

pub spec fn writes(instruction: Instruction, v: Int) -> Bool {
  v >= 0 and target_of(instruction) == v
}

pub spec fn selects(exit: Exit, v: Int) -> Bool {
  exit is :branch(a, _, _) | :switch(a, _, _) and Int(a) == v
}

pub spec fn leads_to(exit: Exit, next: Int) -> Bool {
  match exit {
    :jump(a) => Int(a) == next
    :branch(_, a, b) => Int(a) == next or Int(b) == next
    :switch(_, cases, a) => Int(a) == next or any case in cases { Int(case) == next }
    :finish | :discard => false
  }
}

// Whether some path from just before this instruction, or this exit, reads the variable within so
// many steps, and doesn't overwrite it first.
pub spec fn is_read_within(blocks: [Block], block: Int, index: Int, v: Int, steps: Int) -> Bool {
  decreases max(steps, 0)

  if steps <= 0 or not (0 <= block < blocks.size) or index < 0 { return false }
  if index < blocks[block].instructions.size {
    instruction = blocks[block].instructions[index]
    reads(instruction, v)
      or (not writes(instruction, v) and is_read_within(blocks, block, index + 1, v, steps - 1))
  } else {
    exit = blocks[block].exit
    selects(exit, v) or any next in 0..blocks.size {
      leads_to(exit, next) and is_read_within(blocks, next, 0, v, steps - 1)
    }
  }
}

// A path may be of any length, and this count has no limit.
pub spec data Steps { count: Int }

// A variable is live at a place if some path from there reads it before overwriting it.
pub spec fn is_live(blocks: [Block], block: Int, index: Int, v: Int) -> Bool {
  opaque
  any steps: Steps { is_read_within(blocks, block, index, v, steps.count) }
}

// Whether it's live once the block's exit has been taken.
pub spec fn is_live_out(blocks: [Block], block: Int, v: Int) -> Bool {
  opaque
  0 <= block < blocks.size and any next in 0..blocks.size {
    leads_to(blocks[block].exit, next) and is_live(blocks, next, 0, v)
  }
}

// Whether each variable that the instruction names is below this count.
pub spec fn uses_only(instruction: Instruction, count: Int) -> Bool {
  match instruction {
    :constant(a, _) | :input(a, _) | :output(_, a) => Int(a) < count
    :move(a, b) | :unary(a, _, b) | :sample(a, _, b) => Int(a) < count and Int(b) < count
    :binary(a, _, b, c) => Int(a) < count and Int(b) < count and Int(c) < count
    :mix(a, b, c, d) => Int(a) < count and Int(b) < count and Int(c) < count and Int(d) < count
  }
}

pub spec fn selects_only(exit: Exit, count: Int) -> Bool {
  if exit is :branch(a, _, _) | :switch(a, _, _) { Int(a) < count } else { true }
}

pub spec fn leads_only_below(exit: Exit, count: Int) -> Bool {
  match exit {
    :jump(a) => Int(a) < count
    :branch(_, a, b) => Int(a) < count and Int(b) < count
    :switch(_, cases, a) => Int(a) < count and every case in cases { Int(case) < count }
    :finish | :discard => true
  }
}

// Whether these instructions and this exit name only variables and blocks that were declared.
pub spec fn names_only(
  instructions: [Instruction],
  exit: Exit,
  variable_count: Int,
  block_count: Int,
) -> Bool {
  (every instruction in instructions { uses_only(instruction, variable_count) })
    and selects_only(exit, variable_count)
    and leads_only_below(exit, block_count)
}

pub spec fn is_well_formed(blocks: [Block], variable_count: Int) -> Bool {
  blocks.size > 0 and every block in blocks {
    names_only(block.instructions, block.exit, variable_count, blocks.size)
  }
}

pub spec fn is_instruction(blocks: [Block], place: Place) -> Bool {
  Int(place.block) < blocks.size and place.index < blocks[Int(place.block)].instructions.size
}

pub spec fn comes_before(a: Place, b: Place) -> Bool {
  Int(a.block) < Int(b.block) or (a.block == b.block and a.index < b.index)
}

// Whether the places are in the shader's order, with none twice.
pub spec fn is_in_order(places: [Place]) -> Bool {
  every j in 0..places.size {
    every i in 0..j { comes_before(places[i], places[j]) }
  }
}

pub spec fn is_listed(places: [Place], block: Int, index: Int) -> Bool {
  any place in places { Int(place.block) == block and place.index == index }
}

// Whether there's an instruction here, and it writes a variable that isn't live afterward.
pub spec fn is_dead_store(blocks: [Block], block: Int, index: Int) -> Bool {
  opaque
  if not (0 <= block < blocks.size and 0 <= index < blocks[block].instructions.size) {
    return false
  }

  v = target_of(blocks[block].instructions[index])
  v >= 0 and not is_live(blocks, block, index + 1, v)
}

// Whether these are all of the dead stores and nothing else, in the shader's order.
pub spec fn are_the_dead_stores(places: [Place], blocks: [Block]) -> Bool {
  is_in_order(places)
    and (every place in places { is_dead_store(blocks, Int(place.block), place.index) })
    and every block in 0..blocks.size {
      every index: Int {
        if is_dead_store(blocks, block, index) { is_listed(places, block, index) }
      }
    }
}

// This is is_read_within, but a store's read only counts if its own variable is needed afterward.
// That takes a step too, so stores can't make each other needed just by going round a loop.
pub spec fn is_needed_within(blocks: [Block], block: Int, index: Int, v: Int, steps: Int) -> Bool {
  decreases max(steps, 0)

  if steps <= 0 or not (0 <= block < blocks.size) or index < 0 { return false }
  if index < blocks[block].instructions.size {
    instruction = blocks[block].instructions[index]
    target = target_of(instruction)
    counts = target < 0 or is_needed_within(blocks, block, index + 1, target, steps - 1)
    (reads(instruction, v) and counts)
      or (not writes(instruction, v) and is_needed_within(blocks, block, index + 1, v, steps - 1))
  } else {
    exit = blocks[block].exit
    selects(exit, v) or any next in 0..blocks.size {
      leads_to(exit, next) and is_needed_within(blocks, next, 0, v, steps - 1)
    }
  }
}

// A variable is needed at a place if some path from there reads it before overwriting it, and that
// read is by an output, a selector or a needed store.
pub spec fn is_needed(blocks: [Block], block: Int, index: Int, v: Int) -> Bool {
  opaque
  any steps: Steps { is_needed_within(blocks, block, index, v, steps.count) }
}

// Whether there's an instruction here, and it writes a variable that isn't needed afterward.
pub spec fn is_useless_store(blocks: [Block], block: Int, index: Int) -> Bool {
  opaque
  if not (0 <= block < blocks.size and 0 <= index < blocks[block].instructions.size) {
    return false
  }

  v = target_of(blocks[block].instructions[index])
  v >= 0 and not is_needed(blocks, block, index + 1, v)
}

// Whether these are all of the useless stores and nothing else, in the shader's order.
pub spec fn are_the_useless_stores(places: [Place], blocks: [Block]) -> Bool {
  is_in_order(places)
    and (every place in places { is_useless_store(blocks, Int(place.block), place.index) })
    and every block in 0..blocks.size {
      every index in 0..blocks[block].instructions.size {
        if is_useless_store(blocks, block, index) { is_listed(places, block, index) }
      }
    }
}

// Whether a is written somewhere that b is live afterward. A variable that's live at the entry is
// given its value there.
pub spec fn would_overwrite(blocks: [Block], a: Int, b: Int) -> Bool {
  opaque
  (is_live(blocks, 0, 0, a) and is_live(blocks, 0, 0, b)) or any number, block in blocks {
    any index, instruction in block.instructions {
      writes(instruction, a) and is_live(blocks, number, index + 1, b)
    }
  }
}

pub spec fn clash(blocks: [Block], a: Int, b: Int) -> Bool {
  a != b and (would_overwrite(blocks, a, b) or would_overwrite(blocks, b, a))
}

// The instructions before end that aren't at one of the places, if they're in this block.
pub spec fn kept(
  instructions: [Instruction],
  end: Int,
  block: Int,
  places: [Place],
) -> [Instruction] {
  if not (0 < end <= instructions.size) { return [] }
  earlier = kept(instructions, end - 1, block, places)
  if is_listed(places, block, end - 1) { earlier } else { earlier + [instructions[end - 1]] }
}

// Whether the blocks are the originals, less the instructions at these places.
pub spec fn are_without(blocks: [Block], originals: [Block], places: [Place]) -> Bool {
  blocks.size == originals.size and every n, original in originals {
    blocks[n].name == original.name
      and blocks[n].exit == original.exit
      and identical(
        blocks[n].instructions,
        kept(original.instructions, original.instructions.size, n, places),
      )
  }
}
