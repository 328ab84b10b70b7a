// What the claims mean by a scratch register's having a variable's value. Like meaning.stet, none
// of this is compiled, and it calls none of the package's code. The registers are numbered from the
// lowest, and a place is given in the original shader.

part proofs/held

import ./homes { Home }
import ./meaning { Steps, leads_to, target_of }
import ./moves { has_slot, operands, to_load }
import ./shader { Block, Exit, Instruction, Variable }

// Whether the block can only be entered from this other one. The entry is entered from outside.
pub spec fn is_only_way_in(blocks: [Block], source: Int, block: Int) -> Bool {
  block != 0
    and source != block
    and 0 <= source < blocks.size
    and every from, other in blocks { leads_to(other.exit, block) == (from == source) }
}

pub spec fn is_one_move(instruction: Instruction, homes: [Home?]) -> Bool {
  instruction is :move(a, b) and not (has_slot(Int(a), homes) and has_slot(Int(b), homes))
}

// The variables that an instruction needs in scratch, from the lowest register up.
pub spec fn wanted_by(instruction: Instruction, homes: [Home?]) -> [Variable] {
  claim result.size <= 3 and every v in result { has_slot(Int(v), homes) }

  if is_one_move(instruction, homes) { [] } else { to_load(operands(instruction), homes) }
}

pub spec fn wanted_by_exit(exit: Exit, homes: [Home?]) -> [Variable] {
  if exit is :branch(v, _, _) | :switch(v, _, _) and has_slot(Int(v), homes) { [v] } else { [] }
}

pub spec fn wanted_at(block: Block, index: Int, homes: [Home?]) -> [Variable] {
  instruction = block.instructions.get(index) else return wanted_by_exit(block.exit, homes)
  wanted_by(instruction, homes)
}

// Whether the instruction's target is stored from scratch register n.
pub spec fn stores_from(instruction: Instruction, homes: [Home?], n: Int) -> Bool {
  n == 0 and has_slot(target_of(instruction), homes) and not is_one_move(instruction, homes)
}

// Whether register n has v's value after an instruction and its store, given whether it had it once
// the operands were loaded. A move between two slots stores the register without writing it.
pub spec fn has_after(
  instruction: Instruction,
  homes: [Home?],
  n: Int,
  v: Variable,
  had_it: Bool,
) -> Bool {
  is_stored = stores_from(instruction, homes, n)
  if target_of(instruction) == Int(v) and has_slot(Int(v), homes) { return is_stored }
  had_it and (not is_stored or instruction is :move(_, _))
}

// Whether register n has v's value before the loads for this instruction or exit, going by what's
// happened in this block and so many before it. The index after the exit's is the block's end.
pub spec fn is_held_within(
  blocks: [Block],
  homes: [Home?],
  block: Int,
  index: Int,
  n: Int,
  v: Variable,
  steps: Int,
) -> Bool {
  decreases (max(steps + 1, 0), max(index, 0))
  claim if result { has_slot(Int(v), homes) }

  if steps < 0 or not (0 <= block < blocks.size) or index < 0 { return false }
  if index == 0 {
    return any source in 0..blocks.size {
      is_only_way_in(blocks, source, block)
        and is_held_within(blocks, homes, source, end_of(blocks[source]), n, v, steps - 1)
    }
  }

  // A load overwrites the register, unless it's left out.
  had_it = if wanted_at(blocks[block], index - 1, homes).get(n) is some(wanted)
      and not is_held_within(blocks, homes, block, index - 1, n, wanted, steps) {
    wanted == v
  } else {
    is_held_within(blocks, homes, block, index - 1, n, v, steps)
  }

  instruction = blocks[block].instructions.get(index - 1) else return had_it
  has_after(instruction, homes, n, v, had_it)
}

pub spec fn end_of(block: Block) -> Int { block.instructions.size + 1 }

// The load or store that put the value there may be any number of blocks back.
pub spec fn is_held(
  blocks: [Block],
  homes: [Home?],
  block: Int,
  index: Int,
  n: Int,
  v: Variable,
) -> Bool {
  opaque
  any steps: Steps {
    is_held_within(blocks, homes, block, index, n, v, steps.count)
  }
}
