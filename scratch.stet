// Follows which spilled variables' values are in the scratch registers, so that fitting needn't
// load them again. Here the registers are numbered 0, 1 and 2, from the lowest.

part proofs/scratch

import ./bit_set { BitSet }
import ./held { end_of, has_after, wanted_by }
import ./homes { Home }
import ./layout { if_spilled, spilled_operands, stays_one_move }
import ./meaning { Steps }
import ./moves
import ./shader { Block, Instruction, Variable }

// A move between two slots leaves both variables in the lowest register, so a run of such moves can
// leave any number there. The other registers are only ever loaded.
pub type Scratch { lowest: BitSet, second: Variable? = none, third: Variable? = none }

// Returns scratch that has nothing in it, with room for the variables below this limit.
internal fn Scratch.new(limit: Size) -> Scratch {
  claim result.is_empty()

  Scratch { lowest: BitSet(limit) }
}

pub spec fn Scratch.is_empty(self) -> Bool {
  every n in 0..3 {
    every v: Variable { not @has(n, v) }
  }
}

// Whether register n has v's value once these variables are in scratch, from the lowest up.
pub spec fn Scratch.has_once_loaded(self, wanted: [Variable], n: Int, v: Variable) -> Bool {
  if wanted.get(n) is some(operand) and not @has(n, operand) { operand == v } else { @has(n, v) }
}

internal fn Scratch.has(self, n: Int, variable: Variable) -> Bool {
  match n {
    0 => @lowest.has(Int(variable))
    1 => @second == variable
    2 => @third == variable
    else => false
  }
}

// Goes past an original block's instructions, and the load for its exit.
internal fn Scratch.pass_block(edit self, blocks: [Block], number: Size, homes: [Home?]) {
  require number < blocks.size
  proved require @is_sound(blocks, homes, number, 0)
  claim @is_sound(blocks, homes, number, end_of(blocks[number]))
  claim @comes_from(old self, blocks, homes, number, end_of(blocks[number]))

  block = blocks[number]
  for _at, instruction in block.instructions {
    invariant @is_sound(blocks, homes, number, _at)
      and @comes_from(old self, blocks, homes, number, _at)

    spec before = self
    @pass(instruction, homes)
    proof step_is_right(self, before, blocks, homes, number, _at)
    proof step_loses_nothing(self, before, old self, blocks, homes, number, _at)
  }

  spec before = self
  if if_spilled(block.exit.selector(), homes) is some(selector) { @load(0, selector) }
  proof step_is_right(self, before, blocks, homes, number, block.instructions.size)
  proof step_loses_nothing(self, before, old self, blocks, homes, number, block.instructions.size)
}

// Goes past an original instruction, with the loads and the store that fitting gives it.
internal fn Scratch.pass(edit self, instruction: Instruction, homes: [Home?]) {
  spec wanted = wanted_by(instruction, homes)
  claim every n in 0..3 {
    every v: Variable {
      @has(n, v) == has_after(instruction, homes, n, v, (old self).has_once_loaded(wanted, n, v))
    }
  }

  is_one_move = stays_one_move(instruction, homes)
  if not is_one_move {
    for at, operand in spilled_operands(instruction, homes).items() {
      invariant every n in 0..3 {
        every v: Variable {
          @has(n, v)
            == if n < at { (old self).has_once_loaded(wanted, n, v) } else { (old self).has(n, v) }
        }
      }

      @load(at, operand)
    }
  }

  target = if_spilled(instruction.target(), homes) else return
  @forget(target)
  if is_one_move { return }

  // A move stores the value that's there, and anything else computes a new one over it.
  if instruction is not :move(_, _) { @lowest.clear() }
  @lowest.add(Int(target))
}

// A load that's left out overwrites nothing.
fn Scratch.load(edit self, n: Int, variable: Variable) {
  claim every m in 0..3 {
    every v: Variable {
      @has(m, v)
        == if m == n and not (old self).has(n, variable) {
          v == variable
        } else {
          (old self).has(m, v)
        }
    }
  }

  if @has(n, variable) { return }
  match n {
    0 => {
      @lowest.clear()
      @lowest.add(Int(variable))
    }
    1 => @second = variable
    2 => @third = variable
    else => panic("no instruction has more than three operands")
  }
}

fn Scratch.forget(edit self, variable: Variable) {
  claim every n in 0..3 {
    every v: Variable { @has(n, v) == ((old self).has(n, v) and v != variable) }
  }

  @lowest.remove(Int(variable))
  if @second == variable { @second = none }
  if @third == variable { @third = none }
}
