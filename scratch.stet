// Follows which spilled variables' values are in the scratch registers, so that fitting needn't
// load them again. Here the registers are numbered 0, 1 and 2, from the lowest.

import ./bit_set { BitSet }
import ./homes { Home }
import ./layout { if_spilled, spilled_operands, stays_one_move }
import ./shader { Block, Instruction, Variable }

// A move between two slots leaves both variables in the lowest register, so a run of such moves can
// leave any number there. The other registers are only ever loaded.
pub type Scratch { lowest: BitSet, second: Variable? = none, third: Variable? = none }

// Returns scratch that has nothing in it, with room for the variables below this limit.
internal fn Scratch.new(limit: Size) -> Scratch { Scratch { lowest: BitSet(limit) } }

internal fn Scratch.has(self, n: Int, variable: Variable) -> Bool {
  match n {
    0 => @lowest.has(Int(variable))
    1 => @second == variable
    2 => @third == variable
    else => false
  }
}

// Goes past an original block's instructions, and the load for its exit.
internal fn Scratch.pass_block(edit self, block: Block, homes: [Home?]) {
  for instruction in block.instructions { @pass(instruction, homes) }
  if if_spilled(block.exit.selector(), homes) is some(selector) { @load(0, selector) }
}

// Goes past an original instruction, with the loads and the store that fitting gives it.
internal fn Scratch.pass(edit self, instruction: Instruction, homes: [Home?]) {
  is_one_move = stays_one_move(instruction, homes)
  if not is_one_move {
    for n, operand in spilled_operands(instruction, homes).items() { @load(n, operand) }
  }

  target = if_spilled(instruction.target(), homes) else return
  @forget(target)
  if is_one_move { return }

  // A move stores the value that's there, and anything else computes a new one over it.
  if instruction is not :move(_, _) { @lowest.clear() }
  @lowest.add(Int(target))
}

// A load that's left out overwrites nothing.
fn Scratch.load(edit self, n: Int, variable: Variable) {
  if @has(n, variable) { return }
  match n {
    0 => {
      @lowest.clear()
      @lowest.add(Int(variable))
    }
    1 => @second = variable
    2 => @third = variable
    else => panic("no instruction has more than three operands")
  }
}

fn Scratch.forget(edit self, variable: Variable) {
  @lowest.remove(Int(variable))
  if @second == variable { @second = none }
  if @third == variable { @third = none }
}
