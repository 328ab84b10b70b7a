// Follows which spilled variables' values are in the scratch registers, so that fitting needn't
// load them again. Here the registers are numbered from 0, which is the lowest.

part proofs/scratch

import ./bit_set { BitSet }
import ./held { end_of }
import ./homes { Home, scratch_count }
import ./meaning { Steps }
import ./moves
import ./scratch_use { ScratchUse, Store }
import ./shader { Block, Variable }

// A move between two slots leaves both variables in the lowest register, so a run of such moves can
// leave any number there. The other registers are only ever loaded.
pub type Scratch {
  lowest: BitSet,
  others: [Variable?; scratch_count - 1] = [none; scratch_count - 1],
}

// Returns scratch that has nothing in it, with room for the variables below this limit.
internal fn Scratch.new(limit: Size) -> Scratch {
  claim result.is_empty()

  Scratch { lowest: BitSet(limit) }
}

pub spec fn Scratch.is_empty(self) -> Bool {
  every n in 0..scratch_count {
    every v: Variable { not @has(n, v) }
  }
}

// Whether register n has v's value once these variables are in scratch, from the lowest up.
pub spec fn Scratch.has_once_loaded(self, wanted: [Variable], n: Int, v: Variable) -> Bool {
  if wanted.get(n) is some(operand) and not @has(n, operand) { operand == v } else { @has(n, v) }
}

// Whether register n has v's value after this store, given whether it had it before.
pub spec fn has_once_stored(store: Store, n: Int, v: Variable, had_it: Bool) -> Bool {
  match store {
    :nothing => had_it
    :direct(target) => had_it and v != target
    :copied(target) => if v == target { n == 0 } else { had_it }
    :computed(target) => if v == target { n == 0 } else { had_it and n != 0 }
  }
}

internal fn Scratch.has(self, n: Int, variable: Variable) -> Bool {
  if n == 0 {
    @lowest.has(Int(variable))
  } else {
    0 < n < scratch_count and @others[n - 1] == variable
  }
}

// Goes past an original block's instructions, and the load for its exit.
internal fn Scratch.pass_block(edit self, blocks: [Block], number: Size, homes: [Home?]) {
  require number < blocks.size
  proved require @is_sound(blocks, homes, number, 0)
  claim @is_sound(blocks, homes, number, end_of(blocks[number]))
  claim @comes_from(old self, blocks, homes, number, end_of(blocks[number]))

  block = blocks[number]
  for _at, instruction in block.instructions {
    invariant @is_sound(blocks, homes, number, _at)
      and @comes_from(old self, blocks, homes, number, _at)

    spec before = self
    @pass(scratch_use.by_instruction(instruction, homes))
    proof step_is_right(self, before, blocks, homes, number, _at)
  }

  spec before = self
  @pass(scratch_use.by_exit(block.exit, homes))
  proof step_is_right(self, before, blocks, homes, number, block.instructions.size)
  proof step_loses_nothing(self, before, old self, blocks, homes, number, block.instructions.size)
}

// Goes past an original instruction or exit, with the loads and the store that fitting gives it.
internal fn Scratch.pass(edit self, usage: ScratchUse) {
  spec wanted = usage.loads()
  claim every n in 0..scratch_count {
    every v: Variable {
      @has(n, v) == has_once_stored(usage.store, n, v, (old self).has_once_loaded(wanted, n, v))
    }
  }

  for at, operand in usage.loads() {
    invariant every n in 0..scratch_count {
      every v: Variable {
        @has(n, v)
          == if n < at { (old self).has_once_loaded(wanted, n, v) } else { (old self).has(n, v) }
      }
    }

    @load(at, operand)
  }

  match usage.store {
    :nothing => {}
    :direct(target) => @forget(target)
    :copied(target) => {
      @forget(target)
      @lowest.add(Int(target))
    }
    :computed(target) => {
      @forget(target)
      @lowest.clear()
      @lowest.add(Int(target))
    }
  }
}

// A load that's left out overwrites nothing.
fn Scratch.load(edit self, n: Int, variable: Variable) {
  claim every m in 0..scratch_count {
    every v: Variable {
      @has(m, v)
        == if m == n and not (old self).has(n, variable) {
          v == variable
        } else {
          (old self).has(m, v)
        }
    }
  }

  if @has(n, variable) { return }
  if n == 0 {
    @lowest.clear()
    @lowest.add(Int(variable))
  } else {
    @others[n - 1] = variable
  }
}

fn Scratch.forget(edit self, variable: Variable) {
  claim every n in 0..scratch_count {
    every v: Variable { @has(n, v) == ((old self).has(n, v) and v != variable) }
  }

  @lowest.remove(Int(variable))
  for edit other in @others {
    if other == variable { other = none }
  }
}
