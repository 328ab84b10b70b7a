// What an original instruction or exit needs in scratch. layout.stet adds the moves for that, and
// scratch.stet follows what they leave there.

import ./held { is_one_move, wanted_by, wanted_by_exit }
import ./homes { Home, scratch_count }
import ./meaning { target_of }
import ./moves { has_slot, scratch_taken }
import ./shader { Exit, Instruction, Variable }

// The array stands in for a List, which would be allocated several times for each instruction.
pub type ScratchUse {
  room: [Variable; scratch_count] = [0; scratch_count],
  load_count: Size = 0,
  pub readonly store: Store = :nothing,
} where load_count <= scratch_count

// How a spilled target gets its value.
pub type Store =
  | nothing             // There's no spilled target.
  | direct(Variable)    // A move from a register stays one move, and takes no scratch.
  | copied(Variable)    // A move between two slots is just its load and its store.
  | computed(Variable)  // Anything else writes the lowest scratch register, which is then stored.

// The spilled variables that it reads, each once and in the order of the operands. The nth goes in
// the nth scratch register.
internal fn ScratchUse.loads(self) -> [Variable] { @room[..@load_count] }

// Returns the number of scratch registers that it takes.
internal fn ScratchUse.register_count(self) -> Int {
  max(@load_count, Int(@store is :copied(_) | :computed(_)))
}

pub spec fn ScratchUse.is_for(self, instruction: Instruction, homes: [Home?]) -> Bool {
  target = target_of(instruction)
  @loads() == wanted_by(instruction, homes) and match @store {
    :nothing => not has_slot(target, homes)
    :direct(v) => Int(v) == target and has_slot(target, homes) and is_one_move(instruction, homes)
    :copied(v) =>
      Int(v) == target and instruction is :move(_, _) and not is_one_move(instruction, homes)
    :computed(v) => Int(v) == target and has_slot(target, homes) and instruction is not :move(_, _)
  }
}

internal fn by_instruction(instruction: Instruction, homes: [Home?]) -> ScratchUse {
  claim result.is_for(instruction, homes)
  claim result.register_count() == scratch_taken(instruction, homes)

  var usage = ScratchUse {}
  if instruction is :move(target, source) {
    if not is_spilled(target, homes) { return usage }
    if not is_spilled(source, homes) { return ScratchUse { store: :direct(target) } }
    usage.store = :copied(target)
  } else if instruction.target() is some(target) and is_spilled(target, homes) {
    usage.store = :computed(target)
  }

  instruction.each_read(operand => usage.add_read(operand, homes))
  usage
}

internal fn by_exit(exit: Exit, homes: [Home?]) -> ScratchUse {
  claim result.loads() == wanted_by_exit(exit, homes) and result.store == :nothing

  var usage = ScratchUse {}
  if exit.selector() is some(selector) { usage.add_read(selector, homes) }
  usage
}

inline fn ScratchUse.add_read(edit self, variable: Variable, homes: [Home?]) {
  if is_spilled(variable, homes) and not @loads().has(variable) {
    @room[@load_count] = variable
    @load_count += 1
  }
}

fn is_spilled(variable: Variable, homes: [Home?]) -> Bool { homes[Int(variable)] is some(:slot(_)) }
