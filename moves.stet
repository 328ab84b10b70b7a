// What the claims mean by a shader that's been rewritten for its homes, with loads and stores. Like
// meaning.stet, none of this is compiled, and it calls none of the package's code.

part proofs/moves

import ./fit_meaning { is_spilled }
import ./fitting { Fitted }
import ./held { is_held, wanted_at, wanted_by_exit }
import ./homes { Home }
import ./layout { Layout }
import ./meaning { leads_only_below, reads, selects_only, target_of, uses_only }
import ./shader { Block, Exit, Instruction, Variable }

// The number of the new shader's variable that's the home of v, or -1 if v has none.
pub spec fn home_number(v: Int, layout: Layout) -> Int {
  if not (0 <= v < layout.homes.size) { return -1 }
  match layout.homes[v] {
    some(:register(n)) => n
    some(:slot(n)) => layout.register_count + n
    none => -1
  }
}

pub spec fn numbered(n: Int) -> Variable {
  if 0 <= n < 1 << 32 { Variable(n) } else { Variable(0) }
}

pub spec fn home(variable: Variable, layout: Layout) -> Variable {
  numbered(home_number(Int(variable), layout))
}

pub spec fn scratch(n: Int, layout: Layout) -> Variable { numbered(layout.scratch.get(n) else 0) }

pub spec fn has_slot(v: Int, homes: [Home?]) -> Bool {
  0 <= v < homes.size and is_spilled(homes[v])
}

pub spec fn operands(instruction: Instruction) -> [Variable] {
  match instruction {
    :constant(_, _) | :input(_, _) => []
    :move(_, a) | :unary(_, _, a) | :sample(_, _, a) | :output(_, a) => [a]
    :binary(_, _, a, b) => [a, b]
    :mix(_, a, b, c) => [a, b, c]
  }
}

// Each different one of these variables that's spilled, in their order.
pub spec fn to_load(variables: [Variable], homes: [Home?]) -> [Variable] {
  claim result.size <= variables.size
  claim every v: Variable {
    result.has(v) == (variables.has(v) and has_slot(Int(v), homes))
  }

  last = variables.last() else return []
  earlier = to_load(variables[..variables.size - 1], homes)
  if has_slot(Int(last), homes) and not earlier.has(last) { earlier + [last] } else { earlier }
}

// For each variable that this instruction or exit needs in scratch, whether its load is left out.
pub spec fn spare_at(blocks: [Block], homes: [Home?], block: Int, index: Int) -> [Bool] {
  if not (0 <= block < blocks.size) { return [] }
  wanted = wanted_at(blocks[block], index, homes)
  range_list(0, wanted.size).map(n => is_held(blocks, homes, block, index, n, wanted[n]))
}

// The moves that load the variables before end into scratch, lowest first, less the spare ones.
pub spec fn loads(loaded: [Variable], spare: [Bool], end: Int, layout: Layout) -> [Instruction] {
  decreases max(end, 0)

  if not (0 < end <= loaded.size) { return [] }
  earlier = loads(loaded, spare, end - 1, layout)
  load: Instruction = :move(scratch(end - 1, layout), home(loaded[end - 1], layout))
  if spare.get(end - 1) == true { earlier } else { earlier + [load] }
}

pub spec fn read_from(variable: Variable, loaded: [Variable], layout: Layout) -> Variable {
  if loaded.find(variable) is some(n) { scratch(n, layout) } else { home(variable, layout) }
}

// Where a target is written, or a selector is read.
pub spec fn held_in(variable: Variable, layout: Layout) -> Variable {
  if has_slot(Int(variable), layout.homes) { scratch(0, layout) } else { home(variable, layout) }
}

pub spec fn renamed(instruction: Instruction, loaded: [Variable], layout: Layout) -> Instruction {
  match instruction {
    :constant(v, value) => :constant(held_in(v, layout), value)
    :input(v, slot) => :input(held_in(v, layout), slot)
    :move(v, a) => :move(held_in(v, layout), read_from(a, loaded, layout))
    :unary(v, operator, a) => :unary(held_in(v, layout), operator, read_from(a, loaded, layout))
    :binary(v, operator, a, b) => :binary(
      held_in(v, layout),
      operator,
      read_from(a, loaded, layout),
      read_from(b, loaded, layout),
    )
    :mix(v, a, b, c) => :mix(
      held_in(v, layout),
      read_from(a, loaded, layout),
      read_from(b, loaded, layout),
      read_from(c, loaded, layout),
    )
    :sample(v, slot, a) => :sample(held_in(v, layout), slot, read_from(a, loaded, layout))
    :output(slot, a) => :output(slot, read_from(a, loaded, layout))
  }
}

pub spec fn stores(instruction: Instruction, layout: Layout) -> [Instruction] {
  target = target_of(instruction)
  if not has_slot(target, layout.homes) { return [] }
  [:move(numbered(home_number(target, layout)), scratch(0, layout))]
}

// What an instruction becomes.
pub spec fn rewritten(instruction: Instruction, spare: [Bool], layout: Layout) -> [Instruction] {
  opaque
  if instruction is :move(target, source) {
    if not (has_slot(Int(target), layout.homes) and has_slot(Int(source), layout.homes)) {
      return [:move(home(target, layout), home(source, layout))]
    }

    return loads([source], spare, 1, layout) + stores(instruction, layout)
  }

  loaded = to_load(operands(instruction), layout.homes)
  loads(loaded, spare, loaded.size, layout)
    + [renamed(instruction, loaded, layout)]
    + stores(instruction, layout)
}

// What a block's instructions before end become.
pub spec fn all_rewritten(blocks: [Block], block: Int, end: Int, layout: Layout) -> [Instruction] {
  decreases max(end, 0)

  if not (0 <= block < blocks.size and 0 < end <= blocks[block].instructions.size) { return [] }
  spare = spare_at(blocks, layout.homes, block, end - 1)
  all_rewritten(blocks, block, end - 1, layout)
    + rewritten(blocks[block].instructions[end - 1], spare, layout)
}

pub spec fn loads_for_exit(blocks: [Block], block: Int, layout: Layout) -> [Instruction] {
  own = blocks.get(block) else return []
  wanted = wanted_by_exit(own.exit, layout.homes)
  loads(wanted, spare_at(blocks, layout.homes, block, own.instructions.size), wanted.size, layout)
}

pub spec fn renamed_exit(exit: Exit, layout: Layout) -> Exit {
  match exit {
    :branch(v, then, otherwise) => :branch(held_in(v, layout), then, otherwise)
    :switch(v, cases, otherwise) => :switch(held_in(v, layout), cases, otherwise)
    :jump(_) | :finish | :discard => exit
  }
}

pub spec fn is_rewritten(block: Block, originals: [Block], n: Int, layout: Layout) -> Bool {
  original = originals.get(n) else return false
  block.name == original.name
    and block.exit == renamed_exit(original.exit, layout)
    and identical(
      block.instructions,
      all_rewritten(originals, n, original.instructions.size, layout)
        + loads_for_exit(originals, n, layout),
    )
}

pub spec fn are_rewritten(blocks: [Block], originals: [Block], layout: Layout) -> Bool {
  blocks.size == originals.size
    and every n, block in blocks { is_rewritten(block, originals, n, layout) }
}

// Whether it names a slot only if it's a move, and then only on one side.
pub spec fn keeps_to_registers(instruction: Instruction, register_count: Int) -> Bool {
  if instruction is :move(a, b) {
    Int(a) < register_count or Int(b) < register_count
  } else {
    uses_only(instruction, register_count)
  }
}

pub spec fn names_slots_only_in_moves(blocks: [Block], register_count: Int) -> Bool {
  every block in blocks {
    selects_only(block.exit, register_count) and every instruction in block.instructions {
      keeps_to_registers(instruction, register_count)
    }
  }
}

// The number of scratch registers that an instruction takes.
pub spec fn scratch_taken(instruction: Instruction, homes: [Home?]) -> Int {
  if instruction is :move(a, b) {
    return Int(has_slot(Int(a), homes) and has_slot(Int(b), homes))
  }

  max(to_load(operands(instruction), homes).size, Int(has_slot(target_of(instruction), homes)))
}

pub spec fn takes_at_most(count: Int, block: Block, homes: [Home?]) -> Bool {
  (every instruction in block.instructions { scratch_taken(instruction, homes) <= count })
    and if block.exit is :branch(v, _, _) | :switch(v, _, _) {
      count > 0 or not has_slot(Int(v), homes)
    }
}

// The number of scratch registers that are among the new shader's.
pub spec fn scratch_kept(layout: Layout) -> Int {
  claim 0 <= result <= layout.scratch.size
  claim every n in 0..result { layout.scratch[n] < layout.register_count }

  layout.scratch.find_where(register => register >= layout.register_count) else layout.scratch.size
}

pub spec fn holds_every_home(layout: Layout) -> Bool {
  layout.register_count + layout.slot_count <= 1 << 32 and every home in layout.homes {
    (if home is some(:register(n)) { n < layout.register_count })
      and if home is some(:slot(n)) { n < layout.slot_count }
  }
}

// Whether the new shader's registers and slots include every home, and the scratch that it takes.
pub spec fn has_room(layout: Layout, originals: [Block]) -> Bool {
  holds_every_home(layout)
    and every block in originals { takes_at_most(scratch_kept(layout), block, layout.homes) }
}

pub spec fn layout_of(fitted: Fitted) -> Layout {
  Layout {
    homes: fitted.homes,
    scratch: fitted.scratch,
    register_count: fitted.register_count,
    slot_count: fitted.slot_count,
  }
}

// Whether the fitted shader is the original rewritten for its homes, and keeps to the budget.
pub spec fn is_laid_out(fitted: Fitted, originals: [Block], budget: Int) -> Bool {
  fitted.register_count <= budget
    and fitted.shader.variable_names.size == fitted.register_count + fitted.slot_count
    and has_room(layout_of(fitted), originals)
    and are_rewritten(fitted.shader.blocks, originals, layout_of(fitted))
    and names_slots_only_in_moves(fitted.shader.blocks, fitted.register_count)
}
