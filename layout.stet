// Rewrites a shader with homes in place of its variables, and with the loads and stores that its
// spilled variables need. A load is left out if scratch has the value already.

import ./fit_meaning
import ./held { wanted_by }
import ./homes { Home }
import ./leftovers { Leftovers }
import ./moves {
  all_rewritten, are_rewritten, has_room, is_housed, is_rewritten, loads, names_slots_only_in_moves,
  operands, renamed, rewritten, scratch_taken, takes_at_most, to_load,
}
import ./scratch { Scratch, exact_finds_the_spare, step_is_right }
import ./shader { Block, Instruction, Shader, Variable }

// The new shader's variables are this many registers, and then this many slots.
pub data Layout { homes: List<Home?>, scratch: List<Size>, register_count: Size, slot_count: Size }

internal fn Layout.new(
  blocks: [Block],
  take homes: List<Home?>,
  take scratch: List<Size>,
) -> Layout {
  proved require every j in 0..scratch.size {
    every i in 0..j { scratch[i] < scratch[j] }
  }

  claim result.homes == homes and result.scratch == scratch and has_room(result, blocks)
  claim result.register_count == 0
    or scratch.has(result.register_count - 1)
    or any home in homes { fit_meaning.is_in_register(home, result.register_count - 1) }

  var register_count = 0, slot_count = 0
  for home in homes {
    if home is some(:register(number)) { register_count = max(register_count, number + 1) }
    if home is some(:slot(number)) { slot_count = max(slot_count, number + 1) }
  }

  // Scratch only counts if it's used.
  needed = scratch_needed(blocks, homes)
  if needed > 0 {
    register_count = max(register_count, scratch[needed - 1] + 1)
  }

  if register_count + slot_count > 1 << 32 { panic("there are too many variables to number") }
  Layout { homes, scratch, register_count, slot_count }
}

// Returns the most scratch registers that any instruction or exit takes.
fn scratch_needed(blocks: [Block], homes: [Home?]) -> Int {
  claim result >= 0 and every block in blocks { takes_at_most(result, block, homes) }

  var needed = 0
  for block in blocks {
    spec before = needed
    for _at, instruction in block.instructions {
      invariant needed >= before
      invariant every done in block.instructions[.._at] { scratch_taken(done, homes) <= needed }

      needed = max(needed, scratch_needed_by(instruction, homes))
    }

    if if_spilled(block.exit.selector(), homes) is not none { needed = max(needed, 1) }
  }

  needed
}

fn scratch_needed_by(instruction: Instruction, homes: [Home?]) -> Int {
  claim result == scratch_taken(instruction, homes)

  if stays_one_move(instruction, homes) { return 0 }
  for_target = if if_spilled(instruction.target(), homes) is none { 0 } else { 1 }
  max(spilled_operands(instruction, homes).size, for_target)
}

fn is_spilled(variable: Variable, homes: [Home?]) -> Bool { homes[Int(variable)] is some(:slot(_)) }

internal fn if_spilled(variable: Variable?, homes: [Home?]) -> Variable? {
  if is_spilled(try variable, homes) { variable } else { none }
}

internal fn stays_one_move(instruction: Instruction, homes: [Home?]) -> Bool {
  instruction is :move(target, source)
    and not (is_spilled(target, homes) and is_spilled(source, homes))
}

// This stands in for a List, which would be allocated several times for each instruction.
pub type Operands { room: [Variable; 3] = [0; 3], size: Size = 0 } where size <= 3

internal fn Operands.items(self) -> [Variable] { @room[..@size] }

// Lists each once, in the order of the operands. The nth is loaded into the nth scratch register.
internal fn spilled_operands(instruction: Instruction, homes: [Home?]) -> Operands {
  claim result.items() == to_load(operands(instruction), homes)

  var spilled = Operands {}
  instruction.each_read(operand => {
    if is_spilled(operand, homes) and not spilled.items().has(operand) {
      spilled.room[spilled.size] = operand
      spilled.size += 1
    }
  })

  spilled
}

internal fn Layout.rewrite(self, shader: Shader) -> Shader {
  proved require has_room(self, shader.blocks),
    every block in shader.blocks { is_housed(block, self) }
  claim result.variable_names.size == @register_count + @slot_count
  claim are_rewritten(result.blocks, shader.blocks, self)
  claim names_slots_only_in_moves(result.blocks, @register_count)

  registers = List.filled_by(@register_count, n => "{Home.register(n)}")
  slots = List.filled_by(@slot_count, n => "{Home.slot(n)}")
  leftovers = Leftovers(shader.blocks, @homes)
  blocks =
    List.filled_by(shader.blocks.size, n => @rewrite_block(shader.blocks, n, leftovers.at_start(n)))
  proof moves.blocks_are_allowed(blocks, shader.blocks, self)
  Shader(registers + slots, blocks)
}

fn Layout.rewrite_block(self, blocks: [Block], number: Size, take start: Scratch) -> Block {
  proved require start.is_exact(blocks, @homes, number, 0)
  claim is_rewritten(result, blocks, number, self)

  block = blocks[number]
  var instructions = List<Instruction>(), values = start
  for _at, instruction in block.instructions {
    invariant identical(instructions, all_rewritten(blocks, number, _at, self))
    invariant values.is_exact(blocks, @homes, number, _at)

    spec before = values
    proof exact_finds_the_spare(values, blocks, @homes, number, _at)
    @add_rewritten(edit instructions, instruction, values)
    values.pass(instruction, @homes)
    proof step_is_right(values, before, blocks, @homes, number, _at)
  }

  proof exact_finds_the_spare(values, blocks, @homes, number, block.instructions.size)
  if if_spilled(block.exit.selector(), @homes) is some(selector) and not values.has(0, selector) {
    instructions.push(:move(@scratch_at(0), @home_of(selector)))
  }

  Block {
    name: block.name,
    instructions,
    exit: match block.exit {
      :branch(selector, then, otherwise) => :branch(@register_for(selector), then, otherwise)
      :switch(selector, cases, otherwise) => :switch(@register_for(selector), cases, otherwise)
      :jump(_) | :finish | :discard => block.exit
    },
  }
}

fn Layout.add_rewritten(
  self,
  edit instructions: List<Instruction>,
  instruction: Instruction,
  values: Scratch,
) {
  spec spare = values.spare_among(wanted_by(instruction, @homes))
  claim identical(instructions, old instructions + rewritten(instruction, spare, self))

  if stays_one_move(instruction, @homes) and instruction is :move(target, source) {
    return instructions.push(:move(@home_of(target), @home_of(source)))
  }

  spilled = spilled_operands(instruction, @homes)
  loaded = spilled.items()
  for n, operand in loaded {
    invariant identical(instructions, old instructions + loads(loaded, spare, n, self))

    if not values.has(n, operand) { instructions.push(:move(@scratch_at(n), @home_of(operand))) }
  }

  // A move between two slots is just its load and its store.
  if instruction is not :move(_, _) { instructions.push(@in_registers(instruction, loaded)) }
  if if_spilled(instruction.target(), @homes) is some(target) {
    instructions.push(:move(@home_of(target), @scratch_at(0)))
  }
}

fn Layout.in_registers(self, instruction: Instruction, loaded: [Variable]) -> Instruction {
  claim identical(result, renamed(instruction, loaded, self))

  match instruction {
    :constant(target, value) => :constant(@register_for(target), value)
    :input(target, slot) => :input(@register_for(target), slot)
    :move(target, a) => :move(@register_for(target), @operand(a, loaded))
    :unary(target, operator, a) => :unary(@register_for(target), operator, @operand(a, loaded))
    :binary(target, operator, a, b) =>
      :binary(@register_for(target), operator, @operand(a, loaded), @operand(b, loaded))
    :mix(target, a, b, c) =>
      :mix(@register_for(target), @operand(a, loaded), @operand(b, loaded), @operand(c, loaded))
    :sample(target, slot, a) => :sample(@register_for(target), slot, @operand(a, loaded))
    :output(slot, a) => :output(slot, @operand(a, loaded))
  }
}

fn Layout.operand(self, variable: Variable, loaded: [Variable]) -> Variable {
  if loaded.find(variable) is some(n) { @scratch_at(n) } else { @home_of(variable) }
}

// A spilled target or selector goes through the lowest scratch register.
fn Layout.register_for(self, variable: Variable) -> Variable {
  if is_spilled(variable, @homes) { @scratch_at(0) } else { @home_of(variable) }
}

fn Layout.scratch_at(self, n: Size) -> Variable { Variable(@scratch[n]) }

fn Layout.home_of(self, variable: Variable) -> Variable {
  home = @homes[Int(variable)] else panic("a variable that's named has a home")
  home.variable(@register_count)
}
