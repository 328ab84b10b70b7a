// Rewrites a shader with homes in place of its variables, and with the loads and stores that its
// spilled variables need.

import ./homes { Home }
import ./shader { Block, Instruction, Shader, Variable }

// The new shader's variables are this many registers, and then this many slots.
pub data Layout { homes: List<Home?>, scratch: List<Size>, register_count: Size, slot_count: Size }

pub fn Layout.new(blocks: [Block], take homes: List<Home?>, take scratch: List<Size>) -> Layout {
  claim result.homes == homes and result.scratch == scratch

  var register_count = 0, slot_count = 0
  for home in homes {
    if home is some(:register(number)) { register_count = max(register_count, number + 1) }
    if home is some(:slot(number)) { slot_count = max(slot_count, number + 1) }
  }

  // Scratch only counts if it's used.
  needed = scratch_needed(blocks, homes)
  if needed > 0 {
    register_count = max(register_count, scratch[needed - 1] + 1)
  }

  Layout { homes, scratch, register_count, slot_count }
}

// Returns the most scratch registers that any instruction or exit takes.
fn scratch_needed(blocks: [Block], homes: [Home?]) -> Int {
  var needed = 0
  for block in blocks {
    for instruction in block.instructions {
      if stays_one_move(instruction, homes) { continue }
      needed = max(needed, spilled_operands(instruction, homes).size)
      if if_spilled(instruction.target(), homes) is not none { needed = max(needed, 1) }
    }

    if if_spilled(block.exit.selector(), homes) is not none { needed = max(needed, 1) }
  }

  needed
}

fn is_spilled(variable: Variable, homes: [Home?]) -> Bool { homes[Int(variable)] is some(:slot(_)) }

fn if_spilled(variable: Variable?, homes: [Home?]) -> Variable? {
  if is_spilled(try variable, homes) { variable } else { none }
}

fn stays_one_move(instruction: Instruction, homes: [Home?]) -> Bool {
  instruction is :move(target, source)
    and not (is_spilled(target, homes) and is_spilled(source, homes))
}

// Lists each once, in the order of the operands. The nth is loaded into the nth scratch register.
fn spilled_operands(instruction: Instruction, homes: [Home?]) -> List<Variable> {
  var spilled = List<Variable>()
  instruction.each_read(operand => {
    if is_spilled(operand, homes) and not spilled.has(operand) { spilled.push(operand) }
  })

  spilled
}

pub fn Layout.rewrite(self, shader: Shader) -> Shader {
  registers = List.filled_by(@register_count, n => "{Home.register(n)}")
  slots = List.filled_by(@slot_count, n => "{Home.slot(n)}")
  Shader(registers + slots, shader.blocks.map(block => @rewrite_block(block)))
}

fn Layout.rewrite_block(self, block: Block) -> Block {
  var instructions = List<Instruction>()
  for instruction in block.instructions { @add_rewritten(edit instructions, instruction) }
  if if_spilled(block.exit.selector(), @homes) is some(selector) {
    instructions.push(:move(@scratch_at(0), @home_of(selector)))
  }

  Block {
    name: block.name,
    instructions,
    exit: match block.exit {
      :branch(selector, then, otherwise) => :branch(@register_for(selector), then, otherwise)
      :switch(selector, cases, otherwise) => :switch(@register_for(selector), cases, otherwise)
      :jump(_) | :finish | :discard => block.exit
    },
  }
}

fn Layout.add_rewritten(self, edit instructions: List<Instruction>, instruction: Instruction) {
  if stays_one_move(instruction, @homes) and instruction is :move(target, source) {
    return instructions.push(:move(@home_of(target), @home_of(source)))
  }

  loaded = spilled_operands(instruction, @homes)
  for n, operand in loaded { instructions.push(:move(@scratch_at(n), @home_of(operand))) }

  // A move between two slots is just its load and its store.
  if instruction is not :move(_, _) { instructions.push(@in_registers(instruction, loaded)) }
  if if_spilled(instruction.target(), @homes) is some(target) {
    instructions.push(:move(@home_of(target), @scratch_at(0)))
  }
}

fn Layout.in_registers(self, instruction: Instruction, loaded: [Variable]) -> Instruction {
  match instruction {
    :constant(target, value) => :constant(@register_for(target), value)
    :input(target, slot) => :input(@register_for(target), slot)
    :move(target, a) => :move(@register_for(target), @operand(a, loaded))
    :unary(target, operator, a) => :unary(@register_for(target), operator, @operand(a, loaded))
    :binary(target, operator, a, b) =>
      :binary(@register_for(target), operator, @operand(a, loaded), @operand(b, loaded))
    :mix(target, a, b, c) =>
      :mix(@register_for(target), @operand(a, loaded), @operand(b, loaded), @operand(c, loaded))
    :sample(target, slot, a) => :sample(@register_for(target), slot, @operand(a, loaded))
    :output(slot, a) => :output(slot, @operand(a, loaded))
  }
}

fn Layout.operand(self, variable: Variable, loaded: [Variable]) -> Variable {
  if loaded.find(variable) is some(n) { @scratch_at(n) } else { @home_of(variable) }
}

// A spilled target or selector goes through the lowest scratch register.
fn Layout.register_for(self, variable: Variable) -> Variable {
  if is_spilled(variable, @homes) { @scratch_at(0) } else { @home_of(variable) }
}

fn Layout.scratch_at(self, n: Size) -> Variable { Variable(@scratch[n]) }

fn Layout.home_of(self, variable: Variable) -> Variable {
  home = @homes[Int(variable)] else panic("a variable that's named has a home")
  home.variable(@register_count)
}
