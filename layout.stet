// Rewrites a shader with homes in place of its variables, and with the loads and stores that its
// spilled variables need. A load is left out if scratch has the value already.

import ./fit_meaning
import ./homes { Home }
import ./leftovers { Leftovers }
import ./moves {
  all_rewritten, are_rewritten, has_room, is_housed, is_rewritten, loads, names_slots_only_in_moves,
  renamed, rewritten, scratch_taken, takes_at_most,
}
import ./scratch { Scratch, exact_finds_the_spare, step_is_right }
import ./scratch_use { ScratchUse }
import ./shader { Block, Instruction, Shader, Variable }

// The new shader's variables are this many registers, and then this many slots.
pub data Layout { homes: List<Home?>, scratch: List<Size>, register_count: Size, slot_count: Size }

internal fn Layout.new(
  blocks: [Block],
  take homes: List<Home?>,
  take scratch: List<Size>,
) -> Layout {
  proved require every j in 0..scratch.size {
    every i in 0..j { scratch[i] < scratch[j] }
  }

  claim result.homes == homes and result.scratch == scratch and has_room(result, blocks)
  claim result.register_count == 0
    or scratch.has(result.register_count - 1)
    or any home in homes { fit_meaning.is_in_register(home, result.register_count - 1) }

  var register_count = 0, slot_count = 0
  for home in homes {
    if home is some(:register(number)) { register_count = max(register_count, number + 1) }
    if home is some(:slot(number)) { slot_count = max(slot_count, number + 1) }
  }

  // Scratch only counts if it's used.
  needed = scratch_needed(blocks, homes)
  if needed > 0 {
    register_count = max(register_count, scratch[needed - 1] + 1)
  }

  if register_count + slot_count > 1 << 32 { panic("there are too many variables to number") }
  Layout { homes, scratch, register_count, slot_count }
}

// Returns the most scratch registers that any instruction or exit takes.
fn scratch_needed(blocks: [Block], homes: [Home?]) -> Int {
  claim result >= 0 and every block in blocks { takes_at_most(result, block, homes) }

  var needed = 0
  for block in blocks {
    spec before = needed
    for _at, instruction in block.instructions {
      invariant needed >= before
      invariant every done in block.instructions[.._at] { scratch_taken(done, homes) <= needed }

      needed = max(needed, scratch_use.by_instruction(instruction, homes).register_count())
    }

    needed = max(needed, scratch_use.by_exit(block.exit, homes).register_count())
  }

  needed
}

internal fn Layout.rewrite(self, shader: Shader) -> Shader {
  proved require has_room(self, shader.blocks),
    every block in shader.blocks { is_housed(block, self) }
  claim result.variable_names.size == @register_count + @slot_count
  claim are_rewritten(result.blocks, shader.blocks, self)
  claim names_slots_only_in_moves(result.blocks, @register_count)

  registers = List.filled_by(@register_count, n => "{Home.register(n)}")
  slots = List.filled_by(@slot_count, n => "{Home.slot(n)}")
  leftovers = Leftovers(shader.blocks, @homes)
  blocks =
    List.filled_by(shader.blocks.size, n => @rewrite_block(shader.blocks, n, leftovers.at_start(n)))
  proof moves.blocks_are_allowed(blocks, shader.blocks, self)
  Shader(registers + slots, blocks)
}

fn Layout.rewrite_block(self, blocks: [Block], number: Size, take start: Scratch) -> Block {
  proved require start.is_exact(blocks, @homes, number, 0)
  claim is_rewritten(result, blocks, number, self)

  block = blocks[number]
  var instructions = List<Instruction>(), values = start
  for _at, instruction in block.instructions {
    invariant identical(instructions, all_rewritten(blocks, number, _at, self))
    invariant values.is_exact(blocks, @homes, number, _at)

    spec before = values
    proof exact_finds_the_spare(values, blocks, @homes, number, _at)
    usage = scratch_use.by_instruction(instruction, @homes)
    @add_rewritten(edit instructions, instruction, usage, values)
    values.pass(usage)
    proof step_is_right(values, before, blocks, @homes, number, _at)
  }

  proof exact_finds_the_spare(values, blocks, @homes, number, block.instructions.size)
  usage = scratch_use.by_exit(block.exit, @homes)
  @add_loads(edit instructions, usage, values)
  Block {
    name: block.name,
    instructions,
    exit: match block.exit {
      :branch(selector, then, otherwise) => :branch(@operand(selector, usage), then, otherwise)
      :switch(selector, cases, otherwise) => :switch(@operand(selector, usage), cases, otherwise)
      :jump(_) | :finish | :discard => block.exit
    },
  }
}

fn Layout.add_rewritten(
  self,
  edit instructions: List<Instruction>,
  instruction: Instruction,
  usage: ScratchUse,
  values: Scratch,
) {
  spec spare = values.spare_among(usage.loads())

  proved require usage.is_for(instruction, @homes)
  claim identical(instructions, old instructions + rewritten(instruction, spare, self))

  @add_loads(edit instructions, usage, values)
  if usage.store is not :copied(_) { instructions.push(@with_homes(instruction, usage)) }
  if usage.store is :copied(target) | :computed(target) {
    instructions.push(:move(@home_of(target), @scratch_at(0)))
  }
}

fn Layout.add_loads(
  self,
  edit instructions: List<Instruction>,
  usage: ScratchUse,
  values: Scratch,
) {
  spec spare = values.spare_among(usage.loads())
  claim identical(
    instructions,
    old instructions + loads(usage.loads(), spare, usage.loads().size, self),
  )

  for n, operand in usage.loads() {
    invariant identical(instructions, old instructions + loads(usage.loads(), spare, n, self))

    if not values.has(n, operand) { instructions.push(:move(@scratch_at(n), @home_of(operand))) }
  }
}

// Returns the instruction with a home or a scratch register in place of each variable.
fn Layout.with_homes(self, instruction: Instruction, usage: ScratchUse) -> Instruction {
  proved require usage.is_for(instruction, @homes), usage.store is not :copied(_)
  claim if instruction is :move(target, source) {
    identical(result, :move(moves.home(target, self), moves.home(source, self)))
  } else {
    identical(result, renamed(instruction, usage.loads(), self))
  }

  match instruction {
    :constant(target, value) => :constant(@target(target, usage), value)
    :input(target, slot) => :input(@target(target, usage), slot)
    :move(target, a) => :move(@target(target, usage), @operand(a, usage))
    :unary(target, operator, a) => :unary(@target(target, usage), operator, @operand(a, usage))
    :binary(target, operator, a, b) =>
      :binary(@target(target, usage), operator, @operand(a, usage), @operand(b, usage))
    :mix(target, a, b, c) =>
      :mix(@target(target, usage), @operand(a, usage), @operand(b, usage), @operand(c, usage))
    :sample(target, slot, a) => :sample(@target(target, usage), slot, @operand(a, usage))
    :output(slot, a) => :output(slot, @operand(a, usage))
  }
}

fn Layout.operand(self, variable: Variable, usage: ScratchUse) -> Variable {
  if usage.loads().find(variable) is some(n) { @scratch_at(n) } else { @home_of(variable) }
}

fn Layout.target(self, variable: Variable, usage: ScratchUse) -> Variable {
  if usage.store is :computed(_) { @scratch_at(0) } else { @home_of(variable) }
}

fn Layout.scratch_at(self, n: Size) -> Variable { Variable(@scratch[n]) }

fn Layout.home_of(self, variable: Variable) -> Variable {
  home = @homes[Int(variable)] else panic("a variable that's named has a home")
  home.variable(@register_count)
}
