// Makes up shaders of the kind that a compiler sees. A plan has all that's needed to build one, so
// that choosing its instructions isn't timed along with building it.
import liveness { BlockId, Builder, Exit, Instruction, Shader, Variable }
import random

pub type Plan { variable_count: Size, blocks: List<PlannedBlock> }

type PlannedBlock { instructions: List<Instruction> = [], exit: Exit = :finish }

// The variables that aren't locals are temporaries. A plan comes out at about these sizes.
pub data Sizes { blocks: Size, variables: Size, instructions: Size, locals: Size }

// Locals are either declared before the temporaries, or evenly among them.
pub type Numbering = locals_first | scattered

pub fn Plan.build(self) -> Shader {
  var builder = Builder()
  for n in 0..@variable_count { _ = builder.variable("v{n}") }
  for n, planned in @blocks {
    block = builder.block("b{n}")
    for instruction in planned.instructions { builder.add(block, instruction) }
    builder.set_exit(block, planned.exit)
  }

  builder.build()
}

const max_nesting = 5

// The last few locals belong to a feature that's switched off, so nothing useful reads them.
fn Sizes.unused_locals(self) -> Int { 9 + @locals / 32 }

fn Sizes.used_locals(self) -> Int { @locals - @unused_locals() }

pub fn Plan.new(seed: Int, sizes: Sizes, numbering: Numbering) -> Plan {
  spacing = match numbering {
    :locals_first => 1
    :scattered => sizes.variables / sizes.locals
  }

  temporaries = sizes.variables - sizes.locals
  statements = sizes.instructions - temporaries - sizes.locals * 7 / 4 - sizes.unused_locals()
  var writer = Writer {
    rng: random.new(seed),
    sizes,
    spacing,
    statements,
    temporaries_per_statement: F64(temporaries - sizes.blocks / 3) / F64(statements),
  }

  writer.write_shader()
  Plan { variable_count: max(writer.next_temporary, spacing * sizes.locals), blocks: writer.blocks }
}

// Instructions always go in the last block.
type Writer {
  rng: random.Rng,
  sizes: Sizes,
  spacing: Int,
  statements: Int,
  temporaries_per_statement: F64,
  statements_written: Int = 0,
  unused_local: Int = 0,
  next_temporary: Size = 0,
  blocks: List<PlannedBlock> = [PlannedBlock {}],
}

fn Writer.write_shader(edit self) {
  used = @sizes.used_locals()
  for n in 0..used { @add(:input(@local(n), u32(n))) }

  for step in 0..@sizes.unused_locals() {
    @unused_local = used + step
    @write_unused(@any_local())
    @write_region(@sizes.blocks * (step + 1) / @sizes.unused_locals(), 0)
  }

  for n in 0..used {
    if @rng.below(8) > 0 { @add(:output(u32(n), @local(n))) }
  }
}

// Writes statements, ifs, loops and switches, until there are at least this many blocks.
fn Writer.write_region(edit self, end: Int, depth: Int) {
  @write_statements()
  while @blocks.size < end and depth < max_nesting {
    room = min(end - @blocks.size, 200) / 2
    match @rng.below(40) {
      // allow(may-not-terminate): each call is one deeper, and none is made past max_nesting.
      0 => @write_choice(3 + @rng.below(4), room / 3, depth + 1)
      1..=11 => @write_loop(room, depth + 1)
      else => @write_choice(1 + @rng.below(2), room, depth + 1)
    }

    @write_statements()
  }
}

fn Writer.write_choice(edit self, arms: Int, room: Int, depth: Int) {
  selector = @write_condition()
  fork = @blocks.size - 1
  var starts = List<BlockId>(), ends = List<Int>()
  for _ in 0..arms {
    starts.push(@start_block())
    @write_region(@blocks.size + @rng.below(room + 1), depth)
    ends.push(@blocks.size - 1)
  }

  join = @start_block()
  for end in ends { @blocks[end].exit = :jump(join) }
  @blocks[fork].exit = match starts {
    [then] => :branch(selector, then, join)
    [then, otherwise] => :branch(selector, then, otherwise)
    else => :switch(selector, starts, join)
  }
}

fn Writer.write_loop(edit self, room: Int, depth: Int) {
  head = @start_block()
  @blocks[Int(head) - 1].exit = :jump(head)
  condition = @write_condition()
  body = @start_block()
  @write_region(@blocks.size + @rng.below(2 * room + 1), depth)
  after = @start_block()
  @blocks[Int(after) - 1].exit = :jump(head)
  @blocks[Int(head)].exit = :branch(condition, body, after)
}

fn Writer.write_condition(edit self) -> Variable {
  condition = @temporary()
  @add(:binary(condition, :less, @any_local(), @any_local()))
  condition
}

// A statement works through some temporaries, and ends by writing a local.
fn Writer.write_statements(edit self) {
  due = @statements * min(@blocks.size, @sizes.blocks) / @sizes.blocks + @rng.below(3) - 1
  while @statements_written < due {
    var value = @any_local()
    length = 2.0 * @rng.float() * @temporaries_per_statement + @rng.float()
    for _ in 0..(length.to_int() else panic("the sizes leave no room for statements")) {
      result = @temporary()
      @add(@operation(result, value))
      value = result
    }

    local = @any_local()
    match @rng.below(20) {
      0..=2 => @write_unused(value)
      3..=8 => @add(@operation(local, value))
      else => @add(:binary(local, :add, local, value))
    }

    @statements_written += 1
  }
}

// Each unused local is made from the one before, so they take a round each to drop.
fn Writer.write_unused(edit self, value: Variable) {
  @add(:binary(@local(@unused_local), :add, @local(@unused_local - 1), value))
}

fn Writer.operation(edit self, result: Variable, operand: Variable) -> Instruction {
  match @rng.below(10) {
    0 => :move(result, operand)
    1 | 2 => :unary(result, :sin, operand)
    3 => :sample(result, 0, operand)
    4 => :mix(result, operand, @any_local(), @any_local())
    else =>
      :binary(result, :multiply, operand, if @rng.below(2) == 0 { @any_local() } else { operand })
  }
}

fn Writer.local(self, n: Int) -> Variable { Variable(n * @spacing) }

fn Writer.any_local(edit self) -> Variable { @local(@rng.below(@sizes.used_locals())) }

fn Writer.temporary(edit self) -> Variable {
  var number = @next_temporary
  while number % @spacing == 0 and number / @spacing < @sizes.locals { number += 1 }
  @next_temporary = number + 1
  Variable(number)
}

fn Writer.start_block(edit self) -> BlockId {
  @blocks.push(PlannedBlock {})
  BlockId(@blocks.size - 1)
}

fn Writer.add(edit self, instruction: Instruction) {
  @blocks[@blocks.size - 1].instructions.push(instruction)
}
