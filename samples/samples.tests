// Small shaders that are written out by hand.

import ../request { Pin }
import ../shader { Block, BlockId, Builder, Exit, Instruction, Place, Shader, Variable }

pub const a = Variable(0)
pub const b = Variable(1)
pub const c = Variable(2)
pub const d = Variable(3)
pub const e = Variable(4)
pub const f = Variable(5)
pub const g = Variable(6)

// The variables are called a, b, c and so on.
pub fn lettered(variable_count: Size, blocks: [(List<Instruction>, Exit)]) -> Shader {
  var builder = Builder()
  for n in 0..variable_count { _ = builder.variable("{Char(u8(97 + n % 26))}") }
  for number, (instructions, exit) in blocks {
    block = builder.block("b{number}")
    for instruction in instructions { builder.add(block, instruction) }
    builder.set_exit(block, exit)
  }

  builder.build() catch _ { panic("the sample shader was refused") }
}

// Its exit is the kind that suits its number of successors.
pub fn empty_block(successors: [BlockId]) -> Block {
  exit: Exit = match successors {
    [] => :finish
    [next] => :jump(next)
    [then, otherwise] => :branch(a, then, otherwise)
    else => :switch(a, successors[1..], successors[0])
  }

  Block { name: "", instructions: [], exit }
}

pub fn inputs(variables: [Variable]) -> List<Instruction> {
  variables.map(v => Instruction.input(v, 0))
}

pub fn outputs(variables: [Variable]) -> List<Instruction> {
  variables.map(v => Instruction.output(0, v))
}

pub fn places(pairs: [(BlockId, Size)]) -> List<Place> {
  pairs.map(((block, index)) => Place { block, index })
}

pub fn pins(pairs: [(Variable, Int)]) -> List<Pin> {
  pairs.map(((variable, register)) => Pin { variable, register })
}

// No two of a, b and c clash, and d is never named.
pub fn chain() -> Shader {
  lettered(4, [
    ([:input(a, 0), :unary(b, :sin, a), :binary(c, :add, b, b), :output(0, c)], :finish),
  ])
}

// The store to b is useless, but makes it clash with a.
pub fn two_inputs() -> Shader {
  lettered(2, [([:input(a, 0), :input(b, 1), :output(0, a)], :finish)])
}

// All five variables clash, and each is named twice.
pub fn five() -> Shader {
  lettered(5, [(inputs([a, b, c, d, e]) + outputs([a, b, c, d, e]), :finish)])
}

// All five variables clash, and only b is named in the loop.
pub fn five_around_a_loop() -> Shader {
  lettered(5, [
    (inputs([a, b, c, d, e]), :jump(1)),
    ([:unary(b, :sin, b)], :branch(b, 1, 2)),
    ([:binary(a, :add, a, a), :mix(a, a, c, d), :output(0, a), :output(1, e)], :finish),
  ])
}
