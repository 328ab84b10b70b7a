import ./models/plain
import ./models/slow_search
import ./samples/random_shader { random_shader }

test "blocks can be filled in any order" {
  var builder = Builder()
  color = builder.variable("color")
  start = builder.block("start")
  end = builder.block("end")
  builder.set_exit(end, :finish)
  builder.add(end, :output(0, color))
  builder.add(start, :constant(color, 1.0))
  builder.set_exit(start, :jump(end))

  shader = builder.build()
  expect start == entry_block and shader.name(color) == "color"
  expect shader.blocks == [
    Block { name: "start", instructions: [:constant(color, 1.0)], exit: :jump(end) },
    Block { name: "end", instructions: [:output(0, color)], exit: :finish },
  ]
}

test "a shader needs a block, and each block needs an exit" {
  var builder = Builder()
  expect builder.build() fails :no_blocks
  _ = builder.block("start")
  expect builder.build() fails :no_exit("start")
}

// Builds a shader whose only variable and only block are both number 0.
fn build_one_block(instructions: [Instruction], exit: Exit) -> Shader {
  var builder = Builder()
  _ = builder.variable("x")
  start = builder.block("start")
  for instruction in instructions { builder.add(start, instruction) }
  builder.set_exit(start, exit)
  builder.build()
}

test "an undeclared variable is refused wherever it's used" {
  instructions: List<Instruction> = [
    :constant(1, 0.0),
    :input(1, 0),
    :output(0, 1),
    :move(1, 0),
    :move(0, 1),
    :unary(1, :sin, 0),
    :unary(0, :sin, 1),
    :sample(1, 0, 0),
    :sample(0, 0, 1),
    :binary(1, :add, 0, 0),
    :binary(0, :add, 1, 0),
    :binary(0, :add, 0, 1),
    :mix(1, 0, 0, 0),
    :mix(0, 1, 0, 0),
    :mix(0, 0, 1, 0),
    :mix(0, 0, 0, 1),
  ]

  for instruction in instructions {
    expect build_one_block([instruction], :finish) fails :unknown_variable("start", 1)
  }

  expect build_one_block([], :branch(1, 0, 0)) fails :unknown_variable("start", 1)
  expect build_one_block([], :switch(1, [], 0)) fails :unknown_variable("start", 1)
}

test "an undeclared block is refused wherever it's named" {
  exits: List<Exit> = [
    :jump(1),
    :branch(0, 1, 0),
    :branch(0, 0, 1),
    :switch(0, [0, 1], 0),
    :switch(0, [0], 1),
  ]

  for exit in exits {
    expect build_one_block([], exit) fails :unknown_block("start", 1)
  }
}

expect "{BuildError.no_blocks}" == "the shader has no blocks"
expect "{BuildError.no_exit("a")}" == "block a has no exit"
expect "{BuildError.unknown_variable("a", 7)}" == "block a uses undeclared variable 7"
expect "{BuildError.unknown_block("a", 7)}" == "block a leads to undeclared block 7"

test "only the instructions that are named are removed, in any order and even twice" {
  var shader = build_one_block(List.filled_by(4, slot => :input(0, u32(slot))), :discard)
  places = [3, 1, 3].map(index => Place { block: entry_block, index })
  shader.remove_instructions(places)
  expect shader == build_one_block([:input(0, 0), :input(0, 2)], :discard)
}

test "any places can be removed, across blocks" (seed: u32, picks: List<u8>, is_sorted: Bool) {
  var shader = random_shader(seed), everywhere = List<Place>()
  for number, block in shader.blocks {
    for index in 0..block.instructions.size {
      everywhere.push(Place { block: BlockId(number), index })
    }
  }

  if everywhere.is_empty() { return }
  var positions = picks.map(pick => Int(pick) % everywhere.size)
  if is_sorted { positions.sort() }
  places = positions.map(position => everywhere[position])
  expected = plain.instructions_without(shader, places)
  shader.remove_instructions(places)
  expect shader.blocks.map(block => block.instructions) == expected
}

test "each_read visits an instruction's operands in order" (instruction: Instruction) {
  var visited = List<Variable>()
  instruction.each_read(operand => visited.push(operand))
  expect visited == slow_search.reads(instruction)
}

test "each_successor visits each block as often as the exit names it" (exit: Exit) {
  var visited = List<BlockId>()
  exit.each_successor(next => visited.push(next))
  expect visited == slow_search.places_after(exit).map(place => place.block)
}
