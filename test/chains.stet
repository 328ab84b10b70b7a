// Times useless_stores on long chains of stores, each of which is wholly useless until its last
// variable is output. The argument is the length of a chain.
import liveness { BlockId, Builder, Place, Shader }
import random
import ./load/orders { Order }
import ./timing

// Each block has one link of the chain, and leads to the next block. With cases, it also leads to
// that many others, so that every variable has to be followed through every block.
fn across_blocks(size: Size, order: Order, cases: Size, is_output: Bool) -> Shader {
  var rng = random.new(1), builder = Builder()
  variables = List.filled_by(size, n => builder.variable("v{n}"))
  selector = builder.variable("selector")
  for n in 0..size { _ = builder.block("b{n}") }
  blocks = order.numbers(size, edit rng)

  builder.add(blocks[0], :input(variables[0], 0))
  for n in 1..size {
    others = List.filled_by(cases, _ => blocks[rng.below(size)])
    builder.set_exit(
      blocks[n - 1],
      if cases == 0 { :jump(blocks[n]) } else { :switch(selector, others, blocks[n]) },
    )
    builder.add(blocks[n], :unary(variables[n], :sin, variables[n - 1]))
  }

  if is_output {
    builder.add(blocks[size - 1], :output(0, variables[size - 1]))
  }

  builder.set_exit(blocks[size - 1], :finish)
  builder.build()
}

// One block repeats forever, and moves each value one link along the chain each time.
fn around_a_loop(size: Size, is_output: Bool) -> Shader {
  var builder = Builder()
  variables = List.filled_by(size, n => builder.variable("v{n}"))
  block = builder.block("body")
  for n in reverse 1..size { builder.add(block, :move(variables[n], variables[n - 1])) }
  builder.add(block, :input(variables[0], 0))
  if is_output { builder.add(block, :output(0, variables[size - 1])) }
  builder.set_exit(block, :jump(block))
  builder.build()
}

fn every_instruction(shader: Shader) -> List<Place> {
  var places = List<Place>()
  for number, block in shader.blocks {
    for index in 0..block.instructions.size { places.push(Place { block: BlockId(number), index }) }
  }

  places
}

// Prints the time, and returns false if the answer is wrong or late.
fn passes(name: Str, shader: Shader, size: Size, is_output: Bool) -> Bool {
  started = Clock.monotonic()
  useless = liveness.useless_stores(shader)
  spent = Clock.monotonic() - started
  Console.print("{name.pad_end(28)} found {useless.size} useless stores in {spent}")

  if useless != if is_output { [] } else { every_instruction(shader) } {
    Log.line("those aren't the useless stores")
    return false
  }

  timing.is_in_time(spent, size)
}

fn main() -> u8 {
  size = timing.size_argument(least: 1, name: "length") else return 2
  var is_passing = true
  for is_output in [false, true] {
    is_passing &= passes("around a loop", around_a_loop(size, is_output), size, is_output)
    for order in orders.unstrided {
      for cases in [0, 10, 200] {
        shader = across_blocks(size, order, cases, is_output)
        is_passing &= passes("{order.name}, {cases} cases each", shader, size, is_output)
      }
    }
  }

  if is_passing { 0 } else { 1 }
}
