// Times fit on long paths of blocks, each of which starts with what the one before left in
// scratch. The argument is the number of blocks and of variables.
import liveness { Builder, Shader }
import random
import ./load/orders { Order }
import ./timing

// How the path is entered. The last two are never reached, and the path's first block is entered
// from its last or from its second.
type Start = from_the_entry | as_a_ring | from_a_small_ring

// The entry outputs the first four variables, and ends with the very first. Each other block
// outputs that one again. With copies, it first moves it on to one more variable, so that ever more
// of them are in the same scratch register.
fn handover(size: Size, order: Order, start: Start, has_copies: Bool) -> Shader {
  var rng = random.new(1), builder = Builder()
  variables = List.filled_by(size, n => builder.variable("v{n}"))
  for n in 0..size { _ = builder.block("b{n}") }
  blocks = order.numbers(size, edit rng)

  for n in [1, 2, 3, 0] { builder.add(blocks[0], :output(0, variables[n])) }
  for n in 1..size {
    builder.set_exit(blocks[n - 1], :jump(blocks[n]))
    if has_copies {
      builder.add(blocks[n], :move(variables[n], variables[n - 1]))
    }

    builder.add(blocks[n], :output(0, variables[0]))
  }

  builder.set_exit(blocks[size - 1], if start == :as_a_ring { :jump(blocks[1]) } else { :finish })
  if start != :from_the_entry { builder.set_exit(blocks[0], :finish) }
  if start == :from_a_small_ring {
    builder.set_exit(blocks[2], :branch(variables[0], blocks[1], blocks[3]))
  }

  builder.build()
}

// Prints the time, and returns false if the answer is wrong or late.
fn passes(size: Size, order: Order, start: Start, has_copies: Bool) -> Bool {
  shader = handover(size, order, start, has_copies)
  started = Clock.monotonic()
  fitted = liveness.fit(shader, 3)
  spent = Clock.monotonic() - started
  loads = fitted.shader.blocks.sum(block => block.instructions.count(instruction => {
    instruction is :move(_, source) and Int(source) >= fitted.register_count
  }))

  name = "{order.name}, {start.name}" + if has_copies { ", with copies" } else { "" }
  Console.print("{name.pad_end(42)} has {loads} loads, and took {spent}")

  // Everything is spilled, and only the entry loads anything.
  cost = 4
    + (size - 1) * (if has_copies { 3 } else { 1 })
    + (if start == :from_a_small_ring { 1 } else { 0 })
  if (loads, fitted.spill_cost) != (4, cost) {
    Log.line("that isn't the fit")
    return false
  }

  timing.is_in_time(spent, size)
}

fn main() -> u8 {
  size = timing.size_argument(least: 4) else return 2
  var is_passing = true
  for has_copies in [false, true] {
    for start in Start.all {
      for order in orders.unstrided { is_passing &= passes(size, order, start, has_copies) }
    }
  }

  if is_passing { 0 } else { 1 }
}
