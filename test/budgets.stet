// Times fit on a shader whose variables all clash, from the smallest budget that it can have to the
// largest. The argument is the number of blocks and of variables.
import liveness { Builder, Pin, Shader, Variable }
import ./timing

// Each block makes a new variable an input, and the last then outputs them all.
fn all_at_once(size: Size) -> Shader {
  var builder = Builder()
  variables = List.filled_by(size, n => builder.variable("v{n}"))
  blocks = List.filled_by(size, n => builder.block("b{n}"))
  for n, block in blocks {
    builder.add(block, :input(variables[n], 0))
    builder.set_exit(block, if n + 1 < size { :jump(blocks[n + 1]) } else { :finish })
  }

  for variable in variables { builder.add(blocks[size - 1], :output(0, variable)) }
  builder.build()
}

// Prints the time, and returns false if the answer is wrong or late. The pins are on the lowest
// registers.
fn passes(shader: Shader, budget: Int, pin_count: Size) -> Bool {
  size = shader.variable_names.size
  pins = List.filled_by(pin_count, n => Pin { variable: Variable(size - 1 - n), register: n })
  started = Clock.monotonic()
  fitted = liveness.fit(shader, budget, pins)
  spent = Clock.monotonic() - started
  Console.print(
    "a budget of {budget} with {pin_count} pins took {fitted.register_count} registers"
      + " and {fitted.slot_count} slots in {spent}"
  )

  // Each spilled variable is stored once and loaded once, through the lowest scratch register.
  kept = if budget >= size { size } else { budget - 3 }
  spilled = size - kept
  added = fitted.shader.blocks.sum(block => block.instructions.size) - 2 * size
  in_registers = fitted.homes.count(home => home is some(:register(_)))
  if (in_registers, fitted.register_count, fitted.slot_count, fitted.spill_cost, added)
      != (kept, kept + min(spilled, 1), spilled, 2 * spilled, 2 * spilled) {
    Log.line("that isn't the fit")
    return false
  }

  timing.is_in_time(spent, size)
}

fn main() -> u8 {
  size = timing.size_argument(least: 100, most: liveness.max_budget) else return 2
  shader = all_at_once(size)
  var is_passing = true
  for budget in [3, 64, size / 2, size - 1, size, liveness.max_budget] {
    is_passing &= passes(shader, budget, 0)
    is_passing &= passes(shader, budget, min(budget - 3, size))
  }

  if is_passing { 0 } else { 1 }
}
