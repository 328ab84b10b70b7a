// Makes a shader that a worklist is slow to settle. A ladder of blocks passes its variables a few
// at a time to a hub. Every rung leads to the hub, so each arrival changes all of them again.

import liveness { Builder, Shader }

// The size is the number of blocks, and of variables.
pub fn trickle(size: Size) -> Shader {
  var builder = Builder()
  variables = List.filled_by(size, n => builder.variable("v{n}"))
  [start, hub, reset] = ["start", "hub", "reset"].map(name => builder.block(name)) else never
  rungs = List.filled_by(size - 3, n => builder.block("b{n}"))

  // The variables are read below this rung, and have to climb to it to reach the hub.
  outlet = size / 10
  selector = variables[0]
  builder.set_exit(start, :branch(selector, hub, rungs[outlet]))
  builder.set_exit(hub, :branch(selector, start, reset))
  builder.set_exit(reset, :jump(rungs[0]))
  for n, variable in variables {
    builder.add(reset, :constant(variable, 0.0))
    builder.add(rungs[2 * n % outlet], :output(0, variable))
  }

  for at, rung in rungs {
    below = rungs[max(at - 1, 0)]
    above = rungs[min(at + 1, rungs.size - 1)]
    builder.set_exit(rung, :switch(selector, [below, hub], above))
  }

  builder.build()
}
