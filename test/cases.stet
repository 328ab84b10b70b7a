// Times some shaders that have many switch cases in most of their blocks, and checks their answers.
import liveness { BlockId, Builder, Place, Shader }
import random
import ./load/orders { Order, renumbered }

const size = 5000

// Each call should take about a second at most. This leaves room for a slow or busy machine.
const time_limit = 3s

// The first step makes every variable an input, and the last outputs some of them. Each other step
// leads to the next, and has cases for the steps just before it.
fn chain(cases: Size, outputs: Size) -> Shader {
  var builder = Builder()
  variables = List.filled_by(size, n => builder.variable("v{n}"))
  steps = List.filled_by(size, n => builder.block("b{n}"))
  for variable in variables { builder.add(steps[0], :input(variable, 0)) }
  for variable in variables[..outputs] { builder.add(steps[size - 1], :output(0, variable)) }
  for n in 0..size - 1 {
    earlier = steps[..n].last_items(cases).reversed()
    builder.set_exit(steps[n], :switch(variables[0], earlier, steps[n + 1]))
  }

  builder.set_exit(steps[size - 1], :finish)
  builder.build()
}

// Prints the time that a call took, and returns false if its answer is wrong or late.
fn report(name: Str, spent: Duration, is_right: Bool) -> Bool {
  Console.print("{name.pad_end(60)} {spent}")
  if not is_right { Log.line("that isn't the answer") }
  if spent > time_limit { Log.line("that took more than {time_limit}") }
  is_right and spent <= time_limit
}

fn chain_passes(cases: Size, outputs: Size, order: Order) -> Bool {
  var rng = random.new(1)
  shader = renumbered(chain(cases, outputs), order.numbers(size, edit rng))
  started = Clock.monotonic()
  useless = liveness.useless_stores(shader)
  spent = Clock.monotonic() - started
  unread = List.filled_by(size - outputs, n => Place { block: BlockId(0), index: outputs + n })
  report("a {order.name} chain with {cases} cases and {outputs} outputs", spent, useless == unread)
}

fn main() -> u8 {
  var is_passing = true
  for cases in [10, 64, 100] {
    for order in Order.all { is_passing &= chain_passes(cases, size, order) }
  }

  is_passing &= chain_passes(64, size / 2, :strided)
  if is_passing { 0 } else { 1 }
}
