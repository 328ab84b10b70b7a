// Times some shaders that have many switch cases in most of their blocks, and checks their answers.
// With an argument, it only times the trickle that has that many cases.
import liveness { BlockId, Builder, Place, Shader }
import random
import ./load/copies { with_exits }
import ./load/orders { Order, renumbered }
import ./load/trickles { trickle }
import ./timing

const size = timing.full_size

// The first step makes every variable an input, and the last outputs some of them. Each other step
// leads to the next, and has cases for the steps just before it.
fn backtrack(cases: Size, outputs: Size) -> Shader {
  var builder = Builder()
  variables = List.filled_by(size, n => builder.variable("v{n}"))
  steps = List.filled_by(size, n => builder.block("b{n}"))
  for variable in variables { builder.add(steps[0], :input(variable, 0)) }
  for variable in variables[..outputs] { builder.add(steps[size - 1], :output(0, variable)) }
  for n in 0..size - 1 {
    earlier = steps[..n].last_items(cases).reversed()
    builder.set_exit(steps[n], :switch(variables[0], earlier, steps[n + 1]))
  }

  builder.set_exit(steps[size - 1], :finish)
  builder.build()
}

// A trickle whose blocks have more cases from the first eighth on, spread over the blocks ahead.
fn trickle_with_cases(cases: Size) -> Shader {
  with_exits(trickle(size), (b, exit) => {
    if b < size / 8 { return exit }
    :switch(selector, first, otherwise) = exit else return exit
    ahead = List.filled_by(cases, j => BlockId(b + 997 * (j + 1) % (size - b)))
    :switch(selector, first + ahead, otherwise)
  })
}

// Strands of blocks that lie side by side, so that a word of ranks has only a step or two of each.
// The entry leads to every block. A strand ends by outputting every variable, and has cases for the
// strands before it. The last is followed first, so a variable only crosses one strand at a time.
fn comb(strands: Size, cases: Size) -> Shader {
  var rng = random.new(1), builder = Builder()
  variables = List.filled_by(size, n => builder.variable("v{n}"))
  entry = builder.block("entry")
  blocks = List.filled_by(size - 1, n => builder.block("b{n}"))
  for variable in variables { builder.add(entry, :input(variable, 0)) }
  builder.set_exit(entry, :switch(variables[0], blocks.reversed(), blocks[0]))
  for n, block in blocks {
    if n < strands {
      for variable in variables { builder.add(block, :output(0, variable)) }
      builder.set_exit(block, :finish)
      continue
    }

    others = List.filled_by(if n % strands == 0 { 0 } else { cases }, _ => {
      blocks[strands * rng.below(n / strands) + rng.below(n % strands)]
    })

    builder.set_exit(block, :switch(variables[0], others, blocks[n - strands]))
  }

  builder.build()
}

// Prints the time that a call took, and returns false if its answer is wrong or late.
fn report(name: Str, spent: Duration, is_right: Bool) -> Bool {
  Console.print("{name.pad_end(60)} {spent}")
  if not is_right { Log.line("that isn't the answer") }
  timing.is_in_time(spent) and is_right
}

fn backtrack_passes(cases: Size, outputs: Size, order: Order) -> Bool {
  var rng = random.new(1)
  shader = renumbered(backtrack(cases, outputs), order.numbers(size, edit rng))
  started = Clock.monotonic()
  useless = liveness.useless_stores(shader)
  spent = Clock.monotonic() - started
  unread = List.filled_by(size - outputs, n => Place { block: BlockId(0), index: outputs + n })
  report(
    "a {order.name} backtrack with {cases} cases and {outputs} outputs",
    spent,
    useless == unread,
  )
}

fn comb_passes(strands: Size) -> Bool {
  shader = comb(strands, 200)
  started = Clock.monotonic()
  useless = liveness.useless_stores(shader)
  report("a comb of {strands} strands with 200 cases", Clock.monotonic() - started, useless == [])
}

fn trickle_passes(cases: Size, order: Order) -> Bool {
  var rng = random.new(1)
  numbers = order.numbers(size, edit rng)
  shader = renumbered(trickle_with_cases(cases), numbers)
  started = Clock.monotonic()
  analysis = liveness.analyze(shader)
  settled = Clock.monotonic()
  useless = liveness.useless_stores(shader)
  searched = Clock.monotonic()
  fit = liveness.fit(shader, 64)
  fitted = Clock.monotonic()

  // Block 2 sets every variable.
  is_settled = numbers.all(
    b => analysis.live_in(b).count() == if b == numbers[2] { 0 } else { size }
  )
    and analysis.dead_stores() == []
    and analysis.clashes().count() == 12_497_500
  name = "a {order.name} trickle with {cases} cases"
  report("{name}, settled", settled - started, is_settled)
    & report("{name}, useless stores", searched - settled, useless == [])
    & report("{name}, fitted", fitted - searched, (fit.slot_count, fit.spill_cost) == (4939, 9878))
}

fn all_pass() -> Bool {
  var is_passing = true
  for cases in [10, 64, 100] {
    for order in Order.all { is_passing &= backtrack_passes(cases, size, order) }
  }

  is_passing &= backtrack_passes(64, size / 2, :strided)
  is_passing &= comb_passes(49)
  for cases in [64, 200] {
    is_passing &= trickle_passes(cases, :forward)
    is_passing &= trickle_passes(cases, :strided)
  }

  is_passing
}

fn main() -> u8 {
  text = Env.args().first() else return if all_pass() { 0 } else { 1 }
  cases = Size.of(text.to_int() else -1) else {
    Log.line("the number of cases has to be a whole number")
    return 2
  }

  if trickle_passes(cases, :forward) { 0 } else { 1 }
}
