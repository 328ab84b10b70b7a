// Times shaders that are drawn at random, up to the limits in README.md: 5,000 blocks and
// variables, 250,000 instructions and a million switch cases. The argument is a seed.
import liveness { Shader }
import random
import ./load/thickets { Body, Reach, Thicket }

const size = 5000

// Each call should take about a second at most. This leaves room for a slow or busy machine.
const time_limit = 3s

// Prints the time, and returns false if it's late.
fn passes(shader: Shader) -> Bool {
  started = Clock.monotonic()
  useless = liveness.useless_stores(shader)
  spent = Clock.monotonic() - started
  Console.print("  found {useless.size} useless stores in {spent}")
  if spent > time_limit { Log.line("that took more than {time_limit}") }
  spent <= time_limit
}

fn main() -> u8 {
  seed = if Env.args().first() is some(text) { text.to_u64() } else { 1 }
  var rng = random.new(seed else {
    Log.line("the seed has to be a number")
    return 2
  })

  var is_passing = true
  for body in Body.all {
    for reach in Reach.all {
      thicket = Thicket.draw(body, reach, edit rng)
      Console.print("{thicket}")
      is_passing &= passes(thicket.build(size, edit rng))
    }
  }

  if is_passing { 0 } else { 1 }
}
