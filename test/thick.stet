// Times shaders that are drawn at random, up to the limits in README.md: 5,000 blocks and
// variables, 250,000 instructions and a million switch cases. The arguments are a seed, and then
// the most cases that a block may have.
import liveness { Shader }
import random
import ./load/thickets { Body, Reach, Thicket }
import ./timing

const size = timing.full_size
const budget = 64  // Few enough registers that fit has to spill, which is the most work.

// Prints the times, and returns false if one is late.
fn passes(shader: Shader) -> Bool {
  started = Clock.monotonic()
  dead = liveness.analyze(shader).dead_stores()
  settled = Clock.monotonic()
  useless = liveness.useless_stores(shader)
  searched = Clock.monotonic()
  slots = liveness.fit(shader, budget).slot_count
  fitted = Clock.monotonic()
  Console.print(
    "  settled with {dead.size} dead stores in {settled - started}"
      + ", found {useless.size} useless stores in {searched - settled}"
      + ", fitted with {slots} slots in {fitted - searched}"
  )

  timing.is_in_time(max(settled - started, max(searched - settled, fitted - searched)))
}

fn main() -> u8 {
  args = Env.args()
  numbers = args.filter_map(text => Size.of(try text.to_int()))
  if numbers.size != args.size or args.size > 2 or numbers.get(1) == 0 {
    Log.line("usage: thick [SEED [CASES]]")
    return 2
  }

  var rng = random.new(u64(numbers.first() else 1)), is_passing = true
  for body in Body.all {
    for reach in Reach.all {
      var thicket = Thicket.draw(body, reach, edit rng)
      if numbers.get(1) is some(most) { thicket.cases = min(thicket.cases, most) }
      Console.print("{thicket}")
      is_passing &= passes(thicket.build(size, edit rng))
    }
  }

  if is_passing { 0 } else { 1 }
}
