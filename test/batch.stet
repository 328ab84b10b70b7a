// Times a compiler's batch of shaders, and checks a digest of the answers. The arguments are how
// often to repeat the batch, and then "scattered" to declare the locals among the temporaries.
import liveness { BlockId, Place, Variable }
import ./load/plans { Numbering, Plan, Sizes }

type Kind = small | large | unrolled
type Phase = build | analyze | dead_stores | remove | live_before | clashes | members | pairs

fn plans_of(kind: Kind, numbering: Numbering) -> List<Plan> {
  sizes = match kind {
    :small => List.filled_by(2000, n => {
      Sizes { blocks: 48, variables: 200, instructions: 360, locals: 60 + n % 30 }
    })
    :large => List.filled_by(10, n => Sizes {
      blocks: 2000 + 3000 * n / 9,
      variables: 7000 + 13_000 * n / 9,
      instructions: 13_000 + 19_000 * n / 9,
      locals: 140 + 40 * (7 * n % 10),
    })
    :unrolled => List.filled_by(2, n => {
      Sizes { blocks: 1, variables: 6000, instructions: 8000, locals: 100 + 200 * n }
    })
  }

  List.filled_by(sizes.size, seed => Plan(seed, sizes[seed], numbering))
}

data Totals {
  blocks: Int = 0,
  variables: Int = 0,
  instructions: Int = 0,
  rounds: Int = 0,
  dropped: Int = 0,
  live: Int = 0,
  member_sum: Int = 0,
  pairs: Int = 0,
  pair_sum: Int = 0,
}

fn Totals.digest(self) -> Int {
  @rounds + @dropped + @live + @member_sum + @pairs + @pair_sum
}

// These came from the package before it was tuned.
table expected_digest(kind: Kind, numbering: Numbering) -> Int {
  :small    | :locals_first => 2_400_875_909
  :large    | :locals_first => 275_901_256_595
  :unrolled | :locals_first => 4_101_961_541
  :small    | :scattered    => 2_827_097_134
  :large    | :scattered    => 513_715_835_872
  :unrolled | :scattered    => 7_613_730_322
}

type Stopwatch { last: MonotonicTime, spent: List<Duration> = List.filled(Phase.all.size, 0s) }

// Charges the time since the last call to this phase.
fn Stopwatch.end(edit self, phase: Phase) {
  now = Clock.monotonic()
  @spent[Int(phase)] += now - @last
  @last = now
}

fn compile(plan: Plan, edit totals: Totals, edit stopwatch: Stopwatch) {
  var shader = plan.build()
  totals.blocks += shader.blocks.size
  totals.variables += shader.variable_names.size
  totals.instructions += shader.blocks.sum(block => block.instructions.size)
  stopwatch.end(:build)

  loop {
    round = liveness.analyze(shader)
    stopwatch.end(:analyze)
    dead = round.dead_stores()
    stopwatch.end(:dead_stores)
    if dead.is_empty() { break }
    shader.remove_instructions(dead)
    totals.rounds += 1
    totals.dropped += dead.size
    stopwatch.end(:remove)
  }

  analysis = liveness.analyze(shader)
  stopwatch.end(:analyze)
  for number, block in shader.blocks {
    for index in 0..block.instructions.size {
      totals.live += analysis.live_before(Place { block: BlockId(number), index }).count()
    }
  }

  stopwatch.end(:live_before)
  clashes = analysis.clashes()
  stopwatch.end(:clashes)
  totals.member_sum += sum_members(clashes, shader.variable_names.size)
  stopwatch.end(:members)
  pairs = clashes.pairs()
  totals.pairs += pairs.size
  for n in 0..pairs.size by 1009 { totals.pair_sum += 3 * Int(pairs[n].0) + Int(pairs[n].1) }
  stopwatch.end(:pairs)
}

fn sum_members(clashes: liveness.Clashes, variable_count: Size) -> Int {
  var sum = 0
  for number in 0..variable_count {
    for other in clashes.of(Variable(number)).members() { sum += other }
  }

  sum
}

fn main() -> u8 {
  args = Env.args()
  repeats = if args.first() is some(text) { text.to_int() else 0 } else { 1 }
  if repeats < 1 or args.size > 2 or (args.size == 2 and args[1] != "scattered") {
    Log.line("usage: batch [REPEATS [scattered]]")
    return 2
  }

  numbering: Numbering = if args.size == 2 { :scattered } else { :locals_first }
  var overall = 0s
  for kind in Kind.all {
    batch = plans_of(kind, numbering)
    var stopwatch = Stopwatch { last: Clock.monotonic() }, totals = Totals {}
    for _ in 0..repeats {
      totals = Totals {}
      for plan in batch { compile(plan, edit totals, edit stopwatch) }
    }

    Console.print("{kind.name}: {totals}")
    times =
      Phase.all.map(phase => "{phase.name} {milliseconds(stopwatch.spent[Int(phase)] / repeats)}")
    Console.print("  ms: {times.join(", ")}")
    overall += stopwatch.spent.sum()
    if totals.digest() != expected_digest(kind, numbering) {
      Log.line("those aren't the expected answers")
      return 1
    }
  }

  Console.print("{milliseconds(overall / repeats)} ms for a batch")
  0
}

fn milliseconds(time: Duration) -> Text { (1000.0 * time.float_seconds()).to_fixed(1) }
