// Times the analysis on large shaders of several shapes, and checks some variables of each against
// a search that follows just that variable. The argument is the number of blocks and of variables.
import liveness { BlockId, Builder, Exit, Instruction, Liveness, Shader, Variable }
import random
import ./load/switches { Switches, Targets }
import ./load/trickles { trickle }
import ./timing

const instructions_per_block = 10
const cases_per_block = 64  // On average, once switches have been added.
const variables_checked = 40
const budget = 64  // Few enough registers that fit has to spill, which is the most work.

type Shape =
  | small_loops
  | nested_loops
  | restarted_loops
  | back_and_forth
  | overlapping_loops
  | wide_switch
  | tangle

fn exit_of(shape: Shape, at: Int, size: Int, selector: Variable, edit rng: random.Rng) -> Exit {
  if at == size - 1 { return :finish }

  next = BlockId(at + 1)
  other = match shape {
    :small_loops => if at % 8 == 7 { at - 7 } else { min(at + 2, size - 1) }
    // The first half are the loops' heads, and each leaves for the block that repeats its parent.
    :nested_loops | :restarted_loops => {
      if at < size / 2 { return :branch(selector, next, BlockId(size - 1 - at)) }
      head = BlockId(size - 2 - at)
      if shape == :restarted_loops and at == size / 2 { return :branch(selector, head, BlockId(0)) }
      return :jump(head)
    }
    :back_and_forth => max(at - 1, 0)
    :overlapping_loops => max(at - rng.below(6), 0)
    :wide_switch => {
      if at > 0 { return :jump(BlockId(0)) }
      return :switch(selector, List.filled_by(size, n => BlockId(n)), next)
    }
    :tangle => rng.below(size)
  }

  :branch(selector, next, BlockId(other))
}

// Each variable is read in about one block and written in about one other, both chosen at random,
// so it's live across much of the shader. The other instructions work on a few temporaries.
fn generate(shape: Shape, size: Int) -> Shader {
  var rng = random.new(1), builder = Builder()
  variables = List.filled_by(size, n => builder.variable("v{n}"))
  blocks = List.filled_by(size, n => builder.block("b{n}"))

  // This makes the restart a shortcut in the graph that no variable is live along.
  if shape == :restarted_loops {
    for variable in variables { builder.add(blocks[0], :constant(variable, 0.0)) }
  }

  for at, block in blocks {
    builder.add(block, :move(variables[0], variables[rng.below(size)]))
    for n in 1..instructions_per_block - 1 {
      builder.add(block, :binary(variables[n], :add, variables[n - 1], variables[rng.below(n)]))
    }

    last = variables[instructions_per_block - 2]
    builder.add(block, :move(variables[rng.below(size)], last))
    builder.set_exit(block, exit_of(shape, at, size, last, edit rng))
  }

  builder.build()
}

// Searches backward from the blocks that read the variable, and stops at those that write it.
fn blocks_where_live(shader: Shader, variable: Variable) -> List<Bool> {
  var predecessors = List.filled(shader.blocks.size, List<Int>())
  var is_written = List.filled(shader.blocks.size, false), unexplored = List<Int>()
  for at, block in shader.blocks {
    block.exit.each_successor(next => predecessors[Int(next)].push(at))
    for instruction in block.instructions {
      instruction.each_read(operand => {
        if operand == variable and not is_written[at] { unexplored.push(at) }
      })

      if instruction.target() == variable { is_written[at] = true }
    }

    if block.exit.selector() == variable and not is_written[at] { unexplored.push(at) }
  }

  var is_live = List.filled(shader.blocks.size, false)
  while unexplored.pop() is some(at) {
    if is_live[at] { continue }
    is_live[at] = true
    unexplored.append(predecessors[at].filter(before => not is_written[before]))
  }

  is_live
}

fn is_right(shader: Shader, analysis: Liveness, variable: Variable) -> Bool {
  blocks_where_live(shader, variable)
    == List.filled_by(shader.blocks.size, at => analysis.live_in(BlockId(at)).has(Int(variable)))
}

// Prints the times, and returns false if an answer is wrong or late.
fn passes(name: Str, shader: Shader) -> Bool {
  started = Clock.monotonic()
  analysis = liveness.analyze(shader)
  settled = Clock.monotonic()
  dead = analysis.dead_stores()
  clashes = analysis.clashes()
  compared = Clock.monotonic()
  pairs = clashes.pairs()
  listed = Clock.monotonic()
  useless = liveness.useless_stores(shader)
  searched = Clock.monotonic()
  slots = liveness.fit(shader, budget).slot_count
  fitted = Clock.monotonic()
  Console.print(
    "{name.pad_end(28)} settled in {settled - started}, found {dead.size} dead"
      + " stores and the clashes in {compared - settled}, listed {pairs.size} in {listed - compared}"
      + ", found {useless.size} useless stores in {searched - listed}"
      + ", fitted with {slots} slots in {fitted - searched}"
  )

  size = shader.variable_names.size
  for n in 0..variables_checked {
    variable = Variable(n * (size - 1) / (variables_checked - 1))
    if not is_right(shader, analysis, variable) {
      Log.line("the search disagrees about variable {variable}")
      return false
    }
  }

  if not Set.of(useless).has_all(Set.of(dead)) {
    Log.line("a dead store isn't listed as useless")
    return false
  }

  timing.is_in_time(max(compared - started, max(searched - listed, fitted - searched)), size)
}

// The same, and then with switches of every kind added, in numbers that are drawn at random.
fn passes_with_any_switches(name: Str, shader: Shader, edit rng: random.Rng) -> Bool {
  var is_passing = passes(name, shader)
  for targets in Targets.all {
    drawn = Switches.draw(cases_per_block * shader.blocks.size, targets, edit rng)
    variant = "  {drawn.count} of {drawn.cases} {targets.name}"
    is_passing &= passes(variant, drawn.added_to(shader, edit rng))
  }

  is_passing
}

fn main() -> u8 {
  size = timing.size_argument(least: variables_checked) else return 2
  var rng = random.new(1), is_passing = true
  for shape in Shape.all {
    is_passing &= passes_with_any_switches(shape.name, generate(shape, size), edit rng)
  }

  is_passing &= passes_with_any_switches("trickle", trickle(size), edit rng)
  widest = Switches { count: 100, cases: size, targets: :consecutive }
  is_passing &= passes("  100 to every later block", widest.added_to(trickle(size), edit rng))
  if is_passing { 0 } else { 1 }
}
