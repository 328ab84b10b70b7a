// The harm that a compiler must never come to by acting on the answers. These claims don't mention
// liveness. All but left_after_stripping compare what two versions of a shader do when they're run.

part proofs/runs, proofs/fitted_runs

import ./bit_set { BitSet }
import ./fit_meaning
import ./held
import ./layout { Layout }
import ./liveness { Clashes, Fitted, Pin, analyze, fit, useless_stores }
import ./meaning { leads_to, target_of }
import ./moves
import ./shader { Block, Exit, Instruction, Place, Shader, Variable, entry_block }

// Dropping the stores that are listed as dead never changes what a shader does.
pub fn without_dead_stores(shader: Shader) -> Shader {
  spec separate = range_list(0, shader.variable_names.size)
  claim every route: List<u32> {
    every start: Machine {
      if is_route(shader.blocks, route) {
        identical(
          run(result.blocks, route, separate, start).seen,
          run(shader.blocks, route, separate, start).seen,
        )
      }
    }
  }

  claim every n, block in shader.blocks { result.blocks.get(n)?.exit == block.exit }

  var stripped = copy shader
  dead = analyze(shader).dead_stores()
  stripped.remove_instructions(dead)
  proof meaning.dead_are_useless(shader.blocks, dead)
  prove every route: List<u32> {
    every start: Machine {
      if is_route(shader.blocks, route) {
        identical(
          run(stripped.blocks, route, separate, start).seen,
          run(shader.blocks, route, separate, start).seen,
        )
      }
    }
  } by {
    if is_route(shader.blocks, route) {
      runs_agree(shader, stripped.blocks, dead, route, separate, start, start)
    }
  }

  stripped
}

// Nor does dropping those that are listed as useless.
pub fn without_useless_stores(shader: Shader) -> Shader {
  spec separate = range_list(0, shader.variable_names.size)
  claim every route: List<u32> {
    every start: Machine {
      if is_route(shader.blocks, route) {
        identical(
          run(result.blocks, route, separate, start).seen,
          run(shader.blocks, route, separate, start).seen,
        )
      }
    }
  }

  claim every n, block in shader.blocks { result.blocks.get(n)?.exit == block.exit }

  var stripped = copy shader
  useless = useless_stores(shader)
  stripped.remove_instructions(useless)
  prove every route: List<u32> {
    every start: Machine {
      if is_route(shader.blocks, route) {
        identical(
          run(stripped.blocks, route, separate, start).seen,
          run(shader.blocks, route, separate, start).seen,
        )
      }
    }
  } by {
    if is_route(shader.blocks, route) {
      runs_agree(shader, stripped.blocks, useless, route, separate, start, start)
    }
  }

  stripped
}

// Nor does any sharing of registers between variables that aren't listed as clashing. Only the
// variables that are listed as live at the entry need to be given their values there.
pub fn clashes_and_preset(shader: Shader) -> (Clashes, BitSet) {
  claim every registers: List<Int> {
    every route: List<u32> {
      if is_route(shader.blocks, route) and keeps_apart(registers, result.0, shader) {
        can_share(shader, registers, result.1, route)
      }
    }
  }

  analysis = analyze(shader)
  clashes = analysis.clashes()
  preset = copy analysis.live_in(entry_block)
  prove every registers: List<Int> {
    every route: List<u32> {
      if is_route(shader.blocks, route) and keeps_apart(registers, clashes, shader) {
        can_share(shader, registers, preset, route)
      }
    }
  } by {
    if is_route(shader.blocks, route) and keeps_apart(registers, clashes, shader) {
      sharing_agrees(shader, registers, route, preset)
    }
  }

  (clashes, preset)
}

// Whether each variable has a register, and no two that are listed as clashing have the same one.
pub spec fn keeps_apart(registers: [Int], clashes: Clashes, shader: Shader) -> Bool {
  registers.size == shader.variable_names.size and every a in 0..registers.size {
    every b in 0..registers.size { registers[a] != registers[b] or not clashes.holds(a, b) }
  }
}

// Whether the shader does the same in these registers as with one for each variable.
pub spec fn can_share(shader: Shader, registers: [Int], preset: BitSet, route: [u32]) -> Bool {
  opaque
  count = shader.variable_names.size
  separate = range_list(0, count)
  identical(
    run(shader.blocks, route, registers, loaded(registers, count, preset)).seen,
    run(shader.blocks, route, separate, loaded(separate, count, none)).seen,
  )
}

// A value is the whole story of how it was made, so two are only equal if they would be whatever
// the operations meant.
pub spec type Value = junk | given(Int) | made(Instruction, List<Value>)

// What's seen is each output and each selector, in order. So two runs that see the same along every
// route also choose the same route.
pub spec data Machine { registers: SpecMap<Int, Value>, seen: List<Value> }

// Whether a run can go through these blocks.
pub spec fn is_route(blocks: [Block], route: [u32]) -> Bool {
  route.size > 0
    and route[0] == 0
    and (every block in route { block < blocks.size })
    and every n in 1..route.size { leads_to(blocks[route[n - 1]].exit, route[n]) }
}

// Variable v is kept in register number registers[v].
pub spec fn run(blocks: [Block], route: [u32], registers: [Int], start: Machine) -> Machine {
  last = route.last() else return start
  block = blocks.get(last) else return start
  before = run(blocks, route[..route.size - 1], registers, start)
  before.after_all(block.instructions, registers).after_exit(block.exit, registers)
}

// Gives their values to the variables below end, or just those that are in the set.
pub spec fn loaded(registers: [Int], end: Int, only: BitSet?) -> Machine {
  if not (0 < end <= min(registers.size, 1 << 56)) {
    return Machine { registers: SpecMap<Int, Value>(), seen: [] }
  }

  before = loaded(registers, end - 1, only)
  if only is some(set) and not set.has(end - 1) {
    before
  } else {
    before.with_value(end - 1, :given(end - 1), registers)
  }
}

spec fn Machine.value_of(self, v: Int, registers: [Int]) -> Value {
  register = registers.get(v) else return :junk
  @registers.get(register) else :junk
}

spec fn Machine.with_value(self, v: Int, value: Value, registers: [Int]) -> Machine {
  register = registers.get(v) else return self
  Machine { ..self, registers: @registers.with_entry(register, value) }
}

spec fn Machine.after_all(self, instructions: [Instruction], registers: [Int]) -> Machine {
  last = instructions.last() else return self
  @after_all(instructions[..instructions.size - 1], registers).after(last, registers)
}

spec fn Machine.after(self, instruction: Instruction, registers: [Int]) -> Machine {
  value: Value = :made(instruction, @operands_of(instruction, registers))
  if instruction is :output(_, _) {
    Machine { ..self, seen: @seen + [value] }
  } else {
    @with_value(target_of(instruction), value, registers)
  }
}

spec fn Machine.operands_of(self, instruction: Instruction, registers: [Int]) -> [Value] {
  match instruction {
    :constant(_, _) | :input(_, _) => []
    :move(_, a) | :unary(_, _, a) | :sample(_, _, a) | :output(_, a) => [
      @value_of(Int(a), registers),
    ]
    :binary(_, _, a, b) => [@value_of(Int(a), registers), @value_of(Int(b), registers)]
    :mix(_, a, b, c) => [
      @value_of(Int(a), registers),
      @value_of(Int(b), registers),
      @value_of(Int(c), registers),
    ]
  }
}

spec fn Machine.after_exit(self, exit: Exit, registers: [Int]) -> Machine {
  if exit is :branch(a, _, _) | :switch(a, _, _) {
    Machine { ..self, seen: @seen + [@value_of(Int(a), registers)] }
  } else {
    self
  }
}

// One round of stripping is enough, since it leaves no store useless or dead.
pub fn left_after_stripping(shader: Shader) -> List<Place> {
  claim result.is_empty()

  var stripped = copy shader
  useless = useless_stores(shader)
  stripped.remove_instructions(useless)
  prove every b, block in stripped.blocks {
    every i in 0..block.instructions.size {
      not meaning.is_useless_store(stripped.blocks, b, i)
        and not meaning.is_dead_store(stripped.blocks, b, i)
    }
  } by {
    meaning.stripping_leaves_none(stripped.blocks, shader.blocks, useless, b)
  }

  left = useless_stores(stripped) + analyze(stripped).dead_stores()
  prove if left.size > 0 { meaning.is_instruction(stripped.blocks, left[0]) }
  left
}

// A fitted shader does just what the original does. Only the variables that are live at the entry
// need to be given their values in their homes, and the rest may hold anything.
pub fn fitted_into(shader: Shader, budget: Int, pins: [Pin], weights: [Int]?) -> (Fitted, BitSet) {
  claim if succeeds {
    every route: List<u32> {
      every start: Machine {
        every fitted_start: Machine {
          if is_route(shader.blocks, route)
              and are_given_alike(fitted_start, start, result.0, result.1) {
            identical(
              run_as_written(result.0.shader.blocks, route, fitted_start).seen,
              run_as_written(shader.blocks, route, start).seen,
            )
          }
        }
      }
    }
  }

  // So the two have the same routes, and pick the same one for the same selectors.
  claim if succeeds {
    result.0.shader.blocks.size == shader.blocks.size and every n, block in shader.blocks {
      choose_alike(result.0.shader.blocks[n].exit, block.exit)
    }
  }

  fitted = fit(shader, budget, pins, weights)
  preset = copy analyze(shader).live_in(entry_block)
  spec layout = moves.layout_of(fitted)
  proof moves.named_are_housed(shader.blocks, layout)
  prove every route: List<u32> {
    every start: Machine {
      every fitted_start: Machine {
        if is_route(shader.blocks, route) and are_given_alike(fitted_start, start, fitted, preset) {
          identical(
            run_as_written(fitted.shader.blocks, route, fitted_start).seen,
            run_as_written(shader.blocks, route, start).seen,
          )
        }
      }
    }
  } by {
    if is_route(shader.blocks, route) and are_given_alike(fitted_start, start, fitted, preset) {
      fitted_runs_agree(fitted.shader.blocks, shader.blocks, layout, route, fitted_start, start)
    }
  }

  (fitted, preset)
}

pub spec fn are_given_alike(
  machine: Machine,
  plain: Machine,
  fitted: Fitted,
  preset: BitSet,
) -> Bool {
  identical(machine.seen, plain.seen) and every v in 0..fitted.homes.size {
    if preset.has(v) {
      identical(machine.at(moves.home_number(v, moves.layout_of(fitted))), plain.at(v))
    }
  }
}

// Whether the exits are the same, apart perhaps from their selectors.
pub spec fn choose_alike(a: Exit, b: Exit) -> Bool {
  match a {
    :branch(_, then, otherwise) => b is :branch(_, x, y) and x == then and y == otherwise
    :switch(_, cases, otherwise) => b is :switch(_, x, y) and x == cases and y == otherwise
    :jump(_) | :finish | :discard => a == b
  }
}

// Fitting renames variables and adds moves. So in this kind of run, a value doesn't record the
// variables that it was made from, and a move just copies one. Each variable is its own register.
pub spec fn run_as_written(blocks: [Block], route: [u32], start: Machine) -> Machine {
  last = route.last() else return start
  block = blocks.get(last) else return start
  run_as_written(blocks, route[..route.size - 1], start)
    .doing_all(block.instructions)
    .leaving(block.exit)
}

spec fn Machine.at(self, v: Int) -> Value { @registers.get(v) else :junk }

spec fn Machine.doing_all(self, instructions: [Instruction]) -> Machine {
  last = instructions.last() else return self
  @doing_all(instructions[..instructions.size - 1]).doing(last)
}

spec fn Machine.doing(self, instruction: Instruction) -> Machine {
  value = @result_of(instruction)
  if instruction is :output(_, _) {
    Machine { ..self, seen: @seen + [value] }
  } else {
    Machine { ..self, registers: @registers.with_entry(target_of(instruction), value) }
  }
}

spec fn Machine.result_of(self, instruction: Instruction) -> Value {
  match instruction {
    :constant(_, value) => :made(:constant(0, value), [])
    :input(_, slot) => :made(:input(0, slot), [])
    :move(_, a) => @at(Int(a))
    :unary(_, operator, a) => :made(:unary(0, operator, 0), [@at(Int(a))])
    :binary(_, operator, a, b) => :made(:binary(0, operator, 0, 0), [@at(Int(a)), @at(Int(b))])
    :mix(_, a, b, c) => :made(:mix(0, 0, 0, 0), [@at(Int(a)), @at(Int(b)), @at(Int(c))])
    :sample(_, slot, a) => :made(:sample(0, slot, 0), [@at(Int(a))])
    :output(slot, a) => :made(:output(slot, 0), [@at(Int(a))])
  }
}

spec fn Machine.leaving(self, exit: Exit) -> Machine {
  if exit is :branch(a, _, _) | :switch(a, _, _) {
    Machine { ..self, seen: @seen + [@at(Int(a))] }
  } else {
    self
  }
}
