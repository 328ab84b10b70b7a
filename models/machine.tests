// Runs a shader, to show whether a change to it can be seen from outside. Every operation is a hash
// of its operands, so reading one wrong value spoils everything that's computed from it.

import ../shader { Shader, Variable, entry_block }

// A random shader may loop forever.
const max_blocks_run = 60

// Returns the outputs and the blocks that a run goes through. Variable n is kept in registers[n].
// The variables in preset are given values of their own first, and the other registers hold junk.
pub fn run(shader: Shader, registers: [Int], seed: Int, preset: [Int] = []) -> List<u64> {
  run_given(shader, registers, seed, preset.map(n => (Variable(n), n)))
}

// The same, but each of these variables is given the value that goes with the number beside it.
pub fn run_given(
  shader: Shader,
  registers: [Int],
  seed: Int,
  given: [(Variable, Int)],
) -> List<u64> {
  var machine = Machine {
    registers,
    values: List.filled_by(registers.size, n => hash([1, u64(seed), u64(n)])),
  }

  for (variable, n) in given { machine.set(variable, [2, u64(seed), u64(n)]) }

  var seen = List<u64>(), at = entry_block
  for step in 0..max_blocks_run {
    seen.push(u64(at))
    block = shader.block(at)
    for instruction in block.instructions {
      match instruction {
        :constant(v, value) => machine.set(v, [3, u64(value.bits())])
        :input(v, slot) => machine.set(v, [4, u64(seed), slot])
        :move(v, a) => machine.values[registers[Int(v)]] = machine.get(a)
        :unary(v, _, a) => machine.set(v, [5, machine.get(a)])
        :binary(v, _, a, b) => machine.set(v, [6, machine.get(a), machine.get(b)])
        :mix(v, a, b, c) => machine.set(v, [7, machine.get(a), machine.get(b), machine.get(c)])
        :sample(v, _, a) => machine.set(v, [8, machine.get(a)])
        :output(_, a) => seen.push(machine.get(a))
      }
    }

    // A choice depends on the step too, so that a loop doesn't always go the same way.
    at = match block.exit {
      :jump(next) => next
      :branch(v, then, otherwise) => if machine.choose(v, step, 2) == 0 { then } else { otherwise }
      :switch(v, cases, otherwise) =>
        cases.get(machine.choose(v, step, cases.size + 1)) else otherwise
      :finish | :discard => break
    }
  }

  seen
}

// Compares a few runs of two shaders that have the same variables, each in a register of its own.
pub fn expect_same_runs(shader: Shader, original: Shader) {
  registers = List.filled_by(shader.variable_names.size, n => n)
  for seed in 0..4 {
    expect run(shader, registers, seed) == run(original, registers, seed)
  }
}

type Machine { registers: [Int], values: List<u64> }

fn Machine.get(self, variable: Variable) -> u64 { @values[@registers[Int(variable)]] }

fn Machine.set(edit self, variable: Variable, operands: [u64]) {
  @values[@registers[Int(variable)]] = hash(operands)
}

fn Machine.choose(self, selector: Variable, step: Int, choices: Int) -> Int {
  Int(hash([@get(selector), u64(step)]) % u64(choices))
}

fn hash(parts: [u64]) -> u64 {
  var state: u64 = 0
  for part in parts {
    state = ((state ^ part) *% 0x9e37_79b9_7f4a_7c15).rotate_left(29)
  }

  state
}
