// The rules for a fitted shader, checked one at a time and with no thought for speed. Many answers
// are right, so this judges one, and doesn't work one out. It takes its clashes from the plain
// analysis.

import ../bit_set { BitSet }
import ../liveness { Block, Exit, Fitted, Home, Instruction, Pin, Shader, Variable }
import ./machine
import ./plain
import ./slow_search { reads, written_by }
import ./spare_loads { Line, without_spare_loads }

pub type Rules {
  shader: read Shader,
  budget: Int,
  rows: List<BitSet>,
  preset: List<Int>,  // The variables that are live at the entry.
  costs: List<Int>,
  pins: List<Pin>,
}

pub fn Rules.new(shader: Shader, budget: Int, pins: [Pin], weights: [Int]) -> Rules {
  var costs = List.filled(shader.variable_names.size, 0)
  for number, block in shader.blocks {
    var named = block.instructions.flat_map(reads) + block.instructions.filter_map(written_by)
    if block.exit is :branch(selector, _, _) | :switch(selector, _, _) { named.push(selector) }
    for variable in named { costs[Int(variable)] += weights[number] }
  }

  live = plain.live_sets(shader)
  rows = plain.clashes(shader, live)
  preset = live[0][0].members().list()
  Rules {
    shader,
    budget,
    rows,
    preset,
    pins: pins.filter(pin => costs[Int(pin.variable)] > 0),
    costs,
  }
}

fn below(end: Int) -> List<Int> { List.filled_by(end, n => n) }

fn Rules.is_pinned(self, v: Int) -> Bool { @pins.any(pin => Int(pin.variable) == v) }

pub fn Rules.has_clashing_pins(self) -> Bool {
  @pins.any(one => @pins.any(other => {
    one.register == other.register and @rows[Int(one.variable)].has(Int(other.variable))
  }))
}

pub fn Rules.registers_without_pin(self) -> List<Int> {
  below(@budget).filter(register => @pins.all(pin => pin.register != register))
}

// Whether the unpinned variables can't all be taken away, one at a time.
pub fn Rules.may_spill(self) -> Bool {
  var left = below(@costs.size).filter(v => @costs[v] > 0)
  while left.find_where(v => not @is_pinned(v) and left.count(w => @rows[v].has(w)) < @budget)
      is some(at) {
    _ = left.remove(at)
  }

  not left.all(v => @is_pinned(v))
}

pub fn Rules.expect_homes(self, fitted: Fitted) {
  homes = fitted.homes
  expect homes.map(home => home is not none) == @costs.map(cost => cost > 0)
  for pin in @pins {
    expect homes[Int(pin.variable)] == Home.register(pin.register)
  }

  spilled = below(homes.size).filter(v => homes[v] is some(:slot(_)))
  expect fitted.spill_cost == spilled.sum(v => @costs[v])
  var scratch = List<Int>()
  if not spilled.is_empty() {
    scratch = copy @registers_without_pin().last_items(3)
    expect scratch.size == 3 and @may_spill()
  }

  expect fitted.scratch.map(register => Int(register)) == scratch
  for v, maybe_home in homes {
    home = maybe_home else continue
    sharers = @sharers(v, homes)
    expect not sharers.has(home)
    match home {
      :register(own) => {
        expect own < @budget and not scratch.has(own)
        if @is_pinned(v) { continue }
        for lower in 0..own { expect scratch.has(lower) or sharers.has(:register(lower)) }
      }
      :slot(own) => {
        for lower in 0..own { expect sharers.has(:slot(lower)) }
        for register in 0..@budget {
          if scratch.has(register) { continue }
          others = sharers.get(:register(register)) else []
          expect others.any(w => @is_pinned(w)) or others.sum(w => @costs[w]) >= @costs[v]
        }
      }
    }
  }
}

// The fitted shader is the original in its homes, with just the moves that it needs.
pub fn Rules.expect_shader(self, fitted: Fitted) {
  scratch = @registers_without_pin().last_items(3).map(register => "r{register}")
  homes = fitted.homes.map(home => if home is some(found) { "{found}" } else { "-" })
  expect fitted.shader.blocks.map(block => block.name) == @shader.blocks.map(block => block.name)
  with_every_load = @shader.blocks.map(block => rewritten(block, homes, scratch))
  var words = Set<Text>()
  for number, expected in without_spare_loads(with_every_load, @shader) {
    expect lines_of(fitted.shader, number) == expected
    for line in with_every_load[number] { words.extend(line.text.words().map(word => "{word}")) }
  }

  expect fitted.shader.variable_names
    == below(fitted.register_count).map(n => "r{n}") + below(fitted.slot_count).map(n => "s{n}")
  expect fitted.register_count <= @budget
  expect fitted.register_count == 0 or words.has("r{fitted.register_count - 1}")
  expect fitted.slot_count == 0 or words.has("s{fitted.slot_count - 1}")
}

fn rewritten(block: Block, homes: [Text], scratch: [Text]) -> List<Line> {
  var lines = List<Line>()
  for instruction in block.instructions {
    if instruction is :move(to, from) {
      (left, right) = (homes[Int(to)], homes[Int(from)])
      if left.starts_with("s") and right.starts_with("s") {
        _ = load([from], homes, scratch, edit lines)
        lines.push(store(to, homes, scratch))
      } else {
        lines.push(Line { text: "{left} = {right}", effects: [:changes(to)] })
      }

      continue
    }

    operands = load(reads(instruction), homes, scratch, edit lines)
    target = written_by(instruction)
    if target is some(v) and homes[Int(v)].starts_with("s") {
      text = line_of(instruction, scratch[0], operands)
      lines.append([Line { text, effects: [:overwrites(scratch[0])] }, store(v, homes, scratch)])
    } else {
      lines.push(Line { text: line_of(instruction, target.map(v => homes[Int(v)]), operands) })
    }
  }

  selector = load(selectors(block.exit), homes, scratch, edit lines)
  lines + [Line { text: exit_line(block.exit, selector) }]
}

// Adds the loads for these operands, and returns the register that each is then in.
fn load(
  operands: [Variable],
  homes: [Text],
  scratch: [Text],
  edit lines: List<Line>,
) -> List<Text> {
  var loaded = Map<Variable, Text>()
  for v in operands {
    if homes[Int(v)].starts_with("s") and not loaded.has(v) {
      register = scratch[loaded.size]
      lines.push(Line { text: "{register} = {homes[Int(v)]}", effects: [:loads(register, v)] })
      loaded[v] = copy register
    }
  }

  operands.map(v => loaded.get(v) else homes[Int(v)])
}

fn store(v: Variable, homes: [Text], scratch: [Text]) -> Line {
  Line { text: "{homes[Int(v)]} = {scratch[0]}", effects: [:stores(scratch[0], v), :changes(v)] }
}

// Writes out a block's instructions, and then its exit.
pub fn lines_of(shader: Shader, number: Int) -> List<Text> {
  block = shader.blocks[number]
  names = shader.variable_names
  lines = block.instructions.map(instruction => {
    target = written_by(instruction).map(v => names[Int(v)])
    line_of(instruction, target, reads(instruction).map(v => names[Int(v)]))
  })

  lines + [exit_line(block.exit, selectors(block.exit).map(v => names[Int(v)]))]
}

fn line_of(instruction: Instruction, target: Text?, operands: [Text]) -> Text {
  operation: List<Text> = match instruction {
    :constant(_, value) => ["{value}"]
    :input(_, slot) => ["input {slot}"]
    :move(_, _) => []
    :unary(_, operator, _) => [operator.name]
    :binary(_, operator, _, _) => [operator.name]
    :mix(_, _, _, _) => ["mix"]
    :sample(_, slot, _) => ["sample {slot}"]
    :output(slot, _) => ["output {slot}"]
  }

  (if target is some(name) { "{name} = " } else { "" }) + (operation + operands).join(" ")
}

fn selectors(exit: Exit) -> List<Variable> {
  if exit is :branch(selector, _, _) | :switch(selector, _, _) { [selector] } else { [] }
}

fn exit_line(exit: Exit, selector: [Text]) -> Text {
  match exit {
    :jump(next) => "jump {next}"
    :branch(_, then, otherwise) => "branch {selector[0]} {then} {otherwise}"
    :switch(_, cases, otherwise) => "switch {selector[0]} {cases} {otherwise}"
    :finish => "finish"
    :discard => "discard"
  }
}

// Only the variables that are live at the entry are given values, and everything else holds junk.
pub fn Rules.expect_same_runs(self, fitted: Fitted) {
  given = @preset.map(v => (fitted.variable_for(Variable(v)) else never, v))
  for seed in 0..3 {
    expect machine.run_given(fitted.shader, below(fitted.shader.variable_names.size), seed, given)
      == machine.run(@shader, below(@shader.variable_names.size), seed, @preset)
  }
}

// Returns the variables that clash with this one, by their homes.
fn Rules.sharers(self, v: Int, homes: [Home?]) -> Map<Home, List<Int>> {
  var found = Map<Home, List<Int>>()
  for w in @rows[v].members() {
    found.get_or_insert(homes[w] else panic("a variable that clashes has no home"), []).push(w)
  }

  found
}
