// The rules for a fitted shader, checked one at a time and with no thought for speed. Many answers
// are right, so this judges one, and doesn't work one out. It takes its clashes from the plain
// analysis.

import ../bit_set { BitSet }
import ../liveness { Fitted, Home, Pin, Shader, Variable }
import ./plain
import ./slow_search { reads, written_by }

pub type Rules {
  shader: read Shader,
  budget: Int,
  rows: List<BitSet>,
  costs: List<Int>,
  pins: List<Pin>,
}

pub fn Rules.new(shader: Shader, budget: Int, pins: [Pin], weights: [Int]) -> Rules {
  var costs = List.filled(shader.variable_names.size, 0)
  for number, block in shader.blocks {
    var named = block.instructions.flat_map(reads) + block.instructions.filter_map(written_by)
    if block.exit is :branch(selector, _, _) | :switch(selector, _, _) { named.push(selector) }
    for variable in named { costs[Int(variable)] += weights[number] }
  }

  rows = plain.clashes(shader, plain.live_sets(shader))
  Rules { shader, budget, rows, pins: pins.filter(pin => costs[Int(pin.variable)] > 0), costs }
}

fn below(end: Int) -> List<Int> { List.filled_by(end, n => n) }

fn Rules.is_pinned(self, v: Int) -> Bool { @pins.any(pin => Int(pin.variable) == v) }

pub fn Rules.has_clashing_pins(self) -> Bool {
  @pins.any(one => @pins.any(other => {
    one.register == other.register and @rows[Int(one.variable)].has(Int(other.variable))
  }))
}

pub fn Rules.registers_without_pin(self) -> List<Int> {
  below(@budget).filter(register => @pins.all(pin => pin.register != register))
}

// Whether the unpinned variables can't all be taken away, one at a time.
pub fn Rules.may_spill(self) -> Bool {
  var left = below(@costs.size).filter(v => @costs[v] > 0)
  while left.find_where(v => not @is_pinned(v) and left.count(w => @rows[v].has(w)) < @budget)
      is some(at) {
    _ = left.remove(at)
  }

  not left.all(v => @is_pinned(v))
}

pub fn Rules.expect_homes(self, fitted: Fitted) {
  homes = fitted.homes
  expect homes.map(home => home is not none) == @costs.map(cost => cost > 0)
  for pin in @pins {
    expect homes[Int(pin.variable)] == Home.register(pin.register)
  }

  spilled = below(homes.size).filter(v => homes[v] is some(:slot(_)))
  expect fitted.spill_cost == spilled.sum(v => @costs[v])
  var scratch = List<Int>()
  if not spilled.is_empty() {
    scratch = copy @registers_without_pin().last_items(3)
    expect scratch.size == 3 and @may_spill()
  }

  for v, maybe_home in homes {
    home = maybe_home else continue
    sharers = @sharers(v, homes)
    expect not sharers.has(home)
    match home {
      :register(own) => {
        expect own < @budget and not scratch.has(own)
        if @is_pinned(v) { continue }
        for lower in 0..own { expect scratch.has(lower) or sharers.has(:register(lower)) }
      }
      :slot(own) => {
        for lower in 0..own { expect sharers.has(:slot(lower)) }
        for register in 0..@budget {
          if scratch.has(register) { continue }
          others = sharers.get(:register(register)) else []
          expect others.any(w => @is_pinned(w)) or others.sum(w => @costs[w]) >= @costs[v]
        }
      }
    }
  }
}

// Returns the variables that clash with this one, by their homes.
fn Rules.sharers(self, v: Int, homes: [Home?]) -> Map<Home, List<Int>> {
  var found = Map<Home, List<Int>>()
  for w in @rows[v].members() {
    found.get_or_insert(homes[w] else panic("a variable that clashes has no home"), []).push(w)
  }

  found
}
