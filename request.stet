// Checks what a caller asks for when fitting a shader into registers, and works out what each
// variable would cost to spill.

pub module

import ./clashes { Clashes }
import ./fit_meaning {
  are_valid_pins, are_valid_weights, cost_before, cost_of, has_pin, is_named, is_valid_request,
  times_named, times_named_in,
}
import ./meaning { clash }
import ./shader { Block, BlockId, Shader, Variable }

pub const max_budget = 65_536
pub const max_weight = 1_000_000_000

// The register that a variable must have.
pub data Pin { variable: Variable, register: Int }

// Names needn't differ, so an error gives a variable's number too.
pub data NamedVariable { variable: Variable, name: Text }

pub type FitError =
  | budget_out_of_range(Int)
  | wrong_weight_count(Size, Size)  // The number of weights, and of blocks.
  | weight_out_of_range(BlockId, Int)
  | pin_on_unknown_variable(Variable)
  | pin_outside_budget(NamedVariable, Int)
  | pinned_twice(NamedVariable, Int, Int)
  | pins_clash(NamedVariable, NamedVariable, Int)
  | budget_too_small(Int)

NamedVariable is Shown {
  fn text(self) -> Text { "variable {@variable} ({@name})" }
}

FitError is Shown {
  fn text(self) -> Text {
    match self {
      :budget_out_of_range(budget) => "the budget is {budget}, and has to be 1 to {max_budget}"
      :wrong_weight_count(weights, blocks) =>
        "each block needs one weight, but there are {weights} for {blocks}"
      :weight_out_of_range(block, weight) =>
        "block {block}'s weight is {weight}, and has to be 1 to {max_weight}"
      :pin_on_unknown_variable(variable) => "there's a pin on undeclared variable {variable}"
      :pin_outside_budget(variable, register) =>
        "{variable} is pinned to r{register}, which is outside the budget"
      :pinned_twice(variable, first, second) =>
        "{variable} is pinned to both r{first} and r{second}"
      :pins_clash(a, b, register) => "{a} and {b} clash, but both are pinned to r{register}"
      :budget_too_small(budget) =>
        "a budget of {budget} is too small, since spilling takes three registers with no pin"
    }
  }
}

// The lists have an item for each variable. One that's never named has a cost of 0, and no pin.
internal type Request {
  pub readonly budget: Size,
  pub readonly clashes: Clashes,
  pub readonly costs: List<Int>,
  pub readonly pinned: List<Size?>,
}
  claim @costs.size == @pinned.size and @pinned.size == @clashes.variable_count()
  claim every v, pin in @pinned {
    if pin is some(register) { register < @budget and @costs[v] > 0 }
  }
  claim are_apart(@pinned, @clashes)
  claim every a in 0..@costs.size {
    every b: Int { @costs[a] > 0 or not @clashes.holds(a, b) }
  }

// Whether no two variables that clash have the same number.
internal spec fn are_apart(numbers: [Size?], clashes: Clashes) -> Bool {
  every a in 0..numbers.size {
    every b in 0..numbers.size {
      numbers[a] is none or numbers[a] != numbers[b] or not clashes.holds(a, b)
    }
  }
}

internal spec fn are_the_clashes(clashes: Clashes, shader: Shader) -> Bool {
  clashes.variable_count() == shader.variable_names.size and every a: Int {
    every b: Int { clashes.holds(a, b) == clash(shader.blocks, a, b) }
  }
}

internal spec fn Request.describes(self, shader: Shader, pins: [Pin], weights: [Int]?) -> Bool {
  are_the_clashes(@clashes, shader)
    and (every v, cost in @costs {
      cost == cost_of(shader.blocks, weights, v) and (cost > 0) == is_named(shader.blocks, v)
    })
    and (every pin in pins {
      if is_named(shader.blocks, Int(pin.variable)) { has_number(@pinned, pin) }
    })
    and every v, pin in @pinned {
      if pin is some(register) { has_pin(pins, v, register) }
    }
}

internal fn Request.new(
  shader: Shader,
  take clashes: Clashes,
  budget: Int,
  pins: [Pin],
  weights: [Int]?,
) -> Request fails FitError {
  proved require are_the_clashes(clashes, shader)
  claim succeeds == is_valid_request(shader, budget, pins, weights)
  claim if succeeds {
    result.budget == budget and result.describes(shader, pins, weights)
  }

  if not (1 <= budget <= max_budget) { fail :budget_out_of_range(budget) }
  if weights is some(given) { check_weights(given, shader.blocks.size) }

  costs = costs_of(shader, weights)
  prove every v, cost in costs { (cost > 0) == is_named(shader.blocks, v) } by {
    fit_meaning.named_has_a_cost(shader.blocks, weights, shader.blocks.size, v)
  }

  prove every a: Int {
    every b: Int {
      if clash(shader.blocks, a, b) { is_named(shader.blocks, a) and is_named(shader.blocks, b) }
    }
  } by {
    fit_meaning.clashing_are_named(shader.blocks, a, b)
  }

  checked = register_for_each(shader, budget, pins)
  pinned = List.filled_by(costs.size, v => if costs[v] > 0 { checked[v] } else { none })
  check_pins_are_apart(shader, clashes, pinned)
  Request { budget, clashes, costs, pinned }
}

fn check_weights(weights: [Int], block_count: Size) fails FitError {
  claim succeeds == are_valid_weights(weights, block_count)

  if weights.size != block_count { fail :wrong_weight_count(weights.size, block_count) }
  for number, weight in weights {
    if not (1 <= weight <= max_weight) { fail :weight_out_of_range(BlockId(number), weight) }
  }
}

fn costs_of(shader: Shader, weights: [Int]?) -> List<Int> {
  claim result.size == shader.variable_names.size
  claim every v, cost in result { cost == cost_of(shader.blocks, weights, v) }

  var costs = List.filled(shader.variable_names.size, 0)
  for number, block in shader.blocks {
    add_costs(edit costs, block, if weights is some(given) { given[number] } else { 1 })
  }

  costs
}

fn add_costs(edit costs: [Int], block: Block, weight: Int) {
  claim every v, cost in costs { cost == (old costs)[v] + weight * times_named_in(block, v) }

  for _at, instruction in block.instructions {
    invariant every v, cost in costs {
      cost == (old costs)[v] + weight * block.instructions[.._at].sum(done => times_named(done, v))
    }

    instruction.each_access((variable, _) => { costs[Int(variable)] += weight })
  }

  if block.exit.selector() is some(selector) { costs[Int(selector)] += weight }
}

// Returns the register that each variable is pinned to, if any.
fn register_for_each(shader: Shader, budget: Int, pins: [Pin]) -> List<Size?> fails FitError {
  claim succeeds == are_valid_pins(pins, shader.variable_names.size, budget)
  claim if succeeds {
    result.size == shader.variable_names.size and are_the_pins(result, pins)
  }

  var pinned = List<Size?>.filled(shader.variable_names.size, none)
  for pin in pins {
    v = Int(pin.variable)
    if v >= pinned.size { fail :pin_on_unknown_variable(pin.variable) }
    if not (0 <= pin.register < budget) { fail :pin_outside_budget(named(shader, v), pin.register) }
    if pinned[v] is some(earlier) and earlier != pin.register {
      fail :pinned_twice(named(shader, v), earlier, pin.register)
    }

    pinned[v] = pin.register
  }

  pinned
}

spec fn has_number(pinned: [Size?], pin: Pin) -> Bool {
  Int(pin.variable) < pinned.size and pinned[Int(pin.variable)] is some(own) and own == pin.register
}

spec fn are_the_pins(pinned: [Size?], pins: [Pin]) -> Bool {
  (every pin in pins { has_number(pinned, pin) }) and every v, pin in pinned {
    if pin is some(register) { has_pin(pins, v, register) }
  }
}

fn check_pins_are_apart(shader: Shader, clashes: Clashes, pinned: [Size?]) fails FitError {
  claim succeeds == are_apart(pinned, clashes)

  for a, pin in pinned {
    register = pin else continue
    for b in clashes.of(Variable(a)).members() {
      invariant every other: Int {
        if _rest.has_left(other) { clashes.holds(a, other) }
      }

      invariant every other in 0..pinned.size {
        if clashes.holds(a, other) { _rest.has_left(other) or pinned[other] != register }
      }

      if pinned[b] == register {
        fail :pins_clash(named(shader, a), named(shader, b), register)
      }
    }
  }
}

fn named(shader: Shader, v: Size) -> NamedVariable {
  NamedVariable { variable: Variable(v), name: shader.variable_names[v] }
}
