// Checks what a caller asks for when fitting a shader into registers, and works out what each
// variable would cost to spill.

pub module

import ./clashes { Clashes }
import ./shader { Block, BlockId, Shader, Variable }

pub const max_budget = 65_536
pub const max_weight = 1_000_000_000

// The register that a variable must have.
pub data Pin { variable: Variable, register: Int }

// Names needn't differ, so an error gives a variable's number too.
pub data NamedVariable { variable: Variable, name: Text }

pub type FitError =
  | budget_out_of_range(Int)
  | wrong_weight_count(Size, Size)  // The number of weights, and of blocks.
  | weight_out_of_range(BlockId, Int)
  | pin_on_unknown_variable(Variable)
  | pin_outside_budget(NamedVariable, Int)
  | pinned_twice(NamedVariable, Int, Int)
  | pins_clash(NamedVariable, NamedVariable, Int)
  | budget_too_small(Int)

NamedVariable is Shown {
  fn text(self) -> Text { "variable {@variable} ({@name})" }
}

FitError is Shown {
  fn text(self) -> Text {
    match self {
      :budget_out_of_range(budget) => "the budget is {budget}, and has to be 1 to {max_budget}"
      :wrong_weight_count(weights, blocks) =>
        "each block needs one weight, but there are {weights} for {blocks}"
      :weight_out_of_range(block, weight) =>
        "block {block}'s weight is {weight}, and has to be 1 to {max_weight}"
      :pin_on_unknown_variable(variable) => "there's a pin on undeclared variable {variable}"
      :pin_outside_budget(variable, register) =>
        "{variable} is pinned to r{register}, which is outside the budget"
      :pinned_twice(variable, first, second) =>
        "{variable} is pinned to both r{first} and r{second}"
      :pins_clash(a, b, register) => "{a} and {b} clash, but both are pinned to r{register}"
      :budget_too_small(budget) =>
        "a budget of {budget} is too small, since spilling takes three registers with no pin"
    }
  }
}

// The lists have an item for each variable. One that's never named has a cost of 0, and no pin.
internal data Request { budget: Size, clashes: Clashes, costs: List<Int>, pinned: List<Size?> }

internal fn Request.new(
  shader: Shader,
  take clashes: Clashes,
  budget: Int,
  pins: [Pin],
  weights: [Int]?,
) -> Request fails FitError {
  if not (1 <= budget <= max_budget) { fail :budget_out_of_range(budget) }
  if weights is some(given) { check_weights(given, shader.blocks.size) }

  costs = costs_of(shader, weights)
  checked = register_for_each(shader, budget, pins)
  pinned = List.filled_by(costs.size, v => if costs[v] > 0 { checked[v] } else { none })
  check_pins_are_apart(shader, clashes, pinned)
  Request { budget, clashes, costs, pinned }
}

fn check_weights(weights: [Int], block_count: Size) fails FitError {
  if weights.size != block_count { fail :wrong_weight_count(weights.size, block_count) }
  for number, weight in weights {
    if not (1 <= weight <= max_weight) { fail :weight_out_of_range(BlockId(number), weight) }
  }
}

fn costs_of(shader: Shader, weights: [Int]?) -> List<Int> {
  var costs = List.filled(shader.variable_names.size, 0)
  for number, block in shader.blocks {
    add_costs(edit costs, block, if weights is some(given) { given[number] } else { 1 })
  }

  costs
}

fn add_costs(edit costs: [Int], block: Block, weight: Int) {
  for instruction in block.instructions {
    instruction.each_access((variable, _) => { costs[Int(variable)] += weight })
  }

  if block.exit.selector() is some(selector) { costs[Int(selector)] += weight }
}

// Returns the register that each variable is pinned to, if any.
fn register_for_each(shader: Shader, budget: Int, pins: [Pin]) -> List<Size?> fails FitError {
  var pinned = List<Size?>.filled(shader.variable_names.size, none)
  for pin in pins {
    v = Int(pin.variable)
    if v >= pinned.size { fail :pin_on_unknown_variable(pin.variable) }
    if not (0 <= pin.register < budget) { fail :pin_outside_budget(named(shader, v), pin.register) }
    if pinned[v] is some(earlier) and earlier != pin.register {
      fail :pinned_twice(named(shader, v), earlier, pin.register)
    }

    pinned[v] = pin.register
  }

  pinned
}

fn check_pins_are_apart(shader: Shader, clashes: Clashes, pinned: [Size?]) fails FitError {
  for a, pin in pinned {
    register = pin else continue
    for b in clashes.of(Variable(a)).members() {
      if pinned[b] == register {
        fail :pins_clash(named(shader, a), named(shader, b), register)
      }
    }
  }
}

fn named(shader: Shader, v: Size) -> NamedVariable {
  NamedVariable { variable: Variable(v), name: shader.variable_names[v] }
}
