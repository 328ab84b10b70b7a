import ./liveness { analyze }
import ./samples/samples { a, b, chain, d, e, five_around_a_loop, pins, two_inputs }

fn ask(shader: Shader, budget: Int, pinned: [Pin] = [], weights: [Int]? = none) -> Request {
  Request(shader, analyze(shader).clashes(), budget, pinned, weights)
}

fn refusal(shader: Shader, budget: Int, pinned: [Pin] = [], weights: [Int]? = none) -> Text {
  _ = ask(shader, budget, pinned, weights) catch error { return "{error}" }
  "accepted"
}

test "a variable costs its block's weight each time that it's named" {
  expect ask(chain(), 8).costs == [2, 3, 2, 0]
  expect ask(five_around_a_loop(), 8).costs == [7, 4, 2, 2, 2]
  expect ask(five_around_a_loop(), 8, weights: [1, 10, 100]).costs == [601, 31, 101, 101, 101]
  expect ask(chain(), 8, weights: [1_000_000_000]).costs[1] == 3_000_000_000
}

test "a budget is from 1 to 65,536" {
  expect refusal(chain(), 0) == "the budget is 0, and has to be 1 to 65536"
  expect ask(chain(), 65_537) fails :budget_out_of_range(65_537)
  expect ask(chain(), -1) fails :budget_out_of_range(-1)
  expect refusal(chain(), each(1, 65_536)) == "accepted"
}

test "each block has one weight, from 1 to a billion" {
  expect refusal(chain(), 8, weights: [0]) == "block 0's weight is 0, and has to be 1 to 1000000000"
  expect refusal(chain(), 8, weights: [1, 1])
    == "each block needs one weight, but there are 2 for 1"
  expect ask(chain(), 8, weights: []) fails :wrong_weight_count(0, 1)
  expect ask(five_around_a_loop(), 8, weights: [1, 1, 1_000_000_001]) fails :weight_out_of_range(
    2,
    1_000_000_001,
  )
}

test "a pin is on a declared variable, inside the budget, and agrees with its others" {
  expect refusal(chain(), 8, pins([(e, 0)])) == "there's a pin on undeclared variable 4"
  expect ask(chain(), 8, pins([(a, -1)])) fails :pin_outside_budget(_, -1)
  expect refusal(chain(), 8, pins([(a, 0), (a, 1)])) == "variable 0 (a) is pinned to both r0 and r1"
  expect ask(chain(), 8, pins([(a, 1), (b, 7), (a, 1)])).pinned == [1, 7, none, none]
}

test "a pin on a variable that's never named is checked, and then ignored" {
  expect refusal(chain(), 8, pins([(d, 8)]))
    == "variable 3 (d) is pinned to r8, which is outside the budget"
  expect ask(chain(), 8, pins([(d, 0), (d, 1)])) fails :pinned_twice(_, 0, 1)
  expect ask(chain(), 8, pins([(d, 5)])).pinned == [none, none, none, none]
}

test "only variables that don't clash can be pinned to one register" {
  both = pins([(b, 2), (a, 2)])
  expect refusal(two_inputs(), 4, both)
    == "variable 0 (a) and variable 1 (b) clash, but both are pinned to r2"
  expect refusal(chain(), 4, both) == "accepted"
}
