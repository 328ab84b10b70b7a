// Fits a shader, and holds the answer to every rule of fit_rules.tests.

import ../liveness { Fitted, Pin, Shader, fit }
import ./fit_rules { Rules }

// The budget, weights and pins have to be valid. If fit refuses them, this checks that it was
// allowed to, and then fails as fit did.
pub fn checked_fit(
  shader: Shader,
  budget: Int,
  pins: [Pin] = [],
  weights: [Int]? = none,
) -> Fitted {
  ones = shader.blocks.map(_ => 1)
  rules = Rules(shader, budget, pins, weights else ones)
  fitted = fit(shader, budget, pins, weights) catch error {
    if rules.has_clashing_pins() {
      expect error is :pins_clash(_, _, _)
    } else {
      expect error == :budget_too_small(budget)
      expect rules.may_spill() and rules.registers_without_pin().size < 3
    }

    fail error
  }

  rules.expect_homes(fitted)
  rules.expect_shader(fitted)
  rules.expect_same_runs(fitted)
  expect fit(shader, budget, pins, weights) == fitted
  fitted
}
