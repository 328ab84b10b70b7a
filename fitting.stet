// Fits a shader into a budget of registers, and spills the variables that there's no room for.

pub module

import ./homes { Assignment, Home }
import ./request { FitError, Request }

pub data Fitted {
  homes: List<Home?>,  // For each of the original's variables. One that's never named has none.
  spill_cost: Int,     // The spilled variables' total cost.
}

internal fn Fitted.new(request: Request) -> Fitted fails FitError {
  assigned = homes.assign(request)
  Fitted { spill_cost: spill_cost_of(assigned.homes, request.costs), homes: assigned.homes }
}

fn spill_cost_of(assigned: [Home?], costs: [Int]) -> Int {
  var total = 0
  for v, home in assigned {
    if home is some(:slot(_)) { total += costs[v] }
  }

  total
}
