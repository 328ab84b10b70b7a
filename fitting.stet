// Fits a shader into a budget of registers, and spills the variables that there's no room for.

pub module

import ./homes { Assignment, Home }
import ./layout { Layout }
import ./request { FitError, Request }
import ./shader { Shader, Variable }

pub data Fitted {
  shader: Shader,  // Its variables are the registers from r0 up, and then the slots from s0 up.
  register_count: Size,
  slot_count: Size,
  homes: List<Home?>,  // For each of the original's variables. One that's never named has none.
  spill_cost: Int,     // The spilled variables' total cost.
}

internal fn Fitted.new(shader: Shader, request: Request) -> Fitted fails FitError {
  Assignment { homes: assigned, scratch } = homes.assign(request)
  layout = Layout(shader.blocks, assigned, scratch)
  Fitted {
    shader: layout.rewrite(shader),
    register_count: layout.register_count,
    slot_count: layout.slot_count,
    spill_cost: spill_cost_of(layout.homes, request.costs),
    homes: layout.homes,
  }
}

// Returns the fitted shader's variable that's the home of one of the original's. If that one is
// live at the entry, this is where to give it its value.
pub fn Fitted.variable_for(self, original: Variable) -> Variable? {
  home = try @homes[Int(original)]
  home.variable(@register_count)
}

fn spill_cost_of(assigned: [Home?], costs: [Int]) -> Int {
  var total = 0
  for v, home in assigned {
    if home is some(:slot(_)) { total += costs[v] }
  }

  total
}
