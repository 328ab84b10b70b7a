// Fits a shader into a budget of registers, and spills the variables that there's no room for.

pub module

part proofs/fitting

import ./clashes { Clashes }
import ./fit_meaning {
  are_homes_for, are_lowest, are_spills_fair, has_its_scratch, is_spilled, is_valid_request,
  lacks_scratch, spilled_cost, takes_all_away,
}
import ./homes { Assignment, Home }
import ./layout { Layout }
import ./moves { is_laid_out }
import ./request { FitError, Pin, Request, are_the_clashes }
import ./shader { Shader, Variable }

pub data Fitted {
  shader: Shader,  // Its variables are the registers from r0 up, and then the slots from s0 up.
  register_count: Size,
  slot_count: Size,
  homes: List<Home?>,   // For each of the original's variables. One that's never named has none.
  scratch: List<Size>,  // In ascending order. There are three if anything is spilled, or else none.
  spill_cost: Int,      // The spilled variables' total cost.
}

internal fn Fitted.new(
  shader: Shader,
  take clashes: Clashes,
  budget: Int,
  pins: [Pin],
  weights: [Int]?,
) -> Fitted fails FitError {
  proved require are_the_clashes(clashes, shader)
  claim if succeeds {
    is_valid_request(shader, budget, pins, weights)
  } else {
    not is_valid_request(shader, budget, pins, weights)
      or lacks_scratch(shader.blocks, budget, pins)
  }

  claim if succeeds {
    are_homes_for(result.homes, shader, pins)
      and has_its_scratch(result, shader.blocks, budget, pins)
      and are_lowest(result, shader.blocks, pins)
      and are_spills_fair(result, shader.blocks, budget, pins, weights)
      and result.spill_cost == spilled_cost(result.homes, shader.blocks, weights)
  }

  claim every order: List<Size> {
    if is_valid_request(shader, budget, pins, weights)
        and takes_all_away(order, shader, budget, pins) {
      succeeds and every home in result.homes { not is_spilled(home) }
    }
  }

  claim if succeeds { is_laid_out(result, shader.blocks, budget) }

  request = Request(shader, clashes, budget, pins, weights)
  prove every order: List<Size> {
    if takes_all_away(order, shader, budget, pins) { homes.takes_all_away(order, request) }
  } by {
    order_suits_the_request(order, request, shader, pins, weights)
  }

  assignment = homes.assign(request)
  spec assigned = assignment
  layout = Layout(shader.blocks, assignment.homes, assignment.scratch)
  proof moves.named_are_housed(shader.blocks, layout)
  fitted = Fitted {
    shader: layout.rewrite(shader),
    register_count: layout.register_count,
    slot_count: layout.slot_count,
    spill_cost: spill_cost_of(layout.homes, request.costs),
    homes: layout.homes,
    scratch: layout.scratch,
  }

  proof rules_are_kept(fitted, assigned, request, shader, pins, weights)
  fitted
}

// Returns the fitted shader's variable that's the home of one of the original's. If that one is
// live at the entry, this is where to give it its value.
pub fn Fitted.variable_for(self, original: Variable) -> Variable? {
  claim if result is some(variable) {
    Int(variable) == moves.home_number(Int(original), moves.layout_of(self))
  } else {
    @homes[Int(original)] is none
  }

  home = try @homes[Int(original)]
  home.variable(@register_count)
}

fn spill_cost_of(assigned: [Home?], costs: [Int]) -> Int {
  proved require costs.size == assigned.size
  claim result
    == range_list(0, costs.size).sum(v => if is_spilled(assigned[v]) { costs[v] } else { 0 })

  var total = 0
  for v, home in assigned {
    if home is some(:slot(_)) { total += costs[v] }
  }

  total
}
