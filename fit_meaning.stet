// What the claims about fitting a shader mean by their words. Like meaning.stet, none of this is
// compiled, and it calls none of the package's code.

part proofs/names

import ./fitting { Fitted }
import ./homes { Home }
import ./meaning { clash, is_live, reads, selects, writes }
import ./request { Pin }
import ./shader { Block, Instruction, Shader }

pub spec fn is_named_in(block: Block, v: Int) -> Bool {
  selects(block.exit, v)
    or any instruction in block.instructions { reads(instruction, v) or writes(instruction, v) }
}

pub spec fn is_named(blocks: [Block], v: Int) -> Bool {
  opaque
  any block in blocks { is_named_in(block, v) }
}

pub spec fn times_named(instruction: Instruction, v: Int) -> Int {
  claim result >= 0 and (result > 0) == (reads(instruction, v) or writes(instruction, v))

  match instruction {
    :constant(a, _) | :input(a, _) | :output(_, a) => Int(Int(a) == v)
    :move(a, b) | :unary(a, _, b) | :sample(a, _, b) => Int(Int(a) == v) + Int(Int(b) == v)
    :binary(a, _, b, c) => Int(Int(a) == v) + Int(Int(b) == v) + Int(Int(c) == v)
    :mix(a, b, c, d) => Int(Int(a) == v) + Int(Int(b) == v) + Int(Int(c) == v) + Int(Int(d) == v)
  }
}

pub spec fn times_named_in(block: Block, v: Int) -> Int {
  claim result >= 0 and (result > 0) == is_named_in(block, v)

  block.instructions.sum(instruction => times_named(instruction, v)) + Int(selects(block.exit, v))
}

// What the variable costs in the blocks before end.
pub spec fn cost_before(blocks: [Block], weights: [Int]?, end: Int, v: Int) -> Int {
  decreases max(end, 0)

  if not (0 < end <= blocks.size) { return 0 }
  weight = if weights is some(given) { given.get(end - 1) else 0 } else { 1 }
  cost_before(blocks, weights, end - 1, v) + weight * times_named_in(blocks[end - 1], v)
}

pub spec fn cost_of(blocks: [Block], weights: [Int]?, v: Int) -> Int {
  cost_before(blocks, weights, blocks.size, v)
}

pub spec fn has_pin(pins: [Pin], v: Int, register: Int) -> Bool {
  any pin in pins { Int(pin.variable) == v and pin.register == register }
}

pub spec fn are_valid_weights(weights: [Int]?, block_count: Int) -> Bool {
  given = weights else return true
  given.size == block_count and every weight in given { 1 <= weight <= 1_000_000_000 }
}

pub spec fn are_valid_pins(pins: [Pin], variable_count: Int, budget: Int) -> Bool {
  every pin in pins {
    Int(pin.variable) < variable_count and 0 <= pin.register < budget and every other in pins {
      other.variable != pin.variable or other.register == pin.register
    }
  }
}

// Whether a request has none of the faults, apart perhaps from a budget that's too small.
pub spec fn is_valid_request(shader: Shader, budget: Int, pins: [Pin], weights: [Int]?) -> Bool {
  1 <= budget <= 65_536
    and are_valid_weights(weights, shader.blocks.size)
    and are_valid_pins(pins, shader.variable_names.size, budget)
    and every a in pins {
      every b in pins {
        a.register != b.register or not clash(shader.blocks, Int(a.variable), Int(b.variable))
      }
    }
}

pub spec fn is_in_register(home: Home?, n: Int) -> Bool {
  home is some(:register(own)) and own == n
}

pub spec fn is_in_slot(home: Home?, n: Int) -> Bool { home is some(:slot(own)) and own == n }

pub spec fn is_spilled(home: Home?) -> Bool { home is some(:slot(_)) }

// Each named variable has a home, which is its pin if it has one, and never a clashing variable's.
pub spec fn are_homes_for(homes: [Home?], shader: Shader, pins: [Pin]) -> Bool {
  blocks = shader.blocks
  homes.size == shader.variable_names.size
    and (every v, home in homes { (home is not none) == is_named(blocks, v) })
    and (every pin in pins {
      v = Int(pin.variable)
      if is_named(blocks, v) { v < homes.size and is_in_register(homes[v], pin.register) }
    })
    and every a in 0..homes.size {
      every b in 0..homes.size { homes[a] != homes[b] or not clash(blocks, a, b) }
    }
}

// A pin on a variable that's never named is ignored.
pub spec fn is_pinned(blocks: [Block], pins: [Pin], v: Int) -> Bool {
  any pin in pins { Int(pin.variable) == v and is_named(blocks, v) }
}

pub spec fn is_pinned_register(blocks: [Block], pins: [Pin], register: Int) -> Bool {
  any pin in pins {
    pin.register == register and is_named(blocks, Int(pin.variable))
  }
}

// Whether fewer than three registers have no pin.
pub spec fn lacks_scratch(blocks: [Block], budget: Int, pins: [Pin]) -> Bool {
  every a in 0..budget {
    every b in 0..a {
      every c in 0..b {
        is_pinned_register(blocks, pins, a)
          or is_pinned_register(blocks, pins, b)
          or is_pinned_register(blocks, pins, c)
      }
    }
  }
}

// Whether this order takes away all the unpinned variables, each clashing with fewer of those that
// are left than the budget has registers.
pub spec fn takes_all_away(order: [Size], shader: Shader, budget: Int, pins: [Pin]) -> Bool {
  opaque
  (blocks, count) = (shader.blocks, shader.variable_names.size)
  (every v in order { v < count })
    and (every v in 0..count {
      order.has(v) == (is_named(blocks, v) and not is_pinned(blocks, pins, v))
    })
    and every i, v in order {
      range_list(0, count).count(w => clash(blocks, v, w) and not order[..i].has(w)) < budget
    }
}

// If anything is spilled, scratch is the three highest registers without a pin, and nobody's home.
pub spec fn has_its_scratch(fitted: Fitted, blocks: [Block], budget: Int, pins: [Pin]) -> Bool {
  scratch = fitted.scratch
  if not any home in fitted.homes { is_spilled(home) } { return scratch.size == 0 }
  scratch.size == 3
    and scratch[0] < scratch[1] < scratch[2] < budget
    and (every r in scratch[0]..budget { scratch.has(r) != is_pinned_register(blocks, pins, r) })
    and every home in fitted.homes {
      every r in scratch { not is_in_register(home, r) }
    }
}

// No unpinned variable passes over a lower register, scratch apart, or a lower slot, where nothing
// clashes with it.
pub spec fn are_lowest(fitted: Fitted, blocks: [Block], pins: [Pin]) -> Bool {
  homes = fitted.homes
  (every v, home in homes {
    if home is some(:register(own)) and not is_pinned(blocks, pins, v) {
      every n in 0..own {
        fitted.scratch.has(n)
          or any w, other in homes { clash(blocks, v, w) and is_in_register(other, n) }
      }
    }
  })
    and every v, home in homes {
      if home is some(:slot(own)) {
        every n in 0..own {
          any w, other in homes { clash(blocks, v, w) and is_in_slot(other, n) }
        }
      }
    }
}

// In each register but scratch, a spilled variable clashes with one that's pinned or costs as much.
pub spec fn are_spills_fair(
  fitted: Fitted,
  blocks: [Block],
  budget: Int,
  pins: [Pin],
  weights: [Int]?,
) -> Bool {
  every v, home in fitted.homes {
    if is_spilled(home) {
      every n in 0..budget {
        fitted.scratch.has(n) or any w, other in fitted.homes {
          is_in_register(other, n)
            and clash(blocks, v, w)
            and (is_pinned(blocks, pins, w)
              or cost_of(blocks, weights, w) >= cost_of(blocks, weights, v))
        }
      }
    }
  }
}

pub spec fn spilled_cost(homes: [Home?], blocks: [Block], weights: [Int]?) -> Int {
  range_list(0, homes.size)
    .sum(v => if is_spilled(homes[v]) { cost_of(blocks, weights, v) } else { 0 })
}
