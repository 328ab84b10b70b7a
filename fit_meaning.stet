// What the claims about fitting a shader mean by their words. Like meaning.stet, none of this is
// compiled, and it calls none of the package's code.

part proofs/names

import ./homes { Home }
import ./meaning { clash, is_live, reads, selects, writes }
import ./request { Pin }
import ./shader { Block, Instruction, Shader }

pub spec fn is_named_in(block: Block, v: Int) -> Bool {
  selects(block.exit, v)
    or any instruction in block.instructions { reads(instruction, v) or writes(instruction, v) }
}

pub spec fn is_named(blocks: [Block], v: Int) -> Bool {
  opaque
  any block in blocks { is_named_in(block, v) }
}

pub spec fn times_named(instruction: Instruction, v: Int) -> Int {
  claim result >= 0 and (result > 0) == (reads(instruction, v) or writes(instruction, v))

  match instruction {
    :constant(a, _) | :input(a, _) | :output(_, a) => Int(Int(a) == v)
    :move(a, b) | :unary(a, _, b) | :sample(a, _, b) => Int(Int(a) == v) + Int(Int(b) == v)
    :binary(a, _, b, c) => Int(Int(a) == v) + Int(Int(b) == v) + Int(Int(c) == v)
    :mix(a, b, c, d) => Int(Int(a) == v) + Int(Int(b) == v) + Int(Int(c) == v) + Int(Int(d) == v)
  }
}

pub spec fn times_named_in(block: Block, v: Int) -> Int {
  claim result >= 0 and (result > 0) == is_named_in(block, v)

  block.instructions.sum(instruction => times_named(instruction, v)) + Int(selects(block.exit, v))
}

// What the variable costs in the blocks before end.
pub spec fn cost_before(blocks: [Block], weights: [Int]?, end: Int, v: Int) -> Int {
  decreases max(end, 0)

  if not (0 < end <= blocks.size) { return 0 }
  weight = if weights is some(given) { given.get(end - 1) else 0 } else { 1 }
  cost_before(blocks, weights, end - 1, v) + weight * times_named_in(blocks[end - 1], v)
}

pub spec fn cost_of(blocks: [Block], weights: [Int]?, v: Int) -> Int {
  cost_before(blocks, weights, blocks.size, v)
}

pub spec fn has_pin(pins: [Pin], v: Int, register: Int) -> Bool {
  any pin in pins { Int(pin.variable) == v and pin.register == register }
}

// A pin on a variable that's never named is ignored.
pub spec fn is_pinned_to(blocks: [Block], pins: [Pin], v: Int, register: Int) -> Bool {
  is_named(blocks, v) and has_pin(pins, v, register)
}

pub spec fn are_valid_weights(weights: [Int]?, block_count: Int) -> Bool {
  given = weights else return true
  given.size == block_count and every weight in given { 1 <= weight <= 1_000_000_000 }
}

pub spec fn are_valid_pins(pins: [Pin], variable_count: Int, budget: Int) -> Bool {
  every pin in pins {
    Int(pin.variable) < variable_count and 0 <= pin.register < budget and every other in pins {
      other.variable != pin.variable or other.register == pin.register
    }
  }
}

// Whether a request has none of the faults, apart perhaps from a budget that's too small.
pub spec fn is_valid_request(shader: Shader, budget: Int, pins: [Pin], weights: [Int]?) -> Bool {
  1 <= budget <= 65_536
    and are_valid_weights(weights, shader.blocks.size)
    and are_valid_pins(pins, shader.variable_names.size, budget)
    and every a in pins {
      every b in pins {
        a.register != b.register or not clash(shader.blocks, Int(a.variable), Int(b.variable))
      }
    }
}

pub spec fn is_in_register(home: Home?, n: Int) -> Bool {
  home is some(:register(own)) and own == n
}

pub spec fn is_in_slot(home: Home?, n: Int) -> Bool { home is some(:slot(own)) and own == n }

pub spec fn is_spilled(home: Home?) -> Bool { home is some(:slot(_)) }
