// Makes shaders that are thick with switch cases, in many shapes and in any order.

import liveness { BlockId, Builder, Exit, Shader, Variable }
import random
import ./copies { with_exits }
import ./orders { Order, renumbered }
import ./trickles { trickle }

// What the shader is before it gets its cases. All but the trickle are a straight line of blocks.
pub type Body =
  | spanning  // The first block makes every variable an input, and the last outputs them all.
  | relay     // Each block makes one variable from the one before.
  | busy      // Each block has 50 instructions, on any variables.
  | trickle

// Where each block's cases lead.
pub type Reach = just_before | earlier | later | anywhere

pub data Thicket {
  body: Body,
  reach: Reach,
  cases: Size,             // For each block but the first eighth.
  is_otherwise_new: Bool,  // Whether a switch otherwise goes to a new case, or where it used to.
  is_reached: Bool,        // If not, the entry just finishes.
  has_dead_ends: Bool,     // If so, every eighth block with cases just finishes instead.
  order: Order,
}

const max_cases = 200

pub fn Thicket.draw(body: Body, reach: Reach, edit rng: random.Rng) -> Thicket {
  Thicket {
    body,
    reach,
    cases: max_cases >> (rng.below(2) * rng.below(6)),
    is_otherwise_new: rng.below(2) == 0,
    is_reached: rng.below(4) > 0,
    has_dead_ends: rng.below(2) == 0,
    order: Order.all[rng.below(Order.all.size)],
  }
}

// The size is the number of blocks, and of variables.
pub fn Thicket.build(self, size: Size, edit rng: random.Rng) -> Shader {
  bare = if @body == :trickle { trickle(size) } else { straight_line(@body, size, edit rng) }
  thick = with_exits(bare, (at, exit) => {
    if at == 0 and not @is_reached { return :finish }
    if at < size / 8 { exit } else { @widen(exit, at, size, edit rng) }
  })

  renumbered(thick, @order.numbers(size, edit rng))
}

fn Thicket.widen(self, exit: Exit, at: Size, size: Size, edit rng: random.Rng) -> Exit {
  if @has_dead_ends and at % 8 == 0 { return :finish }

  var cases = List.filled_by(@cases, n => {
    BlockId(match @reach {
      :just_before => max(at - 1 - n, 0)
      :earlier => rng.below(at + 1)
      :later => at + rng.below(size - at)
      :anywhere => rng.below(size)
    })
  })

  exit.each_successor(next => cases.push(next))
  if @has_dead_ends and at % 8 == 7 and at + 2 < size { cases.push(BlockId(at + 2)) }
  :switch(exit.selector() else 0, cases, cases[if @is_otherwise_new { 0 } else { cases.size - 1 }])
}

fn straight_line(body: Body, size: Size, edit rng: random.Rng) -> Shader {
  var builder = Builder()
  variables = List.filled_by(size, n => builder.variable("v{n}"))
  blocks = List.filled_by(size, n => builder.block("b{n}"))
  last = blocks[size - 1]
  for n, block in blocks {
    builder.set_exit(block, if block == last { :finish } else { :jump(blocks[n + 1]) })
    if body == :spanning {
      builder.add(blocks[0], :input(variables[n], 0))
      builder.add(last, :output(0, variables[n]))
    } else if body == :relay {
      builder.add(block, :unary(variables[n], :sin, variables[max(n - 1, 0)]))
      if block == last { builder.add(last, :output(0, variables[n])) }
    } else {
      for _ in 0..49 {
        [target, a, b, c] = List.filled_by(4, _ => Variable(rng.below(size))) else never
        builder.add(block, :mix(target, a, b, c))
      }

      builder.add(block, :output(0, variables[rng.below(size)]))
    }
  }

  builder.build()
}
