// Adds switches to a shader of any shape, so that each sweep over it costs more.

import liveness { BlockId, Exit, Shader }
import random
import ./copies { with_exits }

// The cases all lead forward, so they give liveness no shortcut across the back edges.
pub type Targets = consecutive | scattered | repeated

// Each switch has this many new cases, unless it runs out of consecutive blocks.
pub data Switches { count: Size, cases: Size, targets: Targets }

// Shares about this many cases among anything from a few huge switches to thousands of small ones.
pub fn Switches.draw(all_cases: Size, targets: Targets, edit rng: random.Rng) -> Switches {
  count = 64 << rng.below(7)
  Switches { count, cases: all_cases / count, targets }
}

// The switches end a run of blocks that starts an eighth of the way through the shader.
pub fn Switches.added_to(self, shader: Shader, edit rng: random.Rng) -> Shader {
  size = shader.blocks.size
  with_exits(shader, (at, exit) => {
    if size / 8 <= at < size / 8 + @count { @widen(exit, at, size, edit rng) } else { exit }
  })
}

fn Switches.widen(self, exit: Exit, at: Size, size: Size, edit rng: random.Rng) -> Exit {
  var cases = match @targets {
    :consecutive => List.filled_by(min(@cases, size - at), n => BlockId(at + n))
    :scattered => List.filled_by(@cases, _ => BlockId(at + rng.below(size - at)))
    :repeated => List.filled_by(@cases, n => BlockId(at + n % min(3, size - at)))
  }

  exit.each_successor(next => cases.push(next))
  :switch(exit.selector() else 0, cases, cases[cases.size - 1])
}
