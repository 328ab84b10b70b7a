// Copies a shader with other exits, since one that's been built can't have them changed.

import liveness { BlockId, Builder, Exit, Shader }

// exit_for gets each block's number and exit in turn, and returns the exit for its copy.
pub fn with_exits(shader: Shader, exit_for: fn(Size, Exit) -> Exit) -> Shader {
  moved_with_exits(shader, List.filled_by(shader.blocks.size, n => BlockId(n)), exit_for)
}

// The same, but block n of the original becomes block numbers[n] of the copy.
pub fn moved_with_exits(
  shader: Shader,
  numbers: [BlockId],
  exit_for: fn(Size, Exit) -> Exit,
) -> Shader {
  var builder = Builder()
  for name in shader.variable_names { _ = builder.variable(name) }
  for n in 0..numbers.size { _ = builder.block("b{n}") }
  for n, block in shader.blocks {
    for instruction in block.instructions { builder.add(numbers[n], instruction) }
    builder.set_exit(numbers[n], exit_for(n, block.exit))
  }

  builder.build()
}
