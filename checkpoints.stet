// The live variables at every so many instructions of a long block, counting back from its end.
// Without them, asking about each instruction of an unrolled shader would take quadratic time.

import ./flow { LiveSets }
import ./shader { BlockId, Place, Shader }
import ./word_sets

// They're in the shader's order.
pub type Checkpoints { spacing: Size, saved: List<Checkpoint> }

pub data Checkpoint { place: Place, live: List<u64> }

// Every analysis pays for its checkpoints, and most never use them, so shorter blocks get none.
const long_block = 128

pub simd fn Checkpoints.new(shader: Shader, sets: LiveSets) -> Checkpoints {
  // Larger sets are further apart, so they take at most about 16 bytes for each instruction.
  variable_count = shader.variable_names.size
  spacing = max(32, variable_count / 128)
  var saved = List<Checkpoint>()
  for number, block in reverse shader.blocks {
    var index = block.instructions.size
    if index < max(long_block, spacing) { continue }

    var live = word_sets.empty(variable_count)
    sets.add_before_exit(edit live, block.exit)
    while index >= spacing {
      word_sets.walk_back(edit live, block.instructions[index - spacing..index])
      index -= spacing
      saved.push(Checkpoint { place: Place { block: BlockId(number), index }, live })
    }
  }

  saved.reverse()
  Checkpoints { spacing, saved }
}

// Returns the first checkpoint at or after a place in its block, which has this many instructions.
pub fn Checkpoints.next_from(self, place: Place, block_size: Size) -> read Checkpoint? {
  if block_size < long_block or block_size - place.index < @spacing { return none }
  @saved[@saved.partition_point(checkpoint => checkpoint.place.is_before(place))]
}
