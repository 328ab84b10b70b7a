// The live variables at every so many instructions of a long block, counting back from its end.
// Without them, asking about each instruction of an unrolled shader would take quadratic time.

import ./live_sets { LiveSets }
import ./meaning { comes_before, holds_live }
import ./shader { BlockId, Place, Shader }
import ./word_sets

// They're in the shader's order.
pub type Checkpoints { spacing: Size, saved: List<Checkpoint> }

pub data Checkpoint { place: Place, live: List<u64> }

pub spec fn Checkpoint.is_right(self, shader: Shader) -> Bool {
  opaque
  holds_live(@live, shader.blocks, Int(@place.block), @place.index)
}

// Each one is right, they're in order, and each long block has one that's spacing from its end.
pub spec fn Checkpoints.describe(self, shader: Shader) -> Bool {
  (every checkpoint in @saved { checkpoint.is_right(shader) })
    and (every j in 0..@saved.size {
      every i in 0..j { comes_before(@saved[i].place, @saved[j].place) }
    })
    and every number, block in shader.blocks {
      has_last_checkpoint(@saved, number, block.instructions.size, @spacing)
    }
}

spec fn has_last_checkpoint(saved: [Checkpoint], block: Int, size: Int, spacing: Int) -> Bool {
  size < max(long_block, spacing) or any checkpoint in saved {
    Int(checkpoint.place.block) == block and checkpoint.place.index == size - spacing
  }
}

// Whether they're right, and all at this place or after it, with the last of them first.
spec fn are_saved_from(saved: [Checkpoint], shader: Shader, block: Int, index: Int) -> Bool {
  (every j in 0..saved.size {
    every i in 0..j { comes_before(saved[j].place, saved[i].place) }
  })
    and every checkpoint in saved {
      checkpoint.is_right(shader)
        and (Int(checkpoint.place.block) > block
          or (Int(checkpoint.place.block) == block and checkpoint.place.index >= index))
    }
}

// Every analysis pays for its checkpoints, and most never use them, so shorter blocks get none.
const long_block = 128

internal simd fn Checkpoints.new(shader: Shader, sets: LiveSets) -> Checkpoints {
  proved require sets.describe(shader)
  claim result.describe(shader)

  // Larger sets are further apart, so they take at most about 16 bytes for each instruction.
  variable_count = shader.variable_names.size
  spacing = max(32, variable_count / 128)
  var saved = List<Checkpoint>()
  for number, block in reverse shader.blocks {
    var index = block.instructions.size
    if index < max(long_block, spacing) { continue }

    var live = word_sets.empty(variable_count)
    sets.add_before_exit(edit live, shader, number)
    while index >= spacing {
      invariant holds_live(live, shader.blocks, number, index)
        and are_saved_from(saved, shader, number, index)
      invariant every later in number + Int(index == block.instructions.size)..shader.blocks.size {
        has_last_checkpoint(saved, later, shader.blocks[later].instructions.size, spacing)
      }

      word_sets.walk_back(edit live, shader.blocks, number, index - spacing, index)
      index -= spacing
      saved.push(Checkpoint { place: Place { block: BlockId(number), index }, live })
    }
  }

  saved.reverse()
  Checkpoints { spacing, saved }
}

// Returns the first checkpoint at or after a place in its block.
internal fn Checkpoints.next_from(self, place: Place, shader: Shader) -> read Checkpoint? {
  proved require @describe(shader)
  claim if result is some(next) {
    next.place.block == place.block and next.place.index >= place.index and next.is_right(shader)
  }

  block_size = shader.block(place.block).instructions.size
  if block_size < long_block or block_size - place.index < @spacing { return none }
  @saved[@saved.partition_point(checkpoint => checkpoint.place.is_before(place))]
}
