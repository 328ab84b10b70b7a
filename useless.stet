// Finds the stores that no output or selector depends on. It starts from those reads, and follows
// each back to the stores that may supply it, whose own reads are then followed in turn. Nothing is
// followed twice, so it doesn't matter how long a chain of stores is, or which way it runs.

import ./frontier { BlockSet }
import ./graph { Graph }
import ./search
import ./shader { Block, BlockId, Place, Shader }
import ./trail

pub fn find(shader: Shader) -> List<Place> {
  marks = mark_needed(shader)
  var useless = List<Place>()
  for number, block in shader.blocks {
    for index in 0..block.instructions.size {
      if not marks[number][index] { useless.push(Place { block: BlockId(number), index }) }
    }
  }

  useless
}

// Returns a mark for each instruction and exit, which is false for just the useless stores.
fn mark_needed(shader: Shader) -> List<List<Bool>> {
  blocks = shader.blocks
  predecessors = search.predecessors_of(Graph(blocks)).map(groups => BlockSet(groups, blocks.size))
  var marks = blocks.map(block => List.filled(block.instructions.size + 1, false))
  var trails = trail.for_each_variable(shader), found = outputs_and_exits(blocks)
  while found.pop() is some(place) {
    was_marked = replace(edit marks[Int(place.block)][place.index], true)
    if was_marked { continue }

    block = blocks[Int(place.block)]
    if block.instructions.get(place.index) is some(instruction) {
      instruction.each_read(v => trails[Int(v)].follow(place, blocks, predecessors, edit found))
    } else if block.exit.selector() is some(v) {
      trails[Int(v)].follow(place, blocks, predecessors, edit found)
    }
  }

  marks
}

fn outputs_and_exits(blocks: [Block]) -> List<Place> {
  var places = List<Place>()
  for number, block in blocks {
    for index, instruction in block.instructions {
      if instruction is :output(_, _) { places.push(Place { block: BlockId(number), index }) }
    }

    places.push(Place { block: BlockId(number), index: block.instructions.size })
  }

  places
}
