// Finds the stores that no output or selector depends on. It starts from those reads, and follows
// each back to the stores that may supply it, whose own reads are then followed in turn. Nothing is
// followed twice, so it doesn't matter how long a chain of stores is, or which way it runs.

import ./frontier { BlockSet }
import ./graph { Graph }
import ./marks { Marks }
import ./search
import ./shader { Block, BlockId, Place, Shader }
import ./trail

pub fn find(shader: Shader) -> List<Place> {
  marks = mark_needed(shader)
  var useless = List<Place>()
  for number, block in shader.blocks {
    for index in 0..block.instructions.size {
      place = Place { block: BlockId(number), index }
      if not marks.includes(place) { useless.push(place) }
    }
  }

  useless
}

// Marks each output, exit and needed store.
fn mark_needed(shader: Shader) -> Marks {
  blocks = shader.blocks
  predecessors = search.predecessors_of(Graph(blocks)).map(groups => BlockSet(groups, blocks.size))
  var trails = trail.for_each_variable(shader), marks = mark_outputs_and_exits(blocks)
  while marks.take_pending() is some(place) {
    block = blocks[Int(place.block)]
    if block.instructions.get(place.index) is some(instruction) {
      instruction.each_read(v => trails[Int(v)].follow(place, blocks, predecessors, edit marks))
    } else if block.exit.selector() is some(v) {
      trails[Int(v)].follow(place, blocks, predecessors, edit marks)
    }
  }

  marks
}

fn mark_outputs_and_exits(blocks: [Block]) -> Marks {
  var marks = Marks(blocks)
  for number, block in blocks {
    for index, instruction in block.instructions {
      if instruction is :output(_, _) { marks.add(Place { block: BlockId(number), index }) }
    }

    marks.add(Place { block: BlockId(number), index: block.instructions.size })
  }

  marks
}
