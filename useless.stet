// Finds the stores that no output or selector depends on. It starts from those reads, and follows
// each back to the stores that may supply it, whose own reads are then followed in turn. Nothing is
// followed twice, so it doesn't matter how long a chain of stores is, or which way it runs.

part proofs/useless

import ./graph { Graph }
import ./marks { Marks }
import ./meaning {
  are_the_useless_stores, is_needed_within, is_useless_store, Steps, reads, selects, target_of,
  writes,
}
import ./predecessors { Predecessors }
import ./shader { Block, BlockId, Place, Shader, Variable }
import ./trail { Trail }

// There's a trail for each variable.
type Tracer { graph: Graph, predecessors: Predecessors, trails: List<Trail>, marks: Marks }

pub fn find(shader: Shader) -> List<Place> {
  claim are_the_useless_stores(result, shader.blocks)

  mark_needed(shader).unmarked_in(shader.blocks)
}

// Marks each output, exit and needed store.
fn mark_needed(shader: Shader) -> Marks {
  claim every b, block in shader.blocks {
    every i in 0..block.instructions.size {
      result.has(b, i) != is_useless_store(shader.blocks, b, i)
    }
  }

  blocks = shader.blocks
  graph = Graph(blocks)
  var tracer = Tracer {
    predecessors: Predecessors(graph),
    graph,
    trails: trail.for_each_variable(shader),
    marks: mark_outputs_and_exits(blocks),
  }

  while tracer.marks.take_pending() is some(place) {
    invariant tracer.suits(blocks)
    invariant every b in 0..blocks.size { has_outputs_and_exit(tracer.marks, blocks, b) }
    invariant every b in 0..blocks.size {
      every i: Int {
        if tracer.marks.has_taken(b, i) { tracer.has_followed_reads(blocks, b, i) }
      }
    }

    tracer.follow_reads(place, blocks)
  }

  prove every b, block in blocks {
    every i in 0..block.instructions.size {
      tracer.marks.has(b, i) or is_useless_store(blocks, b, i)
    }
  } by {
    unmarked_is_useless(tracer, blocks, b)
  }

  tracer.marks
}

fn mark_outputs_and_exits(blocks: [Block]) -> Marks {
  claim trail.are_deserved(result, blocks)
  claim every b in 0..blocks.size {
    has_outputs_and_exit(result, blocks, b) and every i: Int { not result.has_taken(b, i) }
  }

  var marks = Marks(blocks)
  spec empty = marks
  for number, block in blocks {
    invariant trail.are_deserved(marks, blocks) and marks.grew_from(empty)
    invariant every b in 0..number { has_outputs_and_exit(marks, blocks, b) }

    spec before = marks
    for index, instruction in block.instructions {
      invariant trail.are_deserved(marks, blocks) and marks.grew_from(before)
      invariant every i in 0..index {
        marks.has(number, i) or target_of(block.instructions[i]) >= 0
      }

      if instruction is :output(_, _) { marks.add(Place { block: BlockId(number), index }) }
    }

    marks.add(Place { block: BlockId(number), index: block.instructions.size })
  }

  marks
}

fn Tracer.follow_reads(edit self, place: Place, blocks: [Block]) {
  proved require @suits(blocks), @marks.has(Int(place.block), place.index)
  claim @suits(blocks) and @grew_from(old self)
  claim @has_followed_reads(blocks, Int(place.block), place.index)

  variables = read_at(place, blocks)
  for variable in variables { @follow(variable, place, blocks) }
}

fn read_at(place: Place, blocks: [Block]) -> List<Variable> {
  proved require Int(place.block) < blocks.size,
    place.index <= blocks[Int(place.block)].instructions.size
  claim every v: Int {
    is_read_at(blocks, Int(place.block), place.index, v)
      == any variable in result { Int(variable) == v }
  }

  block = blocks[Int(place.block)]
  var variables = List<Variable>()
  if block.instructions.get(place.index) is some(instruction) {
    instruction.each_read(operand => variables.push(operand))
  } else if block.exit.selector() is some(selector) {
    variables.push(selector)
  }

  variables
}

fn Tracer.follow(edit self, variable: Variable, place: Place, blocks: [Block]) {
  spec block = Int(place.block)
  spec index = place.index

  proved require @suits(blocks),
    @marks.has(block, index),
    is_read_at(blocks, block, index, Int(variable))
  claim @suits(blocks) and @grew_from(old self)
  claim @has_followed(block, index, Int(variable))

  v = Int(variable)
  proof if index < blocks[block].instructions.size {
    meaning.needed_before_instruction(blocks, block, index, v)
  } else {
    meaning.needed_before_exit(blocks, block, v)
  }

  @trails[v].follow(place, blocks, @graph, @predecessors, edit @marks, proof_only(v))
}
