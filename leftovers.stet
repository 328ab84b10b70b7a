// Works out what each block starts with in scratch. A block that can only be entered from one other
// block, its source, starts with what that one left. Any other starts with nothing.

part proofs/leftovers

import ./graph { Graph }
import ./held { end_of, is_only_way_in }
import ./homes { Home }
import ./meaning { Steps, leads_to }
import ./scratch { Scratch }
import ./shader { Block, Exit, Variable, entry_block }

pub type Leftovers { ways_in: List<WayIn>, at_ends: List<Scratch>, nothing: Scratch }

type WayIn = no_way | only_from(Size) | otherwise

internal fn Leftovers.new(blocks: [Block], homes: [Home?]) -> Leftovers {
  claim every block in 0..blocks.size { result.start_of(block).is_exact(blocks, homes, block, 0) }

  last_spilled = homes.find_last_where(home => home is some(:slot(_)))
  nothing = Scratch(if last_spilled is some(v) { v + 1 } else { 0 })
  var leftovers = Leftovers {
    ways_in: ways_into(blocks),
    at_ends: List.filled(blocks.size, nothing),
    nothing,
  }

  if last_spilled is none { return leftovers }

  // In reverse postorder a block comes after its source, so one sweep is enough, unless it begins a
  // loop that's never reached. Then it takes up to three.
  graph = Graph(blocks)
  while not leftovers.sweep(graph, blocks, homes) {}
  proof settled_are_exact(leftovers, blocks, homes)
  leftovers
}

// Returns true if no block was given what its source left before that changed.
fn Leftovers.sweep(edit self, graph: Graph, blocks: [Block], homes: [Home?]) -> Bool {
  proved require identical(graph.blocks, blocks), @is_sound(blocks, homes)
  claim @is_sound(blocks, homes)
  claim if result {
    every block in 0..blocks.size { @is_up_to_date(blocks, homes, block) }
  }

  var is_handed_on = List.filled(blocks.size, false), is_settled = true
  for _at, node in reverse graph.nodes {
    invariant every block in 0..blocks.size {
      if graph.ranks[block] >= _at {
        (if is_settled { @is_up_to_date(blocks, homes, block) })
          and if @ways_in[block] is :only_from(source) {
            source < blocks.size and is_handed_on[source]
          }
      }
    }

    proof start_is_sound(self, blocks, homes, node.block)
    if @ways_in[node.block] is :only_from(source) { is_handed_on[source] = true }
    var left = @at_start(node.block)
    left.pass_block(blocks, node.block, homes)
    if is_handed_on[node.block] and left != @at_ends[node.block] { is_settled = false }
    @at_ends[node.block] = left
  }

  is_settled
}

internal fn Leftovers.at_start(self, block: Size) -> Scratch {
  claim identical(result, @start_of(block))

  if @ways_in[block] is :only_from(source) { @at_ends[source] } else { @nothing }
}

pub spec fn Leftovers.start_of(self, block: Int) -> Scratch {
  if @ways_in.get(block) is some(:only_from(source)) {
    @at_ends.get(source) else @nothing
  } else {
    @nothing
  }
}

fn ways_into(blocks: [Block]) -> List<WayIn> {
  claim are_the_ways_in(result, blocks)

  var ways = List.filled(blocks.size, WayIn.no_way)
  ways[Int(entry_block)] = :otherwise  // Each run enters it from outside.
  for from, block in blocks {
    invariant ways.size == blocks.size
      and every n, way in ways { is_way_so_far(way, blocks, n, from) }

    add_ways(edit ways, from, block.exit)
  }

  ways
}

fn add_ways(edit ways: [WayIn], from: Size, exit: Exit) {
  claim every n, way in old ways {
    ways[n] == if leads_to(exit, n) { way.with_one(from, n) } else { way }
  }

  spec var visited = 0
  exit.each_successor(next => {
    invariant every n, way in old ways {
      ways[n] == if is_among_first(exit, visited, n) { way.with_one(from, n) } else { way }
    }

    prove meaning.successors(exit).get(visited) == next
    ways[Int(next)] = ways[Int(next)].with_one(from, Int(next))
    spec visited += 1
  })
}

fn WayIn.with_one(self, from: Size, to: Int) -> WayIn {
  if from != to and (self == :no_way or self == :only_from(from)) {
    :only_from(from)
  } else {
    :otherwise
  }
}
