// Works out what each block starts with in scratch. A block that can only be entered from one other
// block, its source, starts with what that one left. Any other starts with nothing.

import ./graph { Graph }
import ./homes { Home }
import ./scratch { Scratch }
import ./shader { Block, entry_block }

pub type Leftovers { ways_in: List<WayIn>, at_ends: List<Scratch>, nothing: Scratch }

type WayIn = no_way | only_from(Size) | otherwise

internal fn Leftovers.new(blocks: [Block], homes: [Home?]) -> Leftovers {
  last_spilled = homes.find_last_where(home => home is some(:slot(_)))
  nothing = Scratch(if last_spilled is some(v) { v + 1 } else { 0 })
  var leftovers = Leftovers {
    ways_in: ways_into(blocks),
    at_ends: List.filled(blocks.size, nothing),
    nothing,
  }

  if last_spilled is none { return leftovers }

  // In reverse postorder a block comes after its source, so one sweep is enough, unless it begins a
  // loop that's never reached. Then it takes up to three.
  graph = Graph(blocks)
  while not leftovers.sweep(graph, blocks, homes) {}
  leftovers
}

// Returns true if no block was given what its source left before that changed.
fn Leftovers.sweep(edit self, graph: Graph, blocks: [Block], homes: [Home?]) -> Bool {
  var is_handed_on = List.filled(blocks.size, false), is_settled = true
  for node in reverse graph.nodes {
    if @ways_in[node.block] is :only_from(source) { is_handed_on[source] = true }
    var held = @at_start(node.block)
    held.pass_block(blocks[node.block], homes)
    if is_handed_on[node.block] and held != @at_ends[node.block] { is_settled = false }
    @at_ends[node.block] = held
  }

  is_settled
}

internal fn Leftovers.at_start(self, block: Size) -> Scratch {
  if @ways_in[block] is :only_from(source) { @at_ends[source] } else { @nothing }
}

fn ways_into(blocks: [Block]) -> List<WayIn> {
  var ways = List.filled(blocks.size, WayIn.no_way)
  ways[Int(entry_block)] = :otherwise  // Each run enters it from outside.
  for from, block in blocks {
    block.exit.each_successor(next => {
      edit way = ways[Int(next)]
      is_only = Int(next) != from and (way == :no_way or way == :only_from(from))
      way = if is_only { :only_from(from) } else { :otherwise }
    })
  }

  ways
}
