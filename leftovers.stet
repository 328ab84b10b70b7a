// Works out what each block starts with in scratch. A block that can only be entered from one other
// block, its source, starts with what that one left. Any other starts with nothing.

import ./graph { Graph }
import ./homes { Home }
import ./scratch { Scratch }
import ./shader { Block, entry_block }

pub type Leftovers { ways_in: List<WayIn>, at_ends: List<Scratch>, variable_count: Size }

type WayIn = no_way | only_from(Size) | otherwise

internal fn Leftovers.new(blocks: [Block], homes: [Home?]) -> Leftovers {
  var leftovers = Leftovers {
    ways_in: ways_into(blocks),
    at_ends: List.filled(blocks.size, Scratch(homes.size)),
    variable_count: homes.size,
  }

  // In reverse postorder a block comes after its source, unless it begins a loop that's never
  // reached. Such a loop settles within three sweeps, and everything else in one.
  graph = Graph(blocks)
  loop {
    var is_settled = true
    for node in reverse graph.nodes {
      var held = leftovers.at_start(node.block)
      held.pass_block(blocks[node.block], homes)
      if held != leftovers.at_ends[node.block] {
        leftovers.at_ends[node.block] = held
        is_settled = false
      }
    }

    if is_settled { return leftovers }
  }
}

internal fn Leftovers.at_start(self, block: Size) -> Scratch {
  if @ways_in[block] is :only_from(source) { @at_ends[source] } else { Scratch(@variable_count) }
}

fn ways_into(blocks: [Block]) -> List<WayIn> {
  var ways = List.filled(blocks.size, WayIn.no_way)
  ways[Int(entry_block)] = :otherwise  // Each run enters it from outside.
  for from, block in blocks {
    block.exit.each_successor(next => {
      edit way = ways[Int(next)]
      is_only = Int(next) != from and (way == :no_way or way == :only_from(from))
      way = if is_only { :only_from(from) } else { :otherwise }
    })
  }

  ways
}
