// The analysis written plainly, with a whole set for each block and no worklist. It's quick enough
// for shaders with hundreds of variables, where the slow search isn't.

import ../bit_set { BitSet }
import ../shader { Block, BlockId, Instruction, Place, Shader }
import ./slow_search { places_after, reads, written_by }

// Returns the variables that are live before each block's instructions and its exit.
pub fn live_sets(shader: Shader) -> List<List<BitSet>> {
  var live = List.filled(shader.blocks.size, List.filled(1, BitSet(shader.variable_names.size)))
  var has_moved = true
  while has_moved {
    has_moved = false
    for number, block in reverse shader.blocks {
      sets = walk_back(block, live_out(live, block))
      if sets[0] != live[number][0] { has_moved = true }
      live[number] = sets
    }
  }

  live
}

pub fn live_out(live: [List<BitSet>], block: Block) -> BitSet {
  var found = BitSet(live[0][0].limit)
  for next in places_after(block.exit) { found.union_with(live[Int(next.block)][0]) }
  found
}

fn walk_back(block: Block, take after_exit: BitSet) -> List<BitSet> {
  var live = after_exit
  if block.exit is :branch(selector, _, _) | :switch(selector, _, _) { live.add(Int(selector)) }
  var sets: List<BitSet> = [live]
  for instruction in reverse block.instructions {
    if written_by(instruction) is some(target) { live.remove(Int(target)) }
    for operand in reads(instruction) { live.add(Int(operand)) }
    sets.push(live)
  }

  sets.reverse()
  sets
}

pub fn dead_stores(shader: Shader, live: [List<BitSet>]) -> List<Place> {
  slow_search.stores(shader)
    .filter(((place, target)) => not live[Int(place.block)][place.index + 1].has(Int(target)))
    .map(((place, _)) => place)
}

// Sweeps as live_sets does, but skips the reads of a store whose own variable isn't needed.
pub fn useless_stores(shader: Shader) -> List<Place> {
  var needed_in = List.filled(shader.blocks.size, BitSet(shader.variable_names.size))
  loop {
    var useless = List<Place>(), has_moved = false
    for number, block in reverse shader.blocks {
      var needed = BitSet(shader.variable_names.size)
      for next in places_after(block.exit) { needed.union_with(needed_in[Int(next.block)]) }
      if block.exit is :branch(v, _, _) | :switch(v, _, _) { needed.add(Int(v)) }
      for index, instruction in reverse block.instructions {
        if written_by(instruction) is some(target) and not needed.remove(Int(target)) {
          useless.push(Place { block: BlockId(number), index })
        } else {
          for operand in reads(instruction) { needed.add(Int(operand)) }
        }
      }

      if needed_in[number].union_with(needed) { has_moved = true }
    }

    if not has_moved { return useless.reversed() }
  }
}

// Returns the variables that each variable clashes with.
pub fn clashes(shader: Shader, live: [List<BitSet>]) -> List<BitSet> {
  preset = live[0][0]
  var rows = List.filled(preset.limit, BitSet(preset.limit))
  for a in preset.members() { rows[a].union_with(preset) }
  for (place, target) in slow_search.stores(shader) {
    rows[Int(target)].union_with(live[Int(place.block)][place.index + 1])
  }

  for a in 0..rows.size {
    rows[a].remove(a)
    for b in rows[a].members().list() { rows[b].add(a) }
  }

  rows
}

// Returns each block's instructions, apart from those at these places.
pub fn instructions_without(shader: Shader, places: [Place]) -> List<List<Instruction>> {
  dropped = Set.of(places)
  var kept = List.filled(shader.blocks.size, List<Instruction>())
  for number, block in shader.blocks {
    for index, instruction in block.instructions {
      if not dropped.has(Place { block: BlockId(number), index }) { kept[number].push(instruction) }
    }
  }

  kept
}
