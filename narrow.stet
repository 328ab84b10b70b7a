// Analyzes a shader that has so few variables that all of them can have slots. A block's sets then
// stay in registers, and a read is one vector instruction.

import ./bands { Band, band_size, band_words, intersection, is_empty, union, without }
import ./flow { Flow }
import ./graph { Graph }
import ./shader { Block, BlockId, Place, Shader, Variable }
import ./word_sets
import ./worklist { Cell }

// Each band takes a pass over the instructions, so past two of them, wide.stet is quicker.
pub const max_variables = 2 * band_size

// Returns the settled flow and the dead stores.
pub fn analyze(shader: Shader) -> (Flow, List<Place>) {
  require shader.variable_names.size <= max_variables

  graph = Graph(shader.blocks)
  block_count = shader.blocks.size
  var found = Flow(block_count, shader.variable_names.size)
  var unread = List.filled(found.band_count * block_count, bands.empty)
  var has_dead_store = List.filled(block_count, false)
  for band in 0..found.band_count {
    summarize(
      shader.blocks,
      band,
      edit found.band(band),
      edit unread.chunk(band, block_count),
      edit has_dead_store,
    )
  }

  found.settle(graph)
  dead = find_dead_stores(shader.blocks, graph, found, unread, edit has_dead_store)
  (found, dead)
}

// Entry band_size + n has just bit n, and those on either side are empty, so a slice of this gives
// any variable's bit in one band without a test.
const single_bits: List<Band> = List.filled_by(3 * band_size, at => {
  var band = bands.empty
  if at / band_size == 1 { band[at / 64 % band_words] = u64(1) << (at % 64) }
  band
})

// Fills in one band's cells. It also finds the values that each block writes and doesn't read, and
// marks the blocks that overwrite one.
simd fn summarize(
  blocks: [Block],
  band: Size,
  edit cells: [Cell],
  edit unread: [Band],
  edit has_dead_store: [Bool],
) {
  require cells.size > blocks.size, unread.size == blocks.size, has_dead_store.size == blocks.size

  bits = single_bits[band_size * (1 - band)..][..max_variables]
  for number, block in blocks {
    var live = bands.empty, written = bands.empty, unused = bands.empty, overwritten = bands.empty
    if block.exit.selector() is some(selector) { live = bits[Int(selector)] }
    for instruction in reverse block.instructions {
      instruction.each_access_backward((variable, is_write) => {
        bit = bits[Int(variable)]
        if is_write {
          overwritten = union(overwritten, intersection(without(bit, live), written))
          unused = union(unused, without(bit, live))
          written = union(written, bit)
          live = without(live, bit)
        } else {
          live = union(live, bit)
        }
      })
    }

    cells[number] = Cell { live, written }
    unread[number] = unused
    has_dead_store[number] |= not is_empty(overwritten)
  }
}

// Few blocks have a dead store, and the bands say which do, so only those are walked again.
simd fn find_dead_stores(
  blocks: [Block],
  graph: Graph,
  settled: Flow,
  unread: [Band],
  edit has_dead_store: [Bool],
) -> List<Place> {
  for band in 0..settled.band_count {
    cells = settled.band(band)
    unused = unread.chunk(band, blocks.size)
    for node in graph.nodes {
      has_dead_store[node.block] |= not is_empty(
        without(unused[node.block], worklist.live_after(graph, cells, node))
      )
    }
  }

  var dead = List<Place>()
  for number in reverse 0..has_dead_store.size {
    if has_dead_store[number] {
      add_dead_stores(edit dead, BlockId(number), blocks[number], settled)
    }
  }

  dead.reverse()
  dead
}

// Adds one block's dead stores, the last of them first.
inline fn add_dead_stores(edit dead: List<Place>, id: BlockId, block: Block, settled: Flow) {
  var live = [u64(0); max_variables / 64]
  for band in 0..settled.band_count {
    var after = bands.empty
    block.exit.each_successor(next => { after = union(after, settled.band(band)[Int(next)].live) })
    live.chunk(band, band_words).copy_from(after)
  }

  if block.exit.selector() is some(selector) { word_sets.add(edit live, Int(selector)) }
  for index, instruction in reverse block.instructions {
    instruction.each_access_backward((variable, is_write) => {
      if is_write and not word_sets.has(live, Int(variable)) {
        dead.push(Place { block: id, index })
      }

      word_sets.step_back(edit live, variable, is_write)
    })
  }
}
