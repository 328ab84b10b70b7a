// Analyzes a shader that has so few variables that all of them can have columns. A block's sets
// then stay in registers, and a read is one vector instruction.

part proofs/narrow

import ./bands { Band, band_size, band_words, intersection, is_empty, union, without }
import ./flow { Flow, chunk_of }
import ./graph { Graph }
import ./meaning {
  are_the_dead_stores, comes_before, holds_live, is_dead_store, is_listed, is_live, is_live_out,
  overwrites, reads_first, target_of,
}
import ./settling
import ./shader { Block, BlockId, Place, Shader }
import ./word_sets { is_in }
import ./worklist { Cell, is_exact, is_summary }

// Each band takes a pass over the instructions, so past two of them, wide.stet is quicker.
pub const max_variables = 2 * band_size

// Returns the settled flow and the dead stores.
pub fn analyze(shader: Shader) -> (Flow, List<Place>) {
  require shader.variable_names.size <= max_variables
  claim result.0.is_settled_for(shader.blocks)
    and result.0.variable_limit <= shader.variable_names.size
  claim are_the_dead_stores(result.1, shader.blocks)

  graph = Graph(shader.blocks)
  block_count = shader.blocks.size
  var found = Flow(block_count, shader.variable_names.size)
  var unread = List.filled(found.band_count * block_count, bands.empty)
  var has_dead_store = List.filled(block_count, false)
  for band in 0..found.band_count {
    invariant found.is_shaped_for(block_count)
      and found.variables is none
      and found.variable_limit == shader.variable_names.size
    invariant every at in band * found.cells_per_band..found.cells.size {
      found.cells[at] == Cell {}
    }

    invariant every done in 0..band {
      is_summary_of_band(found.cells_of(done), done, shader.blocks)
    }

    invariant unread.size == found.band_count * block_count and has_dead_store.size == block_count
    invariant every done in 0..band {
      are_suspects(chunk_of(unread, done, block_count), has_dead_store, done, shader.blocks)
    }

    spec (earlier, unread_earlier) = (found.cells, unread)
    summarize(
      shader.blocks,
      band,
      edit found.band(band),
      edit unread.chunk(band, block_count),
      edit has_dead_store,
    )
    prove every done in 0..band {
      found.cells_of(done) == chunk_of(earlier, done, found.cells_per_band)
        and chunk_of(unread, done, block_count) == chunk_of(unread_earlier, done, block_count)
    }
  }

  proof flow.declared_have_columns(shader)
  settling.settle(edit found, graph)
  dead = find_dead_stores(shader.blocks, graph, found, unread, edit has_dead_store)
  (found, dead)
}

// Entry band_size + n has just bit n, and those on either side are empty, so a slice of this gives
// any variable's bit in one band without a test. The build checks that of the table.
type SingleBits = List<Band>
  where it.size == 3 * band_size and every at in 0..it.size {
    every n in 0..band_size { word_sets.has(it[at], n) == (at == band_size + n) }
  }

const single_bits: SingleBits = List.filled_by(3 * band_size, at => {
  var band = bands.empty
  if at / band_size == 1 { band[at / 64 % band_words] = u64(1) << (at % 64) }
  band
})

// Fills in one band's cells. It also finds the values that each block writes and doesn't read, and
// marks the blocks that overwrite one.
simd fn summarize(
  blocks: [Block],
  band: Size,
  edit cells: [Cell],
  edit unread: [Band],
  edit has_dead_store: [Bool],
) {
  require cells.size > blocks.size, unread.size == blocks.size, has_dead_store.size == blocks.size
  proved require cells.size == blocks.size + 1 and cells[blocks.size] == Cell {}
  claim is_summary_of_band(cells, band, blocks)
  claim are_suspects(unread, has_dead_store, band, blocks)
  claim every b in 0..blocks.size { has_dead_store[b] or not (old has_dead_store)[b] }

  bits = single_bits[band_size * (1 - band)..][..max_variables]
  proof single_bits_are_right(single_bits)
  for number, block in blocks {
    invariant cells[blocks.size] == Cell {}

    invariant every b in 0..number { sums_up(cells[b].live, cells[b].written, band, blocks[b], 0) }

    var live = bands.empty, written = bands.empty, unused = bands.empty, overwritten = bands.empty
    if block.exit.selector() is some(selector) { live = bits[Int(selector)] }
    for _index, instruction in reverse block.instructions {
      invariant sums_up(live, written, band, block, _index)
      invariant has_unread_targets(unused, overwritten, band, block, _index)

      instruction.each_access_backward((variable, is_write) => {
        bit = bits[Int(variable)]
        if is_write {
          overwritten = union(overwritten, intersection(without(bit, live), written))
          unused = union(unused, without(bit, live))
          written = union(written, bit)
          live = without(live, bit)
        } else {
          live = union(live, bit)
        }
      })
    }

    proof if is_empty(overwritten) {
      dead_targets_are_unread(unused, overwritten, band, blocks, number)
    }

    cells[number] = Cell { live, written }
    unread[number] = unused
    has_dead_store[number] |= not is_empty(overwritten)
  }
}

// Few blocks have a dead store, and the bands say which do, so only those are walked again.
simd fn find_dead_stores(
  blocks: [Block],
  graph: Graph,
  settled: Flow,
  unread: [Band],
  edit has_dead_store: [Bool],
) -> List<Place> {
  proved require identical(graph.blocks, blocks), has_dead_store.size == blocks.size
  proved require is_by_number(settled, blocks),
    meaning.is_well_formed(blocks, settled.variable_limit)
  proved require every band in 0..settled.band_count {
    are_suspects(chunk_of(unread, band, blocks.size), has_dead_store, band, blocks)
  }

  claim are_the_dead_stores(result, blocks)

  for band in 0..settled.band_count {
    cells = settled.band(band)
    unused = unread.chunk(band, blocks.size)
    prove cells == settled.cells_of(band) and unused == chunk_of(unread, band, blocks.size)
    for _rank, node in graph.nodes {
      invariant every b in 0..blocks.size { has_dead_store[b] or not (old has_dead_store)[b] }
      invariant every b in 0..blocks.size {
        has_dead_store[b]
          or has_no_dead_below(band_size * (band + Int(graph.ranks[b] < _rank)), blocks, b)
      }

      proof if not has_dead_store[node.block] {
        live_targets_are_not_dead(
          unused[node.block],
          worklist.live_after(graph, cells, node),
          band,
          blocks,
          node.block,
        )
      }

      has_dead_store[node.block] |= not is_empty(
        without(unused[node.block], worklist.live_after(graph, cells, node))
      )
    }
  }

  var dead = List<Place>()
  for number in reverse 0..has_dead_store.size {
    // A block that isn't marked has no dead store, so skipping it misses none.
    invariant are_dead_from(dead, blocks, number, 0)

    if has_dead_store[number] {
      add_dead_stores(edit dead, BlockId(number), blocks, graph, settled)
    }
  }

  dead.reverse()
  dead
}

// Adds one block's dead stores, the last of them first.
inline fn add_dead_stores(
  edit dead: List<Place>,
  id: BlockId,
  blocks: [Block],
  graph: Graph,
  settled: Flow,
) {
  proved require identical(graph.blocks, blocks)
  proved require is_by_number(settled, blocks),
    meaning.is_well_formed(blocks, settled.variable_limit)
  proved require are_dead_from(dead, blocks, Int(id) + 1, 0)
  claim are_dead_from(dead, blocks, Int(id), 0)

  block = blocks[Int(id)]
  node = graph.nodes[graph.ranks[Int(id)]]
  var live = [u64(0); max_variables / 64]
  for band in 0..settled.band_count {
    invariant every v: Int {
      is_in(v, live) == (0 <= v < band_size * band and is_live_out(blocks, Int(id), v))
    }

    cells = settled.band(band)
    prove cells == settled.cells_of(band)
    after = worklist.live_after(graph, cells, node)
    prove every bit in 0..band_size {
      is_in(bit, after) == is_live_out(blocks, Int(id), band_size * band + bit)
    }

    live.chunk(band, band_words).copy_from(after)
  }

  prove every v: Int {
    if is_live_out(blocks, Int(id), v) { 0 <= v < settled.variable_limit }
  } by {
    prove every next in 0..blocks.size {
      if is_live(blocks, next, 0, v) { 0 <= v < settled.variable_limit }
    } by {
      flow.live_has_column(blocks, none, settled.variable_limit, next, v)
    }
  }

  proof meaning.step_back_over_exit(blocks, Int(id))
  if block.exit.selector() is some(selector) { word_sets.add(edit live, Int(selector)) }
  for index, instruction in reverse block.instructions {
    invariant holds_live(live, blocks, Int(id), index)
    invariant are_dead_from(dead, blocks, Int(id), index)

    proof meaning.step_back_over(blocks, Int(id), index)
    prove is_dead_store(blocks, Int(id), index)
      == (target_of(instruction) >= 0 and not is_in(target_of(instruction), live))
    instruction.each_access_backward((variable, is_write) => {
      if is_write and not word_sets.has(live, Int(variable)) {
        dead.push(Place { block: id, index })
      }

      word_sets.step_back(edit live, variable, is_write)
    })
  }
}
