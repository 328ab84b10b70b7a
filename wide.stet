// Analyzes a shader that has any number of variables. Only one that some block reads before writing
// it can be live between blocks, and temporaries aren't, so most variables need no column.

part proofs/columns, proofs/scan

import masks
import parallel
import ./bands { Band, band_size, band_words }
import ./flow { Flow, chunk_of, variable_in }
import ./graph { Graph }
import ./meaning {
  are_the_dead_stores, comes_before, is_dead_store, is_in_order, is_listed, is_live, is_live_out,
  overwrites, reads_first, target_of,
}
import ./settling
import ./shader { Block, BlockId, Place, Shader }
import ./word_sets { is_in }
import ./worklist { Cell, is_summary }

// The last band of numbers is left out, so that no_variable is never a column.
const max_variables = (1 << 32) - band_size

// Returns the settled flow and the dead stores.
pub fn analyze(shader: Shader) -> (Flow, List<Place>) {
  require shader.variable_names.size <= max_variables
  claim result.0.is_settled_for(shader.blocks)
    and result.0.variable_limit <= shader.variable_names.size
  claim are_the_dead_stores(result.1, shader.blocks)

  (graph, scanned) = parallel.both_complete(() => Graph(shader.blocks), () => scan_in_parts(shader))
  var parts = scanned
  var found = assign_columns(edit parts, shader)
  proof nothing_is_summarized(found, shader.blocks)
  for _n, part in parts {
    invariant is_summarized_below(found, shader.blocks, start_of(parts, _n))

    spec before = found
    proof accesses_are_in_blocks(part, shader.blocks, found.variables)
    part.summarize(edit found)
    proof part_is_summarized(part, before, found, shader.blocks)
  }

  proof all_is_summarized(found, shader.blocks)
  settling.settle(edit found, graph)

  live_out = find_live_out(graph, found)
  settled: ProofOnly<Flow> = proof_only(found)
  dead =
    parallel.filled_by(parts.size, n => parts[n].find_dead_stores(live_out, shader.blocks, settled))
  proof runs_join(dead, parts, shader.blocks, parts.size)
  (found, dead.flatten())
}

// A block's accesses don't depend on any other block's, so runs of blocks are scanned side by side.
fn scan_in_parts(shader: Shader) -> List<Accesses> {
  proved require shader.variable_names.size <= max_variables
  claim describe(result, shader.blocks, none)

  blocks = shader.blocks
  part_size = max(min_part_size, blocks.size.ceil_div(max_parts))
  parallel.filled_by(blocks.size.ceil_div(part_size), n => {
    Accesses(blocks.chunk_up_to(n, part_size), n * part_size, shader.variable_names.size)
  })
}

// Each part has a table with an entry for every variable, so there are only a few.
const max_parts = 6
const min_part_size = 64

type Access { variable: u32, block: u32 }

// What the rest of its block does with a value. An open one may still be read by a later block.
const open: u8 = 0
const overwritten: u8 = 1
const used: u8 = 2

// Instructions are numbered from 1, through a run of blocks. Each has an entry in writes and in
// fates, and for an output, or for number 0, those are no_variable and used.
type Accesses {
  // The reads of values that come from outside the reader's block.
  incoming: List<Access>,
  writes: List<Access>,
  fates: List<u8>,
  first_block: Size,
  first_numbers: List<Size>,  // Each block's first instruction.
}

const no_variable: u32 = u32.max_value()
const no_write = Access { variable: no_variable, block: 0 }

fn Accesses.new(blocks: [Block], first_block: Size, variable_count: Size) -> Accesses {
  proved require variable_count <= max_variables
  claim result.first_block == first_block and result.describes(blocks, none)

  count = 1 + blocks.sum(block => block.instructions.size)
  var incoming = List.filled(3 * count + blocks.size, Access { variable: 0, block: 0 })
  var writes = List.filled(count, no_write)
  var fates = List.filled(count.round_up(64), used)
  var first_numbers = List.filled(blocks.size, Size(0))
  var last_writes = List.filled(variable_count, Size(0))
  found = scan(
    blocks,
    first_block,
    edit last_writes,
    edit incoming,
    edit writes,
    edit fates[..count],
    edit first_numbers,
  )
  incoming.truncate(found)
  Accesses { incoming, writes, fates, first_block, first_numbers }
}

// Returns the number of incoming reads. This is the only pass that takes instructions apart, since
// that mispredicts a branch. Every read is stored, and only kept if it's incoming, to save another.
simd fn scan(
  blocks: [Block],
  first_block: Size,
  edit last_writes: [Size],
  edit incoming: [Access],
  edit writes: [Access],
  edit fates: [u8],
  edit first_numbers: [Size],
) -> Int {
  require fates.size == writes.size, first_numbers.size == blocks.size
  proved require last_writes.size <= max_variables, every source in last_writes { source == 0 }
  proved require writes.size == 1 + blocks.sum(block => block.instructions.size)
  proved require every k in 0..writes.size { writes[k] == no_write and fates[k] == used }
  claim 0 <= result <= incoming.size
  claim are_incoming(incoming[..result], blocks, first_block, none)
  claim are_numbered(first_numbers, blocks, blocks.size, writes.size)
  claim are_stores(writes, fates, first_numbers, blocks, first_block, none)

  var found = 0, first: Size = 1
  for at, block in blocks {
    invariant 0 <= found <= incoming.size
      and first == 1 + blocks[..at].sum(block => block.instructions.size)
    invariant are_all_incoming(incoming[..found], blocks, first_block, none)
      and has_all_incoming(incoming[..found], blocks, first_block, at, none)
    invariant are_numbered(first_numbers, blocks, at, first)
    invariant every k in first..writes.size { writes[k] == no_write and fates[k] == used }
    invariant every b in 0..at {
      has_stores_of(writes, fates, first_numbers[b], blocks[b], first_block + b, none)
    }

    invariant writes[0] == no_write and fates[0] == used

    id = u32(first_block + at)
    first_numbers[at] = first
    spec (writes_before, fates_before) = (writes, fates)
    proof numbers_fit(blocks, at)
    for index, instruction in block.instructions {
      invariant are_all_incoming(incoming[..found], blocks, first_block, none)
        and has_all_incoming(incoming[..found], blocks, first_block, at, none)
      invariant has_incoming_so_far(incoming[..found], last_writes, first, block, id, index)
      invariant every k in 0..writes.size {
        if not (first <= k < first + index) {
          writes[k] == writes_before[k] and fates[k] == fates_before[k]
        }
      }

      invariant has_stores_so_far(writes, fates, last_writes, first, block, id, index)

      instruction.each_access((variable, is_write) => {
        source = last_writes[Int(variable)]
        access = Access { variable: u32(variable), block: id }
        if is_write {
          if source >= first { fates[source] = max(fates[source], overwritten) }
          writes[first + index] = access
          fates[first + index] = open
          last_writes[Int(variable)] = first + index
        } else {
          incoming[found] = access
          found += Int(source < first)
          fates[if source < first { 0 } else { source }] = used
        }
      })
    }

    if block.exit.selector() is some(variable) {
      source = last_writes[Int(variable)]
      incoming[found] = Access { variable: u32(variable), block: id }
      found += Int(source < first)
      fates[if source < first { 0 } else { source }] = used
    }

    first += block.instructions.size
  }

  found
}

// Returns an empty flow, and leaves columns in place of the variables in the accesses.
simd fn assign_columns(edit parts: [Accesses], shader: Shader) -> Flow {
  proved require shader.variable_names.size <= max_variables, describe(parts, shader.blocks, none)
  claim describe(parts, shader.blocks, result.variables)
  claim result.is_shaped_for(shader.blocks.size) and result.has_columns_for(shader.blocks)
  claim result.variable_limit <= shader.variable_names.size
    and band_size * result.band_count <= max_variables
  claim every cell in result.cells { cell == Cell {} }

  block_count = shader.blocks.size
  var limit: Size = 0
  proof incoming_are_declared(parts, shader)
  for _n, part in parts {
    invariant every done in 0.._n { are_below(parts[done].incoming, limit) }

    spec before = limit
    for _at, access in part.incoming {
      invariant before <= limit <= shader.variable_names.size
        and are_below(part.incoming[.._at], limit)

      limit = max(limit, Int(access.variable) + 1)
    }
  }

  if limit <= 2 * band_size { return Flow(block_count, limit) }

  var columns = List.filled(limit, no_variable), variables = List<u32>()
  for _n, part in parts {
    invariant columns.size == limit and is_numbering(columns, variables)
    invariant every done in 0.._n { have_columns(parts[done].incoming, columns) }

    for _at, access in part.incoming {
      invariant have_columns(part.incoming[.._at], columns)

      if columns[access.variable] != no_variable { continue }
      columns[access.variable] = u32(variables.size)
      variables.push(access.variable)
    }
  }

  // Renumbering has to be undone for each set, so it's only worth it if it saves many columns.
  if variables.size > limit / 2 { return Flow(block_count, limit) }
  proof incoming_have_columns(parts, shader.blocks, variables, limit)
  parts.parallel_each((n, edit part) => {
    invariant every done in 0..n { parts[done].is_renumbered((old parts)[done], columns) }

    part.renumber(columns)
  })

  prove every n, part in parts { part.describes_its_run(shader.blocks, variables) } by {
    renumbering_keeps_description(
      part,
      (old parts)[n],
      shader.blocks[part.first_block..part.end_block()],
      columns,
      variables,
    )
  }

  Flow(block_count, limit, variables)
}

inline fn Accesses.renumber(edit self, columns: [u32]) {
  claim @is_renumbered(old self, columns)

  for edit access in @incoming { access.variable = columns[access.variable] }
  for edit access in @writes {
    access.variable = columns.get(access.variable) else no_variable
  }
}

// Fills in the cells. A variable with no column adds no bit to the last one, which saves a branch.
simd fn Accesses.summarize(self, edit found: Flow) {
  proved require found.cells.size == found.band_count * found.cells_per_band
  proved require every access in @incoming { access.block < found.cells_per_band }
  proved require every access in @writes { access.block < found.cells_per_band }
  claim found == Flow { ..old found, cells: found.cells }
    and found.cells.size == old found.cells.size
  claim has_bits_added(
    found.cells,
    old found.cells,
    found.band_count,
    found.cells_per_band,
    @incoming,
    @writes,
  )

  if found.band_count == 0 { return }

  stride = u32(found.cells_per_band)
  last_column = u32(found.band_count * band_size - 1)
  edit cells = found.cells[..]
  for _at, Access { variable: column, block } in @incoming {
    spec before = cells
    edit cell = cells[Int(column / band_size) * stride + block]
    cell.live[column / 64 % band_words] |= u64(1) << (column % 64)
    proof adds_read(cells, before, old found.cells, old found.band_count, stride, @incoming, _at)
  }

  for _at, Access { variable, block } in @writes {
    spec before = cells
    column = min(variable, last_column)
    edit cell = cells[Int(column / band_size) * stride + block]
    cell.written[column / 64 % band_words] |= u64(column == variable) << (column % 64)
    proof adds_write(
      cells,
      before,
      old found.cells,
      old found.band_count,
      stride,
      @incoming,
      @writes,
      _at,
    )
  }
}

// Returns, for each band in turn, what's live after each block.
simd fn find_live_out(graph: Graph, settled: Flow) -> List<Band> {
  proved require settled.is_settled_for(graph.blocks)
  claim is_live_out_of(result, settled, graph.blocks)

  block_count = u32(graph.nodes.size)
  var live_out = List.filled(settled.band_count * block_count, bands.empty)
  for band in 0..settled.band_count {
    invariant live_out.size == settled.band_count * block_count
    invariant every done in 0..band {
      is_live_out_of_band(
        chunk_of(live_out, done, block_count),
        done,
        settled.variables,
        graph.blocks,
      )
    }

    spec before = live_out
    cells = settled.band(band)
    edit sets = live_out.chunk(band, block_count)
    prove cells == settled.cells_of(band)
    for _rank, node in graph.nodes {
      invariant every b in 0..block_count {
        if graph.ranks[b] < _rank {
          is_live_out_of_block(sets[b], band, settled.variables, graph.blocks, b)
        }
      }

      sets[node.block] = worklist.live_after(graph, cells, node)
    }

    prove is_live_out_of_band(
      chunk_of(live_out, band, block_count),
      band,
      settled.variables,
      graph.blocks,
    )
    prove every done in 0..band {
      chunk_of(live_out, done, block_count) == chunk_of(before, done, block_count)
    }
  }

  live_out
}

simd fn Accesses.find_dead_stores(
  self,
  live_out: [Band],
  blocks: [Block],
  settled: ProofOnly<Flow>,
) -> List<Place> {
  proved require @describes_its_run(blocks, settled.variables),
    is_live_out_of(live_out, settled, blocks)
  proved require settled.is_settled_for(blocks), band_size * settled.band_count <= max_variables
  claim are_dead_between(result, blocks, @first_block, @end_block())

  block_count = u32(blocks.size)
  var dead = List<Place>()
  for group in 0..@fates.size / 64 {
    fates = @fates.chunk(group, 64)
    var unused = masks.bitmask_x64(k => fates[k] != used)
    spec var next = 0
    while unused != 0 {
      invariant 0 <= next <= 64 and @are_dead_below(dead, blocks, 64 * group + next)
      invariant every bit in 0..64 { has_bit(unused, bit) == (bit >= next and fates[bit] != used) }

      k = masks.first_set_bit(unused)
      unused = masks.clear_first_set_bit(unused)
      Access { variable: column, block } = @writes[64 * group + k]
      at = Int(column / band_size) * block_count + block
      is_live = fates[k] == open
        and at < live_out.size
        and (live_out[at][column / 64 % band_words] >> (column % 64)) & 1 == 1
      proof used_are_not_dead(self, dead, blocks, 64 * group + next, 64 * group + k)
      proof store_is_judged(self, blocks, live_out, settled, 64 * group + k)
      prove is_live == not @is_dead_at(blocks, 64 * group + k)
      spec next = k + 1
      if not is_live {
        dead.push(Place {
          block: BlockId(block),
          index: 64 * group + k - @first_numbers[block - @first_block],
        })
      }
    }
  }

  proof numbers_are_places(self, dead, blocks, settled.variables)
  dead
}
