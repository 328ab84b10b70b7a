// Analyzes a shader that has any number of variables. Only one that some block reads before writing
// it can be live between blocks, and temporaries aren't, so most variables need no slot.

import masks
import parallel
import ./bands { Band, band_size, band_words }
import ./flow { Flow }
import ./graph { Graph }
import ./shader { Block, BlockId, Place, Shader, Variable }
import ./worklist

// Returns the settled flow and the dead stores.
pub fn analyze(shader: Shader) -> (Flow, List<Place>) {
  (graph, scanned) = parallel.both_complete(() => Graph(shader.blocks), () => scan_in_parts(shader))
  var parts = scanned
  var found = assign_slots(edit parts, shader.blocks.size)
  for part in parts { part.summarize(edit found) }
  found.settle(graph)

  live_out = find_live_out(graph, found)
  dead = parallel.map(parts, part => part.find_dead_stores(live_out, u32(shader.blocks.size)))
  (found, dead.flatten())
}

// A block's accesses don't depend on any other block's, so runs of blocks are scanned side by side.
fn scan_in_parts(shader: Shader) -> List<Accesses> {
  blocks = shader.blocks
  part_size = max(min_part_size, blocks.size.ceil_div(max_parts))
  parallel.filled_by(blocks.size.ceil_div(part_size), n => {
    Accesses(blocks.chunk_up_to(n, part_size), n * part_size, shader.variable_names.size)
  })
}

// Each part has a table with an entry for every variable, so there are only a few.
const max_parts = 6
const min_part_size = 64

type Access { variable: u32, block: u32 }

// What the rest of its block does with a value. An open one may still be read by a later block.
const open: u8 = 0
const overwritten: u8 = 1
const used: u8 = 2

// Instructions are numbered from 1, through a run of blocks. Each has an entry in writes and in
// fates, and for an output, or for number 0, those are no_variable and used.
type Accesses {
  // The reads of values that come from outside the reader's block.
  incoming: List<Access>,
  writes: List<Access>,
  fates: List<u8>,
  first_block: Size,
  first_numbers: List<Size>,  // Each block's first instruction.
}

const no_variable: u32 = u32.max_value()

fn Accesses.new(blocks: [Block], first_block: Size, variable_count: Size) -> Accesses {
  count = 1 + blocks.sum(block => block.instructions.size)
  var incoming = List.filled(3 * count + blocks.size, Access { variable: 0, block: 0 })
  var writes = List.filled(count, Access { variable: no_variable, block: 0 })
  var fates = List.filled(count.round_up(64), used)
  var first_numbers = List.filled(blocks.size, Size(0))
  var last_writes = List.filled(variable_count, Size(0))
  found = scan(
    blocks,
    first_block,
    edit last_writes,
    edit incoming,
    edit writes,
    edit fates[..count],
    edit first_numbers,
  )
  incoming.truncate(found)
  Accesses { incoming, writes, fates, first_block, first_numbers }
}

// Returns the number of incoming reads. This is the only pass that takes instructions apart, since
// that mispredicts a branch. Every read is stored, and only kept if it's incoming, to save another.
simd fn scan(
  blocks: [Block],
  first_block: Size,
  edit last_writes: [Size],
  edit incoming: [Access],
  edit writes: [Access],
  edit fates: [u8],
  edit first_numbers: [Size],
) -> Int {
  require fates.size == writes.size, first_numbers.size == blocks.size

  var found = 0, first: Size = 1
  for at, block in blocks {
    id = u32(first_block + at)
    first_numbers[at] = first
    for index, instruction in block.instructions {
      instruction.each_access((variable, is_write) => {
        source = last_writes[Int(variable)]
        access = Access { variable: u32(variable), block: id }
        if is_write {
          if source >= first { fates[source] = max(fates[source], overwritten) }
          writes[first + index] = access
          fates[first + index] = open
          last_writes[Int(variable)] = first + index
        } else {
          incoming[found] = access
          found += Int(source < first)
          fates[if source < first { 0 } else { source }] = used
        }
      })
    }

    if block.exit.selector() is some(variable) {
      source = last_writes[Int(variable)]
      incoming[found] = Access { variable: u32(variable), block: id }
      found += Int(source < first)
      fates[if source < first { 0 } else { source }] = used
    }

    first += block.instructions.size
  }

  found
}

// Returns an empty flow, and leaves slots in place of the variables in the accesses.
simd fn assign_slots(edit parts: [Accesses], block_count: Size) -> Flow {
  var limit: Size = 0
  for part in parts {
    for access in part.incoming { limit = max(limit, Int(access.variable) + 1) }
  }

  if limit <= 2 * band_size { return Flow(block_count, limit) }

  var slots = List.filled(limit, no_variable), variables = List<u32>()
  for part in parts {
    for access in part.incoming {
      if slots[access.variable] != no_variable { continue }
      slots[access.variable] = u32(variables.size)
      variables.push(access.variable)
    }
  }

  // Renumbering has to be undone for each set, so it's only worth it if it saves many slots.
  if variables.size > limit / 2 { return Flow(block_count, limit) }
  parts.parallel_each((_, edit part) => {
    for edit access in part.incoming { access.variable = slots[access.variable] }
    for edit access in part.writes {
      access.variable = slots.get(access.variable) else no_variable
    }
  })

  Flow(block_count, limit, variables)
}

// Fills in the cells. A variable with no slot adds no bit to the last one, which saves a branch.
simd fn Accesses.summarize(self, edit found: Flow) {
  if found.band_count == 0 { return }

  stride = u32(found.cells_per_band)
  last_slot = u32(found.band_count * band_size - 1)
  edit cells = found.cells[..]
  for Access { variable: slot, block } in @incoming {
    edit cell = cells[Int(slot / band_size) * stride + block]
    cell.live[slot / 64 % band_words] |= u64(1) << (slot % 64)
  }

  for Access { variable, block } in @writes {
    slot = min(variable, last_slot)
    edit cell = cells[Int(slot / band_size) * stride + block]
    cell.written[slot / 64 % band_words] |= u64(slot == variable) << (slot % 64)
  }
}

// Returns, for each band in turn, what's live after each block.
simd fn find_live_out(graph: Graph, settled: Flow) -> List<Band> {
  block_count = u32(graph.nodes.size)
  var live_out = List.filled(settled.band_count * block_count, bands.empty)
  for band in 0..settled.band_count {
    cells = settled.band(band)
    edit sets = live_out.chunk(band, block_count)
    for node in graph.nodes { sets[node.block] = worklist.live_after(graph, cells, node) }
  }

  live_out
}

simd fn Accesses.find_dead_stores(self, live_out: [Band], block_count: u32) -> List<Place> {
  var dead = List<Place>()
  for group in 0..@fates.size / 64 {
    fates = @fates.chunk(group, 64)
    var unused = masks.bitmask_x64(k => fates[k] != used)
    while unused != 0 {
      k = masks.first_set_bit(unused)
      unused = masks.clear_first_set_bit(unused)
      Access { variable: slot, block } = @writes[64 * group + k]
      at = Int(slot / band_size) * block_count + block
      is_live = fates[k] == open
        and at < live_out.size
        and (live_out[at][slot / 64 % band_words] >> (slot % 64)) & 1 == 1
      if not is_live {
        dead.push(Place {
          block: BlockId(block),
          index: 64 * group + k - @first_numbers[block - @first_block],
        })
      }
    }
  }

  dead
}
