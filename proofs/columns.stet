// Why a wide shader's accesses give each block's summary, and then its dead stores.

part of wide

spec fn are_below(accesses: [Access], limit: Int) -> Bool {
  every access in accesses { access.variable < limit }
}

proof fn incoming_are_declared(parts: [Accesses], shader: Shader) {
  require describe(parts, shader.blocks, none)
  claim every part in parts { are_below(part.incoming, shader.variable_names.size) }

  flow.declared_have_columns(shader)
}

// Whether each of these is the other's inverse.
spec fn is_numbering(columns: [u32], variables: [u32]) -> Bool {
  columns.size <= max_variables
    and columns.count_of(no_variable) + variables.size == columns.size
    and (every column, v in variables { v < columns.size and columns[v] == column })
    and every v, column in columns {
      column == no_variable or (column < variables.size and variables[column] == v)
    }
}

spec fn have_columns(accesses: [Access], columns: [u32]) -> Bool {
  every access in accesses {
    access.variable < columns.size and columns[access.variable] != no_variable
  }
}

proof fn block_has_part(parts: [Accesses], block: Int, end: Int) {
  require 0 <= end <= parts.size, 0 <= block < start_of(parts, end)
  require every n, part in parts { part.first_block == start_of(parts, n) }
  decreases end
  claim any part in parts { part.first_block <= block < part.end_block() }

  if block < parts[end - 1].first_block { block_has_part(parts, block, end - 1) }
}

proof fn incoming_have_columns(
  parts: [Accesses],
  blocks: [Block],
  variables: List<u32>?,
  limit: Int,
) {
  require describe(parts, blocks, none), every part in parts { are_below(part.incoming, limit) }
  require if variables is some(listed) {
    flow.are_distinct(listed) and (every v in listed { v < limit }) and every part in parts {
      every access in part.incoming { listed.has(access.variable) }
    }
  } else {
    true
  }

  claim flow.are_columns_for(blocks, variables, limit)

  prove every b, block in blocks {
    every v: Int {
      if reads_first(block, 0, v) {
        any part in parts { has_access(part.incoming, b, v, none) }
      }
    }
  } by {
    block_has_part(parts, b, parts.size)
    if parts.first_where(part => part.first_block <= b < part.end_block()) is some(part) {
      spec run = blocks[part.first_block..part.end_block()]
      unfold part.describes(run, none)
      prove identical(run[b - part.first_block], block)
    }
  }
}

spec fn Accesses.is_renumbered(self, original: Accesses, columns: [u32]) -> Bool {
  self == Accesses { ..original, incoming: @incoming, writes: @writes }
    and are_renumbered(@incoming, original.incoming, columns)
    and are_renumbered(@writes, original.writes, columns)
}

spec fn are_renumbered(accesses: [Access], originals: [Access], columns: [u32]) -> Bool {
  accesses.size == originals.size and every at in 0..accesses.size {
    accesses[at].block == originals[at].block
      and accesses[at].variable == (columns.get(originals[at].variable) else no_variable)
  }
}

proof fn renumbering_keeps_description(
  part: Accesses,
  original: Accesses,
  run: [Block],
  columns: [u32],
  variables: List<u32>,
) {
  require part.is_renumbered(original, columns), original.describes(run, none)
  require is_numbering(columns, variables), have_columns(original.incoming, columns)
  claim part.describes(run, variables)

  prove every at, access in original.incoming {
    variable_in(variables, part.incoming[at].variable) == access.variable
  }
}

// The cell that has this column's bit for this block.
spec fn cell_at(cells: [Cell], stride: Int, column: Int, block: Int) -> Cell {
  opaque
  cells.get(column / band_size * stride + block) else Cell {}
}

spec fn has_bits_added(
  cells: [Cell],
  earlier: [Cell],
  band_count: Int,
  stride: Int,
  incoming: [Access],
  writes: [Access],
) -> Bool {
  opaque
  every column in 0..band_size * band_count {
    every block in 0..stride {
      (cell, was) = (cell_at(cells, stride, column, block), cell_at(earlier, stride, column, block))
      bit = column % band_size
      is_in(bit, cell.live) == (is_in(bit, was.live) or has_access(incoming, block, column, none))
        and is_in(bit, cell.written)
          == (is_in(bit, was.written) or has_access(writes, block, column, none))
    }
  }
}

spec fn with_column(band: Band, column: u32, is_set: Bool) -> [u64] {
  claim every bit in 0..band_size {
    is_in(bit, result) == (is_in(bit, band) or (is_set and bit == column % band_size))
  }

  k = column / 64 % band_words
  band.with_item_at(k, band[k] | (u64(is_set) << (column % 64)))
}

// Changing the cell of one band and one block leaves the others alone.
proof fn one_cell_changes(cells: [Cell], before: [Cell], stride: Int, column: Int, block: Int) {
  spec at = column / band_size * stride + block

  require column >= 0,
    0 <= block < stride,
    0 <= at < cells.size,
    cells.size == before.size,
    cells == before.with_item_at(at, cells[at])

  claim cell_at(before, stride, column, block) == before[at]
  claim every other: Int {
    every b in 0..stride {
      if other >= 0 {
        if other / band_size == column / band_size and b == block {
          cell_at(cells, stride, other, b) == cells[at]
            and cell_at(before, stride, other, b) == before[at]
        } else {
          cell_at(cells, stride, other, b) == cell_at(before, stride, other, b)
        }
      }
    }
  }
}

proof fn adds_read(
  cells: [Cell],
  before: [Cell],
  earlier: [Cell],
  band_count: Int,
  stride: Int,
  incoming: [Access],
  n: Int,
) {
  require 0 <= n < incoming.size,
    0 <= band_count <= 1 << 32,
    has_bits_added(before, earlier, band_count, stride, incoming[..n], [])

  spec column = incoming[n].variable
  spec at = Int(column) / band_size * stride + incoming[n].block

  require incoming[n].block < stride,
    0 <= at < cells.size,
    cells.size == before.size,
    cells == before.with_item_at(at, cells[at])
  require cells[at].written == before[at].written,
    cells[at].live == with_column(before[at].live, column, true)

  claim has_bits_added(cells, earlier, band_count, stride, incoming[..n + 1], [])

  one_cell_changes(cells, before, stride, column, incoming[n].block)
}

proof fn adds_write(
  cells: [Cell],
  before: [Cell],
  earlier: [Cell],
  band_count: Int,
  stride: Int,
  incoming: [Access],
  writes: [Access],
  n: Int,
) {
  require 0 <= n < writes.size,
    0 < band_count <= 1 << 24,
    has_bits_added(before, earlier, band_count, stride, incoming, writes[..n])

  spec column = min(writes[n].variable, u32(band_count * band_size - 1))
  spec at = Int(column) / band_size * stride + writes[n].block

  require writes[n].block < stride,
    0 <= at < cells.size,
    cells.size == before.size,
    cells == before.with_item_at(at, cells[at])
  require cells[at].live == before[at].live,
    cells[at].written == with_column(before[at].written, column, column == writes[n].variable)

  claim has_bits_added(cells, earlier, band_count, stride, incoming, writes[..n + 1])

  one_cell_changes(cells, before, stride, column, writes[n].block)
}

// Whether the blocks below end have their summaries, and the other cells are still empty.
spec fn is_summarized_below(found: Flow, blocks: [Block], end: Int) -> Bool {
  opaque
  every column in 0..band_size * found.band_count {
    every b in 0..blocks.size + 1 {
      cell = cell_at(found.cells, found.cells_per_band, column, b)
      v = variable_in(found.variables, column)
      is_in(column % band_size, cell.live)
          == (b < min(end, blocks.size) and reads_first(blocks[b], 0, v))
        and is_in(column % band_size, cell.written)
          == (b < min(end, blocks.size) and overwrites(blocks[b], 0, v))
    }
  }
}

proof fn nothing_is_summarized(found: Flow, blocks: [Block]) {
  require every cell in found.cells { cell == Cell {} }
  claim is_summarized_below(found, blocks, 0)
}

// Each number is 0, or else it's an instruction's.
proof fn number_has_block(first_numbers: [Size], run: [Block], next: Int, k: Int, end: Int) {
  require are_numbered(first_numbers, run, run.size, next),
    0 <= end <= run.size,
    1 <= k < number_after(first_numbers, run, end)
  decreases end
  claim any b in 0..run.size {
    first_numbers[b] <= k < first_numbers[b] + run[b].instructions.size
  }

  if k < first_numbers[end - 1] { number_has_block(first_numbers, run, next, k, end - 1) }
}

proof fn overwrites_is_a_store(block: Block, index: Int, v: Int) {
  require index >= 0
  decreases max(block.instructions.size - index, 0)
  claim overwrites(block, index, v)
    == (v >= 0
      and any at in index..block.instructions.size { target_of(block.instructions[at]) == v })

  if index < block.instructions.size { overwrites_is_a_store(block, index + 1, v) }
}

// The place that the entries for this number give.
spec fn Accesses.block_at(self, k: Int) -> Int { Int((@writes.get(k) else no_write).block) }

spec fn Accesses.index_at(self, k: Int) -> Int {
  k - (@first_numbers.get(@block_at(k) - @first_block) else 0)
}

// Whether the number is a store's, and its entries are right.
spec fn Accesses.is_store(self, blocks: [Block], variables: List<u32>?, k: Int) -> Bool {
  (b, index) = (@block_at(k), @index_at(k))
  if not (1 <= k < @writes.size <= @fates.size
      and @first_block <= b < min(@end_block(), blocks.size)) {
    return false
  }

  if not (0 <= index < blocks[b].instructions.size) { return false }
  v = target_of(blocks[b].instructions[index])
  v >= 0
    and is_column_of(variables, @writes[k].variable, v)
    and @fates[k] == fate_from(blocks[b], index + 1, v)
}

proof fn number_is_store(part: Accesses, blocks: [Block], variables: List<u32>?, k: Int) {
  require part.describes_its_run(blocks, variables), 0 <= k < part.fates.size
  claim part.is_store(blocks, variables, k)
    or (part.fates[k] == used and (part.writes.get(k) else no_write) == no_write)

  spec run = blocks[part.first_block..part.end_block()]
  if 1 <= k < part.writes.size {
    number_has_block(part.first_numbers, run, part.writes.size, k, run.size)
  }
}

proof fn store_has_number(
  part: Accesses,
  blocks: [Block],
  variables: List<u32>?,
  b: Int,
  index: Int,
) {
  require part.describes_its_run(blocks, variables), part.first_block <= b < part.end_block()
  require 0 <= index < blocks[b].instructions.size, target_of(blocks[b].instructions[index]) >= 0

  spec k = part.first_numbers[b - part.first_block] + index
  claim part.is_store(blocks, variables, k) and part.block_at(k) == b
}

proof fn accesses_are_in_blocks(part: Accesses, blocks: [Block], variables: List<u32>?) {
  require part.describes_its_run(blocks, variables)
  claim every access in part.incoming { access.block <= blocks.size }
  claim every k, access in part.writes { access.block <= blocks.size } by {
    number_is_store(part, blocks, variables, k)
  }
}

proof fn column_is_summarized(
  part: Accesses,
  blocks: [Block],
  variables: List<u32>?,
  column: Int,
  b: Int,
) {
  require part.describes_its_run(blocks, variables), 0 <= column < no_variable
  require if variables is some(listed) { flow.are_distinct(listed) } else { true }

  spec v = variable_in(variables, column)
  spec is_its_block = part.first_block <= b < part.end_block()
  claim has_access(part.incoming, b, column, none)
    == (is_its_block and reads_first(blocks[b], 0, v))
  claim has_access(part.writes, b, column, none) == (is_its_block and overwrites(blocks[b], 0, v))

  if is_its_block { overwrites_is_a_store(blocks[b], 0, v) }

  prove every k, access in part.writes {
    if access.block == b and access.variable == column {
      is_its_block and overwrites(blocks[b], 0, v)
    }
  } by {
    number_is_store(part, blocks, variables, k)
  }
}

proof fn part_is_summarized(part: Accesses, before: Flow, found: Flow, blocks: [Block]) {
  require found == Flow { ..before, cells: found.cells },
    found.is_shaped_for(blocks.size),
    found.has_columns_for(blocks)
  require band_size * found.band_count <= max_variables,
    part.describes_its_run(blocks, found.variables)
  require is_summarized_below(before, blocks, part.first_block)
  require has_bits_added(
    found.cells, before.cells, found.band_count, found.cells_per_band, part.incoming, part.writes,
  )
  claim is_summarized_below(found, blocks, part.end_block())

  prove every column in 0..band_size * found.band_count {
    every b in 0..blocks.size + 1 {
      cell = cell_at(found.cells, found.cells_per_band, column, b)
      v = variable_in(found.variables, column)
      is_in(column % band_size, cell.live)
          == (b < part.end_block() and reads_first(blocks[b], 0, v))
        and is_in(column % band_size, cell.written)
          == (b < part.end_block() and overwrites(blocks[b], 0, v))
    }
  } by {
    column_is_summarized(part, blocks, found.variables, column, b)
  }
}

proof fn all_is_summarized(found: Flow, blocks: [Block]) {
  require found.is_shaped_for(blocks.size),
    found.has_columns_for(blocks),
    is_summarized_below(found, blocks, blocks.size)
  claim found.summarizes(blocks)
}

spec fn is_live_out_of(live_out: [Band], settled: Flow, blocks: [Block]) -> Bool {
  live_out.size == settled.band_count * blocks.size and every band in 0..settled.band_count {
    is_live_out_of_band(chunk_of(live_out, band, blocks.size), band, settled.variables, blocks)
  }
}

spec fn is_live_out_of_band(
  sets: [Band],
  band: Int,
  variables: List<u32>?,
  blocks: [Block],
) -> Bool {
  opaque
  sets.size == blocks.size
    and every b in 0..blocks.size { is_live_out_of_block(sets[b], band, variables, blocks, b) }
}

spec fn is_live_out_of_block(
  set: Band,
  band: Int,
  variables: List<u32>?,
  blocks: [Block],
  b: Int,
) -> Bool {
  every bit in 0..band_size {
    is_in(bit, set) == is_live_out(blocks, b, variable_in(variables, band_size * band + bit))
  }
}

spec fn Accesses.is_dead_at(self, blocks: [Block], k: Int) -> Bool {
  opaque
  0 <= k < @fates.size and @fates[k] != used and is_dead_store(blocks, @block_at(k), @index_at(k))
}

proof fn store_is_judged(part: Accesses, blocks: [Block], live_out: [Band], settled: Flow, k: Int) {
  require part.describes_its_run(blocks, settled.variables),
    is_live_out_of(live_out, settled, blocks)
  require settled.is_settled_for(blocks), band_size * settled.band_count <= max_variables
  require 0 <= k < part.writes.size, k < part.fates.size, part.fates[k] != used

  spec column = Int(part.writes[k].variable)
  spec at = column / band_size * blocks.size + part.block_at(k)
  claim part.is_dead_at(blocks, k)
    == not (part.fates[k] == open
      and at < live_out.size
      and is_in(column % band_size, live_out[at]))

  number_is_store(part, blocks, settled.variables, k)
  spec (b, index) = (part.block_at(k), part.index_at(k))
  spec v = target_of(blocks[b].instructions[index])
  meaning.live_across_block(blocks, b, index + 1, v)
  if column / band_size < settled.band_count {
    flow.chunk_is_there(live_out, settled.band_count, blocks.size, column / band_size)
  } else {
    prove every next in 0..blocks.size { not is_live(blocks, next, 0, v) } by {
      flow.live_has_column(blocks, settled.variables, settled.variable_limit, next, v)
    }
  }
}

spec fn Accesses.number_of(self, place: Place) -> Int {
  (@first_numbers.get(Int(place.block) - @first_block) else 0) + place.index
}

// Whether these are the dead stores whose numbers are below end, in order.
spec fn Accesses.are_dead_below(self, dead: [Place], blocks: [Block], end: Int) -> Bool {
  (every j in 0..dead.size {
    every i in 0..j { @number_of(dead[i]) < @number_of(dead[j]) }
  })
    and (every place in dead {
      @number_of(place) < end
        and @is_dead_at(blocks, @number_of(place))
        and @block_at(@number_of(place)) == Int(place.block)
    })
    and every k in 0..end {
      if @is_dead_at(blocks, k) {
        any place in dead { @number_of(place) == k }
      }
    }
}

proof fn used_are_not_dead(part: Accesses, dead: [Place], blocks: [Block], start: Int, end: Int) {
  require part.are_dead_below(dead, blocks, start), 0 <= start <= end <= part.fates.size
  require every k in start..end { part.fates[k] == used }
  claim part.are_dead_below(dead, blocks, end)
}

spec fn are_dead_between(dead: [Place], blocks: [Block], start: Int, end: Int) -> Bool {
  opaque
  is_in_order(dead)
    and (every place in dead {
      start <= Int(place.block) < end and is_dead_store(blocks, Int(place.block), place.index)
    })
    and every b in start..end {
      every index: Int {
        if is_dead_store(blocks, b, index) { is_listed(dead, b, index) }
      }
    }
}

proof fn numbers_rise(first_numbers: [Size], run: [Block], next: Int, a: Int, b: Int) {
  require are_numbered(first_numbers, run, run.size, next), 0 <= a < b < run.size
  decreases b
  claim first_numbers[a] + run[a].instructions.size <= first_numbers[b]

  if a < b - 1 { numbers_rise(first_numbers, run, next, a, b - 1) }
}

proof fn numbers_are_places(part: Accesses, dead: [Place], blocks: [Block], variables: List<u32>?) {
  require part.describes_its_run(blocks, variables),
    part.are_dead_below(dead, blocks, part.fates.size / 64 * 64)
  claim are_dead_between(dead, blocks, part.first_block, part.end_block())

  spec run = blocks[part.first_block..part.end_block()]
  prove every place in dead {
    part.first_block <= Int(place.block) < part.end_block()
      and is_dead_store(blocks, Int(place.block), place.index)
  } by {
    number_is_store(part, blocks, variables, part.number_of(place))
  }

  prove every j in 0..dead.size {
    every i in 0..j { comes_before(dead[i], dead[j]) }
  } by {
    if Int(dead[j].block) < Int(dead[i].block) {
      numbers_rise(
        part.first_numbers,
        run,
        part.writes.size,
        Int(dead[j].block) - part.first_block,
        Int(dead[i].block) - part.first_block,
      )
    }
  }

  prove every b in part.first_block..part.end_block() {
    every index: Int {
      if is_dead_store(blocks, b, index) { is_listed(dead, b, index) }
    }
  } by {
    store_has_number(part, blocks, variables, b, index)
    meaning.live_across_block(blocks, b, index + 1, target_of(blocks[b].instructions[index]))
  }
}

proof fn runs_join(dead: [List<Place>], parts: [Accesses], blocks: [Block], end: Int) {
  require dead.size == parts.size, 0 <= end <= parts.size
  require every n, part in parts {
    part.first_block == start_of(parts, n)
      and are_dead_between(dead[n], blocks, part.first_block, part.end_block())
  }

  decreases end
  claim are_dead_between(dead[..end].flat_map(list => list), blocks, 0, start_of(parts, end))

  if end > 0 { runs_join(dead, parts, blocks, end - 1) }
}
