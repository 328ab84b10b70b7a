// What a scan finds out about a run of blocks. Where these take variables, that's the variable in
// each column, or none before the accesses are renumbered.

part of wide

spec fn Accesses.end_block(self) -> Int { @first_block + @first_numbers.size }

// Whether these are the accesses of this run of blocks.
spec fn Accesses.describes(self, run: [Block], variables: List<u32>?) -> Bool {
  opaque
  @writes.size <= @fates.size
    and @fates.size % 64 == 0
    and (every k in @writes.size..@fates.size { @fates[k] == used })
    and are_incoming(@incoming, run, @first_block, variables)
    and are_numbered(@first_numbers, run, run.size, @writes.size)
    and are_stores(@writes, @fates[..@writes.size], @first_numbers, run, @first_block, variables)
}

// Where a part's run starts, if each starts where the last one ends.
spec fn start_of(parts: [Accesses], n: Int) -> Int {
  if 0 < n <= parts.size { parts[n - 1].end_block() } else { 0 }
}

spec fn Accesses.describes_its_run(self, blocks: [Block], variables: List<u32>?) -> Bool {
  @end_block() <= blocks.size and @describes(blocks[@first_block..@end_block()], variables)
}

spec fn describe(parts: [Accesses], blocks: [Block], variables: List<u32>?) -> Bool {
  start_of(parts, parts.size) == blocks.size and every n, part in parts {
    part.first_block == start_of(parts, n) and part.describes_its_run(blocks, variables)
  }
}

spec fn are_incoming(
  incoming: [Access],
  run: [Block],
  first_block: Int,
  variables: List<u32>?,
) -> Bool {
  are_all_incoming(incoming, run, first_block, variables)
    and has_all_incoming(incoming, run, first_block, run.size, variables)
}

spec fn are_all_incoming(
  incoming: [Access],
  run: [Block],
  first_block: Int,
  variables: List<u32>?,
) -> Bool {
  every access in incoming {
    0 <= access.block - first_block < run.size
      and reads_first(run[access.block - first_block], 0, variable_in(variables, access.variable))
  }
}

spec fn has_all_incoming(
  incoming: [Access],
  run: [Block],
  first_block: Int,
  end: Int,
  variables: List<u32>?,
) -> Bool {
  every b in 0..min(end, run.size) {
    every v: Int {
      if reads_first(run[b], 0, v) { has_access(incoming, first_block + b, v, variables) }
    }
  }
}

spec fn has_access(accesses: [Access], block: Int, v: Int, variables: List<u32>?) -> Bool {
  any access in accesses {
    access.block == block and variable_in(variables, access.variable) == v
  }
}

// Whether the instructions of the blocks before end take the numbers from 1 up to next.
spec fn are_numbered(first_numbers: [Size], run: [Block], end: Int, next: Int) -> Bool {
  first_numbers.size == run.size
    and 0 <= end <= run.size
    and next == number_after(first_numbers, run, end)
    and every b in 0..end {
      first_numbers[b] == number_after(first_numbers, run, b)
        and first_numbers[b] + run[b].instructions.size <= next
    }
}

spec fn number_after(first_numbers: [Size], run: [Block], end: Int) -> Int {
  if 0 < end <= min(run.size, first_numbers.size) {
    first_numbers[end - 1] + run[end - 1].instructions.size
  } else {
    1
  }
}

proof fn numbers_fit(run: [Block], at: Int) {
  require 0 <= at < run.size
  claim run[..at].sum(block => block.instructions.size) + run[at].instructions.size
    <= run.sum(block => block.instructions.size)
}

spec fn are_stores(
  writes: [Access],
  fates: [u8],
  first_numbers: [Size],
  run: [Block],
  first_block: Int,
  variables: List<u32>?,
) -> Bool {
  first_numbers.size == run.size
    and fates.size == writes.size > 0
    and writes[0] == no_write
    and fates[0] == used
    and every b in 0..run.size {
      has_stores_of(writes, fates, first_numbers[b], run[b], first_block + b, variables)
    }
}

// Whether each of the block's instructions has the right entries, if the first has this number.
spec fn has_stores_of(
  writes: [Access],
  fates: [u8],
  first: Int,
  block: Block,
  id: Int,
  variables: List<u32>?,
) -> Bool {
  first >= 1
    and first + block.instructions.size <= writes.size == fates.size
    and every k in first..first + block.instructions.size {
      v = target_of(block.instructions[k - first])
      if v < 0 {
        writes[k] == no_write and fates[k] == used
      } else {
        writes[k].block == id
          and is_column_of(variables, writes[k].variable, v)
          and fates[k] == fate_from(block, k - first + 1, v)
      }
    }
}

spec fn is_column_of(variables: List<u32>?, column: Int, v: Int) -> Bool {
  listed = variables else return column == v
  if column == no_variable {
    every other in listed { Int(other) != v }
  } else {
    0 <= column < listed.size and listed[column] == v
  }
}

spec fn fate_from(block: Block, index: Int, v: Int) -> u8 {
  if reads_first(block, index, v) {
    used
  } else if overwrites(block, index, v) {
    overwritten
  } else {
    open
  }
}

// The block's incoming reads are those that are listed, and those still to come of a variable that
// it hasn't written yet.
spec fn has_incoming_so_far(
  incoming: [Access],
  last_writes: [Size],
  first: Int,
  block: Block,
  id: Int,
  index: Int,
) -> Bool {
  every v: Int {
    is_coming = (last_writes.get(v) else 0) < first and reads_first(block, index, v)
    if reads_first(block, 0, v) {
      is_coming or has_access(incoming, id, v, none)
    } else {
      not is_coming
    }
  }
}

// A store's fate is final, unless it's still open, and then the rest of the block decides it.
spec fn has_stores_so_far(
  writes: [Access],
  fates: [u8],
  last_writes: [Size],
  first: Int,
  block: Block,
  id: Int,
  index: Int,
) -> Bool {
  first >= 1
    and 0 <= index <= block.instructions.size
    and first + index <= writes.size == fates.size
    and (every v, source in last_writes {
      source < first
        or (source < first + index
          and target_of(block.instructions[source - first]) == v
          and fates[source] != overwritten)
    })
    and every k in first..first + index {
      v = target_of(block.instructions[k - first])
      fate = fate_from(block, k - first + 1, v)
      if v < 0 {
        writes[k] == no_write and fates[k] == used
      } else {
        writes[k].block == id
          and writes[k].variable == v
          and if fates[k] == open {
            last_writes.get(v) == k and fate == fate_from(block, index, v)
          } else {
            fates[k] == fate
          }
      }
    }
}
