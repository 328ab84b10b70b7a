// The liveness of every band at the start of every block.

part proofs/flow

import parallel
import ./bands { Band, band_size, band_words }
import ./bit_set { BitSet }
import ./meaning { holds_live, is_live, is_live_after_first, is_live_out, reads_first }
import ./shader { Block, BlockId, Shader }
import ./word_sets { is_in }
import ./worklist { Cell, is_exact, is_summary }

// Each variable that might be live between blocks has a column, which is its bit among the bands.
// It's the same bit for every block.
pub data Flow {
  // Each band has a cell for each block, and then one for the end of a run.
  cells: List<Cell>,
  cells_per_band: Size,
  band_count: Size,
  // The variable in each column, or none if each variable's column is its own number.
  variables: List<u32>?,
  // Each variable that has a column is below this.
  variable_limit: Size,
}

// The items that chunk gives, or none if they aren't all there.
pub spec fn chunk_of<T: Exact>(items: [T], number: Int, size: Int) -> [T] {
  opaque
  if number < 0 or size < 0 or number * size + size > items.size { return [] }
  items[number * size..number * size + size]
}

pub spec fn Flow.cells_of(self, band: Int) -> [Cell] { chunk_of(@cells, band, @cells_per_band) }

// A column that's left over stands for -1, which nothing reads or writes.
pub spec fn variable_in(variables: List<u32>?, column: Int) -> Int {
  listed = variables else return column
  if 0 <= column < listed.size { Int(listed[column]) } else { -1 }
}

pub spec fn Flow.is_shaped_for(self, block_count: Int) -> Bool {
  column_count = if @variables is some(variables) { variables.size } else { @variable_limit }
  @cells_per_band == block_count + 1
    and @band_count == (column_count + band_size - 1) / band_size
    and @cells.size == @band_count * @cells_per_band
}

// Whether each variable that some block reads before writing it has a column, and none has two.
pub spec fn Flow.has_columns_for(self, blocks: [Block]) -> Bool {
  are_columns_for(blocks, @variables, @variable_limit)
}

pub spec fn are_columns_for(blocks: [Block], variables: List<u32>?, limit: Int) -> Bool {
  (every block in blocks {
    every v: Int {
      if reads_first(block, 0, v) {
        0 <= v < limit
          and if variables is some(listed) {
            any other in listed { Int(other) == v }
          } else {
            true
          }
      }
    }
  })
    and if variables is some(listed) {
      are_distinct(listed) and every v in listed { v < limit }
    } else {
      true
    }
}

pub spec fn are_distinct(variables: [u32]) -> Bool {
  every j in 0..variables.size {
    every i in 0..j { variables[i] != variables[j] }
  }
}

// Whether it's ready to be settled, with what each block reads and writes in every column.
pub spec fn Flow.summarizes(self, blocks: [Block]) -> Bool {
  @is_shaped_for(blocks.size) and @has_columns_for(blocks) and every band in 0..@band_count {
    every bit in 0..band_size {
      is_summary(@cells_of(band), bit, blocks, variable_in(@variables, band_size * band + bit))
    }
  }
}

// Whether each column's bit is set just where its variable is live.
pub spec fn Flow.is_settled_for(self, blocks: [Block]) -> Bool {
  @is_shaped_for(blocks.size) and @has_columns_for(blocks) and every band in 0..@band_count {
    every bit in 0..band_size {
      is_exact(@cells_of(band), bit, blocks, variable_in(@variables, band_size * band + bit))
    }
  }
}

pub fn Flow.new(
  block_count: Size,
  variable_limit: Size,
  take variables: List<u32>? = none,
) -> Flow {
  claim result.is_shaped_for(block_count)
  claim result.variables == variables and result.variable_limit == variable_limit
  claim every cell in result.cells { cell == Cell {} }

  band_count = (variables?.size else variable_limit).ceil_div(band_size)
  cells = List.filled(band_count * (block_count + 1), Cell {})
  Flow { cells, cells_per_band: block_count + 1, band_count, variables, variable_limit }
}

pub fn Flow.band(self, number: Size) -> edit [Cell] { @cells.chunk(number, @cells_per_band) }

inline fn Flow.live(self, band: Size, block: Int) -> Band {
  claim result == @live_at(band, block)

  @cells[band * @cells_per_band + block].live
}

// This is about the least work that's worth handing to another core.
const bits_per_job = 2_000_000

// A BitSet has a bit for every variable, so making one can cost more than settling it did. Many
// blocks have the same one, and those share it.
pub type LiveSets {
  sets: List<BitSet>,
  set_numbers: List<u32>,
  pub readonly used_words: Size,  // No set has a member past this many words.
}

// Whether the set has just the variables that are live at the block's start.
pub spec fn is_live_in(set: BitSet, shader: Shader, block: Int) -> Bool {
  opaque
  set.limit == shader.variable_names.size
    and every v: Int { set.has(v) == is_live(shader.blocks, block, 0, v) }
}

// Whether each block has the right set.
pub spec fn LiveSets.describe(self, shader: Shader) -> Bool {
  @used_words <= (shader.variable_names.size + 63) / 64
    and @set_numbers.size == shader.blocks.size
    and every b, number in @set_numbers {
      number < @sets.size and is_live_in(@sets[number], shader, b) and every v: Int {
        if is_live(shader.blocks, b, 0, v) { 0 <= v < 64 * @used_words }
      }
    }
}

pub fn LiveSets.at_start(self, block: BlockId) -> read BitSet { @sets[@set_numbers[Int(block)]] }

// Fills an empty set with the variables that are live once a block's exit has been taken.
internal inline fn LiveSets.add_after_exit(self, edit live: [u64], shader: Shader, block: Size) {
  proved require @describe(shader), every v: Int { not is_in(v, live) }
  claim block < shader.blocks.size
    and every v: Int { is_in(v, live) == is_live_out(shader.blocks, block, v) }

  exit = shader.blocks[block].exit
  spec var visited = 0
  exit.each_successor(next => {
    invariant every v: Int {
      is_in(v, live) == is_live_after_first(shader.blocks, exit, visited, v)
    }

    prove meaning.successors(exit).get(visited) == next
    spec before = live
    word_sets.add_all(edit live[..@used_words], @at_start(next).all_words()[..@used_words])
    proof word_sets.range_is_added(live, before, @at_start(next).all_words(), 0, @used_words)
    spec visited += 1
  })

  proof meaning.live_after_all(shader.blocks, block, visited)
}

// The same, for those that are live after the block's last instruction.
internal inline fn LiveSets.add_before_exit(self, edit live: [u64], shader: Shader, block: Size) {
  proved require @describe(shader), every v: Int { not is_in(v, live) }
  claim block < shader.blocks.size
    and holds_live(live, shader.blocks, block, shader.blocks[block].instructions.size)

  @add_after_exit(edit live, shader, block)
  proof meaning.step_back_over_exit(shader.blocks, block)
  if shader.blocks[block].exit.selector() is some(selector) {
    word_sets.add(edit live, Int(selector))
  }
}

internal fn Flow.live_sets(self, shader: Shader) -> LiveSets {
  proved require @is_settled_for(shader.blocks), @variable_limit <= shader.variable_names.size
  claim result.describe(shader)

  (owners, set_numbers) = @find_distinct_sets()
  sets = @make_sets_in_jobs(owners, shader)
  prove every b in 0..shader.blocks.size { is_live_in(sets[set_numbers[b]], shader, b) } by {
    equal_bands_are_equal_sets(self, shader, sets[set_numbers[b]], owners[set_numbers[b]], b)
  }

  proof only_columns_are_live(self, shader.blocks)
  LiveSets { sets, set_numbers, used_words: @variable_limit.ceil_div(64) }
}

fn Flow.make_sets_in_jobs(self, blocks: [u32], shader: Shader) -> List<BitSet> {
  proved require @can_make_sets(blocks, shader)
  claim are_live_in(result, shader, blocks)

  sets_per_job = bits_per_job.ceil_div(shader.variable_names.size + 1)
  if blocks.size <= sets_per_job { return @make_sets(blocks, shader) }

  parts = parallel.filled_by(
    blocks.size.ceil_div(sets_per_job),
    n => @make_sets(blocks.chunk_up_to(n, sets_per_job), shader),
  )
  var sets = List<BitSet>()
  for _n, part in take parts {
    invariant are_live_in(sets, shader, blocks[..min(_n * sets_per_job, blocks.size)])

    sets.append(part)
  }

  sets
}

// Returns the first block to have each set, and for each block, its set's position among those. A
// collision in the hash table only means that a set is made twice.
simd fn Flow.find_distinct_sets(self) -> (List<u32>, List<u32>) {
  proved require @cells_per_band > 1
  claim result.1.size == @cells_per_band - 1 and @are_owners(result.0, result.1)

  block_count = @cells_per_band - 1
  shift = 63 - u64(block_count).bit_width()
  var latest = List.filled(1 << (64 - shift), u32(0))
  var set_numbers = List.filled(block_count, u32(0))
  var owners = List.filled(block_count, u32(0)), count = 1
  for block in 1..block_count {
    invariant every other in latest { other < block }

    var hash: u64 = 0
    for band in 0..@band_count {
      live = @live(band, block)
      folded = live[0] ^ live[1].rotate_left(16) ^ live[2].rotate_left(32) ^ live[3].rotate_left(48)
      hash = (hash.rotate_left(29) ^ folded) *% 0x9e37_79b9_7f4a_7c15
    }

    other = replace(edit latest[Int(hash >> shift)], u32(block))
    var is_new = false
    for band in 0..@band_count {
      invariant is_new or every done in 0..band { @live_at(done, block) == @live_at(done, other) }

      is_new |= @live(band, block) != @live(band, other)
    }

    // Whether a set is new is hard to predict, so these lines don't branch on it.
    owners[count] = u32(block)
    set_numbers[block] = u32(count)
    set_numbers[block] = set_numbers[if is_new { block } else { other }]
    count += Int(is_new)
  }

  owners.truncate(count)
  (owners, set_numbers)
}

simd fn Flow.make_sets(self, blocks: [u32], shader: Shader) -> List<BitSet> {
  proved require @can_make_sets(blocks, shader)
  claim are_live_in(result, shader, blocks)

  if @variables is some(variables) { return @make_renumbered_sets(blocks, variables, shader) }
  blocks.map(block => @make_set(block, shader))
}

inline fn Flow.make_set(self, block: u32, shader: Shader) -> BitSet {
  proved require @can_make_sets([block], shader), @variables is none
  claim is_live_in(result, shader, block)

  proof bands_hold_live(self, shader.blocks, block)
  proof only_columns_are_live(self, shader.blocks)
  var words = word_sets.empty(shader.variable_names.size)
  for band in 0..@band_count {
    invariant every v in 0..64 * words.size {
      is_in(v, words) == (v < band_size * band and is_live(shader.blocks, block, 0, v))
    }

    spec before = words
    bands.store(@live(band, block), edit words[band * band_words..])
    proof bands.is_stored(words, before, band, @live_at(band, block))
  }

  BitSet.from_words(shader.variable_names.size, words)
}

simd fn Flow.make_renumbered_sets(
  self,
  blocks: [u32],
  variables: [u32],
  shader: Shader,
) -> List<BitSet> {
  proved require @can_make_sets(blocks, shader), @variables is some(listed) and listed == variables
  claim are_live_in(result, shader, blocks)

  variable_count = shader.variable_names.size
  var words = word_sets.empty(variable_count), previous = @cells_per_band - 1, sets = List<BitSet>()
  sets.reserve_exact(blocks.size)
  for block in blocks {
    proof bands_hold_live(self, shader.blocks, previous)
    proof bands_hold_live(self, shader.blocks, block)
    for band in 0..@band_count {
      invariant is_between(words, variables, shader.blocks, previous, block, band_size * band)

      toggle_changes(
        edit words,
        @live(band, previous),
        @live(band, block),
        variables[band * band_size..],
      )
    }

    proof toggled_is_live(
      words,
      variables,
      @variable_limit,
      shader.blocks,
      previous,
      block,
      band_size * @band_count,
    )
    previous = block
    sets.push(BitSet.from_words(variable_count, words))
  }

  sets
}

// One block's set is much like the last one's, so this is quicker than setting each member's bit.
inline fn toggle_changes(edit words: [u64], before: Band, after: Band, variables: [u32]) {
  proved require are_distinct(variables)
  claim is_toggled(words, old words, before, after, variables, band_size)

  for k in 0..band_words {
    invariant is_toggled(words, old words, before, after, variables, 64 * k)

    var changed = before[k] ^ after[k]
    spec var next = 0
    while changed != 0 {
      invariant 0 <= next <= 64
        and is_toggled(words, old words, before, after, variables, 64 * k + next)
      invariant every bit in 0..64 {
        has_bit(changed, bit) == (bit >= next and has_bit(before[k] ^ after[k], bit))
      }

      variable = variables[64 * k + changed.trailing_zeros()]
      proof unchanged_need_no_toggle(
        words,
        old words,
        before,
        after,
        variables,
        k,
        next,
        changed.trailing_zeros(),
      )
      spec next = changed.trailing_zeros() + 1
      word_sets.toggle(edit words, variable)
      changed &= changed - 1
    }
  }
}
