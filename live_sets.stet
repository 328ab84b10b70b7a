// The variables that are live at the start of each block, as the BitSets that a caller gets.
// They're made from the bands of a settled flow.

part proofs/live_sets

import parallel
import ./bands { Band, band_size, band_words }
import ./bit_set { BitSet }
import ./flow { Flow, are_columns_for, are_distinct }
import ./meaning { holds_live, is_live, is_live_after_first, is_live_out }
import ./shader { Block, BlockId, Shader }
import ./word_sets { is_in }

// A BitSet has a bit for every variable, so making one can cost more than settling it did. Many
// blocks have the same one, and those share it.
pub type LiveSets {
  sets: List<BitSet>,
  set_numbers: List<u32>,
  pub readonly used_words: Size,  // No set has a member past this many words.
}

// Whether the set has just the variables that are live at the block's start.
pub spec fn is_live_in(set: BitSet, shader: Shader, block: Int) -> Bool {
  opaque
  set.limit == shader.variable_names.size
    and every v: Int { set.has(v) == is_live(shader.blocks, block, 0, v) }
}

// Whether each block has the right set.
pub spec fn LiveSets.describe(self, shader: Shader) -> Bool {
  @used_words <= (shader.variable_names.size + 63) / 64
    and @set_numbers.size == shader.blocks.size
    and every b, number in @set_numbers {
      number < @sets.size and is_live_in(@sets[number], shader, b) and every v: Int {
        if is_live(shader.blocks, b, 0, v) { 0 <= v < 64 * @used_words }
      }
    }
}

pub fn LiveSets.at_start(self, block: BlockId) -> read BitSet { @sets[@set_numbers[Int(block)]] }

// Fills an empty set with the variables that are live once a block's exit has been taken.
internal inline fn LiveSets.add_after_exit(self, edit live: [u64], shader: Shader, block: Size) {
  proved require @describe(shader), every v: Int { not is_in(v, live) }
  claim block < shader.blocks.size
    and every v: Int { is_in(v, live) == is_live_out(shader.blocks, block, v) }

  exit = shader.blocks[block].exit
  spec var visited = 0
  exit.each_successor(next => {
    invariant every v: Int {
      is_in(v, live) == is_live_after_first(shader.blocks, exit, visited, v)
    }

    prove meaning.successors(exit).get(visited) == next
    spec before = live
    word_sets.add_all(edit live[..@used_words], @at_start(next).all_words()[..@used_words])
    proof word_sets.range_is_added(live, before, @at_start(next).all_words(), 0, @used_words)
    spec visited += 1
  })

  proof meaning.live_after_all(shader.blocks, block, visited)
}

// The same, for those that are live after the block's last instruction.
internal inline fn LiveSets.add_before_exit(self, edit live: [u64], shader: Shader, block: Size) {
  proved require @describe(shader), every v: Int { not is_in(v, live) }
  claim block < shader.blocks.size
    and holds_live(live, shader.blocks, block, shader.blocks[block].instructions.size)

  @add_after_exit(edit live, shader, block)
  proof meaning.step_back_over_exit(shader.blocks, block)
  if shader.blocks[block].exit.selector() is some(selector) {
    word_sets.add(edit live, Int(selector))
  }
}

internal fn LiveSets.new(settled: Flow, shader: Shader) -> LiveSets {
  proved require settled.is_settled_for(shader.blocks),
    settled.variable_limit <= shader.variable_names.size
  claim result.describe(shader)

  (owners, set_numbers) = find_distinct_sets(settled)
  sets = make_sets_in_jobs(settled, owners, shader)
  prove every b in 0..shader.blocks.size { is_live_in(sets[set_numbers[b]], shader, b) } by {
    equal_bands_are_equal_sets(settled, shader, sets[set_numbers[b]], owners[set_numbers[b]], b)
  }

  proof flow.only_columns_are_live(settled, shader.blocks)
  LiveSets { sets, set_numbers, used_words: settled.variable_limit.ceil_div(64) }
}

// This is about the least work that's worth handing to another core.
const bits_per_job = 2_000_000

fn make_sets_in_jobs(settled: Flow, blocks: [u32], shader: Shader) -> List<BitSet> {
  proved require can_make_sets(settled, blocks, shader)
  claim are_live_in(result, shader, blocks)

  sets_per_job = bits_per_job.ceil_div(shader.variable_names.size + 1)
  if blocks.size <= sets_per_job { return make_sets(settled, blocks, shader) }

  parts = parallel.filled_by(
    blocks.size.ceil_div(sets_per_job),
    n => make_sets(settled, blocks.chunk_up_to(n, sets_per_job), shader),
  )
  var sets = List<BitSet>()
  for _n, part in take parts {
    invariant are_live_in(sets, shader, blocks[..min(_n * sets_per_job, blocks.size)])

    sets.append(part)
  }

  sets
}

// Returns the first block to have each set, and for each block, its set's position among those. A
// collision in the hash table only means that a set is made twice.
simd fn find_distinct_sets(settled: Flow) -> (List<u32>, List<u32>) {
  proved require settled.cells_per_band > 1
  claim result.1.size == settled.cells_per_band - 1 and are_owners(settled, result.0, result.1)

  block_count = settled.cells_per_band - 1
  shift = 63 - u64(block_count).bit_width()
  var latest = List.filled(1 << (64 - shift), u32(0))
  var set_numbers = List.filled(block_count, u32(0))
  var owners = List.filled(block_count, u32(0)), count = 1
  for block in 1..block_count {
    invariant every other in latest { other < block }

    var hash: u64 = 0
    for band in 0..settled.band_count {
      live = settled.live(band, block)
      folded = live[0] ^ live[1].rotate_left(16) ^ live[2].rotate_left(32) ^ live[3].rotate_left(48)
      hash = (hash.rotate_left(29) ^ folded) *% 0x9e37_79b9_7f4a_7c15
    }

    other = replace(edit latest[Int(hash >> shift)], u32(block))
    var is_new = false
    for band in 0..settled.band_count {
      invariant is_new
        or every done in 0..band { settled.live_at(done, block) == settled.live_at(done, other) }

      is_new |= settled.live(band, block) != settled.live(band, other)
    }

    // Whether a set is new is hard to predict, so these lines don't branch on it.
    owners[count] = u32(block)
    set_numbers[block] = u32(count)
    set_numbers[block] = set_numbers[if is_new { block } else { other }]
    count += Int(is_new)
  }

  owners.truncate(count)
  (owners, set_numbers)
}

simd fn make_sets(settled: Flow, blocks: [u32], shader: Shader) -> List<BitSet> {
  proved require can_make_sets(settled, blocks, shader)
  claim are_live_in(result, shader, blocks)

  if settled.variables is some(variables) {
    return make_renumbered_sets(settled, blocks, variables, shader)
  }

  blocks.map(block => make_set(settled, block, shader))
}

inline fn make_set(settled: Flow, block: u32, shader: Shader) -> BitSet {
  proved require can_make_sets(settled, [block], shader), settled.variables is none
  claim is_live_in(result, shader, block)

  proof flow.bands_hold_live(settled, shader.blocks, block)
  proof flow.only_columns_are_live(settled, shader.blocks)
  var words = word_sets.empty(shader.variable_names.size)
  for band in 0..settled.band_count {
    invariant every v in 0..64 * words.size {
      is_in(v, words) == (v < band_size * band and is_live(shader.blocks, block, 0, v))
    }

    spec before = words
    bands.store(settled.live(band, block), edit words[band * band_words..])
    proof bands.is_stored(words, before, band, settled.live_at(band, block))
  }

  BitSet.from_words(shader.variable_names.size, words)
}

simd fn make_renumbered_sets(
  settled: Flow,
  blocks: [u32],
  variables: [u32],
  shader: Shader,
) -> List<BitSet> {
  proved require can_make_sets(settled, blocks, shader),
    settled.variables is some(listed) and listed == variables
  claim are_live_in(result, shader, blocks)

  variable_count = shader.variable_names.size
  var words = word_sets.empty(variable_count)
  var previous = settled.cells_per_band - 1
  var sets = List<BitSet>()
  sets.reserve_exact(blocks.size)
  for block in blocks {
    proof flow.bands_hold_live(settled, shader.blocks, previous)
    proof flow.bands_hold_live(settled, shader.blocks, block)
    for band in 0..settled.band_count {
      invariant is_between(words, variables, shader.blocks, previous, block, band_size * band)

      toggle_changes(
        edit words,
        settled.live(band, previous),
        settled.live(band, block),
        variables[band * band_size..],
      )
    }

    proof toggled_is_live(
      words,
      variables,
      settled.variable_limit,
      shader.blocks,
      previous,
      block,
      band_size * settled.band_count,
    )
    previous = block
    sets.push(BitSet.from_words(variable_count, words))
  }

  sets
}

// One block's set is much like the last one's, so this is quicker than setting each member's bit.
inline fn toggle_changes(edit words: [u64], before: Band, after: Band, variables: [u32]) {
  proved require are_distinct(variables)
  claim is_toggled(words, old words, before, after, variables, band_size)

  for k in 0..band_words {
    var changed = before[k] ^ after[k]
    spec var next = 0
    while changed != 0 {
      invariant 0 <= next <= 64
        and is_toggled(words, old words, before, after, variables, 64 * k + next)
      invariant every bit in 0..64 {
        has_bit(changed, bit) == (bit >= next and has_bit(before[k] ^ after[k], bit))
      }

      variable = variables[64 * k + changed.trailing_zeros()]
      proof unchanged_need_no_toggle(
        words,
        old words,
        before,
        after,
        variables,
        k,
        next,
        changed.trailing_zeros(),
      )
      spec next = changed.trailing_zeros() + 1
      word_sets.toggle(edit words, variable)
      changed &= changed - 1
    }
  }
}
