// The pairs of variables that can't share a register.

pub module

part proofs/clashes, proofs/pairs

import masks
import parallel
import ./bit_set { BitSet }
import ./live_sets { LiveSets }
import ./meaning { clash, holds_live, is_live, target_of, would_overwrite }
import ./shader { Block, Shader, Variable, entry_block }
import ./word_sets { is_in, ones_below }

// Row a has b exactly when row b has a, and no row has itself. Equal rows can share a set.
pub type Clashes {
  sets: List<BitSet>,
  rows: List<Size>,  // The position of each variable's set.
  // For each group of 64 rows, the number of words past which none of them has a member.
  ends: List<Size>,
}
  claim every row in @rows { row < @sets.size and @sets[row].limit == @rows.size }
  claim every a: Int {
    every b: Int {
      if is_held(@sets, @rows, a, b) {
        a != b and is_held(@sets, @rows, b, a) and is_within_ends(@ends, a, b)
      }
    }
  }

// Whether these two variables are listed as clashing.
pub spec fn Clashes.holds(self, a: Int, b: Int) -> Bool { is_held(@sets, @rows, a, b) }

pub spec fn Clashes.variable_count(self) -> Int { @rows.size }

internal fn Clashes.new(shader: Shader, sets: LiveSets) -> Clashes {
  proved require sets.describe(shader)
  claim result.variable_count() == shader.variable_names.size
  claim every a: Int {
    every b: Int { result.holds(a, b) == clash(shader.blocks, a, b) }
  }

  var one_way = OneWay(shader.variable_names.size, sets.used_words)
  one_way.add_stores(shader, sets)

  // A variable that's live at the entry gets its value from outside, as if it were written there.
  preset = sets.at_start(entry_block)
  for variable in preset.members() {
    invariant one_way.is_justified(shader.blocks)
      and one_way.has_stores_below(shader.blocks, shader.blocks.size)
    invariant every a: Int {
      if _rest.has_left(a) { preset.has(a) }
    }

    invariant every a: Int {
      every b: Int {
        if preset.has(a) and preset.has(b) and a != b { _rest.has_left(a) or one_way.has(a, b) }
      }
    }

    one_way.add(variable, preset.all_words(), Span {})
  }

  one_way.mirror()
}

// Row a has the variables that a would overwrite if they shared its register. A temporary only
// meets what's live between blocks, and its own block's other temporaries. So a row's members are
// all in its first shared_words, or in its group's span. A row starts with no words, and grows to
// have the shared ones or all of them.
type OneWay { rows: List<List<u64>>, shared_words: Size, spans: List<Span> }

// A range of words, which starts out empty.
type Span { start: Size = u32.max_value(), end: Size = 0 }

fn Span.cover(edit self, other: Span) {
  claim every word: Int {
    if (old self).covers(word) or other.covers(word) { @covers(word) }
  }

  @start = min(@start, other.start)
  @end = max(@end, other.end)
}

fn OneWay.new(variable_count: Size, shared_words: Size) -> OneWay {
  proved require shared_words <= (variable_count + 63) / 64
  claim result.is_in_shape() and result.shared_words == shared_words
  claim result.rows.size == variable_count
  claim every a: Int {
    every b: Int { not result.has(a, b) }
  }

  OneWay {
    rows: List.filled(variable_count, List<u64>()),
    shared_words,
    spans: List.filled(variable_count.ceil_div(64), Span {}),
  }
}

simd fn OneWay.add_stores(edit self, shader: Shader, sets: LiveSets) {
  proved require sets.describe(shader),
    @is_in_shape(),
    @shared_words == sets.used_words,
    @is_justified(shader.blocks)
  claim @is_in_shape() and @shared_words == sets.used_words and @rows.size == old @rows.size
  claim @is_justified(shader.blocks) and @has_stores_below(shader.blocks, shader.blocks.size)

  shared_words = sets.used_words
  var live = word_sets.empty(@rows.size)
  for number, block in shader.blocks {
    live[..shared_words].fill(0)

    sets.add_before_exit(edit live, shader, number)
    var span = Span {}
    if block.exit.selector() is some(selector) { span = span_of(selector, shared_words) }
    proof only_shared_are_live_out(sets, shader, number)
    for _index, instruction in reverse block.instructions {
      invariant @is_in_shape()
        and @shared_words == shared_words
        and is_confined(live, shared_words, span)
      invariant @is_justified(shader.blocks) and @has_stores_below(shader.blocks, number)
      invariant @has_stores_from(shader.blocks, number, _index)
      invariant holds_live(live, shader.blocks, number, _index)

      proof meaning.step_back_over(shader.blocks, number, _index)
      instruction.each_access_backward((variable, is_write) => {
        word_sets.step_back(edit live, variable, is_write)
        if is_write {
          @add(Int(variable), live, span)
        } else {
          span.cover(span_of(variable, shared_words))
        }
      })
    }
  }
}

fn span_of(variable: Variable, shared_words: Size) -> Span {
  word = Int(variable) / 64
  if word < shared_words { Span {} } else { Span { start: word, end: word + 1 } }
}

// Adds a set whose members are all in the shared words or in the span.
inline fn OneWay.add(edit self, a: Size, set: [u64], span: Span) {
  proved require @is_in_shape(), is_confined(set, @shared_words, span)
  claim @is_in_shape() and @shared_words == old @shared_words and @rows.size == old @rows.size
  claim every x: Int {
    every b: Int {
      @has(x, b) == ((old self).has(x, b) or (x == a and b != a and is_in(b, set)))
    }
  }

  shared_words = @shared_words
  @spans[a / 64].cover(span)
  var past_shared: u64 = 0
  for i in span.start..span.end {
    invariant past_shared != 0 or every done in span.start..i { done < set.size and set[done] == 0 }

    past_shared |= set[i]
  }

  prove past_shared != 0 or every b: Int {
    if is_in(b, set) { b < 64 * shared_words }
  }

  edit row = @row(a, past_shared != 0)
  spec before = row
  word_sets.add_all(edit row[..shared_words], set[..shared_words])
  proof word_sets.range_is_added(row, before, set, 0, shared_words)
  if past_shared != 0 {
    spec with_shared = row
    word_sets.add_all(edit row[span.start..span.end], set[span.start..span.end])
    proof word_sets.range_is_added(row, with_shared, set, span.start, span.end)
  }

  if a / 64 < row.size { word_sets.remove(edit row, a) }
}

inline fn OneWay.row(edit self, a: Size, needs_all_words: Bool) -> edit [u64] {
  size = if needs_all_words { @spans.size } else { @shared_words }
  if @rows[a].size < size { @rows[a] = widened(@rows[a], size) }
  @rows[a]
}

fn widened(row: [u64], size: Size) -> List<u64> {
  claim result.size == size and every n: Int { is_in(n, result) == is_in(n, row) }

  var words = List.filled(size, u64(0))
  words[..row.size].copy_from(row)
  words
}

// Mirroring a bit at a time would miss the cache for each pair, so this mirrors 64 by 64 tiles.
simd fn OneWay.mirror(take self) -> Clashes {
  proved require @is_in_shape()
  claim result.variable_count() == @rows.size
  claim every a: Int {
    every b: Int { result.holds(a, b) == (@has(a, b) or @has(b, a)) }
  }

  spec original = self
  var both_ways = take self
  var ends = List.filled(both_ways.spans.size, Size(0))
  for down in 0..ends.size {
    invariant both_ways.is_mirrored(original, ends, down, 0, 0)

    span = both_ways.spans[down]
    for across in 0..both_ways.shared_words {
      invariant both_ways.is_mirrored(original, ends, down, across, 0)

      both_ways.mirror_tile(down, across, edit ends)
    }

    for across in span.start..span.end {
      invariant both_ways.is_mirrored(
        original,
        ends,
        down,
        original.shared_words,
        if span.start < span.end { across } else { 0 },
      )

      both_ways.mirror_tile(down, across, edit ends)
    }
  }

  share_rows(both_ways.rows, ends)
}

// A set has a bit for every variable, so sets are nearly all of the memory. Variables that are no
// longer used share the empty one, and neighboring temporaries that meet the same locals share one.
simd fn share_rows(take all: List<List<u64>>, take ends: List<Size>) -> Clashes {
  proved require every a: Int {
    every b: Int {
      if is_in_row(all, a, b) {
        a != b and is_in_row(all, b, a) and is_within_ends(ends, a, b)
      }
    }
  }

  claim result.variable_count() == all.size
  claim every a: Int {
    every b: Int { result.holds(a, b) == is_in_row(all, a, b) }
  }

  size = all.size
  var sets: List<BitSet> = [BitSet(size)], rows = List<Size>()
  var short_row = List<u64>(), short_row_set: Size = 0
  sets.reserve_exact(size)
  rows.reserve_exact(size)
  for _a, row in take all {
    invariant rows.size == _a and sets.size > 0 and is_set_of(sets[0], [], size)
    invariant short_row_set < sets.size and is_set_of(sets[short_row_set], short_row, size)
    invariant every a in 0.._a {
      rows[a] < sets.size and is_set_of(sets[rows[a]], (old all)[a], size)
    }

    if row.is_empty() {
      rows.push(0)
    } else if row.size == ends.size {
      rows.push(sets.size)
      sets.push(BitSet.from_words(size, row))
    } else {
      if row != short_row {
        short_row_set = sets.size
        sets.push(BitSet.from_words(size, widened(row, ends.size)))
        short_row = row
      }

      rows.push(short_row_set)
    }
  }

  prove every a: Int {
    every b: Int { is_held(sets, rows, a, b) == is_in_row(old all, a, b) }
  }

  Clashes { sets, rows, ends }
}

// Adds one tile's reflection to the tile that's opposite it, across the diagonal.
simd fn OneWay.mirror_tile(edit self, down: Size, across: Size, edit ends: [Size]) {
  claim @spans == old @spans and @shared_words == old @shared_words and @rows.size == old @rows.size
  claim every a: Int {
    every b: Int {
      @has(a, b)
        == ((old self).has(a, b) or (is_in_tile(b, a, down, across) and (old self).has(b, a)))
    }
  }

  claim every at in 0..ends.size { ends[at] >= (old ends)[at] }
  claim every a: Int {
    every b: Int {
      if is_in_tile(a, b, down, across) and (old self).has(a, b) {
        is_within_ends(ends, a, b) and is_within_ends(ends, b, a)
      }
    }
  }

  var tile = [u64(0); 64]
  for k, row in @rows[64 * down..].first_items(64) {
    if across < row.size { tile[k] = row[across] }
  }

  proof tile_is_read(@rows, tile, down, across)
  if tile.all(word => word == 0) { return }
  ends[down] = max(ends[down], across + 1)
  ends[across] = max(ends[across], down + 1)
  transpose(edit tile)
  var occupied = masks.bitmask_x64(k => tile[k] != 0)
  spec var next = 0
  while occupied != 0 {
    invariant every bit in 0..64 { has_bit(occupied, bit) == (bit >= next and tile[bit] != 0) }
    invariant has_tile_added(@rows, old @rows, tile, down, across, next)

    k = masks.first_set_bit(occupied)
    @add_word(64 * across + k, down, tile[k])
    spec next = k + 1
    occupied = masks.clear_first_set_bit(occupied)
  }
}

inline fn OneWay.add_word(edit self, a: Size, at: Size, word: u64) {
  claim @spans == old @spans and @shared_words == old @shared_words
  claim has_word_added(@rows, old @rows, a, at, word)

  edit row = @row(a, at >= @shared_words)
  row[at] |= word
}

// Swaps bit j of word i with bit i of word j. It swaps two quarters of the tile, then two quarters
// of each quarter, and so on down to single bits.
simd fn transpose(edit tile: [u64; 64]) {
  claim every i in 0..64 {
    every j in 0..64 { has_bit(tile[i], j) == has_bit((old tile)[j], i) }
  }

  swap_quarters(edit tile, 32, 0x0000_0000_ffff_ffff)
  swap_quarters(edit tile, 16, 0x0000_ffff_0000_ffff)
  swap_quarters(edit tile, 8, 0x00ff_00ff_00ff_00ff)
  swap_quarters(edit tile, 4, 0x0f0f_0f0f_0f0f_0f0f)
  swap_quarters(edit tile, 2, 0x3333_3333_3333_3333)
  swap_quarters(edit tile, 1, 0x5555_5555_5555_5555)
}

// low_halves has the lower width bits of each group of 2 * width.
inline fn swap_quarters(edit tile: [u64; 64], width: Int, low_halves: u64) {
  proved require are_low_halves(low_halves, width)
  claim every original: [u64; 64] {
    if is_swapped(old tile, original, 2 * width) { is_swapped(tile, original, width) }
  }

  for square in 0..32 / width {
    invariant every at in 0..64 {
      tile[at]
        == if at < 2 * width * square {
          swapped_word(old tile, at, width, low_halves)
        } else {
          (old tile)[at]
        }
    }

    for k in 0..width {
      invariant every at in 0..64 {
        offset = at - 2 * width * square
        tile[at]
          == if offset < k or width <= offset < width + k {
            swapped_word(old tile, at, width, low_halves)
          } else {
            (old tile)[at]
          }
      }

      i = 2 * width * square + k
      difference = ((tile[i] >> width) ^ tile[i + width]) & low_halves
      tile[i] ^= difference << width
      tile[i + width] ^= difference
    }
  }

  prove every original: [u64; 64] {
    if is_swapped(old tile, original, 2 * width) { is_swapped(tile, original, width) }
  } by {
    if is_swapped(old tile, original, 2 * width) {
      swaps_combine(tile, old tile, original, width, low_halves)
    }
  }
}

pub fn Clashes.has(self, a: Variable, b: Variable) -> Bool {
  // A set would just say false, which here would mean that the two can share a register.
  require Int(b) < @of(a).limit
  claim result == @holds(Int(a), Int(b))

  @of(a).has(Int(b))
}

// Returns the numbers of the variables that clash with this one.
pub fn Clashes.of(self, variable: Variable) -> read BitSet {
  claim every b: Int { result.has(b) == @holds(Int(variable), b) }
  claim result.limit == @variable_count()

  @sets[@rows[Int(variable)]]
}

// The variables between a and end that clash with a, in ascending order.
pub spec fn Clashes.partners(self, a: Int, end: Int) -> [Int] {
  decreases max(end, 0)

  if end <= max(a + 1, 0) { return [] }
  if @holds(a, end - 1) { @partners(a, end - 1) + [end - 1] } else { @partners(a, end - 1) }
}

// The clashing pairs whose lower variable is from start up to end, in ascending order.
pub spec fn Clashes.pairs_of(self, start: Int, end: Int) -> [(Int, Int)] {
  decreases max(end - start, 0)

  if end <= start { return [] }
  @pairs_of(start, end - 1) + @partners(end - 1, @rows.size).map(b => (end - 1, b))
}

// Counts the pairs without listing them.
pub simd fn Clashes.count(self) -> Int {
  claim result == @pairs_of(0, @rows.size).size

  var count = 0
  for a in 0..@rows.size { count += @count_above(a) }

  count
}

inline fn Clashes.count_above(self, a: Size) -> Int {
  claim result == @partners(a, @rows.size).size

  var count = 0
  spec var done = a / 64
  @each_word_above(a, (_at, word) => {
    invariant count == @partners(a, 64 * done).size

    prove _at == done
    proof word_is_counted(self, a, done, word)
    count += word.count_ones()
    spec done += 1
  })

  proof rest_has_no_partners(self, a, done)
  count
}

// Calls visit with the position of each word of row a that may have a member above a, and those
// members.
inline fn Clashes.each_word_above(self, a: Size, visit: fn(Size, u64)) {
  words = @of(Variable(a)).all_words()
  var above = ~u64(1) <<% (a % 64)
  for at in a / 64..@ends[a / 64] {
    invariant above == mask_above(a, at)

    proof masked_word_is_above(self, a, words, at)
    visit(at, words[at] & above)
    above = u64.max_value()
  }
}

const pairs_per_job = 1 << 18

// Lists each pair once, in ascending order, with the lower variable first.
pub simd fn Clashes.pairs(self) -> List<(Variable, Variable)> {
  claim result.map(((a, b)) => (Int(a), Int(b))) == @pairs_of(0, @rows.size)

  // Most of a long list's time goes on getting its memory, so each core fills runs of rows.
  var first_rows: List<Size> = [0], bounds: List<Int> = [0], count = 0
  for a in 0..@rows.size {
    invariant count == @pairs_of(0, a).size and @are_runs(first_rows, bounds, a)
    invariant a < @rows.size or first_rows[first_rows.size - 1] == a

    count += @count_above(a)
    if a + 1 == @rows.size or count - bounds[bounds.size - 1] >= pairs_per_job {
      first_rows.push(a + 1)
      bounds.push(count)
    }
  }

  var pairs = List.filled(count, (Variable(0), Variable(0)))
  parallel.parts(edit pairs, bounds, (part, edit room) => {
    invariant starts_with_pairs(pairs, @pairs_of(0, first_rows.get(part) else @rows.size))

    proof runs_of_pairs_join(self, 0, first_rows[part], first_rows[part + 1])
    @list_pairs(first_rows[part], first_rows[part + 1], edit room)
  })

  pairs
}

simd fn Clashes.list_pairs(
  self,
  first_row: Size,
  end_row: Size,
  edit pairs: [(Variable, Variable)],
) {
  claim starts_with_pairs(pairs, @pairs_of(first_row, end_row))

  var listed: Size = 0, members = List.filled(@rows.size + 64, Variable(0))
  for number in first_row..end_row {
    invariant listed == @pairs_of(first_row, number).size
      and starts_with_pairs(pairs, @pairs_of(first_row, number))

    // Pairing is a loop of its own, since that's the only way that it's vectorized.
    a = Variable(number)
    count = @list_above(number, edit members)
    edit room = pairs[listed..listed + count]
    for n, b in members[..count] { room[n] = (a, b) }
    listed += count
  }
}

// Lists row a's members that are above a, and counts them. It needs room for 64 more than that.
inline fn Clashes.list_above(self, a: Size, edit members: [Variable]) -> Size {
  claim result == @partners(a, @rows.size).size and starts_with(members, @partners(a, @rows.size))

  var count: Size = 0
  spec var done = a / 64
  @each_word_above(a, (at, word) => {
    prove at == done
    edit room = members[count..count + 64]
    if word.count_ones() <= few_members {
      list_sparse_word(word, u32(64 * at), edit room)
    } else {
      list_word(word, u32(64 * at), edit room)
    }

    proof word_is_counted(self, a, at, word)
    proof word_is_listed(self, a, at, word, members, count, 64)
    count += word.count_ones()
    spec done += 1
  })

  proof rest_has_no_partners(self, a, done)
  count
}

const few_members = 4

// This always stores few_members, which saves a branch. Any past the word's own mean nothing.
inline fn list_sparse_word(word: u64, base: u32, edit members: [Variable]) {
  proved require base % 64 == 0 and word.count_ones() <= few_members
  claim are_placed(members, word, base, 64)

  var rest = word
  spec var next = 0
  for k in 0..few_members {
    invariant 0 <= next <= 64 and are_placed(members, word, base, next)
    invariant every bit in 0..64 { has_bit(rest, bit) == (bit >= next and has_bit(word, bit)) }
    invariant ones_below(word, next) == k or (rest == 0 and ones_below(word, next) < k)

    proof ones_are_skipped(word, next, rest.trailing_zeros())
    proof ones_rise(word, next)
    prove rest == 0 or base | u32(rest.trailing_zeros()) == base + rest.trailing_zeros()
    spec next = min(rest.trailing_zeros() + 1, 64)
    members[k] = Variable(base | u32(rest.trailing_zeros()))
    rest &= rest -% 1
  }

  proof word_sets.counts_ones_below(word, 64)
  proof ones_rise(word, 64)
  proof ones_grow(word, next, 64)
}

// Lists a word's members a byte at a time. Each byte stores eight, and the next overwrites the
// rest.
inline fn list_word(word: u64, base: u32, edit members: [Variable]) {
  require members.size == 64
  proved require base % 64 == 0
  claim are_placed(members, word, base, 64)

  var count = 0
  for n in 0..8 {
    invariant count == ones_below(word, 8 * n) and are_placed(members, word, base, 8 * n)

    byte = u8.wrap(word >> (8 * n))
    spec before = members
    for k in 0..8 {
      members[count + k] = Variable(base | u32(8 * n) | bit_positions[byte][k])
    }

    proof byte_is_placed(members, before, word, base, n, byte, bit_positions)
    count += byte.count_ones()
  }
}

// The positions of each byte's set bits, followed by zeros. The build checks the positions.
type BitPositions = List<[u32; 8]>
  where it.size == 256 and every byte in 0..256 {
    every bit in 0..8 {
      (u64(byte) >> bit) & 1 == 0
        or it[byte].get(u64(byte).count_ones() - (u64(byte) >> bit).count_ones()) == u32(bit)
    }
  }

const bit_positions: BitPositions = List.filled_by(256, byte => {
  var positions = [u32(0); 8], rest = u8(byte)
  for k in 0..rest.count_ones() {
    positions[k] = u32(rest.trailing_zeros())
    rest &= rest - 1
  }

  positions
})
