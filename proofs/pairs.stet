// Why counting and listing a word at a time gives each pair once, in order.

part of clashes

// Whether the word has just those of a's partners that belong in this word of its row.
spec fn Clashes.is_word_above(self, a: Int, at: Int, word: u64) -> Bool {
  opaque
  at >= 0 and every bit in 0..64 {
    has_bit(word, bit) == (64 * at + bit > a and @holds(a, 64 * at + bit))
  }
}

spec fn mask_above(a: Size, at: Int) -> u64 {
  if at == a / 64 { ~u64(1) <<% (a % 64) } else { u64.max_value() }
}

proof fn masked_word_is_above(clashes: Clashes, a: Size, words: [u64], at: Int) {
  require at >= a / 64,
    words.size <= 1 << 56,
    every b: Int { is_in(b, words) == clashes.holds(a, b) }
  claim if at < words.size { clashes.is_word_above(a, at, words[at] & mask_above(a, at)) }

  if at < words.size {
    prove every bit in 0..64 {
      has_bit(words[at] & mask_above(a, at), bit)
        == (64 * at + bit > a and clashes.holds(a, 64 * at + bit))
    }
  }
}

proof fn bits_are_counted(clashes: Clashes, a: Int, at: Int, word: u64, end: Int) {
  require clashes.is_word_above(a, at, word), 0 <= end <= 64
  decreases end
  claim clashes.partners(a, 64 * at + end).size
    == clashes.partners(a, 64 * at).size + ones_below(word, end)

  if end > 0 { bits_are_counted(clashes, a, at, word, end - 1) }
}

proof fn word_is_counted(clashes: Clashes, a: Int, at: Int, word: u64) {
  require clashes.is_word_above(a, at, word)
  claim clashes.partners(a, 64 * at + 64).size
    == clashes.partners(a, 64 * at).size + word.count_ones()

  bits_are_counted(clashes, a, at, word, 64)
}

proof fn gap_has_no_partners(clashes: Clashes, a: Int, start: Int, end: Int) {
  require 0 <= start <= end, every b in start..end { not clashes.holds(a, b) }
  decreases end
  claim clashes.partners(a, end) == clashes.partners(a, start)

  if start < end { gap_has_no_partners(clashes, a, start, end - 1) }
}

proof fn rest_has_no_partners(clashes: Clashes, a: Size, at: Int) {
  require a / 64 < clashes.ends.size, at >= clashes.ends[a / 64]
  claim clashes.partners(a, 64 * at) == clashes.partners(a, clashes.rows.size)

  gap_has_no_partners(clashes, a, min(64 * at, clashes.rows.size), max(64 * at, clashes.rows.size))
}

spec fn starts_with(members: [Variable], list: [Int]) -> Bool {
  list.size <= members.size and every n, b in list { Int(members[n]) == b }
}

spec fn starts_with_pairs(pairs: [(Variable, Variable)], list: [(Int, Int)]) -> Bool {
  list.size <= pairs.size
    and every n, pair in list { Int(pairs[n].0) == pair.0 and Int(pairs[n].1) == pair.1 }
}

// Whether each of the word's members below end comes straight after those that are below it.
spec fn are_placed(members: [Variable], word: u64, base: Int, end: Int) -> Bool {
  every bit in 0..end {
    if has_bit(word, bit) {
      ones_below(word, bit) < members.size and Int(members[ones_below(word, bit)]) == base + bit
    }
  }
}

proof fn word_is_listed(
  clashes: Clashes,
  a: Int,
  at: Int,
  word: u64,
  members: [Variable],
  count: Int,
  end: Int,
) {
  require clashes.is_word_above(a, at, word),
    0 <= end <= 64,
    count == clashes.partners(a, 64 * at).size,
    count + 64 <= members.size
  require starts_with(members, clashes.partners(a, 64 * at)),
    are_placed(members[count..count + 64], word, 64 * at, 64)
  decreases end
  claim starts_with(members, clashes.partners(a, 64 * at + end))

  if end > 0 {
    word_is_listed(clashes, a, at, word, members, count, end - 1)
    bits_are_counted(clashes, a, at, word, end - 1)
  }
}

proof fn ones_rise(word: u64, end: Int) {
  decreases max(end, 0)
  claim every bit in 0..end {
    if has_bit(word, bit) { ones_below(word, bit) < ones_below(word, end) }
  }

  if end > 0 { ones_rise(word, end - 1) }
}

proof fn ones_grow(word: u64, start: Int, end: Int) {
  require 0 <= start <= end
  decreases end
  claim every bit in start..end { ones_below(word, start) <= ones_below(word, bit) }
  claim ones_below(word, start) <= ones_below(word, end)

  if start < end { ones_grow(word, start, end - 1) }
}

proof fn ones_are_skipped(word: u64, start: Int, end: Int) {
  require 0 <= start <= end, every bit in start..end { not has_bit(word, bit) }
  decreases end
  claim ones_below(word, end) == ones_below(word, start)

  if start < end { ones_are_skipped(word, start, end - 1) }
}

proof fn ones_of_byte(word: u64, n: Int, byte: u8, end: Int) {
  require 0 <= n < 8, byte == u8.wrap(word >> (8 * n)), 0 <= end <= 8
  decreases end
  claim ones_below(word, 8 * n + end) == ones_below(word, 8 * n) + ones_below(byte, end)

  if end > 0 {
    ones_of_byte(word, n, byte, end - 1)
    prove has_bit(byte, end - 1) == has_bit(word, 8 * n + end - 1)
  }
}

proof fn byte_is_placed(
  members: [Variable],
  before: [Variable],
  word: u64,
  base: u32,
  n: Int,
  byte: u8,
  table: BitPositions,
) {
  spec count = ones_below(word, 8 * n)

  require 0 <= n < 8,
    byte == u8.wrap(word >> (8 * n)),
    base % 64 == 0,
    members.size == 64,
    before.size == 64
  require are_placed(before, word, base, 8 * n), every at in 0..count { members[at] == before[at] }
  require every at in count..count + 8 {
    members[at] == Variable(base | u32(8 * n) | table[byte][at - count])
  }

  claim are_placed(members, word, base, 8 * n + 8)
  claim ones_below(word, 8 * n + 8) == count + byte.count_ones()

  ones_rise(word, 8 * n)
  ones_of_byte(word, n, byte, 8)
  word_sets.counts_ones_below(byte, 8)
  prove every bit in 8 * n..8 * n + 8 {
    if has_bit(word, bit) { Int(members[ones_below(word, bit)]) == base + bit }
  } by {
    spec low = bit - 8 * n
    ones_of_byte(word, n, byte, low)
    word_sets.counts_ones_below(byte, low)
    prove has_bit(byte, low)
    prove table[byte][ones_below(byte, low)] == low
    prove base | u32(8 * n) | u32(low) == base + bit
  }
}

// Whether the first rows rise from 0, and each has as many pairs before it as its bound says.
spec fn Clashes.are_runs(self, first_rows: [Size], bounds: [Int], end: Int) -> Bool {
  first_rows.size == bounds.size > 0
    and first_rows[0] == 0
    and (every n in 1..first_rows.size { first_rows[n - 1] <= first_rows[n] })
    and every n, row in first_rows { row <= end and bounds[n] == @pairs_of(0, row).size }
}

proof fn runs_of_pairs_join(clashes: Clashes, start: Int, middle: Int, end: Int) {
  require start <= middle <= end
  decreases end - middle
  claim clashes.pairs_of(start, end)
    == clashes.pairs_of(start, middle) + clashes.pairs_of(middle, end)

  if middle < end { runs_of_pairs_join(clashes, start, middle, end - 1) }
}
