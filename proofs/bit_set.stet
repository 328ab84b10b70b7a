// Why adding up the words' counts counts the members.

part of bit_set

proof fn same_bits_are_equal(a: u64, b: u64) {
  require every k in 0..64 { has_bit(a, k) == has_bit(b, k) }
  claim a == b
}

spec fn members_below(set: BitSet, end: Int) -> Int {
  range_list(0, end).count(n => 0 <= n < set.limit and set.has(n))
}

proof fn counts_low_bits(set: BitSet, at: Int, bits: Int) {
  require 0 <= at < set.words.size, 0 <= bits <= 64
  decreases bits
  claim members_below(set, 64 * at + bits)
    == members_below(set, 64 * at) + word_sets.ones_below(set.words[at], bits)

  if bits > 0 { counts_low_bits(set, at, bits - 1) }
}

proof fn counts_whole_words(set: BitSet, end: Int) {
  require 0 <= end <= set.words.size
  decreases end
  claim set.words[..end].sum(word => word.count_ones()) == members_below(set, 64 * end)

  if end > 0 {
    counts_whole_words(set, end - 1)
    counts_low_bits(set, end - 1, 64)
    word_sets.counts_ones_below(set.words[end - 1], 64)
  }
}

proof fn counts_each_member(set: BitSet) {
  claim set.words.sum(word => word.count_ones()) == members_below(set, set.limit)

  counts_whole_words(set, set.words.size)
}
