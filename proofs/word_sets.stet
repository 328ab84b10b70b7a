// Facts about the bits of words.

part of word_sets

pub proof fn range_is_added(set: [u64], earlier: [u64], other: [u64], start: Int, end: Int) {
  require set.size == earlier.size, 0 <= start <= end <= min(set.size, other.size)
  require every at in 0..set.size {
    set[at] == if start <= at < end { earlier[at] | other[at] } else { earlier[at] }
  }

  claim every n: Int {
    is_in(n, set) == (is_in(n, earlier) or (64 * start <= n < 64 * end and is_in(n, other)))
  }
}

pub proof fn with_word(set: [u64], at: Int, word: u64, n: Int) {
  require 0 <= at < set.size, n >= 0
  claim is_in(n, set.with_item_at(at, word))
    == if n / 64 == at { has_bit(word, n % 64) } else { is_in(n, set) }
}

pub spec fn ones_below(word: u64, end: Int) -> Int {
  decreases max(end, 0)
  claim 0 <= result <= max(end, 0)

  if end <= 0 { 0 } else { ones_below(word, end - 1) + Int(has_bit(word, end - 1)) }
}

pub proof fn counts_ones_below(word: u64, end: Int) {
  require 0 <= end <= 64
  decreases end
  claim ones_below(word, end) == word.count_ones() - high_bits(word, end).count_ones()

  if end > 0 {
    counts_ones_below(word, end - 1)
    counts_one_bit(word, end - 1)
  }
}

spec fn high_bits(word: u64, start: Int) -> u64 {
  if 0 <= start < 64 { word >> start } else { 0 }
}

proof fn counts_one_bit(word: u64, k: Int) {
  require 0 <= k < 64
  claim high_bits(word, k).count_ones()
    == high_bits(word, k + 1).count_ones() + Int(has_bit(word, k))
}
