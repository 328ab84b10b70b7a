// A dense set of the numbers below a fixed limit, stored as one bit each.

pub module

part proofs/bit_set

import ./word_sets { is_in }

// The number n is bit n % 64 of word n / 64.
pub type BitSet { pub readonly limit: Size, words: List<u64> } where words.size == (limit + 63) / 64
  // The last word's spare bits stay clear, so whole words can be counted, compared and visited.
  claim every n in @limit..64 * @words.size { not has_bit(@words[n / 64], n % 64) }

BitSet is Equal

// Two sets are equal exactly when they have the same limit and the same members.
pub proof fn equal_sets_have_the_same_members(a: BitSet, b: BitSet) {
  claim (a == b) == (a.limit == b.limit and every n in 0..a.limit { a.has(n) == b.has(n) })

  if a.limit == b.limit and every n in 0..a.limit { a.has(n) == b.has(n) } {
    prove every i in 0..a.words.size { a.words[i] == b.words[i] } by {
      same_bits_are_equal(a.words[i], b.words[i])
    }
  }
}

// Returns an empty set that can hold the numbers from 0 to limit - 1.
pub fn BitSet.new(limit: Size) -> BitSet {
  claim result.limit == limit
  claim every n in 0..limit { not result.has(n) }

  BitSet { limit, words: List.filled((limit + 63) / 64, u64(0)) }
}

// Returns the set of all the numbers from 0 to limit - 1.
pub fn BitSet.full(limit: Size) -> BitSet {
  claim result.limit == limit
  claim every n in 0..limit { result.has(n) }

  var set = BitSet(limit)
  set.invert()
  set
}

// Makes a set of these words, which mustn't include a spare bit.
internal fn BitSet.from_words(limit: Size, take words: List<u64>) -> BitSet {
  require words.size == (limit + 63) / 64
  require limit % 64 == 0 or words[limit / 64] >> (limit % 64) == 0
  claim result.limit == limit
  claim every n: Int { result.has(n) == is_in(n, words) }

  BitSet { limit, words }
}

// Any number may be asked about. One that the set has no room for isn't a member.
pub fn BitSet.has(self, n: Int) -> Bool {
  claim if result { 0 <= n < @limit }

  0 <= n < 64 * @words.size and (@words[n / 64] >> (n % 64)) & 1 == 1
}

// Adds a number, and returns true if it wasn't there before.
pub fn BitSet.add(edit self, n: Int) -> ignorable Bool {
  require 0 <= n < @limit
  claim @limit == old @limit
  claim every m in 0..@limit { @has(m) == ((old self).has(m) or m == n) }
  claim result == not (old self).has(n)

  before = @words[n / 64]
  @words[n / 64] = before | (u64(1) << (n % 64))
  @words[n / 64] != before
}

// Removes a number, and returns true if it was there.
pub fn BitSet.remove(edit self, n: Int) -> ignorable Bool {
  require 0 <= n < @limit
  claim @limit == old @limit
  claim every m in 0..@limit { @has(m) == ((old self).has(m) and m != n) }
  claim result == (old self).has(n)

  before = @words[n / 64]
  @words[n / 64] = before & ~(u64(1) << (n % 64))
  @words[n / 64] != before
}

pub fn BitSet.clear(edit self) {
  claim @limit == old @limit
  claim every n in 0..@limit { not @has(n) }

  @words.fill(0)
}

// Swaps the members for the numbers that weren't members.
pub simd fn BitSet.invert(edit self) {
  claim @limit == old @limit
  claim every n in 0..@limit { @has(n) == not (old self).has(n) }

  for i in 0..@words.size { @words[i] = ~@words[i] }
  if @limit % 64 != 0 { @words[@limit / 64] &= (u64(1) << (@limit % 64)) - 1 }
}

// Gives this set the other's members, without allocating.
pub fn BitSet.copy_from(edit self, other: BitSet) {
  require other.limit == @limit
  claim @limit == old @limit
  claim every n in 0..@limit { @has(n) == other.has(n) }

  @words.copy_from(other.words)
}

// The next three loops gather their changes in a word instead of branching, so they're vectorized.

// Adds the other set's members, and returns true if any of them was new.
pub simd fn BitSet.union_with(edit self, other: BitSet) -> ignorable Bool {
  require other.limit == @limit
  claim @limit == old @limit
  claim every n in 0..@limit { @has(n) == ((old self).has(n) or other.has(n)) }
  claim result == any n in 0..@limit { @has(n) != (old self).has(n) }

  var added: u64 = 0
  for i in 0..@words.size {
    added |= other.words[i] & ~@words[i]
    @words[i] |= other.words[i]
  }

  added != 0
}

// Removes the other set's members, and returns true if any of them was here.
pub simd fn BitSet.subtract(edit self, other: BitSet) -> ignorable Bool {
  require other.limit == @limit
  claim @limit == old @limit
  claim every n in 0..@limit { @has(n) == ((old self).has(n) and not other.has(n)) }
  claim result == any n in 0..@limit { @has(n) != (old self).has(n) }

  var removed: u64 = 0
  for i in 0..@words.size {
    removed |= @words[i] & other.words[i]
    @words[i] &= ~other.words[i]
  }

  removed != 0
}

// Keeps only the members that the other set has too, and returns true if that removed any.
pub simd fn BitSet.intersect_with(edit self, other: BitSet) -> ignorable Bool {
  require other.limit == @limit
  claim @limit == old @limit
  claim every n in 0..@limit { @has(n) == ((old self).has(n) and other.has(n)) }
  claim result == any n in 0..@limit { @has(n) != (old self).has(n) }

  var removed: u64 = 0
  for i in 0..@words.size {
    removed |= @words[i] & ~other.words[i]
    @words[i] &= other.words[i]
  }

  removed != 0
}

pub simd fn BitSet.count(self) -> Int {
  claim result == range_list(0, @limit).count(n => @has(n))

  proof counts_each_member(self)
  @words.sum(word => word.count_ones())
}

pub fn BitSet.is_empty(self) -> Bool {
  claim result == every n in 0..@limit { not @has(n) }

  @words.all(word => word == 0)
}

internal fn BitSet.all_words(self) -> [u64] {
  claim result.size == (@limit + 63) / 64
  claim every n: Int { is_in(n, result) == @has(n) }

  @words
}

// Visits the members in ascending order, as in "for n in set.members()".
pub fn BitSet.members(self) -> Members {
  claim every n: Int { result.has_left(n) == @has(n) }

  Members { words: @words, base: 0, unvisited: @words.first() else 0 }
}

// unvisited has the bits of words[base / 64] that haven't been returned yet.
pub type Members { words: [u64], base: Size, unvisited: u64 }
  claim @base % 64 == 0

// Whether the number is still to be visited.
pub spec fn Members.has_left(self, n: Int) -> Bool {
  if n < @base { return false }
  if n / 64 == @base / 64 {
    has_bit(@unvisited, n % 64)
  } else {
    n / 64 < @words.size and has_bit(@words[n / 64], n % 64)
  }
}

pub Members is Iterator {
  // Unless it's inlined into the caller's loop, this takes three times as long.
  inline fn next(edit self) -> Int? {
    // Each call takes the least number that's left, so none is missed or visited twice.
    claim if result is some(least) {
      (old self).has_left(least) and every n: Int {
        @has_left(n) == ((old self).has_left(n) and n != least)
          and (n >= least or not (old self).has_left(n))
      }
    } else {
      every n: Int { not (old self).has_left(n) }
    }

    // This goes round at most twice, but compiles to a tighter loop in the caller than an if does.
    loop {
      invariant every n: Int { @has_left(n) == (old self).has_left(n) }

      word = @unvisited
      if word != 0 {
        @unvisited = word & (word - 1)
        return @base + word.trailing_zeros()
      }

      index = skip_empty(@words, @base / 64 + 1)
      @unvisited = try @words.get(index)
      @base = 64 * index
    }
  }
}

// Returns the position of the first word from start on that has a member, or one past the words.
// A set of clashes is mostly a long run of empty words, so they're tested eight at a time.
inline fn skip_empty(words: [u64], start: Size) -> Size {
  claim result >= start
  claim result >= words.size or words[result] != 0
  claim every i in start..min(result, words.size) { words[i] == 0 }

  var at = start
  if at >= words.size or words[at] != 0 { return at }

  while at + 8 <= words.size and are_eight_empty(words, at) { at += 8 }
  while at < words.size and words[at] == 0 { at += 1 }
  at
}

inline fn are_eight_empty(words: [u64], start: Size) -> Bool {
  require start + 8 <= words.size
  claim if result {
    every i in start..start + 8 { words[i] == 0 }
  }

  var bits: u64 = 0
  for k in 0..8 { bits |= words[start + k] }
  bits == 0
}
