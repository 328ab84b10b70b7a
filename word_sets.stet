// Sets as bare words, laid out as a BitSet's are. The analysis works on these where it knows that
// only some of a set's words matter, and makes a BitSet of the result.

part proofs/word_sets

import ./meaning { holds_live }
import ./shader { Block, Variable }

pub spec fn is_in(n: Int, set: [u64]) -> Bool {
  opaque
  0 <= n < 64 * set.size and has_bit(set[n / 64], n % 64)
}

pub fn empty(limit: Size) -> List<u64> {
  claim result.size == (limit + 63) / 64
  claim every n: Int { not is_in(n, result) }

  List.filled(limit.ceil_div(64), u64(0))
}

// Returns a copy that has this many words.
pub fn widened(set: [u64], size: Size) -> List<u64> {
  claim result.size == size and every n: Int { is_in(n, result) == is_in(n, set) }

  var words = List.filled(size, u64(0))
  words[..set.size].copy_from(set)
  words
}

pub inline fn has(set: [u64], n: Size) -> Bool {
  claim result == is_in(n, set)

  (set[n / 64] >> (n % 64)) & 1 == 1
}

pub inline fn add(edit set: [u64], n: Size) {
  claim every m: Int { is_in(m, set) == (is_in(m, old set) or m == n) }

  set[n / 64] |= u64(1) << (n % 64)
}

pub inline fn remove(edit set: [u64], n: Size) {
  claim every m: Int { is_in(m, set) == (is_in(m, old set) and m != n) }

  set[n / 64] &= ~(u64(1) << (n % 64))
}

pub inline fn toggle(edit set: [u64], n: Size) {
  claim every m: Int { is_in(m, set) == (is_in(m, old set) != (m == n)) }

  set[n / 64] ^= u64(1) << (n % 64)
}

pub inline fn add_all(edit set: [u64], other: [u64]) {
  require other.size == set.size
  claim every at in 0..set.size { set[at] == (old set)[at] | other[at] }

  for i in 0..set.size { set[i] |= other[i] }
}

// Turns the variables that are live after a read or a write into those that are live before it.
pub inline fn step_back(edit live: [u64], variable: Variable, is_write: Bool) {
  if is_write { remove(edit live, Int(variable)) } else { add(edit live, Int(variable)) }
}

// Turns the variables that are live at one index of a block into those at an earlier one.
internal inline fn walk_back(edit live: [u64], blocks: [Block], block: Size, start: Int, end: Int) {
  proved require holds_live(live, blocks, block, end)
  claim holds_live(live, blocks, block, start)

  for _at, instruction in reverse blocks[block].instructions[start..end] {
    invariant holds_live(live, blocks, block, start + _at)

    proof meaning.step_back_over(blocks, block, start + _at)
    instruction.each_access_backward(
      (variable, is_write) => step_back(edit live, variable, is_write)
    )
  }
}
