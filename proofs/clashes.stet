// What the claims mean by a row, and by its having a member.

part of clashes

spec fn is_held(sets: [BitSet], rows: [Size], a: Int, b: Int) -> Bool {
  opaque
  0 <= a < rows.size
    and rows[a] < sets.size
    and 0 <= b < sets[rows[a]].limit
    and sets[rows[a]].has(b)
}

internal spec fn is_within_ends(ends: [Size], a: Int, b: Int) -> Bool {
  0 <= a < 64 * ends.size and b / 64 < ends[a / 64]
}

internal spec fn is_in_row(rows: [List<u64>], a: Int, b: Int) -> Bool {
  opaque
  0 <= a < rows.size and is_in(b, rows[a])
}

spec fn is_set_of(set: BitSet, row: [u64], size: Int) -> Bool {
  opaque
  set.limit == size and every b: Int { set.has(b) == is_in(b, row) }
}
