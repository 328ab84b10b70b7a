// Counts and lists the pairs in rows of clashes, a word at a time.

part of clashes

inline fn Clashes.count_above(self, a: Size) -> Int {
  claim result == @partners(a, @rows.size).size

  var count = 0
  spec var done = a / 64
  @each_word_above(a, (_at, word) => {
    invariant count == @partners(a, 64 * done).size

    prove _at == done
    proof word_is_counted(self, a, done, word)
    count += word.count_ones()
    spec done += 1
  })

  proof rest_has_no_partners(self, a, done)
  count
}

// Calls visit with the position of each word of row a that may have a member above a, and those
// members.
inline fn Clashes.each_word_above(self, a: Size, visit: fn(Size, u64)) {
  words = @of(Variable(a)).all_words()
  var above = ~u64(1) <<% (a % 64)
  for at in a / 64..@ends[a / 64] {
    invariant above == mask_above(a, at)

    proof masked_word_is_above(self, a, words, at)
    visit(at, words[at] & above)
    above = u64.max_value()
  }
}

simd fn Clashes.list_pairs(
  self,
  first_row: Size,
  end_row: Size,
  edit pairs: [(Variable, Variable)],
) {
  claim starts_with_pairs(pairs, @pairs_of(first_row, end_row))

  var listed: Size = 0, members = List.filled(@rows.size + 64, Variable(0))
  for number in first_row..end_row {
    invariant listed == @pairs_of(first_row, number).size
      and starts_with_pairs(pairs, @pairs_of(first_row, number))

    // Pairing is a loop of its own, since that's the only way that it's vectorized.
    a = Variable(number)
    count = @list_above(number, edit members)
    edit room = pairs[listed..listed + count]
    for n, b in members[..count] { room[n] = (a, b) }
    listed += count
  }
}

// Lists row a's members that are above a, and counts them. It needs room for 64 more than that.
inline fn Clashes.list_above(self, a: Size, edit members: [Variable]) -> Size {
  claim result == @partners(a, @rows.size).size and starts_with(members, @partners(a, @rows.size))

  var count: Size = 0
  spec var done = a / 64
  @each_word_above(a, (at, word) => {
    prove at == done
    edit room = members[count..count + 64]
    if word.count_ones() <= few_members {
      list_sparse_word(word, u32(64 * at), edit room)
    } else {
      list_word(word, u32(64 * at), edit room)
    }

    proof word_is_counted(self, a, at, word)
    proof word_is_listed(self, a, at, word, members, count, 64)
    count += word.count_ones()
    spec done += 1
  })

  proof rest_has_no_partners(self, a, done)
  count
}

const few_members = 4

// This always stores few_members, which saves a branch. Any past the word's own mean nothing.
inline fn list_sparse_word(word: u64, base: u32, edit members: [Variable]) {
  proved require base % 64 == 0 and word.count_ones() <= few_members
  claim are_placed(members, word, base, 64)

  var rest = word
  spec var next = 0
  for k in 0..few_members {
    invariant 0 <= next <= 64 and are_placed(members, word, base, next)
    invariant every bit in 0..64 { has_bit(rest, bit) == (bit >= next and has_bit(word, bit)) }
    invariant ones_below(word, next) == k or (rest == 0 and ones_below(word, next) < k)

    proof ones_are_skipped(word, next, rest.trailing_zeros())
    proof ones_rise(word, next)
    prove rest == 0 or base | u32(rest.trailing_zeros()) == base + rest.trailing_zeros()
    spec next = min(rest.trailing_zeros() + 1, 64)
    members[k] = Variable(base | u32(rest.trailing_zeros()))
    rest &= rest -% 1
  }

  proof word_sets.counts_ones_below(word, 64)
  proof ones_rise(word, 64)
  proof ones_grow(word, next, 64)
}

// Lists a word's members a byte at a time. Each byte stores eight, and the next overwrites the
// rest.
inline fn list_word(word: u64, base: u32, edit members: [Variable]) {
  require members.size == 64
  proved require base % 64 == 0
  claim are_placed(members, word, base, 64)

  var count = 0
  for n in 0..8 {
    invariant count == ones_below(word, 8 * n) and are_placed(members, word, base, 8 * n)

    byte = u8.wrap(word >> (8 * n))
    spec before = members
    for k in 0..8 {
      members[count + k] = Variable(base | u32(8 * n) | bit_positions[byte][k])
    }

    proof byte_is_placed(members, before, word, base, n, byte, bit_positions)
    count += byte.count_ones()
  }
}

// The positions of each byte's set bits, followed by zeros. The build checks the positions.
type BitPositions = List<[u32; 8]>
  where it.size == 256 and every byte in 0..256 {
    every bit in 0..8 {
      (u64(byte) >> bit) & 1 == 0
        or it[byte].get(u64(byte).count_ones() - (u64(byte) >> bit).count_ones()) == u32(bit)
    }
  }

const bit_positions: BitPositions = List.filled_by(256, byte => {
  var positions = [u32(0); 8], rest = u8(byte)
  for k in 0..rest.count_ones() {
    positions[k] = u32(rest.trailing_zeros())
    rest &= rest - 1
  }

  positions
})
