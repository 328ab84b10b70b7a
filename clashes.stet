// The pairs of variables that can't share a register. one_way.stet finds them.

pub module

part pairs, proofs/clashes, proofs/pairs

import parallel
import ./bit_set { BitSet }
import ./shader { Variable }
import ./word_sets { is_in, ones_below, widened }

// Row a has b exactly when row b has a, and no row has itself. Equal rows can share a set.
pub type Clashes {
  sets: List<BitSet>,
  rows: List<Size>,  // The position of each variable's set.
  // For each group of 64 rows, the number of words past which none of them has a member.
  ends: List<Size>,
}
  claim every row in @rows { row < @sets.size and @sets[row].limit == @rows.size }
  claim every a: Int {
    every b: Int {
      if is_held(@sets, @rows, a, b) {
        a != b and is_held(@sets, @rows, b, a) and is_within_ends(@ends, a, b)
      }
    }
  }

// Whether these two variables are listed as clashing.
pub spec fn Clashes.holds(self, a: Int, b: Int) -> Bool { is_held(@sets, @rows, a, b) }

pub spec fn Clashes.variable_count(self) -> Int { @rows.size }

pub fn Clashes.has(self, a: Variable, b: Variable) -> Bool {
  // A set would just say false, which here would mean that the two can share a register.
  require Int(b) < @of(a).limit
  claim result == @holds(Int(a), Int(b))

  @of(a).has(Int(b))
}

// Returns the numbers of the variables that clash with this one.
pub fn Clashes.of(self, variable: Variable) -> read BitSet {
  claim every b: Int { result.has(b) == @holds(Int(variable), b) }
  claim result.limit == @variable_count()

  @sets[@rows[Int(variable)]]
}

// The variables between a and end that clash with a, in ascending order.
pub spec fn Clashes.partners(self, a: Int, end: Int) -> [Int] {
  decreases max(end, 0)

  if end <= max(a + 1, 0) { return [] }
  if @holds(a, end - 1) { @partners(a, end - 1) + [end - 1] } else { @partners(a, end - 1) }
}

// The clashing pairs whose lower variable is from start up to end, in ascending order.
pub spec fn Clashes.pairs_of(self, start: Int, end: Int) -> [(Int, Int)] {
  decreases max(end - start, 0)

  if end <= start { return [] }
  @pairs_of(start, end - 1) + @partners(end - 1, @rows.size).map(b => (end - 1, b))
}

// Counts the pairs without listing them.
pub simd fn Clashes.count(self) -> Int {
  claim result == @pairs_of(0, @rows.size).size

  var count = 0
  for a in 0..@rows.size { count += @count_above(a) }

  count
}

const pairs_per_job = 1 << 18

// Lists each pair once, in ascending order, with the lower variable first.
pub simd fn Clashes.pairs(self) -> List<(Variable, Variable)> {
  claim result.map(((a, b)) => (Int(a), Int(b))) == @pairs_of(0, @rows.size)

  // Most of a long list's time goes on getting its memory, so each core fills runs of rows.
  var first_rows: List<Size> = [0], bounds: List<Int> = [0], count = 0
  for a in 0..@rows.size {
    invariant count == @pairs_of(0, a).size and @are_runs(first_rows, bounds, a)
    invariant a < @rows.size or first_rows[first_rows.size - 1] == a

    count += @count_above(a)
    if a + 1 == @rows.size or count - bounds[bounds.size - 1] >= pairs_per_job {
      first_rows.push(a + 1)
      bounds.push(count)
    }
  }

  var pairs = List.filled(count, (Variable(0), Variable(0)))
  parallel.parts(edit pairs, bounds, (part, edit room) => {
    invariant starts_with_pairs(pairs, @pairs_of(0, first_rows.get(part) else @rows.size))

    proof runs_of_pairs_join(self, 0, first_rows[part], first_rows[part + 1])
    @list_pairs(first_rows[part], first_rows[part + 1], edit room)
  })

  pairs
}

// Makes a set of each row. A set has a bit for every variable, so sets are nearly all of the
// memory. Variables that are no longer used share the empty one, and neighboring temporaries that
// meet the same locals share one.
internal simd fn Clashes.new(take all: List<List<u64>>, take ends: List<Size>) -> Clashes {
  proved require every a: Int {
    every b: Int {
      if is_in_row(all, a, b) {
        a != b and is_in_row(all, b, a) and is_within_ends(ends, a, b)
      }
    }
  }

  claim result.variable_count() == all.size
  claim every a: Int {
    every b: Int { result.holds(a, b) == is_in_row(all, a, b) }
  }

  size = all.size
  var sets: List<BitSet> = [BitSet(size)], rows = List<Size>()
  var short_row = List<u64>(), short_row_set: Size = 0
  sets.reserve_exact(size)
  rows.reserve_exact(size)
  for _a, row in take all {
    invariant rows.size == _a and sets.size > 0 and is_set_of(sets[0], [], size)
    invariant short_row_set < sets.size and is_set_of(sets[short_row_set], short_row, size)
    invariant every a in 0.._a {
      rows[a] < sets.size and is_set_of(sets[rows[a]], (old all)[a], size)
    }

    if row.is_empty() {
      rows.push(0)
    } else if row.size == ends.size {
      rows.push(sets.size)
      sets.push(BitSet.from_words(size, row))
    } else {
      if row != short_row {
        short_row_set = sets.size
        sets.push(BitSet.from_words(size, widened(row, ends.size)))
        short_row = row
      }

      rows.push(short_row_set)
    }
  }

  prove every a: Int {
    every b: Int { is_held(sets, rows, a, b) == is_in_row(old all, a, b) }
  }

  Clashes { sets, rows, ends }
}
