// The pairs of variables that can't share a register.

pub module

import ./bit_set { BitSet }
import ./shader { Variable }

// Row a has b exactly when row b has a, and no row has itself.
pub type Clashes { rows: List<BitSet> }

// Row a of one_way has the variables that a would overwrite if they shared its register.
internal fn Clashes.from_rows(take one_way: List<BitSet>) -> Clashes {
  var rows = one_way
  for a in 0..rows.size {
    rows[a].remove(a)
    for b in rows[a].members().list() { rows[b].add(a) }
  }

  Clashes { rows }
}

pub fn Clashes.has(self, a: Variable, b: Variable) -> Bool { @rows[Int(a)].has(Int(b)) }

// Returns the numbers of the variables that clash with this one.
pub fn Clashes.of(self, variable: Variable) -> read BitSet { @rows[Int(variable)] }

// Counts the pairs without listing them.
pub fn Clashes.count(self) -> Int { @rows.sum(row => row.count()) / 2 }

// Lists each pair once, in ascending order, with the lower variable first.
pub fn Clashes.pairs(self) -> List<(Variable, Variable)> {
  var pairs = List<(Variable, Variable)>()
  pairs.reserve(@count())
  for a, row in @rows {
    for b in row.members() {
      if a < b { pairs.push((Variable(a), Variable(b))) }
    }
  }

  pairs
}
