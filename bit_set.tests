// The model is a plain list of true and false values.
fn members_of(flags: [Bool]) -> List<Int> {
  var members = List<Int>()
  for n, flag in flags {
    if flag { members.push(n) }
  }

  members
}

fn expect_same(set: BitSet, flags: [Bool]) {
  members = members_of(flags)
  expect set.limit == flags.size
  expect set.members().list() == members
  expect set.count() == members.size and set.is_empty() == members.is_empty()
  for n in -1..flags.size + 65 { expect set.has(n) == (0 <= n < flags.size and flags[n]) }
}

type Limit = Int where 1 <= it <= 600
type Step = add(u16) | remove(u16) | clear

test "a set agrees with a list of flags" (limit: Limit, steps: List<Step>) {
  var set = BitSet(limit), flags = List.filled(limit, false)
  for step in steps {
    before = copy flags
    match step {
      :add(pick) => {
        flags[Int(pick) % limit] = true
        expect set.add(Int(pick) % limit) == (flags != before)
      }
      :remove(pick) => {
        flags[Int(pick) % limit] = false
        expect set.remove(Int(pick) % limit) == (flags != before)
      }
      :clear => {
        flags.fill(false)
        set.clear()
      }
    }

    expect_same(set, flags)
  }
}

test "members are found at the ends of words, and past empty words" {
  var set = BitSet(321)
  for n in [320, 0, 64, 63, 319] { set.add(n) }
  expect set.members().list() == [0, 63, 64, 319, 320]
}

test "a member is found after a run of empty words of any length" {
  for word in 0..30 {
    var set = BitSet(30 * 64)
    for n in [0, 64 * word + 1] { set.add(n) }
    expect set.members().list() == [0, 64 * word + 1]
  }
}

test "a set with no room is empty" { expect_same(BitSet(0), []) }

fn set_of(flags: [Bool]) -> BitSet {
  var set = BitSet(flags.size)
  for n in members_of(flags) { set.add(n) }
  set
}

type Operation = union | difference | intersection | replacement | inversion

fn expect_operation_agrees(operation: Operation, left: [Bool], right: [Bool]) {
  expected = List.filled_by(left.size, n => match operation {
    :union => left[n] or right[n]
    :difference => left[n] and not right[n]
    :intersection => left[n] and right[n]
    :replacement => right[n]
    :inversion => not left[n]
  })

  var set = set_of(left)
  other = set_of(right)
  match operation {
    :union => expect set.union_with(other) == (expected != left)
    :difference => expect set.subtract(other) == (expected != left)
    :intersection => expect set.intersect_with(other) == (expected != left)
    :replacement => set.copy_from(other)
    :inversion => set.invert()
  }

  expect_same(set, expected)
  expect (set == other) == (expected == right)
}

// A few exceptions among equal flags make it likely that an operation changes one bit, or none.
data Pattern { usual: Bool, exceptions: List<u16> }

fn Pattern.flags(self, limit: Limit) -> List<Bool> {
  var flags = List.filled(limit, @usual)
  for pick in @exceptions { flags[Int(pick) % limit] = not @usual }
  flags
}

test "operations on whole sets agree with lists of flags" (limit: Limit, a: Pattern, b: Pattern) {
  for operation in Operation.all {
    expect_operation_agrees(operation, a.flags(limit), b.flags(limit))
  }
}

test "a change is reported wherever its one bit is" {
  empty = List.filled(130, false)
  full = List.filled(130, true)
  for at in 0..130 {
    expect_operation_agrees(:union, empty, List.filled_by(130, n => n == at))
    expect_operation_agrees(:difference, full, List.filled_by(130, n => n == at))
    expect_operation_agrees(:intersection, full, List.filled_by(130, n => n != at))
  }
}

test "inverting leaves the spare bits out, however many there are" {
  for limit in 0..=193 {
    var set = BitSet(limit)
    set.invert()
    expect_same(set, List.filled(limit, true))
    expect BitSet.full(limit) == set
  }
}
