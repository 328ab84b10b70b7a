// The model is a plain list of true and false values.
fn members_of(flags: [Bool]) -> List<Int> {
  var members = List<Int>()
  for n, flag in flags {
    if flag { members.push(n) }
  }

  members
}

fn expect_same(set: BitSet, flags: [Bool]) {
  members = members_of(flags)
  expect set.limit == flags.size
  expect set.members().list() == members
  expect set.count() == members.size and set.is_empty() == members.is_empty()
  for n in -1..flags.size + 65 { expect set.has(n) == (0 <= n < flags.size and flags[n]) }
}

type Limit = Int where 1 <= it <= 600
type Step = add(u16) | remove(u16) | clear

test "a set agrees with a list of flags" (limit: Limit, steps: List<Step>) {
  var set = BitSet(limit), flags = List.filled(limit, false)
  for step in steps {
    before = copy flags
    match step {
      :add(pick) => {
        flags[Int(pick) % limit] = true
        expect set.add(Int(pick) % limit) == (flags != before)
      }
      :remove(pick) => {
        flags[Int(pick) % limit] = false
        expect set.remove(Int(pick) % limit) == (flags != before)
      }
      :clear => {
        flags.fill(false)
        set.clear()
      }
    }

    expect_same(set, flags)
  }
}

test "members are found at the ends of words, and past empty words" {
  var set = BitSet(321)
  for n in [320, 0, 64, 63, 319] { set.add(n) }
  expect set.members().list() == [0, 63, 64, 319, 320]
}

test "a set with no room is empty" { expect_same(BitSet(0), []) }
