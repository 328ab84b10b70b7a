// Gives each named variable a register, or else a slot. Each variable takes the lowest that's free
// when its turn comes, so all that's chosen here is the order of the turns.

pub module

part proofs/homes, proofs/taking_away

import ./bit_set { BitSet }
import ./clashes { Clashes }
import ./fit_meaning { is_in_register, is_in_slot, is_spilled }
import ./request { FitError, Request, are_apart }
import ./shader { Variable }

// A variable that's been spilled has a slot. Both are numbered from 0.
pub type Home = register(Size) | slot(Size)

Home is Shown {
  fn text(self) -> Text {
    match self {
      :register(number) => "r{number}"
      :slot(number) => "s{number}"
    }
  }
}

// Returns the home as a variable of a fitted shader that has this many registers.
internal fn Home.variable(self, register_count: Size) -> Variable {
  match self {
    :register(number) => Variable(number)
    :slot(number) => Variable(register_count + number)
  }
}

// No instruction has more operands than this.
internal const scratch_count = 3

// The scratch registers are in ascending order, and there are none unless something is spilled.
internal data Assignment { homes: List<Home?>, scratch: List<Size> }

internal fn assign(request: Request) -> Assignment fails FitError {
  claim if succeeds { result.meets(request) } else { lacks_scratch(request) }
  claim every order: List<Size> {
    if takes_all_away(order, request) { succeeds and result.scratch.size == 0 }
  }

  unpinned = costliest_first(request)
  all = BitSet.full(request.budget)
  turns = hardest_first(unpinned, request)
  hoped = give_lowest(request.pinned, turns, all, request.clashes)
  prove if puts_back(turns, turns.reversed(), request) {
    every turn in 0..turns.size { hoped[turns[turn]] is not none }
  } by {
    prove every turn in 0..turns.size { hoped[turns[turn]] is not none } by {
      turn_finds_a_register(turn, hoped, turns, all, request)
    }
  }

  if unpinned.all(v => hoped[v] is not none) { return without_spills(hoped, proof_only(request)) }

  scratch = scratch_for(request)
  registers = give_by_cost(unpinned, scratch, request)
  spilled = unpinned.filter(v => registers[v] is none)
  if not spilled.is_empty() {
    assignment = Assignment { homes: with_slots(registers, spilled, request.clashes), scratch }
    proof slots_complete_the_homes(assignment, registers, spilled, request)
    return assignment
  }

  // That order was luckier, so there's no scratch to pass over after all. Taken from the lowest
  // register up, each variable finds its own still free, or else a lower one.
  by_register = unpinned.sorted_by(v => registers[v] else never)
  lowered = give_lowest(request.pinned, by_register, all, request.clashes)
  if unpinned.any(v => lowered[v] is none) { panic("a variable lost its register") }
  without_spills(lowered, proof_only(request))
}

// Lists the named variables that have no pin.
fn costliest_first(request: Request) -> List<Size> {
  claim are_the_unpinned(result, request)
    and are_by_cost(result, request)
    and has_no_repeats(result)

  var unpinned = List<Size>()
  for v, cost in request.costs {
    if cost > 0 and request.pinned[v] is none { unpinned.push(v) }
  }

  unpinned.sorted_by(v => -request.costs[v])
}

// Takes away variables that clash with fewer of those that are left than the budget has registers.
// Each of them is sure of a register if it goes after all that were left, so they're put back in
// reverse, after any that couldn't be taken away.
fn hardest_first(unpinned: [Size], request: Request) -> List<Size> {
  proved require are_the_unpinned(unpinned, request)
  proved require has_no_repeats(unpinned)
  claim are_the_unpinned(result, request)
  claim every order: List<Size> {
    if takes_all_away(order, request) { puts_back(result, result.reversed(), request) }
  }

  var clashes_left = count_clashes(request.clashes, request.costs.size)
  var easy = unpinned.filter(v => clashes_left[v] < request.budget), taken = 0
  while taken < easy.size {
    invariant have_been_taken(easy, taken, clashes_left, request)

    spec (easy_before, left_before) = (easy, clashes_left)
    take_away(easy[taken], edit easy, edit clashes_left, request)
    proof next_is_taken(easy, clashes_left, easy_before, left_before, taken, request)
    taken += 1
  }

  hard = unpinned.filter(v => clashes_left[v] >= request.budget)
  prove every order: List<Size> {
    if takes_all_away(order, request) { hard.size == 0 }
  } by {
    none_is_missed(order, order.size, easy, clashes_left, request)
    prove every v in unpinned { clashes_left[v] < request.budget }
  }

  hard + easy.reversed()
}

fn count_clashes(clashes: Clashes, variable_count: Size) -> List<Int> {
  proved require variable_count == clashes.variable_count()
  claim result.size == variable_count
  claim every v, count in result { count == count_left(v, [], 0, variable_count, clashes) }

  var counts = List<Int>()
  for v in 0..variable_count {
    others = clashes.of(Variable(v))
    proof none_gone_leaves_all(v, [], others, variable_count, clashes)
    counts.push(others.count())
  }

  counts
}

// Lists any variables that are easy now that this one is gone.
fn take_away(gone: Size, edit easy: List<Size>, edit clashes_left: [Int], request: Request) {
  proved require are_the_easy(easy, clashes_left, request), has_no_repeats(easy)
  claim are_the_easy(easy, clashes_left, request) and has_no_repeats(easy)
  claim old easy.size <= easy.size and every i, v in old easy { easy[i] == v }
  claim every v, count in clashes_left {
    count == (old clashes_left)[v] - Int(request.clashes.holds(gone, v))
  }

  for other in request.clashes.of(Variable(gone)).members() {
    invariant every v: Int {
      if _rest.has_left(v) { request.clashes.holds(gone, v) }
    }

    invariant every v, count in clashes_left {
      count == (old clashes_left)[v] - Int(request.clashes.holds(gone, v) and not _rest.has_left(v))
    }

    clashes_left[other] -= 1
    is_now_easy = clashes_left[other] == request.budget - 1
    if is_now_easy and request.pinned[other] is none { easy.push(other) }
  }
}

// The costliest go first, so a variable only loses a register to one that costs as much.
fn give_by_cost(unpinned: [Size], scratch: [Size], request: Request) -> List<Size?> {
  proved require are_the_unpinned(unpinned, request), are_by_cost(unpinned, request)
  proved require is_the_scratch(scratch, request)
  claim are_fair(result, scratch, request) and are_spills_fair(result, scratch, request)

  var allowed = BitSet.full(request.budget)
  for _at, register in scratch {
    invariant every n in 0..request.budget { allowed.has(n) != scratch[.._at].has(n) }

    allowed.remove(register)
  }

  give_lowest(request.pinned, unpinned, allowed, request.clashes)
}

// Adds to the numbers that variables already have. Each in the order gets the lowest that's
// allowed, and that nothing which clashes with it has, or else is left with none.
fn give_lowest(given: [Size?], order: [Size], allowed: BitSet, clashes: Clashes) -> List<Size?> {
  proved require given.size == clashes.variable_count(), are_apart(given, clashes)
  proved require every v in order { v < given.size and given[v] is none }
  claim are_given(result, given, order, order.size, allowed, clashes)

  var numbers = copy given
  for _turn, v in order {
    // Each number that a variable passed over had gone to a clashing one before its turn.
    invariant are_given(numbers, given, order, _turn, allowed, clashes)

    spec before = numbers
    numbers[v] = lowest_free(v, numbers, allowed, clashes)
    proof turn_is_taken(numbers, before, given, order, _turn, allowed, clashes)
  }

  numbers
}

fn lowest_free(v: Size, numbers: [Size?], allowed: BitSet, clashes: Clashes) -> Size? {
  proved require numbers.size == clashes.variable_count()
  claim is_lowest_free(result, v, numbers, allowed, clashes)

  var free = copy allowed
  for other in clashes.of(Variable(v)).members() {
    invariant every w: Int {
      if _rest.has_left(w) { clashes.holds(v, w) }
    }

    invariant every n: Int {
      free.has(n)
        == (allowed.has(n) and not any w in 0..numbers.size {
          clashes.holds(v, w) and not _rest.has_left(w) and is_number(numbers[w], n)
        })
    }

    if numbers[other] is some(number) { free.remove(number) }
  }

  var left = free.members()
  Size(try left.next())
}

fn scratch_for(request: Request) -> List<Size> fails FitError {
  claim if succeeds { is_the_scratch(result, request) } else { lacks_scratch(request) }

  var without_pin = BitSet.full(request.budget)
  for _at, pin in request.pinned {
    invariant every n in 0..request.budget {
      without_pin.has(n) != any v in 0.._at { is_number(request.pinned[v], n) }
    }

    if pin is some(register) { without_pin.remove(register) }
  }

  var scratch = List<Size>()
  for register in reverse 0..request.budget {
    invariant scratch.size < scratch_count and are_unpinned_from(scratch, register, request)

    if without_pin.has(register) { scratch.insert(0, register) }
    if scratch.size == scratch_count { return scratch }
  }

  fail :budget_too_small(request.budget)
}

fn without_spills(registers: [Size?], request: ProofOnly<Request>) -> Assignment {
  proved require are_fair(registers, [], request)
  proved require every v, cost in request.costs { cost <= 0 or registers[v] is not none }
  claim result.meets(request) and result.scratch.size == 0

  Assignment { homes: as_homes(registers), scratch: [] }
}

fn with_slots(registers: [Size?], spilled: [Size], clashes: Clashes) -> List<Home?> {
  proved require registers.size == clashes.variable_count()
  proved require every v in spilled { v < registers.size and registers[v] is none }
  claim are_with_slots(result, registers, spilled, clashes)

  no_slots = List<Size?>.filled(registers.size, none)
  slots = give_lowest(no_slots, spilled, BitSet.full(spilled.size), clashes)
  var homes = as_homes(registers)
  for _at, v in spilled {
    invariant every w, home in homes {
      if spilled[.._at].has(w) {
        home is some(:slot(n)) and slots[w] == n
      } else {
        is_register(home, registers[w])
      }
    }

    homes[v] = :slot(slots[v] else panic("there's a slot for each variable"))
  }

  homes
}

fn as_homes(registers: [Size?]) -> List<Home?> {
  claim result.size == registers.size
    and every v, home in result { is_register(home, registers[v]) }

  registers.map(register => register.map(number => Home.register(number)))
}
