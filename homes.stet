// Gives each named variable a register, or else a slot. Each variable takes the lowest that's free
// when its turn comes, so all that's chosen here is the order of the turns.

pub module

import ./bit_set { BitSet }
import ./clashes { Clashes }
import ./request { FitError, Request }
import ./shader { Variable }

// A variable that's been spilled has a slot. Both are numbered from 0.
pub type Home = register(Size) | slot(Size)

Home is Shown {
  fn text(self) -> Text {
    match self {
      :register(number) => "r{number}"
      :slot(number) => "s{number}"
    }
  }
}

// Returns the home as a variable of a fitted shader that has this many registers.
internal fn Home.variable(self, register_count: Size) -> Variable {
  match self {
    :register(number) => Variable(number)
    :slot(number) => Variable(register_count + number)
  }
}

// No instruction has more operands than this.
const scratch_count = 3

// The scratch registers are in ascending order, and there are none unless something is spilled.
internal data Assignment { homes: List<Home?>, scratch: List<Size> }

internal fn assign(request: Request) -> Assignment fails FitError {
  var unpinned = List<Size>.filled_by(request.costs.size, v => v)
  unpinned.retain(v => request.costs[v] > 0 and request.pinned[v] is none)
  unpinned.sort_by(v => -request.costs[v])

  var allowed = BitSet.full(request.budget)
  hoped = give_lowest(request.pinned, hardest_first(unpinned, request), allowed, request.clashes)
  if unpinned.all(v => hoped[v] is not none) { return without_spills(hoped) }

  // The costliest go first, so a variable only loses a register to one that costs as much.
  scratch = scratch_for(request)
  for register in scratch { allowed.remove(register) }
  registers = give_lowest(request.pinned, unpinned, allowed, request.clashes)
  spilled = unpinned.filter(v => registers[v] is none)
  if not spilled.is_empty() {
    return Assignment { homes: with_slots(registers, spilled, request.clashes), scratch }
  }

  // That order was luckier, so there's no scratch to pass over after all. Taken from the lowest
  // register up, each variable finds its own still free, or else a lower one.
  unpinned.sort_by(v => registers[v] else never)
  lowered = give_lowest(request.pinned, unpinned, BitSet.full(request.budget), request.clashes)
  if unpinned.any(v => lowered[v] is none) { panic("a variable lost its register") }
  without_spills(lowered)
}

// Takes away variables that clash with fewer of those that are left than the budget has registers.
// Each of them is sure of a register if it goes after all that were left, so they're put back in
// reverse, after any that couldn't be taken away.
fn hardest_first(unpinned: [Size], request: Request) -> List<Size> {
  var clashes_left =
    List.filled_by(request.costs.size, v => request.clashes.of(Variable(v)).count())
  var easy = unpinned.filter(v => clashes_left[v] < request.budget), taken = 0
  while taken < easy.size {
    for other in request.clashes.of(Variable(easy[taken])).members() {
      clashes_left[other] -= 1
      is_now_easy = clashes_left[other] == request.budget - 1
      if is_now_easy and request.pinned[other] is none { easy.push(other) }
    }

    taken += 1
  }

  unpinned.filter(v => clashes_left[v] >= request.budget) + easy.reversed()
}

// Adds to the numbers that variables already have. Each in the order gets the lowest that's
// allowed, and that nothing which clashes with it has, or else is left with none.
fn give_lowest(given: [Size?], order: [Size], allowed: BitSet, clashes: Clashes) -> List<Size?> {
  var numbers = copy given, free = BitSet(allowed.limit)
  for v in order {
    free.copy_from(allowed)
    for other in clashes.of(Variable(v)).members() {
      if numbers[other] is some(number) { free.remove(number) }
    }

    if free.members().first() is some(lowest) { numbers[v] = lowest }
  }

  numbers
}

fn scratch_for(request: Request) -> List<Size> fails FitError {
  var without_pin = BitSet.full(request.budget)
  for pin in request.pinned {
    if pin is some(register) { without_pin.remove(register) }
  }

  var scratch = List<Size>()
  for register in reverse 0..request.budget {
    if without_pin.has(register) { scratch.insert(0, register) }
    if scratch.size == scratch_count { return scratch }
  }

  fail :budget_too_small(request.budget)
}

fn without_spills(registers: [Size?]) -> Assignment {
  Assignment { homes: as_homes(registers), scratch: [] }
}

fn with_slots(registers: [Size?], spilled: [Size], clashes: Clashes) -> List<Home?> {
  no_slots = List<Size?>.filled(registers.size, none)
  slots = give_lowest(no_slots, spilled, BitSet.full(spilled.size), clashes)
  var homes = as_homes(registers)
  for v in spilled {
    homes[v] = :slot(slots[v] else panic("there's a slot for each variable"))
  }

  homes
}

fn as_homes(registers: [Size?]) -> List<Home?> {
  registers.map(register => register.map(number => Home.register(number)))
}
