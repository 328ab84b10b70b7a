// The rules for homes in a Request's terms, and why taking the lowest free number keeps them.

part of homes

spec fn is_number(number: Size?, n: Int) -> Bool { number is some(own) and own == n }

spec fn is_unpinned(v: Int, request: Request) -> Bool {
  0 <= v < request.costs.size and request.costs[v] > 0 and request.pinned[v] is none
}

spec fn are_the_unpinned(variables: [Size], request: Request) -> Bool {
  (every v in variables { is_unpinned(v, request) }) and every v in 0..request.costs.size {
    if is_unpinned(v, request) { variables.has(v) }
  }
}

spec fn are_by_cost(variables: [Size], request: Request) -> Bool {
  (every v in variables { v < request.costs.size }) and every j in 0..variables.size {
    every i in 0..j { request.costs[variables[i]] >= request.costs[variables[j]] }
  }
}

spec fn are_the_easy(easy: [Size], clashes_left: [Int], request: Request) -> Bool {
  clashes_left.size == request.costs.size
    and (every v in easy { is_unpinned(v, request) and clashes_left[v] < request.budget })
    and every v, count in clashes_left {
      if is_unpinned(v, request) and count < request.budget { easy.has(v) }
    }
}

internal spec fn is_pinned_register(register: Int, request: Request) -> Bool {
  any v in 0..request.pinned.size { is_number(request.pinned[v], register) }
}

// Whether these are the registers from start up that have no pin, in ascending order.
spec fn are_unpinned_from(registers: [Size], start: Int, request: Request) -> Bool {
  (every j in 1..registers.size { registers[j - 1] < registers[j] })
    and (every r in registers {
      start <= r < request.budget and not is_pinned_register(r, request)
    })
    and every r in max(start, 0)..request.budget {
      is_pinned_register(r, request) or registers.has(r)
    }
}

spec fn is_the_scratch(scratch: [Size], request: Request) -> Bool {
  scratch.size == 3 and are_unpinned_from(scratch, scratch[0], request)
}

internal spec fn lacks_scratch(request: Request) -> Bool {
  every a in 0..request.budget {
    every b in 0..a {
      every c in 0..b {
        is_pinned_register(a, request)
          or is_pinned_register(b, request)
          or is_pinned_register(c, request)
      }
    }
  }
}

spec fn is_taken(n: Int, v: Int, numbers: [Size?], clashes: Clashes) -> Bool {
  any w in 0..numbers.size { clashes.holds(v, w) and is_number(numbers[w], n) }
}

spec fn is_lowest_free(
  number: Size?,
  v: Int,
  numbers: [Size?],
  allowed: BitSet,
  clashes: Clashes,
) -> Bool {
  (if number is some(own) { allowed.has(own) and not is_taken(own, v, numbers, clashes) })
    and every n in 0..(number else allowed.limit) {
      if allowed.has(n) { is_taken(n, v, numbers, clashes) }
    }
}

// Whether the number went to something that clashes with order[turn], before that turn came.
spec fn was_taken(
  n: Int,
  turn: Int,
  numbers: [Size?],
  given: [Size?],
  order: [Size],
  clashes: Clashes,
) -> Bool {
  0 <= turn < order.size and any w in 0..min(numbers.size, given.size) {
    clashes.holds(order[turn], w)
      and is_number(numbers[w], n)
      and (given[w] is not none or any i in 0..turn { order[i] == w })
  }
}

// What give_lowest has done, once this many have had their turns.
spec fn are_given(
  numbers: [Size?],
  given: [Size?],
  order: [Size],
  turns: Int,
  allowed: BitSet,
  clashes: Clashes,
) -> Bool {
  numbers.size == given.size
    and 0 <= turns <= order.size
    and (every v in order { v < given.size and given[v] is none })
    and are_apart(numbers, clashes)
    and (every v, number in numbers {
      number == given[v]
        or (number is some(own) and allowed.has(own) and any i in 0..turns { order[i] == v })
    })
    and every turn in 0..turns {
      every n in 0..(numbers[order[turn]] else allowed.limit) {
        if allowed.has(n) { was_taken(n, turn, numbers, given, order, clashes) }
      }
    }
}

proof fn turn_is_taken(
  numbers: [Size?],
  before: [Size?],
  given: [Size?],
  order: [Size],
  turn: Int,
  allowed: BitSet,
  clashes: Clashes,
) {
  require turn < order.size, are_given(before, given, order, turn, allowed, clashes)
  require numbers.size == before.size
  require every w in 0..before.size { w == order[turn] or numbers[w] == before[w] }
  require is_lowest_free(numbers[order[turn]], order[turn], before, allowed, clashes)
  claim are_given(numbers, given, order, turn + 1, allowed, clashes)

  // A variable that's listed twice gets the same number again.
  spec v = order[turn]

  prove before[v] is none or numbers[v] == before[v]
}

// Whether the pins are kept, and each other register is the lowest free one that isn't scratch.
spec fn are_fair(registers: [Size?], scratch: [Size], request: Request) -> Bool {
  registers.size == request.costs.size
    and are_apart(registers, request.clashes)
    and (every v, register in registers {
      is_unpinned(v, request) or register == request.pinned[v]
    })
    and every v, register in registers {
      if register is some(own) {
        own < request.budget and not scratch.has(own) and every n in 0..own {
          not is_unpinned(v, request)
            or scratch.has(n)
            or is_taken(n, v, registers, request.clashes)
        }
      }
    }
}

spec fn outranks(w: Int, v: Int, request: Request) -> Bool {
  0 <= w < request.costs.size
    and 0 <= v < request.costs.size
    and request.clashes.holds(v, w)
    and (request.pinned[w] is not none or request.costs[w] >= request.costs[v])
}

spec fn are_spills_fair(registers: [Size?], scratch: [Size], request: Request) -> Bool {
  every v, register in registers {
    if is_unpinned(v, request) and register is none {
      every n in 0..request.budget {
        scratch.has(n)
          or any w in 0..registers.size { is_number(registers[w], n) and outranks(w, v, request) }
      }
    }
  }
}

spec fn is_register(home: Home?, register: Size?) -> Bool {
  if register is some(own) { home is some(:register(n)) and n == own } else { home is none }
}

spec fn are_with_slots(
  homes: [Home?],
  registers: [Size?],
  spilled: [Size],
  clashes: Clashes,
) -> Bool {
  homes.size == registers.size
    and (every v, home in homes {
      if spilled.has(v) { is_spilled(home) } else { is_register(home, registers[v]) }
    })
    and every v, home in homes {
      if home is some(:slot(own)) {
        every n in 0..=own {
          (n < own) == any w in 0..homes.size { clashes.holds(v, w) and is_in_slot(homes[w], n) }
        }
      }
    }
}

proof fn slots_complete_the_homes(
  assignment: Assignment,
  registers: [Size?],
  spilled: [Size],
  request: Request,
) {
  spec homes = assignment.homes
  spec scratch = assignment.scratch

  require is_the_scratch(scratch, request)
  require are_fair(registers, scratch, request), are_spills_fair(registers, scratch, request)
  require spilled.size > 0, are_with_slots(homes, registers, spilled, request.clashes)
  require every v, register in registers {
    spilled.has(v) == (is_unpinned(v, request) and register is none)
  }

  require every v in spilled { v < registers.size }

  claim assignment.meets(request)

  prove every w, home in homes {
    every n in 0..request.budget { is_in_register(home, n) == is_number(registers[w], n) }
  }

  prove every v, home in homes { is_spilled(home) == spilled.has(v) }
  prove is_spilled(homes[spilled[0]])
}

internal spec fn Assignment.meets(self, request: Request) -> Bool {
  opaque
  homes = @homes
  homes.size == request.costs.size
    and (every v, home in homes { (home is not none) == (request.costs[v] > 0) })
    and (every v, pin in request.pinned {
      if pin is some(register) { is_in_register(homes[v], register) }
    })
    and (every a in 0..homes.size {
      every b in 0..homes.size { homes[a] != homes[b] or not request.clashes.holds(a, b) }
    })
    and (if any home in homes { is_spilled(home) } {
      is_the_scratch(@scratch, request)
    } else {
      @scratch.size == 0
    })
    and (every v, home in homes {
      if home is some(:register(own)) {
        own < request.budget and not @scratch.has(own) and every n in 0..own {
          request.pinned[v] is not none or @scratch.has(n) or any w in 0..homes.size {
            request.clashes.holds(v, w) and is_in_register(homes[w], n)
          }
        }
      }
    })
    and (every v, home in homes {
      if home is some(:slot(own)) {
        every n in 0..own {
          any w in 0..homes.size { request.clashes.holds(v, w) and is_in_slot(homes[w], n) }
        }
      }
    })
    and every v, home in homes {
      if is_spilled(home) {
        every n in 0..request.budget {
          @scratch.has(n)
            or any w in 0..homes.size { is_in_register(homes[w], n) and outranks(w, v, request) }
        }
      }
    }
}
