// Why nothing is spilled if the unpinned variables can all be taken away. Taking one away never
// makes another harder, so any order will do, and each is put back among too few to fill the
// budget.

part of homes

// How many of the variables below end clash with v, and aren't among the first few of the order.
internal spec fn count_left(v: Int, order: [Size], gone: Int, end: Int, clashes: Clashes) -> Int {
  decreases max(end, 0)

  if end <= 0 { return 0 }
  count_left(v, order, gone, end - 1, clashes)
    + Int(clashes.holds(v, end - 1) and not is_among(end - 1, order, gone))
}

internal spec fn is_among(v: Int, order: [Size], count: Int) -> Bool {
  any i in 0..min(count, order.size) { order[i] == v }
}

spec fn can_take_away(order: [Size], count: Int, request: Request) -> Bool {
  count <= order.size and every i in 0..count {
    count_left(order[i], order, i, request.costs.size, request.clashes) < request.budget
  }
}

internal spec fn takes_all_away(order: [Size], request: Request) -> Bool {
  opaque
  are_the_unpinned(order, request) and can_take_away(order, order.size, request)
}

spec fn has_no_repeats(order: [Size]) -> Bool {
  every j in 0..order.size {
    every i in 0..j { order[i] != order[j] }
  }
}

// What hardest_first knows, once this many have been taken away.
spec fn have_been_taken(easy: [Size], taken: Int, clashes_left: [Int], request: Request) -> Bool {
  are_the_easy(easy, clashes_left, request)
    and has_no_repeats(easy)
    and 0 <= taken
    and can_take_away(easy, taken, request)
    and every v, count in clashes_left {
      count == count_left(v, easy, taken, request.costs.size, request.clashes)
    }
}

proof fn none_gone_leaves_all(v: Int, order: [Size], set: BitSet, end: Int, clashes: Clashes) {
  require end >= 0, every w: Int { set.has(w) == clashes.holds(v, w) }, end <= set.limit
  decreases end
  claim count_left(v, order, 0, end, clashes) == range_list(0, end).count(w => set.has(w))

  if end > 0 { none_gone_leaves_all(v, order, set, end - 1, clashes) }
}

proof fn more_gone_leaves_fewer(
  v: Int,
  few: [Size],
  few_gone: Int,
  more: [Size],
  more_gone: Int,
  end: Int,
  clashes: Clashes,
) {
  require every i in 0..min(few_gone, few.size) { is_among(few[i], more, more_gone) }
  decreases max(end, 0)
  claim count_left(v, more, more_gone, end, clashes) <= count_left(v, few, few_gone, end, clashes)

  if end > 0 {
    more_gone_leaves_fewer(v, few, few_gone, more, more_gone, end - 1, clashes)
  }
}

proof fn later_ones_dont_count(
  v: Int,
  order: [Size],
  longer: [Size],
  gone: Int,
  end: Int,
  clashes: Clashes,
) {
  require gone <= order.size <= longer.size, every i, w in order { longer[i] == w }
  decreases max(end, 0)
  claim count_left(v, longer, gone, end, clashes) == count_left(v, order, gone, end, clashes)

  if end > 0 {
    later_ones_dont_count(v, order, longer, gone, end - 1, clashes)
  }
}

proof fn one_more_is_gone(v: Int, order: [Size], gone: Int, end: Int, clashes: Clashes) {
  require 0 <= gone < order.size, has_no_repeats(order)
  decreases max(end, 0)
  claim count_left(v, order, gone + 1, end, clashes)
    == count_left(v, order, gone, end, clashes)
      - Int(order[gone] < end and clashes.holds(v, order[gone]))

  if end > 0 { one_more_is_gone(v, order, gone, end - 1, clashes) }
}

proof fn next_is_taken(
  easy: [Size],
  clashes_left: [Int],
  easy_before: [Size],
  left_before: [Int],
  taken: Int,
  request: Request,
) {
  require taken < easy_before.size, have_been_taken(easy_before, taken, left_before, request)
  require are_the_easy(easy, clashes_left, request), has_no_repeats(easy)
  require easy_before.size <= easy.size, every i, v in easy_before { easy[i] == v }
  require every v, count in clashes_left {
    count == left_before[v] - Int(request.clashes.holds(easy_before[taken], v))
  }

  claim have_been_taken(easy, taken + 1, clashes_left, request)

  spec (size, clashes) = (request.costs.size, request.clashes)
  prove every v, count in clashes_left {
    count == count_left(v, easy, taken + 1, size, clashes)
  } by {
    later_ones_dont_count(v, easy_before, easy, taken, size, clashes)
    one_more_is_gone(v, easy, taken, size, clashes)
  }

  prove every i in 0..=taken { count_left(easy[i], easy, i, size, clashes) < request.budget } by {
    later_ones_dont_count(easy[i], easy_before, easy, i, size, clashes)
  }
}

// The first of any such order that was missed would have become easy.
proof fn none_is_missed(
  order: [Size],
  end: Int,
  easy: [Size],
  clashes_left: [Int],
  request: Request,
) {
  require takes_all_away(order, request), have_been_taken(easy, easy.size, clashes_left, request)
  require end <= order.size
  decreases max(end, 0)
  claim every i in 0..end { is_among(order[i], easy, easy.size) }

  if end > 0 {
    none_is_missed(order, end - 1, easy, clashes_left, request)

    // All that came before it in that order are gone here too, so it has no more clashes left.
    more_gone_leaves_fewer(
      order[end - 1],
      order,
      end - 1,
      easy,
      easy.size,
      request.costs.size,
      request.clashes,
    )
  }
}

// Whether the turns are the reverse of an order in which the variables can be taken away.
spec fn puts_back(turns: [Size], easy: [Size], request: Request) -> Bool {
  turns.size == easy.size
    and (every i, v in turns { v == easy[easy.size - 1 - i] })
    and has_no_repeats(easy)
    and can_take_away(easy, easy.size, request)
}

// How many of those that count_left counts have a number below limit.
spec fn count_below(
  limit: Int,
  numbers: [Size?],
  v: Int,
  order: [Size],
  gone: Int,
  end: Int,
  clashes: Clashes,
) -> Int {
  decreases max(end, 0)
  claim 0 <= result <= count_left(v, order, gone, end, clashes)

  if end <= 0 { return 0 }
  w = end - 1
  is_below = w < numbers.size and numbers[w] is some(own) and own < limit
  count_below(limit, numbers, v, order, gone, w, clashes)
    + Int(is_below and clashes.holds(v, w) and not is_among(w, order, gone))
}

spec fn is_held_by_one_left(
  n: Int,
  numbers: [Size?],
  v: Int,
  order: [Size],
  gone: Int,
  end: Int,
  clashes: Clashes,
) -> Bool {
  any w in 0..min(end, numbers.size) {
    is_number(numbers[w], n) and clashes.holds(v, w) and not is_among(w, order, gone)
  }
}

proof fn each_number_takes_one(
  limit: Int,
  numbers: [Size?],
  v: Int,
  order: [Size],
  gone: Int,
  clashes: Clashes,
) {
  require every n in 0..limit {
    is_held_by_one_left(n, numbers, v, order, gone, numbers.size, clashes)
  }

  decreases max(limit, 0)
  claim count_below(limit, numbers, v, order, gone, numbers.size, clashes) >= limit

  if limit > 0 {
    each_number_takes_one(limit - 1, numbers, v, order, gone, clashes)
  }
}

proof fn turn_finds_a_register(
  turn: Int,
  registers: [Size?],
  turns: [Size],
  all: BitSet,
  request: Request,
) {
  spec easy = turns.reversed()

  require puts_back(turns, easy, request), 0 <= turn < turns.size
  require are_given(registers, request.pinned, turns, turns.size, all, request.clashes)
  require all.limit == request.budget, every n in 0..all.limit { all.has(n) }

  claim registers[turns[turn]] is not none

  spec (v, gone) = (turns[turn], turns.size - 1 - turn)
  if registers[v] is none {
    prove every i in 0..turn { not is_among(turns[i], easy, gone) }
    prove every w, pin in request.pinned { pin is none or not is_among(w, easy, gone) }

    // Each register would be held by a different one of those that were left, which are too few.
    each_number_takes_one(request.budget, registers, v, easy, gone, request.clashes)
  }
}
