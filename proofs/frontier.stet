// Why a frontier reaches just the ranks that lead to where it started, and why it comes to an end.

part of frontier

// A bound says which ranks a search may reach. It's closed if only a stop has a way out of it.
pub spec fn is_closed(bound: [Bool], stops: [u64], graph: Graph) -> Bool {
  opaque
  every to: Int {
    every from: Int {
      if graph.leads(from, to) and allows(bound, to) and not is_in(to, stops) {
        allows(bound, from)
      }
    }
  }
}

pub spec fn allows(bound: [Bool], n: Int) -> Bool {
  opaque
  0 <= n < bound.size and bound[n]
}

pub spec fn Frontier.is_within(self, bound: [Bool]) -> Bool {
  every n: Int { allows(bound, n) or not @has_reached(n) }
}

// Whether it's within each closed bound that the earlier one was.
pub spec fn Frontier.stays_within(self, earlier: Frontier, stops: [u64], graph: Graph) -> Bool {
  every bound: List<Bool> {
    if is_closed(bound, stops, graph) and earlier.is_within(bound) { @is_within(bound) }
  }
}

// The bits that aren't taken yet, read as numbers and added up. Taking any makes it smaller.
pub spec fn Frontier.untaken(self) -> Int {
  claim result >= 0

  @taken.sum(word => Int(~word))
}

spec fn is_allowed(word: Int, ranks: u64, bound: [Bool]) -> Bool {
  every n: Int {
    if n >= 0 and n / 64 == word and has_bit(ranks, n % 64) { allows(bound, n) }
  }
}

// Whether these ranks of the group's word are within each closed bound that the group is.
spec fn is_bounded_by(ranks: u64, group: Group, stops: [u64], graph: Graph) -> Bool {
  opaque
  every bound: List<Bool> {
    if is_closed(bound, stops, graph) and is_allowed(group.word, group.ranks, bound) {
      is_allowed(group.word, ranks, bound)
    }
  }
}

// Whether the set has the near predecessors of each of these ranks of one word.
spec fn are_near_in(set: u64, word: Int, ranks: u64, graph: Graph) -> Bool {
  opaque
  every to: Int {
    every from: Int {
      if graph.leads(from, to)
          and to / 64 == word
          and from / 64 == word
          and has_bit(ranks, to % 64) {
        has_bit(set, from % 64)
      }
    }
  }
}

// Each rank that's been found is a stop, or is left to visit, or has had its near ones found.
spec fn is_spreading(
  found: u64,
  left: u64,
  group: Group,
  taken: u64,
  stops: [u64],
  graph: Graph,
) -> Bool {
  group.word < stops.size
    and group.ranks & ~found == 0
    and left & ~(found & ~stops[group.word]) == 0
    and is_bounded_by(found, group, stops, graph)
    and are_near_in(found | taken, group.word, found & ~stops[group.word] & ~left, graph)
}

proof fn near_are_found(
  found: u64,
  left: u64,
  bit: Int,
  group: Group,
  taken: u64,
  stops: [u64],
  graph: Graph,
) {
  spec rank = 64 * group.word + bit

  require is_spreading(found, left, group, taken, stops, graph)
  require 0 <= bit < 64, has_bit(left, bit), rank < graph.nodes.size

  spec fresh = graph.nodes[rank].near_predecessors & ~(taken | found)
  spec now_left = (left & ~(u64(1) << bit)) | (fresh & ~stops[group.word])
  claim is_spreading(found | fresh, now_left, group, taken, stops, graph)
  claim ~(found | fresh) | now_left < ~found | left

  graph.near_are_exact(rank)
  prove has_bit(found, bit) and not is_in(rank, stops)
}

spec fn Frontier.has_added_far(
  self,
  earlier: Frontier,
  word: Int,
  ranks: u64,
  graph: Graph,
) -> Bool {
  @taken == earlier.taken and every n: Int {
    @has_reached(n) == (earlier.has_reached(n) or is_far_from(n, word, ranks, graph))
  }
}

// Whether the rank leads to one of these, from another word.
spec fn is_far_from(from: Int, word: Int, ranks: u64, graph: Graph) -> Bool {
  opaque
  from / 64 != word and any to in 0..graph.nodes.size {
    to / 64 == word and has_bit(ranks, to % 64) and graph.leads(from, to)
  }
}

proof fn run_is_added(group: Group, left: u64, bit: Int, graph: Graph) {
  require 0 <= bit < 64, left & ~group.ranks == 0

  spec run = u64((1 << run_size) - 1) << (bit - bit % run_size)

  require left & run == run

  claim every n: Int {
    is_far_from(n, group.word, group.ranks & ~(left & ~run), graph)
      == (is_far_from(n, group.word, group.ranks & ~left, graph)
        or is_far_predecessor(n, (64 * group.word + bit) / run_size, run_size, graph))
  }
}

proof fn rank_is_added(group: Group, left: u64, bit: Int, graph: Graph) {
  require left != 0, bit == left.trailing_zeros(), left & ~group.ranks == 0
  claim every n: Int {
    is_far_from(n, group.word, group.ranks & ~(left & (left - 1)), graph)
      == (is_far_from(n, group.word, group.ranks & ~left, graph)
        or is_far_predecessor(n, 64 * group.word + bit, 1, graph))
  }
}

proof fn open_are_passed(
  after: Frontier,
  before: Frontier,
  found: Group,
  taken: u64,
  stops: [u64],
  graph: Graph,
) {
  require found.word < stops.size

  spec open = found.ranks & ~stops[found.word]

  require after.has_added_far(before, found.word, open, graph)
  require are_near_in(found.ranks | taken, found.word, open, graph)
  require every n: Int {
    if n >= 0 and n / 64 == found.word and has_bit(found.ranks | taken, n % 64) {
      before.has_reached(n)
    }
  }

  claim every n: Int {
    if found.has(n) {
      if is_in(n, stops) {
        has_bit(found.ranks & stops[found.word], n % 64)
      } else {
        after.has_passed(n, graph)
      }
    }
  }
}
