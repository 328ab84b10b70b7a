// The ranks that a backward search has reached, and which of them it has yet to visit. Ranks join a
// set at a time, with no test for each, so a search of a graph that's thick with switch cases stays
// quick. Its caller names the stops, which are ranks that it reaches and doesn't go past.

part proofs/frontier

import ./graph { Graph }
import ./predecessors { Group, Predecessors, RankSet, is_far_predecessor, is_in_lanes, run_size }
import ./word_sets { is_in }

pub type Frontier { reached: List<u64>, taken: List<u64>, lanes: u64 = 0, lane: Lane = 0 }
  // A rank that's waiting to be taken is always in one of the lanes that will be looked at.
  claim every n: Int {
    is_in_lanes(n, @lanes) or @has_taken(n) or not @has_reached(n)
  }

type Lane = Int where 0 <= it < 64

pub spec fn Frontier.has_reached(self, n: Int) -> Bool { is_in(n, @reached) }

pub spec fn Frontier.has_taken(self, n: Int) -> Bool { is_in(n, @taken) }

// Whether it has reached every rank that leads to this one.
pub spec fn Frontier.has_passed(self, to: Int, graph: Graph) -> Bool {
  every from: Int { @has_reached(from) or not graph.leads(from, to) }
}

pub fn Frontier.new(rank_count: Size) -> Frontier {
  claim every n: Int { not result.has_reached(n) and not result.has_taken(n) }

  Frontier { reached: word_sets.empty(rank_count), taken: word_sets.empty(rank_count) }
}

pub inline fn Frontier.has(self, rank: Size) -> Bool {
  claim result == @has_reached(rank)

  word_sets.has(@reached, rank)
}

pub inline fn Frontier.clear(edit self) {
  claim every n: Int { not @has_reached(n) and not @has_taken(n) }

  @reached.fill(0)
  @taken.fill(0)
}

pub inline fn Frontier.add_rank(edit self, rank: Size) {
  claim every n: Int { @has_reached(n) == ((old self).has_reached(n) or n == rank) }
  claim every n: Int { @has_taken(n) == (old self).has_taken(n) }

  @add_group(Group { word: rank / 64, ranks: u64(1) << (rank % 64) })
}

inline fn Frontier.add_group(edit self, group: Group) {
  claim every n: Int {
    @has_reached(n) == ((old self).has_reached(n) or group.has(n))
  }

  claim @taken == old @taken

  @reached[group.word] |= group.ranks
  @lanes |= u64(1) << (group.word % 64)
}

inline fn Frontier.add(edit self, set: RankSet) {
  claim every n: Int { @has_reached(n) == ((old self).has_reached(n) or set.has(n)) }
  claim @taken == old @taken

  set.add_to(edit @reached)
  @lanes |= set.lanes
}

internal inline fn Frontier.add_predecessors(
  edit self,
  rank: Size,
  graph: Graph,
  predecessors: Predecessors,
) {
  proved require predecessors.suit(graph)
  claim every n: Int {
    @has_reached(n) == ((old self).has_reached(n) or graph.leads(n, rank))
  }

  claim every n: Int { @has_taken(n) == (old self).has_taken(n) }

  @add_group(Group { word: rank / 64, ranks: graph.nodes[rank].near_predecessors })
  @add(predecessors.of_ranks[rank])
}

// Takes some ranks of one word, and reaches the predecessors of each that isn't a stop. Returns
// the stops that it took, or none if there was nothing left to take.
internal inline fn Frontier.advance(
  edit self,
  stops: [u64],
  graph: Graph,
  predecessors: Predecessors,
) -> Group? {
  proved require predecessors.suit(graph), every n: Int { @has_reached(n) or not @has_taken(n) }
  claim @stays_within(old self, stops, graph)
  claim every n: Int {
    @has_reached(n) or not ((old self).has_reached(n) or @has_taken(n))
  }

  claim if result is some(stopped) {
    @untaken() < (old self).untaken()
      and (every n: Int { (@has_reached(n) and is_in(n, stops)) or not stopped.has(n) })
      and every n: Int {
        if @has_taken(n) and not (old self).has_taken(n) {
          if is_in(n, stops) { stopped.has(n) } else { @has_passed(n, graph) }
        }
      }
  } else {
    every n: Int {
      @has_taken(n) == @has_reached(n) and @has_taken(n) == (old self).has_taken(n)
    }
  }

  group = try @take_group()
  word = group.word
  was_taken = @taken[word]
  found = spread_in_word(group, was_taken, stops, graph)
  @take_all(Group { word, ranks: found })
  spec spread = self
  @add_far(Group { word, ranks: found & ~stops[word] }, predecessors, proof_only(graph))
  proof open_are_passed(self, spread, Group { word, ranks: found }, was_taken, stops, graph)
  Group { word, ranks: found & stops[word] }
}

// Reaches these ranks, and takes them at once.
inline fn Frontier.take_all(edit self, group: Group) {
  claim every n: Int {
    @has_reached(n) == ((old self).has_reached(n) or group.has(n))
  }

  claim every n: Int { @has_taken(n) == ((old self).has_taken(n) or group.has(n)) }
  claim @untaken() <= (old self).untaken()

  @taken[group.word] |= group.ranks
  @reached[group.word] |= group.ranks
}

// Returns the group's ranks, and those that lead to them within their word, without passing a stop
// or a rank that's been taken. Finding them all first lets whole runs of them be crossed at once.
inline fn spread_in_word(group: Group, taken: u64, stops: [u64], graph: Graph) -> u64 {
  claim group.ranks & ~result == 0 and is_bounded_by(result, group, stops, graph)
  claim group.word < stops.size
    and are_near_in(result | taken, group.word, result & ~stops[group.word], graph)

  open = ~stops[group.word]
  var found = group.ranks, left = found & open
  while left != 0 {
    invariant is_spreading(found, left, group, taken, stops, graph)
    decreases ~found | left

    spec (first, undone) = (left.trailing_zeros(), ~found | left)

    // A path mostly climbs a rank at a time. Trying the next one is quicker than looking for the
    // lowest that's left, since its node can be read before this one's answer is known.
    for bit in left.trailing_zeros()..64 {
      invariant if bit == first {
        has_bit(left, bit) and ~found | left == undone
      } else {
        ~found | left < undone
      }

      if (left >> bit) & 1 == 0 { break }
      fresh = graph.nodes[64 * group.word + bit].near_predecessors & ~(taken | found)
      proof near_are_found(found, left, bit, group, taken, stops, graph)
      found |= fresh
      left = (left & ~(u64(1) << bit)) | (fresh & open)
    }
  }

  found
}

// Reaches the ranks of other words that lead to the group.
inline fn Frontier.add_far(
  edit self,
  group: Group,
  predecessors: Predecessors,
  graph: ProofOnly<Graph>,
) {
  proved require predecessors.suit(graph)
  claim @has_added_far(old self, group.word, group.ranks, graph)

  var left = group.ranks
  while left != 0 {
    invariant left & ~group.ranks == 0
      and @has_added_far(old self, group.word, group.ranks & ~left, graph)
    decreases left

    bit = left.trailing_zeros()
    run = u64((1 << run_size) - 1) << (bit - bit % run_size)
    if left & run == run {
      @add(predecessors.of_runs[(64 * group.word + bit) / run_size])
      proof run_is_added(group, left, bit, graph)
      left &= ~run
    } else {
      @add(predecessors.of_ranks[64 * group.word + bit])
      proof rank_is_added(group, left, bit, graph)
      left &= left - 1
    }
  }
}

// Takes some ranks that have been reached, and were never taken before. The lanes take turns,
// which lets a word fill up before it's taken.
inline fn Frontier.take_group(edit self) -> Group? {
  claim every n: Int { @has_reached(n) == (old self).has_reached(n) }
  claim every n: Int {
    @has_taken(n) == ((old self).has_taken(n) or (result is some(group) and group.has(n)))
  }

  claim if result is some(group) {
    @untaken() < (old self).untaken() and every n: Int { @has_reached(n) or not group.has(n) }
  } else {
    every n: Int { @has_taken(n) or not @has_reached(n) }
  }

  while @lanes != 0 {
    invariant every n: Int {
      is_in_lanes(n, @lanes) or is_in(n, @taken) or not is_in(n, @reached)
    }

    decreases (@lanes, Int(not has_bit(@lanes, @lane)))

    var word: Size = @lane
    while word < @reached.size {
      invariant @taken == old @taken and word % 64 == @lane
      invariant every n in 0..64 * word {
        n / 64 % 64 != @lane or is_in(n, @taken) or not is_in(n, @reached)
      }

      ranks = @reached[word] & ~@taken[word]
      if ranks != 0 {
        @taken[word] |= ranks
        return Group { word, ranks }
      }

      word += 64
    }

    @lanes &= ~(u64(1) << @lane)
    @lane = next_lane(@lanes, @lane)
  }

  none
}

// Returns the first of the lanes from this one on, going round.
inline fn next_lane(lanes: u64, lane: Lane) -> Lane {
  claim lanes == 0 or has_bit(lanes, result)

  ahead = lanes >> lane << lane
  (if ahead != 0 { ahead } else { lanes }).trailing_zeros() % 64
}
