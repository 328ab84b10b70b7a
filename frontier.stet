// The blocks that a backward search has reached, by rank, and which of them it has yet to visit.
// Blocks join a set at a time, with no test for each, so a search of a graph that's thick with
// switch cases stays quick.

import ./graph { Graph }
import ./predecessors { BlockSet, Group, Predecessors, is_far_predecessor, is_in_lanes, run_size }
import ./word_sets { is_in }

pub type Frontier { reached: List<u64>, taken: List<u64>, lanes: u64 = 0, lane: Lane = 0 }
  // A block that's waiting to be taken is always in one of the lanes that will be looked at.
  claim every n: Int {
    is_in_lanes(n, @lanes) or @has_taken(n) or not @has_reached(n)
  }

type Lane = Int where 0 <= it < 64

pub spec fn Frontier.has_reached(self, n: Int) -> Bool { is_in(n, @reached) }

pub spec fn Frontier.has_taken(self, n: Int) -> Bool { is_in(n, @taken) }

// Whether it has reached every block that leads to this one.
pub spec fn Frontier.has_passed(self, to: Int, graph: Graph) -> Bool {
  every from: Int { @has_reached(from) or not graph.leads(from, to) }
}

// A bound says which blocks a search may reach. It's closed if only a stop has a way out of it.
pub spec fn is_closed(bound: [Bool], stops: [u64], graph: Graph) -> Bool {
  every to: Int {
    every from: Int {
      if graph.leads(from, to) and allows(bound, to) and not is_in(to, stops) {
        allows(bound, from)
      }
    }
  }
}

pub spec fn allows(bound: [Bool], n: Int) -> Bool {
  opaque
  0 <= n < bound.size and bound[n]
}

pub spec fn Frontier.is_within(self, bound: [Bool]) -> Bool {
  every n: Int { allows(bound, n) or not @has_reached(n) }
}

pub fn Frontier.new(block_count: Size) -> Frontier {
  claim every n: Int { not result.has_reached(n) and not result.has_taken(n) }

  Frontier { reached: word_sets.empty(block_count), taken: word_sets.empty(block_count) }
}

pub inline fn Frontier.has(self, block: Size) -> Bool {
  claim result == @has_reached(block)

  word_sets.has(@reached, block)
}

pub inline fn Frontier.clear(edit self) {
  claim every n: Int { not @has_reached(n) and not @has_taken(n) }

  @reached.fill(0)
  @taken.fill(0)
}

pub inline fn Frontier.add_block(edit self, block: Size) {
  claim every n: Int { @has_reached(n) == ((old self).has_reached(n) or n == block) }
  claim every n: Int { @has_taken(n) == (old self).has_taken(n) }

  @add_group(Group { word: block / 64, blocks: u64(1) << (block % 64) })
}

inline fn Frontier.add_group(edit self, group: Group) {
  claim every n: Int {
    @has_reached(n) == ((old self).has_reached(n) or group.has(n))
  }

  claim @taken == old @taken

  @reached[group.word] |= group.blocks
  @lanes |= u64(1) << (group.word % 64)
}

inline fn Frontier.add(edit self, set: BlockSet) {
  claim every n: Int { @has_reached(n) == ((old self).has_reached(n) or set.has(n)) }
  claim @taken == old @taken

  set.add_to(edit @reached)
  @lanes |= set.lanes
}

internal inline fn Frontier.add_predecessors(
  edit self,
  block: Size,
  graph: Graph,
  predecessors: Predecessors,
) {
  proved require predecessors.suit(graph)
  claim every n: Int {
    @has_reached(n) == ((old self).has_reached(n) or graph.leads(n, block))
  }

  claim every n: Int { @has_taken(n) == (old self).has_taken(n) }

  @add_group(Group { word: block / 64, blocks: graph.nodes[block].near_predecessors })
  @add(predecessors.of_blocks[block])
}

// Takes some blocks of one word, and reaches the predecessors of each that isn't a stop. Returns
// the stops that it took, or none if there was nothing left to take.
internal inline fn Frontier.advance(
  edit self,
  stops: [u64],
  graph: Graph,
  predecessors: Predecessors,
  bound: ProofOnly<List<Bool>>,
) -> Group? {
  proved require predecessors.suit(graph), is_closed(bound, stops, graph), @is_within(bound)
  proved require every n: Int { @has_reached(n) or not @has_taken(n) }
  claim @is_within(bound)
  claim every n: Int {
    @has_reached(n) or not ((old self).has_reached(n) or @has_taken(n))
  }

  claim if result is some(stopped) {
    (every n: Int { (@has_reached(n) and is_in(n, stops)) or not stopped.has(n) })
      and every n: Int {
        if @has_taken(n) and not (old self).has_taken(n) {
          if is_in(n, stops) { stopped.has(n) } else { @has_passed(n, graph) }
        }
      }
  } else {
    every n: Int {
      @has_taken(n) == @has_reached(n) and @has_taken(n) == (old self).has_taken(n)
    }
  }

  group = try @take_group()
  word = group.word
  found = spread_in_word(group, @taken[word], stops, graph, bound)
  @taken[word] |= found.blocks
  @reached[word] |= found.blocks
  @add_far(Group { word, blocks: found.blocks & ~stops[word] }, predecessors, proof_only(graph))
  Group { word, blocks: found.blocks & stops[word] }
}

// Returns the group, and the blocks that lead to it within its word, without passing a stop or a
// block that's been taken. Finding them all first lets whole runs of them be crossed at once.
inline fn spread_in_word(
  group: Group,
  taken: u64,
  stops: [u64],
  graph: Graph,
  bound: ProofOnly<List<Bool>>,
) -> Group {
  proved require is_closed(bound, stops, graph), is_allowed(group.word, group.blocks, bound)
  claim result.word == group.word and group.blocks & ~result.blocks == 0
  claim is_allowed(group.word, result.blocks, bound) and group.word < stops.size
  claim are_near_in(result.blocks | taken, group.word, result.blocks & ~stops[group.word], graph)

  open = ~stops[group.word]
  var found = group.blocks, left = found & open
  while left != 0 {
    invariant is_allowed(group.word, found, bound)
    invariant group.blocks & ~found == 0 and left & ~(found & open) == 0
    invariant are_near_in(found | taken, group.word, found & open & ~left, graph)

    // A path mostly climbs a rank at a time, and this loop needn't wait to find out where it went.
    for bit in left.trailing_zeros()..64 {
      if (left >> bit) & 1 == 0 { break }
      fresh = graph.nodes[64 * group.word + bit].near_predecessors & ~(taken | found)
      found |= fresh
      left = (left & ~(u64(1) << bit)) | (fresh & open)
    }
  }

  Group { word: group.word, blocks: found }
}

spec fn is_allowed(word: Int, blocks: u64, bound: [Bool]) -> Bool {
  every bit in 0..64 { allows(bound, 64 * word + bit) or not has_bit(blocks, bit) }
}

// Whether the set has the near predecessors of each of these blocks of one word.
spec fn are_near_in(set: u64, word: Int, blocks: u64, graph: Graph) -> Bool {
  every to in 0..64 {
    every from in 0..64 {
      if has_bit(blocks, to) and graph.leads(64 * word + from, 64 * word + to) {
        has_bit(set, from)
      }
    }
  }
}

// Reaches the blocks of other words that lead to the group.
inline fn Frontier.add_far(
  edit self,
  group: Group,
  predecessors: Predecessors,
  graph: ProofOnly<Graph>,
) {
  proved require predecessors.suit(graph)
  claim every n: Int {
    @has_reached(n)
      == ((old self).has_reached(n) or is_far_from(n, group.word, group.blocks, graph))
  }

  claim @taken == old @taken

  var left = group.blocks
  while left != 0 {
    bit = left.trailing_zeros()
    run = u64((1 << run_size) - 1) << (bit - bit % run_size)
    if left & run == run {
      @add(predecessors.of_runs[(64 * group.word + bit) / run_size])
      left &= ~run
    } else {
      @add(predecessors.of_blocks[64 * group.word + bit])
      left &= left - 1
    }
  }
}

// Whether the block leads to one of these, from another word.
spec fn is_far_from(from: Int, word: Int, blocks: u64, graph: Graph) -> Bool {
  from / 64 != word
    and any to in 64 * word..64 * word + 64 { has_bit(blocks, to % 64) and graph.leads(from, to) }
}

// Takes some blocks that have been reached, and were never taken before. The lanes take turns,
// which lets a word fill up before it's taken.
inline fn Frontier.take_group(edit self) -> Group? {
  claim every n: Int { @has_reached(n) == (old self).has_reached(n) }
  claim every n: Int {
    @has_taken(n) == ((old self).has_taken(n) or (result is some(group) and group.has(n)))
  }

  claim if result is some(group) {
    every n: Int { @has_reached(n) or not group.has(n) }
  } else {
    every n: Int { @has_taken(n) or not @has_reached(n) }
  }

  while @lanes != 0 {
    invariant every n: Int {
      is_in_lanes(n, @lanes) or is_in(n, @taken) or not is_in(n, @reached)
    }

    var word: Size = @lane
    while word < @reached.size {
      invariant @taken == old @taken and word % 64 == @lane
      invariant every n in 0..64 * word {
        n / 64 % 64 != @lane or is_in(n, @taken) or not is_in(n, @reached)
      }

      blocks = @reached[word] & ~@taken[word]
      if blocks != 0 {
        @taken[word] |= blocks
        return Group { word, blocks }
      }

      word += 64
    }

    @lanes &= ~(u64(1) << @lane)
    @lane = (@lane + @lanes.rotate_right(@lane).trailing_zeros()) % 64
  }

  none
}
