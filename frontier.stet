// The blocks that a search has reached, and which of them it has yet to visit. Blocks join a set at
// a time, with no test for each, so a search of a graph that's thick with switch cases stays quick.

import ./predecessors { BlockSet, Group, is_in_lanes }
import ./word_sets { is_in }

pub type Frontier { reached: List<u64>, taken: List<u64>, lanes: u64 = 0, lane: Lane = 0 }
  // A block that's waiting to be taken is always in one of the lanes that will be looked at.
  claim every n: Int {
    is_in_lanes(n, @lanes) or @has_taken(n) or not @has_reached(n)
  }

type Lane = Int where 0 <= it < 64

pub spec fn Frontier.has_reached(self, n: Int) -> Bool { is_in(n, @reached) }

pub spec fn Frontier.has_taken(self, n: Int) -> Bool { is_in(n, @taken) }

pub fn Frontier.new(block_count: Size) -> Frontier {
  claim every n: Int { not result.has_reached(n) and not result.has_taken(n) }

  Frontier { reached: word_sets.empty(block_count), taken: word_sets.empty(block_count) }
}

pub inline fn Frontier.add(edit self, set: BlockSet) {
  claim every n: Int { @has_reached(n) == ((old self).has_reached(n) or set.has(n)) }
  claim every n: Int { @has_taken(n) == (old self).has_taken(n) }

  set.add_to(edit @reached)
  @lanes |= set.lanes
}

// Takes some blocks that have been reached, and were never taken before. The lanes take turns,
// which lets a word fill up before it's taken.
pub inline fn Frontier.take_group(edit self) -> Group? {
  claim every n: Int { @has_reached(n) == (old self).has_reached(n) }
  claim every n: Int {
    @has_taken(n) == ((old self).has_taken(n) or (result is some(group) and group.has(n)))
  }

  claim if result is some(group) {
    every n: Int { @has_reached(n) or not group.has(n) }
  } else {
    every n: Int { @has_taken(n) or not @has_reached(n) }
  }

  while @lanes != 0 {
    invariant every n: Int {
      is_in_lanes(n, @lanes) or is_in(n, @taken) or not is_in(n, @reached)
    }

    var word: Size = @lane
    while word < @reached.size {
      invariant @taken == old @taken and word % 64 == @lane
      invariant every n in 0..64 * word {
        n / 64 % 64 != @lane or is_in(n, @taken) or not is_in(n, @reached)
      }

      blocks = @reached[word] & ~@taken[word]
      if blocks != 0 {
        @taken[word] |= blocks
        return Group { word, blocks }
      }

      word += 64
    }

    @lanes &= ~(u64(1) << @lane)
    @lane = (@lane + @lanes.rotate_right(@lane).trailing_zeros()) % 64
  }

  none
}
