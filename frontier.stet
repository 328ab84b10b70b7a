// The blocks that a search has reached, and which of them it has yet to visit. Blocks join a set at
// a time, with no test for each, so a search of a graph that's thick with switch cases stays quick.

import ./search { Group, is_in_groups }
import ./word_sets { is_in }

// A set of blocks in whichever form is quicker to add, which is groups if it has few, and otherwise
// bare words. Word n is in lane n % 64, and lanes has a bit for each lane that has a member.
pub type BlockSet { groups: List<Group>, words: List<u64>, lanes: u64 }
  claim every n: Int { is_in_lanes(n, @lanes) or not @has(n) }

pub spec fn BlockSet.has(self, n: Int) -> Bool { is_in_groups(n, @groups) or is_in(n, @words) }

spec fn is_in_lanes(n: Int, lanes: u64) -> Bool { n >= 0 and has_bit(lanes, n / 64 % 64) }

pub fn BlockSet.new(groups: [Group], block_count: Size) -> BlockSet {
  claim every n: Int { result.has(n) == is_in_groups(n, groups) }

  var lanes: u64 = 0
  for _at, group in groups {
    invariant every k in 0.._at { has_bit(lanes, groups[k].word % 64) }

    lanes |= u64(1) << (group.word % 64)
  }

  // A vector loop costs about four groups to start, and then one for every eight words.
  if groups.size <= 4 + block_count / (8 * 64) { return BlockSet { groups, words: [], lanes } }

  var words = word_sets.empty(block_count)
  add_groups(edit words, groups)
  BlockSet { groups: [], words, lanes }
}

inline fn add_groups(edit words: [u64], groups: [Group]) {
  claim every n: Int {
    is_in(n, words) == (is_in(n, old words) or is_in_groups(n, groups))
  }

  for _at, group in groups {
    invariant every n: Int {
      is_in(n, words) == (is_in(n, old words) or any k in 0.._at { groups[k].has(n) })
    }

    words[group.word] |= group.blocks
  }
}

pub type Frontier { reached: List<u64>, taken: List<u64>, lanes: u64 = 0, lane: Lane = 0 }
  // A block that's waiting to be taken is always in one of the lanes that will be looked at.
  claim every n: Int {
    is_in_lanes(n, @lanes) or @has_taken(n) or not @has_reached(n)
  }

type Lane = Int where 0 <= it < 64

pub spec fn Frontier.has_reached(self, n: Int) -> Bool { is_in(n, @reached) }

pub spec fn Frontier.has_taken(self, n: Int) -> Bool { is_in(n, @taken) }

pub fn Frontier.new(block_count: Size) -> Frontier {
  claim every n: Int { not result.has_reached(n) and not result.has_taken(n) }

  Frontier { reached: word_sets.empty(block_count), taken: word_sets.empty(block_count) }
}

pub inline fn Frontier.add(edit self, set: BlockSet) {
  claim every n: Int { @has_reached(n) == ((old self).has_reached(n) or set.has(n)) }
  claim every n: Int { @has_taken(n) == (old self).has_taken(n) }

  add_groups(edit @reached, set.groups)
  spec before = @reached
  word_sets.add_all(edit @reached[..set.words.size], set.words)
  proof word_sets.range_is_added(@reached, before, set.words, 0, set.words.size)
  @lanes |= set.lanes
}

// Takes some blocks that have been reached, and were never taken before. The lanes take turns,
// which lets a word fill up before it's taken.
pub inline fn Frontier.take_group(edit self) -> Group? {
  claim every n: Int { @has_reached(n) == (old self).has_reached(n) }
  claim every n: Int {
    @has_taken(n) == ((old self).has_taken(n) or (result is some(group) and group.has(n)))
  }

  claim if result is some(group) {
    every n: Int { @has_reached(n) or not group.has(n) }
  } else {
    every n: Int { @has_taken(n) or not @has_reached(n) }
  }

  while @lanes != 0 {
    invariant every n: Int {
      is_in_lanes(n, @lanes) or is_in(n, @taken) or not is_in(n, @reached)
    }

    var word: Size = @lane
    while word < @reached.size {
      invariant @taken == old @taken and word % 64 == @lane
      invariant every n in 0..64 * word {
        n / 64 % 64 != @lane or is_in(n, @taken) or not is_in(n, @reached)
      }

      blocks = @reached[word] & ~@taken[word]
      if blocks != 0 {
        @taken[word] |= blocks
        return Group { word, blocks }
      }

      word += 64
    }

    @lanes &= ~(u64(1) << @lane)
    @lane = (@lane + @lanes.rotate_right(@lane).trailing_zeros()) % 64
  }

  none
}
