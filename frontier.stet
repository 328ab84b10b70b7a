// The blocks that a search has reached, and which of them it has yet to visit. Blocks join a set at
// a time, with no test for each, so a search of a graph that's thick with switch cases stays quick.

import ./search { Group }
import ./word_sets

// A set of blocks in whichever form is quicker to add, which is groups if it has few, and otherwise
// bare words. Word n is in lane n % 64, and lanes has a bit for each lane that has a member.
pub type BlockSet { groups: List<Group>, words: List<u64>, lanes: u64 }

pub fn BlockSet.new(groups: [Group], block_count: Size) -> BlockSet {
  var lanes: u64 = 0
  for group in groups { lanes |= u64(1) << (group.word % 64) }

  // A vector loop costs about four groups to start, and then one for every eight words.
  if groups.size <= 4 + block_count / (8 * 64) { return BlockSet { groups, words: [], lanes } }

  var words = word_sets.empty(block_count)
  for group in groups { words[group.word] |= group.blocks }
  BlockSet { groups: [], words, lanes }
}

// Only the lanes that have a bit can have a block that's been reached but not taken.
pub type Frontier { reached: List<u64>, taken: List<u64>, lanes: u64 = 0, lane: Lane = 0 }

type Lane = Int where 0 <= it < 64

pub fn Frontier.new(block_count: Size) -> Frontier {
  Frontier { reached: word_sets.empty(block_count), taken: word_sets.empty(block_count) }
}

pub inline fn Frontier.add(edit self, set: BlockSet) {
  for group in set.groups { @reached[group.word] |= group.blocks }
  word_sets.add_all(edit @reached[..set.words.size], set.words)
  @lanes |= set.lanes
}

// Takes some blocks that have been reached, and were never taken before. The lanes take turns,
// which lets a word fill up before it's taken.
pub inline fn Frontier.take_group(edit self) -> Group? {
  while @lanes != 0 {
    for word in @lane..@reached.size by 64 {
      blocks = @reached[word] & ~@taken[word]
      if blocks == 0 { continue }

      @taken[word] |= blocks
      return Group { word, blocks }
    }

    @lanes &= ~(u64(1) << @lane)
    @lane = (@lane + @lanes.rotate_right(@lane).trailing_zeros()) % 64
  }

  none
}
