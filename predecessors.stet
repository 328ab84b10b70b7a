// The blocks that lead to each block, for a search that goes backward. They go by their ranks, so
// that a path stays in one word for a while, whatever order the blocks were declared in.

import ./graph { Graph, Successors, is_in_chain, names }
import ./word_sets { is_in }

// The blocks in one word of a set. Many switches can lead to a block, and this takes 64 at a time.
pub data Group { word: Size, blocks: u64 }

pub spec fn Group.has(self, n: Int) -> Bool {
  n >= 0 and n / 64 == @word and has_bit(@blocks, n % 64)
}

pub spec fn is_in_groups(n: Int, groups: [Group]) -> Bool {
  opaque
  any group in groups { group.has(n) }
}

// A set of blocks in whichever form is quicker to add, which is groups if it has few, and otherwise
// bare words. Word n is in lane n % 64, and lanes has a bit for each lane that has a member.
pub type BlockSet { groups: List<Group>, words: List<u64>, pub readonly lanes: u64 }
  claim every n: Int { is_in_lanes(n, @lanes) or not @has(n) }

pub spec fn BlockSet.has(self, n: Int) -> Bool { is_in_groups(n, @groups) or is_in(n, @words) }

pub spec fn is_in_lanes(n: Int, lanes: u64) -> Bool { n >= 0 and has_bit(lanes, n / 64 % 64) }

pub fn BlockSet.new(groups: [Group], block_count: Size) -> BlockSet {
  claim every n: Int { result.has(n) == is_in_groups(n, groups) }

  var lanes: u64 = 0
  for _at, group in groups {
    invariant every k in 0.._at { has_bit(lanes, groups[k].word % 64) }

    lanes |= u64(1) << (group.word % 64)
  }

  // A vector loop costs about four groups to start, and then one for every eight words.
  if groups.size <= 4 + block_count / (8 * 64) { return BlockSet { groups, words: [], lanes } }

  var words = word_sets.empty(block_count)
  add_groups(edit words, groups)
  BlockSet { groups: [], words, lanes }
}

pub inline fn BlockSet.add_to(self, edit words: [u64]) {
  claim every n: Int { is_in(n, words) == (is_in(n, old words) or @has(n)) }

  add_groups(edit words, @groups)
  spec before = words
  word_sets.add_all(edit words[..@words.size], @words)
  proof word_sets.range_is_added(words, before, @words, 0, @words.size)
}

inline fn add_groups(edit words: [u64], groups: [Group]) {
  claim every n: Int {
    is_in(n, words) == (is_in(n, old words) or is_in_groups(n, groups))
  }

  for _at, group in groups {
    invariant every n: Int {
      is_in(n, words) == (is_in(n, old words) or any k in 0.._at { groups[k].has(n) })
    }

    words[group.word] |= group.blocks
  }
}

pub type Predecessors { pub readonly of_blocks: List<BlockSet> }

pub spec fn Predecessors.has(self, to: Int, from: Int) -> Bool {
  opaque
  0 <= to < @of_blocks.size and @of_blocks[to].has(from)
}

// Whether each block has just those that lead to it.
pub spec fn Predecessors.suit(self, graph: Graph) -> Bool {
  every to: Int {
    every from: Int { @has(to, from) == graph.leads(from, to) }
  }
}

pub fn Predecessors.new(graph: Graph) -> Predecessors {
  claim result.suit(graph)

  Predecessors { of_blocks: grouped(graph).map(groups => BlockSet(groups, graph.nodes.size)) }
}

// The blocks are taken in order, so a list has at most one group for each word.
fn grouped(graph: Graph) -> List<List<Group>> {
  claim are_grouped_below(result, graph, graph.nodes.size)

  var lists = List.filled(graph.nodes.size, List<Group>())
  for from, node in graph.nodes {
    invariant are_grouped_below(lists, graph, from)

    add_edges(edit lists, from, node.successors, graph)
  }

  lists
}

// Whether each block's list has just the blocks below end that lead to it.
spec fn are_grouped_below(lists: [List<Group>], graph: Graph, end: Int) -> Bool {
  lists.size == graph.nodes.size and every to, groups in lists {
    every from: Int {
      is_in_groups(from, groups) == (from < end and graph.leads(from, to))
    }
  }
}

fn add_edges(edit lists: [List<Group>], block: Size, successors: Successors, graph: Graph) {
  proved require lists.size == graph.nodes.size
  claim every to, node in graph.nodes {
    every from: Int {
      is_in_groups(from, lists[to])
        == (is_in_groups(from, (old lists)[to])
          or (from == block and names(successors, graph.links, node.block)))
    }
  }

  // The end of a run has no rank.
  if graph.ranks.get(successors.first) is some(to) { add_block(edit lists[to], block) }
  if graph.ranks.get(successors.second) is some(to) { add_block(edit lists[to], block) }
  for next in graph.numbers_in(successors.cases) {
    invariant every to, node in graph.nodes {
      every from: Int {
        (is_in_groups(from, lists[to])
            or (from == block and is_in_chain(graph.links, _rest.rest, node.block)))
          == (is_in_groups(from, (old lists)[to])
            or (from == block and names(successors, graph.links, node.block)))
      }
    }

    add_block(edit lists[graph.ranks[next]], block)
  }
}

inline fn add_block(edit groups: List<Group>, block: Size) {
  claim every n: Int {
    is_in_groups(n, groups) == (is_in_groups(n, old groups) or n == block)
  }

  if groups.last()?.word != block / 64 { groups.push(Group { word: block / 64, blocks: 0 }) }
  groups[groups.size - 1].blocks |= u64(1) << (block % 64)
}
