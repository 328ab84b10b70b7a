// The ranks that lead to each rank, for a search that goes backward. Ranks keep a path in one word
// for a while, whatever order the blocks were declared in.
//
// These are the same edges as each node's far_predecessors, in another shape. A search crosses a
// block once for each variable, so it can't afford that chain's step for each edge, and adds a
// whole set at once. But sets take an allocation for each block, so they're only made for a search.

import ./graph { Graph, Successors, is_in_chain }
import ./word_sets { is_in }

// The ranks in one word of a set. Many switches can lead to a rank, and this takes 64 at a time.
pub data Group { word: Size, ranks: u64 }

pub spec fn Group.has(self, n: Int) -> Bool {
  n >= 0 and n / 64 == @word and has_bit(@ranks, n % 64)
}

pub spec fn is_in_groups(n: Int, groups: [Group]) -> Bool {
  opaque
  any group in groups { group.has(n) }
}

// A set of ranks in whichever form is quicker to add, which is groups if it has few, and otherwise
// bare words. Word n is in lane n % 64, and lanes has a bit for each lane that has a member.
pub type RankSet { groups: List<Group>, words: List<u64>, pub readonly lanes: u64 }
  claim every n: Int { is_in_lanes(n, @lanes) or not @has(n) }

pub spec fn RankSet.has(self, n: Int) -> Bool { is_in_groups(n, @groups) or is_in(n, @words) }

pub spec fn is_in_lanes(n: Int, lanes: u64) -> Bool { n >= 0 and has_bit(lanes, n / 64 % 64) }

pub fn RankSet.new(take groups: List<Group>, rank_count: Size) -> RankSet {
  claim every n: Int { result.has(n) == is_in_groups(n, groups) }

  var lanes: u64 = 0
  for _at, group in groups {
    invariant every k in 0.._at { has_bit(lanes, groups[k].word % 64) }

    lanes |= u64(1) << (group.word % 64)
  }

  // A vector loop costs about four groups to start, and then one for every eight words.
  if groups.size <= 4 + rank_count / (8 * 64) { return RankSet { groups, words: [], lanes } }

  var words = word_sets.empty(rank_count)
  add_groups(edit words, groups)
  RankSet { groups: [], words, lanes }
}

pub inline fn RankSet.add_to(self, edit words: [u64]) {
  claim every n: Int { is_in(n, words) == (is_in(n, old words) or @has(n)) }

  add_groups(edit words, @groups)
  word_sets.add_all(edit words[..@words.size], @words)
}

inline fn add_groups(edit words: [u64], groups: [Group]) {
  claim every n: Int {
    is_in(n, words) == (is_in(n, old words) or is_in_groups(n, groups))
  }

  for _at, group in groups {
    invariant every n: Int {
      is_in(n, words) == (is_in(n, old words) or any k in 0.._at { groups[k].has(n) })
    }

    words[group.word] |= group.ranks
  }
}

// A rank is often crossed along with its neighbors, so each run of this many has one set too.
pub const run_size = 8

// These leave out the predecessors in a rank's own word, which its node has.
pub data Predecessors { of_ranks: List<RankSet>, of_runs: List<RankSet> }

pub spec fn Predecessors.suit(self, graph: Graph) -> Bool {
  are_sets_for(@of_ranks, 1, graph) and are_sets_for(@of_runs, run_size, graph)
}

// Whether each run of so many ranks has a set, with just its far predecessors.
pub spec fn are_sets_for(sets: [RankSet], size: Int, graph: Graph) -> Bool {
  every run, set in sets {
    every from: Int { set.has(from) == is_far_predecessor(from, run, size, graph) }
  }
}

// Whether the rank leads to one in this run, from another word.
pub spec fn is_far_predecessor(from: Int, run: Int, size: Int, graph: Graph) -> Bool {
  size > 0 and any to in 0..graph.nodes.size {
    to / size == run and to / 64 != from / 64 and graph.leads(from, to)
  }
}

pub fn Predecessors.new(graph: Graph) -> Predecessors {
  claim result.suit(graph)
  claim terminates

  Predecessors { of_ranks: sets_for(1, graph), of_runs: sets_for(run_size, graph) }
}

// Makes a set for each run of so many ranks. The ranks that lead there are taken in order, so a
// list has at most one group for each word. That's why this reads the successors, since a run's
// chains of predecessors would have to be merged first.
inline fn sets_for(size: Size, graph: Graph) -> List<RankSet> {
  proved require size == 1 or size == run_size
  claim are_sets_for(result, size, graph)

  var lists = List.filled(graph.nodes.size.ceil_div(size), List<Group>())
  for from in 0..graph.nodes.size {
    invariant every run, groups in lists {
      every n: Int {
        is_in_groups(n, groups) == (n < from and is_far_predecessor(n, run, size, graph))
      }
    }

    add_far_edges(edit lists, size, from, graph)
  }

  var sets = List<RankSet>()
  sets.reserve_exact(lists.size)
  for groups in take lists { sets.push(RankSet(groups, graph.nodes.size)) }
  sets
}

// Whether the lists are the earlier ones, with this rank added to some that should have it.
spec fn has_only_edges(
  lists: [List<Group>],
  earlier: [List<Group>],
  size: Int,
  from: Int,
  graph: Graph,
) -> Bool {
  lists.size == earlier.size and every run, groups in lists {
    every n: Int {
      if is_in_groups(n, earlier[run]) {
        is_in_groups(n, groups)
      } else {
        not is_in_groups(n, groups) or (n == from and is_far_predecessor(from, run, size, graph))
      }
    }
  }
}

inline fn add_far_edges(edit lists: [List<Group>], size: Size, from: Size, graph: Graph) {
  proved require size == 1 or size == run_size, lists.size == (graph.nodes.size + size - 1) / size
  claim every run, groups in lists {
    every n: Int {
      is_in_groups(n, groups)
        == (is_in_groups(n, (old lists)[run])
          or (n == from and is_far_predecessor(from, run, size, graph)))
    }
  }

  Successors { first, second, cases } = graph.nodes[from].successors
  add_far_edge(edit lists, size, from, graph.ranks.get(first))
  add_far_edge(edit lists, size, from, graph.ranks.get(second))
  for block in graph.numbers_in(cases) {
    invariant every block: Int {
      if is_in_chain(graph.links, _rest.rest, block) { is_in_chain(graph.links, cases, block) }
    }

    invariant has_only_edges(lists, old lists, size, from, graph)
    invariant every to, node in graph.nodes {
      if to / 64 != from / 64 and graph.leads(from, to) {
        is_in_groups(from, lists[to / size]) or is_in_chain(graph.links, _rest.rest, node.block)
      }
    }

    prove block >= graph.ranks.size or graph.leads(from, graph.ranks[block])
    add_far_edge(edit lists, size, from, graph.ranks.get(block))
  }
}

// An exit that finishes has no successor.
inline fn add_far_edge(edit lists: [List<Group>], size: Size, from: Size, successor: u32?) {
  proved require size > 0
  claim every run, groups in lists {
    every n: Int {
      is_in_groups(n, groups)
        == (is_in_groups(n, (old lists)[run])
          or (n == from and successor is some(to) and to / 64 != from / 64 and to / size == run))
    }
  }

  to = successor else return
  if to / 64 != from / 64 { add_rank(edit lists[to / size], from) }
}

inline fn add_rank(edit groups: List<Group>, rank: Size) {
  claim every n: Int {
    is_in_groups(n, groups) == (is_in_groups(n, old groups) or n == rank)
  }

  if groups.last()?.word != rank / 64 { groups.push(Group { word: rank / 64, ranks: 0 }) }
  groups[groups.size - 1].ranks |= u64(1) << (rank % 64)
}
