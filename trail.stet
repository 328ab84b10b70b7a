// Follows one variable back from its reads to the stores that may supply them.

part proofs/trail

import ./frontier { Frontier }
import ./graph { Graph }
import ./marks { Marks }
import ./meaning {
  is_in_order, is_listed, is_needed, is_useless_store, last_store, leads_to, writes,
}
import ./predecessors { Group, Predecessors }
import ./shader { Block, BlockId, Place, Shader }
import ./word_sets { is_in }

// Most variables never leave their block, so a trail has no room until its variable does.
pub type Trail { stores: List<Place>, room: Room? = none }

// The frontier has the rank of each block whose end the variable has been followed back to, and
// writers has the ranks of those that store to it.
type Room { frontier: Frontier, writers: List<u64> }

pub fn for_each_variable(shader: Shader) -> List<Trail> {
  claim result.size == shader.variable_names.size
  claim every v, trail in result { trail.is_new(shader.blocks, v) }

  stores_by_variable(shader).map(stores => Trail { stores })
}

fn stores_by_variable(shader: Shader) -> List<List<Place>> {
  claim result.size == shader.variable_names.size
  claim every v, places in result { are_stores_to(places, shader.blocks, v) }

  var stores = List.filled(shader.variable_names.size, List<Place>())
  for number, block in shader.blocks {
    for index, instruction in block.instructions {
      invariant every v, places in stores {
        are_stores_before(places, shader.blocks, v, number, index)
      }

      target = instruction.target() else continue
      stores[Int(target)].push(Place { block: BlockId(number), index })
    }
  }

  stores
}

// Marks the stores that may supply a read at this place. However many reads there are, a trail only
// crosses each block once, since what's beyond it has been marked by then.
internal simd fn Trail.follow(
  edit self,
  place: Place,
  blocks: [Block],
  graph: Graph,
  predecessors: Predecessors,
  edit marks: Marks,
  v: ProofOnly<Int>,
) {
  proved require @belongs_to(graph, v), @is_complete(marks, graph, v)
  proved require identical(graph.blocks, blocks),
    predecessors.suit(graph),
    are_deserved(marks, blocks)
  proved require Int(place.block) < blocks.size,
    place.index <= blocks[Int(place.block)].instructions.size,
    is_needed(blocks, Int(place.block), place.index, v)
  claim @belongs_to(graph, v) and @is_complete(marks, graph, v)
  claim are_deserved(marks, blocks) and marks.grew_from(old marks)
  claim every rank: Int { @has_reached(rank) or not (old self).has_reached(rank) }
  claim @has_followed(marks, graph, Int(place.block), place.index, v)

  proof meaning.needed_since_last_store(blocks, Int(place.block), place.index, v)
  if last_before(place, @stores, proof_only(blocks), v) is some(store) { return marks.add(store) }

  if @room is none {
    @room = Room { frontier: Frontier(blocks.size), writers: ranks_of(@stores, graph.ranks) }
  }

  edit room = @room else never
  rank = graph.ranks[Int(place.block)]
  room.follow_from(rank, @stores, blocks, graph, predecessors, edit marks, v)
}

// Marks the stores that may supply the variable at the start of the block with this rank.
inline fn Room.follow_from(
  edit self,
  rank: Size,
  stores: [Place],
  blocks: [Block],
  graph: Graph,
  predecessors: Predecessors,
  edit marks: Marks,
  v: ProofOnly<Int>,
) {
  proved require @belongs_to(graph, v), @is_complete(marks, graph, v)
  proved require identical(graph.blocks, blocks), predecessors.suit(graph)
  proved require are_stores_to(stores, blocks, v), are_deserved(marks, blocks)
  proved require rank < graph.nodes.size
  proved require every from: Int {
    is_needed_at_end(graph, from, v) or not graph.leads(from, rank)
  }

  claim @belongs_to(graph, v) and @is_complete(marks, graph, v)
  claim are_deserved(marks, blocks) and marks.grew_from(old marks)
  claim every n: Int {
    @frontier.has_reached(n) or not (old @frontier).has_reached(n)
  }

  claim @frontier.has_passed(rank, graph)

  // The variable is often read in a block that it has been followed through already.
  if @frontier.has(rank) and not word_sets.has(@writers, rank) { return }

  @frontier.add_predecessors(rank, graph, predecessors)
  proof needs_are_closed(@writers, graph, v)
  while @frontier.advance(@writers, graph, predecessors) is some(stopped) {
    invariant @is_on_its_way(marks, graph, v, Group { word: 0, ranks: 0 })

    var left = copy stopped
    while left.ranks != 0 {
      invariant @is_on_its_way(marks, graph, v, left)

      block = graph.nodes[take_first_rank(edit left)].block
      mark_last(stores, block, blocks, edit marks, v)
    }
  }
}

// Marks a block's last store to the variable.
inline fn mark_last(
  stores: [Place],
  block: u32,
  blocks: [Block],
  edit marks: Marks,
  v: ProofOnly<Int>,
) {
  proved require are_stores_to(stores, blocks, v), are_deserved(marks, blocks), block < blocks.size
  proved require is_needed(blocks, block, blocks[block].instructions.size, v)
  claim are_deserved(marks, blocks) and marks.grew_from(old marks)
  claim last_store(blocks[block], blocks[block].instructions.size, v) >= 0
  claim marks.has(block, last_store(blocks[block], blocks[block].instructions.size, v))

  proof meaning.needed_since_last_store(blocks, block, blocks[block].instructions.size, v)
  end = Place { block: BlockId(block), index: blocks[block].instructions.size }
  store = last_before(end, stores, proof_only(blocks), v)
  marks.add(store else panic("a block that writes a variable has a store to it"))
}

inline fn take_first_rank(edit group: Group) -> Size {
  proved require group.ranks != 0
  claim (old group).has(result)
  claim every n: Int { group.has(n) == ((old group).has(n) and n != result) }

  first = 64 * group.word + group.ranks.trailing_zeros()
  group.ranks &= group.ranks - 1
  first
}

// Returns the last of the stores that comes before the place, in its own block.
fn last_before(
  place: Place,
  stores: [Place],
  blocks: ProofOnly<List<Block>>,
  v: ProofOnly<Int>,
) -> Place? {
  proved require are_stores_to(stores, blocks, v),
    Int(place.block) < blocks.size,
    place.index <= blocks[Int(place.block)].instructions.size
  claim (result?.index else -1) == last_store(blocks[Int(place.block)], place.index, v)
  claim result is none or result?.block == place.block

  store = try stores[..stores.partition_point(other => other.is_before(place))].last()
  if store.block == place.block { store } else { none }
}

// Returns the ranks of the places' blocks.
fn ranks_of(places: [Place], ranks: [u32]) -> List<u64> {
  proved require every place in places { Int(place.block) < ranks.size }
  claim result.size == (ranks.size + 63) / 64
  claim every n: Int {
    is_in(n, result) == any place in places { ranks[Int(place.block)] == n }
  }

  var set = word_sets.empty(ranks.size)
  for place in places { word_sets.add(edit set, ranks[Int(place.block)]) }
  set
}
