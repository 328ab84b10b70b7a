// Follows one variable back from its reads to the stores that may supply them.

import ./frontier { BlockSet, Frontier }
import ./marks { Marks }
import ./shader { Block, BlockId, Place, Shader }
import ./word_sets

// The frontier has reached each block whose end the variable has been followed back to. Most
// variables never leave their block, so it and written get no room until one does.
pub type Trail { stores: List<Place>, written: List<u64> = [], frontier: Frontier = Frontier(0) }

pub fn for_each_variable(shader: Shader) -> List<Trail> {
  var stores = List.filled(shader.variable_names.size, List<Place>())
  for number, block in shader.blocks {
    for index, instruction in block.instructions {
      target = instruction.target() else continue
      stores[Int(target)].push(Place { block: BlockId(number), index })
    }
  }

  stores.map(places => Trail { stores: places })
}

// Marks the stores that may supply a read at this place. However many reads there are, a trail only
// crosses each block once, since what's beyond it has been marked by then.
internal simd fn Trail.follow(
  edit self,
  place: Place,
  blocks: [Block],
  predecessors: [BlockSet],
  edit marks: Marks,
) {
  if last_before(place, @stores) is some(store) { return marks.add(store) }

  if @written.is_empty() {
    @written = blocks_of(@stores, blocks.size)
    @frontier = Frontier(blocks.size)
  }

  @frontier.add(predecessors[Int(place.block)])
  while @frontier.take_group() is some(group) {
    var left = group.blocks
    while left != 0 {
      block = 64 * group.word + left.trailing_zeros()
      if word_sets.has(@written, block) {
        end = Place { block: BlockId(block), index: blocks[block].instructions.size }
        marks.add(last_before(end, @stores) else panic("a block that writes has a store"))
      } else {
        @frontier.add(predecessors[block])
      }

      left &= left - 1
    }
  }
}

// Returns the last of the stores that comes before the place, in its own block.
fn last_before(place: Place, stores: [Place]) -> Place? {
  store = try stores[..stores.partition_point(other => other.is_before(place))].last()
  if store.block == place.block { store } else { none }
}

fn blocks_of(places: [Place], block_count: Size) -> List<u64> {
  var blocks = word_sets.empty(block_count)
  for place in places { word_sets.add(edit blocks, Int(place.block)) }
  blocks
}
