// The instructions and exits that have been found to matter. Each is pending from when it's first
// marked until it's taken to have its reads followed.

import ./meaning { is_in_order, is_instruction, is_listed }
import ./shader { Block, BlockId, Place }

pub type Marks { is_marked: List<List<Bool>>, pending: List<Place> = [] }
  claim every place in @pending { @has(Int(place.block), place.index) }
  claim every j in 0..@pending.size {
    every i in 0..j { @pending[i] != @pending[j] }
  }

pub spec fn Marks.has(self, block: Int, index: Int) -> Bool {
  opaque
  0 <= block < @is_marked.size and 0 <= index < @is_marked[block].size and @is_marked[block][index]
}

pub spec fn Marks.has_taken(self, block: Int, index: Int) -> Bool {
  opaque
  @has(block, index) and not is_listed(@pending, block, index)
}

// Whether it's the earlier one, with perhaps some more places that are all pending.
pub spec fn Marks.grew_from(self, earlier: Marks) -> Bool {
  every b: Int {
    every i: Int {
      (@has(b, i) or not earlier.has(b, i)) and @has_taken(b, i) == earlier.has_taken(b, i)
    }
  }
}

pub fn Marks.new(blocks: [Block]) -> Marks {
  claim every b: Int {
    every i: Int { not result.has(b, i) }
  }

  Marks { is_marked: blocks.map(block => List.filled(block.instructions.size + 1, false)) }
}

pub fn Marks.add(edit self, place: Place) {
  claim every b: Int {
    every i: Int {
      @has(b, i) == ((old self).has(b, i) or (b == Int(place.block) and i == place.index))
    }
  }

  claim @grew_from(old self)

  was_marked = replace(edit @is_marked[Int(place.block)][place.index], true)
  if not was_marked { @pending.push(place) }
}

pub fn Marks.take_pending(edit self) -> Place? {
  claim every b: Int {
    every i: Int {
      @has(b, i) == (old self).has(b, i)
        and @has_taken(b, i)
          == ((old self).has_taken(b, i)
            or (result is some(place) and b == Int(place.block) and i == place.index))
    }
  }

  claim if result is some(place) {
    @has(Int(place.block), place.index)
  } else {
    every b: Int {
      every i: Int { @has_taken(b, i) == @has(b, i) }
    }
  }

  @pending.pop()
}

// Returns the places of the instructions that have no mark.
pub fn Marks.unmarked_in(self, blocks: [Block]) -> List<Place> {
  claim @leaves_out(result, blocks, blocks.size, 0)

  var places = List<Place>()
  for number, block in blocks {
    for index in 0..block.instructions.size {
      invariant @leaves_out(places, blocks, number, index)

      if not @is_marked[number][index] { places.push(Place { block: BlockId(number), index }) }
    }
  }

  places
}

// Whether these are just the unmarked instructions that come before this block and index, in order.
pub spec fn Marks.leaves_out(
  self,
  places: [Place],
  blocks: [Block],
  block: Int,
  index: Int,
) -> Bool {
  is_in_order(places)
    and (every place in places {
      is_instruction(blocks, place)
        and not @has(Int(place.block), place.index)
        and (Int(place.block), place.index) < (block, index)
    })
    and every b in 0..blocks.size {
      every i in 0..blocks[b].instructions.size {
        if (b, i) < (block, index) { @has(b, i) or is_listed(places, b, i) }
      }
    }
}
