// The instructions and exits that have been found to matter. Each is pending from when it's first
// marked until it's taken to have its reads followed.

import ./meaning { is_listed }
import ./shader { Block, Place }

pub type Marks { is_marked: List<List<Bool>>, pending: List<Place> = [] }
  claim every place in @pending { @has(Int(place.block), place.index) }
  claim every j in 0..@pending.size {
    every i in 0..j { @pending[i] != @pending[j] }
  }

pub spec fn Marks.has(self, block: Int, index: Int) -> Bool {
  opaque
  0 <= block < @is_marked.size and 0 <= index < @is_marked[block].size and @is_marked[block][index]
}

pub spec fn Marks.has_taken(self, block: Int, index: Int) -> Bool {
  opaque
  @has(block, index) and not is_listed(@pending, block, index)
}

// Whether it's the earlier one, with perhaps some more places that are all pending.
pub spec fn Marks.grew_from(self, earlier: Marks) -> Bool {
  every b: Int {
    every i: Int {
      (@has(b, i) or not earlier.has(b, i)) and @has_taken(b, i) == earlier.has_taken(b, i)
    }
  }
}

pub fn Marks.new(blocks: [Block]) -> Marks {
  claim every b: Int {
    every i: Int { not result.has(b, i) }
  }

  Marks { is_marked: blocks.map(block => List.filled(block.instructions.size + 1, false)) }
}

pub fn Marks.includes(self, place: Place) -> Bool {
  claim result == @has(Int(place.block), place.index)

  @is_marked[Int(place.block)][place.index]
}

pub fn Marks.add(edit self, place: Place) {
  claim every b: Int {
    every i: Int {
      @has(b, i) == ((old self).has(b, i) or (b == Int(place.block) and i == place.index))
    }
  }

  claim @grew_from(old self)

  was_marked = replace(edit @is_marked[Int(place.block)][place.index], true)
  if not was_marked { @pending.push(place) }
}

pub fn Marks.take_pending(edit self) -> Place? {
  claim every b: Int {
    every i: Int {
      @has(b, i) == (old self).has(b, i)
        and @has_taken(b, i)
          == ((old self).has_taken(b, i)
            or (result is some(place) and b == Int(place.block) and i == place.index))
    }
  }

  claim if result is some(place) {
    @has(Int(place.block), place.index)
  } else {
    every b: Int {
      every i: Int { @has_taken(b, i) == @has(b, i) }
    }
  }

  @pending.pop()
}
