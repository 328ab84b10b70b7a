// Why the sweeps end with just what each block starts with. They only ever find values that are
// really there, and once they've settled, they've found those from any number of blocks back.

part of leftovers

spec fn are_the_ways_in(ways: [WayIn], blocks: [Block]) -> Bool {
  opaque
  ways.size == blocks.size and every block, way in ways {
    (if way is :only_from(source) { source < blocks.size }) and every source in 0..blocks.size {
      (way is :only_from(from) and from == source) == is_only_way_in(blocks, source, block)
    }
  }
}

// Whether the way is right for the exits of the blocks before end.
spec fn is_way_so_far(way: WayIn, blocks: [Block], block: Int, end: Int) -> Bool {
  match way {
    :no_way => block != 0
      and every from in 0..min(end, blocks.size) { not leads_to(blocks[from].exit, block) }
    :only_from(source) => block != 0
      and source != block
      and source < min(end, blocks.size)
      and leads_to(blocks[source].exit, block)
      and every from in 0..min(end, blocks.size) {
        leads_to(blocks[from].exit, block) == (from == source)
      }
    :otherwise => every source in 0..blocks.size { not is_only_way_in(blocks, source, block) }
  }
}

spec fn is_among_first(exit: Exit, count: Int, block: Int) -> Bool {
  any k in 0..min(count, meaning.successors(exit).size) {
    Int(meaning.successors(exit)[k]) == block
  }
}

spec fn Leftovers.is_sound(self, blocks: [Block], homes: [Home?]) -> Bool {
  are_the_ways_in(@ways_in, blocks)
    and @ways_in.size == blocks.size
    and @at_ends.size == blocks.size
    and @nothing.is_empty()
    and every block, left in @at_ends { left.is_sound(blocks, homes, block, end_of(blocks[block])) }
}

spec fn Leftovers.is_up_to_date(self, blocks: [Block], homes: [Home?], block: Int) -> Bool {
  0 <= block < min(blocks.size, @at_ends.size)
    and @at_ends[block].comes_from(@start_of(block), blocks, homes, block, end_of(blocks[block]))
}

proof fn start_is_sound(leftovers: Leftovers, blocks: [Block], homes: [Home?], block: Int) {
  require leftovers.is_sound(blocks, homes), 0 <= block < blocks.size
  claim leftovers.start_of(block).is_sound(blocks, homes, block, 0)

  prove every n in 0..3 {
    every v: Variable {
      if leftovers.start_of(block).has(n, v) { held.is_held(blocks, homes, block, 0, n, v) }
    }
  } by {
    held.held_at_start(blocks, homes, block, n, v)
  }
}

proof fn start_covers(
  leftovers: Leftovers,
  blocks: [Block],
  homes: [Home?],
  block: Int,
  count: Int,
) {
  require are_the_ways_in(leftovers.ways_in, blocks), 0 <= block < blocks.size
  require every other in 0..blocks.size { leftovers.is_up_to_date(blocks, homes, other) }
  decreases max(count + 1, 0)
  claim leftovers.start_of(block).covers(blocks, homes, block, 0, count)

  if count >= 0 and leftovers.ways_in[block] is :only_from(source) {
    spec steps = Steps { count: count - 1 }
    start_covers(leftovers, blocks, homes, source, steps.count)
    prove leftovers.at_ends[source].covers(
      blocks,
      homes,
      source,
      end_of(blocks[source]),
      steps.count,
    )
  }
}

proof fn start_is_exact(leftovers: Leftovers, blocks: [Block], homes: [Home?], block: Int) {
  require leftovers.is_sound(blocks, homes), 0 <= block < blocks.size
  require every other in 0..blocks.size { leftovers.is_up_to_date(blocks, homes, other) }
  claim leftovers.start_of(block).is_exact(blocks, homes, block, 0)

  start_is_sound(leftovers, blocks, homes, block)
  prove every steps: Steps {
    leftovers.start_of(block).covers(blocks, homes, block, 0, steps.count)
  } by {
    start_covers(leftovers, blocks, homes, block, steps.count)
  }
}

proof fn settled_are_exact(leftovers: Leftovers, blocks: [Block], homes: [Home?]) {
  require leftovers.is_sound(blocks, homes)
  require every block in 0..blocks.size { leftovers.is_up_to_date(blocks, homes, block) }
  claim every block in 0..blocks.size {
    leftovers.start_of(block).is_exact(blocks, homes, block, 0)
  } by {
    start_is_exact(leftovers, blocks, homes, block)
  }
}
