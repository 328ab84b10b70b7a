// Why a rewritten shader is well formed, and names a slot only in a move.

part of moves

pub spec fn has_home(v: Int, layout: Layout) -> Bool {
  0 <= v < layout.homes.size and layout.homes[v] is not none
}

pub spec fn has_homes(instruction: Instruction, layout: Layout) -> Bool {
  match instruction {
    :constant(a, _) | :input(a, _) | :output(_, a) => has_home(Int(a), layout)
    :move(a, b) | :unary(a, _, b) | :sample(a, _, b) =>
      has_home(Int(a), layout) and has_home(Int(b), layout)
    :binary(a, _, b, c) =>
      has_home(Int(a), layout) and has_home(Int(b), layout) and has_home(Int(c), layout)
    :mix(a, b, c, d) => has_home(Int(a), layout)
      and has_home(Int(b), layout)
      and has_home(Int(c), layout)
      and has_home(Int(d), layout)
  }
}

pub spec fn is_housed(block: Block, layout: Layout) -> Bool {
  (every instruction in block.instructions { has_homes(instruction, layout) })
    and if block.exit is :branch(v, _, _) | :switch(v, _, _) { has_home(Int(v), layout) }
}

spec fn are_allowed(instructions: [Instruction], layout: Layout) -> Bool {
  every instruction in instructions {
    uses_only(instruction, layout.register_count + layout.slot_count)
      and keeps_to_registers(instruction, layout.register_count)
  }
}

proof fn loads_are_allowed(loaded: [Variable], spare: [Bool], end: Int, layout: Layout) {
  require holds_every_home(layout), loaded.size <= scratch_kept(layout)
  require every v in loaded { has_slot(Int(v), layout.homes) }
  decreases max(end, 0)
  claim are_allowed(loads(loaded, spare, end, layout), layout)

  if end > 0 { loads_are_allowed(loaded, spare, end - 1, layout) }
}

proof fn rewritten_is_allowed(instruction: Instruction, spare: [Bool], layout: Layout) {
  require holds_every_home(layout), has_homes(instruction, layout)
  require scratch_taken(instruction, layout.homes) <= scratch_kept(layout)
  claim are_allowed(rewritten(instruction, spare, layout), layout)

  if instruction is not :move(_, _) {
    spec loaded = to_load(operands(instruction), layout.homes)
    loads_are_allowed(loaded, spare, loaded.size, layout)
    prove every v in operands(instruction) {
      Int(read_from(v, loaded, layout)) < layout.register_count
    }

    prove uses_only(renamed(instruction, loaded, layout), layout.register_count)

    prove are_allowed(stores(instruction, layout), layout)
  }
}

proof fn all_are_allowed(blocks: [Block], n: Int, end: Int, layout: Layout) {
  require 0 <= n < blocks.size, end <= blocks[n].instructions.size
  require has_room(layout, blocks), is_housed(blocks[n], layout)
  decreases max(end, 0)
  claim are_allowed(all_rewritten(blocks, n, end, layout), layout)

  if end > 0 {
    all_are_allowed(blocks, n, end - 1, layout)
    rewritten_is_allowed(
      blocks[n].instructions[end - 1],
      spare_at(blocks, layout.homes, n, end - 1),
      layout,
    )
  }
}

proof fn block_is_allowed(block: Block, originals: [Block], n: Int, layout: Layout) {
  require 0 <= n < originals.size, has_room(layout, originals), is_housed(originals[n], layout)
  require is_rewritten(block, originals, n, layout)
  claim are_allowed(block.instructions, layout) and selects_only(block.exit, layout.register_count)

  spec end = originals[n].instructions.size
  all_are_allowed(originals, n, end, layout)
}

pub proof fn blocks_are_allowed(blocks: [Block], originals: [Block], layout: Layout) {
  require has_room(layout, originals), every block in originals { is_housed(block, layout) }
  require are_rewritten(blocks, originals, layout)
  require originals.size > 0,
    every block in originals { leads_only_below(block.exit, originals.size) }
  claim meaning.is_well_formed(blocks, layout.register_count + layout.slot_count)
  claim names_slots_only_in_moves(blocks, layout.register_count)

  prove every n, block in blocks {
    are_allowed(block.instructions, layout) and selects_only(block.exit, layout.register_count)
  } by {
    block_is_allowed(block, originals, n, layout)
  }
}

pub proof fn named_are_housed(blocks: [Block], layout: Layout) {
  require meaning.is_well_formed(blocks, layout.homes.size)
  require every v, home in layout.homes { home is not none or not fit_meaning.is_named(blocks, v) }
  claim every block in blocks { is_housed(block, layout) }
}
