// Why a rewritten shader is well formed, and names a slot only in a move.

part of moves

pub spec fn has_home(v: Int, layout: Layout) -> Bool {
  0 <= v < layout.homes.size and layout.homes[v] is not none
}

pub spec fn has_homes(instruction: Instruction, layout: Layout) -> Bool {
  match instruction {
    :constant(a, _) | :input(a, _) | :output(_, a) => has_home(Int(a), layout)
    :move(a, b) | :unary(a, _, b) | :sample(a, _, b) =>
      has_home(Int(a), layout) and has_home(Int(b), layout)
    :binary(a, _, b, c) =>
      has_home(Int(a), layout) and has_home(Int(b), layout) and has_home(Int(c), layout)
    :mix(a, b, c, d) => has_home(Int(a), layout)
      and has_home(Int(b), layout)
      and has_home(Int(c), layout)
      and has_home(Int(d), layout)
  }
}

pub spec fn is_housed(block: Block, layout: Layout) -> Bool {
  (every instruction in block.instructions { has_homes(instruction, layout) })
    and if block.exit is :branch(v, _, _) | :switch(v, _, _) { has_home(Int(v), layout) }
}

spec fn are_allowed(instructions: [Instruction], layout: Layout) -> Bool {
  every instruction in instructions {
    uses_only(instruction, layout.register_count + layout.slot_count)
      and keeps_to_registers(instruction, layout.register_count)
  }
}

proof fn loads_are_allowed(loaded: [Variable], end: Int, layout: Layout) {
  require holds_every_home(layout), loaded.size <= scratch_kept(layout)
  require every v in loaded { has_slot(Int(v), layout.homes) }
  decreases max(end, 0)
  claim are_allowed(loads(loaded, end, layout), layout)

  if end > 0 { loads_are_allowed(loaded, end - 1, layout) }
}

proof fn rewritten_is_allowed(instruction: Instruction, layout: Layout) {
  require holds_every_home(layout), has_homes(instruction, layout)
  require scratch_taken(instruction, layout.homes) <= scratch_kept(layout)
  claim are_allowed(rewritten(instruction, layout), layout)

  if instruction is not :move(_, _) {
    spec loaded = to_load(operands(instruction), layout.homes)
    loads_are_allowed(loaded, loaded.size, layout)
    prove every v in operands(instruction) {
      Int(read_from(v, loaded, layout)) < layout.register_count
    }

    prove uses_only(renamed(instruction, loaded, layout), layout.register_count)

    prove are_allowed(stores(instruction, layout), layout)
  }
}

proof fn all_are_allowed(block: Block, end: Int, layout: Layout) {
  require holds_every_home(layout),
    is_housed(block, layout),
    takes_at_most(scratch_kept(layout), block, layout.homes)
  require end <= block.instructions.size
  decreases max(end, 0)
  claim are_allowed(all_rewritten(block.instructions, end, layout), layout)

  if end > 0 {
    all_are_allowed(block, end - 1, layout)
    rewritten_is_allowed(block.instructions[end - 1], layout)
  }
}

proof fn block_is_allowed(block: Block, original: Block, layout: Layout) {
  require holds_every_home(layout),
    is_housed(original, layout),
    takes_at_most(scratch_kept(layout), original, layout.homes)
  require is_rewritten(block, original, layout)
  claim are_allowed(block.instructions, layout) and selects_only(block.exit, layout.register_count)

  all_are_allowed(original, original.instructions.size, layout)
}

pub proof fn blocks_are_allowed(blocks: [Block], originals: [Block], layout: Layout) {
  require has_room(layout, originals), every block in originals { is_housed(block, layout) }
  require are_rewritten(blocks, originals, layout)
  require originals.size > 0,
    every block in originals { leads_only_below(block.exit, originals.size) }
  claim meaning.is_well_formed(blocks, layout.register_count + layout.slot_count)
  claim names_slots_only_in_moves(blocks, layout.register_count)

  prove every n, block in blocks {
    are_allowed(block.instructions, layout) and selects_only(block.exit, layout.register_count)
  } by {
    block_is_allowed(block, originals[n], layout)
  }
}

pub proof fn named_are_housed(blocks: [Block], layout: Layout) {
  require meaning.is_well_formed(blocks, layout.homes.size)
  require every v, home in layout.homes { home is not none or not fit_meaning.is_named(blocks, v) }
  claim every block in blocks { is_housed(block, layout) }
}
