// Why a fitted shader's runs agree with the original's. Between one original instruction and the
// next, each live variable's value is in its home. Scratch is nobody's home, so loads spoil
// nothing. And scratch really has each value that it's taken to, so a spare load would change
// nothing.

part of proved

spec fn is_sound(layout: Layout, blocks: [Block]) -> Bool {
  homes = layout.homes
  moves.has_room(layout, blocks)
    and (every block in blocks { moves.is_housed(block, layout) })
    and keeps_scratch_apart(layout)
    and every a in 0..homes.size {
      every b in 0..homes.size { homes[a] != homes[b] or not meaning.clash(blocks, a, b) }
    }
}

spec fn keeps_scratch_apart(layout: Layout) -> Bool {
  (every j in 0..layout.scratch.size {
    every i in 0..j { layout.scratch[i] != layout.scratch[j] }
  })
    and every home in layout.homes {
      every register in layout.scratch { not fit_meaning.is_in_register(home, register) }
    }
}

spec fn Machine.mirrors(
  self,
  plain: Machine,
  layout: Layout,
  blocks: [Block],
  block: Int,
  index: Int,
) -> Bool {
  opaque
  identical(@seen, plain.seen) and every v in 0..layout.homes.size {
    if moves.has_home(v, layout) and meaning.is_live(blocks, block, index, v) {
      identical(@at(moves.home_number(v, layout)), plain.at(v))
    }
  }
}

spec fn Machine.has_the_held(
  self,
  plain: Machine,
  layout: Layout,
  blocks: [Block],
  block: Int,
  index: Int,
) -> Bool {
  opaque
  every n in 0..moves.scratch_kept(layout) {
    every v: Variable {
      if held.is_held(blocks, layout.homes, block, index, n, v) {
        identical(@at(layout.scratch[n]), plain.at(Int(v)))
      }
    }
  }
}

spec fn Machine.has_the_spare(
  self,
  plain: Machine,
  wanted: [Variable],
  spare: [Bool],
  layout: Layout,
) -> Bool {
  wanted.size <= moves.scratch_kept(layout) and every n, v in wanted {
    if spare.get(n) == true { identical(@at(layout.scratch[n]), plain.at(Int(v))) }
  }
}

// Whether scratch has the wanted variables before end, and is otherwise as it was.
spec fn Machine.has_loaded(
  self,
  earlier: Machine,
  plain: Machine,
  wanted: [Variable],
  end: Int,
  layout: Layout,
) -> Bool {
  every n in 0..moves.scratch_kept(layout) {
    register = layout.scratch[n]
    identical(
      @at(register),
      if n < min(end, wanted.size) { plain.at(Int(wanted[n])) } else { earlier.at(register) },
    )
  }
}

// Whether scratch is as it was once the operands were loaded, apart from the result that's stored.
spec fn Machine.keeps_scratch(
  self,
  ready: Machine,
  plain: Machine,
  instruction: Instruction,
  layout: Layout,
) -> Bool {
  every n in 0..moves.scratch_kept(layout) {
    register = layout.scratch[n]
    is_result = held.stores_from(instruction, layout.homes, n) and instruction is not :move(_, _)
    identical(
      @at(register),
      if is_result { plain.result_of(instruction) } else { ready.at(register) },
    )
  }
}

// Whether it's the earlier machine, apart perhaps from scratch and one variable's home.
spec fn Machine.keeps_homes(self, earlier: Machine, layout: Layout, except: Int) -> Bool {
  every v in 0..layout.homes.size {
    number = moves.home_number(v, layout)
    if moves.has_home(v, layout) and number != moves.home_number(except, layout) {
      identical(@at(number), earlier.at(number))
    }
  }
}

proof fn doing_joins(machine: Machine, first: [Instruction], second: [Instruction]) {
  decreases second.size
  claim identical(machine.doing_all(first + second), machine.doing_all(first).doing_all(second))

  if second.size > 0 { doing_joins(machine, first, second[..second.size - 1]) }
}

proof fn loads_fill_scratch(
  machine: Machine,
  plain: Machine,
  loaded: [Variable],
  spare: [Bool],
  end: Int,
  layout: Layout,
) {
  require moves.holds_every_home(layout), keeps_scratch_apart(layout)
  require 0 <= end <= loaded.size, machine.has_the_spare(plain, loaded, spare, layout)
  require every v in loaded {
    moves.has_slot(Int(v), layout.homes)
      and identical(machine.at(moves.home_number(Int(v), layout)), plain.at(Int(v)))
  }

  decreases end

  spec after = machine.doing_all(moves.loads(loaded, spare, end, layout))
  claim identical(after.seen, machine.seen) and after.keeps_homes(machine, layout, -1)
  claim after.has_loaded(machine, plain, loaded, end, layout)

  if end > 0 {
    loads_fill_scratch(machine, plain, loaded, spare, end - 1, layout)
  }
}

spec fn Machine.loading(self, instruction: Instruction, spare: [Bool], layout: Layout) -> Machine {
  wanted = held.wanted_by(instruction, layout.homes)
  @doing_all(moves.loads(wanted, spare, wanted.size, layout))
}

// Whether the instruction's work has been done, and nothing else that matters has changed.
spec fn Machine.has_done(
  self,
  earlier: Machine,
  plain: Machine,
  instruction: Instruction,
  layout: Layout,
) -> Bool {
  target = target_of(instruction)
  identical(@seen, plain.doing(instruction).seen)
    and @keeps_homes(earlier, layout, target)
    and (target < 0
      or identical(@at(moves.home_number(target, layout)), plain.result_of(instruction)))
}

spec fn Machine.is_ready(
  self,
  plain: Machine,
  instruction: Instruction,
  spare: [Bool],
  layout: Layout,
) -> Bool {
  moves.holds_every_home(layout)
    and keeps_scratch_apart(layout)
    and moves.has_homes(instruction, layout)
    and moves.scratch_taken(instruction, layout.homes) <= moves.scratch_kept(layout)
    and identical(@seen, plain.seen)
    and @has_the_spare(plain, held.wanted_by(instruction, layout.homes), spare, layout)
    and every v in moves.operands(instruction) {
      identical(@at(moves.home_number(Int(v), layout)), plain.at(Int(v)))
    }
}

proof fn move_is_done(
  machine: Machine,
  plain: Machine,
  target: Variable,
  source: Variable,
  spare: [Bool],
  layout: Layout,
) {
  spec instruction = Instruction.move(target, source)

  require machine.is_ready(plain, instruction, spare, layout)

  spec after = machine.doing_all(moves.rewritten(instruction, spare, layout))
  claim after.has_done(machine, plain, instruction, layout)
  claim after.keeps_scratch(machine.loading(instruction, spare, layout), plain, instruction, layout)
}

proof fn renaming_keeps_the_result(
  machine: Machine,
  plain: Machine,
  instruction: Instruction,
  loaded: [Variable],
  layout: Layout,
) {
  require every v in moves.operands(instruction) {
    identical(machine.at(Int(moves.read_from(v, loaded, layout))), plain.at(Int(v)))
  }

  spec renamed = moves.renamed(instruction, loaded, layout)
  spec target = target_of(instruction)
  claim identical(machine.result_of(renamed), plain.result_of(instruction))
  claim target_of(renamed)
    == if target < 0 { -1 } else { Int(moves.held_in(moves.numbered(target), layout)) }
}

proof fn operation_is_done(
  machine: Machine,
  plain: Machine,
  instruction: Instruction,
  spare: [Bool],
  layout: Layout,
) {
  require machine.is_ready(plain, instruction, spare, layout), instruction is not :move(_, _)

  spec after = machine.doing_all(moves.rewritten(instruction, spare, layout))
  claim after.has_done(machine, plain, instruction, layout)
  claim after.keeps_scratch(machine.loading(instruction, spare, layout), plain, instruction, layout)

  spec loaded = moves.to_load(moves.operands(instruction), layout.homes)
  spec loads = moves.loads(loaded, spare, loaded.size, layout)
  spec renamed = moves.renamed(instruction, loaded, layout)
  spec stores = moves.stores(instruction, layout)
  spec ready = machine.doing_all(loads)
  loads_fill_scratch(machine, plain, loaded, spare, loaded.size, layout)

  renaming_keeps_the_result(ready, plain, instruction, loaded, layout)
  doing_joins(machine, loads + [renamed], stores)
  result_is_stored(ready, plain, instruction, renamed, layout)
}

proof fn result_is_stored(
  machine: Machine,
  plain: Machine,
  instruction: Instruction,
  renamed: Instruction,
  layout: Layout,
) {
  spec target = target_of(instruction)

  require moves.holds_every_home(layout), keeps_scratch_apart(layout)
  require target < 0 or moves.has_home(target, layout)
  require moves.scratch_kept(layout) > 0 or not moves.has_slot(target, layout.homes)
  require identical(machine.seen, plain.seen),
    identical(machine.result_of(renamed), plain.result_of(instruction))
  require target_of(renamed)
    == if target < 0 { -1 } else { Int(moves.held_in(moves.numbered(target), layout)) }

  require instruction is not :move(_, _)

  spec after = machine.doing(renamed).doing_all(moves.stores(instruction, layout))
  claim after.has_done(machine, plain, instruction, layout)
  claim after.keeps_scratch(machine, plain, instruction, layout)
}

proof fn spare_are_there(
  machine: Machine,
  plain: Machine,
  layout: Layout,
  blocks: [Block],
  block: Int,
  index: Int,
) {
  require 0 <= block < blocks.size, machine.has_the_held(plain, layout, blocks, block, index)

  spec wanted = held.wanted_at(blocks[block], index, layout.homes)

  require wanted.size <= moves.scratch_kept(layout)

  claim machine.has_the_spare(
    plain,
    wanted,
    moves.spare_at(blocks, layout.homes, block, index),
    layout,
  )
}

// An exit is the case in which there's no instruction, and nothing happens after the loads.
proof fn held_are_still_there(
  after: Machine,
  ready: Machine,
  machine: Machine,
  plain: Machine,
  layout: Layout,
  blocks: [Block],
  block: Int,
  index: Int,
) {
  require 0 <= block < blocks.size,
    0 <= index,
    machine.has_the_held(plain, layout, blocks, block, index)

  spec wanted = held.wanted_at(blocks[block], index, layout.homes)
  spec own = blocks[block].instructions.get(index)

  require ready.has_loaded(machine, plain, wanted, wanted.size, layout)
  require if own is some(instruction) {
    after.keeps_scratch(ready, plain, instruction, layout)
  } else {
    identical(after, ready)
  }

  spec plain_after = if own is some(instruction) { plain.doing(instruction) } else { plain }
  claim after.has_the_held(plain_after, layout, blocks, block, index + 1)

  // What's held afterward was just stored, or was there after the loads and hasn't been written.
  prove every n in 0..moves.scratch_kept(layout) {
    every v: Variable {
      if held.is_held(blocks, layout.homes, block, index + 1, n, v) {
        identical(after.at(layout.scratch[n]), plain_after.at(Int(v)))
      }
    }
  }
}

proof fn held_are_handed_on(
  machine: Machine,
  plain: Machine,
  layout: Layout,
  blocks: [Block],
  block: Int,
  next: Int,
) {
  require 0 <= block < blocks.size, 0 <= next < blocks.size, leads_to(blocks[block].exit, next)
  require machine.has_the_held(plain, layout, blocks, block, held.end_of(blocks[block]))
  claim machine.leaving(moves.renamed_exit(blocks[block].exit, layout))
    .has_the_held(plain.leaving(blocks[block].exit), layout, blocks, next, 0)

  // If the next block starts with anything, this one is its only way in.
  prove every n in 0..moves.scratch_kept(layout) {
    every v: Variable {
      if held.is_held(blocks, layout.homes, next, 0, n, v) {
        held.is_held(blocks, layout.homes, block, held.end_of(blocks[block]), n, v)
      }
    }
  }
}

proof fn fitted_steps_agree(
  blocks: [Block],
  layout: Layout,
  block: Int,
  index: Int,
  machine: Machine,
  plain: Machine,
) {
  require is_sound(layout, blocks),
    0 <= block < blocks.size,
    0 <= index < blocks[block].instructions.size
  require machine.mirrors(plain, layout, blocks, block, index),
    machine.has_the_held(plain, layout, blocks, block, index)

  spec instruction = blocks[block].instructions[index]
  spec spare = moves.spare_at(blocks, layout.homes, block, index)
  spec after = machine.doing_all(moves.rewritten(instruction, spare, layout))
  claim after.mirrors(plain.doing(instruction), layout, blocks, block, index + 1)
  claim after.has_the_held(plain.doing(instruction), layout, blocks, block, index + 1)

  meaning.step_back_over(blocks, block, index)
  spare_are_there(machine, plain, layout, blocks, block, index)

  if instruction is :move(target, source) {
    move_is_done(machine, plain, target, source, spare, layout)
  } else {
    operation_is_done(machine, plain, instruction, spare, layout)
  }

  spec wanted = held.wanted_by(instruction, layout.homes)
  loads_fill_scratch(machine, plain, wanted, spare, wanted.size, layout)
  held_are_still_there(
    after,
    machine.loading(instruction, spare, layout),
    machine,
    plain,
    layout,
    blocks,
    block,
    index,
  )

  // What's live afterward clashes with the target, and so is in another home.
  meaning.store_would_overwrite(blocks, block, index)
  spec target = target_of(instruction)
  prove every v in 0..layout.homes.size {
    if v != target and moves.has_home(v, layout) and meaning.is_live(blocks, block, index + 1, v) {
      moves.home_number(v, layout) != moves.home_number(target, layout)
    }
  }
}

proof fn fitted_instructions_agree(
  blocks: [Block],
  layout: Layout,
  block: Int,
  end: Int,
  machine: Machine,
  plain: Machine,
) {
  require is_sound(layout, blocks),
    0 <= block < blocks.size,
    0 <= end <= blocks[block].instructions.size
  require machine.mirrors(plain, layout, blocks, block, 0),
    machine.has_the_held(plain, layout, blocks, block, 0)
  decreases end

  spec instructions = blocks[block].instructions
  spec after = machine.doing_all(moves.all_rewritten(blocks, block, end, layout))
  claim after.mirrors(plain.doing_all(instructions[..end]), layout, blocks, block, end)
  claim after.has_the_held(plain.doing_all(instructions[..end]), layout, blocks, block, end)

  if end > 0 {
    spec earlier = moves.all_rewritten(blocks, block, end - 1, layout)
    fitted_instructions_agree(blocks, layout, block, end - 1, machine, plain)
    fitted_steps_agree(
      blocks,
      layout,
      block,
      end - 1,
      machine.doing_all(earlier),
      plain.doing_all(instructions[..end - 1]),
    )
    spec spare = moves.spare_at(blocks, layout.homes, block, end - 1)
    doing_joins(machine, earlier, moves.rewritten(instructions[end - 1], spare, layout))
  }
}

proof fn fitted_exits_agree(
  blocks: [Block],
  layout: Layout,
  block: Int,
  machine: Machine,
  plain: Machine,
) {
  require is_sound(layout, blocks), 0 <= block < blocks.size
  require machine.mirrors(plain, layout, blocks, block, blocks[block].instructions.size)
  require machine.has_the_held(plain, layout, blocks, block, blocks[block].instructions.size)

  spec exit = blocks[block].exit
  spec loads = moves.loads_for_exit(blocks, block, layout)
  spec after = machine.doing_all(loads).leaving(moves.renamed_exit(exit, layout))
  claim identical(after.seen, plain.leaving(exit).seen)
  claim every next in 0..blocks.size {
    if leads_to(exit, next) {
      after.mirrors(plain.leaving(exit), layout, blocks, next, 0)
        and after.has_the_held(plain.leaving(exit), layout, blocks, next, 0)
    }
  }

  spec end = blocks[block].instructions.size
  spec wanted = held.wanted_by_exit(exit, layout.homes)
  spec spare = moves.spare_at(blocks, layout.homes, block, end)
  spec ready = machine.doing_all(loads)
  meaning.step_back_over_exit(blocks, block)
  spare_are_there(machine, plain, layout, blocks, block, end)
  loads_fill_scratch(machine, plain, wanted, spare, wanted.size, layout)
  held_are_still_there(ready, ready, machine, plain, layout, blocks, block, end)
  prove every next in 0..blocks.size {
    if leads_to(exit, next) {
      after.has_the_held(plain.leaving(exit), layout, blocks, next, 0)
    }
  } by {
    held_are_handed_on(ready, plain, layout, blocks, block, next)
  }
}

proof fn fitted_runs_agree(
  fitted: [Block],
  blocks: [Block],
  layout: Layout,
  route: [u32],
  start: Machine,
  plain_start: Machine,
) {
  require is_sound(layout, blocks),
    moves.are_rewritten(fitted, blocks, layout),
    is_route(blocks, route)
  require start.mirrors(plain_start, layout, blocks, 0, 0)
  decreases route.size

  spec (end, plain_end) =
    (run_as_written(fitted, route, start), run_as_written(blocks, route, plain_start))
  spec block = Int(route[route.size - 1])
  claim identical(end.seen, plain_end.seen)
  claim every next in 0..blocks.size {
    if leads_to(blocks[block].exit, next) {
      end.mirrors(plain_end, layout, blocks, next, 0)
        and end.has_the_held(plain_end, layout, blocks, next, 0)
    }
  }

  spec earlier = route[..route.size - 1]
  if earlier.size > 0 {
    fitted_runs_agree(fitted, blocks, layout, earlier, start, plain_start)
  }

  spec (before, plain_before) =
    (run_as_written(fitted, earlier, start), run_as_written(blocks, earlier, plain_start))
  spec instructions = blocks[block].instructions
  spec rewritten = moves.all_rewritten(blocks, block, instructions.size, layout)
  fitted_instructions_agree(blocks, layout, block, instructions.size, before, plain_before)
  fitted_exits_agree(
    blocks,
    layout,
    block,
    before.doing_all(rewritten),
    plain_before.doing_all(instructions),
  )
  doing_joins(before, rewritten, moves.loads_for_exit(blocks, block, layout))
}
