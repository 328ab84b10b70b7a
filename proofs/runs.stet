// Why runs agree. One machine runs the original, with a register for each variable. The other skips
// some useless stores and shares registers, and both always have the same value for what's needed.

part of proved

spec fn Machine.agrees(
  self,
  plain: Machine,
  shader: Shader,
  registers: [Int],
  block: Int,
  index: Int,
) -> Bool {
  opaque
  count = shader.variable_names.size
  identical(@seen, plain.seen) and every v in 0..count {
    if meaning.is_needed(shader.blocks, block, index, v) {
      identical(@value_of(v, registers), plain.value_of(v, range_list(0, count)))
    }
  }
}

spec fn is_safe(shader: Shader, dropped: [Place], registers: [Int]) -> Bool {
  count = shader.variable_names.size
  registers.size == count
    and (every place in dropped {
      meaning.is_useless_store(shader.blocks, Int(place.block), place.index)
    })
    and every a in 0..count {
      every b in 0..count {
        registers[a] != registers[b] or not meaning.clash(shader.blocks, a, b)
      }
    }
}

proof fn steps_agree(
  shader: Shader,
  dropped: [Place],
  registers: [Int],
  block: Int,
  index: Int,
  machine: Machine,
  plain: Machine,
) {
  require is_safe(shader, dropped, registers),
    0 <= block < shader.blocks.size,
    0 <= index < shader.blocks[block].instructions.size
  require machine.agrees(plain, shader, registers, block, index)

  spec instruction = shader.blocks[block].instructions[index]
  spec separate = range_list(0, shader.variable_names.size)
  spec next = if meaning.is_listed(dropped, block, index) {
    machine
  } else {
    machine.after(instruction, registers)
  }

  claim next.agrees(plain.after(instruction, separate), shader, registers, block, index + 1)

  meaning.needs_step_back_over(shader.blocks, block, index)

  // What's needed is live, so it clashes with this store's variable and is in another register.
  meaning.needed_is_live(shader.blocks, block, index + 1)
}

proof fn instructions_agree(
  shader: Shader,
  dropped: [Place],
  registers: [Int],
  block: Int,
  end: Int,
  machine: Machine,
  plain: Machine,
) {
  require is_safe(shader, dropped, registers),
    0 <= block < shader.blocks.size,
    0 <= end <= shader.blocks[block].instructions.size
  require machine.agrees(plain, shader, registers, block, 0)
  decreases end

  spec instructions = shader.blocks[block].instructions
  spec separate = range_list(0, shader.variable_names.size)
  claim machine.after_all(meaning.kept(instructions, end, block, dropped), registers)
    .agrees(plain.after_all(instructions[..end], separate), shader, registers, block, end)

  if end > 0 {
    instructions_agree(shader, dropped, registers, block, end - 1, machine, plain)
    spec before = machine.after_all(meaning.kept(instructions, end - 1, block, dropped), registers)
    steps_agree(
      shader,
      dropped,
      registers,
      block,
      end - 1,
      before,
      plain.after_all(instructions[..end - 1], separate),
    )
  }
}

proof fn exits_agree(
  shader: Shader,
  registers: [Int],
  block: Int,
  machine: Machine,
  plain: Machine,
) {
  require 0 <= block < shader.blocks.size
  require machine.agrees(plain, shader, registers, block, shader.blocks[block].instructions.size)

  spec exit = shader.blocks[block].exit
  spec (after, plain_after) = (
    machine.after_exit(exit, registers),
    plain.after_exit(exit, range_list(0, shader.variable_names.size)),
  )
  claim identical(after.seen, plain_after.seen)
  claim every next in 0..shader.blocks.size {
    if leads_to(exit, next) { after.agrees(plain_after, shader, registers, next, 0) }
  }

  meaning.needs_step_back_over_exit(shader.blocks, block)
}

proof fn runs_agree(
  shader: Shader,
  stripped: [Block],
  dropped: [Place],
  route: [u32],
  registers: [Int],
  start: Machine,
  plain_start: Machine,
) {
  require is_safe(shader, dropped, registers),
    meaning.are_without(stripped, shader.blocks, dropped),
    is_route(shader.blocks, route)
  require start.agrees(plain_start, shader, registers, 0, 0)
  decreases route.size

  spec separate = range_list(0, shader.variable_names.size)
  spec (end, plain_end) =
    (run(stripped, route, registers, start), run(shader.blocks, route, separate, plain_start))
  spec block = Int(route[route.size - 1])
  claim identical(end.seen, plain_end.seen)
  claim every next in 0..shader.blocks.size {
    if leads_to(shader.blocks[block].exit, next) {
      end.agrees(plain_end, shader, registers, next, 0)
    }
  }

  spec earlier = route[..route.size - 1]
  if earlier.size > 0 {
    runs_agree(shader, stripped, dropped, earlier, registers, start, plain_start)
  }

  spec (before, plain_before) =
    (run(stripped, earlier, registers, start), run(shader.blocks, earlier, separate, plain_start))
  spec instructions = shader.blocks[block].instructions
  instructions_agree(shader, dropped, registers, block, instructions.size, before, plain_before)
  exits_agree(
    shader,
    registers,
    block,
    before.after_all(stripped[block].instructions, registers),
    plain_before.after_all(instructions, separate),
  )
}

proof fn loading_keeps_values(registers: [Int], end: Int, only: BitSet?) {
  require 0 <= end <= registers.size <= 1 << 56
  require every a in 0..registers.size {
    every b in 0..a {
      registers[a] != registers[b] or (only is some(set) and not (set.has(a) and set.has(b)))
    }
  }

  decreases end

  spec machine = loaded(registers, end, only)
  claim machine.seen.size == 0
  claim every v in 0..end {
    (only is some(set) and not set.has(v))
      or identical(machine.value_of(v, registers), Value.given(v))
  }

  if end > 0 { loading_keeps_values(registers, end - 1, only) }
}

proof fn nothing_dropped_keeps_all(instructions: [Instruction], end: Int, block: Int) {
  require 0 <= end <= instructions.size
  decreases end
  claim identical(meaning.kept(instructions, end, block, []), instructions[..end])

  if end > 0 { nothing_dropped_keeps_all(instructions, end - 1, block) }
}

proof fn sharing_agrees(shader: Shader, registers: [Int], route: [u32], preset: BitSet) {
  require is_safe(shader, [], registers), is_route(shader.blocks, route)
  require every v: Int { preset.has(v) == meaning.is_live(shader.blocks, 0, 0, v) }

  spec count = shader.variable_names.size
  spec separate = range_list(0, count)
  spec (start, plain_start) = (loaded(registers, count, preset), loaded(separate, count, none))
  claim can_share(shader, registers, preset, route)

  meaning.needed_is_live(shader.blocks, 0, 0)
  loading_keeps_values(registers, count, preset)
  loading_keeps_values(separate, count, none)
  prove every n, block in shader.blocks {
    identical(meaning.kept(block.instructions, block.instructions.size, n, []), block.instructions)
  } by {
    nothing_dropped_keeps_all(block.instructions, block.instructions.size, n)
  }

  runs_agree(shader, shader.blocks, [], route, registers, start, plain_start)
}
