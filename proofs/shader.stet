// Why removing instructions keeps just the others.

part of shader

// What a block looks like when remove_in_order is about to remove places[n].
spec fn is_partly_removed(
  instructions: [Instruction],
  original: [Instruction],
  block: Int,
  places: [Place],
  n: Int,
  gap: Int,
) -> Bool {
  if not (0 <= n < places.size) or block < Int(places[n].block) {
    return identical(instructions, kept(original, original.size, block, places))
  }

  index = places[n].index
  if block > Int(places[n].block) or index > original.size {
    return identical(instructions, original)
  }

  instructions.size == original.size
    and 0 <= gap <= index
    and identical(instructions[..index - gap], kept(original, index, block, places))
    and every i in index..original.size { identical(instructions[i], original[i]) }
}

proof fn unlisted_run_is_kept(
  original: [Instruction],
  block: Int,
  places: [Place],
  start: Int,
  end: Int,
) {
  require 0 <= start <= end <= original.size
  require every place in places {
    Int(place.block) != block or not (start <= place.index < end)
  }

  decreases end
  claim identical(
    kept(original, end, block, places),
    kept(original, start, block, places) + original[start..end],
  )

  if start < end {
    unlisted_run_is_kept(original, block, places, start, end - 1)
  }
}

// No block between the one of places[n - 1] and the one of places[n] has anything to remove.
proof fn next_block_is_ready(original: [Instruction], block: Int, places: [Place], n: Int) {
  require is_in_order(places), 0 <= n <= places.size
  require n == 0 or Int(places[n - 1].block) < block
  claim is_partly_removed(original, original, block, places, n, 0)

  if n == places.size or block < Int(places[n].block) {
    unlisted_run_is_kept(original, block, places, 0, original.size)
  }
}

proof fn order_is_ignored(original: [Instruction], end: Int, block: Int, a: [Place], b: [Place]) {
  require every place in a { b.has(place) }, every place in b { a.has(place) }
  decreases max(end, 0)
  claim identical(kept(original, end, block, a), kept(original, end, block, b))

  if end > 0 { order_is_ignored(original, end - 1, block, a, b) }
}

proof fn kept_are_originals(
  original: [Instruction],
  end: Int,
  block: Int,
  places: [Place],
  count: Int,
) {
  require every instruction in original { uses_only(instruction, count) }
  decreases max(end, 0)
  claim every instruction in kept(original, end, block, places) { uses_only(instruction, count) }

  if end > 0 { kept_are_originals(original, end - 1, block, places, count) }
}
