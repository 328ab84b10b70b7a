// Why bands can be settled side by side.

part of flow

// Whether these are whole bands, before and after each of them was settled.
spec fn all_settle(before: [Cell], after: [Cell], blocks: [Block]) -> Bool {
  decreases before.size

  if before.size != after.size { return false }
  last = before.size - (blocks.size + 1)
  if last < 0 { return before.size == 0 }
  settles(before[last..], after[last..], blocks)
    and all_settle(before[..last], after[..last], blocks)
}

proof fn runs_of_bands_join(before: [Cell], after: [Cell], blocks: [Block], middle: Int) {
  require before.size == after.size, 0 <= middle <= before.size
  require all_settle(before[..middle], after[..middle], blocks)
  require all_settle(before[middle..], after[middle..], blocks)
  decreases before.size
  claim all_settle(before, after, blocks)

  spec last = before.size - (blocks.size + 1)
  if middle < before.size {
    runs_of_bands_join(before[..last], after[..last], blocks, middle)
  }
}

proof fn each_band_settles(before: [Cell], after: [Cell], blocks: [Block], count: Int, band: Int) {
  spec size = blocks.size + 1

  require all_settle(before, after, blocks), before.size == count * size, 0 <= band < count
  decreases count

  claim settles(chunk_of(before, band, size), chunk_of(after, band, size), blocks)

  spec last = before.size - size
  if band < count - 1 {
    each_band_settles(before[..last], after[..last], blocks, count - 1, band)
  }
}

pub proof fn chunk_is_there<T: Exact>(items: [T], count: Int, size: Int, number: Int) {
  require items.size == count * size, size >= 0, 0 <= number < count
  claim 0 <= number * size and number * size + size <= items.size
  claim identical(chunk_of(items, number, size), items[number * size..number * size + size])
}
