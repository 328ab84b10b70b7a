// Finds a shader's clashes. It notes what each variable would overwrite, which is a clash in one
// direction, and then mirrors those so that each goes both ways.

part proofs/one_way

import masks
import ./clashes { Clashes, is_in_row, is_within_ends }
import ./live_sets { LiveSets }
import ./meaning { clash, holds_live, is_live, target_of, would_overwrite }
import ./shader { Block, Shader, Variable, entry_block }
import ./tiles
import ./word_sets { is_in, widened }

internal fn find_clashes(shader: Shader, sets: LiveSets) -> Clashes {
  proved require sets.describe(shader)
  claim result.variable_count() == shader.variable_names.size
  claim every a: Int {
    every b: Int { result.holds(a, b) == clash(shader.blocks, a, b) }
  }

  var found = OneWay(shader.variable_names.size, sets.used_words)
  found.add_stores(shader, sets)

  // A variable that's live at the entry gets its value from outside, as if it were written there.
  preset = sets.at_start(entry_block)
  for variable in preset.members() {
    invariant found.is_justified(shader.blocks)
      and found.has_stores_below(shader.blocks, shader.blocks.size)
    invariant every a: Int {
      if _rest.has_left(a) { preset.has(a) }
    }

    invariant every a: Int {
      every b: Int {
        if preset.has(a) and preset.has(b) and a != b { _rest.has_left(a) or found.has(a, b) }
      }
    }

    found.add(variable, preset.all_words(), Span {})
  }

  found.mirror()
}

// Row a has the variables that a would overwrite if they shared its register. A temporary only
// meets what's live between blocks, and its own block's other temporaries. So a row's members are
// all in its first shared_words, or in its group's span. A row starts with no words, and grows to
// have the shared ones or all of them.
type OneWay { rows: List<List<u64>>, shared_words: Size, spans: List<Span> }

// A range of words, which starts out empty.
type Span { start: Size = u32.max_value(), end: Size = 0 }

fn Span.cover(edit self, other: Span) {
  claim every word: Int {
    if (old self).covers(word) or other.covers(word) { @covers(word) }
  }

  @start = min(@start, other.start)
  @end = max(@end, other.end)
}

fn OneWay.new(variable_count: Size, shared_words: Size) -> OneWay {
  proved require shared_words <= (variable_count + 63) / 64
  claim result.is_in_shape() and result.shared_words == shared_words
  claim result.rows.size == variable_count
  claim every a: Int {
    every b: Int { not result.has(a, b) }
  }

  OneWay {
    rows: List.filled(variable_count, List<u64>()),
    shared_words,
    spans: List.filled(variable_count.ceil_div(64), Span {}),
  }
}

simd fn OneWay.add_stores(edit self, shader: Shader, sets: LiveSets) {
  proved require sets.describe(shader),
    @is_in_shape(),
    @shared_words == sets.used_words,
    @is_justified(shader.blocks)
  claim @is_in_shape() and @shared_words == sets.used_words and @rows.size == old @rows.size
  claim @is_justified(shader.blocks) and @has_stores_below(shader.blocks, shader.blocks.size)

  shared_words = sets.used_words
  var live = word_sets.empty(@rows.size)
  for number, block in shader.blocks {
    live[..shared_words].fill(0)

    sets.add_before_exit(edit live, shader, number)
    var span = Span {}
    if block.exit.selector() is some(selector) { span = span_of(selector, shared_words) }
    proof only_shared_are_live_out(sets, shader, number)
    for _index, instruction in reverse block.instructions {
      invariant @is_in_shape()
        and @shared_words == shared_words
        and is_confined(live, shared_words, span)
      invariant @is_justified(shader.blocks) and @has_stores_below(shader.blocks, number)
      invariant @has_stores_from(shader.blocks, number, _index)
      invariant holds_live(live, shader.blocks, number, _index)

      proof meaning.step_back_over(shader.blocks, number, _index)
      instruction.each_access_backward((variable, is_write) => {
        word_sets.step_back(edit live, variable, is_write)
        if is_write {
          @add(Int(variable), live, span)
        } else {
          span.cover(span_of(variable, shared_words))
        }
      })
    }
  }
}

fn span_of(variable: Variable, shared_words: Size) -> Span {
  word = Int(variable) / 64
  if word < shared_words { Span {} } else { Span { start: word, end: word + 1 } }
}

// Adds a set whose members are all in the shared words or in the span.
inline fn OneWay.add(edit self, a: Size, set: [u64], span: Span) {
  proved require @is_in_shape(), is_confined(set, @shared_words, span)
  claim @is_in_shape() and @shared_words == old @shared_words and @rows.size == old @rows.size
  claim every x: Int {
    every b: Int {
      @has(x, b) == ((old self).has(x, b) or (x == a and b != a and is_in(b, set)))
    }
  }

  shared_words = @shared_words
  @spans[a / 64].cover(span)
  var past_shared: u64 = 0
  for i in span.start..span.end {
    invariant past_shared != 0 or every done in span.start..i { done < set.size and set[done] == 0 }

    past_shared |= set[i]
  }

  prove past_shared != 0 or every b: Int {
    if is_in(b, set) { b < 64 * shared_words }
  }

  edit row = @row(a, past_shared != 0)
  spec before = row
  word_sets.add_all(edit row[..shared_words], set[..shared_words])
  proof word_sets.range_is_added(row, before, set, 0, shared_words)
  if past_shared != 0 {
    spec with_shared = row
    word_sets.add_all(edit row[span.start..span.end], set[span.start..span.end])
    proof word_sets.range_is_added(row, with_shared, set, span.start, span.end)
  }

  if a / 64 < row.size { word_sets.remove(edit row, a) }
}

inline fn OneWay.row(edit self, a: Size, needs_all_words: Bool) -> edit [u64] {
  size = if needs_all_words { @spans.size } else { @shared_words }
  if @rows[a].size < size { @rows[a] = widened(@rows[a], size) }
  @rows[a]
}

// Mirroring a bit at a time would miss the cache for each pair, so this mirrors 64 by 64 tiles.
simd fn OneWay.mirror(take self) -> Clashes {
  proved require @is_in_shape()
  claim result.variable_count() == @rows.size
  claim every a: Int {
    every b: Int { result.holds(a, b) == (@has(a, b) or @has(b, a)) }
  }

  spec original = self
  var both_ways = take self
  var ends = List.filled(both_ways.spans.size, Size(0))
  for down in 0..ends.size {
    invariant both_ways.is_mirrored(original, ends, down, 0, 0)

    span = both_ways.spans[down]
    for across in 0..both_ways.shared_words {
      invariant both_ways.is_mirrored(original, ends, down, across, 0)

      both_ways.mirror_tile(down, across, edit ends)
    }

    for across in span.start..span.end {
      invariant both_ways.is_mirrored(
        original,
        ends,
        down,
        original.shared_words,
        if span.start < span.end { across } else { 0 },
      )

      both_ways.mirror_tile(down, across, edit ends)
    }
  }

  Clashes(both_ways.rows, ends)
}

// Adds one tile's reflection to the tile that's opposite it, across the diagonal.
simd fn OneWay.mirror_tile(edit self, down: Size, across: Size, edit ends: [Size]) {
  claim @spans == old @spans and @shared_words == old @shared_words and @rows.size == old @rows.size
  claim every a: Int {
    every b: Int {
      @has(a, b)
        == ((old self).has(a, b) or (is_in_tile(b, a, down, across) and (old self).has(b, a)))
    }
  }

  claim every at in 0..ends.size { ends[at] >= (old ends)[at] }
  claim every a: Int {
    every b: Int {
      if is_in_tile(a, b, down, across) and (old self).has(a, b) {
        is_within_ends(ends, a, b) and is_within_ends(ends, b, a)
      }
    }
  }

  var tile = [u64(0); 64]
  for k, row in @rows[64 * down..].first_items(64) {
    if across < row.size { tile[k] = row[across] }
  }

  proof tile_is_read(@rows, tile, down, across)
  if tile.all(word => word == 0) { return }
  ends[down] = max(ends[down], across + 1)
  ends[across] = max(ends[across], down + 1)
  tiles.transpose(edit tile)
  var occupied = masks.bitmask_x64(k => tile[k] != 0)
  spec var next = 0
  while occupied != 0 {
    invariant every bit in 0..64 { has_bit(occupied, bit) == (bit >= next and tile[bit] != 0) }
    invariant has_tile_added(@rows, old @rows, tile, down, across, next)

    k = masks.first_set_bit(occupied)
    @add_word(64 * across + k, down, tile[k])
    spec next = k + 1
    occupied = masks.clear_first_set_bit(occupied)
  }
}

inline fn OneWay.add_word(edit self, a: Size, at: Size, word: u64) {
  claim @spans == old @spans and @shared_words == old @shared_words
  claim has_word_added(@rows, old @rows, a, at, word)

  edit row = @row(a, at >= @shared_words)
  row[at] |= word
}
