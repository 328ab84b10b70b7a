import random
import ./bit_set { BitSet }

test "a clash in either direction is one in both, on each side of a tile's edge" {
  size = each(0, 1, 63, 64, 65, 128, 150)
  var rng = random.new(size), one_way = List.filled(size, BitSet(size))
  for edit row in one_way {
    for b in 0..size {
      if rng.below(4) == 0 { row.add(b) }
    }
  }

  words = size.ceil_div(64)
  shared_words = each(0..=words)
  var rows = OneWay(size, shared_words)
  for a, row in one_way {
    rows.add(a, row.all_words(), Span { start: shared_words, end: words })
  }

  clashes = rows.mirror()
  for a in 0..size {
    expected =
      List.filled_by(size, b => b).filter(b => a != b and (one_way[a].has(b) or one_way[b].has(a)))

    expect clashes.of(Variable(a)).members().list() == expected
  }
}
