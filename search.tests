import random
import ./samples/samples { empty_block }
import ./shader { BlockId }

// Most edges are short, so that paths are long, and the rest can cross several words of blocks.
fn random_blocks(count: Size, edit rng: random.Rng) -> List<Block> {
  List.filled_by(count, at => {
    next = List.filled_by(rng.below(5), _ => {
      BlockId((at + rng.below(if rng.below(4) == 0 { count } else { 4 })) % count)
    })

    empty_block(next)
  })
}

fn random_band(max_members: Size, edit rng: random.Rng) -> bands.Band {
  var band = bands.empty
  for _ in 0..rng.below(max_members + 1) { word_sets.add(edit band, rng.below(band_size)) }
  band
}

fn plainly_settled(blocks: [Block], start: [Cell]) -> List<Cell> {
  var cells = copy start
  loop {
    before = copy cells
    for at, block in blocks {
      block.exit.each_successor(next => {
        passed = bands.without(before[Int(next)].live, before[at].written)
        cells[at].live = bands.union(cells[at].live, passed)
      })
    }

    if cells == before { return cells }
  }
}

test "a search finds what sweeping until nothing moves would, in any graph" (seed: u32) {
  var rng = random.new(seed)
  blocks = random_blocks(each(1, 5, 64, 65, 150), edit rng)
  var cells =
    blocks.map(_ => Cell { live: random_band(4, edit rng), written: random_band(100, edit rng) })
  cells.push(Cell {})

  expected = plainly_settled(blocks, cells)
  graph = Graph(blocks)
  var search = Search(graph)
  search.finish(graph, edit cells)
  expect cells == expected
}
