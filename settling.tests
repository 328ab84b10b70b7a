import random
import sim
import ./bands { band_size }
import ./shader { Shader }
import ./test/load/switches { Switches }
import ./test/load/trickles { trickle }
import ./word_sets

// What each block of a trickle does with the first band's variables.
fn first_band(shader: Shader) -> List<Cell> {
  var cells = List.filled(shader.blocks.size + 1, Cell {})
  for at, block in shader.blocks {
    for instruction in block.instructions {
      instruction.each_access((v, is_write) => {
        edit set = if is_write { cells[at].written } else { cells[at].live }
        if Int(v) < band_size { word_sets.add(edit set, Int(v)) }
      })
    }
  }

  cells
}

fn bytes_to_settle(graph: Graph, band: [Cell], copies: Size) -> Int {
  var cells = List<Cell>()
  for _ in 0..copies { cells.extend(band) }
  sim.bytes_allocated(() => settle_bands(graph, edit cells, band.size))
}

test "a job sets a search's room aside once, and only if a band needs it" {
  var rng = random.new(1)
  shader = Switches { count: 400, cases: 100, targets: :scattered }.added_to(trickle(500), edit rng)
  graph = Graph(shader.blocks)
  slow = first_band(shader)
  quick = List.filled(slow.size, Cell {})

  room = sim.bytes_allocated(() => { _ = Search(graph) })
  copies = each(1, 3)
  expect room > 0
  expect bytes_to_settle(graph, slow, copies) == bytes_to_settle(graph, quick, copies) + room
}
