// Settles every band of a flow, and shares that work among the cores.

part proofs/settling

import ./flow { Flow, chunk_of }
import ./graph { Graph }
import ./search { Search }
import ./shader { Block }
import ./worklist { Cell, Worklist, is_settled, keeps_track, settles }

// This is about the least work that's worth handing to another core.
const cells_per_job = 2000

pub fn settle(edit found: Flow, graph: Graph) {
  require found.cells_per_band == graph.nodes.size + 1
  claim if (old found).summarizes(graph.blocks) { found.is_settled_for(graph.blocks) }
  claim found == Flow { ..old found, cells: found.cells }

  settle_in_jobs(graph, edit found.cells, found.cells_per_band)
  prove if (old found).is_shaped_for(graph.blocks.size) {
    every band in 0..found.band_count {
      settles((old found).cells_of(band), found.cells_of(band), graph.blocks)
    }
  } by {
    prove every band in 0..found.band_count {
      settles((old found).cells_of(band), found.cells_of(band), graph.blocks)
    } by {
      each_band_settles(old found.cells, found.cells, graph.blocks, found.band_count, band)
    }
  }
}

fn settle_in_jobs(graph: Graph, edit cells: [Cell], cells_per_band: Size) {
  proved require cells_per_band == graph.nodes.size + 1
  claim if cells.size % cells_per_band == 0 { all_settle(old cells, cells, graph.blocks) }

  if cells.size <= cells_per_job { return settle_bands(graph, edit cells, cells_per_band) }

  cells.parallel_chunks(cells_per_job.round_up(cells_per_band), (start, edit some_bands) => {
    spec done = min(start, cells.size)

    invariant cells[done..] == (old cells)[done..]
    invariant if cells.size % cells_per_band == 0 { (cells.size - done) % cells_per_band == 0 }
    invariant if cells.size % cells_per_band == 0 {
      all_settle((old cells)[..done], cells[..done], graph.blocks)
    }

    spec (unsettled, earlier) = (some_bands, cells[..start])
    settle_bands(graph, edit some_bands, cells_per_band)
    spec end = start + some_bands.size
    proof if cells.size % cells_per_band == 0 {
      prove some_bands.size % cells_per_band == 0
      prove (old cells)[..end][start..] == unsettled
      runs_of_bands_join((old cells)[..end], earlier + some_bands, graph.blocks, start)
    }
  })
}

// Does one job. Its room is set aside here, and the loops over its bands are in the two functions
// that never allocate. Few graphs need a search, so that only gets its room if it's needed.
fn settle_bands(graph: Graph, edit cells: [Cell], cells_per_band: Size) {
  proved require cells_per_band == graph.nodes.size + 1
  claim if cells.size % cells_per_band == 0 { all_settle(old cells, cells, graph.blocks) }
  claim terminates

  var list = Worklist(graph.nodes.size), is_done = List.filled(cells.size / cells_per_band, false)
  sweep_bands(edit list, graph, edit cells, edit is_done)
  if is_done.has(false) {
    var search = Search(graph)
    finish_bands(edit search, graph, edit cells, is_done)
  }

  proof if cells.size % cells_per_band == 0 {
    done_bands_settle(graph, old cells, cells, is_done.size)
  }
}

// Sweeps each band, and notes whether that was enough to settle it.
fn sweep_bands(edit list: Worklist, graph: Graph, edit cells: [Cell], edit is_done: [Bool]) {
  proved require list.suits(graph.nodes.size), cells.size >= is_done.size * (graph.nodes.size + 1)
  claim every band in 0..is_done.size { has_advanced(graph, old cells, cells, band, is_done[band]) }

  claim never allocates

  for band in 0..is_done.size {
    invariant every b in 0..band { has_advanced(graph, old cells, cells, b, is_done[b]) }
    invariant every b in band..is_done.size {
      band_of(graph, cells, b) == band_of(graph, old cells, b)
    }

    spec before = cells
    is_done[band] = list.sweep(graph, edit cells.chunk(band, graph.nodes.size + 1))
    proof only_one_band_changed(graph, before, cells, band)
  }
}

fn finish_bands(edit search: Search, graph: Graph, edit cells: [Cell], is_done: [Bool]) {
  proved require search.suits(graph), cells.size >= is_done.size * (graph.nodes.size + 1)
  claim every band in 0..is_done.size {
    if is_done[band] {
      band_of(graph, cells, band) == band_of(graph, old cells, band)
    } else {
      has_advanced(graph, old cells, cells, band, true)
    }
  }

  claim never allocates

  for band in 0..is_done.size {
    invariant every b in 0..is_done.size {
      if b >= band or is_done[b] {
        band_of(graph, cells, b) == band_of(graph, old cells, b)
      } else {
        has_advanced(graph, old cells, cells, b, true)
      }
    }

    if is_done[band] { continue }

    spec before = cells
    search.finish(graph, edit cells.chunk(band, graph.nodes.size + 1))
    proof only_one_band_changed(graph, before, cells, band)
  }
}
