// The liveness of every band at the start of every block.

part proofs/flow

import ./bands { Band, band_size }
import ./meaning { is_live, reads_first }
import ./shader { Block, Shader }
import ./word_sets { is_in }
import ./worklist { Cell, is_exact, is_summary }

// Each variable that might be live between blocks has a column, which is its bit among the bands.
// It's the same bit for every block.
pub data Flow {
  // Each band has a cell for each block, and then one for the end of a run.
  cells: List<Cell>,
  cells_per_band: Size,
  band_count: Size,
  // The variable in each column, or none if each variable's column is its own number.
  variables: List<u32>?,
  // Each variable that has a column is below this.
  variable_limit: Size,
}

// The items that chunk gives, or none if they aren't all there.
pub spec fn chunk_of<T: Exact>(items: [T], number: Int, size: Int) -> [T] {
  opaque
  if number < 0 or size < 0 or number * size + size > items.size { return [] }
  items[number * size..number * size + size]
}

pub spec fn Flow.cells_of(self, band: Int) -> [Cell] { chunk_of(@cells, band, @cells_per_band) }

// A column that's left over stands for -1, which nothing reads or writes.
pub spec fn variable_in(variables: List<u32>?, column: Int) -> Int {
  listed = variables else return column
  if 0 <= column < listed.size { Int(listed[column]) } else { -1 }
}

pub spec fn Flow.is_shaped_for(self, block_count: Int) -> Bool {
  column_count = if @variables is some(variables) { variables.size } else { @variable_limit }
  @cells_per_band == block_count + 1
    and @band_count == (column_count + band_size - 1) / band_size
    and @cells.size == @band_count * @cells_per_band
}

// Whether each variable that some block reads before writing it has a column, and none has two.
pub spec fn Flow.has_columns_for(self, blocks: [Block]) -> Bool {
  are_columns_for(blocks, @variables, @variable_limit)
}

pub spec fn are_columns_for(blocks: [Block], variables: List<u32>?, limit: Int) -> Bool {
  (every block in blocks {
    every v: Int {
      if reads_first(block, 0, v) {
        0 <= v < limit
          and if variables is some(listed) {
            any other in listed { Int(other) == v }
          } else {
            true
          }
      }
    }
  })
    and if variables is some(listed) {
      are_distinct(listed) and every v in listed { v < limit }
    } else {
      true
    }
}

pub spec fn are_distinct(variables: [u32]) -> Bool {
  every j in 0..variables.size {
    every i in 0..j { variables[i] != variables[j] }
  }
}

// Whether it's ready to be settled, with what each block reads and writes in every column.
pub spec fn Flow.summarizes(self, blocks: [Block]) -> Bool {
  @is_shaped_for(blocks.size) and @has_columns_for(blocks) and every band in 0..@band_count {
    every bit in 0..band_size {
      is_summary(@cells_of(band), bit, blocks, variable_in(@variables, band_size * band + bit))
    }
  }
}

// Whether each column's bit is set just where its variable is live.
pub spec fn Flow.is_settled_for(self, blocks: [Block]) -> Bool {
  @is_shaped_for(blocks.size) and @has_columns_for(blocks) and every band in 0..@band_count {
    every bit in 0..band_size {
      is_exact(@cells_of(band), bit, blocks, variable_in(@variables, band_size * band + bit))
    }
  }
}

pub fn Flow.new(
  block_count: Size,
  variable_limit: Size,
  take variables: List<u32>? = none,
) -> Flow {
  claim result.is_shaped_for(block_count)
  claim result.variables == variables and result.variable_limit == variable_limit
  claim every cell in result.cells { cell == Cell {} }

  band_count = (variables?.size else variable_limit).ceil_div(band_size)
  cells = List.filled(band_count * (block_count + 1), Cell {})
  Flow { cells, cells_per_band: block_count + 1, band_count, variables, variable_limit }
}

pub fn Flow.band(self, number: Size) -> edit [Cell] { @cells.chunk(number, @cells_per_band) }

pub inline fn Flow.live(self, band: Size, block: Int) -> Band {
  claim result == @live_at(band, block)

  @cells[band * @cells_per_band + block].live
}
