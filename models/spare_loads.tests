// Which loads a fitted shader can do without, as a search backward from each one finds them.

import ../shader { Shader, Variable }
import ./slow_search { places_after }

// A line of a fitted block as it would be with every load, and what that does to scratch.
pub data Line { text: Text, effects: List<Effect> = [] }

// Registers are given by their names. The search meets a line's effects in order.
pub type Effect =
  | loads(Text, Variable)
  | stores(Text, Variable)
  | overwrites(Text)
  | changes(Variable)

const outside = -1

// Returns each block's lines, less the loads whose registers have their values already.
pub fn without_spare_loads(blocks: [List<Line>], shader: Shader) -> List<List<Text>> {
  var entered_from = List.filled(blocks.size, List<Int>())
  entered_from[0].push(outside)
  for number, block in shader.blocks {
    for next in places_after(block.exit) { entered_from[Int(next.block)].push_unique(number) }
  }

  // A load that's left out overwrites nothing, which may make another one spare.
  var spare = Set<(Int, Int)>(), is_changed = true
  while is_changed {
    is_changed = false
    for number, lines in blocks {
      for index, line in lines {
        [:loads(register, variable)] = line.effects else continue
        if is_there(register, variable, number, index, blocks, entered_from, spare) {
          is_changed |= spare.add((number, index))
        }
      }
    }
  }

  var kept = List.filled(blocks.size, List<Text>())
  for number, lines in blocks {
    for index, line in lines {
      if not spare.has((number, index)) { kept[number].push(line.text) }
    }
  }

  kept
}

// Whether the register has the variable's value just before this line.
fn is_there(
  register: Str,
  variable: Variable,
  block: Int,
  line: Int,
  blocks: [List<Line>],
  entered_from: [List<Int>],
  spare: Set<(Int, Int)>,
) -> Bool {
  // The limit is enough to go all the way round a ring of blocks.
  var number = block, end = line
  for _ in 0..=blocks.size {
    for index in reverse 0..end {
      for effect in blocks[number][index].effects {
        match effect {
          :loads(r, v) | :stores(r, v) if r == register and v == variable => return true
          :loads(r, _) if r == register and not spare.has((number, index)) => return false
          :overwrites(r) if r == register => return false
          :changes(v) if v == variable => return false
          else => {}
        }
      }
    }

    [source] = entered_from[number] else return false
    if source == outside or source == number { return false }
    number = source
    end = blocks[source].size
  }

  false
}
