// Finds which of a shader's variables still matter at each point. A variable is live at a point if
// some path from there reads it before overwriting it.

pub module

import ./bit_set
import ./clashes
import ./shader as language { entry_block }
import ./worklist

// A caller needs only this module.
pub type BitSet = bit_set.BitSet
pub type Clashes = clashes.Clashes
pub type Builder = language.Builder
pub type BuildError = language.BuildError
pub type Shader = language.Shader
pub type Block = language.Block
pub type BlockId = language.BlockId
pub type Place = language.Place
pub type Variable = language.Variable
pub type Instruction = language.Instruction
pub type Exit = language.Exit
pub type Unary = language.Unary
pub type Binary = language.Binary

// The analysis of one shader. Each set that it returns holds variables by their numbers, so test
// one with "live.has(Int(variable))".
pub type Liveness { shader: read Shader, live_at_start: List<BitSet> }

pub fn analyze(shader: Shader) -> Liveness {
  Liveness { shader, live_at_start: worklist.solve(shader) }
}

// Returns the variables that are live at the start of a block.
pub fn Liveness.live_in(self, block: BlockId) -> read BitSet { @live_at_start[Int(block)] }

// Returns the variables that are live once a block's exit has been taken.
pub fn Liveness.live_out(self, block: BlockId) -> BitSet {
  var live = @no_variables()
  @shader.block(block).exit.each_successor(next => { live.union_with(@live_in(next)) })
  live
}

// Returns the variables that are live just before an instruction or an exit. It walks back from the
// end of the block on each call.
pub fn Liveness.live_before(self, place: Place) -> BitSet {
  block = @shader.block(place.block)
  var live = @no_variables()
  worklist.find_live_before_exit(edit live, block.exit, @live_at_start)
  for instruction in reverse block.instructions[place.index..] {
    worklist.step_back(edit live, instruction)
  }

  live
}

// Returns the instructions that write a variable which isn't live afterward, in the shader's order.
// Dropping them can leave others dead, which a new analysis will find.
pub fn Liveness.dead_stores(self) -> List<Place> {
  var dead = List<Place>()
  @each_store((place, target, live_after) => {
    if not live_after.has(Int(target)) { dead.push(place) }
  })

  dead.reverse()
  dead
}

// Two variables clash if one is written where the other is live afterward. A dead store counts too,
// since it still overwrites its register. The result takes one bit for each ordered pair.
pub fn Liveness.clashes(self) -> Clashes {
  var rows = List.filled(@shader.variable_names.size, @no_variables())
  @each_store((_, target, live_after) => { rows[Int(target)].union_with(live_after) })

  // A variable that's live at the entry gets its value from outside, as if it were written there.
  preset = @live_in(entry_block)
  for variable in preset.members() { rows[variable].union_with(preset) }

  Clashes.from_rows(rows)
}

// Calls visit with each write and the variables that are live just after it, last write first.
fn Liveness.each_store(self, visit: fn(Place, Variable, BitSet)) {
  var live = @no_variables()
  for number, block in reverse @shader.blocks {
    worklist.find_live_before_exit(edit live, block.exit, @live_at_start)
    for index, instruction in reverse block.instructions {
      if instruction.target() is some(target) {
        visit(Place { block: BlockId(number), index }, target, live)
      }

      worklist.step_back(edit live, instruction)
    }
  }
}

fn Liveness.no_variables(self) -> BitSet { BitSet(@shader.variable_names.size) }
