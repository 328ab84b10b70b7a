// Finds which of a shader's variables still matter at each point. A variable is live at a point if
// some path from there reads it before overwriting it.

pub module

import ./bit_set
import ./checkpoints { Checkpoints }
import ./clashes
import ./fit_meaning {
  are_homes_for, are_lowest, are_spills_fair, has_its_scratch, is_spilled, is_valid_request,
  lacks_scratch, spilled_cost, takes_all_away,
}
import ./fitting
import ./homes
import ./live_sets { LiveSets }
import ./meaning { are_the_dead_stores, are_the_useless_stores, clash, is_live, is_live_out }
import ./moves { is_laid_out }
import ./narrow
import ./one_way
import ./request
import ./shader as language
import ./useless
import ./wide
import ./word_sets

// A caller needs only this module.
pub type BitSet = bit_set.BitSet
pub type Members = bit_set.Members
pub type Clashes = clashes.Clashes
pub type Builder = language.Builder
pub type BuildError = language.BuildError
pub type Shader = language.Shader
pub type Block = language.Block
pub type BlockId = language.BlockId
pub type Place = language.Place
pub type Variable = language.Variable
pub type Instruction = language.Instruction
pub type Exit = language.Exit
pub type Unary = language.Unary
pub type Binary = language.Binary
pub type Slot = language.Slot
pub type Fitted = fitting.Fitted
pub type Home = homes.Home
pub type Pin = request.Pin
pub type FitError = request.FitError
pub type NamedVariable = request.NamedVariable

pub const entry_block: BlockId = language.entry_block
pub const max_budget = request.max_budget
pub const max_weight = request.max_weight

// The analysis of one shader. Each set that it returns holds variables by their numbers, so test
// one with "live.has(Int(variable))".
pub type Liveness {
  shader: read Shader,
  live: LiveSets,
  dead: List<Place>,
  checkpoints: Checkpoints,
}
  claim @live.describe(@shader) and @checkpoints.describe(@shader)
  claim are_the_dead_stores(@dead, @shader.blocks)

pub fn analyze(shader: Shader) -> Liveness {
  claim identical(result.shader, shader)

  variable_count = shader.variable_names.size
  (settled, dead) = if variable_count <= narrow.max_variables {
    narrow.analyze(shader)
  } else {
    wide.analyze(shader)
  }

  live = LiveSets(settled, shader)
  Liveness { shader, dead, checkpoints: Checkpoints(shader, live), live }
}

// Returns the variables that are live at the start of a block.
pub fn Liveness.live_in(self, block: BlockId) -> read BitSet {
  claim every v: Int { result.has(v) == is_live(@shader.blocks, Int(block), 0, v) }
  claim result.limit == @shader.variable_names.size

  @live.at_start(block)
}

// Returns the variables that are live once a block's exit has been taken.
pub fn Liveness.live_out(self, block: BlockId) -> BitSet {
  claim every v: Int { result.has(v) == is_live_out(@shader.blocks, Int(block), v) }
  claim result.limit == @shader.variable_names.size

  var live = word_sets.empty(@shader.variable_names.size)
  @live.add_after_exit(edit live, @shader, Int(block))
  BitSet.from_words(@shader.variable_names.size, live)
}

// Returns the variables that are live just before an instruction or an exit. It walks back from the
// end of the block, or in a long one, from the next checkpoint.
pub simd fn Liveness.live_before(self, place: Place) -> BitSet {
  claim every v: Int {
    result.has(v) == is_live(@shader.blocks, Int(place.block), place.index, v)
  }

  claim result.limit == @shader.variable_names.size

  block = @shader.block(place.block)
  variable_count = @shader.variable_names.size
  var live = word_sets.empty(variable_count), end = block.instructions.size
  if @checkpoints.next_from(place, @shader) is some(checkpoint) {
    live.copy_from(checkpoint.live)
    end = checkpoint.place.index
  } else {
    @live.add_before_exit(edit live, @shader, Int(place.block))
  }

  word_sets.walk_back(edit live, @shader.blocks, Int(place.block), place.index, end)
  BitSet.from_words(variable_count, live)
}

// Returns the instructions that write a variable which isn't live afterward, in the shader's order.
// Dropping them can leave others dead. useless_stores finds all of those at once.
pub fn Liveness.dead_stores(self) -> List<Place> {
  claim are_the_dead_stores(result, @shader.blocks)

  @dead
}

// Two variables clash if one is written where the other is live afterward. A dead store counts too,
// since it still overwrites its register. The result takes up to a bit for each ordered pair.
pub fn Liveness.clashes(self) -> Clashes {
  claim result.variable_count() == @shader.variable_names.size
  claim every a: Int {
    every b: Int { result.holds(a, b) == clash(@shader.blocks, a, b) }
  }

  one_way.find_clashes(@shader, @live)
}

// Returns the stores that aren't needed, in the shader's order. A store is needed if some path from
// it reads its variable before overwriting it, and that read is by an output, a selector or a
// needed store. Dropping the rest leaves no store useless or dead. This doesn't take an analysis.
pub fn useless_stores(shader: Shader) -> List<Place> {
  claim are_the_useless_stores(result, shader.blocks)

  useless.find(shader)
}

// Fits a shader into this many registers, spilling variables to slots if it has to. Each time that
// a variable is named, its block's weight is added to what spilling it would cost. There's one
// weight for each block, and without them, each is 1.
pub fn fit(shader: Shader, budget: Int, pins: [Pin] = [], weights: [Int]? = none) -> Fitted
    fails FitError {
  claim if succeeds {
    is_valid_request(shader, budget, pins, weights)
  } else {
    not is_valid_request(shader, budget, pins, weights)
      or lacks_scratch(shader.blocks, budget, pins)
  }

  claim if succeeds {
    are_homes_for(result.homes, shader, pins)
      and has_its_scratch(result, shader.blocks, budget, pins)
      and are_lowest(result, shader.blocks, pins)
      and are_spills_fair(result, shader.blocks, budget, pins, weights)
      and result.spill_cost == spilled_cost(result.homes, shader.blocks, weights)
  }

  claim every order: List<Size> {
    if is_valid_request(shader, budget, pins, weights)
        and takes_all_away(order, shader, budget, pins) {
      succeeds and every home in result.homes { not is_spilled(home) }
    }
  }

  claim if succeeds { is_laid_out(result, shader.blocks, budget) }

  Fitted(shader, analyze(shader).clashes(), budget, pins, weights)
}
