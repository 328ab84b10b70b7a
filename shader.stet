// A small shader language, as a control-flow graph, and the builder that makes one.

pub module

part proofs/shader

import ./meaning {
  are_without, is_in_order, is_instruction, is_well_formed, kept, leads_only_below, names_only,
  selects, selects_only, uses_only, writes,
}

// Variables and blocks are numbered from 0, in the order that they were declared. Use each only
// with the builder that it came from, and with that builder's shader.
pub type Variable = distinct u32
pub type BlockId = distinct u32

// Every run starts at the first block that was declared.
pub const entry_block: BlockId = BlockId(0)

// The number of one of the pipeline's inputs, outputs or textures.
pub type Slot = u32

pub type Unary = negate | floor | sqrt | sin | normalize
pub type Binary = add | subtract | multiply | divide | min | max | dot | less

// Each instruction but output writes its first variable, after it has read the others. It has no
// other effect, so it can be dropped if nothing reads what it wrote.
pub type Instruction =
  | constant(Variable, F32)
  | input(Variable, Slot)
  | move(Variable, Variable)
  | unary(Variable, Unary, Variable)
  | binary(Variable, Binary, Variable, Variable)
  | mix(Variable, Variable, Variable, Variable)  // Blends two values by a third.
  | sample(Variable, Slot, Variable)             // Reads a texture at a coordinate.
  | output(Slot, Variable)

// How a block ends.
pub type Exit =
  | jump(BlockId)
  | branch(Variable, BlockId, BlockId)  // Goes to the first block unless the variable is zero.
  | switch(Variable, List<BlockId>, BlockId)  // Picks a block from the list, or else the last one.
  | finish
  | discard  // Ends the run and throws the fragment away.

pub fn Instruction.target(self) -> Variable? {
  claim every v: Variable { (result == v) == writes(self, Int(v)) }

  match self {
    :constant(target, _) | :input(target, _) | :move(target, _) | :unary(target, _, _) => target
    :binary(target, _, _, _) | :mix(target, _, _, _) | :sample(target, _, _) => target
    :output(_, _) => none
  }
}

// Calls visit with each variable that the instruction reads.
pub fn Instruction.each_read<E>(self, visit: fn(Variable) fails E) fails E {
  match self {
    :constant(_, _) | :input(_, _) => {}
    :move(_, a) | :unary(_, _, a) | :sample(_, _, a) | :output(_, a) => visit(a)
    :binary(_, _, a, b) => {
      visit(a)
      visit(b)
    }
    :mix(_, a, b, weight) => {
      visit(a)
      visit(b)
      visit(weight)
    }
  }
}

// Calls visit with each operand and false, and then with the target and true. It branches on the
// kind of instruction once, where target and each_read would each have to.
internal inline fn Instruction.each_access(self, visit: fn(Variable, Bool)) {
  match self {
    :constant(target, _) | :input(target, _) => visit(target, true)
    :move(target, a) | :unary(target, _, a) | :sample(target, _, a) => {
      visit(a, false)
      visit(target, true)
    }
    :binary(target, _, a, b) => {
      visit(a, false)
      visit(b, false)
      visit(target, true)
    }
    :mix(target, a, b, weight) => {
      visit(a, false)
      visit(b, false)
      visit(weight, false)
      visit(target, true)
    }
    :output(_, a) => visit(a, false)
  }
}

// The same, but with the target first, so that a backward walk over "x = x + y" leaves x live.
internal inline fn Instruction.each_access_backward<E>(self, visit: fn(Variable, Bool) fails E)
    fails E {
  match self {
    :constant(target, _) | :input(target, _) => visit(target, true)
    :move(target, a) | :unary(target, _, a) | :sample(target, _, a) => {
      visit(target, true)
      visit(a, false)
    }
    :binary(target, _, a, b) => {
      visit(target, true)
      visit(a, false)
      visit(b, false)
    }
    :mix(target, a, b, weight) => {
      visit(target, true)
      visit(a, false)
      visit(b, false)
      visit(weight, false)
    }
    :output(_, a) => visit(a, false)
  }
}

// Returns the variable that chooses the next block, if there's a choice.
pub fn Exit.selector(self) -> Variable? {
  claim every v: Variable { (result == v) == selects(self, Int(v)) }

  match self {
    :branch(selector, _, _) | :switch(selector, _, _) => selector
    :jump(_) | :finish | :discard => none
  }
}

// Calls visit with each block that may come next, as often as the exit names it.
pub inline fn Exit.each_successor<E>(self, visit: fn(BlockId) fails E) fails E {
  match self {
    :jump(next) => visit(next)
    :branch(_, then, otherwise) => {
      visit(then)
      visit(otherwise)
    }
    :switch(_, cases, otherwise) => {
      for next in cases { visit(next) }
      visit(otherwise)
    }
    :finish | :discard => {}
  }
}

pub data Block { name: Text, instructions: List<Instruction>, exit: Exit }

// An instruction's position in its block. The exit's index is one more than the last instruction's.
pub data Place { block: BlockId, index: Size }

internal fn Place.is_before(self, other: Place) -> Bool {
  (Int(@block), @index) < (Int(other.block), other.index)
}

// A caller can only make a Shader with a Builder, so it has an entry, and has every variable and
// block that it names.
pub type Shader { pub readonly variable_names: List<Text>, pub readonly blocks: List<Block> }
  claim is_well_formed(@blocks, @variable_names.size)

internal fn Shader.new(take variable_names: List<Text>, take blocks: List<Block>) -> Shader {
  proved require is_well_formed(blocks, variable_names.size)

  Shader { variable_names, blocks }
}

pub fn Shader.name(self, variable: Variable) -> Str { @variable_names[Int(variable)] }

pub fn Shader.block(self, id: BlockId) -> read Block { @blocks[Int(id)] }

// Removes the instructions at these places, which may be in any order. Later instructions move up,
// while blocks and variables keep their numbers.
pub fn Shader.remove_instructions(edit self, places: [Place]) {
  // It only returns if each place is an instruction's, and then nothing else has changed.
  claim every place in places { is_instruction(old @blocks, place) }
  claim @variable_names == old @variable_names
  claim are_without(@blocks, old @blocks, places)

  var is_ordered = true
  for n in 1..places.size { is_ordered &= places[n - 1].is_before(places[n]) }
  if is_ordered { return @remove_in_order(places) }

  var ordered = places.sorted_by(place => (Int(place.block), place.index))
  ordered.dedup()
  prove every n, block in @blocks {
    identical(
      kept(block.instructions, block.instructions.size, n, ordered),
      kept(block.instructions, block.instructions.size, n, places),
    )
  } by {
    order_is_ignored(block.instructions, block.instructions.size, n, ordered, places)
  }

  @remove_in_order(ordered)
}

// Each place closes the gap as far as the next one, so no instruction moves twice.
fn Shader.remove_in_order(edit self, places: [Place]) {
  proved require is_in_order(places)
  claim every place in places { is_instruction(old @blocks, place) }
  claim @variable_names == old @variable_names
  claim are_without(@blocks, old @blocks, places)

  spec originals = @blocks
  var gap = 0
  prove every b, block in originals {
    is_partly_removed(block.instructions, block.instructions, b, places, 0, 0)
  } by {
    next_block_is_ready(block.instructions, b, places, 0)
  }

  for n, place in places {
    invariant every b, block in originals {
      is_partly_removed(@blocks[b].instructions, block.instructions, b, places, n, gap)
    }

    edit instructions = @blocks[Int(place.block)].instructions
    if place.index >= instructions.size { panic("there's no instruction at that place") }

    is_last_in_block = n + 1 == places.size or places[n + 1].block != place.block
    end = if is_last_in_block { instructions.size } else { places[n + 1].index }
    gap += 1
    spec original = originals[Int(place.block)].instructions
    move_up(edit instructions, place.index + 1, end, gap)
    proof unlisted_run_is_kept(original, Int(place.block), places, place.index + 1, end)
    if is_last_in_block {
      instructions.truncate(end - gap)
      gap = 0
      prove every b in Int(place.block) + 1..originals.size {
        is_partly_removed(originals[b].instructions, originals[b].instructions, b, places, n + 1, 0)
      }
    }
  }

  prove every b, block in @blocks {
    every instruction in block.instructions { uses_only(instruction, @variable_names.size) }
  } by {
    kept_are_originals(
      originals[b].instructions,
      originals[b].instructions.size,
      b,
      places,
      @variable_names.size,
    )
  }
}

// Moves the instructions from start to end up, into a gap of this size.
inline fn move_up(edit instructions: [Instruction], start: Int, end: Int, gap: Int) {
  proved require 0 < gap <= start <= end, start <= instructions.size
  claim end <= instructions.size
  claim identical(
    instructions[..end - gap],
    (old instructions)[..start - gap] + (old instructions)[start..end],
  )
  claim every i in end..instructions.size { identical(instructions[i], (old instructions)[i]) }

  for index in start..end { instructions[index - gap] = instructions[index] }
}

// Each case but the first begins with the name of the block that's at fault.
pub type BuildError =
  | no_blocks
  | no_exit(Text)
  | unknown_variable(Text, Variable)
  | unknown_block(Text, BlockId)

BuildError is Shown {
  fn text(self) -> Text {
    match self {
      :no_blocks => "the shader has no blocks"
      :no_exit(block) => "block {block} has no exit"
      :unknown_variable(block, variable) => "block {block} uses undeclared variable {variable}"
      :unknown_block(block, next) => "block {block} leads to undeclared block {next}"
    }
  }
}

// Blocks can be filled in any order, so a jump may lead to one that's still empty.
pub type Builder { variable_names: List<Text>, drafts: List<Draft> }

type Draft { name: Text, instructions: List<Instruction> = [], exit: Exit? = none }

pub fn Builder.new() -> Builder {
  claim result.variable_names.size == 0 and result.drafts.size == 0

  Builder { variable_names: [], drafts: [] }
}

// Declares a variable. Names are only for people to read, and needn't differ.
pub fn Builder.variable(edit self, take name: Text) -> Variable {
  claim Int(result) == old @variable_names.size
  claim identical(self, Builder { ..old self, variable_names: old @variable_names + [name] })

  @variable_names.push(name)
  Variable(@variable_names.size - 1)
}

pub fn Builder.block(edit self, take name: Text) -> BlockId {
  claim Int(result) == old @drafts.size
  claim identical(self, Builder { ..old self, drafts: old @drafts + [Draft { name }] })

  @drafts.push(Draft { name })
  BlockId(@drafts.size - 1)
}

// Puts an instruction after the block's others, and before its exit.
pub fn Builder.add(edit self, block: BlockId, instruction: Instruction) {
  spec draft = (old @drafts)[Int(block)]
  claim @changes_only(old self, block, Draft {
    ..draft,
    instructions: draft.instructions + [instruction],
  })

  @drafts[Int(block)].instructions.push(instruction)
}

pub fn Builder.set_exit(edit self, block: BlockId, take exit: Exit) {
  claim @changes_only(old self, block, Draft { ..(old @drafts)[Int(block)], exit })

  @drafts[Int(block)].exit = exit
}

spec fn Builder.changes_only(self, earlier: Builder, block: BlockId, draft: Draft) -> Bool {
  Int(block) < earlier.drafts.size
    and @variable_names == earlier.variable_names
    and identical(@drafts, earlier.drafts.with_item_at(Int(block), draft))
}

pub fn Builder.build(take self) -> Shader fails BuildError {
  // It refuses just what it has to, and the shader is what it was given.
  claim succeeds == (@drafts.size > 0 and every draft in @drafts { @accepts(draft) })
  claim (fails :no_blocks) == (@drafts.size == 0)
  claim if succeeds {
    result.variable_names == @variable_names
      and result.blocks.size == @drafts.size
      and every n, draft in @drafts { draft.became(result.blocks[n]) }
  }

  if @drafts.is_empty() { fail :no_blocks }

  variable_count = @variable_names.size
  block_count = @drafts.size
  var blocks = List<Block>()
  blocks.reserve_exact(block_count)
  for draft in take @drafts {
    Draft { name, instructions, exit } = take draft
    block = Block { exit: exit else fail :no_exit(name), name, instructions }
    block.check_variables(variable_count)
    block.check_successors(block_count)
    blocks.push(block)
  }

  Shader { variable_names: @variable_names, blocks }
}

fn Block.check_variables(self, count: Size) fails BuildError {
  claim succeeds
    == ((every instruction in @instructions { uses_only(instruction, count) })
      and selects_only(@exit, count))

  claim never fails :no_blocks

  for instruction in @instructions {
    instruction.each_access_backward((variable, _) => @check_variable(variable, count))
  }

  if @exit.selector() is some(selector) { @check_variable(selector, count) }
}

inline fn Block.check_variable(self, variable: Variable, count: Size) fails BuildError {
  if Int(variable) >= count { fail :unknown_variable(@name, variable) }
}

fn Block.check_successors(self, count: Size) fails BuildError {
  claim succeeds == leads_only_below(@exit, count)

  claim never fails :no_blocks

  @exit.each_successor(next => {
    if Int(next) >= count { fail BuildError.unknown_block(@name, next) }
  })
}

spec fn Builder.accepts(self, draft: Draft) -> Bool {
  draft.exit is some(exit)
    and names_only(draft.instructions, exit, @variable_names.size, @drafts.size)
}

spec fn Draft.became(self, block: Block) -> Bool {
  block.name == @name and identical(block.instructions, @instructions) and @exit == block.exit
}
