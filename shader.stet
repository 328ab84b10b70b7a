// A small shader language, as a control-flow graph, and the builder that makes one.

pub module

// Variables and blocks are numbered from 0, in the order that they were declared. Use each only
// with the builder that it came from, and with that builder's shader.
pub type Variable = distinct u32
pub type BlockId = distinct u32

// Every run starts at the first block that was declared.
pub const entry_block: BlockId = BlockId(0)

// The number of one of the pipeline's inputs, outputs or textures.
pub type Slot = u32

pub type Unary = negate | floor | sqrt | sin | normalize
pub type Binary = add | subtract | multiply | divide | min | max | dot | less

// Each instruction but output writes its first variable, after it has read the others. It has no
// other effect, so it can be dropped if nothing reads what it wrote.
pub type Instruction =
  | constant(Variable, F32)
  | input(Variable, Slot)
  | move(Variable, Variable)
  | unary(Variable, Unary, Variable)
  | binary(Variable, Binary, Variable, Variable)
  | mix(Variable, Variable, Variable, Variable)  // Blends two values by a third.
  | sample(Variable, Slot, Variable)             // Reads a texture at a coordinate.
  | output(Slot, Variable)

// How a block ends.
pub type Exit =
  | jump(BlockId)
  | branch(Variable, BlockId, BlockId)  // Goes to the first block unless the variable is zero.
  | switch(Variable, List<BlockId>, BlockId)  // Picks a block from the list, or else the last one.
  | finish
  | discard  // Ends the run and throws the fragment away.

pub fn Instruction.target(self) -> Variable? {
  match self {
    :constant(target, _) | :input(target, _) | :move(target, _) | :unary(target, _, _) => target
    :binary(target, _, _, _) | :mix(target, _, _, _) | :sample(target, _, _) => target
    :output(_, _) => none
  }
}

// Calls visit with each variable that the instruction reads.
pub fn Instruction.each_read<E>(self, visit: fn(Variable) fails E) fails E {
  match self {
    :constant(_, _) | :input(_, _) => {}
    :move(_, a) | :unary(_, _, a) | :sample(_, _, a) | :output(_, a) => visit(a)
    :binary(_, _, a, b) => {
      visit(a)
      visit(b)
    }
    :mix(_, a, b, weight) => {
      visit(a)
      visit(b)
      visit(weight)
    }
  }
}

// Calls visit with each operand and false, and then with the target and true. It branches on the
// kind of instruction once, where target and each_read would each have to.
internal inline fn Instruction.each_access(self, visit: fn(Variable, Bool)) {
  match self {
    :constant(target, _) | :input(target, _) => visit(target, true)
    :move(target, a) | :unary(target, _, a) | :sample(target, _, a) => {
      visit(a, false)
      visit(target, true)
    }
    :binary(target, _, a, b) => {
      visit(a, false)
      visit(b, false)
      visit(target, true)
    }
    :mix(target, a, b, weight) => {
      visit(a, false)
      visit(b, false)
      visit(weight, false)
      visit(target, true)
    }
    :output(_, a) => visit(a, false)
  }
}

// The same, but with the target first, so that a backward walk over "x = x + y" leaves x live.
internal inline fn Instruction.each_access_backward<E>(self, visit: fn(Variable, Bool) fails E)
    fails E {
  match self {
    :constant(target, _) | :input(target, _) => visit(target, true)
    :move(target, a) | :unary(target, _, a) | :sample(target, _, a) => {
      visit(target, true)
      visit(a, false)
    }
    :binary(target, _, a, b) => {
      visit(target, true)
      visit(a, false)
      visit(b, false)
    }
    :mix(target, a, b, weight) => {
      visit(target, true)
      visit(a, false)
      visit(b, false)
      visit(weight, false)
    }
    :output(_, a) => visit(a, false)
  }
}

// Returns the variable that chooses the next block, if there's a choice.
pub fn Exit.selector(self) -> Variable? {
  match self {
    :branch(selector, _, _) | :switch(selector, _, _) => selector
    :jump(_) | :finish | :discard => none
  }
}

// Calls visit with each block that may come next, as often as the exit names it.
pub inline fn Exit.each_successor<E>(self, visit: fn(BlockId) fails E) fails E {
  match self {
    :jump(next) => visit(next)
    :branch(_, then, otherwise) => {
      visit(then)
      visit(otherwise)
    }
    :switch(_, cases, otherwise) => {
      for next in cases { visit(next) }
      visit(otherwise)
    }
    :finish | :discard => {}
  }
}

pub data Block { name: Text, instructions: List<Instruction>, exit: Exit }

// An instruction's position in its block. The exit's index is one more than the last instruction's.
pub data Place { block: BlockId, index: Size }

internal fn Place.is_before(self, other: Place) -> Bool {
  (Int(@block), @index) < (Int(other.block), other.index)
}

// Only a Builder makes a Shader, so it has an entry, and has every variable and block that it
// names.
pub type Shader { pub readonly variable_names: List<Text>, pub readonly blocks: List<Block> }

pub fn Shader.name(self, variable: Variable) -> Str { @variable_names[Int(variable)] }

pub fn Shader.block(self, id: BlockId) -> read Block { @blocks[Int(id)] }

// Removes the instructions at these places, which may be in any order. Later instructions move up,
// while blocks and variables keep their numbers.
pub fn Shader.remove_instructions(edit self, places: [Place]) {
  var is_ordered = true
  for n in 1..places.size { is_ordered &= places[n - 1].is_before(places[n]) }
  if is_ordered { return @remove_in_order(places) }

  var ordered = places.sorted_by(place => (Int(place.block), place.index))
  ordered.dedup()
  @remove_in_order(ordered)
}

// Each place closes the gap as far as the next one, so no instruction moves twice.
fn Shader.remove_in_order(edit self, places: [Place]) {
  var gap = 0
  for n, place in places {
    edit instructions = @blocks[Int(place.block)].instructions
    if place.index >= instructions.size { panic("there's no instruction at that place") }

    is_last_in_block = n + 1 == places.size or places[n + 1].block != place.block
    end = if is_last_in_block { instructions.size } else { places[n + 1].index }
    gap += 1
    for index in place.index + 1..end { instructions[index - gap] = instructions[index] }
    if is_last_in_block {
      instructions.truncate(end - gap)
      gap = 0
    }
  }
}

// Each case but the first begins with the name of the block that's at fault.
pub type BuildError =
  | no_blocks
  | no_exit(Text)
  | unknown_variable(Text, Variable)
  | unknown_block(Text, BlockId)

BuildError is Shown {
  fn text(self) -> Text {
    match self {
      :no_blocks => "the shader has no blocks"
      :no_exit(block) => "block {block} has no exit"
      :unknown_variable(block, variable) => "block {block} uses undeclared variable {variable}"
      :unknown_block(block, next) => "block {block} leads to undeclared block {next}"
    }
  }
}

// Blocks can be filled in any order, so a jump may lead to one that's still empty.
pub type Builder { variable_names: List<Text>, drafts: List<Draft> }

type Draft { name: Text, instructions: List<Instruction> = [], exit: Exit? = none }

pub fn Builder.new() -> Builder { Builder { variable_names: [], drafts: [] } }

// Declares a variable. Names are only for people to read, and needn't differ.
pub fn Builder.variable(edit self, take name: Text) -> Variable {
  @variable_names.push(name)
  Variable(@variable_names.size - 1)
}

pub fn Builder.block(edit self, take name: Text) -> BlockId {
  @drafts.push(Draft { name })
  BlockId(@drafts.size - 1)
}

// Puts an instruction after the block's others, and before its exit.
pub fn Builder.add(edit self, block: BlockId, instruction: Instruction) {
  @drafts[Int(block)].instructions.push(instruction)
}

pub fn Builder.set_exit(edit self, block: BlockId, take exit: Exit) {
  @drafts[Int(block)].exit = exit
}

pub fn Builder.build(take self) -> Shader fails BuildError {
  if @drafts.is_empty() { fail :no_blocks }

  variable_count = @variable_names.size
  block_count = @drafts.size
  var blocks = List<Block>()
  blocks.reserve_exact(block_count)
  for draft in take @drafts {
    Draft { name, instructions, exit } = take draft
    block = Block { exit: exit else fail :no_exit(name), name, instructions }
    block.each_variable(variable => {
      if Int(variable) >= variable_count { fail BuildError.unknown_variable(block.name, variable) }
    })

    block.exit.each_successor(next => {
      if Int(next) >= block_count { fail BuildError.unknown_block(block.name, next) }
    })

    blocks.push(block)
  }

  Shader { variable_names: @variable_names, blocks }
}

fn Block.each_variable<E>(self, visit: fn(Variable) fails E) fails E {
  for instruction in @instructions {
    instruction.each_access_backward((variable, _) => visit(variable))
  }

  if @exit.selector() is some(selector) { visit(selector) }
}
