import random
import ../shader { BlockId, Builder, Exit, Instruction, Shader, Variable }

// How many variables a shader declares, which decides how it's analyzed.
pub table Width | fewest: Size | range: Size {
  one_band      | 1            | 200
  two_bands     | 257          | 256
  barely_wide   | 513          | 20
  wide          | 1000         | 500
}

// Makes a small shader with any shape of graph, including blocks that are never reached, loops
// with several entries and loops with no way out. It uses only a few of the variables that it
// declares, so that reads often meet writes, and those few are spread over several words.
pub fn random_shader(seed: u32, width: Width = :one_band) -> Shader {
  var rng = random.new(seed), builder = Builder()
  declared = List.filled_by(width.fewest + rng.below(width.range), n => builder.variable("v{n}"))
  var dice = Dice {
    variables: List.filled_by(1 + rng.below(10), _ => declared[rng.below(declared.size)]),
    blocks: List.filled_by(1 + rng.below(12), n => builder.block("b{n}")),
    rng,
  }

  for block in copy dice.blocks {
    for _ in 0..dice.rng.below(5) { builder.add(block, dice.instruction()) }
    builder.set_exit(block, dice.exit())
  }

  builder.build()
}

// Makes a larger one, with up to 1,500 variables and some long blocks. Each block uses some of the
// variables that all of them share, and a run of its own, which may overlap another block's.
pub fn wide_shader(seed: u32) -> Shader {
  var rng = random.new(seed), builder = Builder()
  declared = List.filled_by(1 + rng.below(1500), n => builder.variable("v{n}"))
  shared_end = 1 + rng.below(declared.size) / (1 + rng.below(4))
  shared = List.filled_by(1 + rng.below(shared_end), _ => declared[rng.below(shared_end)])
  var dice = Dice {
    variables: [],
    blocks: List.filled_by(1 + rng.below(90), n => builder.block("b{n}")),
    rng: random.new(rng.below(1 << 32)),
  }

  for block in copy dice.blocks {
    length = rng.below(if rng.below(12) == 0 { 300 } else { 12 })
    own = declared[rng.below(declared.size)..].first_items(length / 2)
    for variable in own { builder.add(block, :input(variable, 0)) }
    dice.variables = List.filled_by(1 + length, _ => shared[rng.below(shared.size)]) + own
    for _ in 0..length { builder.add(block, dice.instruction()) }
    builder.set_exit(block, dice.exit())
  }

  builder.build()
}

// Makes one in which each variable whose number is a multiple of stride is live between blocks. The
// others are temporaries. With a stride of 3 or more, the analysis renumbers the first kind.
pub fn scattered_shader(seed: u32, live_count: Size, stride: Size) -> Shader {
  var builder = Builder()
  declared = List.filled_by(live_count * stride, n => builder.variable("v{n}"))
  crossing = List.filled_by(live_count, n => declared[n * stride])
  var dice = Dice {
    variables: crossing,
    blocks: List.filled_by(20, n => builder.block("b{n}")),
    rng: random.new(seed),
  }

  for variable in crossing { builder.add(dice.block(), :output(0, variable)) }
  for block in copy dice.blocks {
    for _ in 0..20 {
      temporary = declared[dice.rng.below(declared.size)]
      builder.add(block, :move(temporary, dice.variable()))
      builder.add(block, dice.instruction())
      builder.add(block, :move(dice.variable(), temporary))
    }

    builder.set_exit(block, dice.exit())
  }

  builder.build()
}

// Makes one whose blocks have these lengths, and use a few variables from all over their range.
pub fn shader_of_lengths(seed: u32, variable_count: Size, lengths: [Size]) -> Shader {
  var rng = random.new(seed), builder = Builder()
  declared = List.filled_by(variable_count, n => builder.variable("v{n}"))
  var dice = Dice {
    variables: List.filled_by(12, _ => declared[rng.below(declared.size)]),
    blocks: lengths.map(length => builder.block("of {length}")),
    rng,
  }

  for number, block in copy dice.blocks {
    for _ in 0..lengths[number] { builder.add(block, dice.instruction()) }
    builder.set_exit(block, dice.exit())
  }

  builder.build()
}

// Makes one whose sizes are at the edge of a word, a band or a job. Its instructions may be all of
// one kind, so that nothing is live between blocks, or every read that there's room for is made.
pub fn edge_shader(seed: u32) -> Shader {
  var rng = random.new(seed), builder = Builder()
  variable_count = rng.choice([1, 63, 64, 65, 256, 257, 512, 513, 576, 577, 1024, 1025]) else never
  block_count = rng.choice([1, 2, 63, 64, 65, 128, 129, 384, 385]) else never
  declared = List.filled_by(variable_count, n => builder.variable("v{n}"))
  var dice = Dice {
    variables: declared.last_items(1 + rng.below(variable_count)),
    blocks: List.filled_by(block_count, n => builder.block("b{n}")),
    rng: random.new(rng.below(1 << 32)),
  }

  filling = rng.choice(Filling.all) else never
  has_selectors = rng.below(2) == 0
  for block in copy dice.blocks {
    for _ in 0..rng.below(2 + 600 / block_count) {
      match filling {
        :nothing => {}
        :writes => builder.add(block, :input(dice.variable(), 0))
        :reads =>
          builder.add(block, :mix(declared[0], dice.variable(), dice.variable(), dice.variable()))
        :temporaries => {
          own = [dice.variable(), dice.variable()]
          for variable in own { builder.add(block, :input(variable, 0)) }
          for variable in own { builder.add(block, :output(0, variable)) }
        }
        :anything => builder.add(block, dice.instruction())
      }
    }

    builder.set_exit(block, if has_selectors { dice.exit() } else { :jump(dice.block()) })
  }

  builder.build()
}

type Filling = nothing | writes | reads | temporaries | anything

type Dice { rng: random.Rng, variables: List<Variable>, blocks: List<BlockId> }

fn Dice.variable(edit self) -> Variable { @variables[@rng.below(@variables.size)] }

fn Dice.block(edit self) -> BlockId { @blocks[@rng.below(@blocks.size)] }

fn Dice.instruction(edit self) -> Instruction {
  match @rng.below(9) {
    0 => :constant(@variable(), F32(@rng.below(100)))
    1 => :input(@variable(), u32(@rng.below(100)))
    2 => :move(@variable(), @variable())
    3 => :unary(@variable(), :sin, @variable())
    4 => :binary(@variable(), :add, @variable(), @variable())
    5 => :mix(@variable(), @variable(), @variable(), @variable())
    6 => :sample(@variable(), 0, @variable())
    else => :output(0, @variable())
  }
}

fn Dice.exit(edit self) -> Exit {
  match @rng.below(12) {
    0 => :finish
    1 => :discard
    2 | 3 => :switch(@variable(), List.filled_by(@rng.below(4), _ => @block()), @block())
    4..=7 => :branch(@variable(), @block(), @block())
    else => :jump(@block())
  }
}
