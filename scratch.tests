import random
import ./liveness { BlockId, Exit, Fitted, Instruction, Shader }
import ./models/checked_fit { checked_fit }
import ./models/fit_rules { lines_of }
import ./samples/samples { a, b, c, d, e, f, inputs, lettered, outputs, pins }

type Draft = (List<Instruction>, Exit)

// Lists each block's moves from slots, as in "r0=a r1=b". A slot goes by its first variable's name.
fn loads_of(fitted: Fitted) -> List<Text> {
  fitted.shader.blocks.map(
    block => block.instructions
      .filter_map(instruction => {
        :move(register, source) = instruction else return none
        slot = try Size.of(Int(source) - fitted.register_count)
        "r{register}={Char(u8(97 + (try fitted.homes.find(:slot(slot)))))}"
      })
      .join(" ")
  )
}

// The same, for blocks in which f is in r3, and a to e each have a slot of their own. An extra
// block makes them all clash.
fn loads_in(blocks: [Draft]) -> List<Text> {
  all = [a, b, c, d, e, f]
  extra: Draft = (inputs(all) + outputs(all), :finish)
  fitted = checked_fit(lettered(6, blocks + [extra]), 4, pins([(f, 3)]))
  copy loads_of(fitted)[..blocks.size]
}

fn loads_for(instructions: List<Instruction>) -> Text { loads_in([(instructions, :finish)])[0] }

test "a move between two slots doesn't load what was just output" {
  shader = lettered(6, [(outputs([b, c, d]) + [:move(f, d)] + outputs([e, f, a]), :finish)])
  fitted = checked_fit(shader, 4, pins([(a, 3)]))
  expect fitted.shader.blocks[0].instructions.size == 12

  // d and f share s0, so the second load from it is f's.
  expect lines_of(fitted.shader, 0)[4..10].join("; ")
    == "r0 = s0; output 0 r0; s0 = r0; r0 = s3; output 0 r0; r0 = s0"
}

fn two_mixes(second: Instruction) -> Shader {
  lettered(6, [([:mix(e, a, b, c), second, :output(0, e), :output(0, f)], :finish)])
}

test "a value is only reused if it's in the register that its operand takes" {
  fitted = checked_fit(two_mixes(:mix(f, d, b, c)), 3)
  (slot_of_d, slot_of_f) = (fitted.homes[3] else never, fitted.homes[5] else never)
  expect lines_of(fitted.shader, 0)[5..8]
    == ["r0 = {slot_of_d}", "r0 = mix r0 r1 r2", "{slot_of_f} = r0"]
  expect loads_of(fitted)[0].words().count() == 6
  expect loads_of(checked_fit(two_mixes(:mix(f, d, c, b)), 3))[0].words().count() == 8
}

test "a value stays in scratch until something overwrites it" {
  expect loads_for([:output(0, a), :input(f, 0), :output(0, f), :output(0, a)]) == "r0=a"
  expect loads_for([:output(0, a), :output(0, b), :output(0, a)]) == "r0=a r0=b r0=a"
  expect loads_for([:output(0, a), :unary(b, :sin, a), :output(0, a)]) == "r0=a r0=a"
  expect loads_in([([:output(0, a)], :branch(a, 1, 1)), ([], :finish)])[0] == "r0=a"
}

test "a write makes each copy of its variable stale" {
  both: Instruction = :binary(f, :add, a, b)
  expect loads_for([both, :move(a, f), both]) == "r0=a r1=b r0=a"
  expect loads_for([both, :move(b, f), both]) == "r0=a r1=b r1=b"
  expect loads_for([both, :move(b, a), both]) == "r0=a r1=b r1=b"
  expect loads_for([both, :input(b, 0), both]) == "r0=a r1=b r0=a r1=b"
  expect loads_for([both, :move(b, b), both]) == "r0=a r1=b r0=b r0=a r1=b"
  expect loads_for([:mix(f, a, b, c), :move(c, f), :mix(f, a, b, c)]) == "r0=a r1=b r2=c r2=c"
}

test "a run of moves between slots leaves all their variables in the lowest register" {
  moves: List<Instruction> = [:move(b, a), :move(c, b), :move(d, a)]
  expect loads_for(moves + outputs([a, b, c, d, a])) == "r0=a"
  expect loads_for(moves + [:move(a, f)] + outputs([b, c, d, a, b])) == "r0=a r0=a r0=b"
}

test "an original move from a slot stays, and puts nothing in scratch" {
  expect loads_for([:move(f, a), :output(0, a), :move(f, a), :output(0, a)]) == "r3=a r0=a r3=a"
}

test "variables that share a slot don't stand in for each other" {
  // Nothing writes e or f, and they aren't live at the entry, so they clash with nothing.
  shader = lettered(6, [(outputs([a, b, c, d]), :finish), (outputs([e, f]), :finish)])
  fitted = checked_fit(shader, 3)
  expect fitted.homes[4] == fitted.homes[5] and loads_of(fitted)[1].words().count() == 2
}

test "a block with one way in starts with what's left, and one with two starts with nothing" {
  shader = lettered(4, [
    (outputs([b, c, d]), :switch(a, [1, 1], 2)),
    (outputs([a]), :jump(4)),
    ([], :jump(3)),
    (outputs([a]), :jump(4)),
    (outputs([a]), :finish),
  ])

  fitted = checked_fit(shader, 3)
  expect loads_of(fitted) == ["r0=b r0=c r0=d r0=a", "", "", "", "r0=a"]
  expect lines_of(fitted.shader, each(1, 3)) == ["output 0 r0", "jump 4"]
}

test "each scratch register is handed on, and one heir's writes don't reach another" {
  all: List<Instruction> = [:mix(f, a, b, c)]
  expect loads_in([(all, :branch(f, 2, 1)), (all, :finish), ([:move(b, f)] + all, :finish)])
    == ["r0=a r1=b r2=c", "", "r1=b"]
}

test "the entry starts with nothing, even if just one block leads back to it" {
  expect loads_in([(outputs([a]), :jump(1)), (outputs([a]), :jump(0))]) == ["r0=a", ""]
  expect loads_in([(outputs([a]), :jump(0))]) == ["r0=a"]
}

test "a block that leads to itself starts with nothing" {
  first: Exit = each(:jump(1), :finish)
  expect loads_in([(outputs([a]), first), (outputs([a]), :jump(1))]) == ["r0=a", "r0=a"]
}

test "a block that's never reached is a way in like any other" {
  once = outputs([a])
  expect loads_in([(once, :jump(1)), (once, :finish), (once, :jump(1))]) == ["r0=a", "r0=a", "r0=a"]
  expect loads_in([([], :finish), (once, :finish), (once, :jump(1))]) == ["", "", "r0=a"]
}

test "in a ring that's never reached, each block starts with what the one before left" {
  expect loads_in([([], :finish), (outputs([a, b]), :jump(2)), (outputs([b, a]), :jump(1))])
    == ["", "r0=b", "r0=a"]
  expect loads_in([([], :finish), (outputs([a]), :jump(2)), (outputs([a]), :jump(1))])
    == ["", "", ""]

  // Nothing in this ring puts a in scratch.
  expect loads_in([([], :finish), ([], :jump(2)), ([], :branch(f, 1, 3)), (outputs([a]), :finish)])
    == ["", "", "", "r0=a"]
}

test "a ring that's never reached may lose all of its loads" {
  once = outputs([a])
  shader = lettered(4, [(outputs([b, c, d, a]), :finish), (once, :jump(2)), (once, :jump(1))])
  fitted = checked_fit(shader, 3)
  expect lines_of(fitted.shader, 1) == ["output 0 r0", "jump 2"]
  expect lines_of(fitted.shader, 2) == ["output 0 r0", "jump 1"]
}

// Makes blocks in chains, forks and rings, in any order. Many of their instructions are moves.
fn tangled(edit rng: random.Rng) -> List<Draft> {
  var nexts = List.filled_by(1 + rng.below(10), n => BlockId(n))
  rng.shuffle(edit nexts)
  named = [a, b, c, d, e, f][rng.below(5)..]
  nexts.map(next => {
    instructions = List.filled_by(rng.below(4), _ => {
      v = List.filled_by(4, _ => named[rng.below(named.size)])
      choices: List<Instruction> = [
        :move(v[0], v[1]),
        :move(v[0], v[1]),
        :output(0, v[0]),
        :mix(f, v[1], v[2], v[3]),
        :binary(v[0], :add, v[1], v[2]),
      ]

      choices[rng.below(choices.size)]
    })

    selector = named[rng.below(named.size)]
    exit: Exit = match rng.below(8) {
      0 => :finish
      1 | 2 => :branch(selector, next, nexts[rng.below(nexts.size)])
      3 => :switch(selector, [next, next], next)
      else => :jump(next)
    }

    (instructions, exit)
  })
}

test "just the spare loads are left out, however the blocks are linked" (seed: u32) {
  var rng = random.new(seed)
  for _ in 0..10 { _ = loads_in(tangled(edit rng)) }
}
