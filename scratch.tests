import ./liveness { Fitted, Pin, Shader, fit }
import ./tests/fit_rules { Rules, lines_of }
import ./tests/samples { a, b, c, d, e, f, lettered, pins }

type Draft = (List<Instruction>, Exit)

fn checked_fit(shader: Shader, budget: Int, pinned: [Pin] = []) -> Fitted {
  fitted = fit(shader, budget, pinned)
  rules = Rules(shader, budget, pinned, shader.blocks.map(_ => 1))
  rules.expect_shader(fitted)
  rules.expect_same_runs(fitted)
  fitted
}

fn outputs(variables: [Variable]) -> List<Instruction> {
  variables.map(v => Instruction.output(0, v))
}

// Lists each block's moves from slots, as in "r0=a r1=b". A slot goes by its first variable's name.
fn loads_of(fitted: Fitted) -> List<Text> {
  fitted.shader.blocks.map(
    block => block.instructions
      .filter_map(instruction => {
        :move(register, source) = instruction else return none
        slot = try Size.of(Int(source) - fitted.register_count)
        "r{register}={Char(u8(97 + (try fitted.homes.find(:slot(slot)))))}"
      })
      .join(" ")
  )
}

// The same, for blocks in which f is in r3, and a to e each have a slot of their own. An extra
// block makes them all clash.
fn loads_in(blocks: [Draft]) -> List<Text> {
  all = [a, b, c, d, e, f]
  extra: Draft = (all.map(v => Instruction.input(v, 0)) + outputs(all), :finish)
  fitted = checked_fit(lettered(6, blocks + [extra]), 4, pins([(f, 3)]))
  copy loads_of(fitted)[..blocks.size]
}

fn loads_for(instructions: List<Instruction>) -> Text { loads_in([(instructions, :finish)])[0] }

test "a move between two slots doesn't load what was just output" {
  shader = lettered(6, [(outputs([b, c, d]) + [:move(f, d)] + outputs([e, f, a]), :finish)])
  fitted = checked_fit(shader, 4, pins([(a, 3)]))
  expect fitted.shader.blocks[0].instructions.size == 12

  // d and f share s0, so the second load from it is f's.
  expect lines_of(fitted.shader, 0)[4..10].join("; ")
    == "r0 = s0; output 0 r0; s0 = r0; r0 = s3; output 0 r0; r0 = s0"
}

fn two_mixes(second: Instruction) -> Shader {
  lettered(6, [([:mix(e, a, b, c), second, :output(0, e), :output(0, f)], :finish)])
}

test "a value is only reused if it's in the register that its operand takes" {
  fitted = checked_fit(two_mixes(:mix(f, d, b, c)), 3)
  (slot_of_d, slot_of_f) = (fitted.homes[3] else never, fitted.homes[5] else never)
  expect lines_of(fitted.shader, 0)[5..8]
    == ["r0 = {slot_of_d}", "r0 = mix r0 r1 r2", "{slot_of_f} = r0"]
  expect loads_of(fitted)[0].words().count() == 6
  expect loads_of(checked_fit(two_mixes(:mix(f, d, c, b)), 3))[0].words().count() == 8
}

test "a value stays in scratch until something overwrites it" {
  expect loads_for([:output(0, a), :input(f, 0), :output(0, f), :output(0, a)]) == "r0=a"
  expect loads_for([:output(0, a), :output(0, b), :output(0, a)]) == "r0=a r0=b r0=a"
  expect loads_for([:output(0, a), :unary(b, :sin, a), :output(0, a)]) == "r0=a r0=a"
  expect loads_in([([:output(0, a)], :branch(a, 1, 1)), ([], :finish)])[0] == "r0=a"
}

test "a write makes each copy of its variable stale" {
  both: Instruction = :binary(f, :add, a, b)
  expect loads_for([both, :move(a, f), both]) == "r0=a r1=b r0=a"
  expect loads_for([both, :move(b, f), both]) == "r0=a r1=b r1=b"
  expect loads_for([both, :move(b, a), both]) == "r0=a r1=b r1=b"
  expect loads_for([both, :input(b, 0), both]) == "r0=a r1=b r0=a r1=b"
  expect loads_for([both, :move(b, b), both]) == "r0=a r1=b r0=b r0=a r1=b"
  expect loads_for([:mix(f, a, b, c), :move(c, f), :mix(f, a, b, c)]) == "r0=a r1=b r2=c r2=c"
}

test "a run of moves between slots leaves all their variables in the lowest register" {
  moves: List<Instruction> = [:move(b, a), :move(c, b), :move(d, a)]
  expect loads_for(moves + outputs([a, b, c, d, a])) == "r0=a"
  expect loads_for(moves + [:move(a, f)] + outputs([b, c, d, a, b])) == "r0=a r0=a r0=b"
}

test "an original move from a slot stays, and puts nothing in scratch" {
  expect loads_for([:move(f, a), :output(0, a), :move(f, a), :output(0, a)]) == "r3=a r0=a r3=a"
}

test "variables that share a slot don't stand in for each other" {
  // Nothing writes e or f, and they aren't live at the entry, so they clash with nothing.
  shader = lettered(6, [(outputs([a, b, c, d]), :finish), (outputs([e, f]), :finish)])
  fitted = checked_fit(shader, 3)
  expect fitted.homes[4] == fitted.homes[5] and loads_of(fitted)[1].words().count() == 2
}
