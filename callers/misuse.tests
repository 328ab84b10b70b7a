// Each mistake that README.md says is caught with a panic, beside the nearest call that's allowed.

import sim
import tasks
import ../liveness { BitSet, BlockId, Builder, Place, Shader, Variable, analyze, fit }

fn panics(call: concurrent fn()) -> Bool {
  sim.allow_panics(1)
  tasks.isolated(call) catch tasks.StopReport(_) { return true }
  false
}

// Makes two blocks that each output variable 0 this many times.
fn two_blocks(variable_count: Size, length: Size) -> Shader {
  var builder = Builder()
  for n in 0..variable_count { _ = builder.variable("v{n}") }
  for name in ["first", "second"] {
    block = builder.block(name)
    for _ in 0..length { builder.add(block, :output(0, 0)) }
    builder.set_exit(block, :jump(1))
  }

  builder.build() catch _ { panic("the sample shader was refused") }
}

test "a set refuses a number that it has no room for, even as a spare bit" {
  n = each(-1, 0, 69, 70, 127, 128)
  is_adding = each(true, false)
  is_refused = panics(() => {
    var set = BitSet(70)
    if is_adding { set.add(n) } else { set.remove(n) }
  })

  expect is_refused == not (0 <= n < 70)
}

type Combination = union | difference | intersection | replacement

test "sets with different limits can't be combined, even if they have as many words" {
  limit = each(69, 70, 71)
  combination = each(Combination.all)
  is_refused = panics(() => {
    var set = BitSet(70)
    match combination {
      :union => set.union_with(BitSet(limit))
      :difference => set.subtract(BitSet(limit))
      :intersection => set.intersect_with(BitSet(limit))
      :replacement => set.copy_from(BitSet(limit))
    }
  })

  expect is_refused == (limit != 70)
}

test "a block that wasn't declared can't be filled" {
  block = BlockId(each(0, 1))
  is_exit = each(true, false)
  is_refused = panics(() => {
    var builder = Builder()
    _ = builder.block("start")
    if is_exit { builder.set_exit(block, :finish) } else { builder.add(block, :input(0, 0)) }
  })

  expect is_refused == (block == 1)
}

test "only an instruction can be removed, and not an exit or a place past it" {
  place = Place { block: BlockId(each(0..=2)), index: each(0..=4) }
  others: List<Place> = each([], [Place { block: 0, index: 1 }], [Place { block: 1, index: 1 }])
  is_refused = panics(() => {
    var shader = two_blocks(1, 3)
    shader.remove_instructions(others + [place])
  })

  expect is_refused == (place.block == 2 or place.index >= 3)
}

test "a block that doesn't exist can't be looked up, though the end of a run has its number" {
  shader = two_blocks(each(1, 600), 1)
  block = BlockId(each(1, 2))
  expect panics(() => { _ = shader.block(block) }) == (block == 2)
  expect panics(() => { _ = analyze(shader).live_in(block).count() }) == (block == 2)
  expect panics(() => { _ = analyze(shader).live_out(block) }) == (block == 2)
  expect panics(() => { _ = analyze(shader).live_before(Place { block, index: 0 }) })
    == (block == 2)
}

test "a place past the exit can't be looked up, with checkpoints or without" {
  length = each(0, 3, 200)
  shader = two_blocks(1, length)
  index = length + each(0, 1, 40)
  expect panics(() => { _ = analyze(shader).live_before(Place { block: 0, index }) })
    == (index > length)
}

test "a variable that doesn't exist can't be looked up, on either side of a clash" {
  shader = two_blocks(1, 1)
  variable = Variable(each(0, 1, 7, 64))
  expect panics(() => { _ = shader.name(variable) }) == (variable != 0)
  expect panics(() => { _ = analyze(shader).clashes().of(variable).count() }) == (variable != 0)
  expect panics(() => { _ = analyze(shader).clashes().has(variable, 0) }) == (variable != 0)
  expect panics(() => { _ = analyze(shader).clashes().has(0, variable) }) == (variable != 0)
  fitted = fit(shader, 1)
  expect panics(() => { _ = fitted.variable_for(variable) }) == (variable != 0)
}
