import random
import ./liveness { Exit, Variable, analyze, useless_stores }
import ./models/machine
import ./models/plain
import ./models/slow_search
import ./samples/random_shader { Width, edge_shader, random_shader, scattered_shader, wide_shader }
import ./samples/samples { lettered, places }
import ./test/load/plans { Plan, Sizes }
import ./test/load/switches { Switches, Targets }
import ./test/load/thickets { Body, Reach, Thicket }

fn variables(count: Size) -> List<Variable> { List.filled_by(count, n => Variable(n)) }

test "a whole chain of stores is useless, though only its last is dead" {
  [a, b, c, d] = variables(4) else never
  shader = lettered(4, [
    (
      [:input(a, 0), :unary(b, :sin, a), :binary(c, :add, b, b), :input(d, 1), :output(0, d)],
      :finish,
    ),
  ])

  expect useless_stores(shader) == places([(0, 0), (0, 1), (0, 2)])
  expect analyze(shader).dead_stores() == places([(0, 2)])
}

test "a total that's added up in a loop and never output is useless, though it's live" {
  [n, one, fog, s] = variables(4) else never
  var shader = lettered(4, [
    ([:input(n, 0), :constant(one, 1.0), :constant(fog, 0.0)], :jump(1)),
    ([], :branch(n, 2, 3)),
    ([:sample(s, 0, n), :binary(fog, :add, fog, s), :binary(n, :subtract, n, one)], :jump(1)),
    ([:output(0, one)], :finish),
  ])

  useless = useless_stores(shader)
  expect useless == places([(0, 2), (2, 0), (2, 1)])
  expect analyze(shader).dead_stores() == []
  expect analyze(shader).live_in(1).members().list() == [Int(n), Int(one), Int(fog)]
  shader.remove_instructions(useless)
  expect analyze(shader).live_in(1).members().list() == [Int(n), Int(one)]
}

test "a store can be useless when a later one to its variable is needed" {
  [a, x, y] = variables(3) else never
  shader = lettered(3, [
    ([:input(a, 0), :unary(x, :sin, a), :move(y, x), :constant(x, 1.0), :output(0, x)], :finish),
  ])

  expect useless_stores(shader) == places([(0, 0), (0, 1), (0, 2)])
}

test "a selector counts, and so does an output before a discard" {
  [a, c, x, y, z] = variables(5) else never
  choice: Exit = each(:branch(c, 1, 2), :switch(c, [1], 2))
  shader = lettered(5, [
    ([:input(a, 0), :unary(c, :floor, a), :constant(x, 1.0), :constant(y, 2.0)], choice),
    ([:output(0, x)], :discard),
    ([:binary(z, :add, x, y)], :finish),
  ])

  expect useless_stores(shader) == places([(0, 3), (2, 0)])
}

test "an output counts in an endless loop that's never reached" {
  [a, b, c] = variables(3) else never
  shader = lettered(3, [
    ([], :finish),
    ([:input(a, 0), :output(0, a), :unary(b, :sin, a), :move(c, b)], :jump(1)),
  ])

  expect useless_stores(shader) == places([(1, 2), (1, 3)])
}

test "a shader with no variables has no useless stores" {
  expect useless_stores(lettered(0, [([], :finish)])) == []
}

test "a store is listed as useless exactly when a slow search finds no need for it" (
  seed: u32,
  width: Width,
) {
  shader = random_shader(seed, width)
  expect useless_stores(shader) == slow_search.useless_stores(shader)
}

// The list is the plain analysis's, and dropping it changes no run and leaves nothing to drop.
fn expect_one_round_strips(original: Shader) {
  var shader = copy original
  useless = useless_stores(shader)
  expect useless == plain.useless_stores(shader)

  shader.remove_instructions(useless)
  expect useless_stores(shader) == [] and analyze(shader).dead_stores() == []
  machine.expect_same_runs(shader, original)
}

test "one round strips a small shader" (seed: u32, width: Width) {
  expect_one_round_strips(random_shader(seed, width))
}

test "one round strips a large shader" (seed: u32) {
  expect_one_round_strips(wide_shader(seed))
  expect_one_round_strips(scattered_shader(seed, 600, 3))
}

test "one round strips a shader whose sizes are at an edge" (seed: u32) {
  expect_one_round_strips(edge_shader(seed))
}

test "one round strips a shader like the batch's, with or without wide switches" {
  var rng = random.new(1)
  sizes = Sizes { blocks: 600, variables: 1200, instructions: 3000, locals: 200 }
  added = Switches { count: each(0, 500), cases: 10, targets: each(Targets.all) }
  expect_one_round_strips(added.added_to(Plan(1, sizes, :scattered).build(), edit rng))
}

test "one round strips a shader that's thick with cases, in any order" (seed: u32, reach: Reach) {
  var rng = random.new(seed)
  thicket = Thicket.draw(Body.all[rng.below(Body.all.size)], reach, edit rng)
  expect_one_round_strips(thicket.build(130, edit rng))
}
