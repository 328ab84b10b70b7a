import random
import ./models/machine
import ./models/plain
import ./models/slow_search
import ./samples/random_shader {
  Width, edge_shader, random_shader, scattered_shader, shader_of_lengths, wide_shader,
}
import ./samples/samples { lettered, places }
import ./test/load/plans { Numbering, Plan, Sizes }
import ./test/load/switches { Switches, Targets }
import ./test/load/thickets { Body, Reach, Thicket }
import ./test/load/trickles { trickle }

test "a variable is live exactly when a slow search finds a read" (seed: u32, width: Width) {
  shader = random_shader(seed, width)
  liveness = analyze(shader)
  for number, block in shader.blocks {
    id = BlockId(number)
    start = Place { block: id, index: 0 }
    expect liveness.live_in(id).members().list() == slow_search.live_at(shader, [start])
    expect liveness.live_out(id).members().list()
      == slow_search.live_at(shader, slow_search.places_after(block.exit))

    for index in 0..=block.instructions.size {
      place = Place { block: id, index }
      expect liveness.live_before(place).members().list() == slow_search.live_at(shader, [place])
    }
  }
}

test "a value stays live around a loop, and a temporary doesn't" {
  var builder = Builder()
  [step, total, more] = ["step", "total", "more"].map(name => builder.variable(name)) else never
  [start, body, end] = ["start", "body", "end"].map(name => builder.block(name)) else never
  builder.add(start, :input(step, 0))
  builder.add(start, :constant(total, 0.0))
  builder.set_exit(start, :jump(body))
  builder.add(body, :binary(total, :add, total, step))
  builder.add(body, :unary(more, :sin, total))
  builder.set_exit(body, :branch(more, body, end))
  builder.add(end, :output(0, total))
  builder.set_exit(end, :finish)

  shader = builder.build()
  liveness = analyze(shader)
  expect liveness.live_in(start).is_empty() and liveness.live_out(end).is_empty()
  expect liveness.live_in(body).members().list() == [Int(step), Int(total)]
  expect liveness.live_out(body) == liveness.live_in(body)
  expect liveness.live_before(Place { block: body, index: 2 }).has(Int(more))
  expect liveness.live_in(end).members().list() == [Int(total)]
}

test "a shader may have no variables" {
  var builder = Builder()
  start = builder.block("start")
  builder.set_exit(start, :jump(start))
  shader = builder.build()
  expect analyze(shader).live_in(start).is_empty()
  expect analyze(shader).clashes().pairs() == []
}

test "a store is listed as dead exactly when a slow search finds no read" (
  seed: u32,
  width: Width,
) {
  shader = random_shader(seed, width)
  expected = slow_search.stores(shader)
    .filter(((place, v)) => not slow_search.is_read_from(shader, [slow_search.after(place)], v))
    .map(((place, _)) => place)

  expect analyze(shader).dead_stores() == expected
}

// Goes on dropping them until none are left.
fn expect_same_runs_without_dead_stores(original: Shader) {
  var shader = copy original
  loop {
    dead = analyze(shader).dead_stores()
    if dead.is_empty() { break }
    shader.remove_instructions(dead)
  }

  machine.expect_same_runs(shader, original)
}

test "dropping dead stores never changes what a small shader does" (seed: u32, width: Width) {
  expect_same_runs_without_dead_stores(random_shader(seed, width))
}

test "dropping dead stores never changes what a large shader does" (seed: u32) {
  expect_same_runs_without_dead_stores(wide_shader(seed))
  expect_same_runs_without_dead_stores(scattered_shader(seed, 600, 3))
}

test "a store that only a dead store reads is found by the next analysis" {
  var builder = Builder()
  [a, b] = ["a", "b"].map(name => builder.variable(name)) else never
  start = builder.block("start")
  builder.add(start, :input(a, 0))
  builder.add(start, :unary(b, :sqrt, a))
  builder.set_exit(start, :finish)

  var shader = builder.build()
  dead = analyze(shader).dead_stores()
  expect dead == [Place { block: start, index: 1 }]
  shader.remove_instructions(dead)
  expect analyze(shader).dead_stores() == [Place { block: start, index: 0 }]
}

test "the clashes are those that a slow search finds" (seed: u32, width: Width) {
  shader = random_shader(seed, width)
  preset = slow_search.live_at(shader, [Place { block: entry_block, index: 0 }])
  var found = preset.flat_map(a => preset.map(b => (a, b)))
  for (place, target) in slow_search.stores(shader) {
    for live in slow_search.live_at(shader, [slow_search.after(place)]) {
      found.extend([(Int(target), live), (live, Int(target))])
    }
  }

  found.retain(((a, b)) => a != b)
  found.sort()
  found.dedup()

  clashes = analyze(shader).clashes()
  expected = found.filter(((a, b)) => a < b).map(((a, b)) => (Variable(a), Variable(b)))
  expect clashes.pairs() == expected and clashes.count() == expected.size
  for a in 0..shader.variable_names.size {
    expect clashes.of(Variable(a)).members().list() == found.filter(p => p.0 == a).map(p => p.1)
  }
}

test "any two variables that don't clash can share a register" (seed: u32, width: Width) {
  shader = random_shader(seed, width)
  clashes = analyze(shader).clashes()
  preset = slow_search.live_at(shader, [Place { block: entry_block, index: 0 }])
  separate = List.filled_by(shader.variable_names.size, n => n)
  expected = machine.run(shader, separate, seed, preset)

  in_use = Set.of(slow_search.stores(shader).map(store => Int(store.1)) + preset)
  for a in in_use {
    for b in in_use {
      if a >= b or clashes.has(Variable(a), Variable(b)) { continue }
      shared = separate.map(n => if n == b { a } else { n })
      expect machine.run(shader, shared, seed, preset) == expected
    }
  }
}

// Gives each variable the first register that it can share, as a compiler would.
fn expect_same_runs_in_shared_registers(shader: Shader) {
  clashes = analyze(shader).clashes()
  var registers = List<Int>()
  for a in 0..shader.variable_names.size {
    var is_taken = List.filled(a + 1, false)
    for b in clashes.of(Variable(a)).members() {
      if b < a { is_taken[registers[b]] = true }
    }

    registers.push(is_taken.find(false) else never)
  }

  preset = plain.live_sets(shader)[0][0].members().list()
  separate = List.filled_by(registers.size, n => n)
  for run in 0..4 {
    expect machine.run(shader, registers, run, preset) == machine.run(shader, separate, run, preset)
  }
}

test "a large shader does the same in as few registers as its clashes allow" (seed: u32) {
  expect_same_runs_in_shared_registers(wide_shader(seed))
  expect_same_runs_in_shared_registers(scattered_shader(seed, 600, 3))
}

test "a dead store clashes with what it would overwrite, and a last read doesn't clash" {
  var builder = Builder()
  [kept, unused, last] = ["kept", "unused", "last"].map(name => builder.variable(name)) else never
  start = builder.block("start")
  builder.add(start, :input(kept, 0))
  builder.add(start, :constant(unused, 1.0))
  builder.add(start, :unary(last, :floor, kept))
  builder.add(start, :output(0, last))
  builder.set_exit(start, :finish)

  shader = builder.build()
  clashes = analyze(shader).clashes()
  expect clashes.pairs() == [(kept, unused)]
  expect clashes.has(unused, kept) and not clashes.has(kept, last) and not clashes.has(kept, kept)
}

test "a switch with no cases still reads its selector" {
  shader = lettered(1, [([:input(samples.a, 0)], :switch(samples.a, [], 1)), ([], :finish)])
  expect analyze(shader).dead_stores() == [] and useless_stores(shader) == []
}

test "an exit that's been replaced reads nothing and leads nowhere" {
  var builder = Builder()
  a = builder.variable("a")
  [start, end] = ["start", "end"].map(name => builder.block(name)) else never
  builder.add(start, :input(a, 0))
  builder.set_exit(end, :finish)
  builder.set_exit(start, :switch(a, [], end))
  builder.set_exit(start, :branch(a, 7, end))
  builder.set_exit(start, :finish)

  shader = builder.build()
  expect analyze(shader).dead_stores() == places([(0, 0)])
}

test "a block that's never reached has its own live variables, dead stores and clashes" {
  (a, b, c) = (samples.a, samples.b, samples.c)
  shader = lettered(3, [
    ([:input(a, 0), :output(0, a)], :finish),
    ([:input(b, 0), :output(0, c)], :jump(0)),
  ])

  liveness = analyze(shader)
  expect liveness.live_in(entry_block).is_empty()
  expect liveness.live_in(1).members().list() == [Int(c)]
  expect liveness.dead_stores() == places([(1, 0)]) and useless_stores(shader) == places([(1, 0)])
  expect liveness.clashes().pairs() == [(b, c)]
}

fn expect_plain_liveness(shader: Shader, liveness: Liveness, live: [List<BitSet>]) {
  for number, block in shader.blocks {
    id = BlockId(number)
    expect liveness.live_in(id) == live[number][0]
    expect liveness.live_out(id) == plain.live_out(live, block)
    for index, set in live[number] {
      expect liveness.live_before(Place { block: id, index }) == set
    }
  }

  expect liveness.dead_stores() == plain.dead_stores(shader, live)
}

fn expect_plain_answers(shader: Shader) {
  liveness = analyze(shader)
  live = plain.live_sets(shader)
  expect_plain_liveness(shader, liveness, live)

  clashes = liveness.clashes()
  var pairs = List<(Variable, Variable)>()
  for a, row in plain.clashes(shader, live) {
    expect clashes.of(Variable(a)) == row
    for b in row.members() {
      if a < b { pairs.push((Variable(a), Variable(b))) }
    }
  }

  expect clashes.pairs() == pairs and clashes.count() == pairs.size
}

fn expect_plain_answers_around_a_round(take original: Shader) {
  var shader = original
  expect_plain_answers(shader)
  dead = analyze(shader).dead_stores()
  expected = plain.instructions_without(shader, dead)
  shader.remove_instructions(dead)
  expect shader.blocks.map(block => block.instructions) == expected
  expect_plain_answers(shader)
}

test "every answer about a wide shader is the plain analysis's" (seed: u32) {
  expect_plain_answers_around_a_round(wide_shader(seed))
}

test "no valid call panics when a shader's sizes are at an edge" (seed: u32) {
  expect_plain_answers_around_a_round(edge_shader(seed))
}

test "every answer about a shader like the batch's is the plain analysis's" {
  sizes = each(
    Sizes { blocks: 48, variables: 200, instructions: 360, locals: 70 },
    Sizes { blocks: 200, variables: 1200, instructions: 2200, locals: 300 },
    Sizes { blocks: 1, variables: 900, instructions: 1300, locals: 60 },
  )

  expect_plain_answers_around_a_round(Plan(1, sizes, each(Numbering.all)).build())
}

test "liveness crosses a long run of back edges, however many variables there are" {
  var builder = Builder()
  variables = List.filled_by(each(1, 64, 256, 257, 512, 513, 1024), n => builder.variable("v{n}"))
  blocks = List.filled_by(300, n => builder.block("b{n}"))
  for at, block in blocks {
    last = variables.size - 1
    builder.add(
      block,
      :move(variables[at * 37 % variables.size], variables[last - at % variables.size]),
    )
    builder.set_exit(
      block,
      :branch(variables[0], blocks[min(at + 1, 299)], blocks[max(at - 12, 0)]),
    )
  }

  expect_plain_answers(builder.build())
}

test "every answer is the plain analysis's when the work is split into several jobs" {
  set_time_limit(120s)
  sizes = Sizes { blocks: 1100, variables: 4000, instructions: 8000, locals: 280 }
  expect_plain_answers(Plan(1, sizes, each(Numbering.all)).build())
}

test "every answer is the plain analysis's when variables are renumbered into several bands" {
  live_count = each(256, 257, 512, 513, 768, 769, 1100)
  expect_plain_answers(scattered_shader(1, live_count, each(2, 3)))
}

test "every answer is the plain analysis's when the sweeps give up and a search takes over" {
  var rng = random.new(1)
  added = Switches { count: 400, cases: 100, targets: each(Targets.all) }
  expect_plain_answers(added.added_to(trickle(each(500, 700)), edit rng))
}

test "every answer is the plain analysis's for a shader that's thick with cases, in any order" {
  var rng = random.new(each(1, 2))
  thicket = Thicket.draw(each(Body.all), each(Reach.all), edit rng)
  expect_plain_answers(thicket.build(260, edit rng))
}

// The spacing is 32 up to 4,223 variables, and at 20,000 it's more than the shortest long block.
test "live_before is right at every place in a block, however far apart its checkpoints are" {
  variable_count = each(20, 4223, 4224, 9000, 20_000)
  shader = shader_of_lengths(1, variable_count, [127, 128, 3, 155, 156, 132, 320, 0, 140])
  expect_plain_liveness(shader, analyze(shader), plain.live_sets(shader))
}
