import ./shader { Builder }
import ./tests/random_shader { random_shader }
import ./tests/slow_search

test "a variable is live exactly when a slow search finds a read" (seed: u32) {
  shader = random_shader(seed)
  liveness = analyze(shader)
  for number, block in shader.blocks {
    id = BlockId(number)
    start = Place { block: id, index: 0 }
    expect liveness.live_in(id).members().list() == slow_search.live_at(shader, [start])
    expect liveness.live_out(id).members().list()
      == slow_search.live_at(shader, slow_search.places_after(block.exit))

    for index in 0..=block.instructions.size {
      place = Place { block: id, index }
      expect liveness.live_before(place).members().list() == slow_search.live_at(shader, [place])
    }
  }
}

test "a value stays live around a loop, and a temporary doesn't" {
  var builder = Builder()
  [step, total, more] = ["step", "total", "more"].map(name => builder.variable(name)) else never
  [start, body, end] = ["start", "body", "end"].map(name => builder.block(name)) else never
  builder.add(start, :input(step, 0))
  builder.add(start, :constant(total, 0.0))
  builder.set_exit(start, :jump(body))
  builder.add(body, :binary(total, :add, total, step))
  builder.add(body, :unary(more, :sin, total))
  builder.set_exit(body, :branch(more, body, end))
  builder.add(end, :output(0, total))
  builder.set_exit(end, :finish)

  shader = builder.build()
  liveness = analyze(shader)
  expect liveness.live_in(start).is_empty() and liveness.live_out(end).is_empty()
  expect liveness.live_in(body).members().list() == [Int(step), Int(total)]
  expect liveness.live_out(body) == liveness.live_in(body)
  expect liveness.live_before(Place { block: body, index: 2 }).has(Int(more))
  expect liveness.live_in(end).members().list() == [Int(total)]
}

test "a shader may have no variables" {
  var builder = Builder()
  start = builder.block("start")
  builder.set_exit(start, :jump(start))
  shader = builder.build()
  expect analyze(shader).live_in(start).is_empty()
}
