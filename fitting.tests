import random
import ./liveness {
  Exit, Instruction, NamedVariable, Pin, Shader, Variable, analyze, fit, useless_stores,
}
import ./models/checked_fit { checked_fit }
import ./models/fit_rules { lines_of }
import ./models/slow_search
import ./samples/random_shader { Width, random_shader, wide_shader }
import ./samples/samples {
  a, b, c, chain, d, e, f, five, five_around_a_loop, g, inputs, lettered, outputs, pins, two_inputs,
}

fn homes_of(fitted: Fitted) -> Text {
  fitted.homes.map(home => if home is some(found) { "{found}" } else { "-" }).join(" ")
}

fn counts_of(fitted: Fitted) -> (Size, Size) { (fitted.register_count, fitted.slot_count) }

fn instruction_count(shader: Shader) -> Int { shader.blocks.sum(block => block.instructions.size) }

test "variables that don't clash share r0, and one that's never named has no home" {
  fitted = fit(chain(), 8, pins(each([], [(d, 5)])))
  expect homes_of(fitted) == "r0 r0 r0 -" and fitted.spill_cost == 0
  expect counts_of(fitted) == (1, 0) and fitted.variable_for(d) is none
}

test "a shader that names nothing fits with no registers" {
  fitted = fit(lettered(each(0, 2), [([], :finish)]), 1)
  expect counts_of(fitted) == (0, 0) and lines_of(fitted.shader, 0) == ["finish"]
}

test "a variable takes the lowest register that the pins leave it" {
  expect homes_of(fit(two_inputs(), 4, pins([(b, 0)]))) == "r1 r0"
  expect homes_of(fit(two_inputs(), 4, pins([(b, 3)]))) == "r0 r3"
  expect fit(two_inputs(), 4, pins([(b, 3)])).shader.variable_names == ["r0", "r1", "r2", "r3"]
}

test "pins that clash are accepted once the useless store is dropped" {
  var shader = two_inputs()
  both = pins([(a, 2), (b, 2)])
  expect fit(shader, 4, both) fails :pins_clash(_, _, 2)
  shader.remove_instructions(useless_stores(shader))
  expect homes_of(fit(shader, 4, both)) == "r2 -"
}

fn five_at_once() -> Shader {
  rest: List<Instruction> = [
    :mix(a, a, b, c),
    :binary(a, :add, a, d),
    :binary(e, :add, e, e),
    :output(0, a),
    :output(1, e),
  ]

  lettered(5, [(inputs([a, b, c, d, e]) + rest, :finish)])
}

test "five variables that clash fit five registers, and with four only the costliest has one" {
  roomy = fit(five_at_once(), 5)
  expect roomy.spill_cost == 0 and counts_of(roomy) == (5, 0)
  expect instruction_count(roomy.shader) == 10

  fitted = fit(five_at_once(), 4)
  expect homes_of(fitted) == "r0 s1 s2 s3 s0" and fitted.spill_cost == 11
  expect counts_of(fitted) == (3, 4) and instruction_count(fitted.shader) == 10 + 9
  lines = lines_of(fitted.shader, 0).join("; ")
  expect lines.contains("r1 = s1; r2 = s2; r0 = mix r0 r1 r2")
  expect lines.ends_with("r1 = s0; r1 = add r1 r1; s0 = r1; output 0 r0; output 1 r1; finish")
}

test "a loop's weight keeps its variable in a register" {
  even = fit(five_around_a_loop(), 4)
  expect homes_of(even) == "r0 s0 s1 s2 s3" and even.spill_cost == 10
  expect lines_of(even.shader, 1).join("; ") == "r1 = s0; r1 = sin r1; s0 = r1; branch r1 1 2"
  weighted = fit(five_around_a_loop(), 4, weights: [1, 10, 1])
  expect homes_of(weighted) == "s0 r0 s1 s2 s3" and weighted.spill_cost == 13
  expect lines_of(weighted.shader, 1) == ["r0 = sin r0", "branch r0 1 2"]
}

fn live_at_the_entry() -> Shader {
  lettered(6, [
    (
      [:output(0, b), :output(0, c), :output(0, d), :move(f, e), :output(0, f), :output(0, a)],
      :finish,
    ),
  ])
}

test "scratch is below a pin on the highest register" {
  fitted = fit(live_at_the_entry(), 4, pins([(a, 3)]))
  expect homes_of(fitted) == "r3 s0 s1 s2 s3 s0" and fitted.spill_cost == 6
  expect lines_of(fitted.shader, 0)[6..].join("; ")
    == "r0 = s3; s0 = r0; output 0 r0; output 0 r3; finish"
  expect instruction_count(fitted.shader) == 10
}

test "a spilled variable that's only moved to and from registers takes no scratch" {
  saves = [b, c, d, e].map(v => Instruction.move(v, a))
  restores = [b, c, d, e].map(v => Instruction.move(a, v))
  shader = lettered(5, [(saves + [:output(0, a)] + restores, :finish)])
  fitted = checked_fit(shader, 4, [], [1])
  expect counts_of(fitted) == (1, 4)
    and instruction_count(fitted.shader) == instruction_count(shader)
}

test "each instruction keeps what it computes, even with three operands in slots" {
  instructions: List<Instruction> = [
    :constant(a, 1.5),
    :input(b, 7),
    :sample(c, 8, a),
    :unary(d, :floor, b),
    :binary(e, :less, d, c),
    :mix(b, e, a, d),
    :mix(a, c, b, c),
    :output(9, a),
    :move(a, a),
  ]

  shader = lettered(5, [(instructions, :switch(e, [1, 0], 1)), ([], :discard)])
  _ = checked_fit(shader, each(3, 4, 5), [], [1, 1])
}

test "the other calls accept a fitted shader, even with the highest register that there is" {
  var fitted = fit(two_inputs(), 65_536, pins([(b, 65_535)])).shader
  expect analyze(fitted).clashes().pairs() == [(Variable(0), Variable(65_535))]
  expect fit(fitted, 2).shader.variable_names == ["r0", "r1"]
  fitted.remove_instructions(useless_stores(fitted))
  expect lines_of(fitted, 0) == ["r0 = input 0", "output 0 r0", "finish"]
}

test "a path of clashes fits two registers, whatever order it's declared in, but not one" {
  shader = lettered(4, [
    (
      [
        :input(a, 0),
        :input(c, 0),
        :output(0, a),
        :input(d, 0),
        :output(0, c),
        :input(b, 0),
        :output(0, d),
        :output(0, b),
      ],
      :finish,
    ),
  ])

  expect ["r0 r1 r1 r0", "r1 r0 r0 r1"].has(homes_of(fit(shader, 2)))
  _ = fit(shader, 1) catch error {
    expect "{error}"
      == "a budget of 1 is too small, since spilling takes three registers with no pin"
    return
  }

  expect false
}

test "spilling takes three registers with no pin, and an ignored pin doesn't count" {
  unnamed = lettered(6, [(five_at_once().blocks[0].instructions, :finish)])
  expect fit(unnamed, 4, pins([(a, 0), (b, 1)])) fails :budget_too_small(4)
  expect homes_of(fit(unnamed, 4, pins([(b, 1), (f, 0)]))) == "s0 r1 s2 s3 s1 -"
  expect homes_of(fit(unnamed, 3)) == "s0 s2 s3 s4 s1 -"
}

test "a request with several faults reports the first" {
  both = pins([(a, 9), (g, 0)])
  expect fit(five(), 0, both, [0]) fails :budget_out_of_range(0)
  expect fit(five(), 4, both, [0]) fails :weight_out_of_range(0, 0)
  expect fit(five(), 4, both) fails :pin_outside_budget(NamedVariable { variable: 0, name: "a" }, 9)
  expect fit(five(), 4, both.reversed()) fails :pin_on_unknown_variable(6)
}

test "clashing pins are reported after a bad pin, and before a budget that's too small" {
  expect fit(five(), 2, pins([(a, 0), (b, 0)])) fails :pins_clash(
    NamedVariable { variable: 0, name: "a" },
    NamedVariable { variable: 1, name: "b" },
    0,
  )
  expect fit(five(), 2, pins([(a, 0), (b, 0), (c, 9)])) fails :pin_outside_budget(
    NamedVariable { variable: 2, name: "c" },
    9,
  )
}

test "the two sides of a move clash only if its source is read later, and the move always stays" {
  start: List<Instruction> = [:input(b, 0), :move(a, b)]
  apart = lettered(2, [(start + outputs([a, b]), :finish)])
  expect analyze(apart).clashes().has(a, b) and homes_of(fit(apart, 2)) == "r0 r1"

  together = lettered(2, [(start + outputs([a]), :finish)])
  fitted = fit(together, 2)
  expect not analyze(together).clashes().has(a, b) and homes_of(fitted) == "r0 r0"
  expect lines_of(fitted.shader, 0) == ["r0 = input 0", "r0 = r0", "output 0 r0", "finish"]
}

test "the scratch registers needn't be next to each other" {
  all = [a, b, c, d, e, f, g]
  shader = lettered(7, [(inputs(all) + outputs(all) + [:mix(c, e, f, g), :output(0, c)], :finish)])
  fitted = fit(shader, 6, pins([(a, 5), (b, 3)]))
  expect fitted.scratch == [1, 2, 4] and fitted.spill_cost == 11
  expect homes_of(fitted) == "r5 r3 r0 s3 s0 s1 s2"
  expect lines_of(fitted.shader, 0).last_items(6).join("; ")
    == "r1 = s0; r2 = s1; r4 = s2; r0 = mix r1 r2 r4; output 0 r0; finish"
}

test "the cost of spilling can be many times the largest weight" {
  fitted = fit(five(), 3, weights: [1_000_000_000])
  expect homes_of(fitted) == "s0 s1 s2 s3 s4" and fitted.spill_cost == 10_000_000_000
}

// Makes a shader in which just these pairs clash. Each has a block of its own.
fn clashing(variable_count: Size, pairs: [(Int, Int)]) -> Shader {
  var blocks: List<(List<Instruction>, Exit)> = [([], :finish)]
  for (x, y) in pairs {
    blocks.push(
      ([:input(Variable(x), 0), :input(Variable(y), 0), :output(0, Variable(x))], :finish)
    )
  }

  lettered(variable_count, blocks)
}

test "when going by cost spills nothing after all, no register is left as scratch" {
  // Each even variable below 12 clashes with five odd ones, so in turn they'd need six registers.
  var pairs = List<(Int, Int)>()
  for x in 0..12 by 2 {
    for y in 1..12 by 2 {
      if y != x + 1 { pairs.push((x, y)) }
    }
  }

  // But by cost, 12 to 17 go first and keep the odd ones out of r0, and then two are enough. The
  // heavy blocks only name variables, since none clashes with itself.
  for n in 0..6 {
    pairs.append([(12 + n, 2 * n + 1), (2 * n, 2 * n), (12 + n, 12 + n)])
  }

  pairs.append([(1, 1), (3, 3), (5, 5), (7, 7), (9, 9), (11, 11), (18, 18)])
  weights = [1] + pairs.map(((x, y)) => if x != y {
    1
  } else {
    100 * (if x < 12 { 12 - x } else { 20 })
  })

  fitted = checked_fit(clashing(19, pairs), 5, pins([(18, 4)]), weights)
  expect homes_of(fitted) == "r0 r1 ".repeat(6) + "r0 ".repeat(6) + "r4"
}

fn expect_any_request_is_met(shader: Shader, most_registers: Int, edit rng: random.Rng) {
  budget = 1 + rng.below(most_registers)
  heaviest = rng.choice([1, 5, 1_000_000_000]) else never
  weights = shader.blocks.map(_ => 1 + rng.below(heaviest))

  // Nearly all that a small shader declares are never named, so most pins go on its stores.
  var pinned = List<Pin>()
  for variable in [a] + slow_search.stores(shader).map(((_, target)) => target) {
    if pinned.size < 4 and rng.below(8) == 0 and pinned.all(pin => pin.variable != variable) {
      pinned.push(Pin { variable, register: rng.below(budget) })
    }
  }

  // A refusal has been checked too.
  _ = checked_fit(shader, budget, pinned, weights) catch FitError(_) { return }
}

test "a small shader is fitted within the rules" (seed: u32, width: Width) {
  var rng = random.new(seed)
  for _ in 0..4 {
    expect_any_request_is_met(random_shader(seed, width), 9, edit rng)
  }
}

test "a large shader is fitted within the rules" (seed: u32) {
  set_time_limit(120s)
  var rng = random.new(seed)
  expect_any_request_is_met(wide_shader(seed), 1 << rng.below(9), edit rng)
}

test "any graph of clashes is fitted within the rules" (seed: u32) {
  var rng = random.new(seed)
  count = 2 + rng.below(24)
  pairs = List.filled_by(rng.below(count * 6), _ => (rng.below(count), rng.below(count)))
  for _ in 0..4 {
    expect_any_request_is_met(clashing(count, pairs), 9, edit rng)
  }
}
