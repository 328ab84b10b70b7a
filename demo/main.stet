// Builds a shader that adds up several lights, prints what the analysis finds in it, drops its
// useless stores and fits it into four registers.
import liveness { Builder, Pin, Shader, Variable }
import ./listing

fn lighting_shader() -> Shader {
  var b = Builder()
  normal = b.variable("normal")
  count = b.variable("count")
  one = b.variable("one")
  color = b.variable("color")
  light = b.variable("light")
  glow = b.variable("glow")
  fog = b.variable("fog")

  start = b.block("start")
  check = b.block("check")
  add_light = b.block("add_light")
  done = b.block("done")

  b.add(start, :input(normal, 0))
  b.add(start, :input(count, 1))
  b.add(start, :input(fog, 2))
  b.add(start, :constant(one, 1.0))
  b.add(start, :constant(color, 0.0))
  b.add(start, :constant(glow, 0.0))  // The loop overwrites this before it's read.
  b.set_exit(start, :jump(check))

  b.set_exit(check, :branch(count, add_light, done))

  b.add(add_light, :sample(light, 0, count))
  b.add(add_light, :binary(glow, :dot, normal, light))
  b.add(add_light, :binary(color, :add, color, glow))
  b.add(add_light, :binary(count, :subtract, count, one))
  b.set_exit(add_light, :jump(check))

  b.add(done, :binary(fog, :multiply, fog, color))  // Its author forgot to output this.
  b.add(done, :output(0, color))
  b.set_exit(done, :finish)

  b.build()
}

fn main() {
  var shader = lighting_shader()
  listing.print(shader)

  useless = liveness.useless_stores(shader)
  for place in useless {
    instruction = shader.block(place.block).instructions[place.index]
    Console.print("drop {listing.instruction_text(shader, instruction)}")
  }

  shader.remove_instructions(useless)

  Console.print("")

  // The caller expects the color in r0, and the loop runs about eight times.
  color = Variable(shader.variable_names.find("color") else never)
  fitted = liveness.fit(shader, 4, [Pin { variable: color, register: 0 }], weights: [1, 9, 8, 1])
  clashes = liveness.analyze(shader).clashes()
  for number, home in fitted.homes {
    name = shader.variable_names[number].pad_end(7)
    others = listing.names(shader, clashes.of(Variable(number)))
    Console.print(
      if home is some(found) {
        "{found}  {name} clashes with {others}"
      } else {
        "    {name} is never named"
      }
    )
  }

  Console.print("")
  Console.print(
    "{fitted.register_count} registers and {fitted.slot_count} slots, at a cost of {fitted.spill_cost}"
  )
  listing.print(fitted.shader)
}
