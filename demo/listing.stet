// Prints a shader, with the variables that are live before each line.
import liveness { BitSet, BlockId, Exit, Instruction, Place, Shader }

pub fn print(shader: Shader) {
  analysis = liveness.analyze(shader)
  for number, block in shader.blocks {
    Console.print("{block.name}:")
    var lines = block.instructions.map(instruction => instruction_text(shader, instruction))
    lines.push(exit_text(shader, block.exit))
    for index, line in lines {
      live = analysis.live_before(Place { block: BlockId(number), index })
      Console.print("  {line.pad_end(32)} live: {names(shader, live)}")
    }
  }

  Console.print("")
}

pub fn names(shader: Shader, variables: BitSet) -> Text {
  if variables.is_empty() { return "nothing" }
  variables.members().map(number => shader.variable_names[number]).join(" ")
}

pub fn instruction_text(shader: Shader, instruction: Instruction) -> Text {
  operation = match instruction {
    :constant(_, value) => "{value}"
    :input(_, slot) => "input {slot}"
    :move(_, _) => "move"
    :unary(_, operator, _) => "{operator.name}"
    :binary(_, operator, _, _) => "{operator.name}"
    :mix(_, _, _, _) => "mix"
    :sample(_, texture, _) => "sample {texture}"
    :output(slot, _) => "output {slot}"
  }

  var text = if instruction.target() is some(target) { "{shader.name(target)} = " } else { "" }
  text.add(operation)
  instruction.each_read(operand => text.add(" {shader.name(operand)}"))
  text
}

fn exit_text(shader: Shader, exit: Exit) -> Text {
  var text = match exit {
    :jump(_) => "jump"
    :branch(condition, _, _) => "branch {shader.name(condition)}"
    :switch(selector, _, _) => "switch {shader.name(selector)}"
    :finish => "finish"
    :discard => "discard"
  }

  exit.each_successor(next => text.add(" {shader.block(next).name}"))
  text
}
