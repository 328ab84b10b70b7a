// Liveness as SPEC.md words it: a search forward along every path, for one variable at a time. It
// takes instructions apart for itself, so that it shares no mistake with the package.

import ../shader { BlockId, Exit, Instruction, Place, Shader, Variable }

// Whether some path from one of these places reads the variable before overwriting it.
pub fn is_read_from(shader: Shader, starts: [Place], variable: Variable) -> Bool {
  is_read_by(shader, starts, variable, _ => true)
}

// The same, but an instruction's read only counts if its place passes the test.
fn is_read_by(
  shader: Shader,
  starts: [Place],
  variable: Variable,
  counts: fn(Place) -> Bool,
) -> Bool {
  var unexplored = copy starts, seen = List<Place>()
  while unexplored.pop() is some(place) {
    if seen.has(place) { continue }
    seen.push(place)

    block = shader.blocks[Int(place.block)]
    if block.instructions.get(place.index) is some(instruction) {
      if reads(instruction).has(variable) and counts(place) { return true }
      if written_by(instruction) != variable { unexplored.push(after(place)) }
    } else {
      if block.exit is :branch(v, _, _) | :switch(v, _, _) and v == variable { return true }
      unexplored.append(places_after(block.exit))
    }
  }

  false
}

// Returns the numbers of the variables that are live at any of these places, in ascending order.
pub fn live_at(shader: Shader, starts: [Place]) -> List<Int> {
  var read_anywhere = List<Variable>()
  for block in shader.blocks {
    for instruction in block.instructions { read_anywhere.append(reads(instruction)) }
    if block.exit is :branch(v, _, _) | :switch(v, _, _) { read_anywhere.push(v) }
  }

  read_anywhere.sort()
  read_anywhere.dedup()
  read_anywhere.filter(v => is_read_from(shader, starts, v)).map(v => Int(v))
}

// Returns each instruction that writes a variable, with that variable, in the shader's order.
pub fn stores(shader: Shader) -> List<(Place, Variable)> {
  var found = List<(Place, Variable)>()
  for number, block in shader.blocks {
    for index, instruction in block.instructions {
      if written_by(instruction) is some(variable) {
        found.push((Place { block: BlockId(number), index }, variable))
      }
    }
  }

  found
}

// Takes every store to be useless, and lets one off whenever anything but a useless store reads it.
pub fn useless_stores(shader: Shader) -> List<Place> {
  var suspects = stores(shader)
  loop {
    useless = suspects.map(((place, _)) => place)
    suspects.retain(((place, v)) => {
      not is_read_by(shader, [after(place)], v, reader => not useless.has(reader))
    })

    if suspects.size == useless.size { return useless }
  }
}

pub fn after(place: Place) -> Place { Place { ..place, index: place.index + 1 } }

pub fn places_after(exit: Exit) -> List<Place> {
  blocks: List<BlockId> = match exit {
    :jump(next) => [next]
    :branch(_, then, otherwise) => [then, otherwise]
    :switch(_, cases, otherwise) => cases + [otherwise]
    :finish | :discard => []
  }

  blocks.map(block => Place { block, index: 0 })
}

pub fn reads(instruction: Instruction) -> List<Variable> {
  match instruction {
    :constant(_, _) => []
    :input(_, _) => []
    :move(_, source) => [source]
    :unary(_, _, operand) => [operand]
    :binary(_, _, left, right) => [left, right]
    :mix(_, from, to, weight) => [from, to, weight]
    :sample(_, _, coordinate) => [coordinate]
    :output(_, value) => [value]
  }
}

pub fn written_by(instruction: Instruction) -> Variable? {
  match instruction {
    :constant(v, _) | :input(v, _) | :move(v, _) | :unary(v, _, _) => v
    :binary(v, _, _, _) | :mix(v, _, _, _) | :sample(v, _, _) => v
    :output(_, _) => none
  }
}
