# liveness

Dense bitsets, and on top of them a liveness analysis for a small shader language. It tells a compiler which variables still matter at each point, which stores are dead, and which variables can't share a register.

Add the package to a project with `stet add PATH/TO/THIS/FOLDER shaders/liveness`.

```stet
import shaders/liveness { BitSet, Builder }

fn main() {
  var builder = Builder()
  color = builder.variable("color")
  fog = builder.variable("fog")
  start = builder.block("start")  // The first block is the entry.
  builder.add(start, :input(color, 0))
  builder.add(start, :input(fog, 1))
  builder.add(start, :output(0, color))
  builder.set_exit(start, :finish)
  var shader = builder.build()

  analysis = liveness.analyze(shader)
  dead = analysis.dead_stores()
  Console.print("{dead.map(place => place.index)}")  // [1], since fog is never read
  Console.print("{analysis.clashes().has(color, fog)}")  // true, since fog would overwrite color

  shader.remove_instructions(dead)
  Console.print("{liveness.analyze(shader).clashes().count()}")  // 0

  var seen = BitSet(100), more = BitSet(100)
  more.add(70)
  Console.print("{seen.union_with(more)} {seen.union_with(more)}")  // true false
  for n in seen.members() { Console.print("{n}") }  // 70
}
```

demo/main.stet goes further, with a loop, an annotated listing and a small register allocator. Build it with `stet build demo/main.stet -o tmp/demo`, and run `tmp/demo`.

## Calls
shader.stet describes the instructions and the ways that a block can end.

| Call | What it gives |
|-|-|
| `builder.build()` | A Shader. It fails if there's no block, a block has no exit, or something that's used wasn't declared. |
| `analyze(shader)` | A Liveness, which borrows the shader and has the next five calls. |
| `live_in(block)`, `live_out(block)` | The variables that are live at a block's start, or after its exit, as a BitSet of their numbers. |
| `live_before(place)` | The same, just before an instruction or an exit. |
| `dead_stores()` | The places that write a variable which isn't live afterward. `shader.remove_instructions` drops them. |
| `clashes()` | The pairs where one variable is written while the other is live afterward, or both are live at the entry. Ask with `has(a, b)`, `of(a)`, `count()` or `pairs()`. |

`BitSet(limit)` is an empty set with room for the numbers below `limit`, and `BitSet.full(limit)` has them all. `add`, `remove`, `union_with`, `subtract` and `intersect_with` return true if they changed the set. There are also `has`, `count`, `is_empty`, `members`, `clear`, `invert` and `copy_from`.

## Speed
test/large.stet times seven shapes of graph, including loops nested thousands deep and random jumps, with ten instructions in each block. These are the slowest times among them, on one core of an x86-64 server:

| Blocks, and variables | Settling | Dead stores and clashes | Listing the pairs |
|-|-|-|-|
| 5,000 | 2 ms | 4 ms | 45 ms for up to 9 million |
| 10,000 | 15 ms | 23 ms | 210 ms for up to 37 million |

The analysis keeps a bit for each block and variable, and `clashes()` one for each ordered pair of variables, so each takes 12.5 MB at the larger size. `pairs()` takes 8 bytes a pair. The worklist's order is a heuristic, and a graph that's built to defeat it can need a sweep for each level of nesting.

## What's proved, and what's only tested
Proved, for sets of every size:
- Each call that makes or changes a set leaves exactly the members that an array of true and false values would have, and reports a change exactly when there was one. `is_empty` is right too.
- A spare bit in the last word is never set.
- `members` visits every member once, in ascending order, and nothing else.
- Settling, which is the whole of the worklist's loop, never allocates.

Only tested:
- `count` and `==`, against lists of flags.
- That a variable is live exactly when some path reads it before overwriting it, and that the dead stores and clashes are exactly the right ones. They're compared with a slow search on random shaders. In the large shaders, liveness is compared for a sample of the variables.
- That dropping dead stores, or giving one register to two variables that don't clash, doesn't change what a shader does when it's run.
- What the builder refuses, and that settling ends, and how quickly.

Checked at run time, with a panic: adding or removing a number that a set has no room for, combining sets with different limits, and filling or looking up a block, place or variable that doesn't exist.
