# liveness

Dense bitsets, and on top of them a liveness analysis for a small shader language. It tells a compiler which variables still matter at each point, which stores are dead, and which variables can't share a register.

Add the package to a project with `stet add PATH/TO/THIS/FOLDER shaders/liveness`.

```stet
import shaders/liveness { BitSet, Builder }

fn main() {
  var builder = Builder()
  color = builder.variable("color")
  fog = builder.variable("fog")
  start = builder.block("start")  // The first block is the entry.
  builder.add(start, :input(color, 0))
  builder.add(start, :input(fog, 1))
  builder.add(start, :output(0, color))
  builder.set_exit(start, :finish)
  var shader = builder.build()

  analysis = liveness.analyze(shader)
  dead = analysis.dead_stores()
  Console.print("{dead.map(place => place.index)}")  // [1], since fog is never read
  Console.print("{analysis.clashes().has(color, fog)}")  // true, since fog would overwrite color

  shader.remove_instructions(dead)
  Console.print("{liveness.analyze(shader).clashes().count()}")  // 0

  var seen = BitSet(100), more = BitSet(100)
  more.add(70)
  Console.print("{seen.union_with(more)} {seen.union_with(more)}")  // true false
  for n in seen.members() { Console.print("{n}") }  // 70
}
```

demo/main.stet goes further, with a loop, an annotated listing and a small register allocator. Build it with `stet build demo/main.stet -o tmp/demo`, and run `tmp/demo`.

## Calls
shader.stet describes the instructions and the ways that a block can end.

| Call | What it gives |
|-|-|
| `builder.build()` | A Shader. It fails if there's no block, a block has no exit, or something that's used wasn't declared. |
| `analyze(shader)` | A Liveness, which borrows the shader and has the next five calls. |
| `live_in(block)`, `live_out(block)` | The variables that are live at a block's start, or after its exit, as a BitSet of their numbers. |
| `live_before(place)` | The same, just before an instruction or an exit. |
| `dead_stores()` | The places that write a variable which isn't live afterward. `shader.remove_instructions` drops them. |
| `clashes()` | The pairs where one variable is written while the other is live afterward, or both are live at the entry. Ask with `has(a, b)`, `of(a)`, `count()` or `pairs()`. |

`BitSet(limit)` is an empty set with room for the numbers below `limit`, and `BitSet.full(limit)` has them all. `add`, `remove`, `union_with`, `subtract` and `intersect_with` return true if they changed the set. There are also `has`, `count`, `is_empty`, `members`, `clear`, `invert` and `copy_from`.

## Speed
test/batch.stet times a compiler's batch of 2,000 small shaders, ten large ones and two unrolled ones. Each is built, stripped of dead stores until none are left, and then asked for every answer. Build it with `stet build test/batch.stet -o tmp/batch`, and run `tmp/batch 5`. On an x86-64 server with four cores, a batch takes 0.5 to 0.9 s, depending on how busy the machine is. It peaks at 93 MB, most of which is the benchmark's input and the longest list of pairs.

- A large shader's work is shared among idle cores. With `STET_CORES=1`, the batch takes about a quarter longer and peaks at 81 MB.
- It's quickest to declare long-lived variables first, and each block's temporaries together. With the locals scattered among the temporaries (`tmp/batch 5 scattered`), the batch takes about half as long again and peaks at 122 MB.

test/large.stet times seven shapes of graph, including loops nested thousands deep and random jumps. Each block has ten instructions, and most variables are live across blocks. These are the slowest times among them:

| Blocks, and variables | Settling and dead stores | Clashes | Listing the pairs |
|-|-|-|-|
| 5,000 | 8 ms | 8 ms | 7 ms for up to 9 million |
| 10,000 | 29 ms | 31 ms | 24 ms for up to 37 million |

An analysis keeps up to a bit for each block and variable, and `clashes()` up to one for each ordered pair of variables, so each can take 12.5 MB at the larger size. While it runs, `analyze` needs up to three times that, and about 33 bytes for each instruction. In a block of 128 instructions or more, it keeps up to about 16 bytes for each, so that `live_before` needn't walk the whole block. `pairs()` takes 8 bytes a pair. The worklist's order is a heuristic, and a graph that's built to defeat it can need a sweep for each level of nesting.

## What's proved, and what's only tested
Proved, for sets of every size:
- Each call that makes or changes a set leaves exactly the members that an array of true and false values would have, and reports a change exactly when there was one. `is_empty` is right too.
- A spare bit in the last word is never set.
- `members` visits every member once, in ascending order, and nothing else.
- The worklist's loop, which settles 256 variables at a time, never allocates.

Only tested:
- `count` and `==`, against lists of flags.
- That a variable is live exactly when some path reads it before overwriting it, and that the dead stores and clashes are exactly the right ones. They're compared with a slow search on small random shaders, and with a plain analysis on shaders of up to 4,000 variables. In test/large.stet, liveness is compared for a sample of the variables, and test/batch.stet checks a digest of its answers.
- That dropping dead stores, or giving one register to two variables that don't clash, doesn't change what a shader does when it's run.
- What the builder refuses, and that settling ends, and how quickly.

Checked at run time, with a panic: adding or removing a number that a set has no room for, combining sets with different limits, and filling or looking up a block, place or variable that doesn't exist.
