# liveness

This package is for people who write shader compilers. It tells you which variables still matter at each point of a shader, which stores can be dropped, and which variables can't share a register. It can also fit a shader into a budget of registers. It comes with a small shader language, and with the dense bitset that its answers use.

## Getting started
Add the package to your project with `stet add PATH/TO/THIS/FOLDER shaders/liveness`. Then put this program in src/main.stet, and run it with `stet run src/main.stet`.

```stet
import shaders/liveness { BitSet, Builder, Pin }

fn main() {
  // Build a shader. Its first block is the entry.
  var builder = Builder()
  color = builder.variable("color")
  light = builder.variable("light")
  fog = builder.variable("fog")
  start = builder.block("start")
  shade = builder.block("shade")
  builder.add(start, :input(color, 0))
  builder.add(start, :input(light, 1))
  builder.add(start, :input(fog, 2))
  builder.add(start, :unary(fog, :sqrt, fog))
  builder.set_exit(start, :jump(shade))
  builder.add(shade, :binary(color, :multiply, color, light))
  builder.add(shade, :output(0, color))
  builder.set_exit(shade, :finish)
  var shader = builder.build()

  // Strip the stores that it doesn't need.
  useless = liveness.useless_stores(shader)
  Console.print("{useless.map(place => place.index)}")  // [2, 3], since fog is never output
  shader.remove_instructions(useless)

  // Ask what's live, and what clashes. A set holds variables by their numbers.
  analysis = liveness.analyze(shader)
  Console.print("{analysis.dead_stores().size}")  // 0, since it's been stripped
  var live = BitSet(shader.variable_names.size)
  Console.print("{live.union_with(analysis.live_in(shade))}")  // true, since the set grew
  Console.print("{live.members().map(n => shader.variable_names[n]).join(" ")}")  // color light
  clashes = analysis.clashes()
  Console.print("{clashes.has(color, light)}")  // true, since light would overwrite color
  Console.print("{clashes.count()}")  // 1

  // Fit it into four registers, with light in r0.
  fitted = liveness.fit(shader, 4, [Pin { variable: light, register: 0 }])
  Console.print("{fitted.homes[Int(color)] else never}")  // r1
  Console.print("{fitted.shader.variable_names.join(" ")}")  // r0 r1
}
```

Strip a shader before you fit it, since a useless store still clashes. For a longer example with a loop and spills, run `stet run demo/main.stet` in this folder. shader.stet describes the instructions and the ways that a block can end.

## Calls
| Call | What it does |
|-|-|
| `builder.build()` | It returns a Shader, or fails if there's no block, a block has no exit, or something that's used wasn't declared. |
| `useless_stores(shader)` | It lists the places of the useless stores, in the shader's order. |
| `shader.remove_instructions(places)` | It removes those instructions. Removing the useless stores leaves none useless or dead. |
| `analyze(shader)` | It returns a Liveness, which borrows the shader and has the next five calls. |
| `live_in(block)`, `live_out(block)` | They give the variables that are live at a block's start, or after its exit, as a BitSet. |
| `live_before(place)` | It gives those that are live just before an instruction or an exit. |
| `dead_stores()` | It lists the places of the dead stores, in the shader's order. |
| `clashes()` | It returns the clashing pairs, which you ask about with `has(a, b)`, `of(a)`, `count()` or `pairs()`. |
| `fit(shader, budget, pins, weights)` | It returns a Fitted, which the next section describes. The pins and weights are optional. |

- A variable is *live* at a point if some path from there reads it before overwriting it. A store is *dead* if its variable isn't live afterward.
- A store is *needed* if some path from just after it reads its variable before overwriting it, and that read is by an output, a branch's or a switch's selector, or a needed store. Every output and selector counts, even before a `discard` or in an endless loop.
- Every other store is *useless*. That covers the dead stores, and also those that only feed dead stores, or only feed each other around a loop.
- Two different variables *clash* if one is written while the other is live afterward, or both are live at the entry. A move is no exception, so after `a = b`, with `b` still live, the two clash although they hold the same value.
- A block that's never reached counts like any other. Its reads count, and its stores can be dead and can add clashes.

`BitSet(limit)` is an empty set with room for the numbers below `limit`, and `BitSet.full(limit)` has them all. `add`, `remove`, `union_with`, `subtract` and `intersect_with` return true if they changed the set. There are also `has`, `count`, `is_empty`, `members`, `clear`, `invert` and `copy_from`.

A call panics if you add or remove a number that a set has no room for, combine sets with different limits, remove an exit, or fill or look up a block, place or variable that doesn't exist. Another builder's variable or block is only noticed when its number is out of range, and otherwise stands for this builder's with that number.

## Fitting a shader into registers
`fit` takes a budget of 1 to 65,536 registers, from r0. A `Pin` gives a variable the register that it must have, which others may share. `weights` has a whole number from 1 to a billion for each block, and without it each is 1. Each time that a variable is named as a target, operand or selector, its block's weight is added to its *cost*.

| Part of a Fitted | What it is |
|-|-|
| `homes` | Each variable has `:register(n)`, or `:slot(n)` if it's *spilled*. One that's never named has none, and its pin is checked and then ignored, even in choosing scratch. |
| `scratch` | These are the scratch registers. There are none unless something is spilled. |
| `spill_cost` | This is the spilled variables' total cost, which counts even the loads that are left out. |
| `shader` | It has the same blocks, instructions and exits, with homes in place of variables. |
| `register_count`, `slot_count` | That shader's variables are r0 up to the highest register that it uses, counting the loads that are left out, and then the slots from s0. |
| `variable_for(original)` | It gives a variable's home as one of those. If the variable is live at the entry, give it its value there. |

Clashing variables never share a home, and the same input always gives the same answer. The homes keep four more rules:
- Nothing is spilled if the unpinned variables can be taken away one at a time, each clashing with fewer of those that are left than the budget has registers.
- If anything is spilled, the three highest registers without a pin are *scratch*, and are nobody's home.
- A variable is spilled only if, in each register but scratch, those that clash with it include a pinned one, or together cost at least as much as it does.
- An unpinned variable never passes over a lower register, scratch apart, or a lower slot, where nothing clashes with it.

Only a move names a slot, and never on both sides. So `fit` adds these moves, and no others:
- Just before an instruction or exit, each different spilled variable that it reads is loaded into scratch, lowest first, in operand order.
- A spilled target is written to the lowest scratch register, and stored straight afterward.
- An original move always stays one move, unless both sides are spilled. Then it becomes a load and a store through the lowest scratch register.

One of those loads is left out when the scratch register that it would fill has that variable's value already, from an earlier load or store of that variable. A value that's in a different scratch register is still loaded.
- The value lasts until the register is overwritten or the variable is written. A move between two slots leaves both of its variables in the register.
- A block that can only be entered from one other block starts with what that one left in scratch. Any other block starts with nothing, and so does the entry.
- An exit that names a block twice counts once, and a block that's never reached counts like any other. So a ring of blocks that's never reached may lose all its loads.

`fit` fails with a `FitError` that says what's at fault, if:
- the budget or a weight is out of range, or there's the wrong number of weights;
- a pin is on an undeclared variable or outside the budget, or one variable is pinned to two different registers;
- clashing variables are pinned to one register;
- it would have to spill, and fewer than three registers have no pin.

## Limits, time and memory
On four cores, `analyze`, `useless_stores` and `fit` each take about a second at most, in whatever order the blocks are declared. That covers up to 5,000 blocks, 5,000 variables, 250,000 instructions and a million switch cases. With few switch cases, each takes 0.3 s or less at that many blocks and variables, if the blocks are short. On one core, the hardest graphs take up to about 2 s.

These are the slowest shapes that are known within those limits:
- A graph in which about every eighth block is a dead end takes up to 1.2 s for its useless stores, 0.7 s to analyze and 1 s to fit.
- Dozens of separate paths side by side, each of which reads every variable, take up to 1.3 s for their useless stores.

Past the limits, a call can take several seconds. Useless stores take about 1.4 s with a million instructions, and 4 s with three million. A hard graph with ten million cases is analyzed in about 2 s. Fitting 20,000 variables that all clash takes 3.5 s and 221 MiB.

Ordinary shaders are far quicker. Stripping and analyzing a batch of 2,000 small ones and a dozen large ones takes under a second, and about 80 MiB, or up to 150 MiB when it's repeated. It's quickest to declare long-lived variables first, and each block's temporaries together.

- An analysis keeps up to a bit for each block and variable, which is 12.5 MB for 10,000 of each, and up to 16 bytes for each instruction of a long block. While it runs, it needs up to three times those bits, and about 33 bytes for each instruction.
- `useless_stores` needs up to three bits for each block and variable while it runs.
- Clashes take up to a bit for each ordered pair of variables, however few of them clash, and `fit` works them out too. They're meant for up to some tens of thousands of variables, and take 1.6 GB for 100,000. `pairs()` takes 8 bytes a pair.

To time your own machine, build a script of test/ with `stet build test/batch.stet -o tmp/batch`, and run `tmp/batch`. Each script begins by saying what it times.

## What's proved, and what's only tested
The proofs cover sets and shaders of every size, and they're about the code that really runs. meaning.stet, fit_meaning.stet, moves.stet and held.stet define the words that they use. A shader *does the same* as another if each run has the same outputs and branches on the same values, whatever the operations compute.

### What's proved
- Each call that makes or changes a set leaves the members that an array of true and false values would have, and reports a change exactly when there was one. `is_empty`, `count` and `==` are right, `members` visits just the members in ascending order, and a spare bit is never set.
- `build` fails exactly when "Calls" says, and otherwise the shader has just what the builder was given. `remove_instructions` removes just the instructions at its places, and keeps the rest in order.
- The live variables, dead stores, useless stores and clashes are exactly those that "Calls" defines. Each list is in order and has nothing twice, and `count` is the number of pairs. Each set's limit is the shader's number of variables, so any two can be combined.
- A shader does the same without its dead stores, or without its useless ones. Once the useless ones are gone, no store is useless or dead. A shader also does the same if its variables share registers in any way that keeps clashing ones apart.
- Putting the blocks in order always ends, and so does *settling*, which pushes liveness through them until nothing moves. Settling never allocates once its room has been set aside.
- A fitted shader does the same as the original, so long as a move just copies its value. It's the original with homes in place of variables, and with just the loads and stores that are described above. It declares everything that it names, and keeps to the budget.
- Just the named variables have homes, their pins are kept, and clashing variables never share a home. The four rules for homes hold, and `spill_cost` is right.
- A bad budget, weight or pin is always refused, and so are clashing pins. Otherwise `fit` only refuses if fewer than three registers have no pin, and the first of the four rules doesn't apply.

### Where the proofs stop
- With shared registers or a fitted shader, they assume that each variable that's live at the entry starts with its value in its home. Give values to just those, since any other variable may share a home with one of them, and would overwrite it.
- They don't say that `fit` spills as little as it could, and it doesn't search for a way. It may spill, or call a budget too small, where a cleverer choice of registers would fit.
- They're about calls that return. An index or a sum that isn't proved safe is checked as it runs, so such a bug would panic, and not give a wrong answer.
- That `fit` leaves no named variable without a home is checked on every call that has had to consider spilling, with a panic.
- They assume the claims of Stet's standard library, and that work on several cores has a plain loop's result.

### What's only tested
- Tests show that valid calls don't panic, that the mistakes under "Calls" do, and that `useless_stores`, `fit` and the rest of the analysis end.
- Scripts in test/ time shaders of many shapes up to the limits, and allow each call 3 s. Memory is only measured by hand, though a test shows that settling sets aside the room for its slower search just once for each job that a core takes, and only if it's needed.
- Tests cover which fault an error names, apart from `no_blocks`, and each error's message.
- They also cover that `fit` gives the same answer twice, that it declares no more registers and slots than it uses, and what those are called.
- The order and number of the visits that `each_read` and `each_successor` make are only tested.
- A script adds the package to a new project, and proves and runs the example above.

The tests also compare the answers for random shaders with a slow search, a plain analysis and an interpreter, which were written apart from both the package and its proofs. Run them all with `stet test --scripts`, and the proofs with `stet prove`.
