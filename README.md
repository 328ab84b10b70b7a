# liveness

Dense bitsets, and on top of them a liveness analysis for a small shader language. It tells a compiler which variables still matter at each point, which stores can be dropped, and which variables can't share a register. It can also fit a shader into a budget of registers.

Add the package to a project with `stet add PATH/TO/THIS/FOLDER shaders/liveness`.

```stet
import shaders/liveness { BitSet, Builder, Pin }

fn main() {
  var builder = Builder()
  color = builder.variable("color")
  fog = builder.variable("fog")
  start = builder.block("start")  // The first block is the entry.
  builder.add(start, :input(color, 0))
  builder.add(start, :input(fog, 1))
  builder.add(start, :unary(fog, :sqrt, fog))
  builder.add(start, :output(0, color))
  builder.set_exit(start, :finish)
  var shader = builder.build()

  analysis = liveness.analyze(shader)
  dead = analysis.dead_stores()
  Console.print("{dead.map(place => place.index)}")  // [2], since the square root is never read
  Console.print("{analysis.clashes().has(color, fog)}")  // true, since fog would overwrite color

  fitted = liveness.fit(shader, 4, [Pin { variable: fog, register: 0 }])
  Console.print("{fitted.homes[Int(color)] else never}")  // r1, since fog has r0
  Console.print("{fitted.shader.variable_names.join(" ")}")  // r0 r1

  useless = liveness.useless_stores(shader)
  Console.print("{useless.map(place => place.index)}")  // [1, 2], since fog is never output
  shader.remove_instructions(useless)
  Console.print("{liveness.analyze(shader).clashes().count()}")  // 0

  var seen = BitSet(100), more = BitSet(100)
  more.add(70)
  Console.print("{seen.union_with(more)} {seen.union_with(more)}")  // true false
  for n in seen.members() { Console.print("{n}") }  // 70
}
```

demo/main.stet goes further, with a loop, an annotated listing and a budget that's tight enough to spill. Build it with `stet build demo/main.stet -o tmp/demo`, and run `tmp/demo`.

## Calls
shader.stet describes the instructions and the ways that a block can end.

| Call | What it gives |
|-|-|
| `builder.build()` | A Shader. It fails if there's no block, a block has no exit, or something that's used wasn't declared. |
| `useless_stores(shader)` | The places of the stores that aren't needed, in the shader's order. Pass them to `shader.remove_instructions` to strip it, which leaves no store useless or dead. |
| `fit(shader, budget, pins, weights)` | A Fitted, with a home for each variable and a new shader that uses those homes. The pins and weights are optional. See below. |
| `analyze(shader)` | A Liveness, which borrows the shader and has the next five calls. |
| `live_in(block)`, `live_out(block)` | The variables that are live at a block's start, or after its exit, as a BitSet of their numbers. |
| `live_before(place)` | The same, just before an instruction or an exit. |
| `dead_stores()` | The places that write a variable which isn't live afterward. `shader.remove_instructions` drops them. |
| `clashes()` | The pairs of different variables where one is written while the other is live afterward, or both are live at the entry. Ask with `has(a, b)`, `of(a)`, `count()` or `pairs()`. |

A store is *needed* if some path from just after it reads its variable before overwriting it, and that read is by an output, a branch's or a switch's selector, or a needed store. Every output and selector counts, even before a `discard` or in an endless loop. Every other store is *useless*. That covers the dead stores, the chains that lead only to them, and stores that only feed each other around a loop.

`BitSet(limit)` is an empty set with room for the numbers below `limit`, and `BitSet.full(limit)` has them all. `add`, `remove`, `union_with`, `subtract` and `intersect_with` return true if they changed the set. There are also `has`, `count`, `is_empty`, `members`, `clear`, `invert` and `copy_from`.

## Fitting a shader into registers
`fit` takes a budget of 1 to 65,536 registers, from r0. A `Pin` gives a variable the register that it must have, which others may share. `weights` has a whole number from 1 to a billion for each block, and without it each is 1. Each time that a variable is named as a target, operand or selector, its block's weight is added to its *cost*.

| A Fitted has | Which is |
|-|-|
| `homes` | For each variable, `:register(n)`, or `:slot(n)` if it's *spilled*. One that's never named has none, and its pin is checked and then ignored. |
| `scratch` | The scratch registers, which are described below. There are none unless something is spilled. |
| `spill_cost` | The spilled variables' total cost, which counts even the loads that are left out. |
| `shader` | The same blocks, instructions and exits, with homes in place of variables. |
| `register_count`, `slot_count` | That shader's variables are r0 up to the highest register that it uses, and then the slots from s0. |
| `variable_for(original)` | A variable's home, as one of those. If it's live at the entry, give it its value there. |

Clashing variables never share a home, and the same input always gives the same answer.
- Nothing is spilled if the unpinned variables can be taken away one at a time, each clashing with fewer of those that are left than the budget has registers.
- If anything is spilled, the three highest registers without a pin are *scratch*, and are nobody's home.
- A variable is spilled only if, in each register but scratch, those that clash with it include a pinned one, or together cost at least as much as it does.
- An unpinned variable never passes over a lower register, scratch apart, or a lower slot, where nothing clashes with it.

Only a move names a slot, and never on both sides. So these moves are added, and no others:
- Just before an instruction or exit, each different spilled variable that it reads is loaded into scratch, lowest first, in operand order, unless it's there already.
- A spilled target is written to the lowest scratch register, and stored straight afterward.
- An original move stays one move, unless both sides are spilled. Then it becomes a load and a store through the lowest scratch register, and that load may be left out too.

A load is left out when the scratch register that it would fill has that variable's value already, from an earlier load or store of that variable. A value that's in a different scratch register is still loaded.
- The value lasts until the register is overwritten or the variable is written. A move between two slots leaves both of its variables in the register.
- A block that can only be entered from one other block starts with what that one left in scratch, however long such a chain is. Any other block starts with nothing, and so does the entry.
- An exit that names a block twice counts once, and a block that's never reached counts like any other. So a ring of blocks that's never reached may lose all its loads.

`fit` fails with a `FitError` that says what's at fault, for:
- a budget or weight out of range, or the wrong number of weights;
- a pin on an undeclared variable or outside the budget, or one variable pinned to two different registers;
- clashing variables pinned to one register;
- a budget that's too small, since it would spill and fewer than three registers have no pin.

A useless store still clashes, so strip a shader before you fit it.

## Limits
- A move is a store like any other. After `a = b`, with `b` still live, the two clash although they hold the same value. That's safe, but may cost a register.
- A store that only dead stores read is useless, but isn't dead.
- Settling, finding useless stores and fitting each take about a second at most on four cores, in whatever order the blocks are declared. That covers up to 5,000 blocks, 5,000 variables, 250,000 instructions and a million switch cases. Speed, below, gives the slowest shapes that are known.
- Past those limits, a call can take several seconds. Useless stores take about 1.4 s with a million instructions, and 4 s with three million. A hard graph with ten million cases settles in about 2 s.
- Clashes are dense however few pairs there are, and are meant for up to some tens of thousands of variables. For 100,000 they take 1.6 GB. `fit` works them out too.
- Using another builder's variable or block is the caller's mistake. It's only noticed when its number is out of range, and otherwise stands for this builder's with that number.
- A block that's never reached counts like any other. Its reads count, and its stores can be dead and can add clashes.

## Speed
test/batch.stet times a compiler's batch of 2,000 small shaders, ten large ones and two unrolled ones. Each is built, stripped of dead stores until none are left, and then asked for every answer. Build it with `stet build test/batch.stet -o tmp/batch`, and run `tmp/batch 5`. On an x86-64 server with four cores, a batch takes 0.5 to 0.9 s, depending on how busy the machine is. Those five batches peak at about 128 MiB of resident memory, where a single one (`tmp/batch 1`) peaks at 81 MiB.

- A large shader's work is shared among idle cores. With `STET_CORES=1`, a batch takes up to a quarter longer, and five peak at about 117 MiB.
- It's quickest to declare long-lived variables first, and each block's temporaries together. With the locals scattered among the temporaries (`tmp/batch 5 scattered`), a batch takes about half as long again, and five peak at about 147 MiB.

test/large.stet times seven shapes of graph, including loops nested thousands deep and random jumps. Each block has ten instructions, and most variables are live across blocks. These are the slowest times among them:

| Blocks, and variables | Settling and dead stores | Clashes | Listing the pairs |
|-|-|-|-|
| 5,000 | 8 ms | 8 ms | 7 ms for up to 9 million |
| 10,000 | 29 ms | 31 ms | 24 ms for up to 37 million |

It also times a graph that's built to defeat the worklist's order, which settles in 0.1 s, and all eight with some 300,000 switch cases added, which take up to 0.3 s, or 0.9 s on one core. The worklist only gets so many sweeps, which are fewer the more cases there are. Then a search finishes the job, which visits each block once for each variable.

test/cases.stet and test/thick.stet time shaders of 5,000 blocks and variables that have up to 200 cases in most blocks, and are declared in several orders. Build them as the batch is built. `tmp/thick SEED` draws 16 shapes, with up to 250,000 instructions:

| Shader | Settling | Useless stores | Fitting |
|-|-|-|-|
| A ladder that defeats the worklist, with 290,000 cases | 0.15 s | 0.15 s | 0.4 s |
| The same, on one core | 0.5 s | 0.15 s | 0.7 s |
| The ladder with 885,000 cases | 0.25 s | 0.2 s | 0.5 s |
| The same, on one core | 0.7 s | 0.2 s | 1 s |
| A drawn shape | up to 0.6 s | up to 0.9 s | up to 0.9 s |
| The same, on one core | up to 1.5 s | up to 0.9 s | up to 1.8 s |

The useless stores of a chain whose cases lead back to the 10 to 100 steps before are found in 0.1 s, in any order. With a million cases and 250,000 instructions, these are the slowest shapes that are known:
- A graph in which about every eighth block is a dead end takes up to 1.2 s for its useless stores, 0.7 s to settle and 1 s to fit.
- Dozens of separate paths side by side, each of which reads every variable, take up to 1.3 s for their useless stores.

An analysis keeps up to a bit for each block and variable, and `clashes()` up to one for each ordered pair of variables, so each can take 12.5 MB at the larger size. While it runs, `analyze` needs up to three times that, and about 33 bytes for each instruction. In a block of 128 instructions or more, it keeps up to about 16 bytes for each, so that `live_before` needn't walk the whole block. `pairs()` takes 8 bytes a pair.

`useless_stores` runs on one core, and shares no work with `analyze`. It crosses each block at most once for each variable, and takes them in the order of the graph. So a chain's length and direction don't matter, and nor does the order of its declarations. test/chains.stet and test/large.stet time it:

| Blocks, and variables | A plain chain of stores | The eight graphs above | A chain with 10 random switch cases in each block | With 200 |
|-|-|-|-|-|
| 5,000 | 4 ms | up to 0.15 s | 0.15 s | 0.25 s |
| 10,000 | 20 ms | up to 0.5 s | 1.2 s | 1.3 s |

While it runs, it keeps three bits for each block and each variable that's needed across blocks.

`fit` analyzes the shader, and then goes through each variable's clashes a few times, on one core. test/budgets.stet times it with budgets from 3 to 65,536, and test/large.stet with a budget of 64:

| Blocks, and variables | Every variable clashing with every other | The eight graphs above | With their switch cases |
|-|-|-|-|
| 5,000 | up to 0.3 s | up to 0.3 s | up to 0.4 s |

With every pair clashing, it takes up to 1 s and 73 MiB for 10,000, and 3.5 s and 221 MiB for 20,000.

To leave out loads, it goes through the blocks once more, or up to three times if a loop is never reached, and keeps up to a bit for each block and variable. test/reloads.stet times chains and rings of 5,000 blocks in several orders, which take about 20 ms at most.

## What's proved, and what's only tested
The proofs cover sets and shaders of every size, and the tuned code itself, including what runs on other cores. meaning.stet defines "live", "dead", "useless" and "clash" for them in about 250 lines, so read that to see just what they say. fit_meaning.stet, moves.stet and held.stet do the same for fitting.

Below, a shader *does the same* if each run from the entry has the same outputs and branches on the same values, whatever the operations compute. proved.stet says what a run is.

Proved about sets:
- Each call that makes or changes a set leaves exactly the members that an array of true and false values would have, and reports a change exactly when there was one. `is_empty`, `count` and `==` are right too.
- A spare bit in the last word is never set.
- `members` visits every member once, in ascending order, and nothing else.

Proved about shaders:
- `build` fails exactly when there's no block, a block has no exit, or something that's used wasn't declared. Otherwise the shader has just what the builder was given.
- `remove_instructions` removes just the instructions at its places, and keeps the rest in order. It never skips a place that isn't an instruction's, and panics instead.

Proved about the analysis:
- `live_in`, `live_out` and `live_before` have a variable exactly when some path from there reads it before overwriting it.
- `dead_stores` lists every store whose variable isn't live afterward, once each and in order, and nothing else.
- Two different variables are listed as clashing exactly when one is written while the other is live afterward, or both are live at the entry. So a clash goes both ways, and no variable clashes with itself. `pairs` lists each pair once, in ascending order, and `count` is their number.
- Each set that the analysis gives, including a variable's clashes, has the shader's number of variables as its limit, so any two can be combined.
- A shader does the same once its dead stores are dropped. It also does the same if its variables share registers, in any way that keeps clashing ones apart.
- Putting the blocks in order always ends, and so does *settling*, which pushes liveness through them until nothing moves.
- Settling never allocates once its room has been set aside. That's done for each *job*, which is the variables that one core takes at a time.

Proved about useless stores:
- `useless_stores` lists every useless store, once each and in order, and nothing else.
- Once they're dropped, the shader does the same, and no store is useless or dead.

Proved about fitting:
- The fitted shader does the same as the original, so long as a move just copies its value.
- It's the original with homes in place of variables, and with just the loads and stores that "Fitting a shader into registers" describes.
- A load is left out exactly when that section says so. Some loads of a value that's in scratch still stay, as where two paths join, or where the value is in a different scratch register.
- The fitted shader declares every variable and block that it names, uses no register outside the budget, and names a slot only in a move to or from a register.
- Just the named variables have homes, each pin on one is kept, and clashing variables never share a home. The four rules above for spills, scratch and the lowest home hold, and `spill_cost` is the spilled variables' total cost.
- A bad budget, weight or pin is always refused, and so are clashing pins. Otherwise `fit` only refuses if fewer than three registers have no pin, and the first of those four rules doesn't apply.

Where the proofs stop:
- With shared registers or a fitted shader, they assume that each variable that's live at the entry starts with its value in its home. Give values to just those, since any other variable may share a home with one of them, and would overwrite it.
- They don't say that `fit` spills as little as it could. It may spill, or call a budget too small, where a cleverer choice of registers would fit.
- They're about calls that return. That a call with valid arguments doesn't panic is only tested, and so is that `useless_stores`, `fit` and the rest of the analysis end. An index or a sum that isn't proved safe is checked as it runs, so such a bug would panic, and not give a wrong answer.
- That `fit` leaves no named variable without a home is checked on every call that has had to consider spilling, with a panic.
- They assume the claims of Stet's standard library, and that work on several cores has a plain loop's result.

Only tested:
- Speed. test/large.stet fails if analyzing 5,000 blocks and variables takes more than 3 s, and both it and test/chains.stet fail if finding their useless stores does. It, test/budgets.stet and test/reloads.stet fail if fitting them does. test/cases.stet and test/thick.stet hold the same calls to 3 s with up to a million switch cases, and test/one_core.sh with some 300,000 on one core. Memory is only measured by hand.
- That a job sets aside room for the search that "Speed" describes just once, and only if it needs one.
- Which fault a `BuildError` names, apart from `no_blocks`, and its message.
- Which fault a `FitError` names, and its message.
- That a fitted shader uses its highest register and slot, counting the loads that are left out, and what its registers and slots are called.
- That `fit` gives the same answer for the same input.
- How often and in what order `each_read` visits operands, and the order in which `each_successor` visits blocks.
- That a new project can add the package, and then prove and run the example above (test/importer.sh).

The answers are also compared with versions that were written apart from the analysis and from meaning.stet. A slow search gets small random shaders, an interpreter runs shaders of up to 1,800 variables, and a plain analysis gets up to 4,000, or 20,000 for liveness and dead stores alone. All three check useless stores too, with up to 1,800 variables. In test/large.stet, liveness is compared for a sample of the variables, and test/batch.stet checks a digest of its answers. Fitted shaders of up to 1,500 variables are run by the interpreter, and checked against each rule by tests/fit_rules.tests. The loads that they leave out are compared with a search backward from each load, in tests/spare_loads.tests.

Checked at run time, with a panic: adding or removing a number that a set has no room for, combining sets with different limits, removing an exit, and filling or looking up a block, place or variable that doesn't exist. callers/misuse.tests tries each of those.
