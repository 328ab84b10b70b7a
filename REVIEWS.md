# Reviews

## 2027-01-07, at f05c168
No bug was found.

What was tried, from a separate project that adds the package:
- 200,000 small random shaders, and 450 of up to 2,600 variables and 500 blocks, with sizes at the edges of a word and a band. They had chains, rings that are never reached, runs of moves, tied costs, and good and bad pins. A model in Python agreed on the live sets, dead and useless stores, clashes, refusals and each fitted instruction. The homes kept every rule, and the fitted shaders ran as the originals did.
- Sets with each limit from 0 to 1,099 against plain arrays, including a set's union with itself.
- Extreme budgets, weights and pins, blank and odd names, NaN constants, switches with no cases, fitting a fitted shader again, and 16 fits at once.
- Times for 5,000 blocks and variables as shuffled rings, a star, a ladder, a grid and random switches, and with every variable pinned. Also a block of a million instructions, and 200,000 blocks. Each call took under a second, except as below and with five million switch cases (5 s), which README.md already excludes.
- `stet prove` and `stet prove deps` in that project, which both pass.

### For the owner to decide
None of these gives a wrong answer. The first could cost a user most.

1. **Should `fit` try harder before it spills or refuses?** NOTES.md names this gap. Declare `a` to `g`. Block 0 is `b = input; output a; d = input; output b; c = input; output d; e = input; output c; f = input; output e; a = input; output f`, and branches on `g` to itself or to block 1, which finishes. With K = 3, all seven are spilled, and the 12 instructions become 25. Yet three registers are enough: pin `a`, `d` and `e` to r0 and `b`, `c` and `f` to r1, and nothing is spilled. If block 0 just jumps to itself, K = 2 is refused as "too small", but accepted with those pins.
2. **Does "about a second" for useless stores cover long blocks?** README.md and NOTES.md promise it for 5,000 blocks and variables, with no limit on instructions. With that many, each block was given random `mix` instructions, one output, and a branch to the next block or a random one. `useless_stores` took 0.3 s with 10 in each block, 0.7 s with 50, 1.7 s with 200 and 5.5 s with 600. `analyze` stayed under 0.1 s. Few shaders have a million instructions, so stating the limit may be enough.
3. **Should a ring that's never reached keep a load?** This is the open question in NOTES.md. Block 0 is `output b; output c; output d; output a; finish`, and blocks 1 and 2 each output `a` and jump to the other. With K = 3, both become just `output r0`. No run can tell, unless a later pass adds a way into the ring.

## 2027-01-07, at a646316
One bug was found. It's in speed, and no answer was wrong.

### Bug: `useless_stores` takes 5 to 8 s on 5,000 blocks, if they're declared out of order
**Input.** Declare 5,000 variables and 5,000 blocks. The blocks form one chain of steps, from 0 to 4,999, and step `n` is block `63 * n % 5000`.
- Step 0 makes every variable an input. Step 4,999 outputs them all, and finishes. There are no other instructions.
- Each step but the last switches on variable 0. Its cases are the 64 steps just before it, nearest first, or as many as there are. Otherwise it goes to the next step.

That's 10,000 instructions, and about 318,000 cases.

**Right answer.** An empty list, in about a second. Rule 6 in NOTES.md promises that for 5,000 blocks and variables, however long the chains are and whichever way they run. README.md only excludes millions of cases, and its table gives 0.7 s for a chain with 200 in each block. test/large.stet holds its own shaders of this size, with 64 cases to a block, to 3 s.

**What it did.** It gave the empty list in 8.5 s, while `analyze` took under 0.1 s. The same shader is quick if its blocks are declared in the chain's order, and a plain shuffle is enough to slow it:

| Cases in each block | Step `n` is block `n` | Shuffled after the entry | Step `n` is block `63 * n % 5000` |
|-|-|-|-|
| 10 | 0.4 s | 2.1 s | 2.0 s |
| 30 | 0.4 s | 3.3 s | 4.8 s |
| 64 | 0.4 s | 4.6 s | 8.5 s |
| 100 | 0.5 s | 5.5 s | 9.6 s |

With 64 cases that each lead to a random earlier step, it took 0.9 s in order and 4.3 s shuffled. On the same machine, test/chains.stet took at most 0.9 s for any of its shaders.

### What else was tried
All of it was from a separate project that adds the package, apart from the demo and the benchmarks.
- 600 random shaders of up to 1,500 variables, analyzed and fitted from inside `parallel.map`. A digest of the answers was the same on one core and on four, in development, ordinary and release builds, and one at a time as JavaScript and as Wasm. `stet release` passes in that project.
- Giving a fit's registers back as pins, making every weight a billion, and removing places that are reversed and repeated. None changed the homes or the stripped shader.
- Building twice from one builder, sets as a Map's keys, and asking for more members after the last.
- Editing or forging a Shader, changing a set's limit, and using an analysis after its shader has changed. The compiler refuses each.
- Times for `analyze`, `fit` and `live_before` on shuffled graphs with switch cases, the demo's output, and the benchmarks' peak memory.

### For the owner to decide
The three questions above are still open, and there are two more.

4. **How many switch cases does "about a second" cover for settling and fitting?** README.md says that a hard graph with a million cases settles in 0.8 s on four cores. Take `trickle(5000)` from test/load/trickles.stet, and give each block from 625 on 200 more cases, each to a random block at or after it. That's 875,000 more cases. `analyze` took 1.7 s, or 2.1 s with the blocks shuffled, and `fit` took 1.8 s and 2.3 s. On one core they took 6 to 8 s. With 64 more in each, both took at most 0.5 s on four cores. I didn't count this as a bug, since it's close to the limit that's given, but README.md's figure isn't the worst.
5. **Should README.md's memory figures for the batch be measured again?** It gives peaks of 93 MB, and 122 MB when scattered. Here `tmp/batch 5` peaked at 122 to 127 MB, and at 147 MB when scattered, though `tmp/batch 1` took 80 MB. That may just be this machine.
