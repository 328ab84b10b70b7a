# Reviews

## 2027-01-07, at f05c168
No bug was found.

What was tried, from a separate project that adds the package:
- 200,000 small random shaders, and 450 of up to 2,600 variables and 500 blocks, with sizes at the edges of a word and a band. They had chains, rings that are never reached, runs of moves, tied costs, and good and bad pins. A model in Python agreed on the live sets, dead and useless stores, clashes, refusals and each fitted instruction. The homes kept every rule, and the fitted shaders ran as the originals did.
- Sets with each limit from 0 to 1,099 against plain arrays, including a set's union with itself.
- Extreme budgets, weights and pins, blank and odd names, NaN constants, switches with no cases, fitting a fitted shader again, and 16 fits at once.
- Times for 5,000 blocks and variables as shuffled rings, a star, a ladder, a grid and random switches, and with every variable pinned. Also a block of a million instructions, and 200,000 blocks. Each call took under a second, except as below and with five million switch cases (5 s), which README.md already excludes.
- `stet prove` and `stet prove deps` in that project, which both pass.

### For the owner to decide
None of these gives a wrong answer. The first could cost a user most.

1. **Should `fit` try harder before it spills or refuses?** NOTES.md names this gap. Declare `a` to `g`. Block 0 is `b = input; output a; d = input; output b; c = input; output d; e = input; output c; f = input; output e; a = input; output f`, and branches on `g` to itself or to block 1, which finishes. With K = 3, all seven are spilled, and the 12 instructions become 25. Yet three registers are enough: pin `a`, `d` and `e` to r0 and `b`, `c` and `f` to r1, and nothing is spilled. If block 0 just jumps to itself, K = 2 is refused as "too small", but accepted with those pins.
2. **Does "about a second" for useless stores cover long blocks?** README.md and NOTES.md promise it for 5,000 blocks and variables, with no limit on instructions. With that many, each block was given random `mix` instructions, one output, and a branch to the next block or a random one. `useless_stores` took 0.3 s with 10 in each block, 0.7 s with 50, 1.7 s with 200 and 5.5 s with 600. `analyze` stayed under 0.1 s. Few shaders have a million instructions, so stating the limit may be enough.
3. **Should a ring that's never reached keep a load?** This is the open question in NOTES.md. Block 0 is `output b; output c; output d; output a; finish`, and blocks 1 and 2 each output `a` and jump to the other. With K = 3, both become just `output r0`. No run can tell, unless a later pass adds a way into the ring.
