# Notes

## Open questions
None.

## Rules that must always hold
- **Sets.** Every set operation gives what a plain array of true and false values would, and says that it changed the set exactly when it did. A spare bit in a set's last word is never a member.
- **Liveness.** A variable is reported live exactly when some path reads it before overwriting it.
- **Stores.** Exactly the dead stores are listed as dead, and exactly the useless ones as useless, as README.md defines them. Dropping either list never changes what a shader does, and once the useless ones are dropped, no store is useless or dead.
- **Clashes.** Two variables that aren't listed as clashing can share a register without changing what the shader does.
- **Speed.** With up to 5,000 blocks, 5,000 variables, 250,000 instructions and a million switch cases, settling, finding useless stores and fitting each take about a second on four cores, whatever the budget, and whatever order the blocks are declared in. The only exceptions are shapes that README.md names.
- **Allocation.** Once its room has been set aside, settling a band never allocates, even in the search. Room is set aside at most once for each job, and not again for each band or variable.
- **Fitted shaders.** A fitted shader does just what the original does, if each variable that's live at the entry is given its value in its home. It keeps every block, instruction and exit, and adds only the loads and stores of spilled variables. It uses no register outside the budget, and names a slot only in a move to or from a register.
- **Homes.** Each named variable has one home, every pin is kept, and clashing variables never share a home. An unpinned variable never passes over a lower register, scratch apart, or a lower slot, where nothing clashes with it. The same input always gives the same homes.
- **Spills.** Nothing is spilled if the unpinned variables can be taken away one at a time, each clashing with fewer of those that are left than the budget has registers. A variable is spilled only if, in each register but scratch, those that clash with it include a pinned one, or together cost at least as much as it does.
- **Scratch.** If anything is spilled, the three highest registers without a pin are scratch, and are nobody's home.
- **Loads.** A load is left out exactly when the scratch register that it would fill has that variable's value already, from an earlier load or store of that variable. A block that can only be entered from one other block starts with what that one left in scratch, and any other starts with nothing.

## Other rules
- An instruction reads its operands before it writes, so its result may take the register of an operand that dies there.
- A write replaces the whole variable. There are no write masks.
- A branch's or a switch's selector counts as read, and every block that it names counts as a path, whatever the values are. Nothing is live after `finish` or `discard`.
- A variable that's read before any write isn't an error. It's live at the entry, and is taken to be given its value there.
- `analyze` panics on a shader of more than 2^32 - 256 variables.
- Setting a block's exit again replaces it.
- An empty list of weights is the wrong number of them. Only leaving them out gives each block a weight of 1.
- If a call to `fit` has several faults, it reports the first of these: the budget, the weights, each pin in turn, clashing pins, and a budget that's too small.
- A block that leads to itself starts with nothing in scratch, even if nothing else leads to it.
- `a = a` is a write like any other, so a copy of `a` in the second or third scratch register is loaded again afterward.
- Variables that share a slot don't stand in for each other in scratch.
