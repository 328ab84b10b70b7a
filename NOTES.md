# Notes

## Open questions
None.

## Rules that must always hold
1. Every set operation gives what a plain array of true and false values would, and says that it changed the set exactly when it did.
2. A spare bit in a set's last word is never a member.
3. A variable is reported live exactly when some path reads it before overwriting it.
4. Dropping the stores that are listed as dead never changes what a shader does, and no dead store is missed.
5. Two variables that aren't listed as clashing can share a register without changing what the shader does.
6. A shader with thousands of blocks and thousands of variables settles in about a second. With up to 5,000 blocks, 5,000 variables, 250,000 instructions and a million switch cases, settling and finding useless stores each take about a second on four cores, whatever order the blocks are declared in. The only exceptions are shapes that README.md names.
7. Once its room has been set aside, settling a band never allocates, even in the search. Room is set aside at most once for each job, and not again for each band or variable.
8. Dropping the stores that are listed as useless never changes what a shader does.
9. Exactly the useless stores are listed, so once they're dropped, no store is useless or dead. A store is needed if some path from just after it reads its variable before overwriting it, and that read is by an output, a selector or a needed store. Every other store is useless.
10. A shader that's been fitted into a budget of registers does just what the original does, if each variable that's live at the entry is given its value in its home.
11. A fitted shader keeps every pin, uses no register outside the budget, and names a slot only in a move to or from a register.
12. Within rule 6's limits, fitting takes about a second too, whatever the budget, and whatever order the blocks are in.
13. Each named variable has one home, and clashing variables never share one. The same input always gives the same homes.
14. Nothing is spilled if the unpinned variables can be taken away one at a time, each clashing with fewer of those that are left than the budget has registers.
15. If anything is spilled, the three highest registers without a pin are scratch, and are nobody's home. A variable is spilled only if, in each other register, those that clash with it include a pinned one, or together cost at least as much as it does.
16. An unpinned variable never passes over a lower register, scratch apart, or a lower slot, where nothing clashes with it.
17. Fitting adds only the loads and stores of spilled variables, and keeps every block, instruction and exit.
18. A load is left out exactly when the scratch register that it would fill has that variable's value already, from an earlier load or store of that variable. A block that can only be entered from one other block starts with what that one left in scratch, and any other starts with nothing.
19. Leaving out a load changes nothing else: not the rest of the fitted shader, the homes, scratch, cost, numbers of registers and slots, or refusals.

## Other rules
- An instruction reads its operands before it writes, so its result may take the register of an operand that dies there.
- A write replaces the whole variable. There are no write masks.
- A branch's or a switch's selector counts as read, and every block that it names counts as a path, whatever the values are. Nothing is live after `finish` or `discard`.
- Every output and selector makes the stores that it reads needed, even before a `discard`, in an endless loop or in a block that's never reached.
- A variable that's read before any write isn't an error. It's live at the entry, and is taken to be given its value there.
- `analyze` panics on a shader of more than 2^32 - 256 variables.
- Setting a block's exit again replaces it.
- An empty list of weights is the wrong number of them. Only leaving them out gives each block a weight of 1.
- A pin on a variable that's never named doesn't stop its register from being scratch.
- If a call to `fit` has several faults, it reports the first of these: the budget, the weights, each pin in turn, clashing pins, and a budget that's too small.
- A shader that rule 14 doesn't cover may still fit with no spill, but `fit` doesn't search for a way. So it may spill, or call a budget too small, where a cleverer choice of registers exists.
- A block that leads to itself starts with nothing in scratch, even if nothing else leads to it.
- `a = a` is a write like any other, so a copy of `a` in the second or third scratch register is loaded again afterward.
- Variables that share a slot don't stand in for each other in scratch.
- An original move from a slot to a register isn't a load that fitting adds, so it always stays as it is.
