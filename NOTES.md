# Notes

## Open questions
- **How many thousands does "about a second" cover for useless stores?** It's taken to be the 5,000 blocks and variables of the owner's cases, where the hardest graph that was tried takes just under 1 s. At 10,000 of each, graphs of branches and loops still take under 1 s, but one with ten random switch cases in every block takes 2.5 s.

## Rules that must always hold
1. Every set operation gives what a plain array of true and false values would, and says that it changed the set exactly when it did.
2. A spare bit in a set's last word is never a member.
3. A variable is reported live exactly when some path reads it before overwriting it.
4. Dropping the stores that are listed as dead never changes what a shader does, and no dead store is missed.
5. Two variables that aren't listed as clashing can share a register without changing what the shader does.
6. A shader with thousands of blocks and thousands of variables settles in about a second. Its useless stores are found in about a second too, however long their chains are and whichever way they run.
7. Once its room has been set aside, settling a band never allocates, even in the search. Room is set aside at most once for each job, and not again for each band or variable.
8. Dropping the stores that are listed as useless never changes what a shader does.
9. Exactly the useless stores are listed, so once they're dropped, no store is useless or dead. A store is needed if some path from just after it reads its variable before overwriting it, and that read is by an output, a selector or a needed store. Every other store is useless.

## Other rules
- An instruction reads its operands before it writes, so its result may take the register of an operand that dies there.
- A write replaces the whole variable. There are no write masks.
- A branch's or a switch's selector counts as read, and every block that it names counts as a path, whatever the values are. Nothing is live after `finish` or `discard`.
- Every output and selector makes the stores that it reads needed, even before a `discard`, in an endless loop or in a block that's never reached.
- A variable that's read before any write isn't an error. It's live at the entry, and is taken to be given its value there.
- `analyze` panics on a shader of more than 2^32 - 256 variables.
- Setting a block's exit again replaces it.
