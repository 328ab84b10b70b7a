# Notes

## Open questions
- **Does a move make its two variables clash?** SPEC.md doesn't define a clash. After `a = b`, with `b` still live, the two hold the same value and could share a register. They're reported as clashing, which is safe but may cost a register.
- **Is a store dead if only dead stores read it?** Here it isn't, since SPEC.md calls a variable live when any path reads it. Dropping the dead stores and analyzing again finds it.

## Rules that must always hold
1. Every set operation gives what a plain array of true and false values would, and says that it changed the set exactly when it did.
2. A spare bit in a set's last word is never a member.
3. A variable is reported live exactly when some path reads it before overwriting it.
4. Dropping the stores that are listed as dead never changes what a shader does, and no dead store is missed.
5. Two variables that aren't listed as clashing can share a register without changing what the shader does.
6. A shader with thousands of blocks and thousands of variables settles in about a second, and the inner loop doesn't allocate.

## Other rules
- An instruction reads its operands before it writes, so its result may take the register of an operand that dies there.
- A write replaces the whole variable. There are no write masks.
- A branch's or a switch's selector counts as read, and every block that it names counts as a path, whatever the values are. Nothing is live after `finish` or `discard`.
- A variable that's read before any write isn't an error. It's live at the entry, and is taken to be given its value there.
- A block that's never reached is analyzed like any other, so its stores can be dead and can add clashes.
- A variable or a block from another builder is only noticed if its number is out of range.
- `analyze` panics on a shader of more than 2^32 - 256 variables.
- Setting a block's exit again replaces it.
