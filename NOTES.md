# Notes

## Open questions
- **Does a move make its two variables clash?** SPEC.md doesn't define a clash. After `a = b`, with `b` still live, the two hold the same value and could share a register. They're reported as clashing, which is safe but may cost a register.
- **Is a store dead if only dead stores read it?** Here it isn't, since SPEC.md calls a variable live when any path reads it. Dropping the dead stores and analyzing again finds it, but a chain of 5,000 such stores in as many blocks takes 5,000 rounds and 9 s. A new call could find them all at once.
- **Does "about a second" cover millions of switch cases?** SPEC.md counts only blocks and variables, but settling takes time for each case too. At 5,000 of each, a hard graph takes 0.8 s on four cores with a million cases, and 8 s with ten million. Keeping cases as sets would help such shaders.
- **Will clashes be needed for far more than thousands of variables?** Their sets are dense however few pairs there are, so 100,000 temporaries take 1.6 GB. Sparse rows would fix that, but `of` could no longer lend a BitSet.
- **Should another builder's variable or block always be refused?** It's only noticed if its number is out of range, and otherwise stands for this builder's with that number. Refusing it would take a tag in each one, and `Variable(n)` could no longer turn a set's member into a variable.
- **Should a block that's never reached count?** It's analyzed like any other, so its stores can be dead and can add clashes. That's safe but may cost a register.

## Rules that must always hold
1. Every set operation gives what a plain array of true and false values would, and says that it changed the set exactly when it did.
2. A spare bit in a set's last word is never a member.
3. A variable is reported live exactly when some path reads it before overwriting it.
4. Dropping the stores that are listed as dead never changes what a shader does, and no dead store is missed.
5. Two variables that aren't listed as clashing can share a register without changing what the shader does.
6. A shader with thousands of blocks and thousands of variables settles in about a second, and the inner loop doesn't allocate.

## Other rules
- An instruction reads its operands before it writes, so its result may take the register of an operand that dies there.
- A write replaces the whole variable. There are no write masks.
- A branch's or a switch's selector counts as read, and every block that it names counts as a path, whatever the values are. Nothing is live after `finish` or `discard`.
- A variable that's read before any write isn't an error. It's live at the entry, and is taken to be given its value there.
- `analyze` panics on a shader of more than 2^32 - 256 variables.
- Setting a block's exit again replaces it.
