// What the timing scripts share.

// The most blocks, and variables, that README.md promises about a second for.
pub const full_size = 5000

// This leaves room for a slow or busy machine.
const time_limit = 3s

// Returns false, and says so, if a call was late. Only a shader up to the full size has a limit.
pub fn is_in_time(spent: Duration, size: Size = full_size) -> Bool {
  is_late = size <= full_size and spent > time_limit
  if is_late { Log.line("that took more than {time_limit}") }
  not is_late
}

// Returns the script's argument, or the full size if it has none. For a bad one, it says what's
// allowed and returns none.
pub fn size_argument(least: Size, most: Size? = none, name: Str = "size") -> Size? {
  size = if Env.args().first() is some(text) { text.to_int() else 0 } else { full_size }
  if least <= size <= (most else size) { return Size.of(size) }

  if most is some(limit) {
    Log.line("the {name} has to be a number from {least} to {limit}")
  } else {
    Log.line("the {name} has to be a number, and at least {least}")
  }

  none
}
