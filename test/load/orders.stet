// Declares a shader's blocks in another order, which shouldn't change any answer or slow any call.

import liveness { BlockId, Exit, Shader }
import random
import ./copies { moved_with_exits }

// The entry always stays first. When they're strided, block n becomes block 63n modulo their
// number, so that mustn't be a multiple of 3 or 7.
pub type Order = forward | reversed | strided | shuffled

const stride = 63

// These suit any number of blocks.
pub const unstrided: List<Order> = [:forward, :reversed, :shuffled]

// Returns each block's new number.
pub fn Order.numbers(self, count: Size, edit rng: random.Rng) -> List<BlockId> {
  var numbers = List.filled_by(count, n => BlockId(n))
  match self {
    :forward => {}
    :reversed => numbers[1..].reverse()
    :strided => numbers = List.filled_by(count, n => BlockId(stride * n % count))
    :shuffled => rng.shuffle(edit numbers[1..])
  }

  numbers
}

pub fn renumbered(shader: Shader, numbers: [BlockId]) -> Shader {
  moved_with_exits(shader, numbers, (_, exit) => renumbered_exit(exit, numbers))
}

fn renumbered_exit(exit: Exit, numbers: [BlockId]) -> Exit {
  match exit {
    :jump(next) => :jump(numbers[Int(next)])
    :branch(selector, then, otherwise) =>
      :branch(selector, numbers[Int(then)], numbers[Int(otherwise)])
    :switch(selector, cases, otherwise) =>
      :switch(selector, cases.map(next => numbers[Int(next)]), numbers[Int(otherwise)])
    :finish | :discard => exit
  }
}
