// Counts the opcode space, to say what would fit without assigning any prefixes.
//
// Block sizes are powers of two, so a list fits exactly when, for every size, its instructions of
// that size and up need no more patterns than the free blocks of that size and up have.
import ./patterns { Width, word_bits }
import ./space { Space }

pub const order_count = word_bits + 1

// `patterns[order]` is how many free patterns lie in blocks of at least that order.
pub data Room { patterns: [u32; order_count] }

pub fn Room.new(space: Space) -> Room {
  var patterns = [u32(0); order_count]
  for block in space.free {
    for order in 0..=block.order { patterns[order] += u32(block.size()) }
  }

  Room { patterns }
}

// What would be left after `Space.assign`, or none if that would find no block.
pub fn Room.after(self, order: Width) -> Room? {
  if @patterns[order] == 0 { return none }

  var patterns = @patterns
  for smaller in 0..=order { patterns[smaller] -= u32(1) << order }

  // A larger block is lost only if it had to be split.
  for larger in order + 1..order_count {
    patterns[larger] = min(patterns[larger], (patterns[larger - 1] >> larger) << larger)
  }

  Room { patterns }
}

// The instructions with at least `order` bits of operands need more patterns than they can have.
pub data Shortfall { order: Width, needed: Int, available: Int }

pub fn Shortfall.over(self) -> Int { @needed - @available }

// `orders` has each instruction's bits of operands. Returns the worst shortfall, whose `over` is
// the number of patterns that find no place however the prefixes are assigned.
pub fn Room.shortfall(self, orders: [Size]) -> Shortfall? {
  claim if result is some(worst) {
    worst.over() > 0 and worst.over() == demand(orders, worst.order) - @patterns[worst.order]
  }

  claim every order in 0..order_count {
    demand(orders, order) - @patterns[order] <= if result is some(worst) { worst.over() } else { 0 }
  }

  var worst: Shortfall? = none
  for order in 0..order_count {
    here = Shortfall { order, needed: demand(orders, order), available: @patterns[order] }
    if here.over() > (worst?.over() else 0) { worst = here }
  }

  worst
}

// The patterns that are needed by the instructions with at least `least_order` bits of operands.
pub fn demand(orders: [Size], least_order: Int = 0) -> Int {
  orders.sum(order => if order >= least_order { 1 << order } else { 0 })
}
