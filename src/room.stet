// Counts the opcode space, to say what would fit without assigning any prefixes.
//
// Block sizes are powers of two, so a list fits exactly when, for every size, its instructions of
// that size and up need no more patterns than the free blocks of that size and up have.
import ./patterns { Block, Width, word_bits }
import ./space { Space, is_taken_from, supply }

pub const order_count = word_bits + 1

// `patterns[order]` is how many free patterns lie in blocks of at least that order.
pub data Room { patterns: [u32; order_count] }

pub spec fn Room.counts(self, free: [Block]) -> Bool {
  every order in 0..order_count { @patterns[order] == supply(free, order) }
}

// The rule at the top of this file, by these counts.
pub spec fn Room.holds(self, orders: [Size]) -> Bool {
  every least in 0..order_count { need(orders, least) <= @patterns[least] }
}

pub fn Room.new(space: Space) -> Room {
  claim result.counts(space.free)

  Room.of(space.free)
}

// Blocks that lie side by side aren't joined.
pub fn Room.of(blocks: [Block]) -> Room {
  claim result.counts(blocks)

  var patterns = [u32(0); order_count]
  for block in blocks {
    for order in 0..=block.order { patterns[order] += u32(block.size()) }
  }

  Room { patterns }
}

// What would be left after `Space.assign`, or none if that would find no block.
pub fn Room.after(self, order: Width) -> Room? {
  claim (result is none) == (@patterns[order] == 0)
  claim if result is some(left) {
    every least in 0..order_count {
      left.patterns[least]
        == if least <= order {
          @patterns[least] - (1 << order)
        } else {
          min(@patterns[least], (left.patterns[least - 1] >> least) << least)
        }
    }
  }

  if @patterns[order] == 0 { return none }

  var patterns = @patterns
  for smaller in 0..=order { patterns[smaller] -= u32(1) << order }

  // A larger block is lost only if it had to be split.
  for larger in order + 1..order_count {
    patterns[larger] = min(patterns[larger], (patterns[larger - 1] >> larger) << larger)
  }

  Room { patterns }
}

// Counting foretells what the allocator does, in any state: whether it finds a block, and what's
// left.
pub fn after_foretells_assign(space: Space, order: Width) -> Bool {
  claim result

  var assigned = copy space
  foretold = Room(space).after(order)
  if assigned.assign(order) is none { return foretold is none }
  left = foretold else return false
  prove left.counts(assigned.free) by {
    counts_after(Room(space), left, space.free, assigned.free, order, word_bits)
  }

  left == Room(assigned)
}

proof fn counts_after(
  room: Room,
  left: Room,
  before: [Block],
  after: [Block],
  order: Width,
  top: Width,
) {
  require room.counts(before), is_taken_from(before, after, order), room.after(order) == left
  claim every least in 0..=top { left.patterns[least] == supply(after, least) }

  if top > order {
    counts_after(room, left, before, after, order, top - 1)
    space.supply_is_whole_blocks(before, top)
    space.supply_is_whole_blocks(before, top - 1)
    prove supply(before, top) <= supply(before, top - 1) <= supply(before, order)
    prove left.patterns[top] == supply(after, top)
  }
}

// What a list that fits leaves of each of a room's counts. It tells whether one instruction can
// change its size, without counting the others again.
pub data Spare { patterns: [Int; order_count] }

pub spec fn Spare.is_left_by(self, orders: [Size], room: Room) -> Bool {
  every least in 0..order_count {
    0 <= @patterns[least] and @patterns[least] == room.patterns[least] - need(orders, least)
  }
}

// Returns none if the list doesn't fit.
pub fn Spare.of(orders: [Size], room: Room) -> Spare? {
  claim (result is not none) == room.holds(orders)
  claim if result is some(spare) { spare.is_left_by(orders, room) }

  var patterns = [0; order_count]
  for least in 0..order_count {
    patterns[least] = room.patterns[least] - demand(orders, least)
    if patterns[least] < 0 { return none }
  }

  Spare { patterns }
}

// What's left if one instruction goes from one order to another, or none if that doesn't fit.
pub fn Spare.after_change(self, from: Size, to: Size) -> Spare? {
  claim (result is not none)
    == every least, patterns in @patterns { patterns + need([from], least) >= need([to], least) }
  claim if result is some(left) {
    every least, patterns in @patterns {
      left.patterns[least] == patterns + need([from], least) - need([to], least)
    }
  }

  var patterns = @patterns
  for least in 0..order_count {
    patterns[least] += demand([from], least) - demand([to], least)
    if patterns[least] < 0 { return none }
  }

  Spare { patterns }
}

// The instructions with at least `order` bits of operands need more patterns than they can have.
pub data Shortfall { order: Width, needed: Int, available: Int }

pub fn Shortfall.over(self) -> Int { @needed - @available }

// `orders` has each instruction's bits of operands. Returns the worst shortfall, whose `over` is
// the number of patterns that find no place however the prefixes are assigned.
pub fn Room.shortfall(self, orders: [Size]) -> Shortfall? {
  // The counts would let part of a larger instruction take the free space.
  proved require every order in orders { order <= word_bits }

  claim if result is some(worst) {
    worst.over() > 0
      and worst.needed == need(orders, worst.order)
      and worst.available == @patterns[worst.order]
  }

  claim every order in 0..order_count {
    need(orders, order) - @patterns[order] <= if result is some(worst) { worst.over() } else { 0 }
  }

  var worst: Shortfall? = none
  for order in 0..order_count {
    here = Shortfall { order, needed: demand(orders, order), available: @patterns[order] }
    if here.over() > (worst?.over() else 0) { worst = here }
  }

  worst
}

// The patterns that are needed by the instructions with at least `least_order` bits of operands.
pub spec fn need(orders: [Size], least_order: Int) -> Int {
  orders.sum(order => if order >= least_order { 1 << order } else { 0 })
}

pub fn demand(orders: [Size], least_order: Int = 0) -> Int {
  claim result == need(orders, least_order)

  orders.sum(order => if order >= least_order { 1 << order } else { 0 })
}

// The rule at the top of this file, by the blocks themselves.
pub spec fn is_enough(free: [Block], orders: [Size]) -> Bool {
  every least in 0..order_count { need(orders, least) <= supply(free, least) }
}
