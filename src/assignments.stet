// What room.stet's counts say about every way of assigning prefixes, and not just the allocator's.
import ./patterns { Block, Pattern, Width, word_bits, word_count }
import ./room { is_enough, need, order_count }
import ./space { holders, is_reserved, is_taken_from, supply }

// No word is in two of the blocks, and no reserved word is in any.
pub spec fn is_assignment(reserved: [Pattern], blocks: [Block]) -> Bool {
  every word: u16 {
    holders(blocks, word) <= if is_reserved(reserved, word) { 0 } else { 1 }
  }
}

// There's some way to give a prefix to each instruction. `orders` has their bits of operands.
pub spec fn can_fit(reserved: [Pattern], orders: [Size]) -> Bool {
  any blocks: List<Block> {
    is_assignment(reserved, blocks) and has_orders(blocks, orders)
  }
}

pub spec fn has_orders(blocks: [Block], orders: [Size]) -> Bool {
  blocks.size == orders.size and every at, block in blocks { block.order == orders[at] }
}

// The counts never turn away a list that some cleverer assignment could fit.
pub proof fn what_can_fit_passes_the_counts(reserved: [Pattern], free: [Block], orders: [Size]) {
  require space.holds_every_clear_block(free, reserved)
  claim if can_fit(reserved, orders) {
    is_enough(free, orders) and every order in orders { order <= word_bits }
  }

  prove every blocks: List<Block> {
    if is_assignment(reserved, blocks) and has_orders(blocks, orders) {
      is_enough(free, orders) and every order in orders { order <= word_bits }
    }
  } by {
    prove every least in 0..order_count { need(orders, least) <= supply(free, least) } by {
      none_beats_the_free_blocks(reserved, free, blocks, least)
    }
  }
}

// While the counts are met, the next instruction finds a block.
pub proof fn first_finds_a_block(reserved: [Pattern], free: [Block], orders: [Size]) {
  require orders.size > 0, is_enough(free, orders), is_assignment(reserved, free)
  claim orders[0] <= word_bits and any block in free { block.order >= orders[0] }

  spec least = min(orders[0], word_bits)
  prove need(orders[1..], least) >= 0
  prove orders[0] <= word_bits by {
    prove supply(free, word_bits) <= holders(free, 0) * word_count
  }
}

// And taking that block never spoils the counts for the rest.
pub proof fn the_rest_still_fit(before: [Block], after: [Block], orders: [Size]) {
  require orders.size > 0, orders[0] <= word_bits
  require is_enough(before, orders), is_taken_from(before, after, orders[0])
  claim is_enough(after, orders[1..])

  prove every least in 0..order_count { need(orders[1..], least) <= supply(after, least) } by {
    if least > orders[0] and supply(before, least) == supply(before, orders[0]) {
      space.supply_is_whole_blocks(before, least)
      need_is_whole_blocks(orders[1..], least)
      prove need(orders[1..], least) <= need(orders[1..], orders[0]) < supply(before, least)
    }
  }
}

proof fn need_is_whole_blocks(orders: [Size], least: Width) {
  claim need(orders, least) >= 0 and need(orders, least) % (1 << least) == 0

  if orders.last() is some(last) { need_is_whole_blocks(orders[..orders.size - 1], least) }
}

// A list in two parts, by their bits of operands.
pub spec data Split { kept: List<Size>, left_out: List<Size> }

pub spec fn Split.is_of(self, orders: [Size]) -> Bool { is_permutation(@kept + @left_out, orders) }

// `over` is the largest shortfall at any size, or 0 if there's none.
pub spec fn is_worst_shortfall(free: [Block], orders: [Size], over: Int) -> Bool {
  over >= 0
    and (every least in 0..order_count { need(orders, least) - supply(free, least) <= over })
    and (over == 0
      or any least in 0..order_count { need(orders, least) - supply(free, least) == over })
}

pub spec fn within_a_word(orders: [Size]) -> [Size] { orders.filter(order => order <= word_bits) }

// An instruction that's too large for a word counts in full, and the rest by their worst shortfall.
pub spec fn is_over_by(free: [Block], orders: [Size], over: Int) -> Bool {
  is_worst_shortfall(free, within_a_word(orders), over - need(orders, word_bits + 1))
}

proof fn need_in_two_parts(orders: [Size]) {
  claim every least in 0..order_count {
    need(orders, least) == need(orders, word_bits + 1) + need(within_a_word(orders), least)
  }
}

pub proof fn over_by_nothing_is_enough(free: [Block], orders: [Size], over: Int) {
  require is_over_by(free, orders, over)
  claim over >= 0
  claim (over == 0) == (is_enough(free, orders) and orders.all(order => order <= word_bits))
}

// Whichever instructions get prefixes, those that are left out have at least that many patterns.
pub proof fn no_split_leaves_out_less(
  reserved: [Pattern],
  free: [Block],
  orders: [Size],
  over: Int,
  split: Split,
) {
  require space.holds_every_clear_block(free, reserved), is_over_by(free, orders, over)
  require split.is_of(orders), can_fit(reserved, split.kept)
  claim need(split.left_out, 0) >= over

  what_can_fit_passes_the_counts(reserved, free, split.kept)
  need_in_two_parts(orders)
  prove every least in 0..=order_count {
    need(orders, least) <= need(split.kept, least) + need(split.left_out, 0)
  }
}

pub proof fn some_split_leaves_out_no_more(free: [Block], orders: [Size], over: Int) {
  require is_over_by(free, orders, over)
  claim any split: Split {
    split.is_of(orders) and is_enough(free, split.kept) and need(split.left_out, 0) == over
  }

  spec too_large = orders.filter(order => order > word_bits)
  spec rest = best_split(free, within_a_word(orders))
  spec whole = Split { kept: rest.kept, left_out: rest.left_out + too_large }
  best_split_leaves_out_the_shortfall(free, within_a_word(orders))
  prove whole.is_of(orders)
  prove is_enough(free, whole.kept) and need(whole.left_out, 0) == over
}

// Leaves out an instruction of the largest size that's short, until none is.
spec fn best_split(free: [Block], orders: [Size]) -> Split {
  decreases orders.size
  claim result.is_of(orders)

  top = largest_short(free, orders, word_bits)
  at = orders.find_where(order => order == top) else return Split { kept: orders, left_out: [] }
  rest = best_split(free, orders.without(at))
  Split { kept: rest.kept, left_out: rest.left_out + [orders[at]] }
}

// It's -1 if no size up to `top` is short.
spec fn largest_short(free: [Block], orders: [Size], top: Int) -> Int {
  decreases top + 1
  claim result == -1 or (0 <= result <= top and need(orders, result) > supply(free, result))
  claim every least in result + 1..=top { need(orders, least) <= supply(free, least) }

  if top < 0 { return -1 }
  if need(orders, top) > supply(free, top) { top } else { largest_short(free, orders, top - 1) }
}

proof fn best_split_leaves_out_the_shortfall(free: [Block], orders: [Size]) {
  decreases orders.size
  require every order in orders { order <= word_bits }
  claim is_enough(free, best_split(free, orders).kept)
  claim is_worst_shortfall(free, orders, need(best_split(free, orders).left_out, 0))

  spec top = largest_short(free, orders, word_bits)
  if top >= 0 { a_short_size_has_an_instruction(free, orders, top) }
  if orders.find_where(order => order == top) is some(at) {
    spec rest = orders.without(at)
    best_split_leaves_out_the_shortfall(free, rest)
    prove every least in 0..order_count {
      need(orders, least) == need(rest, least) + if least <= top { 1 << top } else { 0 }
    }
  }
}

proof fn a_short_size_has_an_instruction(free: [Block], orders: [Size], top: Width) {
  require every order in orders { order <= word_bits }
  require need(orders, top) > supply(free, top)
  require top == word_bits or need(orders, top + 1) <= supply(free, top + 1)
  claim orders.has(top) and need(orders, top) >= supply(free, top) + (1 << top)

  space.supply_is_whole_blocks(free, top)
  need_is_whole_blocks(orders, top)
}

// No assignment has more patterns in blocks of some size and up than a new Space has.
proof fn none_beats_the_free_blocks(
  reserved: [Pattern],
  free: [Block],
  blocks: [Block],
  order: Width,
) {
  require is_assignment(reserved, blocks), space.holds_every_clear_block(free, reserved)
  claim supply(blocks, order) <= supply(free, order)

  prove every word in 0..word_count {
    large_holders(blocks, order, word) <= large_holders(free, order, word)
  } by {
    large_holder_is_free(reserved, free, blocks, order, u16(word))
  }

  // Both sides are then counted a word at a time.
  supply_by_words(blocks, order)
  supply_by_words(free, order)
  sum_le(
    range_list(0, word_count),
    word => large_holders(blocks, order, word),
    word => large_holders(free, order, word),
  )
}

// How many of the blocks of at least this order have the word.
spec fn large_holders(blocks: [Block], order: Width, word: Int) -> Int {
  blocks.sum(block => Int(block.order >= order and word >> block.order == block.prefix))
}

// An assigned block has no reserved word, so it lies within a free block that's at least as large.
proof fn large_holder_is_free(
  reserved: [Pattern],
  free: [Block],
  blocks: [Block],
  order: Width,
  word: u16,
) {
  require is_assignment(reserved, blocks), space.holds_every_clear_block(free, reserved)
  claim large_holders(blocks, order, word) <= large_holders(free, order, word)

  if blocks.first_where(each => each.order >= order and each.has(word)) is some(block) {
    prove every other: u16 {
      if block.has(other) { not is_reserved(reserved, other) }
    }

    prove free.count(each => each.contains(block)) >= 1
    prove every each in free {
      if each.contains(block) { each.order >= order and each.has(word) }
    }
  }
}

proof fn supply_by_words(blocks: [Block], order: Width) {
  claim supply(blocks, order)
    == range_list(0, word_count).sum(word => large_holders(blocks, order, word))

  prove every block in blocks {
    range_list(0, word_count)
        .sum(word => Int(block.order >= order and word >> block.order == block.prefix))
      == if block.order >= order { 1 << block.order } else { 0 }
  } by {
    words_in_block(block, order, word_count)
  }

  sum_by_rows_or_columns(
    blocks,
    range_list(0, word_count),
    (block, word) => Int(block.order >= order and word >> block.order == block.prefix),
    block => if block.order >= order { 1 << block.order } else { 0 },
    word => large_holders(blocks, order, word),
  )
}

proof fn words_in_block(block: Block, order: Width, end: Int) {
  require 0 <= end <= word_count
  claim range_list(0, end)
      .sum(word => Int(block.order >= order and word >> block.order == block.prefix))
    == if block.order >= order { min(max(end - block.first(), 0), block.size()) } else { 0 }

  if end > 0 { words_in_block(block, order, end - 1) }
}
