// Why a list with pins can be judged by its unpinned wishes, with the pinned patterns reserved.
part of pins

pub proof fn off_limits_is_reserved_or_pinned(reserved: [Pattern], wishes: [Wish]) {
  claim every word: u16 {
    is_reserved(off_limits(reserved, wishes), word)
      == (is_reserved(reserved, word) or holders(opcodes(wishes), word) > 0)
  }
}

pub proof fn narrowest_need_in_two_parts(wishes: [Wish]) {
  decreases wishes.size
  claim every least in 0..order_count {
    need(narrowest_orders(wishes), least)
      == need(minimum_orders(unpinned(wishes)), least) + supply(opcodes(wishes), least)
  }

  if wishes.last() is some(last) { narrowest_need_in_two_parts(wishes[..wishes.size - 1]) }
}

pub proof fn chosen_need_in_two_parts(wishes: [Wish], widths: [Width], from: Int) {
  decreases wishes.size - from
  require 0 <= from <= wishes.size, widths.size == wishes.size
  require every at, wish in wishes { wish.keeps_pin(widths[at]) }
  claim every least in 0..order_count {
    need(orders_of(wishes, widths)[from..], least)
      == need(unpinned_orders(wishes, widths, from), least) + supply(opcodes(wishes[from..]), least)
  }

  if from < wishes.size {
    chosen_need_in_two_parts(wishes, widths, from + 1)
    spec orders = orders_of(wishes, widths)
    prove orders[from..] == [orders[from]] + orders[from + 1..]
    prove wishes[from..] == [wishes[from]] + wishes[from + 1..]
  }
}

// The blocks are a prefix for every wish: its pin, or else one with room for its minimum fields.
pub spec fn keep_the_pins(blocks: [Block], wishes: [Wish]) -> Bool {
  blocks.size == wishes.size and every at, wish in wishes {
    if wish.pin is some(opcode) {
      blocks[at] == opcode
    } else {
      blocks[at].order == wish.register_bits.sum() + (wish.constant?.min_bits else 0)
    }
  }
}

// So reserving the pinned patterns turns away no list that could have kept its pins.
pub proof fn unpinned_wishes_fit_around_the_pins(
  reserved: [Pattern],
  wishes: [Wish],
  blocks: [Block],
) {
  require is_assignment(reserved, blocks), keep_the_pins(blocks, wishes)
  claim can_fit(off_limits(reserved, wishes), minimum_orders(unpinned(wishes)))

  spec rest = unpinned_blocks(blocks, wishes)
  blocks_in_two_parts(blocks, wishes)
  off_limits_is_reserved_or_pinned(reserved, wishes)
  prove is_assignment(off_limits(reserved, wishes), rest)
    and has_orders(rest, minimum_orders(unpinned(wishes)))
}

spec fn unpinned_blocks(blocks: [Block], wishes: [Wish]) -> [Block] {
  (some(block), some(wish)) = (blocks.last(), wishes.last()) else return []
  before = unpinned_blocks(blocks[..blocks.size - 1], wishes[..wishes.size - 1])
  if wish.pin is none { before + [block] } else { before }
}

proof fn blocks_in_two_parts(blocks: [Block], wishes: [Wish]) {
  decreases wishes.size
  require keep_the_pins(blocks, wishes)
  claim has_orders(unpinned_blocks(blocks, wishes), minimum_orders(unpinned(wishes)))
  claim every word: u16 {
    holders(blocks, word)
      == holders(unpinned_blocks(blocks, wishes), word) + holders(opcodes(wishes), word)
  }

  if wishes.size > 0 {
    blocks_in_two_parts(blocks[..blocks.size - 1], wishes[..wishes.size - 1])
  }
}
