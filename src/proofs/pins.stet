// Why a list with pins can be judged by its unpinned wishes, with the pinned patterns reserved.
part of pins

pub proof fn off_limits_is_reserved_or_pinned(reserved: [Pattern], wishes: [Wish]) {
  claim every word: u16 {
    is_reserved(off_limits(reserved, wishes), word)
      == (is_reserved(reserved, word) or holders(opcodes(wishes), word) > 0)
  }
}

pub proof fn narrowest_need_in_two_parts(wishes: [Wish]) {
  decreases wishes.size
  claim every least in 0..order_count {
    need(narrowest_orders(wishes), least)
      == need(minimum_orders(unpinned(wishes)), least) + supply(opcodes(wishes), least)
  }

  if wishes.last() is some(last) { narrowest_need_in_two_parts(wishes[..wishes.size - 1]) }
}

pub proof fn chosen_need_in_two_parts(wishes: [Wish], widths: [Width], from: Int) {
  decreases wishes.size - from
  require 0 <= from <= wishes.size, widths.size == wishes.size
  require every at, wish in wishes { wish.keeps_pin(widths[at]) }
  claim every least in 0..order_count {
    need(orders_of(wishes, widths)[from..], least)
      == need(unpinned_orders(wishes, widths, from), least) + supply(opcodes(wishes[from..]), least)
  }

  if from < wishes.size {
    chosen_need_in_two_parts(wishes, widths, from + 1)
    spec orders = orders_of(wishes, widths)
    prove orders[from..] == [orders[from]] + orders[from + 1..]
    prove wishes[from..] == [wishes[from]] + wishes[from + 1..]
  }
}
