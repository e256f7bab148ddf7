import random
import ./layouts { RegisterWidth }
import ./wishes { ConstantField, Wish }

// The minimum fields of this wish take `order` bits, some in a register and the rest in a constant.
fn wish_of(order: Int) -> Wish {
  register_bits: List<RegisterWidth> = [order / 3]
  constant = ConstantField { kind: :unsigned, min_bits: order - order / 3 }
  Wish { name: "li", operation: :move, register_bits, constant }
}

fn overfull(reserved: [Pattern], orders: [Int]) -> Overfull? {
  design = Design { reserved, wishes: orders.map(order => wish_of(order)), samples: [] }
  _ = fit(design) catch Overfull(problem) { return problem }
  none
}

// The plain version has no blocks and no counts. It tries each instruction at every place among
// sixteen words, and also leaves it out. `taken` has a bit for each of those words.
fn least_left_out(orders: [Int], taken: Int) -> Int {
  order = orders.first() else return 0
  size = 1 << order
  var least = size + least_left_out(orders[1..], taken)
  for first in 0..16 by size {
    words = ((1 << size) - 1) << first
    if least > 0 and words & taken == 0 {
      least = min(least, least_left_out(orders[1..], taken | words))
    }
  }

  least
}

test "a list is over by the least that any assignment leaves out" {
  var rng = random.new(6), fitting_rounds = 0, broken_up_rounds = 0
  for _ in 0..300 {
    // The sixteen words are anywhere, and all the others are reserved.
    base = u16(rng.below(4096)) << 4
    var reserved = List.filled_by(12, at => {
      mask = u16(16) << at
      Pattern { mask, bits: ~base & mask }
    })

    for _ in 0..rng.below(4) {
      mask = u16(rng.below(16) | rng.below(16))
      reserved.push(Pattern { mask, bits: u16(rng.below(16)) & mask })
    }

    var taken = 0, unreserved = 0
    for at in 0..16 {
      if reserved.any(each => each.has(base + u16(at))) {
        taken |= 1 << at
      } else {
        unreserved += 1
      }
    }

    orders = List.filled_by(rng.below(6), _ => rng.below(2 + rng.below(4)))
    expected = least_left_out(orders, taken)
    problem = overfull(reserved, orders) else {
      expect expected == 0
      fitting_rounds += 1
      continue
    }

    crowding = problem.crowding else panic("none is too large")
    expect problem.over == expected and crowding.shortfall.over() == expected and expected > 0
    expect (crowding.needed, crowding.unreserved) == (orders.sum(order => 1 << order), unreserved)
    if expected > crowding.needed - unreserved { broken_up_rounds += 1 }
  }

  expect fitting_rounds > 50 and broken_up_rounds > 20
}

test "a list with pins is over by the least that any assignment around them leaves out" {
  // Only the first sixteen words are unreserved.
  reserved = List.filled_by(12, at => Pattern { mask: u16(16) << at, bits: u16(16) << at })
  var rng = random.new(14), fitting_rounds = 0, rewiring_rounds = 0, hopeless_rounds = 0
  for _ in 0..400 {
    var list = List<Wish>(), unpinned = List<Int>(), pinned_words = 0
    for _ in 0..=rng.below(6) {
      var wish = wish_of(rng.below(4))
      order = wish.min_order() + rng.below(2)
      opcode = Block { prefix: u16(rng.below(16) >> order), order }
      words = ((1 << opcode.size()) - 1) << opcode.first()
      if pinned_words == 0 or (words & pinned_words == 0 and rng.below(2) == 0) {
        wish.pin = opcode
        pinned_words |= words
      } else {
        unpinned.push(wish.min_order())
      }

      list.insert(rng.below(list.size + 1), wish)
    }

    expected = least_left_out(unpinned, pinned_words)
    fitted = fit(Design { reserved, wishes: list, samples: [] }) catch Overfull(problem) {
      without_pins = least_left_out(list.map(wish => Int(wish.min_order())), 0)
      expect problem.over == expected and problem.over_without_pins == without_pins
      if without_pins == 0 { rewiring_rounds += 1 } else { hopeless_rounds += 1 }
      continue
    }

    expect expected == 0
    for at, layout in fitted.encoding.layouts {
      expect list[at].pin is none or list[at].pin == layout.opcode
    }

    fitting_rounds += 1
  }

  expect fitting_rounds > 50 and rewiring_rounds > 20 and hopeless_rounds > 20
}

test "an instruction that's larger than a word counts in full, and takes no room from the rest" {
  one_word = [Pattern { mask: 0xffff, bits: 0 }]
  expect overfull([], [18])?.over == 4 * 65536
  expect overfull([], [16, 16, 16, 16])?.over == 3 * 65536
  expect overfull(one_word, [18])?.over == 4 * 65536
  expect overfull([], [17, 3])?.over == 2 * 65536
  expect overfull([], [16, 17, 3])?.over == 2 * 65536 + 8
}
