import random
import ./patterns { Pattern }

const zeros = Pattern { mask: 0xffff, bits: 0 }
const ones = Pattern { mask: 0xffff, bits: 0xffff }

fn over(reserved: [Pattern], orders: [Size]) -> Int {
  Room(Space(reserved)).shortfall(orders)?.over() else 0
}

test "shortfalls, worked by hand" {
  expect over([], []) == 0
  expect over([], [15, 14, 14]) == 0
  expect over([], [15, 14, 14, 0]) == 1
  expect over([], [16, 16, 3]) == 65536 + 8
  expect over([Pattern { mask: 0xf000, bits: 0xf000 }], [15, 14, 13, 12, 12]) == 4096
  expect over([Pattern { mask: 0, bits: 0 }], [0]) == 1
}

test "one reserved word spoils every block that it's in" {
  expect over([zeros], [15, 14]) == 0
  expect over([Pattern { mask: 0xf000, bits: 0xf000 }], [15, 15]) == 32768
  expect over([zeros, ones], [15]) == 32768
  expect over([zeros, ones], [14, 14, 13, 13]) == 0
}

// Returns how far over the list is.
fn check_against_allocator(reserved: [Pattern], orders: [Width]) -> Int {
  expected = over(reserved, orders.map(order => Size(order)))

  // In any order, everything is assigned exactly when there's no shortfall.
  var space = Space(reserved), all_fit = true
  for order in orders {
    predicted = Room(space).after(order)
    fits = space.assign(order) is not none
    expect predicted == if fits { Room(space) } else { none }
    all_fit = all_fit and fits
  }

  expect all_fit == (expected == 0)

  // Going from the largest down leaves out the least, and that's the shortfall.
  space = Space(reserved)
  var left_out = 0
  for order in reverse orders.sorted() {
    if space.assign(order) is none { left_out += 1 << order }
  }

  expect left_out == expected
  expected
}

// Large blocks and patterns on the top bits, so that the space is often just too small.
type LargeOrder = Int where 9 <= it <= 15

test "the counts agree with the allocator" (
  masks_and_bits: [(u8, u8); 2],
  orders: List<LargeOrder>,
) {
  reserved = masks_and_bits.map(((mask, bits)) => {
    Pattern { mask: u16(~mask) << 8, bits: u16(bits & ~mask) << 8 }
  })

  _ = check_against_allocator(reserved, orders.map(order => Width(order)))
}

test "the counts agree with the allocator when small blocks are scarce" {
  var rng = random.new(5), overfull_rounds = 0
  for _ in 0..400 {
    // All is reserved but one block, anywhere, and that has holes on any of its bits.
    span = 1 + rng.below(9)
    outside = u16(rng.below(65536))
    var reserved = List.filled_by(16 - span, at => {
      mask = u16(1) << (span + at)
      Pattern { mask, bits: outside & mask }
    })

    for _ in 0..rng.below(4) {
      mask = u16(rng.below(1 << span) | rng.below(1 << span))
      reserved.push(Pattern { mask, bits: u16(rng.below(65536)) & mask })
    }

    orders = List.filled_by(rng.below(9), _ => Width(rng.below(span)))
    if check_against_allocator(reserved, orders) > 0 { overfull_rounds += 1 }
  }

  expect 100 < overfull_rounds < 300
}
