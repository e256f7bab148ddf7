import ./patterns { word_count }

test "prefixes come from the smallest block that will do, lowest first" {
  var space = Space([Pattern { mask: 0xf000, bits: 0xf000 }])
  expect space.assign(11) == Block { prefix: 0b11100, order: 11 }
  expect space.assign(14) == Block { prefix: 0b10, order: 14 }
  expect space.assign(11) == Block { prefix: 0b11101, order: 11 }
  expect space.assign(15) == Block { prefix: 0, order: 15 }
  expect space.assign(14) is none
  expect space.free == [Block { prefix: 0b110, order: 13 }]
}

test "one instruction, or one reserved pattern, can take every word" {
  var space = Space([])
  expect space.assign(16) == all_words
  expect space.assign(0) is none
  expect Space([Pattern { mask: 0, bits: 0 }]).free.is_empty()
}

test "each word is reserved, assigned or free, and only one of those" (
  masks_and_bits: [(u16, u16); 3],
  orders: [Width; 8],
) {
  reserved = masks_and_bits.map(((mask, bits)) => Pattern { mask: ~mask, bits: bits & ~mask })
  var space = Space(reserved)
  for order in orders { _ = space.assign(order) }

  var uses = List.filled_by(word_count, word => Int(reserved.any(each => each.has(u16(word)))))
  for block in space.assigned + space.free {
    for offset in 0..block.size() { uses[block.first() + offset] += 1 }
  }

  expect uses.all(count => count == 1)
}
