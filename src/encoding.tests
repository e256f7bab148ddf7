import ./wishes { ConstantField }

fn small_list() -> List<Wish> {
  constant = ConstantField { kind: :signed, min_bits: 0 }
  [
    Wish { name: "add", operation: :add, register_bits: [3, 3, 3] },
    Wish { name: "addi", operation: :add, register_bits: [4, 2], constant },
    Wish { name: "halt", operation: :halt },
  ]
}

const reserved = [Pattern { mask: 0xffff, bits: 0 }, Pattern { mask: 0x8000, bits: 0x8000 }]

test "every word that decodes is encoded as that same word" {
  encoding = Encoding.of(reserved, small_list(), [0, 8, 0]) else panic("the list fits")
  var counts = [0; 3]
  for word in 0..word_count {
    instruction = encoding.decode(u16(word), 0x4321) else continue
    expect 0 < word < 0x8000
    expect encoding.encode(instruction).first == word
    counts[instruction.wish] += 1
  }

  expect counts == [512, 16384, 1]
}

test "widths that don't fit give no encoding" {
  expect Encoding.of(reserved, small_list(), [0, each(9, 16), 0]) is none
}

test "a pinned wish gets its pin, and the others go around it" {
  var list = small_list()
  list[2].pin = Block { prefix: 0x0200, order: 0 }
  encoding = Encoding.of(reserved, list, [0, 8, 0]) else panic("the list fits")

  // Without the pin, add would begin at 0x0200.
  expect encoding.space.assigned.map(opcode => opcode.first()) == [0x0400, 0x4000, 0x0200]
  expect encoding.space.reserved == reserved
  expect encoding.decode(0x0200, 0)?.wish == 2

  // Here it spoils the only block that's large enough for addi.
  list[2].pin = Block { prefix: 0x7fff, order: 0 }
  expect Encoding.of(reserved, list, [0, 8, 0]) is none
}
