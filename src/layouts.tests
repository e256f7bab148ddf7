// 10110 kkkkk bbb aaa
fn two_registers_and(kind: Kind) -> Layout {
  Layout {
    opcode: Block { prefix: 0b10110, order: 11 },
    register_widths: [3, 3, 0],
    kind,
    constant_width: 5,
  }
}

fn encoded(kind: Kind, constant: Int) -> Words {
  two_registers_and(kind).encode(Operands { registers: [1, 6, 0], constant })
}

test "signed constants, worked by hand" {
  expect encoded(:signed, 15) == Words { first: 0b10110_01111_110_001 }
  expect encoded(:signed, -15) == Words { first: 0b10110_10001_110_001 }
  expect encoded(:signed, 16) == Words { first: 0b10110_10000_110_001, extension: 16 }
  expect encoded(:signed, -16) == Words { first: 0b10110_10000_110_001, extension: 0xfff0 }
}

test "unsigned constants, worked by hand" {
  expect encoded(:unsigned, 0) == Words { first: 0b10110_00000_110_001 }
  expect encoded(:unsigned, 30) == Words { first: 0b10110_11110_110_001 }
  expect encoded(:unsigned, 31) == Words { first: 0b10110_11111_110_001, extension: 31 }
}

test "a constant that fits its field can still be put in an extension word" {
  layout = two_registers_and(:signed)
  operands = Operands { registers: [1, 6, 0], constant: -15 }
  expect layout.encode(operands, must_extend: true)
    == Words { first: 0b10110_10000_110_001, extension: 0xfff1 }
  expect layout.decode(0b10110_10000_110_001, 0xfff1) == operands
}

test "every constant of every kind survives every width" {
  kind = each(Kind.all)
  lowest = if kind.is_signed { -32768 } else { 0 }
  for width in 0..=16 {
    opcode = Block { prefix: u16(0xffff >> width), order: width }
    layout = Layout { opcode, register_widths: [0, 0, 0], kind, constant_width: width }
    for constant in lowest..lowest + 65536 {
      words = layout.encode(Operands { constant })
      expect layout.decode(words.first, words.extension else 0xdead).constant == constant
    }
  }
}

test "an operand that couldn't come back isn't accepted" {
  expect not two_registers_and(:signed).accepts(Operands { constant: each(-32769, 32768) })
  expect not two_registers_and(:unsigned).accepts(Operands { constant: each(-1, 65536) })
  expect not two_registers_and(:signed).accepts(Operands { registers: [8, 0, 0] })
  expect not two_registers_and(:signed).accepts(Operands { registers: [0, 0, 1] })
}
