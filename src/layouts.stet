// How an instruction's operands go into its word, and come out again.
//
//   bit 15                                                           bit 0
//   | prefix | constant | third register | second register | first register |
//
// Registers are at the bottom so that they stay in line from one instruction to the next, however
// the prefix and the constant divide the rest. One value of a constant field is its escape, which
// says that the constant is in an extension word, right after this one.
import json { Json }
import ./patterns { Block, Width, word_bits }

pub const max_registers = 3

// A field of no bits always means r0, as an accumulator does.
pub type RegisterWidth = Int where 0 <= it <= 8

// A relative constant is added to the address of its instruction's first word.
pub table Kind | is_signed: Bool {
  unsigned     | false
  signed       | true
  relative     | true
}

pub Kind is Json

// Whether an extension word can hold the constant.
pub fn Kind.holds(self, constant: Int) -> Bool {
  if @is_signed { -32768 <= constant <= 32767 } else { 0 <= constant <= 65535 }
}

// The escape is the largest unsigned value or the smallest signed one, since those are the least
// missed. A field of no bits has only its escape.
fn Kind.escape(self, width: Width) -> Int {
  if @is_signed { (1 << width) >> 1 } else { (1 << width) - 1 }
}

// The least and the greatest constant that need no extension word.
pub fn Kind.short_range(self, width: Width) -> (Int, Int) {
  greatest = @escape(width) - 1
  (if @is_signed { -greatest } else { 0 }, greatest)
}

// Stands in for a width when no field will do. It's wider than any that there is.
pub const no_width = word_bits + 1

// The narrowest field in which the constant needs no extension word, or else `no_width`.
pub fn Kind.width_needed(self, constant: Int) -> Int {
  require @holds(constant)
  claim every width: Width {
    (result <= width) == (@short_range(width).0 <= constant <= @short_range(width).1)
  }

  if @is_signed { constant.abs().bit_width() + 1 } else { (constant + 1).bit_width() }
}

// An operand that the instruction doesn't have is 0.
pub data Operands { registers: [u8; max_registers] = [0; max_registers], constant: Int = 0 }

pub data Words { first: u16, extension: u16? = none }

// A field that the instruction doesn't have has no bits.
pub data Layout {
  opcode: Block,
  register_widths: [RegisterWidth; max_registers],
  kind: Kind?,
  constant_width: Width,
}
  where opcode.order
      == register_widths[0] + register_widths[1] + register_widths[2] + constant_width
    and (kind is not none or constant_width == 0)

// The register fields as a layout is written, such as "bbbaaa" for two of three bits.
pub fn register_letters(widths: [RegisterWidth]) -> Text {
  var letters = ""
  for at, width in reverse widths { letters.add(["a", "b", "c"][at].repeat(width)) }
  letters
}

pub fn Layout.accepts(self, operands: Operands) -> Bool {
  for at in 0..max_registers {
    if Int(operands.registers[at]) >= 1 << @register_widths[at] { return false }
  }

  if @kind is some(kind) { kind.holds(operands.constant) } else { operands.constant == 0 }
}

// So the round trip below leaves out no operand that the designer may write.
pub proof fn operands_in_range_are_accepted(layout: Layout, operands: Operands) {
  require every at in 0..3 {
    Int(operands.registers[at]) < 1 << layout.register_widths[at]
  }

  require match layout.kind {
    none => operands.constant == 0
    some(:unsigned) => 0 <= operands.constant < 1 << 16
    some(:signed) | some(:relative) => -(1 << 15) <= operands.constant < 1 << 15
  }

  claim layout.accepts(operands)
}

// With `must_extend`, a constant goes in an extension word even if its field could hold it.
pub fn Layout.encode(self, operands: Operands, must_extend: Bool = false) -> Words {
  require @accepts(operands)
  claim @opcode.has(result.first)
  claim @is_extended(result.first) == (result.extension is not none)

  // The operands come back, whatever word follows an instruction that has no extension.
  claim every next: u16 {
    @decode(result.first, result.extension else next) == operands
  }

  // Unless it's asked for, only an oversized constant takes an extension word.
  claim (result.extension is not none)
    == (@kind is some(kind)
      and (must_extend or kind.width_needed(operands.constant) > @constant_width))

  var field = low_bits(operands.constant, @constant_width), extension: u16? = none
  if @kind is some(kind)
      and (must_extend or kind.width_needed(operands.constant) > @constant_width) {
    field = kind.escape(@constant_width)
    extension = u16.wrap(operands.constant)
  }

  prove if extension is none and @kind is some(kind) {
    field != kind.escape(@constant_width)
      and kind.value(field, @constant_width) == operands.constant
  } by {
    cases @constant_width
  }

  var word = append_field(@opcode.prefix, field, @constant_width)
  word = append_field(word, operands.registers[2], @register_widths[2])
  word = append_field(word, operands.registers[1], @register_widths[1])
  word = append_field(word, operands.registers[0], @register_widths[0])
  prove @constant_field(word) == field
  Words { first: word, extension }
}

// `next` is the word after the instruction's first, and only matters if that one is extended.
pub fn Layout.decode(self, word: u16, next: u16) -> Operands {
  [first, second, third] = @register_widths
  registers = [
    u8(low_bits(word, first)),
    u8(low_bits(word >> first, second)),
    u8(low_bits((word >> first) >> second, third)),
  ]

  kind = @kind else return Operands { registers }
  if @is_extended(word) {
    return Operands { registers, constant: kind.value(next, 16) }
  }

  Operands { registers, constant: kind.value(@constant_field(word), @constant_width) }
}

pub fn Layout.is_extended(self, word: u16) -> Bool {
  @kind is some(kind) and @constant_field(word) == kind.escape(@constant_width)
}

fn Layout.constant_field(self, word: u16) -> Int {
  [first, second, third] = @register_widths
  low_bits(((word >> first) >> second) >> third, @constant_width)
}

// Reads a field as a number, in two's complement if it's signed.
fn Kind.value(self, field: Int, width: Width) -> Int {
  if @is_signed and 2 * field >= 1 << width { field - (1 << width) } else { field }
}

fn low_bits(number: Int, width: Width) -> Int { number & ((1 << width) - 1) }

fn append_field(word: u16, field: Int, width: Width) -> u16 {
  require 0 <= field < 1 << width
  claim Int(result) >> width == word and low_bits(result, width) == field

  u16((Int(word) << width) | field)
}
