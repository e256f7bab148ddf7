// Sets of sixteen-bit words: the patterns that a designer reserves, and the blocks under prefixes.

pub const word_bits = 16
pub const word_count = 1 << word_bits

pub type Width = Int where 0 <= it <= word_bits

// The words that have `bits` wherever `mask` is set. It's written as in "1111 xxxx xxxx 0000".
pub data Pattern { mask: u16, bits: u16 } where (bits & mask) == bits

pub fn Pattern.has(self, word: u16) -> Bool { (word & @mask) == @bits }

pub Pattern is Shown {
  fn text(self) -> Text {
    var text = ""
    for at in reverse 0..word_bits {
      text.add(if (@mask >> at) & 1 == 0 { "x" } else { "{(@bits >> at) & 1}" })
    }

    text
  }
}

pub Pattern is FromText {
  misfit = "must be sixteen of 0, 1 and x"

  fn read(text: Str) -> Pattern? {
    symbols = text.bytes.filter(symbol => symbol != ' ' and symbol != '_')
    if symbols.size != word_bits { return none }

    var mask = u16(0), bits = u16(0)
    for symbol in symbols {
      if symbol is not '0' | '1' | 'x' { return none }
      mask = (mask <<% 1) | u16(Int(symbol != 'x'))
      bits = (bits <<% 1) | u16(Int(symbol == '1'))
    }

    Pattern { mask, bits }
  }
}

// The words that begin with `prefix`, and end in any `order` bits.
pub data Block { prefix: u16, order: Width } where Int(prefix) < 1 << (word_bits - order)

pub const all_words = Block { prefix: 0, order: word_bits }

pub fn Block.has(self, word: u16) -> Bool { Int(word) >> @order == @prefix }
pub fn Block.size(self) -> Int { 1 << @order }
pub fn Block.first(self) -> u16 { u16(Int(@prefix) << @order) }

pub spec fn Block.contains(self, other: Block) -> Bool {
  other.order <= @order and @has(other.first())
}

pub fn Block.pattern(self) -> Pattern {
  claim every word: u16 { result.has(word) == @has(word) }

  Pattern { mask: u16(word_count - @size()), bits: @first() }
}

pub fn Block.halves(self) -> (Block, Block) {
  require @order > 0
  claim every word: u16 {
    Int(result.0.has(word)) + Int(result.1.has(word)) == Int(@has(word))
  }

  claim result.0.order == @order - 1
  claim every other: Block {
    if @contains(other) and other != self { result.0.contains(other) or result.1.contains(other) }
  }

  order = @order - 1
  (Block { prefix: @prefix * 2, order }, Block { prefix: @prefix * 2 + 1, order })
}

pub fn Pattern.misses(self, block: Block) -> Bool {
  claim result == every word: u16 { not (@has(word) and block.has(word)) }

  spec nearest = block.first() | (@bits & u16(block.size() - 1))
  prove block.has(nearest)
  prove Int((block.first() & @mask) ^ @bits) >> block.order != 0 or @has(nearest)
  Int((block.first() & @mask) ^ @bits) >> block.order != 0
}

pub fn Pattern.covers(self, block: Block) -> Bool {
  claim if result {
    every word: u16 {
      if block.has(word) { @has(word) }
    }
  }

  @has(block.first()) and Int(@mask) & (block.size() - 1) == 0
}

expect Pattern.read("1111 xxxx_xxxx 0010") == Pattern { mask: 0xf00f, bits: 0xf002 }
expect Pattern.read(each("", "1111", "1111 xxxx xxxx 0002", "1111 xxxx xxxx 0000 0")) is none
expect "{Block { prefix: 0b101, order: 12 }.pattern()}" == "0101xxxxxxxxxxxx"
