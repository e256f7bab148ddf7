// A whole instruction set: a layout for each wish, and the table that tells which one a word is.
import ./assignments { can_fit }
import ./layouts { Layout, Operands, Words }
import ./patterns { Block, Pattern, Width, word_bits, word_count }
import ./pins { off_limits }
import ./room { is_enough }
import ./space { Space, holders }
import ./wishes { Wish, unpinned_orders }

pub type Encoding {
  pub readonly space: Space,
  pub readonly layouts: List<Layout>,
  owners: List<Size?>,
}
  claim @layouts.size == @space.assigned.size and @owners.size == word_count
  claim every at, layout in @layouts { layout.opcode == @space.assigned[at] }
  claim every word: u16 { is_owner(@owners[word], @space.assigned, word) }

// `wish` is a position in the wish list, and so among the layouts.
pub data Instruction { wish: Size, operands: Operands }

spec fn is_owner(owner: Size?, opcodes: [Block], word: u16) -> Bool {
  at = owner else return every opcode in opcodes { not opcode.has(word) }
  at < opcodes.size and opcodes[at].has(word)
}

// There's a layout for each wish, in the list's order, with that wish's fields.
pub spec fn Encoding.meets(self, wishes: [Wish]) -> Bool {
  @layouts.size == wishes.size and every at, layout in @layouts { wishes[at].is_met_by(layout) }
}

// `widths` has the width of each wish's constant field. Returns none if they don't fit.
pub fn Encoding.of(reserved: [Pattern], wishes: [Wish], widths: [Width]) -> Encoding? {
  require widths.size == wishes.size
  proved require pins.are_apart(reserved, wishes)
  proved require widths.size == wishes.size
    and every at, wish in wishes { wish.keeps_pin(widths[at]) }
  claim if result is some(encoding) {
    encoding.space.reserved == reserved and encoding.layouts.size == wishes.size
  }

  // Each wish gets its own fields, with the width that was chosen for it.
  claim if result is some(encoding) {
    every at, layout in encoding.layouts {
      wishes[at].is_met_by(layout) and layout.constant_width == widths[at]
    }
  }

  // A pinned wish gets its pin.
  claim if result is some(encoding) {
    every at, layout in encoding.layouts {
      if wishes[at].pin is some(opcode) { layout.opcode == opcode }
    }
  }

  // It's none only if no assignment of the other prefixes would do, and counting tells when that
  // is.
  claim (result is not none)
    == can_fit(off_limits(reserved, wishes), unpinned_orders(wishes, widths, 0))
  claim (result is not none)
    == is_enough(Space(off_limits(reserved, wishes)).free, unpinned_orders(wishes, widths, 0))

  taken = off_limits(reserved, wishes)
  var space = Space(taken), layouts = List<Layout>()
  spec orders = unpinned_orders(wishes, widths, 0)
  spec is_counted_to_fit = is_enough(space.free, orders)
  proof assignments.what_can_fit_passes_the_counts(taken, space.free, orders)
  for at, wish in wishes {
    invariant layouts.size == at and space.reserved == taken
    invariant space.assigned.map(block => Size(block.order)) + unpinned_orders(wishes, widths, at)
      == orders
    invariant every word: u16 {
      holders(layouts.map(layout => layout.opcode), word)
        == holders(space.assigned, word) + holders(pins.opcodes(wishes[..at]), word)
    }

    // Each wish leaves enough for those after it, which is why their order doesn't matter.
    invariant if is_counted_to_fit { is_enough(space.free, unpinned_orders(wishes, widths, at)) }

    if wish.pin is some(opcode) {
      layouts.push(wish.layout(opcode, widths[at]))
      continue
    }

    spec free = space.free
    spec left = unpinned_orders(wishes, widths, at)
    prove if is_counted_to_fit {
      left[0] <= word_bits and any block in free { block.order >= left[0] }
    } by {
      assignments.first_finds_a_block(taken, free, left)
    }

    order = wish.order(widths[at])
    if order > word_bits { return none }
    layouts.push(wish.layout(try space.assign(order), widths[at]))
    prove if is_counted_to_fit { is_enough(space.free, left[1..]) } by {
      assignments.the_rest_still_fit(free, space.free, left)
    }
  }

  prove assignments.is_assignment(taken, space.assigned)
    and assignments.has_orders(space.assigned, orders)
  proof pins.off_limits_is_reserved_or_pinned(reserved, wishes)
  opcodes = layouts.map(layout => layout.opcode)
  Encoding { space: space.redivided(reserved, opcodes), layouts, owners: owner_table(opcodes) }
}

fn owner_table(opcodes: [Block]) -> List<Size?> {
  claim result.size == word_count
  claim every word: u16 { is_owner(result[word], opcodes, word) }

  var owners: List<Size?> = List.filled(word_count, none)
  for at, opcode in opcodes {
    first = Int(opcode.first())
    owners[first..first + opcode.size()].fill(at)
  }

  owners
}

pub fn Encoding.constant_widths(self) -> List<Width> {
  @layouts.map(layout => layout.constant_width)
}

pub fn Encoding.encode(self, instruction: Instruction, must_extend: Bool = false) -> Words {
  require instruction.wish < @layouts.size
  require @layouts[instruction.wish].accepts(instruction.operands)

  // No caller can trip those two guards.
  proved require @layouts.get(instruction.wish) is some(layout)
    and layout.accepts(instruction.operands)
  claim every next: u16 {
    @decode(result.first, result.extension else next) == instruction
  }

  words = @layouts[instruction.wish].encode(instruction.operands, must_extend)
  proof no_word_is_two_instructions(self, words.first)
  words
}

// `next` is the word that follows, in case it's an extension word.
pub fn Encoding.decode(self, word: u16, next: u16) -> Instruction? {
  wish = try @owners[word]
  Instruction { wish, operands: @layouts[wish].decode(word, next) }
}

pub proof fn no_word_is_two_instructions(encoding: Encoding, word: u16) {
  claim every first, one in encoding.layouts {
    every second, other in encoding.layouts {
      if one.opcode.has(word) and other.opcode.has(word) { first == second }
    }
  }
}

pub proof fn reserved_words_stay_unused(
  encoding: Encoding,
  pattern: Pattern,
  word: u16,
  next: u16,
) {
  require encoding.space.reserved.has(pattern), pattern.has(word)
  claim every layout in encoding.layouts { not layout.opcode.has(word) }
  claim encoding.decode(word, next) is none
}

pub proof fn free_blocks_are_what_remains(encoding: Encoding, word: u16, next: u16) {
  spec is_taken = encoding.decode(word, next) is not none
    or any pattern in encoding.space.reserved { pattern.has(word) }
  claim holders(encoding.space.free, word) == if is_taken { 0 } else { 1 }
}
