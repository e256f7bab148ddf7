// The wish list: the instructions that the designer wants, and what each needs for its operands.
import json { Json }
import ./layouts { Kind, Layout, RegisterWidth, max_registers }
import ./menu { Operation }
import ./patterns { Block, Width, word_bits }

// Something in the design that its author has to put right.
pub data Mistake { place: Text, problem: Text }

pub type Name = Text
  where not it.is_blank() and not it.chars.any(c => c.is_unsafe_to_print()),
    "must be printable, and not blank"

pub data ConstantField { kind: Kind, min_bits: Width, max_bits: Width = word_bits }
  where min_bits <= max_bits, "has min_bits above max_bits"

// The operands are the registers, and then the constant if there is one. `pin` is the prefix that
// the design's pins give it, and the bits that the registers leave below that are the constant's.
pub data Wish {
  name: Name,
  operation: Operation,
  register_bits: List<RegisterWidth> = [],
  constant: ConstantField? = none,
  pin: Block? = none,
}
  where if pin is some(opcode) {
    (constant?.min_bits else 0) <= opcode.order - register_bits.sum() <= (constant?.max_bits else 0)
  }

pub Wish is Json { skip pin }

pub fn Wish.operand_count(self) -> Int { @register_bits.size + Int(@constant is not none) }
pub fn Wish.min_width(self) -> Width { @constant?.min_bits else 0 }
pub fn Wish.max_width(self) -> Width { @constant?.max_bits else 0 }

// The width is one that the designer allowed. Without a constant, that's only 0.
pub spec fn Wish.allows(self, width: Width) -> Bool {
  if @constant is some(field) { field.min_bits <= width <= field.max_bits } else { width == 0 }
}

// The bits that the operands take in all, which may be more than a word has.
pub fn Wish.order(self, constant_width: Width) -> Size { @register_bits.sum() + constant_width }
pub fn Wish.min_order(self) -> Size { @order(@min_width()) }

// The range that the constant's width is chosen from. A pin leaves no choice.
pub fn Wish.narrowest(self) -> Width { @pinned_width() else @min_width() }
pub fn Wish.widest(self) -> Width { @pinned_width() else @max_width() }
fn Wish.pinned_width(self) -> Width? { @pin.map(opcode => Width(opcode.order - @order(0))) }

// With this width, the operands take just the bits that the pin leaves them, if there is one.
pub spec fn Wish.keeps_pin(self, width: Width) -> Bool {
  if @pin is some(opcode) { @register_bits.sum() + width == opcode.order }
}

// Each wish's bits of operands, with these widths for the constants.
pub spec fn orders_of(wishes: [Wish], widths: [Width]) -> [Size] {
  claim result.size == wishes.size
  claim every at, wish in wishes { result[at] == wish.order(widths.get(at) else 0) }

  range_list(0, wishes.size).map(at => wishes[at].order(widths.get(at) else 0))
}

// The same for just the unpinned wishes, from the position `from` on.
pub spec fn unpinned_orders(wishes: [Wish], widths: [Width], from: Int) -> [Size] {
  decreases wishes.size - from

  wish = wishes.get(from) else return []
  rest = unpinned_orders(wishes, widths, from + 1)
  if wish.pin is none { [wish.order(widths.get(from) else 0)] + rest } else { rest }
}

// This reads the wishes' own fields, so that a slip in the methods above can't change the claims.
pub spec fn minimum_orders(wishes: [Wish]) -> [Size] {
  wishes.map(wish => wish.register_bits.sum() + (wish.constant?.min_bits else 0))
}

// The same, except that a pinned wish takes all that its pin does.
pub spec fn narrowest_orders(wishes: [Wish]) -> [Size] {
  wishes.map(
    wish => wish.pin?.order else wish.register_bits.sum() + (wish.constant?.min_bits else 0)
  )
}

// The layout has the wish's registers, in order and as wide as it asks, and its kind of constant.
pub spec fn Wish.is_met_by(self, layout: Layout) -> Bool {
  @register_bits.size <= max_registers
    and layout.kind == @constant?.kind
    and every at in 0..max_registers {
      layout.register_widths[at] == (@register_bits.get(at) else 0)
    }
}

pub fn Wish.layout(self, opcode: Block, constant_width: Width) -> Layout {
  claim @is_met_by(result) and result.opcode == opcode and result.constant_width == constant_width

  var register_widths: [RegisterWidth; max_registers] = [0; max_registers]
  register_widths[..@register_bits.size].copy_from(@register_bits)
  Layout { opcode, register_widths, kind: @constant?.kind, constant_width }
}

pub fn check(wishes: [Wish]) {
  var names = Set<Text>()
  for wish in wishes {
    place = "instruction \"{wish.name}\""
    if names.has(wish.name) { fail Mistake { place, problem: "that name is used twice" } }
    names.add(wish.name)

    (fewest, most) = (wish.operation.fewest_operands, wish.operation.most_operands)
    if not (fewest <= wish.operand_count() <= most) {
      allowed = if fewest == most {
        most.with_noun("operand")
      } else {
        "{fewest} or {most} operands"
      }

      problem = "{wish.operation.mnemonic} takes {allowed}, not {wish.operand_count()}"
      fail Mistake { place, problem }
    }
  }
}
