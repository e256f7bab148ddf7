// Pins: the layouts that the designer has wired, and that nothing may move.
part proofs/pins

import json { Json }
import ./assignments { can_fit, has_orders, is_assignment }
import ./layouts { register_letters }
import ./patterns { Block, Pattern, Width, word_bits, word_count }
import ./room { Room, need, order_count }
import ./space { holders, is_reserved, supply }
import ./wishes {
  Mistake, Name, Wish, minimum_orders, narrowest_orders, orders_of, unpinned_orders,
}

pub data PinRecord { name: Name, layout: Text }

pub PinRecord is Json

pub fn are_any(wishes: [Wish]) -> Bool { wishes.any(wish => wish.pin is not none) }
pub fn opcodes(wishes: [Wish]) -> List<Block> { wishes.filter_map(wish => wish.pin) }
pub fn unpinned(wishes: [Wish]) -> List<Wish> { wishes.filter(wish => wish.pin is none) }

// No word is in two pins, and no reserved word is in any.
pub spec fn are_apart(reserved: [Pattern], wishes: [Wish]) -> Bool {
  is_assignment(reserved, opcodes(wishes))
}

// To the unpinned instructions, a pinned pattern is as good as reserved.
pub fn off_limits(reserved: [Pattern], wishes: [Wish]) -> List<Pattern> {
  reserved + opcodes(wishes).map(opcode => opcode.pattern())
}

// The room for the whole list, given the blocks that are free around the pins. Each pin adds a
// block that its own instruction fills exactly, so a search needn't know which instructions are
// pinned.
pub fn room_for(wishes: [Wish], free: [Block]) -> Room {
  claim every least in 0..order_count {
    result.patterns[least] == supply(free, least) + supply(opcodes(wishes), least)
  }

  Room.of(free + opcodes(wishes))
}

// `pinned` is `written`, but with a pin on each wish that a record names.
pub spec fn are_attached(records: [PinRecord], written: [Wish], pinned: [Wish]) -> Bool {
  pinned.size == written.size
    and every at, wish in pinned {
      Wish { ..wish, pin: none } == Wish { ..written[at], pin: none }
        and (wish.pin == written[at].pin or any record in records { record.name == wish.name })
    }
    and every record in records {
      any wish in pinned { wish.name == record.name and wish.pin is not none }
    }
}

pub fn attach(records: [PinRecord], written: [Wish]) -> List<Wish> {
  claim if succeeds { are_attached(records, written, result) }

  var pinned = copy written, positions = Map<Text, Size>()
  if records.is_empty() { return pinned }

  for at, wish in written { positions[wish.name] = at }
  prove every name, at in positions { at < written.size and written[at].name == name }
  for done, PinRecord { name, layout } in records {
    invariant pinned.size == written.size and every at, wish in pinned {
      Wish { ..wish, pin: none } == Wish { ..written[at], pin: none }
        and (wish.pin == written[at].pin or any record in records { record.name == wish.name })
    }

    invariant every record in records[..done] {
      positions.get(record.name) is some(at) and pinned[at].pin is not none
    }

    at = positions.get(name) else fail mistake(name, "no instruction has that name")
    if pinned[at].pin is not none { fail mistake(name, "that instruction is already pinned") }

    // allow(slow-guard): Wish's rule adds up at most three registers.
    pinned[at].pin = opcode_in(layout, written[at])
  }

  pinned
}

// Reads a layout such as "0001 kkkk kkkk aaaa", and returns its prefix.
fn opcode_in(layout: Str, wish: Wish) -> Block {
  symbols = layout.bytes.filter(symbol => symbol != ' ' and symbol != '_')
  prefix = symbols[..symbols.find_where(symbol => symbol is not '0' | '1') else symbols.size]
  width = symbols.count(symbol => symbol == 'k')
  registers = register_letters(wish.register_bits)
  if symbols.size != word_bits or symbols != concat([prefix, "k".repeat(width), registers]) {
    ending = if registers.is_empty() { "no registers" } else { "then {registers}" }
    fail mistake(wish.name, "a layout has sixteen bits: a prefix of 0 and 1, any k, and {ending}")
  }

  if not (wish.min_width() <= width <= wish.max_width()) {
    allowed = if wish.constant is some(field) {
      "min_bits is {field.min_bits} and max_bits is {field.max_bits}"
    } else {
      "the instruction has no constant"
    }

    fail mistake(wish.name, "it has {width.with_noun("bit")} of k, but {allowed}")
  }

  var bits = u16(0)
  for symbol in prefix { bits = bits * 2 + u16(symbol - '0') }
  Block { prefix: bits, order: word_bits - prefix.size }
}

pub fn check_apart(reserved: [Pattern], wishes: [Wish]) {
  claim succeeds == are_apart(reserved, wishes)

  var owners: List<Size?> = List.filled(word_count, none)
  for at, wish in wishes {
    invariant owners.size == word_count and every word: u16 {
      holders(opcodes(wishes[..at]), word) == Int(owners[word] is not none)
    }

    invariant is_assignment(reserved, opcodes(wishes[..at]))

    opcode = wish.pin else continue
    prove opcodes(wishes[..at + 1]) == opcodes(wishes[..at]) + [opcode]
    prove every word: u16 {
      holders(opcodes(wishes), word) >= holders(opcodes(wishes[..at]), word) + Int(opcode.has(word))
    } by {
      prove opcodes(wishes) == opcodes(wishes[..at + 1]) + opcodes(wishes[at + 1..])
    }

    if reserved.find_where(pattern => not pattern.misses(opcode)) is some(position) {
      fail mistake(wish.name, "it shares a word with reserved[{position}]")
    }

    first = Int(opcode.first())
    edit words = owners[first..first + opcode.size()]
    if words.find_where(owner => owner is not none) is some(offset) {
      prove opcode.has(u16(first + offset)) and holders(opcodes(wishes), u16(first + offset)) >= 2
      other = words[offset] else panic("it was just found")
      fail mistake(wish.name, "it shares a word with pin \"{wishes[other].name}\"")
    }

    words.fill(at)
  }
}

fn mistake(name: Str, problem: Str) -> Mistake { Mistake { place: "pin \"{name}\"", problem } }
