// Pins: the layouts that the designer has wired, and that nothing may move.
import ./assignments { is_assignment }
import ./patterns { Block, Pattern }
import ./room { Room }
import ./wishes { Wish }

pub fn are_any(wishes: [Wish]) -> Bool { wishes.any(wish => wish.pin is not none) }
pub fn opcodes(wishes: [Wish]) -> List<Block> { wishes.filter_map(wish => wish.pin) }
pub fn unpinned(wishes: [Wish]) -> List<Wish> { wishes.filter(wish => wish.pin is none) }

// No word is in two pins, and no reserved word is in any.
pub spec fn are_apart(reserved: [Pattern], wishes: [Wish]) -> Bool {
  is_assignment(reserved, opcodes(wishes))
}

// To the unpinned instructions, a pinned pattern is as good as reserved.
pub fn off_limits(reserved: [Pattern], wishes: [Wish]) -> List<Pattern> {
  reserved + opcodes(wishes).map(opcode => opcode.pattern())
}

// The room for the whole list, given the blocks that are free around the pins. Each pin adds a
// block that its own instruction fills exactly, so a search needn't know which instructions are
// pinned.
pub fn room_for(wishes: [Wish], free: [Block]) -> Room { Room.of(free + opcodes(wishes)) }
