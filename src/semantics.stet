// What it means to run a program: README.md's menu, one decoded instruction at a time. It's never
// built. The emulator is proved to agree with it, so it must share none of the emulator's code.
import ./encoding { Encoding }
import ./layouts { Operands }
import ./machine { Ending }
import ./menu { Operation }
import ./patterns { word_count }
import ./wishes { Wish }

pub spec data State {
  memory: List<u16>,
  registers: List<u16>,
  next: u16 = 0,
  output: List<u16> = [],
  steps: Int = 0,
  extension_fetches: Int = 0,
  ending: Ending? = none,
}

// The state once `limit` instructions have been tried, or the run has ended.
pub spec fn state_after(limit: Int, program: [u16], wishes: [Wish], encoding: Encoding) -> State {
  if limit <= 0 {
    return State {
      memory: range_list(0, word_count).map(address => program.get(address) else 0),
      registers: range_list(0, 256).map(_ => u16(0)),
    }
  }

  state = state_after(limit - 1, program, wishes, encoding)
  if state.ending is none { state.stepped(program.size, wishes, encoding) } else { state }
}

// Decodes the words at `next`, and carries that instruction out.
pub spec fn State.stepped(self, program_size: Int, wishes: [Wish], encoding: Encoding) -> State {
  here = @next
  if here >= program_size { return State { ..self, ending: :left_program(here) } }

  word = @word_at(here)
  no_instruction = State { ..self, ending: :not_an_instruction(here, word) }
  instruction = encoding.decode(word, @word_at(here + 1)) else return no_instruction
  wish = wishes.get(instruction.wish) else return no_instruction
  extensions = Int(encoding.layouts[instruction.wish].is_extended(word))
  fetched = State {
    ..self,
    next: wrapped(here + 1 + extensions),
    steps: @steps + 1,
    extension_fetches: @extension_fetches + extensions,
  }

  fetched.executed(wish, instruction.operands, here)
}

pub spec fn State.executed(self, wish: Wish, operands: Operands, here: u16) -> State {
  target = operands.registers[0]
  x = @last_operand(wish, operands, here)
  if wish.operand_count() == 3 {
    b = @register(operands.registers[1])
    @performed(wish.operation, target, b, b, x)
  } else {
    @performed(wish.operation, target, @register(target), 0, x)
  }
}

// The menu. `target` is the number of the register `a`. Arithmetic reads `left`, and the rest read
// `b`.
pub spec fn State.performed(
  self,
  operation: Operation,
  target: u8,
  left: u16,
  b: u16,
  x: u16,
) -> State {
  opaque

  a = @register(target)
  match operation {
    :add => @with_register(target, left + x)
    :subtract => @with_register(target, left - x)
    :multiply => @with_register(target, left * x)
    :bit_and => @with_register(target, left & x)
    :bit_or => @with_register(target, left | x)
    :bit_xor => @with_register(target, left ^ x)
    :shift_left => @with_register(target, Int(left) << min(x, 16))
    :shift_right => @with_register(target, Int(left) >> min(x, 16))
    :shift_right_signed => @with_register(target, signed(left) >> min(x, 16))
    :set_if_less => @with_register(target, Int(signed(left) < signed(x)))
    :set_if_below => @with_register(target, Int(left < x))
    :move => @with_register(target, x)
    :bit_not => @with_register(target, 65535 - x)
    :negate => @with_register(target, 0 - x)
    :load => @with_register(target, @word_at(b + x))
    :store => State { ..self, memory: with_word(@memory, wrapped(b + x), a) }
    :branch_if_equal => @going_to(x, a == b)
    :branch_unless_equal => @going_to(x, a != b)
    :branch_if_less => @going_to(x, signed(a) < signed(b))
    :branch_unless_less => @going_to(x, signed(a) >= signed(b))
    :branch_if_below => @going_to(x, a < b)
    :branch_unless_below => @going_to(x, a >= b)
    :jump => @going_to(x, true)
    :call => @with_register(target, @next).going_to(x, true)
    :output => State { ..self, output: @output + [x] }
    :no_operation => self
    :halt => State { ..self, ending: :halted }
  }
}

// README.md calls this `x`. It's the constant if there is one, or else the last register.
pub spec fn State.last_operand(self, wish: Wish, operands: Operands, here: u16) -> u16 {
  if wish.constant is some(field) {
    return wrapped(operands.constant + if field.kind == :relative { here } else { 0 })
  }

  if operands.registers.get(wish.register_bits.size - 1) is some(last) {
    @register(last)
  } else {
    0
  }
}

pub spec fn State.register(self, number: u8) -> u16 { @registers.get(number) else 0 }
pub spec fn State.word_at(self, address: Int) -> u16 { @memory.get(wrapped(address)) else 0 }

pub spec fn State.with_register(self, number: u8, value: Int) -> State {
  State { ..self, registers: with_word(@registers, number, wrapped(value)) }
}

pub spec fn State.going_to(self, address: u16, is_taken: Bool) -> State {
  if is_taken { State { ..self, next: address } } else { self }
}

pub spec fn with_word(words: [u16], at: Int, word: u16) -> [u16] {
  if 0 <= at < words.size { words.with_item_at(at, word) } else { words }
}

pub spec fn wrapped(value: Int) -> u16 { u16(value.floor_mod(word_count)) }

pub spec fn signed(word: u16) -> Int {
  if word >= 1 << 15 { word - word_count } else { word }
}
