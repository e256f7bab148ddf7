// Why the table of steps runs a program as semantics.stet says.
part of machine

proof fn an_ended_run_stays_so(
  limit: Int,
  later: Int,
  program: [u16],
  wishes: [Wish],
  encoding: Encoding,
) {
  decreases later
  require 0 <= limit <= later
  claim if state_after(limit, program, wishes, encoding).ending is not none {
    state_after(later, program, wishes, encoding) == state_after(limit, program, wishes, encoding)
  }

  if limit < later {
    an_ended_run_stays_so(limit, later - 1, program, wishes, encoding)
  }
}

// The table was made with no word following. Taking an extension word from memory afterward comes
// to the same as decoding both words.
proof fn an_extension_word_is_the_constant(encoding: Encoding, word: u16, next: u16) {
  claim (encoding.decode(word, 0) is none) == (encoding.decode(word, next) is none)
  claim if encoding.decode(word, 0) is some(alone) and encoding.decode(word, next) is some(both) {
    both.wish == alone.wish
      and both.operands.registers == alone.operands.registers
      and u16.wrap(both.operands.constant)
        == if encoding.layouts[both.wish].is_extended(word) {
          next
        } else {
          u16.wrap(alone.operands.constant)
        }
  }
}

proof fn a_step_is_its_decoded_words(
  state: State,
  registers: [u16; zero_slot + 1],
  step: Step,
  program_size: Int,
  wishes: [Wish],
  encoding: Encoding,
) {
  require encoding.meets(wishes), state.next < program_size
  require state.registers == registers[..zero_slot], registers[zero_slot] == 0
  require step_for(state.word_at(state.next), wishes, encoding) == step

  spec here = state.next
  spec extensions = Int(step.is_extended)
  spec constant = if step.is_extended { state.word_at(here + 1) } else { step.constant }
  spec middle = registers[step.middle]
  spec last = registers[step.last] +% constant +% (here & step.address_mask)
  spec fetched = State {
    ..state,
    next: wrapped(here + 1 + extensions),
    steps: state.steps + 1,
    extension_fetches: state.extension_fetches + extensions,
  }

  claim state.stepped(program_size, wishes, encoding)
    == fetched.performed(step.operation, step.first, middle, middle, last)

  an_extension_word_is_the_constant(encoding, state.word_at(here), state.word_at(here + 1))
  if encoding.decode(state.word_at(here), state.word_at(here + 1)) is some(instruction) {
    spec wish = wishes[instruction.wish]
    prove fetched.last_operand(wish, instruction.operands, here) == last
    one_middle_is_enough(fetched, step.operation, step.first, last)
  }
}

proof fn one_middle_is_enough(state: State, operation: Operation, target: u8, x: u16) {
  spec a = state.register(target)
  spec middle = if operation.is_arithmetic { a } else { 0 }
  claim state.performed(operation, target, a, 0, x)
    == state.performed(operation, target, middle, middle, x)
}
