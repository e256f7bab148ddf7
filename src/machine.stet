// The emulator. It fetches every instruction from memory as it runs, so a program can change its
// own code. To make that quick, all 65,536 words are decoded once, into a table.
part proofs/machine

import ./encoding { Encoding }
import ./menu { Operation }
import ./patterns { word_bits, word_count }
import ./semantics { State, state_after, wrapped }
import ./wishes { Wish }

pub type Ending =
  | halted
  | out_of_steps
  | left_program(address: u16)
  | not_an_instruction(address: u16, word: u16)

// `output` has the first values that were output, and `values_left_out` counts the rest.
pub data Run {
  ending: Ending,
  output: List<u16>,
  values_left_out: Int = 0,
  steps: Int,
  extension_fetches: Int,
}

// An endless loop can output millions of values, which would bury the report.
const runaway_values_kept = 16

// There's no telling whether a run will end, so one that does, with more output than this, is run
// again to get it all.
const values_kept_at_first = 1 << 20

// A run that ends has all its output, and one that doesn't has up to 16 values.
pub spec fn Run.is_ended_in(self, state: State) -> Bool {
  @agrees_with(state)
    and @output.size
      == if @ending == :out_of_steps { min(state.output.size, 16) } else { state.output.size }
}

spec fn Run.agrees_with(self, state: State) -> Bool {
  @ending == (state.ending else :out_of_steps)
    and @values_left_out >= 0
    and @output.size + @values_left_out == state.output.size
    and @output == state.output[..@output.size]
    and @steps == state.steps
    and @extension_fetches == state.extension_fetches
}

// After the 256 registers is a slot that's always 0, which stands in for any missing operand.
const zero_slot = 256

type Slot = u16 where it <= zero_slot

// A decoded word, in the one shape that every form of every operation can take. The last operand is
// the sum of the register `last`, the constant, and the instruction's address under `address_mask`.
data Step {
  operation: Operation,
  is_extended: Bool,
  first: u8,
  middle: Slot,
  last: Slot,
  constant: u16,
  address_mask: u16,
}

pub type Machine {
  steps: List<Step?>,
  pub readonly wishes: ProofOnly<List<Wish>>,
  pub readonly encoding: ProofOnly<Encoding>,
} where steps.size == word_count
  claim @encoding.meets(@wishes)
  claim every word: u16 { @steps[word] == step_for(word, @wishes, @encoding) }

pub fn Machine.new(wishes: [Wish], encoding: Encoding) -> Machine {
  proved require encoding.meets(wishes)
  claim result.wishes == wishes and identical(result.encoding, encoding)

  Machine {
    steps: List.filled_by(word_count, word => step_for(u16(word), wishes, encoding)),
    wishes: proof_only(wishes),
    encoding: proof_only(encoding),
  }
}

fn step_for(word: u16, wishes: [Wish], encoding: Encoding) -> Step? {
  instruction = try encoding.decode(word, 0)
  wish = wishes[instruction.wish]
  layout = encoding.layouts[instruction.wish]
  registers = instruction.operands.registers
  count = wish.operand_count()
  middle: Slot = if count == 3 {
    registers[1]
  } else if wish.operation.is_arithmetic {
    registers[0]
  } else {
    zero_slot
  }

  Step {
    operation: wish.operation,
    is_extended: layout.is_extended(word),
    first: registers[0],
    middle,
    last: if count > 0 and layout.kind is none { registers[count - 1] } else { zero_slot },
    constant: u16.wrap(instruction.operands.constant),
    address_mask: if layout.kind == :relative { 0xffff } else { 0 },
  }
}

// Loads the program at address 0, with the registers and the rest of memory at 0, and runs it.
pub fn Machine.run(self, program: [u16], max_steps: Size) -> Run {
  require program.size <= word_count

  // The run is what comes of decoding each instruction from memory, and doing what the menu says.
  claim result.is_ended_in(state_after(max_steps, program, @wishes, @encoding))

  // However long a sample that never halts is run, it gathers at most 2 MB of output.
  claim if result.ending == :out_of_steps {
    every Machine.run_keeping(_, _, _, _) returned gathered { gathered.output.size <= 1 << 20 }
  }

  run = @run_keeping(values_kept_at_first, program, max_steps)
  if run.ending == :out_of_steps {
    kept = run.output.first_items(runaway_values_kept)
    values_left_out = run.values_left_out + run.output.size - kept.size
    return Run { ..run, output: copy kept, values_left_out }
  }

  if run.values_left_out == 0 { return run }
  @run_keeping(run.output.size + run.values_left_out, program, max_steps)
}

fn Machine.run_keeping(self, max_values: Size, program: [u16], max_steps: Size) -> Run {
  require program.size <= word_count
  claim result.agrees_with(state_after(max_steps, program, @wishes, @encoding))
  claim result.output.size == min(result.output.size + result.values_left_out, max_values)

  var memory = List.filled(word_count, u16(0)), registers = [u16(0); zero_slot + 1]
  memory[..program.size].copy_from(program)

  var kept = List<u16>(), values_left_out = 0
  var next = u16(0), steps = 0, extension_fetches = 0, ending = Ending.out_of_steps
  spec var output = List<u16>()
  while steps < max_steps {
    invariant state_after(steps, program, @wishes, @encoding)
      == State { memory, registers: registers[..zero_slot], next, output, steps, extension_fetches }
    invariant kept.size + values_left_out == output.size
    invariant kept.size == min(output.size, max_values) and kept == output[..kept.size]

    spec before = state_after(steps, program, @wishes, @encoding)
    spec after = state_after(steps + 1, program, @wishes, @encoding)
    prove after == before.stepped(program.size, @wishes, @encoding)
    proof an_ended_run_stays_so(steps + 1, max_steps, program, @wishes, @encoding)

    address = next
    if address >= program.size {
      ending = :left_program(address)
      break
    }

    step = @steps[memory[address]] else {
      ending = :not_an_instruction(address, memory[address])
      break
    }

    steps += 1
    next +%= 1
    var constant = step.constant
    if step.is_extended {
      constant = memory[next]
      next +%= 1
      extension_fetches += 1
    }

    middle = registers[step.middle]
    last = registers[step.last] +% constant +% (address & step.address_mask)
    spec fetched = State { ..before, next, steps, extension_fetches }
    prove after == fetched.performed(step.operation, step.first, middle, middle, last) by {
      a_step_is_its_decoded_words(before, registers, step, program.size, @wishes, @encoding)
    }

    edit first = registers[step.first]
    match step.operation {
      :add => first = middle +% last
      :subtract => first = middle -% last
      :multiply => first = middle *% last
      :bit_and => first = middle & last
      :bit_or => first = middle | last
      :bit_xor => first = middle ^ last
      :shift_left => first = if last < word_bits { middle <<% last } else { 0 }
      :shift_right => first = if last < word_bits { middle >> last } else { 0 }
      :shift_right_signed => first = u16.wrap(i16.wrap(middle) >> min(last, word_bits - 1))
      :set_if_less => first = if i16.wrap(middle) < i16.wrap(last) { 1 } else { 0 }
      :set_if_below => first = if middle < last { 1 } else { 0 }
      :move => first = last
      :bit_not => first = ~last
      :negate => first = u16(0) -% last
      :load => first = memory[middle +% last]
      :store => memory[middle +% last] = first
      :branch_if_equal => if first == middle { next = last }
      :branch_unless_equal => if first != middle { next = last }
      :branch_if_less => if i16.wrap(first) < i16.wrap(middle) { next = last }
      :branch_unless_less => if i16.wrap(first) >= i16.wrap(middle) { next = last }
      :branch_if_below => if first < middle { next = last }
      :branch_unless_below => if first >= middle { next = last }
      :jump => next = last
      :call => first = replace(edit next, last)
      :output => {
        if kept.size < max_values { kept.push(last) } else { values_left_out += 1 }
        spec output = output + [last]
      }
      :no_operation => {}
      :halt => {
        ending = :halted
        break
      }
    }

    prove fetched.performed(step.operation, step.first, middle, middle, last)
      == State { memory, registers: registers[..zero_slot], next, output, steps, extension_fetches }
  }

  Run { ending, output: kept, values_left_out, steps, extension_fetches }
}
