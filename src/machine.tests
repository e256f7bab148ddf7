import random
import ./encoding { Instruction }
import ./layouts { Kind, Operands, RegisterWidth }
import ./patterns { Pattern }
import ./wishes { ConstantField }

// Every form of every operation, with four registers and constants of three bits.
fn every_form() -> List<Wish> {
  var list = List<Wish>()
  for operation in Operation.all {
    name = operation.mnemonic
    for count in operation.fewest_operands..=operation.most_operands {
      var register_bits: List<RegisterWidth> = List.filled(count, 2)
      list.push(Wish { name: "{name} {count}", operation, register_bits })
      if register_bits.pop() is none { continue }
      for kind in Kind.all {
        constant = ConstantField { kind, min_bits: 3 }
        list.push(Wish { name: "{name} {count} {kind.name}", operation, register_bits, constant })
      }
    }
  }

  list
}

data Bench { list: List<Wish>, encoding: Encoding, machine: Machine }

fn Bench.new() -> Bench {
  list = every_form()
  reserved = [Pattern { mask: 0xffff, bits: 0 }]
  encoding = Encoding.of(reserved, list, list.map(wish => wish.min_width())) else panic("it fits")
  Bench { list, encoding, machine: Machine(list, encoding) }
}

fn Bench.words(self, name: Str, registers: [u8; 3] = [0; 3], constant: Int = 0) -> List<u16> {
  wish = @list.find_where(each => each.name == name) else panic("that form exists")
  words = @encoding.encode(Instruction { wish, operands: Operands { registers, constant } })
  if words.extension is some(extension) { [words.first, extension] } else { [words.first] }
}

fn Bench.compute(self, name: Str, left: Int, right: Int) -> Int {
  program = @words("move 2 signed", [1, 0, 0], left)
    + @words("{name} 3 signed", [2, 1, 0], right)
    + @words("out 1", [2, 0, 0])
  i16.wrap(@machine.run(program, 3).output[0])
}

test "arithmetic at its edges, worked by hand" {
  bench = Bench()
  expect bench.compute("add", 32767, 1) == -32768
  expect bench.compute("sub", 3, 5) == -2
  expect bench.compute("mul", 257, 257) == 513
  expect bench.compute("shl", 3, 15) == -32768 and bench.compute("shl", 3, 16) == 0
  expect bench.compute("shr", -1, 15) == 1 and bench.compute("shr", -1, 16) == 0
  expect bench.compute("sar", -7, 1) == -4 and bench.compute("sar", -7, 999) == -1
  expect bench.compute("slt", -1, 0) == 1 and bench.compute("sltu", -1, 0) == 0
}

test "each way that a run can end" {
  bench = Bench()
  nop = bench.words("nop 0")
  expect bench.machine.run(nop + bench.words("halt 0"), 2).ending == :halted
  expect bench.machine.run(nop + bench.words("halt 0"), 1).ending == :out_of_steps
  expect bench.machine.run(nop, 9).ending == :left_program(1)
  expect bench.machine.run(nop + [0], 9).ending == :not_an_instruction(1, 0)
}

test "a run that never ends keeps only the values that the report shows" {
  bench = Bench()
  program = bench.words("out 1 unsigned", constant: 1) + bench.words("jump 1 unsigned")
  expect bench.machine.run(program, 1000).output == List.filled(16, u16(1))
}

test "a run that ends keeps all its output, however much there is and however it ends" {
  set_time_limit(120s)
  bench = Bench()

  // It counts r1 down from 0 and around to 0 again, 16 times, which is all that's kept at first.
  out = bench.words("out 1", [1, 0, 0])
  counting = bench.words("move 2 unsigned", [2, 0, 0], 16)
    + out
    + bench.words("add 2 signed", [1, 0, 0], -1)
    + bench.words("bne 2 unsigned", [1, 0, 0], 2)
    + bench.words("add 2 signed", [2, 0, 0], -1)
    + bench.words("bne 2 unsigned", [2, 0, 0], 2)
  for extra in 0..3 {
    program = counting + List.filled(extra, out[0])
    expected =
      List.filled_by(values_kept_at_first, at => u16.wrap(-at)) + List.filled(extra, u16(0))
    for last_words in [bench.words("halt 0"), [0], []] {
      run = bench.machine.run(program + last_words, 4_000_000)
      expect run.output == expected and run.values_left_out == 0
    }

    stopped = bench.machine.run(program, 1 + 16 * (3 * 65536 + 2) + extra)
    expect stopped.output == expected[..16] and stopped.values_left_out == expected.size - 16
  }
}

test "a program can change its own extension word" {
  bench = Bench()
  program = bench.words("move 2 signed", [1, 0, 0], 3)
    + bench.words("store 2", [1, 1, 0])
    + bench.words("out 1 unsigned", constant: 999)
    + bench.words("halt 0")
  expect bench.machine.run(program, 9)
    == Run { ending: :halted, output: [3], steps: 4, extension_fetches: 1 }
}

test "an extension word is read from memory even past the program's end, and wraps around" {
  bench = Bench()
  escape = bench.words("out 1 unsigned", constant: 999)[0]
  expect bench.machine.run([escape], 9)
    == Run { ending: :left_program(2), output: [0], steps: 1, extension_fetches: 1 }

  var full = bench.words("jump 1 unsigned", constant: 65535)
  full.grow_to(65536, escape)
  expect bench.machine.run(full, 2).output == [full[0]]
}

fn signed(value: Int) -> Int {
  if value >= 32768 { value - 65536 } else { value }
}

// The plain version decodes each word as it comes to it, and follows README.md's table in Ints.
fn Bench.run_plainly(self, program: [u16], max_steps: Int) -> Run {
  var memory = copy program, registers = [0; 4], next = 0
  memory.grow_to(65536, 0)
  var run = Run { ending: :out_of_steps, output: [], steps: 0, extension_fetches: 0 }
  for _ in 0..max_steps {
    here = next
    if here >= program.size { return Run { ..run, ending: :left_program(u16(here)) } }
    decoded = @encoding.decode(memory[here], memory[here + 1])
      else return Run { ..run, ending: :not_an_instruction(u16(here), memory[here]) }
    wish = @list[decoded.wish]
    extensions = Int(@encoding.layouts[decoded.wish].is_extended(memory[here]))
    next += 1 + extensions
    run.steps += 1
    run.extension_fetches += extensions
    if wish.operation == :halt { return Run { ..run, ending: :halted } }

    var values = decoded.operands.registers[..wish.register_bits.size].map(at => registers[at])
    if wish.constant is some(field) {
      base = if field.kind == :relative { here } else { 0 }
      values.push((base + decoded.operands.constant).floor_mod(65536))
    }

    x = values.last() else continue
    a = values[0]
    (left, b) = if values.size == 3 { (values[1], values[1]) } else { (a, 0) }
    var new_a: Int? = none
    match wish.operation.mnemonic {
      "add" => new_a = left + x
      "sub" => new_a = left - x
      "mul" => new_a = left * x
      "and" => new_a = left & x
      "or" => new_a = left | x
      "xor" => new_a = left ^ x
      "shl" => new_a = left * Int(2).pow(min(x, 20))
      "shr" => new_a = left / Int(2).pow(min(x, 20))
      "sar" => new_a = signed(left).floor_div(Int(2).pow(min(x, 20)))
      "slt" => new_a = Int(signed(left) < signed(x))
      "sltu" => new_a = Int(left < x)
      "move" => new_a = x
      "not" => new_a = 65535 - x
      "neg" => new_a = -x
      "load" => new_a = memory[(b + x) % 65536]
      "store" => memory[(b + x) % 65536] = u16(a)
      "beq" => if a == b { next = x }
      "bne" => if a != b { next = x }
      "blt" => if signed(a) < signed(b) { next = x }
      "bge" => if signed(a) >= signed(b) { next = x }
      "bltu" => if a < b { next = x }
      "bgeu" => if a >= b { next = x }
      "jump" => next = x
      "call" => (new_a, next) = (next, x)
      "out" => run.output.push(u16(x))
      else => panic("the others have no operands")
    }

    if new_a is some(value) {
      registers[decoded.operands.registers[0]] = value.floor_mod(65536)
    }
  }

  run
}

test "random programs run as they do on the plain version" {
  bench = Bench()
  var rng = random.new(1)
  for _ in 0..2000 {
    var program = List<u16>()
    for register in 0..4 {
      value = if rng.below(3) == 0 { rng.below(65536) } else { rng.below(24) }
      program.append(bench.words("move 2 unsigned", [u8(register), 0, 0], value))
    }

    // Any word of any form. The `out` after it is its extension word, if it takes one.
    for _ in 0..12 {
      opcode = bench.encoding.layouts[rng.below(bench.list.size)].opcode
      word = opcode.first() + u16(rng.below(opcode.size()))
      program.push(word)
      program.append(bench.words("out 1", [u8(word % 4), 0, 0]))
    }

    var expected = bench.run_plainly(program, 80)
    if expected.ending == :out_of_steps and expected.output.size > 16 {
      expected.values_left_out = expected.output.split_off(16).size
    }

    expect bench.machine.run(program, 80) == expected
  }
}
