// Sample programs: their records in the design, and the same with every name looked up.
import json { Json }
import ./layouts { Kind, RegisterWidth, max_registers }
import ./wishes { Mistake, Name, Wish }

pub data SampleRecord {
  name: Name,
  weight: u16 = 1,
  program: List<LineRecord>,
  output: List<Value>? = none,
}

pub data LineRecord {
  label: Name? = none,
  op: Name? = none,
  args: List<Argument> = [],
  words: List<Value> = [],
}

pub type Argument = number(Int) | name(Name)

// A word's value, written with a sign or without.
pub type Value = Int where -32768 <= it <= 65535

pub SampleRecord is Json
pub Argument is Json { tag = :untagged }

pub data Sample { name: Text, weight: u16, lines: List<Line>, expected_output: List<u16>? }

pub type Line = code(Use) | words(List<u16>)

// One use of an instruction. `wish` is its position in the wish list.
pub data Use { wish: Size, registers: [u8; max_registers], constant: Constant? }

pub data Constant { kind: Kind, source: Source }

pub type Source = number(Int) | label(line: Size, offset: Offset)

// How many words past a label a constant leads.
pub type Offset = Int where -65535 <= it <= 65535

// The line uses an instruction of the list, with operands that it takes, and labels that exist.
pub spec fn Line.suits(self, wishes: [Wish], line_count: Int) -> Bool {
  :code(use) = self else return true
  wish = wishes.get(use.wish) else return false
  use.constant?.kind == wish.constant?.kind
    and (every at in 0..max_registers {
      Int(use.registers[at]) < 1 << (wish.register_bits.get(at) else 0)
    })
    and if use.constant?.source is some(:label(line, _)) { line < line_count }
}

pub spec fn Sample.suits(self, wishes: [Wish]) -> Bool {
  every line in @lines { line.suits(wishes, @lines.size) }
}

// The line has the instruction that its record names, and the operands or the data that it gives.
pub spec fn Line.says(self, record: LineRecord, program: [LineRecord], wishes: [Wish]) -> Bool {
  match self {
    :words(words) => record.op is none
      and words.size == record.words.size
      and every at, word in words { word == record.words[at].floor_mod(1 << 16) }
    :code(use) => wishes.get(use.wish) is some(wish)
      and record.op == wish.name
      and record.args.size == wish.operand_count()
      and (every at in 0..wish.register_bits.size {
        use.registers.get(at) is some(register) and record.args[at].is_register(register)
      })
      and if use.constant is some(constant) {
        record.args.last() is some(last) and last.is_source(constant.source, program)
      }
  }
}

pub spec fn Argument.is_register(self, register: u8) -> Bool {
  self is :name(name)
    and name.strip_prefix("r") is some(digits)
    and digits.parse_digits(10) == register
}

pub spec fn Argument.is_source(self, source: Source, program: [LineRecord]) -> Bool {
  match source {
    :number(number) => self == :number(number)
    :label(line, offset) => self is :name(text)
      and program.get(line)?.label is some(label)
      and if is_label(text, program) {
        text == label and offset == 0
      } else {
        is_label_and_offset(text, label, offset)
      }
  }
}

spec fn is_label(text: Str, program: [LineRecord]) -> Bool {
  any line in program { line.label == text }
}

// The text is the label, a sign and the offset's digits.
spec fn is_label_and_offset(text: Str, label: Str, offset: Int) -> Bool {
  text.size > label.size
    and text.bytes[..label.size] == label.bytes
    and text.bytes[label.size + 1..].parse_digits(10) is some(number)
    and number <= 65535
    and ((text.bytes[label.size] == '+' and offset == number)
      or (text.bytes[label.size] == '-' and offset == -number))
}

pub spec fn Sample.says(self, record: SampleRecord, wishes: [Wish]) -> Bool {
  @weight == record.weight
    and @lines.size == record.program.size
    and every at, line in @lines { line.says(record.program[at], record.program, wishes) }
}

spec fn are_positions(positions: Map<Text, Size>, wishes: [Wish]) -> Bool {
  every name, at in positions { at < wishes.size and wishes[at].name == name }
}

spec fn are_labels(labels: Map<Text, Size>, program: [LineRecord]) -> Bool {
  (every name, at in labels { at < program.size and program[at].label == name })
    and every line in program {
      if line.label is some(name) { labels.has(name) }
    }
}

// What's wrong with a line, before it's known which line that is.
data BadLine { problem: Text }

pub fn resolve(records: [SampleRecord], wishes: [Wish]) -> List<Sample> {
  claim if succeeds {
    result.size == records.size
      and every at, sample in result { sample.suits(wishes) and sample.says(records[at], wishes) }
  }

  var positions = Map<Text, Size>()
  for at, wish in wishes { positions[wish.name] = at }
  records.map(record => resolve_sample(record, wishes, positions))
}

// Samples may share a name, but then none of them can be asked for by it.
pub fn position_of(name: Str, samples: [Sample]) -> Size {
  claim succeeds == (samples.count(sample => sample.name == name) == 1)
  claim if succeeds { result < samples.size and samples[result].name == name }

  count = samples.count(sample => sample.name == name)
  if count == 1 and samples.find_where(sample => sample.name == name) is some(at) { return at }

  problem = if count == 0 { "no sample has that name" } else { "{count} samples have that name" }
  fail Mistake { place: "sample \"{name}\"", problem }
}

// Names a line for a message. Its position counts from 0, as in the messages about the JSON.
pub fn place(sample_name: Str, line: Size) -> Text { "sample \"{sample_name}\", program[{line}]" }

fn resolve_sample(record: SampleRecord, wishes: [Wish], positions: Map<Text, Size>) -> Sample {
  proved require are_positions(positions, wishes)
  claim if succeeds { result.suits(wishes) and result.says(record, wishes) }

  var labels = Map<Text, Size>()
  for at, line in record.program {
    label = line.label else continue
    if labels.has(label) {
      fail Mistake { place: place(record.name, at), problem: "the label \"{label}\" is used twice" }
    }

    labels[label] = at
  }

  var lines = List<Line>()
  prove are_labels(labels, record.program)
  for at, line in record.program {
    invariant lines.size == at and every done in lines { done.suits(wishes, record.program.size) }

    lines.push(resolve_line(line, wishes, positions, labels)) catch e {
      fail Mistake { place: place(record.name, at), problem: e.problem }
    }
  }

  expected_output = record.output.map(values => to_words(values))
  Sample { name: record.name, weight: record.weight, lines, expected_output }
}

fn resolve_line(
  line: LineRecord,
  wishes: [Wish],
  positions: Map<Text, Size>,
  labels: Map<Text, Size>,
) -> Line {
  proved require are_positions(positions, wishes)
  claim every program: List<LineRecord> {
    if succeeds and are_labels(labels, program) {
      result.suits(wishes, program.size) and result.says(line, program, wishes)
    }
  }

  name = line.op else {
    if not line.args.is_empty() { fail BadLine { problem: "it has args but no op" } }
    return :words(to_words(line.words))
  }

  if not line.words.is_empty() { fail BadLine { problem: "it has both an op and words" } }
  position = positions.get(name) else fail BadLine { problem: "no instruction is named \"{name}\"" }
  wish = wishes[position]
  if line.args.size != wish.operand_count() {
    fail BadLine {
      problem: "{name} takes {wish.operand_count().with_noun("operand")}, not {line.args.size}",
    }
  }

  var registers = [u8(0); max_registers]
  for at, width in wish.register_bits {
    invariant at <= max_registers
      and every done in 0..at { line.args[done].is_register(registers[done]) }

    registers[at] = resolve_register(line.args[at], width)
  }

  constant = wish.constant.map(field => {
    resolve_constant(line.args[wish.register_bits.size], field.kind, labels)
  })

  :code(Use { wish: position, registers, constant })
}

fn resolve_register(argument: Argument, width: RegisterWidth) -> u8 {
  claim if succeeds { argument.is_register(result) and Int(result) < 1 << width }

  if argument is :name(name)
      and name.strip_prefix("r") is some(digits)
      and digits.parse_digits(10) is some(number)
      and number < 1 << width {
    return u8(number)
  }

  found = match argument {
    :number(number) => "{number}"
    :name(name) => "\"{name}\""
  }

  fail BadLine { problem: "expected a register from r0 to r{(1 << width) - 1}, not {found}" }
}

fn resolve_constant(argument: Argument, kind: Kind, labels: Map<Text, Size>) -> Constant {
  match argument {
    :number(number) => {
      if not kind.holds(number) { fail BadLine { problem: out_of_range(kind, number) } }
      Constant { kind, source: :number(number) }
    }
    :name(name) => {
      source = resolve_label(name, labels)
        else fail BadLine { problem: "no label is named \"{name}\"" }
      Constant { kind, source }
    }
  }
}

// A label may have a sign in it, so the whole text is tried first.
fn resolve_label(text: Str, labels: Map<Text, Size>) -> Source? {
  if labels.get(text) is some(line) { return :label(line, 0) }

  sign = try text.bytes.find_last_where(c => c is '+' | '-')
  line = try labels.get(text[..sign])
  words = try Offset.of(try text.bytes[sign + 1..].parse_digits(10))
  :label(line, if text[sign] == '-' { -words } else { words })
}

pub fn out_of_range(kind: Kind, constant: Int) -> Text {
  "the {kind.name} constant {constant} doesn't fit in sixteen bits"
}

fn to_words(values: [Value]) -> List<u16> { values.map(value => u16.wrap(value)) }
