import ./wishes { ConstantField }

fn resolved(program: Str) -> List<Line> {
  constant = ConstantField { kind: :signed, min_bits: 2 }
  list = [
    Wish { name: "halt", operation: :halt },
    Wish { name: "addi", operation: :add, register_bits: [3, 2], constant },
  ]
  record = json.decode_strict<SampleRecord>("\{\"name\": \"s\", \"program\": [{program}]}")
  resolve([record], list)[0].lines
}

fn problem_with(program: Str) -> Text? {
  _ = resolved(program) catch Mistake(mistake) { return mistake.problem }
  none
}

test "names become positions" {
  lines = resolved(
    `{"op": "addi", "args": ["r7", "r3", "table"]}, {"label": "alone"},`
      + `{"label": "table", "words": [-1, 65535, 7]}`
  )
  constant = Constant { kind: :signed, source: :label(2, 0) }
  expect lines[0] == :code(Use { wish: 1, registers: [7, 3, 0], constant })
  expect lines[1] == :words([])
  expect lines[2] == :words([0xffff, 0xffff, 7])
}

// The labels are on lines 1 to 4.
fn program_with(text: Str) -> Text {
  labels = ["row", "row-1", "é +", "7"].map(label => "\{\"label\": \"{label}\"}")
  "\{\"op\": \"addi\", \"args\": [\"r0\", \"r0\", \"{text}\"]}, {labels.join(", ")}"
}

table Reference   | written: Str                    | line: Size | offset: Offset {
  plus            | "row+2"                         | 1          | 2
  minus           | "row-2"                         | 1          | -2
  zero            | "row-0"                         | 1          | 0
  whole_label     | "row-1"                         | 2          | 0
  last_sign       | "row-1-1"                       | 2          | -1
  leading_zero    | "row-01"                        | 1          | -1
  many_zeros      | "row+0000000000000000000000009" | 1          | 9
  highest         | "row+65535"                     | 1          | 65535
  lowest          | "row-65535"                     | 1          | -65535
  ends_in_sign    | "é +-3"                         | 3          | -3
  digits_as_label | "7+7"                           | 4          | 7
}

test "a label may have an offset" {
  reference = each(Reference.all)
  constant = Constant { kind: :signed, source: :label(reference.line, reference.offset) }
  expect resolved(program_with(reference.written))[0]
    == :code(Use { wish: 1, registers: [0; 3], constant })
}

const bad_offsets = [
  "rows+1", "row+", "+1", "-1", "1+row", "row+row", "row+1+1", "row+-1", "row--1", "row +1",
  "row+ 1", "row+1 ", "row+65536", "row-65536", "row+99999999999999999999", "row+0x1", "row+1_0",
  "row+1.0", "row+١", "row*2",
]

test "any other text is an unknown label" {
  text = each(bad_offsets)
  expect resolved(program_with(text)) fails Mistake {
    place: `sample "s", program[0]`,
    problem: "no label is named \"{text}\"",
  }
}

table BadArguments | args: Str           | problem: Str {
  too_few          | `"r1", "r1"`        | "addi takes 3 operands, not 2"
  large_register   | `"r1", "r4", 0`     | `expected a register from r0 to r3, not "r4"`
  not_a_register   | `1, "r1", 0`        | "expected a register from r0 to r7, not 1"
  large_constant   | `"r1", "r1", 32768` | "the signed constant 32768 doesn't fit in sixteen bits"
  missing_label    | `"r1", "r1", "far"` | `no label is named "far"`
}

test "an operand that can't be encoded is refused" {
  bad = each(BadArguments.all)
  expect problem_with("\{\"op\": \"addi\", \"args\": [{bad.args}]}") == bad.problem
}

test "a line that makes no sense is refused" {
  expect problem_with(`{"op": "stop"}`) == `no instruction is named "stop"`
  expect problem_with(`{"args": [1]}`) == "it has args but no op"
  expect problem_with(`{"op": "halt", "words": [1]}`) == "it has both an op and words"
  expect resolved(`{"label": "a"}, {"label": "a"}`) fails Mistake {
    place: `sample "s", program[1]`,
    problem: `the label "a" is used twice`,
  }
}
