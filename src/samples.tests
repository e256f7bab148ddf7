import ./wishes { ConstantField }

fn resolved(program: Str) -> List<Line> {
  constant = ConstantField { kind: :signed, min_bits: 2 }
  list = [
    Wish { name: "halt", operation: :halt },
    Wish { name: "addi", operation: :add, register_bits: [3, 2], constant },
  ]
  record = json.decode_strict<SampleRecord>("\{\"name\": \"s\", \"program\": [{program}]}")
  resolve([record], list)[0].lines
}

fn problem_with(program: Str) -> Text? {
  _ = resolved(program) catch Mistake(mistake) { return mistake.problem }
  none
}

test "names become positions" {
  lines = resolved(
    `{"op": "addi", "args": ["r7", "r3", "table"]}, {"label": "alone"},`
      + `{"label": "table", "words": [-1, 65535, 7]}`
  )
  constant = Constant { kind: :signed, source: :label(2, 0) }
  expect lines[0] == :code(Use { wish: 1, registers: [7, 3, 0], constant })
  expect lines[1] == :words([])
  expect lines[2] == :words([0xffff, 0xffff, 7])
}

table BadArguments | args: Str           | problem: Str {
  too_few          | `"r1", "r1"`        | "addi takes 3 operands, not 2"
  large_register   | `"r1", "r4", 0`     | `expected a register from r0 to r3, not "r4"`
  not_a_register   | `1, "r1", 0`        | "expected a register from r0 to r7, not 1"
  large_constant   | `"r1", "r1", 32768` | "the signed constant 32768 doesn't fit in sixteen bits"
  missing_label    | `"r1", "r1", "far"` | `no label is named "far"`
}

test "an operand that can't be encoded is refused" {
  bad = each(BadArguments.all)
  expect problem_with("\{\"op\": \"addi\", \"args\": [{bad.args}]}") == bad.problem
}

test "a line that makes no sense is refused" {
  expect problem_with(`{"op": "stop"}`) == `no instruction is named "stop"`
  expect problem_with(`{"args": [1]}`) == "it has args but no op"
  expect problem_with(`{"op": "halt", "words": [1]}`) == "it has both an op and words"
  expect resolved(`{"label": "a"}, {"label": "a"}`) fails Mistake {
    place: `sample "s", program[1]`,
    problem: `the label "a" is used twice`,
  }
}
