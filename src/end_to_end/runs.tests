// How the samples run, and what the report says of them.
import server/scenarios { CommandResult, run_command }
import ./running { printed_by, with_tool }
import ./writing { constant, design, fixed, halt, instruction, risc, sample }

test "the example's samples get their known answers" with scenarios {
  with_tool(() => {
    result = run_command("", input: risc)
    expect result.exit_code == 0 and result.stdout.contains("No other widths need fewer.")
    expect result.stdout.contains("primes below 200: 46\n  crc-16: {0x29b1}\n")
  })
}

test "a sample that goes wrong is reported, and the exit code says so" with scenarios {
  list = [
    instruction("say", "out", [], constant("signed", 0)),
    instruction("again", "jump", [0]),
    halt,
  ]
  (say, stop) = (`{"op": "say", "args": [7]}`, `{"op": "halt"}`)
  endless = sample("s", [say, `{"op": "again", "args": ["r0"]}`])
  faults = [
    (sample("s", [say]), "left the program, at 0x0001"),
    (sample("s", [`{"words": [-1]}`]), "0xffff at 0x0000 is no instruction"),
    (endless, "still running at --max-steps"),
    (sample("s", [say, stop], output: [8]), "output[0] is 7, not 8"),
    (sample("s", [say, stop], output: []), "it output 1 value, not 0"),
  ]
  with_tool(() => {
    for (faulty, verdict) in faults {
      result = run_command("--max-steps 40", input: design(list, [faulty]))
      expect result.exit_code == 3 and result.stdout.contains("FAILED: {verdict}\n")
      expect result.stdout.ends_with("7 7 and 4 more\n") == (faulty == endless)
    }
  })
}

test "an endless sample shows 16 values and a count, and one that ends shows them all"
    with scenarios {
  list = [
    instruction("li", "move", [2], fixed("unsigned", 5)),
    instruction("dec", "add", [2], fixed("signed", 4)),
    instruction("bnz", "bne", [2], fixed("relative", 4)),
    instruction("out", "out", [2]),
    halt,
  ]
  out = `{"label": "top", "op": "out", "args": ["r1"]}`
  again = `{"op": "bnz", "args": ["r1", "top"]}`
  endless = design(list, [sample("s", [`{"op": "li", "args": ["r1", 1]}`, out, again])])
  twenty = design(list, [
    sample("s", [
      `{"op": "li", "args": ["r1", 20]}`,
      out,
      `{"op": "dec", "args": ["r1", -1]}`,
      again,
      `{"op": "halt"}`,
    ]),
  ])
  with_tool(() => {
    result = run_command("--max-steps 1000000", input: endless)
    expect result.exit_code == 3
    expect result.stdout.ends_with("s: {"1 ".repeat(16)}and 499,984 more\n")
    expect printed_by("--max-steps 1000000", twenty)
      .ends_with("s: 20 19 18 17 16 15 14 13 12 11 10 9 8 7 6 5 4 3 2 1\n")
  })
}

test "code that a sample copies runs only in room that was set aside" with scenarios {
  list = [
    instruction("ld", "load", [2], fixed("unsigned", 4)),
    instruction("st", "store", [2], fixed("unsigned", 4)),
    instruction("j", "jump", [], fixed("unsigned", 4)),
    halt,
  ]
  copying = `{"op": "ld", "args": ["r1", "stop"]}, {"op": "st", "args": ["r1", "copy"]},`
    + ` {"op": "j", "args": ["copy"]}, {"label": "stop", "op": "halt"}, {"label": "copy"}`
  with_tool(() => {
    expect run_command("", input: design(list, [sample("s", [copying])])).stdout
      .contains("FAILED: left the program, at 0x0004\n")
    expect printed_by("", design(list, [sample("s", [copying, `{"words": [0]}`])]))
      .contains("halted\n")
  })
}

test "each arithmetic operation wraps around, and a long shift leaves no bits" with scenarios {
  with_constants = ["sub", "mul", "and", "or", "xor", "shl", "shr", "sar", "slt", "sltu"].map(
    name => instruction(name, name, [0], fixed("signed", 4))
  )
  list = [instruction("li", "move", [0], fixed("signed", 4))] + with_constants + [
    instruction("not", "not", [0, 0]),
    instruction("neg", "neg", [0, 0]),
    instruction("out", "out", [0]),
    instruction("nop", "nop"),
    halt,
  ]
  edges_lines: List<Text> = [
    `{"op": "li", "args": ["r0", 3]}, {"op": "sub", "args": ["r0", 5]}`,
    `{"op": "out", "args": ["r0"]}, {"op": "li", "args": ["r0", 257]}`,
    `{"op": "mul", "args": ["r0", 257]}, {"op": "out", "args": ["r0"]}`,
    `{"op": "li", "args": ["r0", 12]}, {"op": "and", "args": ["r0", -7]}`,
    `{"op": "out", "args": ["r0"]}, {"op": "li", "args": ["r0", 12]}`,
    `{"op": "or", "args": ["r0", 3]}, {"op": "out", "args": ["r0"]}`,
    `{"op": "li", "args": ["r0", -1]}, {"op": "xor", "args": ["r0", 5]}`,
    `{"op": "out", "args": ["r0"]}, {"op": "li", "args": ["r0", 3]}`,
    `{"op": "shl", "args": ["r0", 15]}, {"op": "out", "args": ["r0"]}`,
    `{"op": "li", "args": ["r0", 3]}, {"op": "shl", "args": ["r0", 16]}`,
    `{"op": "out", "args": ["r0"]}, {"op": "li", "args": ["r0", -1]}`,
    `{"op": "shr", "args": ["r0", 15]}, {"op": "out", "args": ["r0"]}`,
    `{"op": "li", "args": ["r0", -7]}, {"op": "sar", "args": ["r0", 1]}`,
    `{"op": "out", "args": ["r0"]}, {"op": "li", "args": ["r0", -7]}`,
    `{"op": "sar", "args": ["r0", 999]}, {"op": "out", "args": ["r0"]}`,
    `{"op": "li", "args": ["r0", -1]}, {"op": "slt", "args": ["r0", 0]}`,
    `{"op": "out", "args": ["r0"]}, {"op": "li", "args": ["r0", -1]}`,
    `{"op": "sltu", "args": ["r0", 0]}, {"op": "out", "args": ["r0"]}`,
    `{"op": "not", "args": ["r0", "r0"]}, {"op": "out", "args": ["r0"]}`,
    `{"op": "neg", "args": ["r0", "r0"]}, {"op": "out", "args": ["r0"]}, {"op": "nop"}`,
    `{"op": "halt"}`,
  ]
  input = design(list, [
    sample("edges", edges_lines, output: [-2, 513, 8, 15, -6, 32768, 0, 1, -4, -1, 1, 0, 65535, 1]),
  ])
  stdout = """
    Layouts
      name  operation  layout               patterns  constant  bits  added  in one word
      li    move       0000 0000 0000 kkkk        16  signed       4     +0  -7 to 7
      sub   sub        0000 0000 0001 kkkk        16  signed       4     +0  -7 to 7
      mul   mul        0000 0000 0010 kkkk        16  signed       4     +0  -7 to 7
      and   and        0000 0000 0011 kkkk        16  signed       4     +0  -7 to 7
      or    or         0000 0000 0100 kkkk        16  signed       4     +0  -7 to 7
      xor   xor        0000 0000 0101 kkkk        16  signed       4     +0  -7 to 7
      shl   shl        0000 0000 0110 kkkk        16  signed       4     +0  -7 to 7
      shr   shr        0000 0000 0111 kkkk        16  signed       4     +0  -7 to 7
      sar   sar        0000 0000 1000 kkkk        16  signed       4     +0  -7 to 7
      slt   slt        0000 0000 1001 kkkk        16  signed       4     +0  -7 to 7
      sltu  sltu       0000 0000 1010 kkkk        16  signed       4     +0  -7 to 7
      not   not        0000 0000 1011 0000         1
      neg   neg        0000 0000 1011 0001         1
      out   out        0000 0000 1011 0010         1
      nop   nop        0000 0000 1011 0011         1
      halt  halt       0000 0000 1011 0100         1

      a, b and c are the registers, in order, and k is the constant. An extension word
      follows if k is 11...1 in an unsigned field, or 10...0 in any other.

    Opcode space
      assigned      181   0.3%
      reserved        0   0.0%
      remaining  65,355  99.7%

    Remaining blocks
      1xxx xxxx xxxx xxxx  32,768  room for 15 operand bits
      01xx xxxx xxxx xxxx  16,384  room for 14 operand bits
      001x xxxx xxxx xxxx   8,192  room for 13 operand bits
      0001 xxxx xxxx xxxx   4,096  room for 12 operand bits
      0000 1xxx xxxx xxxx   2,048  room for 11 operand bits
      0000 01xx xxxx xxxx   1,024  room for 10 operand bits
      0000 001x xxxx xxxx     512  room for 9 operand bits
      0000 0001 xxxx xxxx     256  room for 8 operand bits
      0000 0000 11xx xxxx      64  room for 6 operand bits
      0000 0000 1011 1xxx       8  room for 3 operand bits
      0000 0000 1011 011x       2  room for 1 operand bit
      0000 0000 1011 0101       1  room for 0 operand bits

    Samples
      name   weight  words  extensions  steps  fetches  result
      edges       1     50           8     42       50  halted, with the expected output

      Extension words, by weight: 8 with the minimum fields, and 8 with these.
      No other widths need fewer.

    Output
      edges: 65534 513 8 15 65530 32768 0 1 65532 65535 1 0 65535 1

    """
  with_tool(() => {
    expect run_command("", input: input) == CommandResult { stdout }
  })
}

test "a subroutine finds a table's greatest value, with a sign and without" with scenarios {
  list = [
    instruction("li", "move", [3], constant("unsigned", 2, max_bits: 6)),
    instruction("ld", "load", [3, 3], constant("unsigned", 2, max_bits: 6)),
    instruction("mv", "move", [3, 3]),
    instruction("addi", "add", [3], constant("signed", 2, max_bits: 4)),
    instruction("bge", "bge", [3, 3], constant("relative", 2, max_bits: 4)),
    instruction("bgeu", "bgeu", [3, 3], constant("relative", 2, max_bits: 4)),
    instruction("blt", "blt", [3, 3], constant("relative", 2, max_bits: 5)),
    instruction("call", "call", [3], constant("relative", 2, max_bits: 5)),
    instruction("ret", "jump", [3]),
    instruction("out", "out", [3]),
    halt,
  ]
  most_lines: List<Text> = [
    `{"op": "li", "args": ["r5", 4]}, {"op": "call", "args": ["r7", "most"]}`,
    `{"op": "out", "args": ["r3"]}, {"op": "out", "args": ["r4"]}, {"op": "halt"}`,
    `{"label": "most", "op": "ld", "args": ["r2", "r1", "table"]}`,
    `{"op": "bge", "args": ["r3", "r2", "unsigned"]}, {"op": "mv", "args": ["r3", "r2"]}`,
    `{"label": "unsigned", "op": "bgeu", "args": ["r4", "r2", "next"]}`,
    `{"op": "mv", "args": ["r4", "r2"]}, {"label": "next", "op": "addi", "args": ["r1", 1]}`,
    `{"op": "blt", "args": ["r1", "r5", "most"]}, {"op": "ret", "args": ["r7"]}`,
    `{"label": "table", "words": [5, -3, 900, -200]}`,
  ]
  input = design(list, [sample("most", most_lines, output: [900, -3])])
  stdout = """
    Layouts
      name  operation  layout               patterns  constant  bits  added  in one word
      li    move       0000 0000 00kk kaaa        64  unsigned     3     +1  0 to 6
      ld    load       0000 01kk kkbb baaa     1,024  unsigned     4     +2  0 to 14
      mv    move       0000 0000 01bb baaa        64
      addi  add        0000 0000 100k kaaa        32  signed       2     +0  -1 to 1
      bge   bge        0000 001k kkbb baaa       512  relative     3     +1  -3 to 3
      bgeu  bgeu       0000 100k kkbb baaa       512  relative     3     +1  -3 to 3
      blt   blt        0000 11kk kkbb baaa     1,024  relative     4     +2  -7 to 7
      call  call       0000 0001 0kkk kaaa       128  relative     4     +2  -7 to 7
      ret   jump       0000 0000 1010 0aaa         8
      out   out        0000 0000 1010 1aaa         8
      halt  halt       0000 0000 1011 0000         1

      a, b and c are the registers, in order, and k is the constant. An extension word
      follows if k is 11...1 in an unsigned field, or 10...0 in any other.

    Opcode space
      assigned    3,377   5.2%
      reserved        0   0.0%
      remaining  62,159  94.8%

    Remaining blocks
      1xxx xxxx xxxx xxxx  32,768  room for 15 operand bits
      01xx xxxx xxxx xxxx  16,384  room for 14 operand bits
      001x xxxx xxxx xxxx   8,192  room for 13 operand bits
      0001 xxxx xxxx xxxx   4,096  room for 12 operand bits
      0000 101x xxxx xxxx     512  room for 9 operand bits
      0000 0001 1xxx xxxx     128  room for 7 operand bits
      0000 0000 11xx xxxx      64  room for 6 operand bits
      0000 0000 1011 1xxx       8  room for 3 operand bits
      0000 0000 1011 01xx       4  room for 2 operand bits
      0000 0000 1011 001x       2  room for 1 operand bit
      0000 0000 1011 0001       1  room for 0 operand bits

    Samples
      name  weight  words  extensions  steps  fetches  result
      most       1     17           0     30       30  halted, with the expected output

      Extension words, by weight: 6 with the minimum fields, and 0 with these.
      No other widths need fewer.

    Output
      most: 900 65533

    """
  with_tool(() => {
    expect run_command("", input: input) == CommandResult { stdout }
  })
}

test "each sample that fails gets its own verdict in one report" with scenarios {
  list = [
    instruction("out", "out", [], fixed("unsigned", 4)),
    instruction("j", "jump", [], fixed("relative", 4)),
    halt,
  ]
  off_lines: List<Text> = [`{"op": "out", "args": [1]}, {"op": "j", "args": [9]}`]
  data_lines: List<Text> = [`{"op": "out", "args": [900]}, {"words": [-1]}`]
  wrong_lines: List<Text> = [
    `{"op": "out", "args": [1]}, {"op": "out", "args": [2]}, {"op": "halt"}`,
  ]
  short_lines: List<Text> = [`{"op": "out", "args": [1]}, {"op": "halt"}`]
  spin_lines: List<Text> = [`{"label": "top", "op": "j", "args": ["top"]}`]
  input = design(list, [
    sample("off", off_lines),
    sample("data", data_lines),
    sample("wrong", wrong_lines, output: [1, -2]),
    sample("short", short_lines, output: [1, 2]),
    sample("spin", spin_lines),
  ])
  stdout = """
    Layouts
      name  operation  layout               patterns  constant  bits  added  in one word
      out   out        0000 0000 0000 kkkk        16  unsigned     4     +0  0 to 14
      j     jump       0000 0000 0001 kkkk        16  relative     4     +0  -7 to 7
      halt  halt       0000 0000 0010 0000         1

      a, b and c are the registers, in order, and k is the constant. An extension word
      follows if k is 11...1 in an unsigned field, or 10...0 in any other.

    Opcode space
      assigned       33   0.1%
      reserved        0   0.0%
      remaining  65,503  99.9%

    Remaining blocks
      1xxx xxxx xxxx xxxx  32,768  room for 15 operand bits
      01xx xxxx xxxx xxxx  16,384  room for 14 operand bits
      001x xxxx xxxx xxxx   8,192  room for 13 operand bits
      0001 xxxx xxxx xxxx   4,096  room for 12 operand bits
      0000 1xxx xxxx xxxx   2,048  room for 11 operand bits
      0000 01xx xxxx xxxx   1,024  room for 10 operand bits
      0000 001x xxxx xxxx     512  room for 9 operand bits
      0000 0001 xxxx xxxx     256  room for 8 operand bits
      0000 0000 1xxx xxxx     128  room for 7 operand bits
      0000 0000 01xx xxxx      64  room for 6 operand bits
      0000 0000 0011 xxxx      16  room for 4 operand bits
      0000 0000 0010 1xxx       8  room for 3 operand bits
      0000 0000 0010 01xx       4  room for 2 operand bits
      0000 0000 0010 001x       2  room for 1 operand bit
      0000 0000 0010 0001       1  room for 0 operand bits

    Samples
      name   weight  words  extensions  steps  fetches  result
      off         1      3           1      2        3  FAILED: left the program, at 0x000a
      data        1      3           1      1        2  FAILED: 0xffff at 0x0002 is no instruction
      wrong       1      3           0      3        3  FAILED: output[1] is 2, not 65534
      short       1      2           0      2        2  FAILED: it output 1 value, not 2
      spin        1      1           0      3        3  FAILED: still running at --max-steps

      Extension words, by weight: 2 with the minimum fields, and 2 with these.
      No other widths need fewer.

    Output
      off: 1
      data: 900
      wrong: 1 2
      short: 1

    """
  with_tool(() => {
    expect run_command("--max-steps 1 --max-steps 3", input: input)
      == CommandResult { exit_code: 3, stdout }
  })
}
