// The layouts, widths and remaining space of a list that fits.
import server/scenarios { CommandResult, run_command, write_file }
import ./running { printed_by, printed_pattern, with_tool }
import ./writing { constant, design, halt, instruction, risc, sample }

// Half of the 8,192 unreserved words can go to `li` or to `bz`, but not to both.
fn contest(say_weight: Int, skip_weight: Int) -> Text {
  list = [
    instruction("li", "move", [7], constant("unsigned", 1)),
    instruction("bz", "beq", [8], constant("relative", 1)),
    instruction("out", "out", [0]),
    halt,
  ]
  says: List<Text> = [
    `{"op": "li", "args": ["r0", 30]}, {"op": "out", "args": ["r0"]}, {"op": "halt"}`,
  ]
  skips: List<Text> = [
    `{"op": "bz", "args": ["r255", "end"]}, {"words": [-1, -1, -1]}`,
    `{"label": "end", "op": "halt"}`,
  ]
  design(
    list,
    [
      sample("say", says, weight: say_weight, output: [30]),
      sample("skip", skips, weight: skip_weight),
    ],
    reserved: ["1xxxxxxxxxxxxxxx", "x1xxxxxxxxxxxxxx", "xx1xxxxxxxxxxxxx"],
  )
}

test "a list that fits gets its layouts and the remaining space" with scenarios {
  stdout = """
    Layouts
      name  operation  layout               patterns  constant  bits  added  in one word
      add   add        00cc ccbb bbba aaaa    16,384
      li    move       010k kkkk kkkk kaaa     8,192  signed      10     +0  -511 to 511

      a, b and c are the registers, in order, and k is the constant. An extension word
      follows if k is 11...1 in an unsigned field, or 10...0 in any other.

    Opcode space
      assigned   24,576  37.5%
      reserved   32,768  50.0%
      remaining   8,192  12.5%

    Remaining blocks
      011x xxxx xxxx xxxx  8,192  room for 13 operand bits

    """
  list = [
    instruction("add", "add", [5, 5, 4]),
    instruction("li", "move", [3], constant("signed", 10)),
  ]
  with_tool(() => {
    expect run_command("", input: design(list, reserved: ["1xxx xxxx xxxx xxxx"]))
      == CommandResult { stdout }
  })
}

test "the space goes to the field that helps the samples most" with scenarios {
  stdout = """
    Layouts
      name  operation  layout               patterns  constant  bits  added  in one word
      li    move       0000 kkkk kaaa aaaa     4,096  unsigned     5     +4  0 to 30
      bz    beq        0001 000k aaaa aaaa       512  relative     1     +0  0 to 0
      out   out        0001 0010 0000 0000         1
      halt  halt       0001 0010 0000 0001         1

    """
  ending = """
    Samples
      name  weight  words  extensions  steps  fetches  result
      say        3      3           0      3        3  halted, with the expected output
      skip       2      6           1      2        3  halted

      Extension words, by weight: 5 with the minimum fields, and 2 with these.
      No other widths need fewer.

    Output
      say: 30

    """
  with_tool(() => {
    result = run_command("", input: contest(3, 2))
    expect result.exit_code == 0
      and result.stdout.starts_with(stdout)
      and result.stdout.ends_with(ending)
    expect run_command("", input: contest(2, 3)).stdout.contains("0001 kkkk aaaa aaaa")
  })
}

test "the diagrams that are printed cover each unreserved word once, and no reserved one"
    with scenarios {
  with_tool(() => {
    printed = printed_by("", risc).lines().filter_map(line => printed_pattern(line))
    for word in 0..65536 {
      expect printed.count(pattern => pattern.has(u16(word))) == Int(0 < word < 0xf000)
    }
  })
}

test "weights decide which field is widened, and a sample with none widens nothing" with scenarios {
  list = [
    instruction("li", "move", [8], constant("unsigned", 1, max_bits: 8)),
    instruction("addi", "add", [8], constant("signed", 1, max_bits: 8)),
    instruction("show", "out", [], constant("unsigned", 0, max_bits: 8)),
    instruction("out", "out", [0]),
    halt,
  ]
  rare_lines: List<Text> = [
    `{"op": "li", "args": ["r0", 14]}, {"op": "li", "args": ["r0", 13]}`,
    `{"op": "out", "args": ["r0"]}, {"op": "halt"}`,
  ]
  common_lines: List<Text> = [
    `{"op": "addi", "args": ["r0", -7]}, {"op": "out", "args": ["r0"]}, {"op": "halt"}`,
  ]
  ignored_lines: List<Text> = [`{"op": "show", "args": [2]}, {"op": "halt"}`]
  input = design(
    list,
    [
      sample("rare", rare_lines, weight: 2),
      sample("common", common_lines, weight: 5),
      sample("ignored", ignored_lines, weight: 0),
    ],
    reserved: ["1xxx xxxx xxxx xxxx", "x1xx xxxx xxxx xxxx", "xx1x xxxx xxxx xxxx"],
  )
  stdout = """
    Layouts
      name  operation  layout               patterns  constant  bits  added  in one word
      li    move       0000 000k aaaa aaaa       512  unsigned     1     +0  0 to 0
      addi  add        0001 kkkk aaaa aaaa     4,096  signed       4     +3  -7 to 7
      show  out        0000 0010 0000 0000         1  unsigned     0     +0  nothing
      out   out        0000 0010 0000 0001         1
      halt  halt       0000 0010 0000 0010         1

      a, b and c are the registers, in order, and k is the constant. An extension word
      follows if k is 11...1 in an unsigned field, or 10...0 in any other.

    Opcode space
      assigned    4,611   7.0%
      reserved   57,344  87.5%
      remaining   3,581   5.5%

    Remaining blocks
      0000 1xxx xxxx xxxx  2,048  room for 11 operand bits
      0000 01xx xxxx xxxx  1,024  room for 10 operand bits
      0000 0011 xxxx xxxx    256  room for 8 operand bits
      0000 0010 1xxx xxxx    128  room for 7 operand bits
      0000 0010 01xx xxxx     64  room for 6 operand bits
      0000 0010 001x xxxx     32  room for 5 operand bits
      0000 0010 0001 xxxx     16  room for 4 operand bits
      0000 0010 0000 1xxx      8  room for 3 operand bits
      0000 0010 0000 01xx      4  room for 2 operand bits
      0000 0010 0000 0011      1  room for 0 operand bits

    Samples
      name     weight  words  extensions  steps  fetches  result
      rare          2      6           2      4        6  halted
      common        5      3           0      3        3  halted
      ignored       0      3           1      2        3  halted

      Extension words, by weight: 9 with the minimum fields, and 4 with these.
      No other widths need fewer.

    Output
      rare: 13
      common: 65529
      ignored: 2

    """
  with_tool(() => {
    expect run_command("", input: input) == CommandResult { stdout }
  })
}

test "a design in a file can fill the space, and then no blocks are listed" with scenarios {
  list = [
    instruction("li", "move", [8], constant("signed", 7)),
    instruction("add", "add", [5, 5, 4]),
    instruction("st", "store", [6, 6], constant("unsigned", 0)),
    instruction("j", "jump", [], constant("relative", 13)),
  ]
  input = design(list, reserved: ["0100_xxxx_xxxx_xxxx"])
  stdout = """
    Layouts
      name  operation  layout               patterns  constant  bits  added  in one word
      li    move       1kkk kkkk aaaa aaaa    32,768  signed       7     +0  -63 to 63
      add   add        00cc ccbb bbba aaaa    16,384
      st    store      0101 bbbb bbaa aaaa     4,096  unsigned     0     +0  nothing
      j     jump       011k kkkk kkkk kkkk     8,192  relative    13     +0  -4095 to 4095

      a, b and c are the registers, in order, and k is the constant. An extension word
      follows if k is 11...1 in an unsigned field, or 10...0 in any other.

    Opcode space
      assigned   61,440  93.8%
      reserved    4,096   6.3%
      remaining       0   0.0%

    """
  with_tool(() => {
    write_file("cpu.json", input)
    expect run_command("cpu.json") == CommandResult { stdout }
  })
}
