// The layouts, widths and remaining space of a list that fits.
import server/scenarios { CommandResult, run_command }
import ./running { printed_by, printed_pattern, with_tool }
import ./writing { constant, design, halt, instruction, risc, sample }

// Half of the 8,192 unreserved words can go to `li` or to `bz`, but not to both.
fn contest(say_weight: Int, skip_weight: Int) -> Text {
  list = [
    instruction("li", "move", [7], constant("unsigned", 1)),
    instruction("bz", "beq", [8], constant("relative", 1)),
    instruction("out", "out", [0]),
    halt,
  ]
  says: List<Text> = [
    `{"op": "li", "args": ["r0", 30]}, {"op": "out", "args": ["r0"]}, {"op": "halt"}`,
  ]
  skips: List<Text> = [
    `{"op": "bz", "args": ["r255", "end"]}, {"words": [-1, -1, -1]}`,
    `{"label": "end", "op": "halt"}`,
  ]
  design(
    list,
    [
      sample("say", says, weight: say_weight, output: [30]),
      sample("skip", skips, weight: skip_weight),
    ],
    reserved: ["1xxxxxxxxxxxxxxx", "x1xxxxxxxxxxxxxx", "xx1xxxxxxxxxxxxx"],
  )
}

test "a list that fits gets its layouts and the remaining space" with scenarios {
  stdout = """
    Layouts
      name  operation  layout               patterns  constant  bits  added  in one word
      add   add        00cc ccbb bbba aaaa    16,384
      li    move       010k kkkk kkkk kaaa     8,192  signed      10     +0  -511 to 511

      a, b and c are the registers, in order, and k is the constant. An extension word
      follows if k is 11...1 in an unsigned field, or 10...0 in any other.

    Opcode space
      assigned   24,576  37.5%
      reserved   32,768  50.0%
      remaining   8,192  12.5%

    Remaining blocks
      011x xxxx xxxx xxxx  8,192  room for 13 operand bits

    """
  list = [
    instruction("add", "add", [5, 5, 4]),
    instruction("li", "move", [3], constant("signed", 10)),
  ]
  with_tool(() => {
    expect run_command("", input: design(list, reserved: ["1xxx xxxx xxxx xxxx"]))
      == CommandResult { stdout }
  })
}

test "the space goes to the field that helps the samples most" with scenarios {
  stdout = """
    Layouts
      name  operation  layout               patterns  constant  bits  added  in one word
      li    move       0000 kkkk kaaa aaaa     4,096  unsigned     5     +4  0 to 30
      bz    beq        0001 000k aaaa aaaa       512  relative     1     +0  0 to 0
      out   out        0001 0010 0000 0000         1
      halt  halt       0001 0010 0000 0001         1

    """
  ending = """
    Samples
      name  weight  words  extensions  steps  fetches  result
      say        3      3           0      3        3  halted, with the expected output
      skip       2      6           1      2        3  halted

      Extension words, by weight: 5 with the minimum fields, and 2 with these.
      No other widths need fewer.

    Output
      say: 30

    """
  with_tool(() => {
    result = run_command("", input: contest(3, 2))
    expect result.exit_code == 0
      and result.stdout.starts_with(stdout)
      and result.stdout.ends_with(ending)
    expect run_command("", input: contest(2, 3)).stdout.contains("0001 kkkk aaaa aaaa")
  })
}

test "the diagrams that are printed cover each unreserved word once, and no reserved one"
    with scenarios {
  with_tool(() => {
    printed = printed_by("", risc).lines().filter_map(line => printed_pattern(line))
    for word in 0..65536 {
      expect printed.count(pattern => pattern.has(u16(word))) == Int(0 < word < 0xf000)
    }
  })
}
