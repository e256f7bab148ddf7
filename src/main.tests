// These tests run the real main on a simulated machine.
import server/scenarios { CommandResult, run_command }

fn with_tool(scene: fn()) { scenarios.run(main, autostart: false, scene) }

const add = `{"name": "add", "operation": "add", "register_bits": [5, 5, 4]}`
const halt = `{"name": "halt", "operation": "halt"}`

const li = `{"name": "li", "operation": "move", "register_bits": [3],`
  + ` "constant": {"kind": "signed", "min_bits": 10}}`

fn design(reserved: Str, instructions: [Str]) -> Text {
  "\{\"reserved\": [\"{reserved}\"], \"instructions\": [{instructions.join(", ")}]}"
}

test "a list that fits gets its layouts and the remaining space" with scenarios {
  stdout = """
    Layouts
      name  operation  layout               patterns  constant  bits  added  in one word
      add   add        00cc ccbb bbba aaaa    16,384
      li    move       010k kkkk kkkk kaaa     8,192  signed      10     +0  -511 to 511

      a, b and c are the registers, in order, and k is the constant. An extension word
      follows if k is 11...1 in an unsigned field, or 10...0 in any other.

    Opcode space
      assigned   24,576  37.5%
      reserved   32,768  50.0%
      remaining   8,192  12.5%

    Remaining blocks
      011x xxxx xxxx xxxx  8,192  room for 13 operand bits

    """
  with_tool(() => {
    expect run_command("", input: design("1xxx xxxx xxxx xxxx", [add, li]))
      == CommandResult { stdout }
  })
}

test "a list that's one pattern over" with scenarios {
  stdout = """
    The list is over by 1 bit pattern.
    Its minimum fields need 32,769, and the unreserved space has 32,768.

      name  operand bits  patterns
      li              15    32,768
      halt             0         1

    """
  input = design("1xxx xxxx xxxx xxxx", [halt, li.replace("10", "12")])
  with_tool(() => {
    expect run_command("", input: input) == CommandResult { exit_code: 1, stdout }
  })
}

test "a list that's over only because the space is broken up" with scenarios {
  stdout = """
    The list is over by 16,384 bit patterns.
    Its minimum fields need 24,576, and the unreserved space has 32,768.
    The reserved patterns break up that space:
    instructions with at least 14 operand bits need 16,384 patterns, and free blocks that large have 0.

      name  operand bits  patterns
      add             14    16,384
      li              13     8,192

    """
  input = design("xx1x xxxx xxxx xxxx", [add, li])
  with_tool(() => {
    expect run_command("", input: input) == CommandResult { exit_code: 1, stdout }
  })
}

fn refusal(message: Str) -> CommandResult {
  CommandResult { exit_code: 2, stderr: "opcode-room: {message}\n" }
}

test "input that can't be used is refused" with scenarios {
  with_tool(() => {
    expect run_command("x") == refusal(`"x": no such file or folder`)
    expect run_command("", input: "\n" + design("1111", []))
      == refusal(`line 2: "reserved[0]": must be sixteen of 0, 1 and x`)
    expect run_command("", input: design("0000 0000 0000 0000", [halt, halt]))
      == refusal(`instruction "halt": that name is used twice`)
  })
}
