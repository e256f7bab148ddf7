// These tests run the real main on a simulated machine.
import json
import random
import tasks
import server/scenarios { CommandResult, run_command }
import ./end_to_end/writing {
  constant, countdown, design, fixed, halt, instruction, pasted, pin, risc, sample, with_pins,
  zero_word, zeros,
}
import ./patterns { Pattern }
import ./pins { PinRecord }

fn with_tool(scene: fn()) { scenarios.run(main, autostart: false, scene) }

const add = instruction("add", "add", [5, 5, 4])
const li = instruction("li", "move", [3], constant("signed", 10))

test "a list that fits gets its layouts and the remaining space" with scenarios {
  stdout = """
    Layouts
      name  operation  layout               patterns  constant  bits  added  in one word
      add   add        00cc ccbb bbba aaaa    16,384
      li    move       010k kkkk kkkk kaaa     8,192  signed      10     +0  -511 to 511

      a, b and c are the registers, in order, and k is the constant. An extension word
      follows if k is 11...1 in an unsigned field, or 10...0 in any other.

    Opcode space
      assigned   24,576  37.5%
      reserved   32,768  50.0%
      remaining   8,192  12.5%

    Remaining blocks
      011x xxxx xxxx xxxx  8,192  room for 13 operand bits

    """
  with_tool(() => {
    expect run_command("", input: design([add, li], reserved: ["1xxx xxxx xxxx xxxx"]))
      == CommandResult { stdout }
  })
}

test "a list that's one pattern over" with scenarios {
  stdout = """
    The list is over by 1 bit pattern.
    Its minimum fields need 32,769, and the unreserved space has 32,768.

      name  operand bits  patterns
      li              15    32,768
      halt             0         1

    """
  input = design([halt, instruction("li", "move", [3], constant("signed", 12))], reserved: [
    "1xxx xxxx xxxx xxxx",
  ])
  with_tool(() => {
    expect run_command("", input: input) == CommandResult { exit_code: 1, stdout }
  })
}

test "a list that's over only because the space is broken up" with scenarios {
  stdout = """
    The list is over by 16,384 bit patterns.
    Its minimum fields need 24,576, and the unreserved space has 32,768.
    The reserved patterns break up that space:
    instructions with at least 14 operand bits need 16,384 patterns, and free blocks that large have 0.

      name  operand bits  patterns
      add             14    16,384
      li              13     8,192

    """
  input = design([add, li], reserved: ["xx1x xxxx xxxx xxxx"])
  with_tool(() => {
    expect run_command("", input: input) == CommandResult { exit_code: 1, stdout }
  })
}

const mv = instruction("mv", "move", [8, 8])
const addi = instruction("addi", "add", [5, 5], constant("signed", 7))

fn expect_overfull(input: Str, stdout: Str) {
  with_tool(() => {
    expect run_command("", input: input) == CommandResult { exit_code: 1, stdout }
  })
}

test "an instruction that's too large is named, and a reserved word isn't blamed" with scenarios {
  stdout = """
    The list is over by 131,072 bit patterns.
    addi has 17 operand bits, too many for a word, so none of its 131,072 patterns fits.
    The rest of the list fits.

      name  operand bits  patterns
      addi            17   131,072
      halt             0         1

    """
  expect_overfull(design([halt, addi], reserved: [zero_word]), stdout)
}

test "an instruction that's too large counts in full, even by itself" with scenarios {
  stdout = """
    The list is over by 131,072 bit patterns.
    addi has 17 operand bits, too many for a word, so none of its 131,072 patterns fits.

      name  operand bits  patterns
      addi            17   131,072

    """
  expect_overfull(design([addi]), stdout)
}

test "those that are too large are named in the list's order" with scenarios {
  stdout = """
    The list is over by 393,217 bit patterns.
    li has 17 operand bits, too many for a word, so none of its 131,072 patterns fits.
    add has 18 operand bits, too many for a word, so none of its 262,144 patterns fits.
    The rest of the list is over by 1 bit pattern.
    Its minimum fields need 65,537, and the unreserved space has 65,536.

      name  operand bits  patterns
      add             18   262,144
      li              17   131,072
      mv              16    65,536
      halt             0         1

    """
  wide_li = instruction("li", "move", [1], constant("unsigned", 16))
  wide_add = instruction("add", "add", [6, 6, 6])
  expect_overfull(design([mv, wide_li, halt, wide_add]), stdout)
}

test "reserved patterns are blamed for what they cost the rest of the list" with scenarios {
  stdout = """
    The list is over by 131,088 bit patterns.
    addi has 17 operand bits, too many for a word, so none of its 131,072 patterns fits.
    The rest of the list is over by 16 bit patterns.
    Its minimum fields need 17, and the unreserved space has 32,768.
    The reserved patterns break up that space:
    instructions with at least 1 operand bit need 16 patterns, and free blocks that large have 0.

      name  operand bits  patterns
      addi            17   131,072
      out              4        16
      halt             0         1

    """
  out = instruction("out", "out", [4])
  expect_overfull(design([addi, out, halt], reserved: ["xxxx xxxx xxxx xxx1"]), stdout)
}

test "the rest of the list can be both too many and broken up" with scenarios {
  stdout = """
    The list is over by 196,608 bit patterns.
    addi has 17 operand bits, too many for a word, so none of its 131,072 patterns fits.
    The rest of the list is over by 65,536 bit patterns.
    Its minimum fields need 65,537, and the unreserved space has 65,535.
    That alone is 2 too many. The reserved patterns break up that space:
    instructions with at least 16 operand bits need 65,536 patterns, and free blocks that large have 0.

      name  operand bits  patterns
      addi            17   131,072
      mv              16    65,536
      halt             0         1

    """
  expect_overfull(design([addi, mv, halt], reserved: [zero_word]), stdout)
}

test "sixteen operand bits aren't too large, whatever max_bits is" with scenarios {
  stdout = """
    The list is over by 65,536 bit patterns.
    Its minimum fields need 65,536, and the unreserved space has 65,535.
    That alone is 1 too many. The reserved patterns break up that space:
    instructions with at least 16 operand bits need 65,536 patterns, and free blocks that large have 0.

      name  operand bits  patterns
      addi            16    65,536

    """
  narrower = instruction("addi", "add", [5, 5], constant("signed", 6, max_bits: 12))
  expect_overfull(design([narrower], reserved: [zero_word]), stdout)
}

fn refusal(message: Str) -> CommandResult {
  CommandResult { exit_code: 2, stderr: "opcode-room: {message}\n" }
}

test "input that can't be used is refused" with scenarios {
  with_tool(() => {
    expect run_command("x") == refusal(`"x": no such file or folder`)
    expect run_command("", input: "\n" + design([], reserved: ["1111"]))
      == refusal(`line 2: "reserved[0]": must be sixteen of 0, 1 and x`)
    expect run_command("", input: design([halt, halt], reserved: ["0000 0000 0000 0000"]))
      == refusal(`instruction "halt": that name is used twice`)
  })
}

// Half of the 8,192 unreserved words can go to `li` or to `bz`, but not to both.
fn contest(say_weight: Int, skip_weight: Int) -> Text {
  list = [
    instruction("li", "move", [7], constant("unsigned", 1)),
    instruction("bz", "beq", [8], constant("relative", 1)),
    instruction("out", "out", [0]),
    halt,
  ]
  says: List<Text> = [
    `{"op": "li", "args": ["r0", 30]}, {"op": "out", "args": ["r0"]}, {"op": "halt"}`,
  ]
  skips: List<Text> = [
    `{"op": "bz", "args": ["r255", "end"]}, {"words": [-1, -1, -1]}`,
    `{"label": "end", "op": "halt"}`,
  ]
  design(
    list,
    [
      sample("say", says, weight: say_weight, output: [30]),
      sample("skip", skips, weight: skip_weight),
    ],
    reserved: ["1xxxxxxxxxxxxxxx", "x1xxxxxxxxxxxxxx", "xx1xxxxxxxxxxxxx"],
  )
}

test "the space goes to the field that helps the samples most" with scenarios {
  stdout = """
    Layouts
      name  operation  layout               patterns  constant  bits  added  in one word
      li    move       0000 kkkk kaaa aaaa     4,096  unsigned     5     +4  0 to 30
      bz    beq        0001 000k aaaa aaaa       512  relative     1     +0  0 to 0
      out   out        0001 0010 0000 0000         1
      halt  halt       0001 0010 0000 0001         1

    """
  ending = """
    Samples
      name  weight  words  extensions  steps  fetches  result
      say        3      3           0      3        3  halted, with the expected output
      skip       2      6           1      2        3  halted

      Extension words, by weight: 5 with the minimum fields, and 2 with these.
      No other widths need fewer.

    Output
      say: 30

    """
  with_tool(() => {
    result = run_command("", input: contest(3, 2))
    expect result.exit_code == 0
      and result.stdout.starts_with(stdout)
      and result.stdout.ends_with(ending)
    expect run_command("", input: contest(2, 3)).stdout.contains("0001 kkkk aaaa aaaa")
  })
}

test "a sample that goes wrong is reported, and the exit code says so" with scenarios {
  list = [
    instruction("say", "out", [], constant("signed", 0)),
    instruction("again", "jump", [0]),
    halt,
  ]
  (say, stop) = (`{"op": "say", "args": [7]}`, `{"op": "halt"}`)
  endless = sample("s", [say, `{"op": "again", "args": ["r0"]}`])
  faults = [
    (sample("s", [say]), "left the program, at 0x0001"),
    (sample("s", [`{"words": [-1]}`]), "0xffff at 0x0000 is no instruction"),
    (endless, "still running at --max-steps"),
    (sample("s", [say, stop], output: [8]), "output[0] is 7, not 8"),
    (sample("s", [say, stop], output: []), "it output 1 value, not 0"),
  ]
  with_tool(() => {
    for (faulty, verdict) in faults {
      result = run_command("--max-steps 40", input: design(list, [faulty]))
      expect result.exit_code == 3 and result.stdout.contains("FAILED: {verdict}\n")
      expect result.stdout.ends_with("7 7 and 4 more\n") == (faulty == endless)
    }
  })
}

test "the example's samples get their known answers" with scenarios {
  with_tool(() => {
    result = run_command("", input: risc)
    expect result.exit_code == 0 and result.stdout.contains("No other widths need fewer.")
    expect result.stdout.contains("primes below 200: 46\n  crc-16: {0x29b1}\n")
  })
}

// Finds a line's diagram, such as "0001 kkkk kkkk kaaa", and returns it with x for each letter.
fn printed_pattern(line: Str) -> Pattern? {
  var text = copy line
  for letter in ["a", "b", "c", "k"] { text = text.replace(letter, "x") }
  text.split_text("  ").filter_map(cell => Pattern.read(cell)).first()
}

test "the diagrams that are printed cover each unreserved word once, and no reserved one" {
  lines = examine(Design.read(risc), Options { design: none }.request()).report.lines()
  printed = lines.filter_map(line => printed_pattern(line))
  for word in 0..65536 {
    expect printed.count(pattern => pattern.has(u16(word))) == Int(0 < word < 0xf000)
  }
}

test "a damaged design gets a report or a message" (changes: [(u16, u8); 2]) {
  var source = copy risc
  for (position, byte) in changes {
    // Changing a digit usually leaves good JSON, so that the damage gets past the parser.
    from = Int(position) % source.size
    at = from + (source[from..].find_where(each => each.is_digit()) else 0)
    source[at] = if byte < 200 { '0' + byte % 10 } else { byte }
  }

  tasks.isolated(limits: tasks.Limits { cpu: :total(20s) }, () => {
    _ = examine(Design.read(source), :report(5000)) catch Mistake(_) {}
  })
}

const readme: [u8] = embed "../README.md"

test "README.md shows the small example, and the report that it gets" {
  expect readme.contains(countdown)
  expect readme.contains(examine(Design.read(countdown), Options { design: none }.request()).report)
}

// The instructions and the reserved pattern of examples/countdown.json.
const countdown_list = [
  instruction("li", "move", [4], constant("unsigned", 4)),
  instruction("addi", "add", [4, 4], constant("signed", 4)),
  instruction("bnz", "bne", [4], constant("relative", 8)),
  instruction("out", "out", [4]),
  halt,
]

const top_quarter = "11xx xxxx xxxx xxxx"

// Counts down from three steps. With a step of 300, it's the example's sample.
fn countdown_by(step: Int) -> Text {
  program = [
    "\{\"op\": \"li\", \"args\": [\"r1\", {3 * step}]}",
    `{"label": "loop", "op": "out", "args": ["r1"]}`,
    "\{\"op\": \"addi\", \"args\": [\"r1\", \"r1\", {-step}]}",
    `{"op": "bnz", "args": ["r1", "loop"]}, {"op": "halt"}`,
  ]
  sample("countdown", program, output: [3 * step, 2 * step, step])
}

test "pinned instructions keep their layouts, and the others go around them" with scenarios {
  stdout = """
    Layouts
      name  operation  layout               pinned  patterns  constant  bits  added  in one word
      li    move       0001 kkkk kkkk aaaa  yes        4,096  unsigned     8     +4  0 to 254
      addi  add        0010 kkkk bbbb aaaa  no         4,096  signed       4     +0  -7 to 7
      bnz   bne        0011 kkkk kkkk aaaa  no         4,096  relative     8     +0  -127 to 127
      out   out        0000 0000 0001 aaaa  no            16
      halt  halt       0000 0000 0000 0000  yes            1

      a, b and c are the registers, in order, and k is the constant. An extension word
      follows if k is 11...1 in an unsigned field, or 10...0 in any other.

    Opcode space
      assigned   12,305  18.8%
      reserved   16,384  25.0%
      remaining  36,847  56.2%

    Remaining blocks
      01xx xxxx xxxx xxxx  16,384  room for 14 operand bits
      10xx xxxx xxxx xxxx  16,384  room for 14 operand bits
      0000 1xxx xxxx xxxx   2,048  room for 11 operand bits
      0000 01xx xxxx xxxx   1,024  room for 10 operand bits
      0000 001x xxxx xxxx     512  room for 9 operand bits
      0000 0001 xxxx xxxx     256  room for 8 operand bits
      0000 0000 1xxx xxxx     128  room for 7 operand bits
      0000 0000 01xx xxxx      64  room for 6 operand bits
      0000 0000 001x xxxx      32  room for 5 operand bits
      0000 0000 0000 1xxx       8  room for 3 operand bits
      0000 0000 0000 01xx       4  room for 2 operand bits
      0000 0000 0000 001x       2  room for 1 operand bit
      0000 0000 0000 0001       1  room for 0 operand bits

    Samples
      name       weight  words  extensions  steps  fetches  result
      countdown       1      7           2     11       15  halted, with the expected output

      Extension words, by weight: 2 with the minimum fields, and 2 with these.
      No other widths that keep the pins need fewer.

    Output
      countdown: 300 200 100

    """
  source = design(countdown_list, [countdown_by(100)], reserved: [top_quarter])
  input = with_pins(source, [pin("halt", zero_word), pin("li", "0001 kkkk kkkk aaaa")])
  with_tool(() => {
    expect run_command("", input: input) == CommandResult { stdout }
  })
}

test "added bits and the minimum fields go by min_bits, and not by the pin" with scenarios {
  with_tool(() => {
    stdout = run_command("", input: with_pins(countdown, [pin("li", "00kk kkkk kkkk aaaa")])).stdout
    expect stdout.contains("yes       16,384  unsigned    10     +6")
    expect stdout.contains("2 with the minimum fields, and 1 with these.")
  })
}

test "an empty list of pins is the same as none" with scenarios {
  with_tool(() => {
    for source in [countdown.utf8_lossy(), design([mv], reserved: [zero_word])] {
      expect run_command("", input: with_pins(source, [])) == run_command("", input: source)
    }
  })
}

test "any other empty list is the same as none too" with scenarios {
  spelled_out = `{"reserved": [], "samples": [],`
    + ` "instructions": [{"name": "halt", "operation": "halt", "register_bits": []}]}`
  with_tool(() => {
    expect printed_by("", spelled_out) == printed_by("", design([halt]))
  })
}

test "pins can break up the space, and the report says that rewiring would help" with scenarios {
  stdout = """
    The list is over by 32,768 bit patterns.
    Its unpinned minimum fields need 32,768, and the unreserved, unpinned space has 65,534.
    Pinned or reserved patterns break up that space:
    instructions with at least 15 operand bits need 32,768 patterns, and free blocks that large have 0.
    Without the pins, the list fits.

      name  operand bits  patterns
      add             15    32,768

    """
  source = design([instruction("nop", "nop"), halt, instruction("add", "add", [5, 5, 5])])
  expect_overfull(
    with_pins(source, [pin("nop", zero_word), pin("halt", "1111 1111 1111 1111")]),
    stdout,
  )
}

test "a list can be over without its pins too" with scenarios {
  stdout = """
    The list is over by 131,073 bit patterns.
    addi has 17 operand bits, too many for a word, so none of its 131,072 patterns fits.
    The rest of the list is over by 1 bit pattern.
    Its unpinned minimum fields need 16,385, and the unreserved, unpinned space has 16,384.
    Without the pins, the list is over by 131,072 bit patterns.

      name  operand bits  patterns
      addi            17   131,072
      ld              14    16,384
      halt             0         1

    """
  wide_li = instruction("li", "move", [4], constant("unsigned", 8))
  ld = instruction("ld", "load", [4, 4], constant("unsigned", 6))
  source = design([wide_li, addi, ld, halt], reserved: ["11xx xxxx xxxx xxxx"])
  expect_overfull(with_pins(source, [pin("li", "0kkk kkkk kkkk aaaa")]), stdout)
}

test "pinned instructions aren't the rest of the list" with scenarios {
  stdout = """
    The list is over by 131,072 bit patterns.
    addi has 17 operand bits, too many for a word, so none of its 131,072 patterns fits.
    Without the pins, the list is over by 131,072 bit patterns.

      name  operand bits  patterns
      addi            17   131,072

    """
  expect_overfull(with_pins(design([halt, addi]), [pin("halt", zero_word)]), stdout)
}

test "a pin is never dropped, even where that would lose less" with scenarios {
  stdout = """
    The list is over by 65,536 bit patterns.
    Its unpinned minimum fields need 65,536, and the unreserved, unpinned space has 65,535.
    That alone is 1 too many. Pinned or reserved patterns break up that space:
    instructions with at least 16 operand bits need 65,536 patterns, and free blocks that large have 0.
    Without the pins, the list is over by 1 bit pattern.

      name  operand bits  patterns
      mv              16    65,536

    """
  expect_overfull(with_pins(design([halt, mv]), [pin("halt", zero_word)]), stdout)
}

test "a bad pin is refused, even if the list is over" with scenarios {
  with_tool(() => {
    expect run_command("", input: with_pins(design([halt, addi], reserved: [zero_word]), [
      pin("halt", zero_word),
    ])) == refusal(`pin "halt": it shares a word with reserved[0]`)
  })
}

test "--pins prints every instruction's pin, in the list's order" with scenarios {
  stdout = """
    [
      \{"name": "li", "layout": "10kk kkkk kkkk aaaa"},
      \{"name": "addi", "layout": "0000 kkkk bbbb aaaa"},
      \{"name": "bnz", "layout": "0001 kkkk kkkk aaaa"},
      \{"name": "out", "layout": "0010 0000 0000 aaaa"},
      \{"name": "halt", "layout": "0010 0000 0001 0000"}
    ]

    """
  with_tool(() => {
    expect run_command("--pins", input: countdown) == CommandResult { stdout }
    expect run_command("--pins", input: pasted(countdown, stdout)) == CommandResult { stdout }
    expect run_command("--pins", input: design([])) == CommandResult { stdout: "[]\n" }
  })
}

test "what --pins prints can be pasted in, whatever an instruction's name is" with scenarios {
  source = design([instruction(` \"é\\ {😀} `, "halt")])
  with_tool(() => {
    stdout = run_command("--pins", input: source).stdout
    expect run_command("--pins", input: pasted(source, stdout)) == CommandResult { stdout }
  })
}

// examples/risc.json, with this sample ahead of its own.
fn risc_with(first_sample: Str) -> Text {
  (before, some(others)) = risc.utf8_lossy().cut_text(`"samples": [`) else panic("it has samples")
  "{before}\"samples\": [{first_sample}, {others}"
}

test "pins keep the example's layouts when a sample is added" with scenarios {
  changed = risc_with(sample("new", [`{"op": "li", "args": ["r1", 500]}, {"op": "halt"}`]))
  with_tool(() => {
    wired = run_command("--pins", input: risc).stdout
    moved =
      run_command("--pins", input: changed).stdout.lines().count(line => not wired.contains(line))
    expect moved == 15
    expect run_command("--pins", input: pasted(changed, wired)).stdout == wired
  })
}

// The options that print something in place of the report.
const replacements = ["--pins", "--image s"]

const j = instruction("j", "jump", [], constant("relative", 4))

const spin = sample("s", [`{"label": "top", "op": "j", "args": ["top"]}`])
const empty = sample("t", [])

test "an option runs no sample" with scenarios {
  input = design([halt, j], [spin, empty])
  with_tool(() => {
    expect run_command("--max-steps 9", input: input).exit_code == 3
    for option in replacements {
      expect run_command("{option} --max-steps 1000000000000", input: input).exit_code == 0
    }
  })
}

test "an option refuses a design that the report would refuse" with scenarios {
  too_long = design([halt, j], [spin, sample("t", [zeros(65537)])])
  shift = instruction("shift", "shl", [3, 3], constant("unsigned", 3, max_bits: 4))
  too_wide = with_pins(design([shift]), [pin("shift", "0000 0kkk kkbb baaa")])
  with_tool(() => {
    for option in replacements {
      expect run_command(option, input: too_long)
        == refusal(`sample "t", program[0]: it ends past the 65,536 words of memory`)
      expect run_command(option, input: too_wide)
        == refusal(`pin "shift": it has 5 bits of k, but min_bits is 3 and max_bits is 4`)
    }
  })
}

test "with an option, the report of a list that's over goes to standard error" with scenarios {
  input = design([instruction("mövé 😀", "move", [8, 8]), j], [spin, empty])
  with_tool(() => {
    stderr = run_command("", input: input).stdout
    expect stderr.starts_with("The list is over by 16 bit patterns.")
    for option in replacements {
      expect run_command(option, input: input) == CommandResult { exit_code: 1, stderr }
    }
  })
}

test "--image prints a sample's words, with its extension words and data" with scenarios {
  blink: List<Text> = [
    `{"label": "top", "op": "addi", "args": ["r2", "r2", -100]}, {"op": "out", "args": ["r2"]}`,
    `{"op": "j", "args": ["top"]}, {"words": [-2, 171]}`,
  ]
  changed = design(
    [j] + countdown_list,
    [countdown_by(300), sample("blink", blink, weight: 50)],
    reserved: [top_quarter],
  )
  with_tool(() => {
    input = pasted(changed, run_command("--pins", input: countdown).stdout)
    expect run_command("--image blink", input: input)
      == CommandResult { stdout: "0822\nff9c\n2002\n202d\nfffe\n00ab\n" }
    expect run_command("--image countdown", input: input)
      == CommandResult { stdout: "b841\n2001\n0811\nfed4\n1fd1\n2010\n" }
  })
}

test "a sample with no words has an empty image" with scenarios {
  input = design([halt, j], [spin, sample("-é", [])])
  with_tool(() => {
    expect run_command("--image -é", input: input) == CommandResult {}
  })
}

test "--image names exactly one sample, without --pins, even if the list is over" with scenarios {
  with_tool(() => {
    for first in [halt, mv] {
      input = design([first, j], [spin, empty])
      expect run_command("--image S", input: input)
        == refusal(`sample "S": no sample has that name`)
      expect run_command("--image s", input: design([first, j], [spin, sample("s", [])]))
        == refusal(`sample "s": 2 samples have that name`)
      expect run_command("--pins --image s", input: input)
        == refusal("--pins and --image can't be given together")
    }
  })
}

test "a second --image is refused, even if the list is over" with scenarios {
  with_tool(() => {
    for first in [halt, mv] {
      expect run_command("--image s --image t", input: design([first, j], [spin, empty]))
        == refusal("--image can't be given more than once")
    }
  })
}

test "the help doesn't offer to repeat --image, and the last --max-steps counts" with scenarios {
  with_tool(() => {
    expect printed_by("--help", "").contains("in hex, in place of the report\n")
    expect run_command(
      "--max-steps 5 --max-steps 7",
      input: design([halt, j], [spin, empty]),
    ).stdout.contains("7        7  FAILED: still running")
  })
}

const requests = ["", "--pins", "--image s", "--image t", "--image=t"]

test "whatever options are put together, all that they ask for is printed, or they're refused"
    with scenarios {
  input = design([halt, j], [spin, sample("t", [`{"words": [43981]}`])])
  options = [each(requests), each(requests), each(requests)].filter(option => option != "")
  with_tool(() => {
    result = run_command("--max-steps 9 {options.join(" ")}".trim(), input: input)
    if result.exit_code == 2 {
      expect options.size > 1 and result.stdout == "" and result.stderr.contains("--image")
    } else {
      for option in options { expect result.stdout.contains(printed_by(option, input)) }
    }
  })
}

// The records of some instructions, and of a sample that uses only those. Its labels and numbers
// compete for the widths.
data Part { instructions: List<Text>, sample: Text }

fn random_part(name: Str, edit rng: random.Rng) -> Part {
  count = 1 + rng.below(4)
  instructions = List.filled_by(count, at => {
    kind = ["unsigned", "signed", "relative"][rng.below(3)]
    instruction("{name}{at}", "move", [4 + rng.below(5)], constant(kind, rng.below(3)))
  })

  size = 1 + rng.below(30)
  lines = List.filled_by(size, at => {
    operand = if rng.below(2) == 0 {
      "{rng.below(1 << rng.below(10))}"
    } else {
      "\"at{rng.below(size)}\""
    }

    args = "[\"r{rng.below(16)}\", {operand}]"
    "\{\"label\": \"at{at}\", \"op\": \"{name}{rng.below(count)}\", \"args\": {args}}"
  })

  Part { instructions, sample: sample(name, lines, weight: rng.below(9)) }
}

fn printed_by(arguments: Str, input: Str) -> Text {
  result = run_command(arguments, input: input)
  expect result.exit_code == 0
  result.stdout
}

fn records_in(list: Str) -> List<PinRecord> { json.decode_strict<List<PinRecord>>(list) }

test "pasted pins keep each layout and image, also when more is added to the design"
    with scenarios {
  set_time_limit(120s)
  var rng = random.new(16), moved_rounds = 0
  with_tool(() => {
    for _ in 0..60 {
      (wired, added) = (random_part("wired", edit rng), random_part("added", edit rng))

      // A quarter of the space is held back for what's added.
      quarter = "{rng.below(2)}{rng.below(2)}xx xxxx xxxx xxxx"
      source = design(wired.instructions, [wired.sample], reserved: [quarter])
      (list, image) = (printed_by("--pins", source), printed_by("--image wired", source))
      expect printed_by("--pins", pasted(source, list)) == list
      expect printed_by("--image wired", pasted(source, list)) == image

      larger = design(added.instructions + wired.instructions, [added.sample, wired.sample])
      moved_rounds += Int(printed_by("--image wired", larger) != image)
      expect printed_by("--image wired", pasted(larger, list)) == image

      // What's added gets what it would by itself, if the pinned patterns were reserved.
      taken = records_in(list)
        .map(record => { "{printed_pattern(record.layout) else panic("a layout")}" })

      alone = design(added.instructions, [added.sample], reserved: taken)
      expect records_in(printed_by("--pins", pasted(larger, list)))
        == records_in(printed_by("--pins", alone)) + records_in(list)
    }
  })

  expect moved_rounds > 30
}

test "an image is the words that the report's run starts from" {
  example = Design.read(risc)
  results = trials.run_samples(example, fitting.fit(example).encoding, 10_000_000)
  for trial in results {
    expect examine(example, :image(trial.sample.name)).report
        .lines()
        .map(line => line.parse_digits(16))
      == trial.image.words.map(word => some(Int(word)))
  }
}

test "README.md shows the small example's pins and image" with scenarios {
  with_tool(() => {
    for option in ["--pins", "--image countdown"] {
      expect readme.contains("\n{printed_by(option, countdown.utf8_lossy())}```")
    }
  })
}

test "offsets read the middle and the end of a table, and count when widths are chosen"
    with scenarios {
  list = [
    instruction("ld", "load", [4], constant("unsigned", 3)),
    instruction("out", "out", [4]),
    halt,
  ]
  input = design(list, [
    sample("s", [
      `{"op": "ld", "args": ["r1", "table+2"]}, {"op": "out", "args": ["r1"]}`,
      `{"op": "ld", "args": ["r1", "end-1"]}, {"op": "out", "args": ["r1"]}, {"op": "halt"}`,
      `{"label": "table", "words": [10, 20, 30, 40]}, {"label": "end"}`,
    ]),
  ])
  ending = """
    Samples
      name  weight  words  extensions  steps  fetches  result
      s          1      9           0      5        5  halted

      Extension words, by weight: 2 with the minimum fields, and 0 with these.
      No other widths need fewer.

    Output
      s: 30 40

    """
  with_tool(() => {
    stdout = printed_by("", input)
    expect stdout.contains("0000 0000 kkkk aaaa       256  unsigned     4     +1  0 to 14\n")
    expect stdout.ends_with(ending)

    pinned = with_pins(input, [pin("ld", "1111 1111 1kkk aaaa")])
    expect printed_by("", pinned).ends_with("s: 30 40\n")
    expect printed_by("--image s", pinned).starts_with("fff1\n0009\n")
  })
}

fn expect_image(instructions: [Text], lines: [Text], words: Str) {
  input = design(instructions, [sample("s", lines)])
  with_tool(() => {
    expect printed_by("--image s", input) == words.replace(" ", "\n") + "\n"
    expect printed_by("--image s", pasted(input, printed_by("--pins", input)))
      == printed_by("--image s", input)
  })
}

test "an offset takes an extension word if its field can't hold the value" with scenarios {
  lines: List<Text> = [
    `{"op": "ld", "args": ["r1", "table+10"]}, {"op": "ld", "args": ["r2", "table+12"]}`,
    `{"op": "halt"}, {"label": "table", "words": [7]}`,
  ]
  expect_image(
    [instruction("ld", "load", [4], fixed("unsigned", 4)), halt],
    lines,
    "00e1 00f2 0010 0100 0007",
  )
}

test "signed and relative constants take offsets, even to a place outside the sample"
    with scenarios {
  list = [
    instruction("la", "move", [4], fixed("relative", 4)),
    instruction("li", "move", [4], fixed("signed", 4)),
    instruction("j", "jump", [], fixed("relative", 4)),
    halt,
  ]
  lines: List<Text> = [
    `{"label": "start", "op": "li", "args": ["r1", "start-1"]}, {"op": "li", "args": ["r2", 1000]}`,
    `{"label": "loop", "op": "la", "args": ["r3", "text+1"]}, {"op": "j", "args": ["loop-2"]}`,
    `{"op": "halt"}, {"label": "text", "words": [72, 105]}`,
  ]
  expect_image(list, lines, "01f1 0182 03e8 0043 020d 0210 0048 0069")
}

test "a label with a sign in it is still that label" with scenarios {
  lines: List<Text> = [
    `{"op": "outk", "args": ["row-1"]}, {"op": "outk", "args": ["row-1+1"]}`,
    `{"op": "outk", "args": ["row-2"]}, {"op": "outk", "args": ["row+0"]}, {"op": "halt"}`,
    `{"label": "row", "words": [1, 2, 3]}, {"label": "row-1", "words": [4, 5]}`,
  ]
  outk = instruction("outk", "out", [], fixed("unsigned", 8))
  expect_image([outk, halt], lines, "0008 0009 0003 0005 0100 0001 0002 0003 0004 0005")
}

test "an offset can name an extension word, so that a sample can patch it" with scenarios {
  list = [
    instruction("li", "move", [4], fixed("unsigned", 4)),
    instruction("st", "store", [4], fixed("unsigned", 4)),
    instruction("outk", "out", [], fixed("unsigned", 4)),
    halt,
  ]
  input = design(list, [
    sample("s", [
      `{"op": "li", "args": ["r1", 900]}, {"op": "st", "args": ["r1", "show+1"]}`,
      `{"label": "show", "op": "outk", "args": [500]}, {"op": "halt"}`,
    ]),
  ])
  with_tool(() => {
    stdout = printed_by("", input)
    expect stdout.contains("s          1      6           2      4        6  halted\n")
    expect stdout.ends_with("s: 900\n")
  })
}

test "widening can remove the word that a patch is for, and max_bits or a pin keeps it"
    with scenarios {
  list = [
    instruction("li", "move", [2], fixed("unsigned", 4)),
    instruction("st", "store", [2], fixed("unsigned", 4)),
  ]
  lines: List<Text> = [
    `{"op": "li", "args": ["r1", 7]}, {"op": "st", "args": ["r1", "show+1"]}`,
    `{"label": "show", "op": "out", "args": [900]}, {"label": "end", "op": "halt"}`,
  ]
  narrow =
    design(list + [instruction("out", "out", [], fixed("unsigned", 4)), halt], [sample("s", lines)])
  free = design(list + [instruction("out", "out", [], constant("unsigned", 4)), halt], [
    sample("s", lines),
  ])
  with_tool(() => {
    for input in [narrow, with_pins(free, [pin("out", "0000 0000 1000 kkkk")])] {
      stdout = printed_by("", input)
      expect stdout.contains("s          1      5           1      4        5  halted\n")
      expect stdout.ends_with("s: 7\n")
    }

    expect run_command("", input: free).stdout.ends_with("s: 900\n")
  })
}

test "code that a sample copies runs only in room that was set aside" with scenarios {
  list = [
    instruction("ld", "load", [2], fixed("unsigned", 4)),
    instruction("st", "store", [2], fixed("unsigned", 4)),
    instruction("j", "jump", [], fixed("unsigned", 4)),
    halt,
  ]
  copying = `{"op": "ld", "args": ["r1", "stop"]}, {"op": "st", "args": ["r1", "copy"]},`
    + ` {"op": "j", "args": ["copy"]}, {"label": "stop", "op": "halt"}, {"label": "copy"}`
  with_tool(() => {
    expect run_command("", input: design(list, [sample("s", [copying])])).stdout
      .contains("FAILED: left the program, at 0x0004\n")
    expect printed_by("", design(list, [sample("s", [copying, `{"words": [0]}`])]))
      .contains("halted\n")
  })
}

test "an extension word that its constant fits without is counted and run" with scenarios {
  input = design(
    [instruction("outk", "out", [], fixed("signed", 4)), halt],
    [sample("s", [`{"op": "outk", "args": ["end-9"]}, {"label": "end", "op": "halt"}`])],
  )
  with_tool(() => {
    stdout = printed_by("", input)
    expect stdout.contains("s          1      3           1      2        3  halted\n")
    expect stdout.contains(
      "1 with the minimum fields, and 1 with these.\n  No other widths need fewer."
    )
    expect stdout.ends_with("s: {65536 - 7}\n")
  })
}

table BadOffset | written: Str | problem: Str {
  below_zero    | "start-1"    | "the label is out of reach, as the unsigned constant -1 doesn't fit in sixteen bits"
  misspelled    | "tabel+1"    | `no label is named "tabel+1"`
  two_offsets   | "table+1+1"  | `no label is named "table+1+1"`
}

test "an offset that's out of reach or malformed is refused" with scenarios {
  with_tool(() => {
    for bad in BadOffset.all {
      input = design(
        [instruction("ld", "load", [4], fixed("unsigned", 4)), halt],
        [
          sample("s", [
            "\{\"label\": \"start\", \"op\": \"ld\", \"args\": [\"r1\", \"{bad.written}\"]}",
            `{"op": "halt"}, {"label": "table", "words": [1, 2, 3]}`,
          ]),
        ],
      )
      for option in ["", "--pins", "--image s"] {
        expect run_command(option, input: input)
          == refusal("sample \"s\", program[0]: {bad.problem}")
      }
    }
  })
}

const remedy = "; it assembles with the minimum fields, so try max_bits"

test "a refusal that the minimum fields would avoid says to try max_bits" with scenarios {
  lines: List<Text> = [
    `{"op": "out", "args": [900]}, {"op": "out", "args": [900]}`,
    `{"op": "out", "args": ["end-5"]}, {"label": "end", "op": "halt"}`,
  ]
  widened =
    design([instruction("out", "out", [], constant("unsigned", 4)), halt], [sample("s", lines)])
  narrow = design([instruction("out", "out", [], fixed("unsigned", 4)), halt], [sample("s", lines)])
  message = `sample "s", program[2]: the label is out of reach,`
    + " as the unsigned constant -1 doesn't fit in sixteen bits"
  with_tool(() => {
    for option in ["", "--pins", "--image s"] {
      expect run_command(option, input: widened) == refusal(message + remedy)
    }

    expect printed_by("", narrow).ends_with("s: 900 900 0\n")

    // max_bits can't narrow a pin.
    expect run_command("", input: with_pins(widened, [pin("out", "0000 00kk kkkk kkkk")]))
      == refusal(message)
  })
}

test "a sample that outgrows memory only with wider fields gets that remedy too" with scenarios {
  // Until `li` takes an extension word, each `out` takes one. The other sample widens `li`.
  list = [
    instruction("li", "move", [0], constant("unsigned", 4)),
    instruction("out", "out", [], fixed("signed", 4)),
    halt,
  ]
  li_900 = `{"op": "li", "args": ["r0", 900]}`
  out = `{"op": "out", "args": ["next-9"]}`
  message = `sample "full", program[4]: it ends past the 65,536 words of memory`
  with_tool(() => {
    for data_words in [65532, 65533] {
      full = sample("full", [li_900, `{"label": "next"}`, out, out, zeros(data_words)], weight: 0)
      input = design(list, [full, sample("s", [li_900])])
      expect run_command("--pins", input: input)
        == refusal(if data_words == 65532 { message + remedy } else { message })
    }
  })
}

// Numbers that widen the fields `a` and `b`, and offsets that need some of their extension words.
fn program_near_zero(edit rng: random.Rng) -> List<Text> {
  size = 2 + rng.below(5)
  lines = List.filled_by(size, _ => {
    operand = if rng.below(3) == 0 { "\"end-{size + rng.below(4)}\"" } else { "{rng.below(900)}" }
    "\{\"op\": \"{["a", "b"][rng.below(2)]}\", \"args\": [{operand}]}"
  })

  lines + [`{"label": "end"}`]
}

// Runs `--pins` with this constant for `a`, and for `b` too unless that's pinned at eight bits.
fn pins_for_a_and_b(field: Str, has_pin: Bool, records: [Text]) -> CommandResult {
  b_field = if has_pin { constant("unsigned", 4) } else { copy field }
  source =
    design([instruction("a", "out", [], field), instruction("b", "out", [], b_field)], records)
  input = if has_pin { with_pins(source, [pin("b", "1111 1111 kkkk kkkk")]) } else { source }
  run_command("--pins", input: input)
}

test "a refusal says to try max_bits exactly when that gets the refused sample through"
    with scenarios {
  set_time_limit(120s)
  var rng = random.new(26), remedies = 0, others = 0
  with_tool(() => {
    for _ in 0..300 {
      records = List.filled_by(2, at => sample("s{at}", program_near_zero(edit rng)))
      has_pin = rng.below(3) == 0
      result = pins_for_a_and_b(constant("unsigned", 4), has_pin, records)
      if result.exit_code == 0 { continue }

      refused =
        [0, 1].filter(at => result.stderr.contains("sample \"s{at}\"")).map(at => records[at])
      helps = pins_for_a_and_b(fixed("unsigned", 4), has_pin, refused).exit_code == 0
      expect refused.size == 1
      expect result.stderr.ends_with(
        if helps { "sixteen bits{remedy}\n" } else { "sixteen bits\n" }
      )
      if helps { remedies += 1 } else { others += 1 }
    }
  })

  expect remedies > 30 and others > 30
}

test "an endless sample shows 16 values and a count, and one that ends shows them all"
    with scenarios {
  list = [
    instruction("li", "move", [2], fixed("unsigned", 5)),
    instruction("dec", "add", [2], fixed("signed", 4)),
    instruction("bnz", "bne", [2], fixed("relative", 4)),
    instruction("out", "out", [2]),
    halt,
  ]
  out = `{"label": "top", "op": "out", "args": ["r1"]}`
  again = `{"op": "bnz", "args": ["r1", "top"]}`
  endless = design(list, [sample("s", [`{"op": "li", "args": ["r1", 1]}`, out, again])])
  twenty = design(list, [
    sample("s", [
      `{"op": "li", "args": ["r1", 20]}`,
      out,
      `{"op": "dec", "args": ["r1", -1]}`,
      again,
      `{"op": "halt"}`,
    ]),
  ])
  with_tool(() => {
    result = run_command("--max-steps 1000000", input: endless)
    expect result.exit_code == 3
    expect result.stdout.ends_with("s: {"1 ".repeat(16)}and 499,984 more\n")
    expect printed_by("--max-steps 1000000", twenty)
      .ends_with("s: 20 19 18 17 16 15 14 13 12 11 10 9 8 7 6 5 4 3 2 1\n")
  })
}
