// Pins, from printing them to pasting them into a design that has grown.
import json
import random
import server/scenarios { CommandResult, run_command }
import ../pins { PinRecord }
import ./running { printed_by, printed_pattern, with_tool }
import ./writing {
  constant, countdown, design, halt, instruction, pasted, pin, risc, sample, with_pins, zero_word,
}

// The instructions and the reserved pattern of examples/countdown.json.
const countdown_list = [
  instruction("li", "move", [4], constant("unsigned", 4)),
  instruction("addi", "add", [4, 4], constant("signed", 4)),
  instruction("bnz", "bne", [4], constant("relative", 8)),
  instruction("out", "out", [4]),
  halt,
]

const top_quarter = "11xx xxxx xxxx xxxx"

// Counts down from three steps. With a step of 300, it's the example's sample.
fn countdown_by(step: Int) -> Text {
  program = [
    "\{\"op\": \"li\", \"args\": [\"r1\", {3 * step}]}",
    `{"label": "loop", "op": "out", "args": ["r1"]}`,
    "\{\"op\": \"addi\", \"args\": [\"r1\", \"r1\", {-step}]}",
    `{"op": "bnz", "args": ["r1", "loop"]}, {"op": "halt"}`,
  ]
  sample("countdown", program, output: [3 * step, 2 * step, step])
}

// examples/risc.json, with this sample ahead of its own.
fn risc_with(first_sample: Str) -> Text {
  (before, some(others)) = risc.utf8_lossy().cut_text(`"samples": [`) else panic("it has samples")
  "{before}\"samples\": [{first_sample}, {others}"
}

// The records of some instructions, and of a sample that uses only those. Its labels and numbers
// compete for the widths.
data Part { instructions: List<Text>, sample: Text }

fn random_part(name: Str, edit rng: random.Rng) -> Part {
  count = 1 + rng.below(4)
  instructions = List.filled_by(count, at => {
    kind = ["unsigned", "signed", "relative"][rng.below(3)]
    instruction("{name}{at}", "move", [4 + rng.below(5)], constant(kind, rng.below(3)))
  })

  size = 1 + rng.below(30)
  lines = List.filled_by(size, at => {
    operand = if rng.below(2) == 0 {
      "{rng.below(1 << rng.below(10))}"
    } else {
      "\"at{rng.below(size)}\""
    }

    args = "[\"r{rng.below(16)}\", {operand}]"
    "\{\"label\": \"at{at}\", \"op\": \"{name}{rng.below(count)}\", \"args\": {args}}"
  })

  Part { instructions, sample: sample(name, lines, weight: rng.below(9)) }
}

fn records_in(list: Str) -> List<PinRecord> { json.decode_strict<List<PinRecord>>(list) }

test "pinned instructions keep their layouts, and the others go around them" with scenarios {
  stdout = """
    Layouts
      name  operation  layout               pinned  patterns  constant  bits  added  in one word
      li    move       0001 kkkk kkkk aaaa  yes        4,096  unsigned     8     +4  0 to 254
      addi  add        0010 kkkk bbbb aaaa  no         4,096  signed       4     +0  -7 to 7
      bnz   bne        0011 kkkk kkkk aaaa  no         4,096  relative     8     +0  -127 to 127
      out   out        0000 0000 0001 aaaa  no            16
      halt  halt       0000 0000 0000 0000  yes            1

      a, b and c are the registers, in order, and k is the constant. An extension word
      follows if k is 11...1 in an unsigned field, or 10...0 in any other.

    Opcode space
      assigned   12,305  18.8%
      reserved   16,384  25.0%
      remaining  36,847  56.2%

    Remaining blocks
      01xx xxxx xxxx xxxx  16,384  room for 14 operand bits
      10xx xxxx xxxx xxxx  16,384  room for 14 operand bits
      0000 1xxx xxxx xxxx   2,048  room for 11 operand bits
      0000 01xx xxxx xxxx   1,024  room for 10 operand bits
      0000 001x xxxx xxxx     512  room for 9 operand bits
      0000 0001 xxxx xxxx     256  room for 8 operand bits
      0000 0000 1xxx xxxx     128  room for 7 operand bits
      0000 0000 01xx xxxx      64  room for 6 operand bits
      0000 0000 001x xxxx      32  room for 5 operand bits
      0000 0000 0000 1xxx       8  room for 3 operand bits
      0000 0000 0000 01xx       4  room for 2 operand bits
      0000 0000 0000 001x       2  room for 1 operand bit
      0000 0000 0000 0001       1  room for 0 operand bits

    Samples
      name       weight  words  extensions  steps  fetches  result
      countdown       1      7           2     11       15  halted, with the expected output

      Extension words, by weight: 2 with the minimum fields, and 2 with these.
      No other widths that keep the pins need fewer.

    Output
      countdown: 300 200 100

    """
  source = design(countdown_list, [countdown_by(100)], reserved: [top_quarter])
  input = with_pins(source, [pin("halt", zero_word), pin("li", "0001 kkkk kkkk aaaa")])
  with_tool(() => {
    expect run_command("", input: input) == CommandResult { stdout }
  })
}

test "added bits and the minimum fields go by min_bits, and not by the pin" with scenarios {
  with_tool(() => {
    stdout = run_command("", input: with_pins(countdown, [pin("li", "00kk kkkk kkkk aaaa")])).stdout
    expect stdout.contains("yes       16,384  unsigned    10     +6")
    expect stdout.contains("2 with the minimum fields, and 1 with these.")
  })
}

test "an empty list of pins is the same as none" with scenarios {
  with_tool(() => {
    for source in [
      countdown.utf8_lossy(),
      design([instruction("mv", "move", [8, 8])], reserved: [zero_word]),
    ] {
      expect run_command("", input: with_pins(source, [])) == run_command("", input: source)
    }
  })
}

test "--pins prints every instruction's pin, in the list's order" with scenarios {
  stdout = """
    [
      \{"name": "li", "layout": "10kk kkkk kkkk aaaa"},
      \{"name": "addi", "layout": "0000 kkkk bbbb aaaa"},
      \{"name": "bnz", "layout": "0001 kkkk kkkk aaaa"},
      \{"name": "out", "layout": "0010 0000 0000 aaaa"},
      \{"name": "halt", "layout": "0010 0000 0001 0000"}
    ]

    """
  with_tool(() => {
    expect run_command("--pins", input: countdown) == CommandResult { stdout }
    expect run_command("--pins", input: pasted(countdown, stdout)) == CommandResult { stdout }
    expect run_command("--pins", input: design([])) == CommandResult { stdout: "[]\n" }
  })
}

test "what --pins prints can be pasted in, whatever an instruction's name is" with scenarios {
  source = design([instruction(` \"é\\ {😀} `, "halt")])
  with_tool(() => {
    stdout = run_command("--pins", input: source).stdout
    expect run_command("--pins", input: pasted(source, stdout)) == CommandResult { stdout }
  })
}

test "pins keep the example's layouts when a sample is added" with scenarios {
  changed = risc_with(sample("new", [`{"op": "li", "args": ["r1", 500]}, {"op": "halt"}`]))
  with_tool(() => {
    wired = run_command("--pins", input: risc).stdout
    moved =
      run_command("--pins", input: changed).stdout.lines().count(line => not wired.contains(line))
    expect moved == 15
    expect run_command("--pins", input: pasted(changed, wired)).stdout == wired
  })
}

test "--image prints a sample's words, with its extension words and data" with scenarios {
  blink: List<Text> = [
    `{"label": "top", "op": "addi", "args": ["r2", "r2", -100]}, {"op": "out", "args": ["r2"]}`,
    `{"op": "j", "args": ["top"]}, {"words": [-2, 171]}`,
  ]
  changed = design(
    [instruction("j", "jump", [], constant("relative", 4))] + countdown_list,
    [countdown_by(300), sample("blink", blink, weight: 50)],
    reserved: [top_quarter],
  )
  with_tool(() => {
    input = pasted(changed, run_command("--pins", input: countdown).stdout)
    expect run_command("--image blink", input: input)
      == CommandResult { stdout: "0822\nff9c\n2002\n202d\nfffe\n00ab\n" }
    expect run_command("--image countdown", input: input)
      == CommandResult { stdout: "b841\n2001\n0811\nfed4\n1fd1\n2010\n" }
  })
}

test "pasted pins keep each layout and image, also when more is added to the design"
    with scenarios {
  set_time_limit(120s)
  var rng = random.new(16), moved_rounds = 0
  with_tool(() => {
    for _ in 0..60 {
      (wired, added) = (random_part("wired", edit rng), random_part("added", edit rng))

      // A quarter of the space is held back for what's added.
      quarter = "{rng.below(2)}{rng.below(2)}xx xxxx xxxx xxxx"
      source = design(wired.instructions, [wired.sample], reserved: [quarter])
      (list, image) = (printed_by("--pins", source), printed_by("--image wired", source))
      expect printed_by("--pins", pasted(source, list)) == list
      expect printed_by("--image wired", pasted(source, list)) == image

      larger = design(added.instructions + wired.instructions, [added.sample, wired.sample])
      moved_rounds += Int(printed_by("--image wired", larger) != image)
      expect printed_by("--image wired", pasted(larger, list)) == image

      // What's added gets what it would by itself, if the pinned patterns were reserved.
      taken = records_in(list)
        .map(record => { "{printed_pattern(record.layout) else panic("a layout")}" })

      alone = design(added.instructions, [added.sample], reserved: taken)
      expect records_in(printed_by("--pins", pasted(larger, list)))
        == records_in(printed_by("--pins", alone)) + records_in(list)
    }
  })

  expect moved_rounds > 30
}
