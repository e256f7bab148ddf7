// When the refusal of a sample says to try max_bits.
import random
import server/scenarios { CommandResult, run_command }
import ./running { printed_by, refusal, with_tool }
import ./writing { constant, design, fixed, halt, instruction, pin, sample, with_pins, zeros }

const remedy = "; it assembles with the minimum fields, so try max_bits"

// Numbers that widen the fields `a` and `b`, and offsets that need some of their extension words.
fn program_near_zero(edit rng: random.Rng) -> List<Text> {
  size = 2 + rng.below(5)
  lines = List.filled_by(size, _ => {
    operand = if rng.below(3) == 0 { "\"end-{size + rng.below(4)}\"" } else { "{rng.below(900)}" }
    "\{\"op\": \"{["a", "b"][rng.below(2)]}\", \"args\": [{operand}]}"
  })

  lines + [`{"label": "end"}`]
}

// Runs `--pins` with this constant for `a`, and for `b` too unless that's pinned at eight bits.
fn pins_for_a_and_b(field: Str, has_pin: Bool, records: [Text]) -> CommandResult {
  b_field = if has_pin { constant("unsigned", 4) } else { copy field }
  source =
    design([instruction("a", "out", [], field), instruction("b", "out", [], b_field)], records)
  input = if has_pin { with_pins(source, [pin("b", "1111 1111 kkkk kkkk")]) } else { source }
  run_command("--pins", input: input)
}

test "a refusal that the minimum fields would avoid says to try max_bits" with scenarios {
  lines: List<Text> = [
    `{"op": "out", "args": [900]}, {"op": "out", "args": [900]}`,
    `{"op": "out", "args": ["end-5"]}, {"label": "end", "op": "halt"}`,
  ]
  widened =
    design([instruction("out", "out", [], constant("unsigned", 4)), halt], [sample("s", lines)])
  narrow = design([instruction("out", "out", [], fixed("unsigned", 4)), halt], [sample("s", lines)])
  message = `sample "s", program[2]: the label is out of reach,`
    + " as the unsigned constant -1 doesn't fit in sixteen bits"
  with_tool(() => {
    for option in ["", "--pins", "--image s"] {
      expect run_command(option, input: widened) == refusal(message + remedy)
    }

    expect printed_by("", narrow).ends_with("s: 900 900 0\n")

    // max_bits can't narrow a pin.
    expect run_command("", input: with_pins(widened, [pin("out", "0000 00kk kkkk kkkk")]))
      == refusal(message)
  })
}

test "a sample that outgrows memory only with wider fields gets that remedy too" with scenarios {
  // Until `li` takes an extension word, each `out` takes one. The other sample widens `li`.
  list = [
    instruction("li", "move", [0], constant("unsigned", 4)),
    instruction("out", "out", [], fixed("signed", 4)),
    halt,
  ]
  li_900 = `{"op": "li", "args": ["r0", 900]}`
  out = `{"op": "out", "args": ["next-9"]}`
  message = `sample "full", program[4]: it ends past the 65,536 words of memory`
  with_tool(() => {
    for data_words in [65532, 65533] {
      full = sample("full", [li_900, `{"label": "next"}`, out, out, zeros(data_words)], weight: 0)
      input = design(list, [full, sample("s", [li_900])])
      expect run_command("--pins", input: input)
        == refusal(if data_words == 65532 { message + remedy } else { message })
    }
  })
}

test "a refusal says to try max_bits exactly when that gets the refused sample through"
    with scenarios {
  set_time_limit(120s)
  var rng = random.new(26), remedies = 0, others = 0
  with_tool(() => {
    for _ in 0..300 {
      records = List.filled_by(2, at => sample("s{at}", program_near_zero(edit rng)))
      has_pin = rng.below(3) == 0
      result = pins_for_a_and_b(constant("unsigned", 4), has_pin, records)
      if result.exit_code == 0 { continue }

      refused =
        [0, 1].filter(at => result.stderr.contains("sample \"s{at}\"")).map(at => records[at])
      helps = pins_for_a_and_b(fixed("unsigned", 4), has_pin, refused).exit_code == 0
      expect refused.size == 1
      expect result.stderr.ends_with(
        if helps { "sixteen bits{remedy}\n" } else { "sixteen bits\n" }
      )
      if helps { remedies += 1 } else { others += 1 }
    }
  })

  expect remedies > 30 and others > 30
}
