// Labels with offsets: where they lead, and which take an extension word.
import server/scenarios { run_command }
import ./running { printed_by, refusal, with_tool }
import ./writing { constant, design, fixed, halt, instruction, pasted, pin, sample, with_pins }

table BadOffset | written: Str | problem: Str {
  below_zero    | "start-1"    | "the label is out of reach, as the unsigned constant -1 doesn't fit in sixteen bits"
  misspelled    | "tabel+1"    | `no label is named "tabel+1"`
  two_offsets   | "table+1+1"  | `no label is named "table+1+1"`
}

fn expect_image(instructions: [Text], lines: [Text], words: Str) {
  input = design(instructions, [sample("s", lines)])
  with_tool(() => {
    expect printed_by("--image s", input) == words.replace(" ", "\n") + "\n"
    expect printed_by("--image s", pasted(input, printed_by("--pins", input)))
      == printed_by("--image s", input)
  })
}

test "offsets read the middle and the end of a table, and count when widths are chosen"
    with scenarios {
  list = [
    instruction("ld", "load", [4], constant("unsigned", 3)),
    instruction("out", "out", [4]),
    halt,
  ]
  input = design(list, [
    sample("s", [
      `{"op": "ld", "args": ["r1", "table+2"]}, {"op": "out", "args": ["r1"]}`,
      `{"op": "ld", "args": ["r1", "end-1"]}, {"op": "out", "args": ["r1"]}, {"op": "halt"}`,
      `{"label": "table", "words": [10, 20, 30, 40]}, {"label": "end"}`,
    ]),
  ])
  ending = """
    Samples
      name  weight  words  extensions  steps  fetches  result
      s          1      9           0      5        5  halted

      Extension words, by weight: 2 with the minimum fields, and 0 with these.
      No other widths need fewer.

    Output
      s: 30 40

    """
  with_tool(() => {
    stdout = printed_by("", input)
    expect stdout.contains("0000 0000 kkkk aaaa       256  unsigned     4     +1  0 to 14\n")
    expect stdout.ends_with(ending)

    pinned = with_pins(input, [pin("ld", "1111 1111 1kkk aaaa")])
    expect printed_by("", pinned).ends_with("s: 30 40\n")
    expect printed_by("--image s", pinned).starts_with("fff1\n0009\n")
  })
}

test "an offset takes an extension word if its field can't hold the value" with scenarios {
  lines: List<Text> = [
    `{"op": "ld", "args": ["r1", "table+10"]}, {"op": "ld", "args": ["r2", "table+12"]}`,
    `{"op": "halt"}, {"label": "table", "words": [7]}`,
  ]
  expect_image(
    [instruction("ld", "load", [4], fixed("unsigned", 4)), halt],
    lines,
    "00e1 00f2 0010 0100 0007",
  )
}

test "signed and relative constants take offsets, even to a place outside the sample"
    with scenarios {
  list = [
    instruction("la", "move", [4], fixed("relative", 4)),
    instruction("li", "move", [4], fixed("signed", 4)),
    instruction("j", "jump", [], fixed("relative", 4)),
    halt,
  ]
  lines: List<Text> = [
    `{"label": "start", "op": "li", "args": ["r1", "start-1"]}, {"op": "li", "args": ["r2", 1000]}`,
    `{"label": "loop", "op": "la", "args": ["r3", "text+1"]}, {"op": "j", "args": ["loop-2"]}`,
    `{"op": "halt"}, {"label": "text", "words": [72, 105]}`,
  ]
  expect_image(list, lines, "01f1 0182 03e8 0043 020d 0210 0048 0069")
}

test "a label with a sign in it is still that label" with scenarios {
  lines: List<Text> = [
    `{"op": "outk", "args": ["row-1"]}, {"op": "outk", "args": ["row-1+1"]}`,
    `{"op": "outk", "args": ["row-2"]}, {"op": "outk", "args": ["row+0"]}, {"op": "halt"}`,
    `{"label": "row", "words": [1, 2, 3]}, {"label": "row-1", "words": [4, 5]}`,
  ]
  outk = instruction("outk", "out", [], fixed("unsigned", 8))
  expect_image([outk, halt], lines, "0008 0009 0003 0005 0100 0001 0002 0003 0004 0005")
}

test "of three constants in doubt, the image extends just the one that can't fit" with scenarios {
  lines: List<Text> = [
    `{"op": "s", "args": ["end-11"]}, {"op": "s", "args": ["end-12"]}`,
    `{"op": "s", "args": ["end-11"]}, {"label": "end", "op": "halt"}`,
  ]
  list = [instruction("s", "out", [], fixed("signed", 4)), halt]
  expect_image(list, lines, "0009 0008 fff8 0009 0010")
}

test "the image keeps an extension word that brings its own constant in" with scenarios {
  list = [instruction("s", "out", [], fixed("signed", 4)), halt]
  expect_image(
    list,
    [`{"op": "s", "args": ["end-9"]}, {"label": "end", "op": "halt"}`],
    "0008 fff9 0010",
  )
}

test "an extension word that its constant fits without is counted and run" with scenarios {
  input = design(
    [instruction("outk", "out", [], fixed("signed", 4)), halt],
    [sample("s", [`{"op": "outk", "args": ["end-9"]}, {"label": "end", "op": "halt"}`])],
  )
  with_tool(() => {
    stdout = printed_by("", input)
    expect stdout.contains("s          1      3           1      2        3  halted\n")
    expect stdout.contains(
      "1 with the minimum fields, and 1 with these.\n  No other widths need fewer."
    )
    expect stdout.ends_with("s: {65536 - 7}\n")
  })
}

test "an offset can name an extension word, so that a sample can patch it" with scenarios {
  list = [
    instruction("li", "move", [4], fixed("unsigned", 4)),
    instruction("st", "store", [4], fixed("unsigned", 4)),
    instruction("outk", "out", [], fixed("unsigned", 4)),
    halt,
  ]
  input = design(list, [
    sample("s", [
      `{"op": "li", "args": ["r1", 900]}, {"op": "st", "args": ["r1", "show+1"]}`,
      `{"label": "show", "op": "outk", "args": [500]}, {"op": "halt"}`,
    ]),
  ])
  with_tool(() => {
    stdout = printed_by("", input)
    expect stdout.contains("s          1      6           2      4        6  halted\n")
    expect stdout.ends_with("s: 900\n")
  })
}

test "widening can remove the word that a patch is for, and max_bits or a pin keeps it"
    with scenarios {
  list = [
    instruction("li", "move", [2], fixed("unsigned", 4)),
    instruction("st", "store", [2], fixed("unsigned", 4)),
  ]
  lines: List<Text> = [
    `{"op": "li", "args": ["r1", 7]}, {"op": "st", "args": ["r1", "show+1"]}`,
    `{"label": "show", "op": "out", "args": [900]}, {"label": "end", "op": "halt"}`,
  ]
  narrow =
    design(list + [instruction("out", "out", [], fixed("unsigned", 4)), halt], [sample("s", lines)])
  free = design(list + [instruction("out", "out", [], constant("unsigned", 4)), halt], [
    sample("s", lines),
  ])
  with_tool(() => {
    for input in [narrow, with_pins(free, [pin("out", "0000 0000 1000 kkkk")])] {
      stdout = printed_by("", input)
      expect stdout.contains("s          1      5           1      4        5  halted\n")
      expect stdout.ends_with("s: 7\n")
    }

    expect run_command("", input: free).stdout.ends_with("s: 900\n")
  })
}

test "an offset that's out of reach or malformed is refused" with scenarios {
  with_tool(() => {
    for bad in BadOffset.all {
      input = design(
        [instruction("ld", "load", [4], fixed("unsigned", 4)), halt],
        [
          sample("s", [
            "\{\"label\": \"start\", \"op\": \"ld\", \"args\": [\"r1\", \"{bad.written}\"]}",
            `{"op": "halt"}, {"label": "table", "words": [1, 2, 3]}`,
          ]),
        ],
      )
      for option in ["", "--pins", "--image s"] {
        expect run_command(option, input: input)
          == refusal("sample \"s\", program[0]: {bad.problem}")
      }
    }
  })
}
