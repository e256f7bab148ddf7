// The command's input and options. What it prints for a design is tested in end_to_end/, by topic.
import tasks
import server/scenarios { CommandResult, run_command }
import ./end_to_end/running { printed_by, refusal, with_tool }
import ./end_to_end/writing {
  constant, design, halt, instruction, pin, risc, sample, with_pins, zeros,
}

const mv = instruction("mv", "move", [8, 8])
const j = instruction("j", "jump", [], constant("relative", 4))
const spin = sample("s", [`{"label": "top", "op": "j", "args": ["top"]}`])
const empty = sample("t", [])

// The options that print something in place of the report.
const replacements = ["--pins", "--image s"]

const requests = ["", "--pins", "--image s", "--image t", "--image=t"]

test "input that can't be used is refused" with scenarios {
  with_tool(() => {
    expect run_command("x") == refusal(`"x": no such file or folder`)
    expect run_command("", input: "\n" + design([], reserved: ["1111"]))
      == refusal(`line 2: "reserved[0]": must be sixteen of 0, 1 and x`)
    expect run_command("", input: design([halt, halt], reserved: ["0000 0000 0000 0000"]))
      == refusal(`instruction "halt": that name is used twice`)
  })
}

test "a misspelled field is refused by name" with scenarios {
  li = instruction("li", "move", [4], `{"kind": "signed", "min_bits": 4, "max_bit": 8}`)
  with_tool(() => {
    result = run_command("", input: design([li]))
    expect result.exit_code == 2 and result.stdout == ""
    expect result.stderr.contains("max_bit isn't allowed here")
  })
}

test "an empty list in a design is the same as none" with scenarios {
  spelled_out = `{"reserved": [], "samples": [],`
    + ` "instructions": [{"name": "halt", "operation": "halt", "register_bits": []}]}`
  with_tool(() => {
    expect printed_by("", spelled_out) == printed_by("", design([halt]))
  })
}

test "a damaged design gets a report or a message" (changes: [(u16, u8); 2]) {
  var source = copy risc
  for (position, byte) in changes {
    // Changing a digit usually leaves good JSON, so that the damage gets past the parser.
    from = Int(position) % source.size
    at = from + (source[from..].find_where(each => each.is_digit()) else 0)
    source[at] = if byte < 200 { '0' + byte % 10 } else { byte }
  }

  tasks.isolated(limits: tasks.Limits { cpu: :total(20s) }, () => {
    _ = examine(Design.read(source), :report(5000)) catch Mistake(_) {}
  })
}

test "an option runs no sample" with scenarios {
  input = design([halt, j], [spin, empty])
  with_tool(() => {
    expect run_command("--max-steps 9", input: input).exit_code == 3
    for option in replacements {
      expect run_command("{option} --max-steps 1000000000000", input: input).exit_code == 0
    }
  })
}

test "an option refuses a design that the report would refuse" with scenarios {
  too_long = design([halt, j], [spin, sample("t", [zeros(65537)])])
  shift = instruction("shift", "shl", [3, 3], constant("unsigned", 3, max_bits: 4))
  too_wide = with_pins(design([shift]), [pin("shift", "0000 0kkk kkbb baaa")])
  with_tool(() => {
    for option in replacements {
      expect run_command(option, input: too_long)
        == refusal(`sample "t", program[0]: it ends past the 65,536 words of memory`)
      expect run_command(option, input: too_wide)
        == refusal(`pin "shift": it has 5 bits of k, but min_bits is 3 and max_bits is 4`)
    }
  })
}

test "with an option, the report of a list that's over goes to standard error" with scenarios {
  input = design([instruction("mövé 😀", "move", [8, 8]), j], [spin, empty])
  with_tool(() => {
    stderr = run_command("", input: input).stdout
    expect stderr.starts_with("The list is over by 16 bit patterns.")
    for option in replacements {
      expect run_command(option, input: input) == CommandResult { exit_code: 1, stderr }
    }
  })
}

test "an image is the words that the report's run starts from" {
  example = Design.read(risc)
  results = trials.run_samples(example, fitting.fit(example).encoding, 10_000_000)
  for trial in results {
    expect examine(example, :image(trial.sample.name)).report
        .lines()
        .map(line => line.parse_digits(16))
      == trial.image.words.map(word => some(Int(word)))
  }
}

test "a sample with no words has an empty image" with scenarios {
  input = design([halt, j], [spin, sample("-é", [])])
  with_tool(() => {
    expect run_command("--image -é", input: input) == CommandResult {}
  })
}

test "--image names exactly one sample, without --pins, even if the list is over" with scenarios {
  with_tool(() => {
    for first in [halt, mv] {
      input = design([first, j], [spin, empty])
      expect run_command("--image S", input: input)
        == refusal(`sample "S": no sample has that name`)
      expect run_command("--image s", input: design([first, j], [spin, sample("s", [])]))
        == refusal(`sample "s": 2 samples have that name`)
      expect run_command("--pins --image s", input: input)
        == refusal("--pins and --image can't be given together")
    }
  })
}

test "a second --image is refused, even if the list is over" with scenarios {
  with_tool(() => {
    for first in [halt, mv] {
      expect run_command("--image s --image t", input: design([first, j], [spin, empty]))
        == refusal("--image can't be given more than once")
    }
  })
}

test "the help doesn't offer to repeat --image, and the last --max-steps counts" with scenarios {
  with_tool(() => {
    expect printed_by("--help", "").contains("in hex, in place of the report\n")
    expect run_command(
      "--max-steps 5 --max-steps 7",
      input: design([halt, j], [spin, empty]),
    ).stdout.contains("7        7  FAILED: still running")
  })
}

test "whatever options are put together, all that they ask for is printed, or they're refused"
    with scenarios {
  input = design([halt, j], [spin, sample("t", [`{"words": [43981]}`])])
  options = [each(requests), each(requests), each(requests)].filter(option => option != "")
  with_tool(() => {
    result = run_command("--max-steps 9 {options.join(" ")}".trim(), input: input)
    if result.exit_code == 2 {
      expect options.size > 1 and result.stdout == "" and result.stderr.contains("--image")
    } else {
      for option in options { expect result.stdout.contains(printed_by(option, input)) }
    }
  })
}
