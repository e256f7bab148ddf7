// How the samples run, and what the report says of them.
import server/scenarios { run_command }
import ./running { printed_by, with_tool }
import ./writing { constant, design, fixed, halt, instruction, risc, sample }

test "the example's samples get their known answers" with scenarios {
  with_tool(() => {
    result = run_command("", input: risc)
    expect result.exit_code == 0 and result.stdout.contains("No other widths need fewer.")
    expect result.stdout.contains("primes below 200: 46\n  crc-16: {0x29b1}\n")
  })
}

test "a sample that goes wrong is reported, and the exit code says so" with scenarios {
  list = [
    instruction("say", "out", [], constant("signed", 0)),
    instruction("again", "jump", [0]),
    halt,
  ]
  (say, stop) = (`{"op": "say", "args": [7]}`, `{"op": "halt"}`)
  endless = sample("s", [say, `{"op": "again", "args": ["r0"]}`])
  faults = [
    (sample("s", [say]), "left the program, at 0x0001"),
    (sample("s", [`{"words": [-1]}`]), "0xffff at 0x0000 is no instruction"),
    (endless, "still running at --max-steps"),
    (sample("s", [say, stop], output: [8]), "output[0] is 7, not 8"),
    (sample("s", [say, stop], output: []), "it output 1 value, not 0"),
  ]
  with_tool(() => {
    for (faulty, verdict) in faults {
      result = run_command("--max-steps 40", input: design(list, [faulty]))
      expect result.exit_code == 3 and result.stdout.contains("FAILED: {verdict}\n")
      expect result.stdout.ends_with("7 7 and 4 more\n") == (faulty == endless)
    }
  })
}

test "an endless sample shows 16 values and a count, and one that ends shows them all"
    with scenarios {
  list = [
    instruction("li", "move", [2], fixed("unsigned", 5)),
    instruction("dec", "add", [2], fixed("signed", 4)),
    instruction("bnz", "bne", [2], fixed("relative", 4)),
    instruction("out", "out", [2]),
    halt,
  ]
  out = `{"label": "top", "op": "out", "args": ["r1"]}`
  again = `{"op": "bnz", "args": ["r1", "top"]}`
  endless = design(list, [sample("s", [`{"op": "li", "args": ["r1", 1]}`, out, again])])
  twenty = design(list, [
    sample("s", [
      `{"op": "li", "args": ["r1", 20]}`,
      out,
      `{"op": "dec", "args": ["r1", -1]}`,
      again,
      `{"op": "halt"}`,
    ]),
  ])
  with_tool(() => {
    result = run_command("--max-steps 1000000", input: endless)
    expect result.exit_code == 3
    expect result.stdout.ends_with("s: {"1 ".repeat(16)}and 499,984 more\n")
    expect printed_by("--max-steps 1000000", twenty)
      .ends_with("s: 20 19 18 17 16 15 14 13 12 11 10 9 8 7 6 5 4 3 2 1\n")
  })
}

test "code that a sample copies runs only in room that was set aside" with scenarios {
  list = [
    instruction("ld", "load", [2], fixed("unsigned", 4)),
    instruction("st", "store", [2], fixed("unsigned", 4)),
    instruction("j", "jump", [], fixed("unsigned", 4)),
    halt,
  ]
  copying = `{"op": "ld", "args": ["r1", "stop"]}, {"op": "st", "args": ["r1", "copy"]},`
    + ` {"op": "j", "args": ["copy"]}, {"label": "stop", "op": "halt"}, {"label": "copy"}`
  with_tool(() => {
    expect run_command("", input: design(list, [sample("s", [copying])])).stdout
      .contains("FAILED: left the program, at 0x0004\n")
    expect printed_by("", design(list, [sample("s", [copying, `{"words": [0]}`])]))
      .contains("halted\n")
  })
}
