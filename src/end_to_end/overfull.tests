// The report of a list that doesn't fit, without pins and then with them.
import server/scenarios { CommandResult, run_command }
import ./running { refusal, with_tool }
import ./writing { constant, design, halt, instruction, pin, with_pins, zero_word }

const add = instruction("add", "add", [5, 5, 4])
const li = instruction("li", "move", [3], constant("signed", 10))
const mv = instruction("mv", "move", [8, 8])
const addi = instruction("addi", "add", [5, 5], constant("signed", 7))

fn expect_overfull(input: Str, stdout: Str) {
  with_tool(() => {
    expect run_command("", input: input) == CommandResult { exit_code: 1, stdout }
  })
}

test "a list that's one pattern over" with scenarios {
  stdout = """
    The list is over by 1 bit pattern.
    Its minimum fields need 32,769, and the unreserved space has 32,768.

      name  operand bits  patterns
      li              15    32,768
      halt             0         1

    """
  input = design([halt, instruction("li", "move", [3], constant("signed", 12))], reserved: [
    "1xxx xxxx xxxx xxxx",
  ])
  with_tool(() => {
    expect run_command("", input: input) == CommandResult { exit_code: 1, stdout }
  })
}

test "a list that's over only because the space is broken up" with scenarios {
  stdout = """
    The list is over by 16,384 bit patterns.
    Its minimum fields need 24,576, and the unreserved space has 32,768.
    The reserved patterns break up that space:
    instructions with at least 14 operand bits need 16,384 patterns, and free blocks that large have 0.

      name  operand bits  patterns
      add             14    16,384
      li              13     8,192

    """
  input = design([add, li], reserved: ["xx1x xxxx xxxx xxxx"])
  with_tool(() => {
    expect run_command("", input: input) == CommandResult { exit_code: 1, stdout }
  })
}

test "an instruction that's too large is named, and a reserved word isn't blamed" with scenarios {
  stdout = """
    The list is over by 131,072 bit patterns.
    addi has 17 operand bits, too many for a word, so none of its 131,072 patterns fits.
    The rest of the list fits.

      name  operand bits  patterns
      addi            17   131,072
      halt             0         1

    """
  expect_overfull(design([halt, addi], reserved: [zero_word]), stdout)
}

test "an instruction that's too large counts in full, even by itself" with scenarios {
  stdout = """
    The list is over by 131,072 bit patterns.
    addi has 17 operand bits, too many for a word, so none of its 131,072 patterns fits.

      name  operand bits  patterns
      addi            17   131,072

    """
  expect_overfull(design([addi]), stdout)
}

test "those that are too large are named in the list's order" with scenarios {
  stdout = """
    The list is over by 393,217 bit patterns.
    li has 17 operand bits, too many for a word, so none of its 131,072 patterns fits.
    add has 18 operand bits, too many for a word, so none of its 262,144 patterns fits.
    The rest of the list is over by 1 bit pattern.
    Its minimum fields need 65,537, and the unreserved space has 65,536.

      name  operand bits  patterns
      add             18   262,144
      li              17   131,072
      mv              16    65,536
      halt             0         1

    """
  wide_li = instruction("li", "move", [1], constant("unsigned", 16))
  wide_add = instruction("add", "add", [6, 6, 6])
  expect_overfull(design([mv, wide_li, halt, wide_add]), stdout)
}

test "reserved patterns are blamed for what they cost the rest of the list" with scenarios {
  stdout = """
    The list is over by 131,088 bit patterns.
    addi has 17 operand bits, too many for a word, so none of its 131,072 patterns fits.
    The rest of the list is over by 16 bit patterns.
    Its minimum fields need 17, and the unreserved space has 32,768.
    The reserved patterns break up that space:
    instructions with at least 1 operand bit need 16 patterns, and free blocks that large have 0.

      name  operand bits  patterns
      addi            17   131,072
      out              4        16
      halt             0         1

    """
  out = instruction("out", "out", [4])
  expect_overfull(design([addi, out, halt], reserved: ["xxxx xxxx xxxx xxx1"]), stdout)
}

test "the rest of the list can be both too many and broken up" with scenarios {
  stdout = """
    The list is over by 196,608 bit patterns.
    addi has 17 operand bits, too many for a word, so none of its 131,072 patterns fits.
    The rest of the list is over by 65,536 bit patterns.
    Its minimum fields need 65,537, and the unreserved space has 65,535.
    That alone is 2 too many. The reserved patterns break up that space:
    instructions with at least 16 operand bits need 65,536 patterns, and free blocks that large have 0.

      name  operand bits  patterns
      addi            17   131,072
      mv              16    65,536
      halt             0         1

    """
  expect_overfull(design([addi, mv, halt], reserved: [zero_word]), stdout)
}

test "sixteen operand bits aren't too large, whatever max_bits is" with scenarios {
  stdout = """
    The list is over by 65,536 bit patterns.
    Its minimum fields need 65,536, and the unreserved space has 65,535.
    That alone is 1 too many. The reserved patterns break up that space:
    instructions with at least 16 operand bits need 65,536 patterns, and free blocks that large have 0.

      name  operand bits  patterns
      addi            16    65,536

    """
  narrower = instruction("addi", "add", [5, 5], constant("signed", 6, max_bits: 12))
  expect_overfull(design([narrower], reserved: [zero_word]), stdout)
}

test "pins can break up the space, and the report says that rewiring would help" with scenarios {
  stdout = """
    The list is over by 32,768 bit patterns.
    Its unpinned minimum fields need 32,768, and the unreserved, unpinned space has 65,534.
    Pinned or reserved patterns break up that space:
    instructions with at least 15 operand bits need 32,768 patterns, and free blocks that large have 0.
    Without the pins, the list fits.

      name  operand bits  patterns
      add             15    32,768

    """
  source = design([instruction("nop", "nop"), halt, instruction("add", "add", [5, 5, 5])])
  expect_overfull(
    with_pins(source, [pin("nop", zero_word), pin("halt", "1111 1111 1111 1111")]),
    stdout,
  )
}

test "a list can be over without its pins too" with scenarios {
  stdout = """
    The list is over by 131,073 bit patterns.
    addi has 17 operand bits, too many for a word, so none of its 131,072 patterns fits.
    The rest of the list is over by 1 bit pattern.
    Its unpinned minimum fields need 16,385, and the unreserved, unpinned space has 16,384.
    Without the pins, the list is over by 131,072 bit patterns.

      name  operand bits  patterns
      addi            17   131,072
      ld              14    16,384
      halt             0         1

    """
  wide_li = instruction("li", "move", [4], constant("unsigned", 8))
  ld = instruction("ld", "load", [4, 4], constant("unsigned", 6))
  source = design([wide_li, addi, ld, halt], reserved: ["11xx xxxx xxxx xxxx"])
  expect_overfull(with_pins(source, [pin("li", "0kkk kkkk kkkk aaaa")]), stdout)
}

test "pinned instructions aren't the rest of the list" with scenarios {
  stdout = """
    The list is over by 131,072 bit patterns.
    addi has 17 operand bits, too many for a word, so none of its 131,072 patterns fits.
    Without the pins, the list is over by 131,072 bit patterns.

      name  operand bits  patterns
      addi            17   131,072

    """
  expect_overfull(with_pins(design([halt, addi]), [pin("halt", zero_word)]), stdout)
}

test "a pin is never dropped, even where that would lose less" with scenarios {
  stdout = """
    The list is over by 65,536 bit patterns.
    Its unpinned minimum fields need 65,536, and the unreserved, unpinned space has 65,535.
    That alone is 1 too many. Pinned or reserved patterns break up that space:
    instructions with at least 16 operand bits need 65,536 patterns, and free blocks that large have 0.
    Without the pins, the list is over by 1 bit pattern.

      name  operand bits  patterns
      mv              16    65,536

    """
  expect_overfull(with_pins(design([halt, mv]), [pin("halt", zero_word)]), stdout)
}

test "a bad pin is refused, even if the list is over" with scenarios {
  with_tool(() => {
    expect run_command("", input: with_pins(design([halt, addi], reserved: [zero_word]), [
      pin("halt", zero_word),
    ])) == refusal(`pin "halt": it shares a word with reserved[0]`)
  })
}
