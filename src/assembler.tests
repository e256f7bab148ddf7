import ./layouts { Kind }
import ./samples { Source, Use }
import ./wishes { ConstantField, Wish }

// A jump for each kind of constant, with the prefixes 0, 1 and 2.
fn jumps(width: Width) -> Encoding {
  list = Kind.all.map(kind => {
    Wish { name: kind.name, operation: :jump, constant: ConstantField { kind, min_bits: 0 } }
  })

  Encoding.of([], list, [width; 3]) else panic("three jumps fit")
}

fn jump(kind: Kind, source: Source) -> Line {
  :code(Use { wish: Int(kind), registers: [0; 3], constant: Constant { kind, source } })
}

fn padding(size: Size) -> Line { :words(List.filled(size, u16(0xeeee))) }

fn sample_of(take lines: List<Line>) -> Sample {
  Sample { name: "s", weight: 1, lines, expected_output: none }
}

test "one extension word can push a label out of another's reach" {
  near =
    sample_of([jump(:relative, :label(3, 0)), padding(5), jump(:signed, :number(7)), padding(0)])
  expect assemble(near, jumps(4))
    == Image { words: [0x27, 0xeeee, 0xeeee, 0xeeee, 0xeeee, 0xeeee, 0x17], extension_words: 0 }

  far = sample_of([
    jump(:relative, :label(3, 0)),
    padding(5),
    jump(:signed, :number(8)),
    padding(0),
  ])
  expect assemble(far, jumps(4)) == Image {
    words: [0x28, 9, 0xeeee, 0xeeee, 0xeeee, 0xeeee, 0xeeee, 0x18, 8],
    extension_words: 2,
  }
}

test "two jumps that are short only if the other one is are both short" {
  lines = [
    jump(:relative, :label(3, 0)),
    padding(5),
    jump(:unsigned, :label(4, 0)),
    padding(7),
    padding(0),
  ]
  expect assemble(sample_of(lines), jumps(4)).extension_words == 0
}

test "a sample can fill memory, and no more" {
  expect assemble(sample_of([padding(65534), jump(:signed, :number(99))]), jumps(4)).words.size
    == 65536
  expect assemble(sample_of([padding(65535), jump(:signed, :number(99))]), jumps(4)) fails Mistake {
    place: `sample "s", program[1]`,
    problem: "it ends past the 65,536 words of memory",
  }
}

test "a label that no extension word reaches is refused" {
  expect assemble(sample_of([padding(32768), jump(:relative, :label(0, 0))]), jumps(4)).words.last()
    == 0x8000
  expect assemble(
    sample_of([padding(32769), jump(:relative, :label(0, 0))]),
    jumps(4),
  ) fails Mistake {
    problem: "the label is out of reach, as the relative constant -32769 doesn't fit in sixteen bits",
    ..,
  }
}

fn words_of(take lines: List<Line>) -> List<u16> { assemble(sample_of(lines), jumps(4)).words }

test "an offset counts words, from where its label ends up" {
  lines = [
    jump(:unsigned, :label(2, 11)),
    jump(:unsigned, :label(2, 13)),
    jump(:relative, :label(1, -2)),
  ]
  expect words_of(lines) == [0x0e, 0x0f, 16, 0x2c]
}

test "a constant that another's extension word brings into its field takes none" {
  large = jump(:signed, :number(99))
  expect words_of([jump(:unsigned, :label(2, -3)), large, padding(0)]) == [0x00, 0x18, 99]
  expect words_of([jump(:signed, :label(2, -10)), large, padding(0)]) == [0x19, 0x18, 99]
  expect words_of([jump(:relative, :label(2, -10)), large, padding(0)]) == [0x29, 0x18, 99]
  expect words_of([large, jump(:relative, :label(0, 9))]) == [0x18, 99, 0x27]
}

test "a constant that fits only with its own extension word keeps that word" {
  expect words_of([jump(:signed, :label(1, -9)), padding(0)]) == [0x18, u16.wrap(-7)]
  expect words_of([jump(:unsigned, :label(1, -2)), padding(0)]) == [0x0f, 0]
}

table Edge         | kind: Kind | offset: Int | step: Int | value: Int {
  lowest_unsigned  | :unsigned  | -2          | -1        | 0
  highest_unsigned | :unsigned  | 65533       | 1         | 65535
  lowest_signed    | :signed    | -32770      | -1        | -32768
  highest_signed   | :signed    | 32765       | 1         | 32767
  lowest_relative  | :relative  | -32768      | -1        | -32768
  highest_relative | :relative  | 32767       | 1         | 32767
}

test "an offset reaches the end of its kind's range, and doesn't wrap around" {
  edge = each(Edge.all)
  last_word = words_of([padding(2), jump(edge.kind, :label(1, edge.offset))]).last()
  expect last_word == u16.wrap(edge.value)

  beyond = samples.out_of_range(edge.kind, edge.value + edge.step)
  problem = "the label is out of reach, as {beyond}"
  expect words_of([padding(2), jump(edge.kind, :label(1, edge.offset + edge.step))]) fails Mistake {
    place: `sample "s", program[1]`,
    problem,
  }
}

type NarrowWidth = Int where 0 <= it <= 5

test "every jump, read back from the words, leads to its label" (
  targets: List<(Kind, u8)>,
  width: NarrowWidth,
) {
  lines = targets.map(((kind, target)) => jump(kind, :label(Int(target) % targets.size, 0)))
  (starts, destinations) = read_back(lines, width)
  expect destinations == targets.map(((_, target)) => starts[Int(target) % targets.size])
}

type SmallOffset = Int where -40 <= it <= 40

test "every jump with an offset leads that many words from its label" (
  targets: List<(Kind, u8, SmallOffset)>,
  width: NarrowWidth,
) {
  // An unsigned offset goes back no further than the count of lines, so that it stays in reach.
  jumped = targets.map(((kind, number, offset)) => {
    target = Int(number) % targets.size
    (kind, target, if kind == :unsigned { max(offset, -target) } else { offset })
  })

  lines = jumped.map(((kind, target, offset)) => jump(kind, :label(target, offset)))
  (starts, destinations) = read_back(lines, width)
  expect destinations == jumped.map(((_, target, offset)) => starts[target] + offset)
}

// Assembles the jumps, and decodes the words to find where each one starts and where it leads.
fn read_back(take lines: List<Line>, width: Width) -> (List<Int>, List<Int>) {
  encoding = jumps(width)
  words = assemble(sample_of(lines), encoding).words

  var starts = List<Int>(), destinations = List<Int>(), address = 0
  while address < words.size {
    decoded = encoding.decode(words[address], words.get(address + 1) else 0) else panic("a jump")
    layout = encoding.layouts[decoded.wish]
    starts.push(address)
    destinations.push(
      decoded.operands.constant + if layout.kind == :relative { address } else { 0 }
    )
    address += 1 + Int(layout.is_extended(words[address]))
  }

  (starts, destinations)
}
