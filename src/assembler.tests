import ./layouts { Kind }
import ./samples { Source, Use }
import ./wishes { ConstantField, Wish }

// A jump for each kind of constant, with the prefixes 0, 1 and 2.
fn jumps(width: Width) -> Encoding {
  list = Kind.all.map(kind => {
    Wish { name: kind.name, operation: :jump, constant: ConstantField { kind, min_bits: 0 } }
  })

  Encoding.of([], list, [width; 3]) else panic("three jumps fit")
}

fn jump(kind: Kind, source: Source) -> Line {
  :code(Use { wish: Int(kind), registers: [0; 3], constant: Constant { kind, source } })
}

fn padding(size: Size) -> Line { :words(List.filled(size, u16(0xeeee))) }

fn sample_of(take lines: List<Line>) -> Sample {
  Sample { name: "s", weight: 1, lines, expected_output: none }
}

test "one extension word can push a label out of another's reach" {
  near = sample_of([jump(:relative, :label(3)), padding(5), jump(:signed, :number(7)), padding(0)])
  expect assemble(near, jumps(4))
    == Image { words: [0x27, 0xeeee, 0xeeee, 0xeeee, 0xeeee, 0xeeee, 0x17], extension_words: 0 }

  far = sample_of([jump(:relative, :label(3)), padding(5), jump(:signed, :number(8)), padding(0)])
  expect assemble(far, jumps(4)) == Image {
    words: [0x28, 9, 0xeeee, 0xeeee, 0xeeee, 0xeeee, 0xeeee, 0x18, 8],
    extension_words: 2,
  }
}

test "two jumps that are short only if the other one is are both short" {
  lines = [
    jump(:relative, :label(3)),
    padding(5),
    jump(:unsigned, :label(4)),
    padding(7),
    padding(0),
  ]
  expect assemble(sample_of(lines), jumps(4)).extension_words == 0
}

test "a sample can fill memory, and no more" {
  expect assemble(sample_of([padding(65534), jump(:signed, :number(99))]), jumps(4)).words.size
    == 65536
  expect assemble(sample_of([padding(65535), jump(:signed, :number(99))]), jumps(4)) fails Mistake {
    place: `sample "s", program[1]`,
    problem: "it ends past the 65,536 words of memory",
  }
}

test "a label that no extension word reaches is refused" {
  expect assemble(sample_of([padding(32768), jump(:relative, :label(0))]), jumps(4)).words.last()
    == 0x8000
  expect assemble(sample_of([padding(32769), jump(:relative, :label(0))]), jumps(4)) fails Mistake {
    problem: "the label is out of reach, as the relative constant -32769 doesn't fit in sixteen bits",
    ..,
  }
}

type NarrowWidth = Int where 0 <= it <= 5

test "every jump, read back from the words, leads to its label" (
  targets: List<(Kind, u8)>,
  width: NarrowWidth,
) {
  lines = targets.map(((kind, target)) => jump(kind, :label(Int(target) % targets.size)))
  encoding = jumps(width)
  words = assemble(sample_of(lines), encoding).words

  var starts = List<Int>(), destinations = List<Int>(), address = 0
  while address < words.size {
    decoded = encoding.decode(words[address], words.get(address + 1) else 0) else panic("a jump")
    layout = encoding.layouts[decoded.wish]
    starts.push(address)
    destinations.push(
      decoded.operands.constant + if layout.kind == :relative { address } else { 0 }
    )
    address += 1 + Int(layout.is_extended(words[address]))
  }

  expect destinations == targets.map(((_, target)) => starts[Int(target) % targets.size])
}
