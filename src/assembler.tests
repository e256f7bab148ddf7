import random
import ./jumps { jump, padding, sample_of }
import ./layouts { Kind }
import ./wishes { ConstantField, Wish }

// A jump for each kind of constant, with the prefixes 0, 1 and 2.
fn encoding_of_jumps(width: Width) -> Encoding {
  list = Kind.all.map(kind => {
    Wish { name: kind.name, operation: :jump, constant: ConstantField { kind, min_bits: 0 } }
  })

  Encoding.of([], list, [width; 3]) else panic("three jumps fit")
}

test "one extension word can push a label out of another's reach" {
  near =
    sample_of([jump(:relative, :label(3, 0)), padding(5), jump(:signed, :number(7)), padding(0)])
  expect assemble(near, encoding_of_jumps(4))
    == Image { words: [0x27, 0xeeee, 0xeeee, 0xeeee, 0xeeee, 0xeeee, 0x17], extension_words: 0 }

  far = sample_of([
    jump(:relative, :label(3, 0)),
    padding(5),
    jump(:signed, :number(8)),
    padding(0),
  ])
  expect assemble(far, encoding_of_jumps(4)) == Image {
    words: [0x28, 9, 0xeeee, 0xeeee, 0xeeee, 0xeeee, 0xeeee, 0x18, 8],
    extension_words: 2,
  }
}

test "two jumps that are short only if the other one is are both short" {
  lines = [
    jump(:relative, :label(3, 0)),
    padding(5),
    jump(:unsigned, :label(4, 0)),
    padding(7),
    padding(0),
  ]
  expect assemble(sample_of(lines), encoding_of_jumps(4)).extension_words == 0
}

test "a sample can fill memory, and no more" {
  expect assemble(
    sample_of([padding(65534), jump(:signed, :number(99))]),
    encoding_of_jumps(4),
  ).words.size == 65536
  expect assemble(
    sample_of([padding(65535), jump(:signed, :number(99))]),
    encoding_of_jumps(4),
  ) fails Mistake {
    place: `sample "s", program[1]`,
    problem: "it ends past the 65,536 words of memory",
  }
}

test "a label that no extension word reaches is refused" {
  expect assemble(
    sample_of([padding(32768), jump(:relative, :label(0, 0))]),
    encoding_of_jumps(4),
  ).words.last() == 0x8000
  expect assemble(
    sample_of([padding(32769), jump(:relative, :label(0, 0))]),
    encoding_of_jumps(4),
  ) fails Mistake {
    problem: "the label is out of reach, as the relative constant -32769 doesn't fit in sixteen bits",
    ..,
  }
}

fn words_of(take lines: List<Line>) -> List<u16> {
  assemble(sample_of(lines), encoding_of_jumps(4)).words
}

test "an offset counts words, from where its label ends up" {
  lines = [
    jump(:unsigned, :label(2, 11)),
    jump(:unsigned, :label(2, 13)),
    jump(:relative, :label(1, -2)),
  ]
  expect words_of(lines) == [0x0e, 0x0f, 16, 0x2c]
}

test "a constant that another's extension word brings into its field takes none" {
  large = jump(:signed, :number(99))
  expect words_of([jump(:unsigned, :label(2, -3)), large, padding(0)]) == [0x00, 0x18, 99]
  expect words_of([jump(:signed, :label(2, -10)), large, padding(0)]) == [0x19, 0x18, 99]
  expect words_of([jump(:relative, :label(2, -10)), large, padding(0)]) == [0x29, 0x18, 99]
  expect words_of([large, jump(:relative, :label(0, 9))]) == [0x18, 99, 0x27]
}

test "a constant that fits only with its own extension word keeps that word" {
  expect words_of([jump(:signed, :label(1, -9)), padding(0)]) == [0x18, u16.wrap(-7)]
  expect words_of([jump(:unsigned, :label(1, -2)), padding(0)]) == [0x0f, 0]
}

table Edge         | kind: Kind | offset: Int | step: Int | value: Int {
  lowest_unsigned  | :unsigned  | -2          | -1        | 0
  highest_unsigned | :unsigned  | 65533       | 1         | 65535
  lowest_signed    | :signed    | -32770      | -1        | -32768
  highest_signed   | :signed    | 32765       | 1         | 32767
  lowest_relative  | :relative  | -32768      | -1        | -32768
  highest_relative | :relative  | 32767       | 1         | 32767
}

test "an offset reaches the end of its kind's range, and doesn't wrap around" {
  edge = each(Edge.all)
  last_word = words_of([padding(2), jump(edge.kind, :label(1, edge.offset))]).last()
  expect last_word == u16.wrap(edge.value)

  beyond = samples.out_of_range(edge.kind, edge.value + edge.step)
  problem = "the label is out of reach, as {beyond}"
  expect words_of([padding(2), jump(edge.kind, :label(1, edge.offset + edge.step))]) fails Mistake {
    place: `sample "s", program[1]`,
    problem,
  }
}

type NarrowWidth = Int where 0 <= it <= 5

test "every jump, read back from the words, leads to its label" (
  targets: List<(Kind, u8)>,
  width: NarrowWidth,
) {
  lines = targets.map(((kind, target)) => jump(kind, :label(Int(target) % targets.size, 0)))
  (starts, destinations) = read_back(lines, width)
  expect destinations == targets.map(((_, target)) => starts[Int(target) % targets.size])
}

type SmallOffset = Int where -40 <= it <= 40

test "every jump with an offset leads that many words from its label" (
  targets: List<(Kind, u8, SmallOffset)>,
  width: NarrowWidth,
) {
  // An unsigned offset goes back no further than the count of lines, so that it stays in reach.
  jumped = targets.map(((kind, number, offset)) => {
    target = Int(number) % targets.size
    (kind, target, if kind == :unsigned { max(offset, -target) } else { offset })
  })

  lines = jumped.map(((kind, target, offset)) => jump(kind, :label(target, offset)))
  (starts, destinations) = read_back(lines, width)
  expect destinations == jumped.map(((_, target, offset)) => starts[target] + offset)
}

// Assembles the jumps, and decodes the words to find where each one starts and where it leads.
fn read_back(take lines: List<Line>, width: Width) -> (List<Int>, List<Int>) {
  encoding = encoding_of_jumps(width)
  words = assemble(sample_of(lines), encoding).words

  var starts = List<Int>(), destinations = List<Int>(), address = 0
  while address < words.size {
    decoded = encoding.decode(words[address], words.get(address + 1) else 0) else panic("a jump")
    layout = encoding.layouts[decoded.wish]
    starts.push(address)
    destinations.push(
      decoded.operands.constant + if layout.kind == :relative { address } else { 0 }
    )
    address += 1 + Int(layout.is_extended(words[address]))
  }

  (starts, destinations)
}

fn extended_lines(take lines: List<Line>, width: Width = 4) -> List<Int> {
  addresses = place(sample_of(lines), [width; 3])
  var found = List<Int>()
  for at, line in lines {
    if line is :code(_) and addresses[at + 1] - addresses[at] == 2 { found.push(at) }
  }

  found
}

test "of constants that fall short together, the one that needs an extension word gets it" {
  // These are -8, -9 and -8, until the second one's extension word makes them -7, -8 and -7.
  lines = [-11, -12, -11].map(offset => jump(:signed, :label(3, offset)))
  expect extended_lines(lines + [padding(0)]) == [1]
}

test "a constant that can never fit brings another into its field" {
  lines = [jump(:signed, :label(2, -10)), jump(:signed, :label(2, -900)), padding(0)]
  expect extended_lines(lines) == [1]
}

test "a jump that's oversized by its own extension word can bring a constant into reach" {
  // With no extension words, the jump of 7 fits, but the unsigned constant is -1.
  lines = [jump(:relative, :label(2, 0)), padding(6), jump(:unsigned, :label(2, -8))]
  expect extended_lines(lines) == [0]
}

test "with more doubts than can be tried, those furthest from fitting go first" {
  // Forty are -8 and three are -11, until those three have extension words.
  lines = List.filled_by(43, at => jump(:signed, :label(43, if at % 20 == 1 { -54 } else { -51 })))
  expect extended_lines(lines + [padding(0)]) == [1, 21, 41]

  // Any one of these can bring in all the others.
  expect extended_lines(List.filled(40, jump(:signed, :label(40, -48))) + [padding(0)]).size == 1
}

// The plain version tries every choice of sizes, and returns the best outcome of those in which
// just the constants that their fields can't hold have an extension word.
fn best_outcome(lines: [Line], width: Width) -> (Int, Int, Int)? {
  var outcomes = List<(Int, Int, Int)>()
  for mask in 0..1 << lines.size {
    sizes = List.filled_by(lines.size, at => 1 + ((mask >> at) & 1))
    var right = 0
    while right < lines.size and (sizes[right] == 1) == plainly_fits(lines, right, sizes, width) {
      right += 1
    }

    if right == lines.size { outcomes.push(outcome_of(lines, sizes, width)) }
  }

  outcomes.min()
}

// Counts the constants that have an extension word but fit, those out of reach, and the words.
fn outcome_of(lines: [Line], sizes: [Int], width: Width) -> (Int, Int, Int) {
  var needless = 0, negative = 0
  for at in 0..lines.size {
    (kind, value) = plain_constant(lines, at, sizes)
    needless += Int(sizes[at] == 2 and plainly_fits(lines, at, sizes, width))
    negative += Int(kind == :unsigned and value < 0)
  }

  (needless, negative, sizes.sum())
}

fn plain_constant(lines: [Line], at: Int, sizes: [Int]) -> (Kind, Int) {
  :code(Use { constant: some(Constant { kind, source: :label(target, offset) }), .. }) =
    lines[at] else panic("each line is a jump to a label")
  (kind, sizes[..target].sum() + offset - if kind == :relative { sizes[..at].sum() } else { 0 })
}

fn plainly_fits(lines: [Line], at: Int, sizes: [Int], width: Width) -> Bool {
  (kind, value) = plain_constant(lines, at, sizes)
  if kind == :unsigned { 0 <= value < (1 << width) - 1 } else { value.abs() < (1 << width) / 2 }
}

test "offsets get no needless extension word, and the fewest, if any placement allows that" {
  set_time_limit(120s)
  var rng = random.new(17), needless_rounds = 0, rescued_rounds = 0
  for _ in 0..20_000 {
    (size, width) = (1 + rng.below(8), Width(rng.below(5)))
    lines = List.filled_by(size, at => {
      // Each constant starts out near one end of its field's range.
      (kind, target) = (Kind.all[rng.below(3)], rng.below(size))
      (least, greatest) = kind.short_range(width)
      value = rng.below(7) - 3 + if rng.below(3) == 0 { greatest } else { least }
      jump(kind, :label(target, value - target + if kind == :relative { at } else { 0 }))
    })

    addresses = place(sample_of(lines), [width; 3])
    sizes = List.filled_by(size, at => addresses[at + 1] - addresses[at])
    (shortest, found) = (List.filled(size, 1), outcome_of(lines, sizes, width))
    expect best_outcome(lines, width) == if found.0 == 0 { some(found) } else { none }

    needless_rounds += Int(found.0 > 0)
    for at in 0..size {
      expect sizes[at] == 2 or plainly_fits(lines, at, sizes, width)
      rescued_rounds += Int(sizes[at] == 1 and not plainly_fits(lines, at, shortest, width))
    }
  }

  expect needless_rounds > 500 and rescued_rounds > 5000
}

// Jumps that are each pushed out of nine bits by about as many extension words as there are lines
// ahead of it in a drawn order, between itself and its label.
fn chain_of_jumps(size: Size, edit rng: random.Rng) -> List<Line> {
  ranks = List.filled_by(size, _ => rng.below(size))
  List.filled_by(size, at => {
    (kind, target) = (Kind.all[rng.below(3)], rng.below(size))
    from = if kind == :relative { at } else { 0 }
    ahead = ranks[min(from, target)..max(from, target)].count(rank => rank < ranks[at])
    magnitude = kind.short_range(9).1 + 1 - ahead + rng.below(2)
    value = if kind == :relative and target <= at { -magnitude } else { magnitude }
    jump(kind, :label(target, value - target + from))
  })
}

test "a long chain gets the extension words that adding them one at a time gives" {
  var rng = random.new(27), long_chains = 0
  for _ in 0..100 {
    lines = chain_of_jumps(1 + rng.below(150), edit rng)
    var sizes = List.filled(lines.size, 1)
    while List
          .filled_by(lines.size, at => at)
          .find_where(at => sizes[at] == 1 and not plainly_fits(lines, at, sizes, 9))
        is some(at) {
      sizes[at] = 2
    }

    var meter = Meter()
    expect place_metered(sample_of(lines), [9; 3], edit meter)
      == List.filled_by(lines.size + 1, at => sizes[..at].sum())
    long_chains += Int(meter.passes > passes_before_cascade)
  }

  expect long_chains > 20
}

test "a long chain of words that can't be needed is taken back as far as it goes" {
  // With a word on every line, the first is 510 and just fits, and each is one more than the last.
  // A gap of one stops that at line 40.
  lines = List.filled_by(60, at => jump(:unsigned, :label(60, 390 + at + Int(at >= 40))))
  var meter = Meter()
  furthest = furthest_addresses(lines, List.filled_by(61, at => at), [9; 3], edit meter)
  expect furthest == List.filled_by(61, at => at + max(at - 40, 0))
}

fn passes_charged(take lines: List<Line>, narrowest: Width, widest: Width) -> Int {
  var meter = Meter()
  _ = Outlook.of(sample_of(lines), [narrowest; 3], [widest; 3], edit meter)
  meter.passes
}

// These counts aren't right or wrong, but they decide where a search is cut short. With others, the
// same design could get another report.
test "the search is charged the same passes for each way of placing a sample" {
  expect passes_charged([jump(:signed, :number(7))], 4, 4) == 1
  expect passes_charged([jump(:signed, :number(8))], 4, 4) == 2

  // Three lines are in doubt, and are tried both ways if every width places them alike.
  few_doubts = [-11, -12, -11].map(offset => jump(:signed, :label(3, offset))) + [padding(0)]
  expect passes_charged(few_doubts, 4, 4) == 12
  expect passes_charged(few_doubts, 3, 5) == 2

  many_doubts = List.filled(40, jump(:signed, :label(40, -48))) + [padding(0)]
  expect passes_charged(many_doubts, 4, 4) == 5

  // In one chain, each extension word leads to the next. In the other, each is taken back in turn.
  growing = List.filled_by(60, at => jump(:unsigned, :label(60, 451 - at))) + [padding(0)]
  shrinking = List.filled_by(60, at => jump(:unsigned, :label(61, 388 + at)))
    + [jump(:signed, :label(61, -317)), padding(0)]
  expect passes_charged(growing, 9, 9) == 61
  expect passes_charged(shrinking, 9, 9) == 63
}
