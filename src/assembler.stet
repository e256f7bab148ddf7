// Turns a sample into words.
part chains, offsets, outlook, proofs/assembler

import ./cascade { Cascade, Trigger }
import ./encoding { Encoding, Instruction }
import ./layouts { Kind, Operands, Words, max_registers, no_width }
import ./meter { Meter }
import ./patterns { Width, word_count }
import ./samples { Constant, Line, Sample, Use }
import ./wishes { Mistake }

// A sample as it's loaded into memory, from address 0.
pub data Image { words: List<u16>, extension_words: Int }

// What a constant stands for on this line, with the lines at these addresses.
pub spec fn meaning(constant: Constant, line: Int, addresses: [Int]) -> Int {
  match constant.source {
    :number(number) => number
    :label(target, offset) => {
      there = addresses.get(target) else return 0
      there + offset - if constant.kind == :relative { addresses.get(line) else 0 } else { 0 }
    }
  }
}

// Whether the line's constant is outside its field's "in one word" range.
pub spec fn is_oversized(line: Line, at: Int, addresses: [Int], widths: [Width]) -> Bool {
  :code(use) = line else return false
  constant = use.constant else return false
  (least, greatest) = constant.kind.short_range(widths.get(use.wish) else 0)
  not (least <= meaning(constant, at, addresses) <= greatest)
}

pub spec fn has_offset(line: Line) -> Bool {
  line is :code(use) and use.constant?.source is some(:label(_, offset)) and offset != 0
}

// The lines are end to end from address 0, and each oversized constant has a second word. No other
// line has one, unless its constant has an offset.
pub spec fn is_settled(lines: [Line], addresses: [Int], widths: [Width]) -> Bool {
  addresses.size == lines.size + 1 and addresses[0] == 0 and every at, line in lines {
    addresses[at + 1] - addresses[at]
        == shortest_size(line) + Int(is_oversized(line, at, addresses, widths))
      or (has_offset(line) and addresses[at + 1] - addresses[at] == 2)
  }
}

// Places the lines, given the width of each wish's constant field. Returns each line's address, and
// then the sample's size.
pub fn place(sample: Sample, widths: [Width]) -> List<Int> {
  claim is_settled(sample.lines, result, widths)

  var meter = Meter()
  place_metered(sample, widths, edit meter)
}

fn place_metered(sample: Sample, widths: [Width], edit meter: Meter) -> List<Int> {
  claim is_settled(sample.lines, result, widths)

  place_within(Int.max_value(), sample, widths, edit meter) else panic("no sample is that large")
}

// How many extension words `place` gives the sample, or none if that's more than `limit`.
pub fn extension_words(sample: Sample, widths: [Width], limit: Int) -> Int? {
  var meter = Meter()
  shortest = sample.lines.sum(line => shortest_size(line))
  addresses = try place_within(shortest + limit, sample, widths, edit meter)
  words = addresses[sample.lines.size] - shortest
  if words <= limit { words } else { none }
}

// Many doubts are slow to settle, so this gives up once it's sure to need more than `max_size`.
fn place_within(max_size: Int, sample: Sample, widths: [Width], edit meter: Meter) -> List<Int>? {
  claim if result is some(addresses) { is_settled(sample.lines, addresses, widths) }

  var extended = List<Size>()
  loop {
    survey = Survey.of(sample.lines, widths, widths, edit extended, edit meter)
    if survey.nearest()[sample.lines.size] > max_size { return none }

    doubt = match take survey {
      :placed(addresses) => return addresses
      :in_doubt(doubt) => doubt
    }

    nearest = doubt.extremes.nearest
    if doubt.lines.size <= max_lines_tried {
      optional = doubt.lines_to_try(sample.lines, widths)
      return best_choice(sample.lines, widths, nearest, optional, edit meter)
    }

    worst = doubt.lines.max_by(at => overrun(sample.lines[at], at, nearest, widths))
    extended.push(worst else panic("some line is in doubt"))
  }
}

// Gives an extension word to the lines in `extended`, and to each that's oversized for good.
//
// An extension word moves the labels after it, which can make other constants oversized in turn.
// So this adds them until nothing moves. Distances only grow on the way, so it ends with as few as
// possible, and a wider field never makes any line longer. It leaves out those that fall short.
fn stretch(lines: [Line], widths: [Width], extended: [Size], edit meter: Meter) -> List<Int> {
  claim result.size == lines.size + 1 and result[0] == 0
  claim if have_offsets(lines, extended) { is_nearly_settled(lines, result, widths) }

  var addresses = List.filled(lines.size + 1, 0), pass = 0
  var sizes = lines.map(line => shortest_size(line))
  for at in extended { sizes[at] = 2 }
  loop {
    invariant sizes.size == lines.size and addresses.size == sizes.size + 1 and addresses[0] == 0
    invariant every at, size in sizes { 0 <= addresses[at + 1] - addresses[at] <= size }
    invariant if have_offsets(lines, extended) {
      every at, line in lines {
        sizes[at] == shortest_size(line)
          or (sizes[at] == 2 and (has_offset(line) or is_oversized(line, at, addresses, widths)))
      }
    }

    pass += 1
    meter.charge(1)
    spec earlier = addresses
    for at, size in sizes { addresses[at + 1] = addresses[at] + size }
    prove are_end_to_end(lines, sizes, addresses)
    proof oversized_stays_so(lines, earlier, addresses, widths)
    if pass == passes_before_cascade {
      spec unchained = addresses
      grow_by_cascade(lines, widths, edit sizes, edit addresses, edit meter)
      proof oversized_stays_so(lines, unchained, addresses, widths)
    }

    var has_grown = false
    spec before = sizes
    for at, line in lines {
      invariant every each in 0..at {
        sizes[each]
          == if before[each] == 1 and is_outgrown(lines[each], each, addresses, widths) {
            2
          } else {
            before[each]
          }
      }

      invariant has_grown or sizes == before

      if not fits(line, at, addresses, widths)
          and sizes[at] == 1
          and not is_approaching(line, at, addresses) {
        sizes[at] = 2
        has_grown = true
      }
    }

    if not has_grown { return addresses }
  }
}

inline fn size_at(line: Size, addresses: [Int]) -> Int { addresses[line + 1] - addresses[line] }

fn shortest_size(line: Line) -> Int {
  match line {
    :code(_) => 1
    :words(words) => words.size
  }
}

inline fn has_constant(line: Line) -> Bool { line is :code(use) and use.constant is not none }

// Whether the line's field can hold its constant, if it has one.
inline fn fits(line: Line, at: Size, addresses: [Int], widths: [Width]) -> Bool {
  claim result == not is_oversized(line, at, addresses, widths)

  :code(Use { wish, constant: some(constant), .. }) = line else return true
  width_of(constant, at, addresses) <= widths[wish]
}

// The narrowest field that holds the constant of line `at`, or else `no_width`.
inline fn width_of(constant: Constant, at: Size, addresses: [Int]) -> Int {
  claim every width: Width {
    (least, greatest) = constant.kind.short_range(width)
    (result <= width) == (least <= meaning(constant, at, addresses) <= greatest)
  }

  width_for(constant.kind, value_of(constant, at, addresses))
}

inline fn width_for(kind: Kind, value: Int) -> Int {
  if kind.holds(value) { kind.width_needed(value) } else { no_width }
}

fn value_of(constant: Constant, line: Size, addresses: [Int]) -> Int {
  match constant.source {
    :number(number) => number
    :label(target, offset) if constant.kind == :relative =>
      addresses[target] + offset - addresses[line]
    :label(target, offset) => addresses[target] + offset
  }
}

// The words decode as this use of an instruction, whatever follows them.
pub spec fn decodes_as(words: [u16], use: Use, constant: Int, encoding: Encoding) -> Bool {
  first = words.first() else return false
  layout = encoding.layouts.get(use.wish) else return false
  words.size == 1 + Int(layout.is_extended(first)) and every next: u16 {
    encoding.decode(first, words.get(1) else next) is some(found)
      and found.wish == use.wish
      and found.operands.registers == use.registers
      and found.operands.constant == constant
  }
}

// The words from line `at`'s address up to the next line's are that line.
pub spec fn has_line(
  words: [u16],
  line: Line,
  at: Int,
  addresses: [Int],
  encoding: Encoding,
) -> Bool {
  (some(start), some(end)) = (addresses.get(at), addresses.get(at + 1)) else return false
  0 <= start <= end <= words.size and match line {
    :words(values) => words[start..end] == values
    :code(use) => {
      value = if use.constant is some(constant) { meaning(constant, at, addresses) } else { 0 }
      decodes_as(words[start..end], use, value, encoding)
    }
  }
}

// The words are the lines, end to end, and nothing else.
pub spec fn spells(words: [u16], lines: [Line], addresses: [Int], encoding: Encoding) -> Bool {
  addresses.size == lines.size + 1
    and addresses[0] == 0
    and addresses[lines.size] == words.size
    and every at, line in lines { has_line(words, line, at, addresses, encoding) }
}

// The encoding has the line's instruction, with fields for its operands.
pub spec fn has_fields_for(line: Line, encoding: Encoding) -> Bool {
  :code(use) = line else return true
  layout = encoding.layouts.get(use.wish) else return false
  layout.kind == use.constant?.kind
    and every at in 0..max_registers { Int(use.registers[at]) < 1 << layout.register_widths[at] }
}

// Each line ends within memory, and each constant fits in sixteen bits.
pub spec fn is_in_reach(lines: [Line], addresses: [Int]) -> Bool {
  (every address in addresses { address <= word_count }) and every at, line in lines {
    if line is :code(use) and use.constant is some(constant) {
      value = meaning(constant, at, addresses)
      if constant.kind == :unsigned { 0 <= value < 1 << 16 } else { -(1 << 15) <= value < 1 << 15 }
    }
  }
}

pub fn assemble(sample: Sample, encoding: Encoding) -> Image {
  proved require every line in sample.lines { has_fields_for(line, encoding) }

  // A sample is refused only for being too large, or for a label that no extension word reaches.
  claim succeeds == is_in_reach(sample.lines, place(sample, encoding.constant_widths()))

  // The image decodes as the sample's lines, and each label stands for where its line really is,
  // plus any offset. Only an offset can leave a constant with an extension word that it doesn't
  // need.
  claim if succeeds {
    any addresses: List<Int> {
      spells(result.words, sample.lines, addresses, encoding)
        and is_settled(sample.lines, addresses, encoding.constant_widths())
    }
  }

  claim if succeeds {
    result.words.size <= word_count
      and result.words.size
        == sample.lines.sum(line => shortest_size(line)) + result.extension_words
  }

  addresses = place(sample, encoding.constant_widths())
  if addresses[1..].find_where(end => end > word_count) is some(line) {
    problem = "it ends past the {word_count.with_commas()} words of memory"
    fail Mistake { place: samples.place(sample.name, line), problem }
  }

  var image = Image { words: [], extension_words: 0 }
  for at, line in sample.lines {
    invariant image.words.size == addresses[at]

    // Adding a line's words leaves the lines before it as they were.
    invariant every done in 0..at {
      has_line(image.words, sample.lines[done], done, addresses, encoding)
    }

    match line {
      :words(words) => image.words.extend(words)
      :code(use) => {
        value = use.constant.map(each => value_of(each, at, addresses)) else 0
        if use.constant is some(constant) and not constant.kind.holds(value) {
          problem = "the label is out of reach, as {samples.out_of_range(constant.kind, value)}"
          fail Mistake { place: samples.place(sample.name, at), problem }
        }

        operands = Operands { registers: use.registers, constant: value }
        must_extend = size_at(at, addresses) == 2
        image.add(encoding.encode(Instruction { wish: use.wish, operands }, must_extend))
      }
    }

    prove image.words.size == addresses[at + 1]
    prove has_line(image.words, line, at, addresses, encoding)
  }

  image
}

fn Image.add(edit self, words: Words) {
  @words.push(words.first)
  if words.extension is some(extension) {
    @words.push(extension)
    @extension_words += 1
  }
}
