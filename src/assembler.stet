// Turns a sample into words.
part proofs/assembler

import ./encoding { Encoding, Instruction }
import ./layouts { Operands, Words }
import ./patterns { Width, word_bits, word_count }
import ./samples { Constant, Line, Sample }
import ./wishes { Mistake }

// `addresses` has each line's address, and then the sample's size. `passes` is what it took.
pub data Placement { addresses: List<Int>, passes: Int }

// A sample as it's loaded into memory, from address 0.
pub data Image { words: List<u16>, extension_words: Int }

// What a constant stands for on this line, with the lines at these addresses.
pub spec fn meaning(constant: Constant, line: Int, addresses: [Int]) -> Int {
  match constant.source {
    :number(number) => number
    :label(target) => {
      there = addresses.get(target) else return 0
      if constant.kind == :relative { there - (addresses.get(line) else 0) } else { there }
    }
  }
}

// Whether the line's constant is outside its field's "in one word" range.
pub spec fn is_oversized(line: Line, at: Int, addresses: [Int], widths: [Width]) -> Bool {
  :code(use) = line else return false
  constant = use.constant else return false
  (least, greatest) = constant.kind.short_range(widths.get(use.wish) else 0)
  not (least <= meaning(constant, at, addresses) <= greatest)
}

// The lines are end to end from address 0, and just the oversized constants have a second word.
pub spec fn is_settled(lines: [Line], addresses: [Int], widths: [Width]) -> Bool {
  addresses.size == lines.size + 1 and addresses[0] == 0 and every at, line in lines {
    addresses[at + 1] - addresses[at]
      == shortest_size(line) + Int(is_oversized(line, at, addresses, widths))
  }
}

// Places the lines, given the width of each wish's constant field.
//
// An extension word moves the labels after it, which can make other constants oversized in turn.
// So this begins with none, and adds them until nothing moves. Distances only grow on the way, so
// it ends with as few as possible, and a wider field never makes any line longer.
pub fn place(sample: Sample, widths: [Width]) -> Placement {
  claim is_settled(sample.lines, result.addresses, widths)

  var addresses = List.filled(sample.lines.size + 1, 0), passes = 0
  var sizes = sample.lines.map(line => shortest_size(line))
  loop {
    invariant sizes.size == sample.lines.size
      and addresses.size == sizes.size + 1
      and addresses[0] == 0
    invariant every at, size in sizes { 0 <= addresses[at + 1] - addresses[at] <= size }
    invariant every at, line in sample.lines {
      sizes[at] == shortest_size(line)
        or (sizes[at] == 2 and is_oversized(line, at, addresses, widths))
    }

    passes += 1
    spec earlier = addresses
    for at, size in sizes { addresses[at + 1] = addresses[at] + size }
    prove addresses[0] == 0
      and every at, size in sizes { addresses[at + 1] == addresses[at] + size }
    proof oversized_stays_so(sample.lines, earlier, addresses, widths)

    var has_grown = false
    spec before = sizes
    for at, line in sample.lines {
      invariant sizes.size == before.size
        and every each in at..sizes.size { sizes[each] == before[each] }
      invariant every each in 0..at {
        sizes[each]
          == if before[each] == 1 and is_oversized(sample.lines[each], each, addresses, widths) {
            2
          } else {
            before[each]
          }
      }

      invariant has_grown or sizes == before

      (wish, width) = need_of(line, at, addresses) else continue
      if width > widths[wish] and sizes[at] == 1 {
        sizes[at] = 2
        has_grown = true
      }
    }

    if not has_grown { return Placement { addresses, passes } }
  }
}

fn shortest_size(line: Line) -> Int {
  match line {
    :code(_) => 1
    :words(words) => words.size
  }
}

// If the line has a constant, returns its wish and the narrowest field that holds it, which is 17
// if none does.
pub inline fn need_of(line: Line, at: Size, addresses: [Int]) -> (Size, Int)? {
  claim every widths: List<Width> {
    is_oversized(line, at, addresses, widths)
      == (result is some((wish, width)) and width > (widths.get(wish) else 0))
  }

  :code(use) = line else return none
  constant = try use.constant
  value = value_of(constant, at, addresses)
  width = if constant.kind.holds(value) { constant.kind.width_needed(value) } else { word_bits + 1 }
  (use.wish, width)
}

fn value_of(constant: Constant, line: Size, addresses: [Int]) -> Int {
  match constant.source {
    :number(number) => number
    :label(target) if constant.kind == :relative => addresses[target] - addresses[line]
    :label(target) => addresses[target]
  }
}

pub fn assemble(sample: Sample, encoding: Encoding) -> Image {
  addresses = place(sample, encoding.layouts.map(layout => layout.constant_width)).addresses
  if addresses[1..].find_where(end => end > word_count) is some(line) {
    problem = "it ends past the {word_count.with_commas()} words of memory"
    fail Mistake { place: samples.place(sample.name, line), problem }
  }

  var image = Image { words: [], extension_words: 0 }
  for at, line in sample.lines {
    match line {
      :words(words) => image.words.extend(words)
      :code(use) => {
        value = use.constant.map(each => value_of(each, at, addresses)) else 0
        if use.constant is some(constant) and not constant.kind.holds(value) {
          problem = "the label is out of reach, as {samples.out_of_range(constant.kind, value)}"
          fail Mistake { place: samples.place(sample.name, at), problem }
        }

        operands = Operands { registers: use.registers, constant: value }
        image.add(encoding.encode(Instruction { wish: use.wish, operands }))
      }
    }

    if image.words.size != addresses[at + 1] {
      panic("a line has the size that it was placed with")
    }
  }

  image
}

fn Image.add(edit self, words: Words) {
  @words.push(words.first)
  if words.extension is some(extension) {
    @words.push(extension)
    @extension_words += 1
  }
}
