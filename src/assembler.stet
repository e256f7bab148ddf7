// Turns a sample into words.
import ./encoding { Encoding, Instruction }
import ./layouts { Operands, Words }
import ./patterns { Width, word_bits, word_count }
import ./samples { Constant, Line, Sample }
import ./wishes { Mistake }

// `addresses` has each line's address, and then the sample's size. `passes` is what it took.
pub data Placement { addresses: List<Int>, passes: Int }

// A sample as it's loaded into memory, from address 0.
pub data Image { words: List<u16>, extension_words: Int }

// Places the lines, given the width of each wish's constant field.
//
// An extension word moves the labels after it, which can make other constants oversized in turn.
// So this begins with none, and adds them until nothing moves. Distances only grow on the way, so
// it ends with as few as possible, and a wider field never makes any line longer.
pub fn place(sample: Sample, widths: [Width]) -> Placement {
  var addresses = List.filled(sample.lines.size + 1, 0), passes = 0
  var sizes = sample.lines.map(line => shortest_size(line))
  loop {
    passes += 1
    for at, size in sizes { addresses[at + 1] = addresses[at] + size }

    var has_grown = false
    for_each_need(sample, addresses, (at, wish, width) => {
      if width > widths[wish] and sizes[at] == 1 {
        sizes[at] = 2
        has_grown = true
      }
    })

    if not has_grown { return Placement { addresses, passes } }
  }
}

fn shortest_size(line: Line) -> Int {
  match line {
    :code(_) => 1
    :words(words) => words.size
  }
}

// Calls `visit` for each constant with its line, its wish, and the narrowest field that holds it,
// which is 17 if none does.
pub fn for_each_need(sample: Sample, addresses: [Int], visit: fn(Size, Size, Int)) {
  for at, line in sample.lines {
    :code(use) = line else continue
    constant = use.constant else continue
    value = value_of(constant, at, addresses)
    width = if constant.kind.holds(value) {
      constant.kind.width_needed(value)
    } else {
      word_bits + 1
    }

    visit(at, use.wish, width)
  }
}

fn value_of(constant: Constant, line: Size, addresses: [Int]) -> Int {
  match constant.source {
    :number(number) => number
    :label(target) if constant.kind == :relative => addresses[target] - addresses[line]
    :label(target) => addresses[target]
  }
}

pub fn assemble(sample: Sample, encoding: Encoding) -> Image {
  addresses = place(sample, encoding.layouts.map(layout => layout.constant_width)).addresses
  if addresses[1..].find_where(end => end > word_count) is some(line) {
    problem = "it ends past the {word_count.with_commas()} words of memory"
    fail Mistake { place: samples.place(sample.name, line), problem }
  }

  var image = Image { words: [], extension_words: 0 }
  for at, line in sample.lines {
    match line {
      :words(words) => image.words.extend(words)
      :code(use) => {
        value = use.constant.map(each => value_of(each, at, addresses)) else 0
        if use.constant is some(constant) and not constant.kind.holds(value) {
          problem = "the label is out of reach, as {samples.out_of_range(constant.kind, value)}"
          fail Mistake { place: samples.place(sample.name, at), problem }
        }

        operands = Operands { registers: use.registers, constant: value }
        image.add(encoding.encode(Instruction { wish: use.wish, operands }))
      }
    }

    if image.words.size != addresses[at + 1] {
      panic("a line has the size that it was placed with")
    }
  }

  image
}

fn Image.add(edit self, words: Words) {
  @words.push(words.first)
  if words.extension is some(extension) {
    @words.push(extension)
    @extension_words += 1
  }
}
