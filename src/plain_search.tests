// Slow, plain answers to what the search for widths works out.
import ./assembler
import ./design { Design }
import ./encoding { Encoding }
import ./knapsack { Cost }
import ./patterns { Width }
import ./samples { Line, Sample, Use }
import ./space { Space }
import ./wishes { Wish }

// The space for the unpinned wishes.
pub fn free_space(design: Design) -> Space {
  Space(design.reserved + design.wishes.filter_map(wish => wish.pin?.pattern()))
}

pub fn has_offsets(sample: Sample) -> Bool {
  sample.lines.any(
    line => line is :code(use) and use.constant?.source is some(:label(_, offset)) and offset != 0
  )
}

// There's no plain way to place offsets, so a sample that has any is placed by the assembler.
pub fn words_by_weight(design: Design, widths: [Width]) -> Int {
  design.samples.sum(each => {
    words = if has_offsets(each) {
      placed_extension_words(each, widths)
    } else {
      plain_extension_words(each.lines, widths)
    }

    words * each.weight
  })
}

// This doesn't assemble the sample, since widths are chosen even for one that will be refused.
fn placed_extension_words(sample: Sample, widths: [Width]) -> Int {
  shortest = sample.lines.sum(line => if line is :words(words) { Int(words.size) } else { 1 })
  assembler.place(sample, widths)[sample.lines.size] - shortest
}

// Follows README.md and not the assembler: it lengthens one line at a time, until all are in range.
// That's only the best way for a sample with no offsets.
fn plain_extension_words(lines: [Line], widths: [Width]) -> Int {
  var sizes = lines.map(line => if line is :words(words) { Int(words.size) } else { 1 })
  var count = 0, at = 0
  while at < lines.size {
    if lines[at] is :code(Use { wish, constant: some(constant), .. }) and sizes[at] == 1 {
      value = match constant.source {
        :number(number) => number
        :label(target, _) => sizes[..target].sum()
          - if constant.kind == :relative { sizes[..at].sum() } else { 0 }
      }

      values = 1 << widths[wish]
      is_short = if constant.kind == :unsigned {
        value < values - 1
      } else {
        value.abs() < values / 2
      }

      if not is_short {
        sizes[at] = 2
        count += 1
        at = 0
        continue
      }
    }

    at += 1
  }

  count
}

// This really assigns the prefixes and assembles the samples.
pub fn assembled_cost(design: Design, widths: [Width]) -> Cost? {
  for at, wish in design.wishes {
    if not (wish.min_width() <= widths[at] <= wish.max_width()) { return none }
  }

  encoding = try Encoding.of(design.reserved, design.wishes, widths)
  Cost {
    words: design.samples.sum(
      each => assembler.assemble(each, encoding).extension_words * each.weight
    ),
    patterns: encoding.layouts.sum(layout => layout.opcode.size()),
  }
}

// Tries every choice of widths on the real allocator. Returns none if none fits.
pub fn cheapest(design: Design) -> Cost? { cheapest_after([], design, free_space(design)) }

// The first few wishes have these widths, and have left this space.
fn cheapest_after(widths: [Width], design: Design, space: Space) -> Cost? {
  wish = design.wishes.get(widths.size) else return Cost {
    words: words_by_weight(design, widths),
    patterns: space.assigned.sum(block => block.size())
      + design.wishes.sum(each => each.pin?.size() else 0),
  }

  if wish.pin is some(opcode) {
    return cheapest_after(widths + [Width(opcode.order - wish.register_bits.sum())], design, space)
  }

  var costs = List<Cost>()
  for width in wish.min_width()..=wish.max_width() {
    var rest = copy space
    order = Width.of(wish.register_bits.sum() + width) else break
    if rest.assign(order) is none { break }
    if cheapest_after(widths + [width], design, rest) is some(cost) { costs.push(cost) }
  }

  costs.min()
}

// The changes to one field's width that would fit, and make the samples smaller or leave them as
// small in less space.
pub fn better_widths(design: Design, widths: [Width]) -> List<Text> {
  (words, space) = (words_by_weight(design, widths), free_space(design))
  var found = List<Text>()
  for at, wish in design.wishes {
    if wish.pin is not none { continue }
    for width in wish.min_width()..=wish.max_width() {
      var changed = copy widths
      changed[at] = width
      if not all_get_prefixes(design.wishes, changed, space) { break }
      if (words_by_weight(design, changed), width) < (words, widths[at]) {
        found.push("{width} bits for {wish.name}")
      }
    }
  }

  found
}

fn all_get_prefixes(list: [Wish], widths: [Width], take space: Space) -> Bool {
  for at, wish in list {
    if wish.pin is not none { continue }
    order = Width.of(wish.register_bits.sum() + widths[at]) else return false
    if space.assign(order) is none { return false }
  }

  true
}
