import random
import ./drawn
import ./encoding { Encoding }
import ./jumps { jump, sample_of }
import ./layouts { Kind }
import ./patterns { Pattern }
import ./pins
import ./samples { Constant, Line, Sample, Use }
import ./space { Space }
import ./wishes { ConstantField }

// The plain version really assigns the prefixes and assembles the samples.
fn assembled_cost(design: Design, widths: [Width]) -> Cost? {
  for at, wish in design.wishes {
    if not (wish.min_width() <= widths[at] <= wish.max_width()) { return none }
  }

  encoding = try Encoding.of(design.reserved, design.wishes, widths)
  Cost {
    words: design.samples.sum(
      each => assembler.assemble(each, encoding).extension_words * each.weight
    ),
    patterns: encoding.layouts.sum(layout => layout.opcode.size()),
  }
}

fn cheapest_by_trying_all(design: Design) -> Cost {
  var costs = List<Cost>()
  for code in 0..7 * 7 * 7 {
    if assembled_cost(design, [code / 49, code / 7 % 7, code % 7]) is some(cost) {
      costs.push(cost)
    }
  }

  costs.min() else panic("the minimum widths fit")
}

test "it finds what assembling with every choice of widths finds" {
  set_time_limit(120s)
  var rng = random.new(4), hasty_misses = 0
  for _ in 0..200 {
    design = drawn.three_jumps(edit rng)
    room = Room(Space(design.reserved))
    best = cheapest_by_trying_all(design)
    found = widen(design, room, Effort { steps_left: 1_000_000_000 })
    expect assembled_cost(design, found.widths) == best
    expect found.words == best.words and found.floor == best.words
    minimums = design.wishes.map(wish => wish.min_width())
    expect assembled_cost(design, minimums)?.words == found.words_before

    // A search that's cut short still fits, and doesn't overstate how good it is.
    hasty = widen(design, room, Effort { steps_left: rng.below(2000) })
    expect assembled_cost(design, hasty.widths)?.words == hasty.words
    expect hasty.floor <= best.words <= hasty.words <= hasty.words_before
    expect better_widths(design, hasty.widths, Space(design.reserved)) == []
    if hasty.words > best.words { hasty_misses += 1 }
  }

  expect hasty_misses > 0
}

// Follows README.md and not the assembler: it lengthens one line at a time, until all are in range.
// That's only the best way for a sample with no offsets.
fn plain_extension_words(lines: [Line], widths: [Width]) -> Int {
  var sizes = lines.map(line => if line is :words(words) { Int(words.size) } else { 1 })
  var count = 0, at = 0
  while at < lines.size {
    if lines[at] is :code(Use { wish, constant: some(constant), .. }) and sizes[at] == 1 {
      value = match constant.source {
        :number(number) => number
        :label(target, _) => sizes[..target].sum()
          - if constant.kind == :relative { sizes[..at].sum() } else { 0 }
      }

      values = 1 << widths[wish]
      is_short = if constant.kind == :unsigned {
        value < values - 1
      } else {
        value.abs() < values / 2
      }

      if not is_short {
        sizes[at] = 2
        count += 1
        at = 0
        continue
      }
    }

    at += 1
  }

  count
}

fn plain_words_by_weight(design: Design, widths: [Width]) -> Int {
  design.samples.sum(each => plain_extension_words(each.lines, widths) * each.weight)
}

// The changes to one field's width that would fit, and make the samples smaller or leave them as
// small in less space. Any pinned patterns are reserved in `space`.
fn better_widths(design: Design, widths: [Width], space: Space) -> List<Text> {
  better_widths_by(design, widths, space, plain_words_by_weight)
}

fn better_widths_by(
  design: Design,
  widths: [Width],
  space: Space,
  count_words: fn(Design, [Width]) -> Int,
) -> List<Text> {
  words = count_words(design, widths)
  var found = List<Text>()
  for at, wish in design.wishes {
    if wish.pin is not none { continue }
    for width in wish.min_width()..=wish.max_width() {
      var changed = copy widths
      changed[at] = width
      if not all_get_prefixes(design.wishes, changed, space) { break }
      if (count_words(design, changed), width) < (words, widths[at]) {
        found.push("{width} bits for {wish.name}")
      }
    }
  }

  found
}

fn all_get_prefixes(list: [Wish], widths: [Width], take space: Space) -> Bool {
  for at, wish in list {
    if wish.pin is not none { continue }
    order = Width.of(wish.register_bits.sum() + widths[at]) else return false
    if space.assign(order) is none { return false }
  }

  true
}

// Tries every width for each wish after those in `widths`, on the real allocator. Any pinned
// patterns are reserved in `space`.
fn cheapest_from(design: Design, widths: [Width], space: Space) -> Cost? {
  cheapest_by(design, widths, space, plain_words_by_weight)
}

fn cheapest_by(
  design: Design,
  widths: [Width],
  space: Space,
  count_words: fn(Design, [Width]) -> Int,
) -> Cost? {
  wish = design.wishes.get(widths.size) else return Cost {
    words: count_words(design, widths),
    patterns: space.assigned.sum(block => block.size())
      + design.wishes.sum(each => each.pin?.size() else 0),
  }

  if wish.pin is some(opcode) {
    return cheapest_by(
      design,
      widths + [Width(opcode.order - wish.register_bits.sum())],
      space,
      count_words,
    )
  }

  var costs = List<Cost>()
  for width in wish.min_width()..=wish.max_width() {
    var rest = copy space
    order = Width.of(wish.register_bits.sum() + width) else break
    if rest.assign(order) is none { break }
    if cheapest_by(design, widths + [width], rest, count_words) is some(cost) { costs.push(cost) }
  }

  costs.min()
}

// Returns whether a search that was cut short missed the best widths.
fn check_mixed_design(edit rng: random.Rng) -> Bool {
  design = drawn.registers_and_data(edit rng)
  space = Space(design.reserved)
  best = cheapest_from(design, [], space) else return false
  found = widen(design, Room(space), Effort { steps_left: 1_000_000_000 })
  expect assembled_cost(design, found.widths) == best
  expect found.words == best.words and found.floor == best.words
  minimums = design.wishes.map(wish => wish.min_width())
  expect assembled_cost(design, minimums)?.words == found.words_before

  hasty = widen(design, Room(space), Effort { steps_left: rng.below(1000) })
  expect assembled_cost(design, hasty.widths)?.words == hasty.words
  expect hasty.floor <= best.words <= hasty.words <= hasty.words_before
  expect better_widths(design, hasty.widths, space) == []
  hasty.words > best.words
}

test "it finds the best widths with registers, data lines and fields of any size" {
  set_time_limit(120s)
  var rng = random.new(7), hasty_misses = 0
  for _ in 0..3000 { hasty_misses += Int(check_mixed_design(edit rng)) }

  // These are the designs in which labels made the search branch.
  expect hasty_misses > 20
}

test "it finds the best widths for a drawn design" (seed: u32) {
  var rng = random.new(seed)
  _ = check_mixed_design(edit rng)
}

test "it finds the best widths that keep the pins, or a margin that reaches them" {
  set_time_limit(120s)
  var rng = random.new(13), misses = 0, costly_pins = 0
  for _ in 0..2000 {
    var design = drawn.small_design(edit rng)
    unpinned_best = cheapest_from(design, [], Space(design.reserved)) else continue
    space = Space(drawn.pin_some(edit design, edit rng))
    best = cheapest_from(design, [], space) else continue
    costly_pins += Int(best.words > unpinned_best.words)

    room = pins.room_for(design.wishes, space.free)
    found = widen(design, room, Effort { steps_left: 1_000_000_000 })
    expect assembled_cost(design, found.widths) == best
    expect found.words == best.words and found.floor == best.words
    expect found.words_before
      == plain_words_by_weight(design, design.wishes.map(wish => wish.min_width()))

    for effort in [
      Effort { steps_left: rng.below(1000) },
      Effort { steps_left: 1_000_000_000, max_tradeoffs: 0 },
    ] {
      hasty = widen(design, room, effort)
      expect assembled_cost(design, hasty.widths)?.words == hasty.words
      expect hasty.floor <= best.words <= hasty.words <= hasty.words_before
      expect better_widths(design, hasty.widths, space) == []
      misses += Int(hasty.words > best.words)
    }
  }

  expect costly_pins > 200 and misses > 20
}

test "a search that's cut short doesn't widen a field for a label that stays out of its reach" {
  list = Kind.all.map(kind => {
    Wish { name: kind.name, operation: :jump, constant: ConstantField { kind, min_bits: 0 } }
  })

  // Four bits would reach the label, but only if there were room to hold 999 in one word.
  lines: List<Line> = [
    jump(:relative, :label(3, 0)),
    jump(:signed, :number(999)),
    :words([0, 0, 0, 0, 0]),
    jump(:unsigned, :number(2)),
  ]
  var design = Design {
    reserved: [Pattern { mask: 16, bits: 16 }],
    wishes: list,
    samples: [sample_of(lines)],
  }

  hasty = widen(design, Room(Space(design.reserved)), Effort { steps_left: 0 })
  expect hasty.widths == [2, 0, 0] and hasty.words == 2

  // Five bits reach it anyway.
  design.reserved = [Pattern { mask: 32, bits: 32 }]
  roomier = widen(design, Room(Space(design.reserved)), Effort { steps_left: 0 })
  expect roomier.widths == [2, 0, 5] and roomier.words == 1
}

// An instruction that saves `weight` extension words if its field is widened to `width` bits.
data Bid { width: Width, weight: u16 }

// Each bid has a field and a sample of its own, and `halt` comes last.
fn design_of_bids(bids: [Bid]) -> Design {
  var design = Design { reserved: [], wishes: [], samples: [] }
  for wish, bid in bids {
    field = ConstantField { kind: :unsigned, min_bits: 0 }
    design.wishes.push(Wish { name: "out{wish}", operation: :output, constant: field })

    constant = Constant { kind: :unsigned, source: :number((1 << bid.width) - 2) }
    lines: List<Line> = [
      :code(Use { wish, registers: [0; 3], constant }),
      :code(Use { wish: bids.size, registers: [0; 3], constant: none }),
    ]
    design.samples.push(Sample {
      name: "s{wish}",
      weight: bid.weight,
      lines,
      expected_output: none,
    })
  }

  design.wishes.push(Wish { name: "halt", operation: :halt })
  design
}

// With nothing reserved and no minimum widths, it's the textbook knapsack.
fn fewest_words_for(bids: [Bid]) -> Int {
  spare = 65536 - (bids.size + 1)
  var most_saved = List.filled(spare + 1, 0)
  for bid in bids {
    added = (1 << bid.width) - 1
    for patterns in reverse added..spare + 1 {
      most_saved[patterns] = max(most_saved[patterns], most_saved[patterns - added] + bid.weight)
    }
  }

  bids.sum(bid => Int(bid.weight)) - most_saved[spare]
}

// Returns whether the search missed the best widths.
fn check_margin(design: Design, effort: Effort, fewest_words: Int) -> Bool {
  found = widen(design, Room(Space(design.reserved)), effort)
  expect assembled_cost(design, found.widths)?.words == found.words
  expect found.floor <= fewest_words <= found.words <= found.words_before
  found.words > fewest_words
}

test "the margin reaches the best widths for a list of a thousand fields" {
  set_time_limit(120s)
  bids = List.filled_by(1000, at => Bid { width: 1 + at % 12, weight: u16((2 << (at % 12)) + at) })
  expect fewest_words_for(bids) == 745_304
  _ = check_margin(design_of_bids(bids), Effort { steps_left: 1_000_000_000 }, 745_304)
}

test "the margin reaches the best widths however long the list is" {
  set_time_limit(120s)
  var rng = random.new(11), misses = 0
  for size in [30, 100, 300, 1000, 3000] {
    bids = List.filled_by(size, _ => {
      width = 1 + rng.below(12)
      Bid { width, weight: u16((1 << width) + rng.below(1000)) }
    })

    effort = Effort { steps_left: 1_000_000_000 }
    misses += Int(check_margin(design_of_bids(bids), effort, fewest_words_for(bids)))
  }

  expect misses > 0
}

// With no room for tables, a short list is searched as a long one is, and can still be tried in
// full.
test "the margin reaches the best widths when labels and reserved patterns meet a greedy search" {
  set_time_limit(120s)
  var rng = random.new(12), misses = 0
  for _ in 0..3000 {
    design = drawn.small_design(edit rng)
    best = cheapest_from(design, [], Space(design.reserved)) else continue
    for steps_left in [rng.below(1000), 1_000_000_000] {
      misses += Int(check_margin(design, Effort { steps_left, max_tradeoffs: 0 }, best.words))
    }
  }

  expect misses > 100
}

// This doesn't assemble the samples, since widths are chosen even for one that will be refused.
fn placed_words_by_weight(design: Design, widths: [Width]) -> Int {
  design.samples.sum(each => {
    shortest = each.lines.sum(line => if line is :words(words) { Int(words.size) } else { 1 })
    (assembler.place(each, widths)[each.lines.size] - shortest) * each.weight
  })
}

// Returns whether one more bit would make the samples larger, and whether a search that was cut
// short missed the best widths.
fn check_design_with_offsets(edit rng: random.Rng) -> (Bool, Bool) {
  var design = drawn.small_design(edit rng)
  drawn.add_offsets(edit design, edit rng)
  space =
    Space(if rng.below(3) == 0 { drawn.pin_some(edit design, edit rng) } else { design.reserved })
  best = cheapest_by(design, [], space, placed_words_by_weight) else return (false, false)

  room = pins.room_for(design.wishes, space.free)
  found = widen(design, room, Effort { steps_left: 1_000_000_000 })
  expect placed_words_by_weight(design, found.widths) == best.words
  expect List
      .filled_by(design.wishes.size, at => 1 << design.wishes[at].order(found.widths[at]))
      .sum()
    == best.patterns
  expect found.words == best.words and found.floor == best.words
  expect found.words_before
    == placed_words_by_weight(design, design.wishes.map(wish => wish.min_width()))

  var has_missed = false
  for effort in [
    Effort { steps_left: rng.below(3000) },
    Effort { steps_left: 0 },
    Effort { steps_left: 1_000_000_000, max_tradeoffs: 0 },
  ] {
    hasty = widen(design, room, effort)
    expect placed_words_by_weight(design, hasty.widths) == hasty.words
    expect hasty.floor <= best.words <= hasty.words
    expect better_widths_by(design, hasty.widths, space, placed_words_by_weight) == []
    if hasty.words > best.words { has_missed = true }
  }

  var is_wider_worse = false
  for at in 0..found.widths.size {
    var wider = copy found.widths
    wider[at] = min(wider[at] + 1, word_bits)
    if placed_words_by_weight(design, wider) > best.words { is_wider_worse = true }
  }

  (is_wider_worse, has_missed)
}

test "with offsets it finds the best widths, even where a wider field makes a sample larger" {
  set_time_limit(120s)
  var rng = random.new(18), narrower_wins = 0, misses = 0
  for _ in 0..6000 {
    (is_narrower_better, has_missed) = check_design_with_offsets(edit rng)
    narrower_wins += Int(is_narrower_better)
    misses += Int(has_missed)
  }

  expect narrower_wins > 10 and misses > 200
}

test "it finds the best widths for a drawn design with offsets" (seed: u32) {
  var rng = random.new(seed)
  _ = check_design_with_offsets(edit rng)
}

// Each of the signed constants is -8 until a line before `end` takes an extension word.
fn design_with_doubts(take first: Line) -> Design {
  list = Kind.all.map(kind => {
    max_bits = if kind == :signed { 4 } else { 16 }
    Wish {
      name: kind.name,
      operation: :jump,
      constant: ConstantField { kind, min_bits: 0, max_bits },
    }
  })

  lines: List<Line> = [first] + List.filled(2, jump(:signed, :label(3, -11))) + [Line.words([])]
  Design { reserved: [], wishes: list, samples: [sample_of(lines)] }
}

test "a field stays narrow if its extension word does as much for the offsets" {
  design = design_with_doubts(jump(:unsigned, :number(100)))
  found = widen(design, Room(Space([])), Effort { steps_left: 1_000_000 })
  expect found == Widening { widths: [0, 4, 0], words: 1, words_before: 3, floor: 1 }
}

test "a doubt that no width can settle doesn't keep the search from finishing" {
  var design = design_of_bids(List.filled(30, Bid { width: 6, weight: 1 }))
  field = ConstantField { kind: :signed, min_bits: 4, max_bits: 4 }
  constant = Constant { kind: :signed, source: :label(2, -10) }
  line = Line.code(Use { wish: design.wishes.size, registers: [0; 3], constant })
  design.wishes.push(Wish { name: "j", operation: :jump, constant: field })
  lines: List<Line> = [line, line, :words([])]
  design.samples.push(Sample { name: "doubt", weight: 1000, lines, expected_output: none })

  found = widen(design, Room(Space([])), Effort { steps_left: 1_000_000 })
  expect found.words == 1000 and found.floor == 1000
}

test "however soon the search stops, no one field would be better with another width" {
  set_time_limit(120s)
  var rng = random.new(26), cut_short = 0
  for _ in 0..600 {
    design = drawn.long_samples(edit rng)
    space = Space(design.reserved)
    found = widen(design, Room(space), Effort { steps_left: rng.below(20_000) })
    expect better_widths_by(design, found.widths, space, placed_words_by_weight) == []
    expect found.words == placed_words_by_weight(design, found.widths)
    cut_short += Int(found.floor < found.words)
  }

  expect cut_short > 100
}
