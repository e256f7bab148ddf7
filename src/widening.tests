import random
import ./encoding { Encoding }
import ./layouts { Kind, RegisterWidth }
import ./patterns { Block, Pattern }
import ./pins
import ./samples { Constant, Line, Sample, Source, Use }
import ./space { Space }
import ./wishes { ConstantField }

// Three jumps compete for a few dozen words, so their fields are narrow and labels matter.
fn random_design(edit rng: random.Rng) -> Design {
  var reserved = List.filled_by(10, bit => Pattern { mask: u16(64) << bit, bits: u16(64) << bit })
  for _ in 0..rng.below(7) {
    reserved.push(Pattern { mask: 0xffff, bits: u16(rng.below(64)) })
  }

  list = List.filled_by(3, at => {
    kind = Kind.all[rng.below(3)]
    constant = ConstantField { kind, min_bits: rng.below(3), max_bits: 3 + rng.below(4) }
    Wish { name: "jump{at}", operation: :jump, constant }
  })

  Design { reserved, samples: List.filled_by(2, _ => random_sample(list, edit rng)), wishes: list }
}

fn random_sample(list: [Wish], edit rng: random.Rng) -> Sample {
  size = 1 + rng.below(16)
  lines = List.filled_by(size, _ => {
    wish = rng.below(list.size)
    kind = list[wish].constant?.kind else panic("each jump has a constant")
    source: Source = if rng.below(3) == 0 {
      :number(rng.below(40))
    } else {
      :label(rng.below(size), 0)
    }

    Line.code(Use { wish, registers: [0; 3], constant: Constant { kind, source } })
  })

  Sample { name: "s", weight: u16(rng.below(4)), lines, expected_output: none }
}

// The plain version really assigns the prefixes and assembles the samples.
fn assembled_cost(design: Design, widths: [Width]) -> Cost? {
  for at, wish in design.wishes {
    if not (wish.min_width() <= widths[at] <= wish.max_width()) { return none }
  }

  encoding = try Encoding.of(design.reserved, design.wishes, widths)
  Cost {
    words: design.samples.sum(
      each => assembler.assemble(each, encoding).extension_words * each.weight
    ),
    patterns: encoding.layouts.sum(layout => layout.opcode.size()),
  }
}

fn cheapest_by_trying_all(design: Design) -> Cost {
  var costs = List<Cost>()
  for code in 0..7 * 7 * 7 {
    if assembled_cost(design, [code / 49, code / 7 % 7, code % 7]) is some(cost) {
      costs.push(cost)
    }
  }

  costs.min() else panic("the minimum widths fit")
}

test "it finds what assembling with every choice of widths finds" {
  set_time_limit(120s)
  var rng = random.new(4), hasty_misses = 0
  for _ in 0..200 {
    design = random_design(edit rng)
    room = Room(Space(design.reserved))
    best = cheapest_by_trying_all(design)
    found = widen(design, room, Effort { steps_left: 1_000_000_000 })
    expect assembled_cost(design, found.widths) == best
    expect found.words == best.words and found.floor == best.words
    minimums = design.wishes.map(wish => wish.min_width())
    expect assembled_cost(design, minimums)?.words == found.words_before

    // A search that's cut short still fits, and doesn't overstate how good it is.
    hasty = widen(design, room, Effort { steps_left: rng.below(2000) })
    expect assembled_cost(design, hasty.widths)?.words == hasty.words
    expect hasty.floor <= best.words <= hasty.words <= hasty.words_before
    expect better_widths(design, hasty.widths, Space(design.reserved)) == []
    if hasty.words > best.words { hasty_misses += 1 }
  }

  expect hasty_misses > 0
}

// Up to five wishes with registers, some with no constant, in a space that's a little larger than
// their minimum fields need. Data lines push labels far enough to need fields of any width.
fn mixed_design(edit rng: random.Rng) -> Design {
  base_bits = rng.below(1 + rng.below(10))
  list = List.filled_by(2 + rng.below(4), at => {
    name = "op{at}"
    register_bits = List.filled_by(2, _ => RegisterWidth(rng.below(3)))
    if rng.below(5) == 0 { return Wish { name, operation: :add, register_bits } }

    min_bits = base_bits + rng.below(2)
    max_bits = if at == 0 { 16 } else { min_bits + rng.below(4) }
    constant = ConstantField { kind: Kind.all[rng.below(3)], min_bits, max_bits }
    Wish { name, operation: :add, register_bits, constant }
  })

  needed = list.sum(wish => 1 << wish.order(wish.min_width()))
  span = min(needed.bit_width() + rng.below(2), 16)
  var reserved = List.filled_by(16 - span, at => {
    Pattern { mask: u16(1) << (span + at), bits: u16(1) << (span + at) }
  })

  for _ in 0..rng.below(3) {
    reserved.push(Pattern { mask: 0xffff, bits: u16(rng.below(1 << span)) })
  }

  samples = List.filled_by(1 + rng.below(3), _ => mixed_sample(list, 1 << base_bits, edit rng))
  Design { reserved, wishes: list, samples }
}

fn mixed_sample(list: [Wish], scale: Int, edit rng: random.Rng) -> Sample {
  size = 1 + rng.below(30)
  lines = List.filled_by(size, _ => {
    // Data that's just short of a power of two lets one extension word push a label out of reach.
    if rng.below(5) == 0 {
      return Line.words(List.filled(max((scale << rng.below(3)) - rng.below(8), 0), u16(0)))
    }

    wish = rng.below(list.size)
    constant = list[wish].constant.map(field => {
      magnitude = rng.below(scale << rng.below(6))
      number = if field.kind.is_signed and rng.below(2) == 0 { -magnitude } else { magnitude }
      source: Source = if rng.below(3) == 0 { :number(number) } else { :label(rng.below(size), 0) }
      Constant { kind: field.kind, source }
    })

    Line.code(Use { wish, registers: [0; 3], constant })
  })

  weight = if rng.below(9) == 0 { 65535 } else { rng.below(5) }
  Sample { name: "s", weight: u16(weight), lines, expected_output: none }
}

// Follows README.md and not the assembler: it lengthens one line at a time, until all are in range.
// That's only the best way for a sample with no offsets.
fn plain_extension_words(lines: [Line], widths: [Width]) -> Int {
  var sizes = lines.map(line => if line is :words(words) { Int(words.size) } else { 1 })
  var count = 0, at = 0
  while at < lines.size {
    if lines[at] is :code(Use { wish, constant: some(constant), .. }) and sizes[at] == 1 {
      value = match constant.source {
        :number(number) => number
        :label(target, _) => sizes[..target].sum()
          - if constant.kind == :relative { sizes[..at].sum() } else { 0 }
      }

      values = 1 << widths[wish]
      is_short = if constant.kind == :unsigned {
        value < values - 1
      } else {
        value.abs() < values / 2
      }

      if not is_short {
        sizes[at] = 2
        count += 1
        at = 0
        continue
      }
    }

    at += 1
  }

  count
}

fn plain_words_by_weight(design: Design, widths: [Width]) -> Int {
  design.samples.sum(each => plain_extension_words(each.lines, widths) * each.weight)
}

// The changes to one field's width that would fit, and make the samples smaller or leave them as
// small in less space. Any pinned patterns are reserved in `space`.
fn better_widths(design: Design, widths: [Width], space: Space) -> List<Text> {
  better_widths_by(design, widths, space, plain_words_by_weight)
}

fn better_widths_by(
  design: Design,
  widths: [Width],
  space: Space,
  count_words: fn(Design, [Width]) -> Int,
) -> List<Text> {
  words = count_words(design, widths)
  var found = List<Text>()
  for at, wish in design.wishes {
    if wish.pin is not none { continue }
    for width in wish.min_width()..=wish.max_width() {
      var changed = copy widths
      changed[at] = width
      if not all_get_prefixes(design.wishes, changed, space) { break }
      if (count_words(design, changed), width) < (words, widths[at]) {
        found.push("{width} bits for {wish.name}")
      }
    }
  }

  found
}

fn all_get_prefixes(list: [Wish], widths: [Width], take space: Space) -> Bool {
  for at, wish in list {
    if wish.pin is not none { continue }
    order = Width.of(wish.register_bits.sum() + widths[at]) else return false
    if space.assign(order) is none { return false }
  }

  true
}

// Tries every width for each wish after those in `widths`, on the real allocator. Any pinned
// patterns are reserved in `space`.
fn cheapest_from(design: Design, widths: [Width], space: Space) -> Cost? {
  cheapest_by(design, widths, space, plain_words_by_weight)
}

fn cheapest_by(
  design: Design,
  widths: [Width],
  space: Space,
  count_words: fn(Design, [Width]) -> Int,
) -> Cost? {
  wish = design.wishes.get(widths.size) else return Cost {
    words: count_words(design, widths),
    patterns: space.assigned.sum(block => block.size())
      + design.wishes.sum(each => each.pin?.size() else 0),
  }

  if wish.pin is some(opcode) {
    return cheapest_by(
      design,
      widths + [Width(opcode.order - wish.register_bits.sum())],
      space,
      count_words,
    )
  }

  var costs = List<Cost>()
  for width in wish.min_width()..=wish.max_width() {
    var rest = copy space
    order = Width.of(wish.register_bits.sum() + width) else break
    if rest.assign(order) is none { break }
    if cheapest_by(design, widths + [width], rest, count_words) is some(cost) { costs.push(cost) }
  }

  costs.min()
}

// Returns whether a search that was cut short missed the best widths.
fn check_mixed_design(edit rng: random.Rng) -> Bool {
  design = mixed_design(edit rng)
  space = Space(design.reserved)
  best = cheapest_from(design, [], space) else return false
  found = widen(design, Room(space), Effort { steps_left: 1_000_000_000 })
  expect assembled_cost(design, found.widths) == best
  expect found.words == best.words and found.floor == best.words
  minimums = design.wishes.map(wish => wish.min_width())
  expect assembled_cost(design, minimums)?.words == found.words_before

  hasty = widen(design, Room(space), Effort { steps_left: rng.below(1000) })
  expect assembled_cost(design, hasty.widths)?.words == hasty.words
  expect hasty.floor <= best.words <= hasty.words <= hasty.words_before
  expect better_widths(design, hasty.widths, space) == []
  hasty.words > best.words
}

test "it finds the best widths with registers, data lines and fields of any size" {
  set_time_limit(120s)
  var rng = random.new(7), hasty_misses = 0
  for _ in 0..3000 { hasty_misses += Int(check_mixed_design(edit rng)) }

  // These are the designs in which labels made the search branch.
  expect hasty_misses > 20
}

test "it finds the best widths for a drawn design" (seed: u32) {
  var rng = random.new(seed)
  _ = check_mixed_design(edit rng)
}

// Pins some wishes at any width that they allow, wherever that's clear. Returns the pinned and
// reserved patterns.
fn pin_some(edit design: Design, edit rng: random.Rng) -> List<Pattern> {
  var taken = copy design.reserved
  for edit wish in design.wishes {
    width = wish.min_width() + rng.below(min(wish.max_width() - wish.min_width(), 4) + 1)
    order = Width.of(wish.register_bits.sum() + width) else continue
    hosts = Space(taken).free.filter(block => block.order >= order)
    if hosts.is_empty() or rng.below(2) == 0 { continue }

    host = hosts[rng.below(hosts.size)]
    opcode = Block { prefix: u16((host.first() + rng.below(host.size())) >> order), order }
    wish.pin = opcode
    taken.push(opcode.pattern())
  }

  taken
}

test "it finds the best widths that keep the pins, or a margin that reaches them" {
  set_time_limit(120s)
  var rng = random.new(13), misses = 0, costly_pins = 0
  for _ in 0..2000 {
    var design = if rng.below(2) == 0 { random_design(edit rng) } else { mixed_design(edit rng) }
    unpinned_best = cheapest_from(design, [], Space(design.reserved)) else continue
    space = Space(pin_some(edit design, edit rng))
    best = cheapest_from(design, [], space) else continue
    costly_pins += Int(best.words > unpinned_best.words)

    room = pins.room_for(design.wishes, space.free)
    found = widen(design, room, Effort { steps_left: 1_000_000_000 })
    expect assembled_cost(design, found.widths) == best
    expect found.words == best.words and found.floor == best.words
    expect found.words_before
      == plain_words_by_weight(design, design.wishes.map(wish => wish.min_width()))

    for effort in [
      Effort { steps_left: rng.below(1000) },
      Effort { steps_left: 1_000_000_000, max_tradeoffs: 0 },
    ] {
      hasty = widen(design, room, effort)
      expect assembled_cost(design, hasty.widths)?.words == hasty.words
      expect hasty.floor <= best.words <= hasty.words <= hasty.words_before
      expect better_widths(design, hasty.widths, space) == []
      misses += Int(hasty.words > best.words)
    }
  }

  expect costly_pins > 200 and misses > 20
}

test "a search that's cut short doesn't widen a field for a label that stays out of its reach" {
  list = Kind.all.map(kind => {
    Wish { name: kind.name, operation: :jump, constant: ConstantField { kind, min_bits: 0 } }
  })

  // Four bits would reach the label, but only if there were room to hold 999 in one word.
  lines: List<Line> = [
    jump(:relative, :label(3, 0)),
    jump(:signed, :number(999)),
    :words([0, 0, 0, 0, 0]),
    jump(:unsigned, :number(2)),
  ]
  var design = Design {
    reserved: [Pattern { mask: 16, bits: 16 }],
    wishes: list,
    samples: [Sample { name: "s", weight: 1, lines, expected_output: none }],
  }

  hasty = widen(design, Room(Space(design.reserved)), Effort { steps_left: 0 })
  expect hasty.widths == [2, 0, 0] and hasty.words == 2

  // Five bits reach it anyway.
  design.reserved = [Pattern { mask: 32, bits: 32 }]
  roomier = widen(design, Room(Space(design.reserved)), Effort { steps_left: 0 })
  expect roomier.widths == [2, 0, 5] and roomier.words == 1
}

fn jump(kind: Kind, source: Source) -> Line {
  :code(Use { wish: Int(kind), registers: [0; 3], constant: Constant { kind, source } })
}

// An instruction that saves `weight` extension words if its field is widened to `width` bits.
data Bid { width: Width, weight: u16 }

// Each bid has a field and a sample of its own, and `halt` comes last.
fn design_of_bids(bids: [Bid]) -> Design {
  var design = Design { reserved: [], wishes: [], samples: [] }
  for wish, bid in bids {
    field = ConstantField { kind: :unsigned, min_bits: 0 }
    design.wishes.push(Wish { name: "out{wish}", operation: :output, constant: field })

    constant = Constant { kind: :unsigned, source: :number((1 << bid.width) - 2) }
    lines: List<Line> = [
      :code(Use { wish, registers: [0; 3], constant }),
      :code(Use { wish: bids.size, registers: [0; 3], constant: none }),
    ]
    design.samples.push(Sample {
      name: "s{wish}",
      weight: bid.weight,
      lines,
      expected_output: none,
    })
  }

  design.wishes.push(Wish { name: "halt", operation: :halt })
  design
}

// With nothing reserved and no minimum widths, it's the textbook knapsack.
fn fewest_words_for(bids: [Bid]) -> Int {
  spare = 65536 - (bids.size + 1)
  var most_saved = List.filled(spare + 1, 0)
  for bid in bids {
    added = (1 << bid.width) - 1
    for patterns in reverse added..spare + 1 {
      most_saved[patterns] = max(most_saved[patterns], most_saved[patterns - added] + bid.weight)
    }
  }

  bids.sum(bid => Int(bid.weight)) - most_saved[spare]
}

// Returns whether the search missed the best widths.
fn check_margin(design: Design, effort: Effort, fewest_words: Int) -> Bool {
  found = widen(design, Room(Space(design.reserved)), effort)
  expect assembled_cost(design, found.widths)?.words == found.words
  expect found.floor <= fewest_words <= found.words <= found.words_before
  found.words > fewest_words
}

test "the margin reaches the best widths for a list of a thousand fields" {
  set_time_limit(120s)
  bids = List.filled_by(1000, at => Bid { width: 1 + at % 12, weight: u16((2 << (at % 12)) + at) })
  expect fewest_words_for(bids) == 745_304
  _ = check_margin(design_of_bids(bids), Effort { steps_left: 1_000_000_000 }, 745_304)
}

test "the margin reaches the best widths however long the list is" {
  set_time_limit(120s)
  var rng = random.new(11), misses = 0
  for size in [30, 100, 300, 1000, 3000] {
    bids = List.filled_by(size, _ => {
      width = 1 + rng.below(12)
      Bid { width, weight: u16((1 << width) + rng.below(1000)) }
    })

    effort = Effort { steps_left: 1_000_000_000 }
    misses += Int(check_margin(design_of_bids(bids), effort, fewest_words_for(bids)))
  }

  expect misses > 0
}

// With no room for tables, a short list is searched as a long one is, and can still be tried in
// full.
test "the margin reaches the best widths when labels and reserved patterns meet a greedy search" {
  set_time_limit(120s)
  var rng = random.new(12), misses = 0
  for _ in 0..3000 {
    design = if rng.below(2) == 0 { random_design(edit rng) } else { mixed_design(edit rng) }
    best = cheapest_from(design, [], Space(design.reserved)) else continue
    for steps_left in [rng.below(1000), 1_000_000_000] {
      misses += Int(check_margin(design, Effort { steps_left, max_tradeoffs: 0 }, best.words))
    }
  }

  expect misses > 100
}

// Gives about half of the labels an offset that starts the constant out near one end of some
// field's range, on either side of 0.
fn add_offsets(edit design: Design, edit rng: random.Rng) {
  for edit sample in design.samples {
    var addresses: List<Int> = [0]
    for at, line in sample.lines {
      addresses.push(addresses[at] + if line is :words(words) { words.size } else { 1 })
    }

    for at in 0..sample.lines.size {
      :code(use) = copy sample.lines[at] else continue
      some(Constant { kind, source: :label(target, _) }) = use.constant else continue
      if rng.below(2) == 0 { continue }

      (least, greatest) = kind.short_range(design.wishes[use.wish].min_width() + rng.below(3))
      value = rng.below(9) - 4 + if rng.below(3) == 0 { greatest } else { least }
      offset = value - addresses[target] + if kind == :relative { addresses[at] } else { 0 }
      constant = Constant { kind, source: :label(target, offset) }
      sample.lines[at] = :code(Use { ..use, constant })
    }
  }
}

// This doesn't assemble the samples, since widths are chosen even for one that will be refused.
fn placed_words_by_weight(design: Design, widths: [Width]) -> Int {
  design.samples.sum(each => {
    shortest = each.lines.sum(line => if line is :words(words) { Int(words.size) } else { 1 })
    (assembler.place(each, widths)[each.lines.size] - shortest) * each.weight
  })
}

// Returns whether one more bit would make the samples larger, and whether a search that was cut
// short missed the best widths.
fn check_design_with_offsets(edit rng: random.Rng) -> (Bool, Bool) {
  var design = if rng.below(2) == 0 { random_design(edit rng) } else { mixed_design(edit rng) }
  add_offsets(edit design, edit rng)
  space = Space(if rng.below(3) == 0 { pin_some(edit design, edit rng) } else { design.reserved })
  best = cheapest_by(design, [], space, placed_words_by_weight) else return (false, false)

  room = pins.room_for(design.wishes, space.free)
  found = widen(design, room, Effort { steps_left: 1_000_000_000 })
  expect placed_words_by_weight(design, found.widths) == best.words
  expect List
      .filled_by(design.wishes.size, at => 1 << design.wishes[at].order(found.widths[at]))
      .sum()
    == best.patterns
  expect found.words == best.words and found.floor == best.words
  expect found.words_before
    == placed_words_by_weight(design, design.wishes.map(wish => wish.min_width()))

  var has_missed = false
  for effort in [
    Effort { steps_left: rng.below(3000) },
    Effort { steps_left: 0 },
    Effort { steps_left: 1_000_000_000, max_tradeoffs: 0 },
  ] {
    hasty = widen(design, room, effort)
    expect placed_words_by_weight(design, hasty.widths) == hasty.words
    expect hasty.floor <= best.words <= hasty.words
    expect better_widths_by(design, hasty.widths, space, placed_words_by_weight) == []
    if hasty.words > best.words { has_missed = true }
  }

  var is_wider_worse = false
  for at in 0..found.widths.size {
    var wider = copy found.widths
    wider[at] = min(wider[at] + 1, word_bits)
    if placed_words_by_weight(design, wider) > best.words { is_wider_worse = true }
  }

  (is_wider_worse, has_missed)
}

test "with offsets it finds the best widths, even where a wider field makes a sample larger" {
  set_time_limit(120s)
  var rng = random.new(18), narrower_wins = 0, misses = 0
  for _ in 0..6000 {
    (is_narrower_better, has_missed) = check_design_with_offsets(edit rng)
    narrower_wins += Int(is_narrower_better)
    misses += Int(has_missed)
  }

  expect narrower_wins > 10 and misses > 200
}

test "it finds the best widths for a drawn design with offsets" (seed: u32) {
  var rng = random.new(seed)
  _ = check_design_with_offsets(edit rng)
}

// Each of the signed constants is -8 until a line before `end` takes an extension word.
fn design_with_doubts(take first: Line) -> Design {
  list = Kind.all.map(kind => {
    max_bits = if kind == :signed { 4 } else { 16 }
    Wish {
      name: kind.name,
      operation: :jump,
      constant: ConstantField { kind, min_bits: 0, max_bits },
    }
  })

  lines: List<Line> = [first] + List.filled(2, jump(:signed, :label(3, -11))) + [Line.words([])]
  Design {
    reserved: [],
    wishes: list,
    samples: [Sample { name: "s", weight: 1, lines, expected_output: none }],
  }
}

test "a field stays narrow if its extension word does as much for the offsets" {
  design = design_with_doubts(jump(:unsigned, :number(100)))
  found = widen(design, Room(Space([])), Effort { steps_left: 1_000_000 })
  expect found == Widening { widths: [0, 4, 0], words: 1, words_before: 3, floor: 1 }
}

test "a doubt that no width can settle doesn't keep the search from finishing" {
  var design = design_of_bids(List.filled(30, Bid { width: 6, weight: 1 }))
  field = ConstantField { kind: :signed, min_bits: 4, max_bits: 4 }
  constant = Constant { kind: :signed, source: :label(2, -10) }
  line = Line.code(Use { wish: design.wishes.size, registers: [0; 3], constant })
  design.wishes.push(Wish { name: "j", operation: :jump, constant: field })
  lines: List<Line> = [line, line, :words([])]
  design.samples.push(Sample { name: "doubt", weight: 1000, lines, expected_output: none })

  found = widen(design, Room(Space([])), Effort { steps_left: 1_000_000 })
  expect found.words == 1000 and found.floor == 1000
}

// A dozen fields in a space that they may or may not fill, with many more lines than can be tried
// both ways, and samples that each use only some of the fields.
fn long_design(edit rng: random.Rng) -> Design {
  list = List.filled_by(2 + rng.below(11), at => {
    constant = ConstantField { kind: Kind.all[rng.below(3)], min_bits: rng.below(4) }
    register_bits = [RegisterWidth(rng.below(4)), 0]
    Wish { name: "op{at}", operation: :add, register_bits, constant }
  })

  span = 10 + rng.below(4)
  reserved = List.filled_by(16 - span, at => {
    Pattern { mask: u16(1) << (span + at), bits: u16(1) << (span + at) }
  })

  samples = List.filled_by(1 + rng.below(3), _ => {
    (size, first_wish, most_back) = (1 + rng.below(60), rng.below(list.size), rng.below(3) * 60)
    lines = List.filled_by(size, _ => {
      wish = first_wish + rng.below(list.size - first_wish)
      kind = list[wish].constant?.kind else panic("each has a constant")
      source: Source = match rng.below(4) {
        0 => :number(rng.below(300))
        1 => :label(rng.below(size), 0)
        else => :label(size, -rng.below(most_back + 1))
      }

      Line.code(Use { wish, registers: [0; 3], constant: Constant { kind, source } })
    })

    Sample {
      name: "s",
      weight: u16(rng.below(4)),
      lines: lines + [Line.words([])],
      expected_output: none,
    }
  })

  Design { reserved, wishes: list, samples }
}

test "however soon the search stops, no one field would be better with another width" {
  set_time_limit(120s)
  var rng = random.new(26), cut_short = 0
  for _ in 0..600 {
    design = long_design(edit rng)
    space = Space(design.reserved)
    found = widen(design, Room(space), Effort { steps_left: rng.below(20_000) })
    expect better_widths_by(design, found.widths, space, placed_words_by_weight) == []
    expect found.words == placed_words_by_weight(design, found.widths)
    cut_short += Int(found.floor < found.words)
  }

  expect cut_short > 100
}
