import random
import ./drawn
import ./jumps { jump, sample_of }
import ./layouts { Kind }
import ./patterns { Pattern }
import ./pins
import ./plain_search {
  assembled_cost, better_widths, cheapest, free_space, has_offsets, words_by_weight,
}
import ./samples { Constant, Line, Sample, Use }
import ./wishes { ConstantField }

const ample = Effort { steps_left: 1_000_000_000 }

// With no room for tables, a short list is searched as a long one is, and can still be tried in
// full.
const greedy = Effort { ..ample, max_tradeoffs: 0 }

fn search(design: Design, effort: Effort) -> Widening {
  widen(design, pins.room_for(design.wishes, free_space(design).free), effort)
}

// However soon a search stops, its counts are right, and it doesn't overstate how good it is.
fn check_counts(design: Design, found: Widening, fewest_words: Int) {
  minimums = design.wishes.map(wish => wish.min_width())
  expect found.words == words_by_weight(design, found.widths)
  expect found.words_before == words_by_weight(design, minimums)
  expect found.floor <= fewest_words <= found.words

  // An offset may be out of range, and a pin may not allow the minimum fields. Otherwise the
  // samples can really be assembled.
  (is_offset, is_pinned) = (design.samples.any(has_offsets), pins.are_any(design.wishes))
  if not is_offset {
    expect assembled_cost(design, found.widths)?.words == found.words
  }

  if not is_offset and not is_pinned {
    expect assembled_cost(design, minimums)?.words == found.words_before
  }

  // A pin's extra bits can take away an extension word that offsets relied on.
  if not (is_offset and is_pinned) { expect found.words <= found.words_before }
}

// A search with all the effort that it wants finds the best, and knows it. Returns its widths.
fn check_full_search(design: Design, best: Cost) -> List<Width> {
  found = search(design, ample)
  check_counts(design, found, best.words)
  expect found.words == best.words and found.floor == best.words

  patterns = List.filled_by(found.widths.size, at => 1 << design.wishes[at].order(found.widths[at]))
  expect patterns.sum() == best.patterns
  if not design.samples.any(has_offsets) { expect assembled_cost(design, found.widths) == best }
  found.widths
}

// A search with less still leaves no one field to improve. Returns whether it missed the best.
fn check_hasty_search(design: Design, best: Cost, effort: Effort) -> Bool {
  found = search(design, effort)
  check_counts(design, found, best.words)
  expect better_widths(design, found.widths) == []
  found.words > best.words
}

// The same for a list that's too long to try each field's other widths.
fn check_margin(design: Design, effort: Effort, fewest_words: Int) -> Bool {
  found = search(design, effort)
  check_counts(design, found, fewest_words)
  found.words > fewest_words
}

// For three fields of up to six bits.
fn cheapest_by_assembling(design: Design) -> Cost {
  var costs = List<Cost>()
  for code in 0..7 * 7 * 7 {
    if assembled_cost(design, [code / 49, code / 7 % 7, code % 7]) is some(cost) {
      costs.push(cost)
    }
  }

  costs.min() else panic("the minimum widths fit")
}

test "it finds what assembling with every choice of widths finds" {
  set_time_limit(120s)
  var rng = random.new(4), hasty_misses = 0
  for _ in 0..200 {
    design = drawn.three_jumps(edit rng)
    best = cheapest_by_assembling(design)
    _ = check_full_search(design, best)
    hasty_misses += Int(check_hasty_search(design, best, Effort { steps_left: rng.below(2000) }))
  }

  expect hasty_misses > 0
}

// Returns whether a search that was cut short missed the best widths.
fn check_design_with_data(edit rng: random.Rng) -> Bool {
  design = drawn.registers_and_data(edit rng)
  best = cheapest(design) else return false
  _ = check_full_search(design, best)
  check_hasty_search(design, best, Effort { steps_left: rng.below(1000) })
}

test "it finds the best widths with registers, data lines and fields of any size" {
  set_time_limit(120s)
  var rng = random.new(7), hasty_misses = 0
  for _ in 0..3000 { hasty_misses += Int(check_design_with_data(edit rng)) }

  // These are the designs in which labels made the search branch.
  expect hasty_misses > 20
}

test "it finds the best widths for a drawn design" (seed: u32) {
  var rng = random.new(seed)
  _ = check_design_with_data(edit rng)
}

test "it finds the best widths that keep the pins, or a margin that reaches them" {
  set_time_limit(120s)
  var rng = random.new(13), misses = 0, costly_pins = 0
  for _ in 0..2000 {
    var design = drawn.small_design(edit rng)
    unpinned_best = cheapest(design) else continue
    drawn.pin_some(edit design, edit rng)
    best = cheapest(design) else continue
    costly_pins += Int(best.words > unpinned_best.words)

    _ = check_full_search(design, best)
    for effort in [Effort { steps_left: rng.below(1000) }, greedy] {
      misses += Int(check_hasty_search(design, best, effort))
    }
  }

  expect costly_pins > 200 and misses > 20
}

test "a search that's cut short doesn't widen a field for a label that stays out of its reach" {
  list = Kind.all.map(kind => {
    Wish { name: kind.name, operation: :jump, constant: ConstantField { kind, min_bits: 0 } }
  })

  // Four bits would reach the label, but only if there were room to hold 999 in one word.
  lines: List<Line> = [
    jump(:relative, :label(3, 0)),
    jump(:signed, :number(999)),
    :words([0, 0, 0, 0, 0]),
    jump(:unsigned, :number(2)),
  ]
  var design = Design {
    reserved: [Pattern { mask: 16, bits: 16 }],
    wishes: list,
    samples: [sample_of(lines)],
  }

  hasty = search(design, Effort { steps_left: 0 })
  expect hasty.widths == [2, 0, 0] and hasty.words == 2

  // Five bits reach it anyway.
  design.reserved = [Pattern { mask: 32, bits: 32 }]
  roomier = search(design, Effort { steps_left: 0 })
  expect roomier.widths == [2, 0, 5] and roomier.words == 1
}

// An instruction that saves `weight` extension words if its field is widened to `width` bits.
data Bid { width: Width, weight: u16 }

// Each bid has a field and a sample of its own, and `halt` comes last.
fn design_of_bids(bids: [Bid]) -> Design {
  var design = Design { reserved: [], wishes: [], samples: [] }
  for wish, bid in bids {
    field = ConstantField { kind: :unsigned, min_bits: 0 }
    design.wishes.push(Wish { name: "out{wish}", operation: :output, constant: field })

    constant = Constant { kind: :unsigned, source: :number((1 << bid.width) - 2) }
    lines: List<Line> = [
      :code(Use { wish, registers: [0; 3], constant }),
      :code(Use { wish: bids.size, registers: [0; 3], constant: none }),
    ]
    design.samples.push(Sample {
      name: "s{wish}",
      weight: bid.weight,
      lines,
      expected_output: none,
    })
  }

  design.wishes.push(Wish { name: "halt", operation: :halt })
  design
}

// With nothing reserved and no minimum widths, it's the textbook knapsack.
fn fewest_words_for(bids: [Bid]) -> Int {
  spare = 65536 - (bids.size + 1)
  var most_saved = List.filled(spare + 1, 0)
  for bid in bids {
    added = (1 << bid.width) - 1
    for patterns in reverse added..spare + 1 {
      most_saved[patterns] = max(most_saved[patterns], most_saved[patterns - added] + bid.weight)
    }
  }

  bids.sum(bid => Int(bid.weight)) - most_saved[spare]
}

test "the margin reaches the best widths for a list of a thousand fields" {
  set_time_limit(120s)
  bids = List.filled_by(1000, at => Bid { width: 1 + at % 12, weight: u16((2 << (at % 12)) + at) })
  expect fewest_words_for(bids) == 745_304
  _ = check_margin(design_of_bids(bids), ample, 745_304)
}

test "the margin reaches the best widths however long the list is" {
  set_time_limit(120s)
  var rng = random.new(11), misses = 0
  for size in [30, 100, 300, 1000, 3000] {
    bids = List.filled_by(size, _ => {
      width = 1 + rng.below(12)
      Bid { width, weight: u16((1 << width) + rng.below(1000)) }
    })

    misses += Int(check_margin(design_of_bids(bids), ample, fewest_words_for(bids)))
  }

  expect misses > 0
}

test "the margin reaches the best widths when labels and reserved patterns meet a greedy search" {
  set_time_limit(120s)
  var rng = random.new(12), misses = 0
  for _ in 0..3000 {
    design = drawn.small_design(edit rng)
    best = cheapest(design) else continue
    for effort in [Effort { ..greedy, steps_left: rng.below(1000) }, greedy] {
      misses += Int(check_hasty_search(design, best, effort))
    }
  }

  expect misses > 100
}

// Returns whether one more bit would make the samples larger, and whether a search that was cut
// short missed the best widths.
fn check_design_with_offsets(edit rng: random.Rng) -> (Bool, Bool) {
  var design = drawn.small_design(edit rng)
  drawn.add_offsets(edit design, edit rng)
  if rng.below(3) == 0 { drawn.pin_some(edit design, edit rng) }
  best = cheapest(design) else return (false, false)

  widths = check_full_search(design, best)
  var has_missed = false
  for effort in [Effort { steps_left: rng.below(3000) }, Effort { steps_left: 0 }, greedy] {
    if check_hasty_search(design, best, effort) { has_missed = true }
  }

  var is_wider_worse = false
  for at in 0..widths.size {
    var wider = copy widths
    wider[at] = min(wider[at] + 1, word_bits)
    if words_by_weight(design, wider) > best.words { is_wider_worse = true }
  }

  (is_wider_worse, has_missed)
}

test "with offsets it finds the best widths, even where a wider field makes a sample larger" {
  set_time_limit(120s)
  var rng = random.new(18), narrower_wins = 0, misses = 0
  for _ in 0..6000 {
    (is_narrower_better, has_missed) = check_design_with_offsets(edit rng)
    narrower_wins += Int(is_narrower_better)
    misses += Int(has_missed)
  }

  expect narrower_wins > 10 and misses > 200
}

test "it finds the best widths for a drawn design with offsets" (seed: u32) {
  var rng = random.new(seed)
  _ = check_design_with_offsets(edit rng)
}

// Each of the signed constants is -8 until a line before `end` takes an extension word.
fn design_with_doubts(take first: Line) -> Design {
  list = Kind.all.map(kind => {
    max_bits = if kind == :signed { 4 } else { 16 }
    Wish {
      name: kind.name,
      operation: :jump,
      constant: ConstantField { kind, min_bits: 0, max_bits },
    }
  })

  lines: List<Line> = [first] + List.filled(2, jump(:signed, :label(3, -11))) + [Line.words([])]
  Design { reserved: [], wishes: list, samples: [sample_of(lines)] }
}

test "a field stays narrow if its extension word does as much for the offsets" {
  design = design_with_doubts(jump(:unsigned, :number(100)))
  found = search(design, Effort { steps_left: 1_000_000 })
  expect found == Widening { widths: [0, 4, 0], words: 1, words_before: 3, floor: 1 }
}

test "a doubt that no width can settle doesn't keep the search from finishing" {
  var design = design_of_bids(List.filled(30, Bid { width: 6, weight: 1 }))
  field = ConstantField { kind: :signed, min_bits: 4, max_bits: 4 }
  constant = Constant { kind: :signed, source: :label(2, -10) }
  line = Line.code(Use { wish: design.wishes.size, registers: [0; 3], constant })
  design.wishes.push(Wish { name: "j", operation: :jump, constant: field })
  lines: List<Line> = [line, line, :words([])]
  design.samples.push(Sample { name: "doubt", weight: 1000, lines, expected_output: none })

  found = search(design, Effort { steps_left: 1_000_000 })
  expect found.words == 1000 and found.floor == 1000
}

test "however soon the search stops, no one field would be better with another width" {
  set_time_limit(120s)
  var rng = random.new(26), cut_short = 0
  for _ in 0..600 {
    design = drawn.long_samples(edit rng)
    found = search(design, Effort { steps_left: rng.below(20_000) })
    expect better_widths(design, found.widths) == []
    expect found.words == words_by_weight(design, found.widths)
    cut_short += Int(found.floor < found.words)
  }

  expect cut_short > 100
}
