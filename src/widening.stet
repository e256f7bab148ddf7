// Chooses the widths of the constant fields that make the samples smallest.
//
// If every constant were a number, that would be one knapsack. But a label's value depends on the
// extension words before it, and so on every other field's width. So this is a branch and bound
// over ranges of widths. Labels are at their nearest when each field is at the top of its range,
// and a knapsack over those distances gives a floor for the whole range. An offset can make
// a label's nearest place a bad one, so such a constant counts with the best value that it might
// have.
part polishing

import ./assembler { Outlook, PossibleWidths }
import ./design { Design }
import ./knapsack { Choice, Cost, Effort }
import ./layouts { no_width }
import ./meter { Meter }
import ./patterns { Width, word_bits }
import ./room { Room, Spare, need, order_count }
import ./samples { Sample }
import ./wishes { Wish, narrowest_orders, orders_of }

// The counts are of extension words in all the samples, each times its weight. `words_before` is
// with the minimum fields, pinned or not. No widths that keep the pins need fewer than `floor`,
// which is below `words` only if the search had to stop short.
pub data Widening { widths: List<Width>, words: Int, words_before: Int, floor: Int }

// A range of widths for each wish, with a floor under the cost of any choice from them.
data Ranges { narrowest: List<Width>, widest: List<Width>, floor: Cost }

spec fn Ranges.is_allowed_by(self, wishes: [Wish]) -> Bool {
  @narrowest.size == wishes.size and @widest.size == wishes.size and every at, wish in wishes {
    wish.narrowest() <= @narrowest[at] and @widest[at] <= wish.widest()
  }
}

pub spec fn are_allowed(wishes: [Wish], widths: [Width]) -> Bool {
  widths.size == wishes.size
    and every at, wish in wishes { wish.allows(widths[at]) and wish.keeps_pin(widths[at]) }
}

pub fn widen(design: Design, room: Room, allowance: Effort) -> Widening {
  proved require room.holds(narrowest_orders(design.wishes))

  // However soon the search stops, the widths keep the designer's limits and pins, and they fit.
  claim are_allowed(design.wishes, result.widths)
  claim room.holds(orders_of(design.wishes, result.widths))

  var effort = allowance
  narrowest = design.wishes.map(wish => wish.narrowest())
  widest = design.wishes.map(wish => Width(min(wish.widest(), word_bits - wish.order(0))))
  first_cost = charged_cost(design, narrowest, edit effort)

  var best = copy narrowest, best_cost = first_cost, floor = first_cost
  var pending = Heap.of([Ranges { narrowest, widest, floor: Cost {} }], is_lower)
  var is_first = true
  while pending.pop(is_lower) is some(ranges) {
    invariant every each in pending.items() { each.is_allowed_by(design.wishes) }

    // So the search may stop at any point.
    invariant are_allowed(design.wishes, best) and room.holds(orders_of(design.wishes, best))

    prove ranges.is_allowed_by(design.wishes)
    if ranges.floor >= best_cost or (effort.is_spent() and not is_first) {
      floor = min(floor, ranges.floor)
      break
    }

    is_first = false
    Census { tallies, steps } = Census.of(design, ranges.narrowest, ranges.widest)
    effort.spend(steps)
    items = List.filled_by(tallies.size, at => {
      choices(design.wishes[at], tallies[at], ranges.narrowest[at], ranges.widest[at])
    })

    packing = knapsack.pack(items, room, edit effort) else continue
    widths =
      List.filled_by(items.size, at => Width(packing.orders[at] - design.wishes[at].order(0)))
    prove widths.size == design.wishes.size
      and every at, width in widths { ranges.narrowest[at] <= width <= ranges.widest[at] }
    prove orders_of(design.wishes, widths) == packing.orders
    cost = charged_cost(design, widths, edit effort)
    if cost < best_cost { (best, best_cost) = (widths, cost) }

    if cost == packing.cost {
      floor = min(floor, packing.floor)
    } else {
      for part in ranges.split(widths, tallies, packing.floor) { pending.push(part, is_lower) }
    }
  }

  minimums = design.wishes.map(wish => wish.min_width())
  cost_before = if minimums == narrowest { first_cost } else { true_cost(design, minimums) }
  if floor < best_cost {
    best = polished(design, room, best)
    best_cost = true_cost(design, best)
  }

  Widening {
    widths: best,
    words: best_cost.words,
    words_before: cost_before.words,
    floor: min(floor, best_cost).words,
  }
}

fn is_lower(one: Ranges, other: Ranges) -> Bool { one.floor < other.floor }

// `widths` cost more than the tallies promised. This splits one field's range, so that the tallies
// of each part are nearer the truth.
fn Ranges.split(self, widths: [Width], tallies: [Tally], floor: Cost) -> [Ranges; 2] {
  (field, width) = @where_to_split(widths, tallies)
  var narrower = Ranges { ..self, floor: max(floor, @floor) }
  var wider = copy narrower
  narrower.widest[field] = width
  wider.narrowest[field] = width + 1
  [narrower, wider]
}

// Returns a field, and the top of the narrower part of its range.
fn Ranges.where_to_split(self, widths: [Width], tallies: [Tally]) -> (Size, Width) {
  // Usually `widths` add extension words that move labels. The narrower part then allows for those
  // of the field that adds the most.
  added = List.filled_by(widths.size, at => {
    tallies[at].words(widths[at]) - tallies[at].words(@widest[at])
  })

  if added.find_max_by(words => words) is some(field) and added[field] > 0 {
    return (field, widths[field])
  }

  // Otherwise an offset was counted as fitting, thanks to extension words that these widths don't
  // give. So the narrower widths that might give them go in a part of their own, if there are any.
  field = tallies.find_max_by(tally => tally.undecided) else panic("some constant is in doubt")
  (field, max(widths[field] - 1, @narrowest[field]))
}

// A width is only worth its space if it saves something over the one before.
fn choices(wish: Wish, tally: Tally, narrowest: Width, widest: Width) -> List<Choice> {
  claim every choice in result { wish.order(narrowest) <= choice.order <= wish.order(widest) }

  var worthwhile = List<Choice>()
  for width in narrowest..=widest {
    if width == narrowest or tally.by_width[width] > 0 {
      worthwhile.push(Choice { order: wish.order(width), words: tally.words(width) })
    }
  }

  worthwhile
}

// One wish's constants, counted by the narrowest field that holds each, up to `no_width`.
// `undecided` counts those that might settle a doubt about an offset, depending on the field's
// width.
data Tally { by_width: [Int; no_width + 1] = [0; no_width + 1], undecided: Int = 0 }

fn Tally.words(self, width: Width) -> Int { @by_width[width + 1..].sum() }

// The least width in this range that holds all the constants that `widest` does.
fn Tally.width_in_use(self, narrowest: Width, widest: Width) -> Width {
  claim min(narrowest, widest) <= result <= widest

  var width = widest
  while width > narrowest and @by_width[width] == 0 { width -= 1 }
  width
}

// Each wish's tally, and the `steps` that the search is charged for them.
data Census { tallies: List<Tally>, steps: Int }

// Counts each constant at the best that any widths in this range could do for it.
fn Census.of(design: Design, narrowest: [Width], widest: [Width]) -> Census {
  claim result.tallies.size == widest.size

  var tallies = List.filled(widest.size, Tally {}), steps = widest.size * word_bits
  for sample in design.samples {
    var meter = Meter()
    outlook = Outlook.of(sample, narrowest, widest, edit meter)

    // Tallying is one more pass.
    steps += (sample.lines.size + 1) * (meter.passes + 1)
    for at, line in sample.lines {
      :code(use) = line else continue
      width = outlook.least_width(line, at) else continue
      tallies[use.wish].by_width[width] += sample.weight
    }

    for wish in outlook.undecided { tallies[wish].undecided += sample.weight }
  }

  Census { tallies, steps }
}

fn cost_of(wishes: [Wish], widths: [Width], tallies: [Tally]) -> Cost {
  var cost = Cost {}
  for at, each in tallies {
    cost.words += each.words(widths[at])
    cost.patterns += 1 << wishes[at].order(widths[at])
  }

  cost
}

fn true_cost(design: Design, widths: [Width]) -> Cost {
  cost_of(design.wishes, widths, Census.of(design, widths, widths).tallies)
}

// The same while the search is running, and has to pay for it.
fn charged_cost(design: Design, widths: [Width], edit effort: Effort) -> Cost {
  Census { tallies, steps } = Census.of(design, widths, widths)
  effort.spend(steps)
  cost_of(design.wishes, widths, tallies)
}
