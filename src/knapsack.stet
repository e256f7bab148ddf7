// Picks one size for each instruction, so that they all fit and need the fewest extension words.
//
// It's a multiple-choice knapsack with one limit for each size of block (see room.stet). Any one of
// those limits is solved exactly by dynamic programming, which is all that it takes unless reserved
// patterns break up the space. If they do, those solutions are the bounds for a beam search.
// With many hundreds of instructions the tables get too large, and a greedy pass stands in.
import ./patterns { Width }
import ./room { Room, Spare, need, order_count }

// Fewer extension words come first, and then less opcode space.
pub data Cost { words: Int = 0, patterns: Int = 0 }

pub Cost is Ordered

pub fn Cost.plus(self, other: Cost) -> Cost {
  Cost { words: @words + other.words, patterns: @patterns + other.patterns }
}

// With `order` bits of operands, an instruction's uses take this many extension words.
pub data Choice { order: Width, words: Int }

pub fn Choice.cost(self) -> Cost { Cost { words: @words, patterns: 1 << @order } }

// No packing costs less than `floor`, so this one is known to be the best if that's its cost.
pub data Packing { orders: List<Width>, cost: Cost, floor: Cost }

// How much more searching may be done for a better answer. It counts steps of work and not time, so
// that a design always gets the same report. A step is about as much as reading one line of a
// sample.
pub data Effort {
  steps_left: Int,
  max_tradeoffs: Int = 4_000_000,  // One limit's table may take about 100 MB.
}

pub fn Effort.spend(edit self, steps: Int) { @steps_left -= steps }
pub fn Effort.is_spent(self) -> Bool { @steps_left <= 0 }

const beam_sizes = [16, 256, 4096]
const steps_per_lookup = 8

// Each item has an order, which is one of its own choices.
pub spec fn is_picked_from(items: [List<Choice>], orders: [Width]) -> Bool {
  orders.size == items.size and every at, choices in items { offers(choices, orders[at]) }
}

pub spec fn offers(choices: [Choice], order: Width) -> Bool {
  any choice in choices { choice.order == order }
}

// `items` has the choices for each instruction, smallest first. Returns none only if nothing fits.
pub fn pack(items: [List<Choice>], room: Room, edit effort: Effort) -> Packing? {
  claim if result is some(packing) {
    is_picked_from(items, packing.orders) and room.holds(packing.orders)
  }

  var start = Partial { room, cost: Cost {} }
  for at, choices in items {
    invariant every least in 0..order_count {
      fixed_need(items[..at], least) + start.room.patterns[least] <= room.patterns[least]
    }

    if choices is [only] { start = try start.after(only) }
  }

  open = items.filter(choices => choices.size != 1)
  bounds = Bounds.of(open, start.room, edit effort) else return pack_greedily(items, room)

  // A partial packing only has a bound if it can be finished, so a beam of one is sure to get
  // there.
  var best = try search(open, start, bounds, 1, edit effort)
  for beam_size in beam_sizes {
    invariant is_picked_from(open, best.orders) and start.room.holds(best.orders)

    if best.floor == best.cost or effort.is_spent() { break }
    found =
      search(open, start, bounds, beam_size, edit effort) else panic("a narrower beam got there")
    floor = max(best.floor, found.floor)
    if found.cost < best.cost { best = found }
    best.floor = floor
  }

  best.orders = with_fixed_orders(items, best.orders)
  best
}

// What the items with a single choice need.
spec fn fixed_need(items: [List<Choice>], least: Int) -> Int {
  items.sum(choices => if choices is [only] { share(only.order, least) } else { 0 })
}

// One instruction's part in `need`.
spec fn share(order: Width, least: Int) -> Int {
  if order >= least { 1 << order } else { 0 }
}

// Puts the items with a single choice back among the others, whose orders are `picked`.
fn with_fixed_orders(items: [List<Choice>], picked: [Width]) -> List<Width> {
  proved require is_picked_from(items.filter(choices => choices.size != 1), picked)
  claim is_picked_from(items, result)
  claim every least in 0..order_count {
    need(result, least) == fixed_need(items, least) + need(picked, least)
  }

  var orders = List<Width>(), used = 0
  for at, choices in items {
    invariant used == items[..at].filter(each => each.size != 1).size and used <= picked.size
    invariant every least in 0..order_count {
      need(orders, least) == fixed_need(items[..at], least) + need(picked[..used], least)
    }

    if choices is [only] {
      orders.push(only.order)
    } else {
      prove items.filter(each => each.size != 1)
        == items[..at].filter(each => each.size != 1)
          + [choices]
          + items[at + 1..].filter(each => each.size != 1)
      orders.push(picked[used])
      used += 1
    }
  }

  orders
}

data Upgrade { item: Size, choice: Choice, words_saved_per_pattern: F64 }

// Begins with the smallest choices, and takes each upgrade that still fits, best bargain first.
fn pack_greedily(items: [List<Choice>], room: Room) -> Packing? {
  claim if result is some(packing) {
    is_picked_from(items, packing.orders) and room.holds(packing.orders)
  }

  var picks = List<Choice>(), upgrades = List<Upgrade>(), floor = Cost {}
  for item, choices in items {
    invariant picks.size == item and every done, pick in picks { offers(items[done], pick.order) }
    invariant every each in upgrades {
      each.item < items.size and offers(items[each.item], each.choice.order)
    }

    picks.push(try choices.first())
    floor = floor.plus(try choices.map(choice => choice.cost()).min())
    for at in 1..choices.size {
      (before, after) = (choices[at - 1].cost(), choices[at].cost())
      bargain = F64(before.words - after.words) / F64(after.patterns - before.patterns)
      upgrades.push(Upgrade { item, choice: choices[at], words_saved_per_pattern: bargain })
    }
  }

  var spare = try Spare.of(picks.map(pick => Size(pick.order)), room)
  upgrades.sort_by(upgrade => -upgrade.words_saved_per_pattern)
  for Upgrade { item, choice, .. } in upgrades {
    invariant picks.size == items.size
      and every done, pick in picks { offers(items[done], pick.order) }
    invariant every least in 0..order_count {
      0 <= spare.patterns[least]
        and spare.patterns[least]
          == room.patterns[least] - picks.sum(pick => share(pick.order, least))
    }

    if choice.words < picks[item].words
        and spare.after_change(picks[item].order, choice.order) is some(left) {
      picks[item] = choice
      spare = left
    }
  }

  cost = Cost { words: picks.sum(pick => pick.words), patterns: picks.sum(pick => 1 << pick.order) }
  Packing { orders: picks.map(pick => pick.order), cost, floor }
}

// The first few instructions have been given their sizes.
data Partial { room: Room, cost: Cost }

fn Partial.after(self, choice: Choice) -> Partial? {
  Partial { room: try @room.after(choice.order), cost: @cost.plus(choice.cost()) }
}

// How a partial packing was reached from one in the beam before it.
data Link { parent: Size, order: Width }

data Candidate { partial: Partial, bound: Cost, link: Link }

// The orders that led to this position in the beam.
spec fn path(trail: [List<Link>], position: Size) -> [Width] {
  links = trail.last() else return []
  link = links.get(position) else return []
  path(trail[..trail.size - 1], link.parent) + [link.order]
}

// With these orders taken out of `before`, there's at least `after` left.
spec fn leaves(before: Room, orders: [Width], after: Room) -> Bool {
  every least in 0..order_count {
    need(orders, least) + after.patterns[least] <= before.patterns[least]
  }
}

// `partial` comes of giving the link's parent one of the choices.
spec fn follows(beam: [Partial], choices: [Choice], partial: Partial, link: Link) -> Bool {
  link.parent < beam.size and offers(choices, link.order) and every least in 0..order_count {
    share(link.order, least) + partial.room.patterns[least]
      <= beam[link.parent].room.patterns[least]
  }
}

// Sizes the items in turn, and keeps the most promising partial packings at each.
fn search(
  items: [List<Choice>],
  start: Partial,
  bounds: Bounds,
  beam_size: Size,
  edit effort: Effort,
) -> Packing? {
  claim if result is some(packing) {
    is_picked_from(items, packing.orders) and start.room.holds(packing.orders)
  }

  var beam: List<Partial> = [start], trail = List<List<Link>>(), dropped = List<Cost>()
  for at, choices in items {
    invariant every position, partial in beam {
      is_picked_from(items[..at], path(trail, position))
        and leaves(start.room, path(trail, position), partial.room)
    }

    var candidates = List<Candidate>()
    for (partial, link) in successors(beam, choices) {
      invariant every each in candidates { follows(beam, choices, each.partial, each.link) }

      rest = bounds.least_cost(at + 1, partial.room) else continue
      candidates.push(Candidate { partial, bound: partial.cost.plus(rest), link })
    }

    effort.spend(beam.size * choices.size * bounds.limits.size * steps_per_lookup)
    candidates.sort_by(candidate => candidate.bound)
    if candidates.get(beam_size) is some(runner_up) { dropped.push(runner_up.bound) }
    candidates.truncate(beam_size)
    prove every each in candidates { follows(beam, choices, each.partial, each.link) }
    spec earlier = trail
    beam = candidates.map(candidate => candidate.partial)
    trail.push(candidates.map(candidate => candidate.link))
    prove every position, each in candidates {
      path(trail, position) == path(earlier, each.link.parent) + [each.link.order]
    }
  }

  cost = (try beam.first()).cost
  var orders = List<Width>(), position = 0
  for at, links in reverse trail {
    invariant position >= 0 and path(trail[..at], position) + orders.reversed() == path(trail, 0)

    orders.push(links[position].order)
    position = links[position].parent
  }

  Packing { orders: orders.reversed(), cost, floor: min(cost, dropped.min() else cost) }
}

// Of the partial packings that leave the same room, only the cheapest is worth going on with.
fn successors(beam: [Partial], choices: [Choice]) -> List<(Partial, Link)> {
  claim every each in result { follows(beam, choices, each.0, each.1) }

  var cheapest = Map<Room, (Partial, Link)>()
  for parent, partial in beam {
    for choice in choices {
      next = partial.after(choice) else continue
      if cheapest.get(next.room) is some((rival, _)) and rival.cost <= next.cost { continue }
      cheapest[next.room] = (next, Link { parent, order: choice.order })
    }
  }

  cheapest.values()
}

// The least cost that can be had with this many patterns. In a list of them, the patterns rise and
// the costs fall.
data Tradeoff { patterns: Int, cost: Cost }

// The knapsack with just the limit on blocks of `order` and up, so that smaller ones take no room.
// `curves[at]` has the tradeoffs for the items from `at` on.
data Limit { order: Width, curves: List<List<Tradeoff>> }

data Bounds { limits: List<Limit> }

// Returns none if the tables would be too large.
fn Bounds.of(items: [List<Choice>], room: Room, edit effort: Effort) -> Bounds? {
  var limits = List<Limit>()
  for order in 0..order_count {
    is_implied = order > 0 and room.patterns[order - 1] - room.patterns[order] < 1 << order
    if not is_implied {
      limits.push(try Limit.of(items, order, room.patterns[order], edit effort))
    }
  }

  Bounds { limits }
}

// The items from `first` on cost at least this. It's none exactly when they can't fit.
fn Bounds.least_cost(self, first: Size, room: Room) -> Cost? {
  var bound = Cost {}
  for limit in @limits {
    curve = limit.curves[first]
    affordable = curve.partition_point(each => each.patterns <= room.patterns[limit.order])
    bound = max(bound, (try curve[..affordable].last()).cost)
  }

  bound
}

fn Limit.of(items: [List<Choice>], order: Width, capacity: Int, edit effort: Effort) -> Limit? {
  var curves = List.filled(items.size + 1, List<Tradeoff>()), stored = 0
  curves[items.size].push(Tradeoff { patterns: 0, cost: Cost {} })
  for at, choices in reverse items {
    for choice in choices {
      patterns = if choice.order >= order { 1 << choice.order } else { 0 }
      offset = Tradeoff { patterns, cost: choice.cost() }
      effort.spend(curves[at].size + curves[at + 1].size)
      curves[at] = lower_envelope(curves[at], curves[at + 1], offset, capacity)
    }

    stored += curves[at].size
    if stored > effort.max_tradeoffs { return none }
  }

  Limit { order, curves }
}

// Merges `curve` with `other` moved by `offset`, and drops each tradeoff that another one beats.
fn lower_envelope(
  curve: [Tradeoff],
  other: [Tradeoff],
  offset: Tradeoff,
  capacity: Int,
) -> List<Tradeoff> {
  var merged = List<Tradeoff>(), taken = 0
  for each in other {
    moved = Tradeoff {
      patterns: each.patterns + offset.patterns,
      cost: each.cost.plus(offset.cost),
    }

    if moved.patterns > capacity { break }
    while taken < curve.size and curve[taken].patterns <= moved.patterns {
      push_if_cheaper(edit merged, curve[taken])
      taken += 1
    }

    push_if_cheaper(edit merged, moved)
  }

  for each in curve[taken..] { push_if_cheaper(edit merged, each) }
  merged
}

fn push_if_cheaper(edit curve: List<Tradeoff>, tradeoff: Tradeoff) {
  if curve.last() is some(last) {
    if last.cost <= tradeoff.cost { return }
    if last.patterns == tradeoff.patterns { _ = curve.pop() }
  }

  curve.push(tradeoff)
}
