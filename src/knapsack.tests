import random
import ./patterns { Pattern }
import ./space { Space }

fn packed(items: [List<Choice>], reserved: [Pattern], steps: Int = 1_000_000_000) -> Packing? {
  var effort = Effort { steps_left: steps }
  pack(items, Room(Space(reserved)), edit effort)
}

fn choices_of(choices: [(Width, Int)]) -> List<Choice> {
  choices.map(((order, words)) => Choice { order, words })
}

test "the best gain for its space isn't always the one to take" {
  items = [
    choices_of([(14, 0)]),
    choices_of([(13, 0)]),
    choices_of([(13, 6), (14, 0)]),
    choices_of([(14, 10), (15, 0)]),
  ]
  cost = Cost { words: 6, patterns: 65536 }
  expect packed(items, []) == Packing { orders: [14, 13, 13, 15], cost, floor: cost }
}

test "of two equal gains, the one that leaves more space is taken" {
  items = [
    choices_of([(15, 0)]),
    choices_of([(13, 0)]),
    choices_of([(0, 0)]),
    choices_of([(3, 1), (14, 0)]),
    choices_of([(3, 1), (13, 0)]),
  ]
  expect packed(items, [])?.orders == [15, 13, 0, 3, 13]
}

test "nothing to pack, and no way to pack" {
  expect packed([], [])?.cost == Cost {}
  expect packed([choices_of([(16, 0)]), choices_of([(0, 1), (1, 0)])], []) is none
  expect packed([choices_of([])], []) is none
}

// The plain version tries every combination on the real allocator.
fn cheapest_by_trying_all(items: [List<Choice>], space: Space) -> Cost? {
  choices = items.first() else return Cost {}
  costs = choices.filter_map(choice => {
    var rest = copy space
    _ = try rest.assign(choice.order)
    choice.cost().plus(try cheapest_by_trying_all(items[1..], rest))
  })

  costs.min()
}

// Returns whether it took more than the first, narrow search to be sure.
fn check_against_trying_all(items: [List<Choice>], reserved: [Pattern]) -> Bool {
  expected = cheapest_by_trying_all(items, Space(reserved))
  packing = packed(items, reserved)
  expect packing?.cost == expected and packing?.floor == expected

  // The quicker ways still fit, and don't overstate how good they are.
  hasty = packed(items, reserved, steps: 0)
  for rough in [hasty, pack_greedily(items, Room(Space(reserved)))] {
    expect (rough is none) == (expected is none)
    (some(found), some(best)) = (rough, expected) else continue
    expect found.floor <= best and best <= found.cost
    chosen =
      List.filled_by(items.size, at => { items[at].filter(each => each.order == found.orders[at]) })
    expect cheapest_by_trying_all(chosen, Space(reserved)) == found.cost
  }

  hasty?.floor != hasty?.cost
}

fn random_item(edit rng: random.Rng) -> List<Choice> {
  var choices = List<Choice>(), order = 7 + rng.below(4), words = 30
  for _ in 0..=rng.below(3) {
    choices.push(Choice { order, words })
    order += 1 + rng.below(3)
    words -= rng.below(10)
  }

  choices
}

test "it finds what trying every combination finds" {
  var rng = random.new(2)
  for _ in 0..400 {
    reserved = List.filled_by(rng.below(5), _ => {
      mask = u16(rng.below(128) | rng.below(128)) << 9
      Pattern { mask, bits: u16(rng.below(65536)) & mask }
    })

    _ = check_against_trying_all(List.filled_by(7, _ => random_item(edit rng)), reserved)
  }
}

// These leave one block of order 13, four of order 10, and plenty of order 8.
const staircase = [
  Pattern { mask: 0x8100, bits: 0x8100 },
  Pattern { mask: 0xa000, bits: 0x2000 },
  Pattern { mask: 0xc400, bits: 0x4400 },
]

test "it finds the best when large and middling blocks are both scarce" {
  var rng = random.new(3), hard_rounds = 0
  for _ in 0..100 {
    items = List.filled_by(10, _ => {
      order = 9 + rng.below(4)
      choices_of([(8, (4 + rng.below(4)) << (order - 9)), (order, 0)])
    })

    if check_against_trying_all(items, staircase) { hard_rounds += 1 }
  }

  expect hard_rounds > 0
}

test "wherever the beams are cut short, no longer search gets below their floor" {
  set_time_limit(120s)
  var rng = random.new(13), slow_rounds = 0
  for _ in 0..40 {
    items = List.filled_by(40, _ => {
      order = 9 + rng.below(4)
      choices_of([(rng.below(9), (40 + rng.below(40)) << (order - 9)), (order, 0)])
    })

    packings = List.filled_by(7, at => {
      packed(items, staircase, steps: 4096 << (2 * at)) else panic("the smallest choices fit")
    })

    costs = Set.of(packings.map(packing => packing.cost))
    for packing in packings { expect costs.all(cost => packing.floor <= cost) }
    if costs.size > 2 { slow_rounds += 1 }
  }

  // In these, a wider beam improved on the first, and still missed the best.
  expect slow_rounds > 0
}

test "with too many items for the tables, the best bargains get the space" {
  items = List.filled_by(6000, at => choices_of([(0, at), (4, 0)]))
  upgraded = (65536 - 6000) / 15
  expect packed(items, [])?.orders
    == List.filled_by(6000, at => Width(if at < 6000 - upgraded { 0 } else { 4 }))
}
