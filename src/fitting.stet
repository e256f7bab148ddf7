// Fits a design into sixteen bits.
import ./assignments { Split, can_fit, within_a_word }
import ./design { Design }
import ./encoding { Encoding }
import ./knapsack { Effort }
import ./patterns { Block, Pattern, word_bits }
import ./pins { off_limits }
import ./room { Room, Shortfall, demand, is_enough, need }
import ./space { Space, holds_every_clear_block, supply }
import ./widening { Widening }
import ./wishes { Wish, minimum_orders }

// A few seconds' worth. README.md says which designs can use it up.
const search_effort = Effort { steps_left: 300_000_000 }

pub data Fit { encoding: Encoding, widening: Widening }

// The unpinned minimum fields don't fit around the pins. The list is over by all the patterns of
// the instructions that are too large for a word, and by the shortfall of the rest, if they're
// crowded. `over_without_pins` is none if there are no pins, and 0 if the list would fit without
// them.
pub data Overfull { over: Int, too_large: List<Wish>, crowding: Crowding?, over_without_pins: Int? }

// Instructions that are each small enough for a word don't all find a place. `needed` and
// `unreserved` are the plain totals of patterns, and neither has the pinned ones.
pub data Crowding { shortfall: Shortfall, needed: Int, unreserved: Int }

spec fn is_least_to_drop(over: Int, reserved: [Pattern], free: [Block], orders: [Size]) -> Bool {
  // However the list is cut down to fit, the instructions that go have at least that many patterns.
  is_needed = every split: Split {
    if split.is_of(orders) and can_fit(reserved, split.kept) { need(split.left_out, 0) >= over }
  }

  // And losing exactly that many is enough, however large the instructions are.
  is_needed and any split: Split {
    split.is_of(orders) and is_enough(free, split.kept) and need(split.left_out, 0) == over
  }
}

pub fn fit(design: Design) -> Fit {
  proved require pins.are_apart(design.reserved, design.wishes)

  // Each wish gets its own fields, with a constant whose width is within its limits.
  claim if succeeds {
    result.encoding.space.reserved == design.reserved
      and result.encoding.meets(design.wishes)
      and every at, layout in result.encoding.layouts {
        design.wishes[at].allows(layout.constant_width)
      }
  }

  // A pinned wish gets its pin, whatever else the design has.
  claim if succeeds {
    every at, layout in result.encoding.layouts {
      if design.wishes[at].pin is some(opcode) { layout.opcode == opcode }
    }
  }

  // The widths that were chosen always fit, so the panic below is never reached.
  claim every Encoding.of(_, _, _) returned found { found is not none }

  // A list is refused only if no assignment of prefixes could fit its minimum fields around the
  // pins.
  claim if fails {
    not can_fit(
      off_limits(design.reserved, design.wishes),
      minimum_orders(pins.unpinned(design.wishes)),
    )
  }

  // That is, no prefixes for the whole list keep the pins and stay clear of each other.
  claim every blocks: List<Block> {
    if fails and pins.keep_the_pins(blocks, design.wishes) {
      not assignments.is_assignment(design.reserved, blocks)
    }
  }

  // It's over by the least that it could lose, of its unpinned instructions, and then fit.
  claim if fails Overfull(problem) {
    spec taken = off_limits(design.reserved, design.wishes)
    is_least_to_drop(
      problem.over,
      taken,
      Space(taken).free,
      minimum_orders(pins.unpinned(design.wishes)),
    )
  }

  // Without its pins, it's over by the least that it could lose of all of them.
  claim if fails Overfull(problem) {
    if problem.over_without_pins is some(over) {
      is_least_to_drop(
        over,
        design.reserved,
        Space(design.reserved).free,
        minimum_orders(design.wishes),
      )
    } else {
      every wish in design.wishes { wish.pin is none }
    }
  }

  // Pinned or reserved patterns are blamed from these counts, in which an instruction that's too
  // large has no part.
  claim if fails Overfull(problem) {
    spec all = minimum_orders(pins.unpinned(design.wishes))
    spec free = Space(off_limits(design.reserved, design.wishes)).free
    spec rest_over = problem.over - need(all, word_bits + 1)
    if problem.crowding is some(Crowding { shortfall, needed, unreserved }) {
      needed == need(within_a_word(all), 0)
        and unreserved == supply(free, 0)
        and shortfall.needed == need(within_a_word(all), shortfall.order)
        and shortfall.available == supply(free, shortfall.order)
        and shortfall.needed - shortfall.available == rest_over
        and rest_over > 0
    } else {
      rest_over == 0
    }
  }

  space = Space(off_limits(design.reserved, design.wishes))
  unpinned = pins.unpinned(design.wishes)
  (over, crowding) = excess(space, unpinned)
  if over > 0 {
    prove every blocks: List<Block> {
      if pins.keep_the_pins(blocks, design.wishes) {
        not assignments.is_assignment(design.reserved, blocks)
      }
    } by {
      if assignments.is_assignment(design.reserved, blocks) {
        pins.unpinned_wishes_fit_around_the_pins(design.reserved, design.wishes, blocks)
      }
    }

    fail Overfull {
      over,
      too_large: unpinned.filter(wish => wish.min_order() > word_bits),
      crowding,
      over_without_pins: if pins.are_any(design.wishes) {
        excess(Space(design.reserved), design.wishes).0
      } else {
        none
      },
    }
  }

  proof pins.narrowest_need_in_two_parts(design.wishes)
  chosen = widening.widen(design, pins.room_for(design.wishes, space.free), search_effort)
  proof pins.chosen_need_in_two_parts(design.wishes, chosen.widths, 0)
  encoding = Encoding.of(design.reserved, design.wishes, chosen.widths)
    else panic("the widths were counted to fit")
  Fit { encoding, widening: chosen }
}

// How far the minimum fields are over an unused space, which is 0 if they fit. It ignores any pins.
fn excess(space: Space, wishes: [Wish]) -> (Int, Crowding?) {
  proved require holds_every_clear_block(space.free, space.reserved)
  claim is_least_to_drop(result.0, space.reserved, space.free, minimum_orders(wishes))
  claim if result.0 > 0 {
    not can_fit(space.reserved, minimum_orders(wishes))
  } else {
    is_enough(space.free, minimum_orders(wishes))
  }

  room = Room(space)
  orders = wishes.map(wish => wish.min_order())
  rest = orders.filter(order => order <= word_bits)
  worst = room.shortfall(rest)
  over = demand(orders, word_bits + 1) + (worst?.over() else 0)
  prove orders == minimum_orders(wishes)
  proof assignments.over_by_nothing_is_enough(space.free, orders, over)
  proof assignments.what_can_fit_passes_the_counts(space.reserved, space.free, orders)
  prove every split: Split {
    if split.is_of(orders) and can_fit(space.reserved, split.kept) {
      need(split.left_out, 0) >= over
    }
  } by {
    assignments.no_split_leaves_out_less(space.reserved, space.free, orders, over, split)
  }

  proof assignments.some_split_leaves_out_no_more(space.free, orders, over)
  crowding = worst.map(shortfall => {
    Crowding { shortfall, needed: demand(rest), unreserved: room.patterns[0] }
  })

  (over, crowding)
}
