// Fits a design into sixteen bits.
import ./assignments { Split, can_fit, within_a_word }
import ./design { Design }
import ./encoding { Encoding }
import ./knapsack { Effort }
import ./patterns { word_bits }
import ./room { Room, Shortfall, demand, is_enough, need }
import ./space { Space, supply }
import ./widening { Widening }
import ./wishes { Wish, minimum_orders }

// A few seconds' worth. README.md says which designs can use it up.
const search_effort = Effort { steps_left: 300_000_000 }

pub data Fit { encoding: Encoding, widening: Widening }

// The minimum fields don't fit. The list is over by all the patterns of the instructions that are
// too large for a word, and by the shortfall of the rest, if they're crowded.
pub data Overfull { over: Int, too_large: List<Wish>, crowding: Crowding? }

// Instructions that are each small enough for a word don't all find a place. `needed` and
// `unreserved` are the plain totals of patterns.
pub data Crowding { shortfall: Shortfall, needed: Int, unreserved: Int }

pub fn fit(design: Design) -> Fit {
  // Each wish gets its own fields, with a constant whose width is within its limits.
  claim if succeeds {
    result.encoding.space.reserved == design.reserved
      and result.encoding.meets(design.wishes)
      and every at, layout in result.encoding.layouts {
        design.wishes[at].allows(layout.constant_width)
      }
  }

  // The widths that were chosen always fit, so the panic below is never reached.
  claim every Encoding.of(_, _, _) returned found { found is not none }

  // A list is refused only if no assignment of prefixes could fit its minimum fields.
  claim if fails { not can_fit(design.reserved, minimum_orders(design.wishes)) }

  // However it's cut down to fit, the instructions that go have at least as many patterns as it's
  // over by.
  claim if fails Overfull(problem) {
    every split: Split {
      if split.is_of(minimum_orders(design.wishes)) and can_fit(design.reserved, split.kept) {
        need(split.left_out, 0) >= problem.over
      }
    }
  }

  // And losing exactly that many is enough, however large the instructions are.
  claim if fails Overfull(problem) {
    any split: Split {
      split.is_of(minimum_orders(design.wishes))
        and is_enough(Space(design.reserved).free, split.kept)
        and need(split.left_out, 0) == problem.over
    }
  }

  // Reserved patterns are blamed from these counts, in which an instruction that's too large has no
  // part.
  claim if fails Overfull(problem) {
    spec all = minimum_orders(design.wishes)
    spec rest_over = problem.over - need(all, word_bits + 1)
    if problem.crowding is some(Crowding { shortfall, needed, unreserved }) {
      needed == need(within_a_word(all), 0)
        and unreserved == supply(Space(design.reserved).free, 0)
        and shortfall.needed == need(within_a_word(all), shortfall.order)
        and shortfall.available == supply(Space(design.reserved).free, shortfall.order)
        and shortfall.needed - shortfall.available == rest_over
        and rest_over > 0
    } else {
      rest_over == 0
    }
  }

  space = Space(design.reserved)
  room = Room(space)
  orders = design.wishes.map(wish => wish.min_order())
  rest = orders.filter(order => order <= word_bits)
  worst = room.shortfall(rest)
  over = demand(orders, word_bits + 1) + (worst?.over() else 0)
  prove orders == minimum_orders(design.wishes)
  proof assignments.over_by_nothing_is_enough(space.free, orders, over)
  if over > 0 {
    proof assignments.what_can_fit_passes_the_counts(design.reserved, space.free, orders)
    prove every split: Split {
      if split.is_of(orders) and can_fit(design.reserved, split.kept) {
        need(split.left_out, 0) >= over
      }
    } by {
      assignments.no_split_leaves_out_less(design.reserved, space.free, orders, over, split)
    }

    proof assignments.some_split_leaves_out_no_more(space.free, orders, over)
    fail Overfull {
      over,
      too_large: design.wishes.filter(wish => wish.min_order() > word_bits),
      crowding: worst.map(shortfall => {
        Crowding { shortfall, needed: demand(rest), unreserved: room.patterns[0] }
      }),
    }
  }

  chosen = widening.widen(design, room, search_effort)
  encoding = Encoding.of(design.reserved, design.wishes, chosen.widths)
    else panic("the widths were counted to fit")
  Fit { encoding, widening: chosen }
}
