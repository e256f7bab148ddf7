// Fits a design into sixteen bits.
import ./assignments { Split, can_fit }
import ./design { Design }
import ./encoding { Encoding }
import ./knapsack { Effort }
import ./patterns { word_bits }
import ./room { Room, Shortfall, demand, is_enough, need }
import ./space { Space }
import ./widening { Widening }
import ./wishes { minimum_orders }

// A few seconds' worth. README.md says which designs can use it up.
const search_effort = Effort { steps_left: 300_000_000 }

pub data Fit { encoding: Encoding, widening: Widening }

// The minimum fields don't fit. `needed` and `unreserved` are the plain totals of patterns.
pub data Overfull { shortfall: Shortfall, needed: Int, unreserved: Int }

pub fn fit(design: Design) -> Fit {
  // Each wish gets its own fields, with a constant whose width is within its limits.
  claim if succeeds {
    result.encoding.space.reserved == design.reserved
      and result.encoding.meets(design.wishes)
      and every at, layout in result.encoding.layouts {
        design.wishes[at].allows(layout.constant_width)
      }
  }

  // The widths that were chosen always fit, so the panic below is never reached.
  claim every Encoding.of(_, _, _) returned found { found is not none }

  // A list is refused only if no assignment of prefixes could fit its minimum fields.
  claim if fails { not can_fit(design.reserved, minimum_orders(design.wishes)) }

  // However it's cut down to fit, the instructions that go have at least as many patterns as it's
  // over by.
  claim if fails Overfull(problem) {
    every split: Split {
      if split.is_of(minimum_orders(design.wishes)) and can_fit(design.reserved, split.kept) {
        need(split.left_out, 0) >= problem.shortfall.over()
      }
    }
  }

  // And losing exactly that many is enough, however large the instructions are.
  claim if fails Overfull(problem) {
    any split: Split {
      split.is_of(minimum_orders(design.wishes))
        and is_enough(Space(design.reserved).free, split.kept)
        and need(split.left_out, 0) == problem.shortfall.over()
    }
  }

  space = Space(design.reserved)
  room = Room(space)
  orders = design.wishes.map(wish => wish.order(wish.min_width()))
  if room.shortfall(orders) is some(shortfall) {
    prove assignments.is_worst_shortfall(space.free, orders, shortfall.over())
    proof assignments.what_can_fit_passes_the_counts(design.reserved, space.free, orders)
    prove every split: Split {
      if split.is_of(orders) and can_fit(design.reserved, split.kept) {
        need(split.left_out, 0) >= shortfall.over()
      }
    } by {
      assignments.no_split_leaves_out_less(
        design.reserved,
        space.free,
        orders,
        shortfall.over(),
        split,
      )
    }

    spec best = assignments.best_split(space.free, orders)
    prove if orders.all(order => order <= word_bits) {
      best.is_of(orders)
        and is_enough(space.free, best.kept)
        and need(best.left_out, 0) == shortfall.over()
    } by {
      assignments.best_split_leaves_out_the_shortfall(space.free, orders)
    }

    fail Overfull { shortfall, needed: demand(orders), unreserved: room.patterns[0] }
  }

  chosen = widening.widen(design, room, search_effort)
  encoding = Encoding.of(design.reserved, design.wishes, chosen.widths)
    else panic("the widths were counted to fit")
  Fit { encoding, widening: chosen }
}
