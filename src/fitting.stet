// Fits a design into sixteen bits.
import ./design { Design }
import ./encoding { Encoding }
import ./knapsack { Effort }
import ./room { Room, Shortfall, demand }
import ./space { Space }
import ./widening { Widening }

// A few seconds' worth. Designs of a hobbyist's size are settled long before it runs out.
const search_effort = Effort { steps_left: 300_000_000 }

pub data Fit { encoding: Encoding, widening: Widening }

// The minimum fields don't fit. `needed` and `unreserved` are the plain totals of patterns.
pub data Overfull { shortfall: Shortfall, needed: Int, unreserved: Int }

pub fn fit(design: Design) -> Fit {
  room = Room(Space(design.reserved))
  orders = design.wishes.map(wish => wish.order(wish.min_width()))
  if room.shortfall(orders) is some(shortfall) {
    fail Overfull { shortfall, needed: demand(orders), unreserved: room.patterns[0] }
  }

  chosen = widening.widen(design, room, search_effort)
  encoding = Encoding.of(design.reserved, design.wishes, chosen.widths)
    else panic("the widths were counted to fit")
  Fit { encoding, widening: chosen }
}
