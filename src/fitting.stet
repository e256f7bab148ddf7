// Fits a design into sixteen bits.
import ./design { Design }
import ./encoding { Encoding }
import ./room { Room, Shortfall, demand }
import ./space { Space }

// The minimum fields don't fit. `needed` and `unreserved` are the plain totals of patterns.
pub data Overfull { shortfall: Shortfall, needed: Int, unreserved: Int }

pub fn fit(design: Design) -> Encoding {
  room = Room(Space(design.reserved))
  orders = design.wishes.map(wish => wish.order(wish.min_width()))
  if room.shortfall(orders) is some(shortfall) {
    fail Overfull { shortfall, needed: demand(orders), unreserved: room.patterns[0] }
  }

  widths = design.wishes.map(wish => wish.min_width())
  Encoding.of(design.reserved, design.wishes, widths) else panic("the widths were counted to fit")
}
