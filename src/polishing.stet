// Improves the widths from a search that was cut short, one field at a time, until no field would
// be better with another. That's promised for every design, so it goes on when the effort is spent.
part of widening

// What's known of a field, whatever the widths are. `samples` are those that use it and have some
// weight. If `matters[width]` is false, that width places them just as one bit fewer does.
//
// Unless one of them has an offset that may fall short, the field `is_steady`: more bits never make
// a sample larger, and narrowing it to the constants that it holds moves no label.
data Field {
  samples: List<Size> = [],
  matters: [Bool; no_width + 1] = [false; no_width + 1],
  is_steady: Bool = true,
}

fn fields_of(design: Design) -> List<Field> {
  claim result.size == design.wishes.size

  narrowest = design.wishes.map(wish => wish.narrowest())
  widest = design.wishes.map(wish => wish.widest())
  var fields = List.filled(design.wishes.size, Field {})
  for at, sample in design.samples {
    if sample.weight == 0 { continue }

    is_steady = not assembler.may_fall_short(sample, narrowest, widest)
    for PossibleWidths { wish, least, most } in assembler.possible_widths(sample) {
      edit field = fields[wish]
      if field.samples.last() != at { field.samples.push(at) }
      field.matters[least..most + 1].fill(true)
      if not is_steady { field.is_steady = false }
    }
  }

  fields
}

// Each change saves extension words, or else saves space and adds none, so this ends.
fn polished(design: Design, room: Room, widths: [Width]) -> List<Width> {
  proved require are_allowed(design.wishes, widths) and room.holds(orders_of(design.wishes, widths))
  claim are_allowed(design.wishes, result) and room.holds(orders_of(design.wishes, result))

  fields = fields_of(design)
  var best = copy widths
  var words = design.samples.map(sample => weighted_words(sample, widths))
  loop {
    invariant are_allowed(design.wishes, best) and room.holds(orders_of(design.wishes, best))

    before = copy best
    for at, tally in Census.of(design, before, before).tallies {
      invariant are_allowed(design.wishes, best) and room.holds(orders_of(design.wishes, best))

      if fields[at].is_steady {
        spec orders = orders_of(design.wishes, best)
        best[at] = tally.width_in_use(design.wishes[at].narrowest(), best[at])
        prove orders_of(design.wishes, best)
          == orders.with_item_at(at, design.wishes[at].order(best[at]))
      }
    }

    orders = List.filled_by(best.size, at => design.wishes[at].order(best[at]))
    var spare = Spare.of(orders, room) else panic("the widths fit")
    for at, wish in design.wishes {
      invariant are_allowed(design.wishes, best) and room.holds(orders_of(design.wishes, best))
      invariant spare.is_left_by(orders_of(design.wishes, best), room)

      field = fields[at]
      lowest = if field.is_steady { best[at] + 1 } else { wish.narrowest() }
      for width in reverse lowest..wish.widest() + 1 {
        invariant are_allowed(design.wishes, best) and room.holds(orders_of(design.wishes, best))
        invariant spare.is_left_by(orders_of(design.wishes, best), room)

        if width == best[at] or not (field.matters[width] or width == wish.narrowest()) { continue }

        left = spare.after_change(wish.order(best[at]), wish.order(width)) else continue

        var trial = copy best
        trial[at] = width
        prove orders_of(design.wishes, trial)
          == orders_of(design.wishes, best).with_item_at(at, wish.order(width))
        proof one_order_changes(orders_of(design.wishes, best), at, wish.order(width))

        // A wider field has to save a word, and a narrower one mustn't add any.
        limit = field.samples.sum(each => words[each]) - Int(width > best[at])
        if words_within(limit, design, field.samples, trial) is some(counts) {
          for position, each in field.samples { words[each] = counts[position] }
          best = trial
          spare = left
        } else if field.is_steady {
          break
        }
      }
    }

    if best == before { return best }
  }
}

fn weighted_words(sample: Sample, widths: [Width]) -> Int {
  words = assembler.extension_words(sample, widths, sample.lines.size)
  sample.weight * (words else panic("a line takes at most one"))
}

// The extension words of each of these samples, by weight, or none if they add up to over `limit`.
fn words_within(limit: Int, design: Design, samples: [Size], widths: [Width]) -> List<Int>? {
  if limit < 0 { return none }

  var counts = List<Int>(), left = limit
  for at in samples {
    sample = design.samples[at]
    words = sample.weight * try assembler.extension_words(sample, widths, left / sample.weight)
    counts.push(words)
    left -= words
  }

  counts
}

proof fn one_order_changes(orders: [Size], at: Size, order: Size) {
  require at < orders.size
  claim every least in 0..order_count {
    need(orders.with_item_at(at, order), least)
      == need(orders, least) - need([orders[at]], least) + need([order], least)
  }
}
