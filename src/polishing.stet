// Improves the widths from a search that was cut short, one field at a time, until no field would
// be better with another. That's promised for every design, so it goes on when the effort is spent.
part of widening

// What's known of a field, whatever the widths are. `samples` are those that use it and have some
// weight. If `matters[width]` is false, that width places them just as one bit fewer does.
//
// Unless one of them has an offset that may fall short, the field `is_steady`: more bits never make
// a sample larger, and narrowing it to the constants that it holds moves no label.
data Field {
  samples: List<Size> = [],
  matters: [Bool; no_width + 1] = [false; no_width + 1],
  is_steady: Bool = true,
}

fn fields_of(design: Design) -> List<Field> {
  claim result.size == design.wishes.size

  narrowest = design.wishes.map(wish => wish.narrowest())
  widest = design.wishes.map(wish => wish.widest())
  var fields = List.filled(design.wishes.size, Field {})
  for at, sample in design.samples {
    if sample.weight == 0 { continue }

    is_steady = not assembler.may_fall_short(sample, narrowest, widest)
    for PossibleWidths { wish, least, most } in assembler.possible_widths(sample) {
      edit field = fields[wish]
      if field.samples.last() != at { field.samples.push(at) }
      field.matters[least..most + 1].fill(true)
      if not is_steady { field.is_steady = false }
    }
  }

  fields
}

// Each change saves extension words, or else saves space and adds none, so this ends.
fn polished(design: Design, room: Room, widths: [Width]) -> List<Width> {
  proved require are_allowed(design.wishes, widths) and room.holds(orders_of(design.wishes, widths))
  claim are_allowed(design.wishes, result) and room.holds(orders_of(design.wishes, result))

  fields = fields_of(design)
  var draft = Draft(design, room, widths)
  loop {
    before = copy draft.widths
    draft.trim_steady_fields(fields)
    for at, field in fields {
      if field.is_steady {
        draft.widen_steady_field(at, field)
      } else {
        draft.try_every_width(at, field)
      }
    }

    if draft.widths == before { return before }
  }
}

// The best widths so far, with each sample's extension words by weight, and the space that's left.
type Draft { design: read Design, room: Room, widths: List<Width>, words: List<Int>, spare: Spare }
  claim are_allowed(@design.wishes, @widths)
  claim @spare.is_left_by(orders_of(@design.wishes, @widths), @room)

fn Draft.new(design: Design, room: Room, widths: [Width]) -> Draft {
  proved require are_allowed(design.wishes, widths) and room.holds(orders_of(design.wishes, widths))

  // So the panic below is never reached.
  claim every Spare.of(_, _) returned found { found is not none }

  orders = List.filled_by(widths.size, at => design.wishes[at].order(widths[at]))
  Draft {
    design,
    room,
    widths,
    words: design.samples.map(sample => weighted_words(sample, widths)),
    spare: Spare.of(orders, room) else panic("the widths fit"),
  }
}

// Takes from each steady field the bits that none of its constants uses. That changes no sample.
fn Draft.trim_steady_fields(edit self, fields: [Field]) {
  for at, tally in Census.of(@design, @widths, @widths).tallies {
    if fields[at].is_steady {
      width = tally.width_in_use(@design.wishes[at].narrowest(), @widths[at])
      @set_width(at, width)
    }
  }
}

// A steady field has been trimmed, so it can only gain by more bits. And once a width is no better,
// no narrower one is.
fn Draft.widen_steady_field(edit self, at: Size, field: Field) {
  proved require at < @design.wishes.size

  for width in reverse @widths[at] + 1..@design.wishes[at].widest() + 1 {
    if field.matters[width] and @try_width(at, field, width) == :no_better { break }
  }
}

// With offsets that may fall short, any width might be the best.
fn Draft.try_every_width(edit self, at: Size, field: Field) {
  proved require at < @design.wishes.size

  wish = @design.wishes[at]
  for width in reverse wish.narrowest()..wish.widest() + 1 {
    if width != @widths[at] and (field.matters[width] or width == wish.narrowest()) {
      _ = @try_width(at, field, width)
    }
  }
}

type Verdict = taken | no_room | no_better

// Gives the field this width, if that fits and is better than the one that it has.
fn Draft.try_width(edit self, at: Size, field: Field, width: Width) -> Verdict {
  proved require at < @design.wishes.size
  proved require @design.wishes[at].narrowest() <= width <= @design.wishes[at].widest()

  if @spare_with(at, width) is none { return :no_room }

  var trial = copy @widths
  trial[at] = width

  // A wider field has to save a word, and a narrower one mustn't add any.
  limit = field.samples.sum(each => @words[each]) - Int(width > @widths[at])
  counts = words_within(limit, @design, field.samples, trial) else return :no_better
  for position, each in field.samples { @words[each] = counts[position] }
  @set_width(at, width)
  :taken
}

// The space that would be left with this width, or none if it doesn't fit.
fn Draft.spare_with(self, at: Size, width: Width) -> Spare? {
  @spare.after_change(@design.wishes[at].order(@widths[at]), @design.wishes[at].order(width))
}

fn Draft.set_width(edit self, at: Size, width: Width) {
  proved require at < @design.wishes.size
  proved require @design.wishes[at].narrowest() <= width <= @design.wishes[at].widest()
  proved require if @spare_with(at, width) returns left { left is not none }

  spec orders = orders_of(@design.wishes, @widths)
  @spare = @spare_with(at, width) else panic("there's room for that width")
  @widths[at] = width
  prove orders_of(@design.wishes, @widths)
    == orders.with_item_at(at, @design.wishes[at].order(width))
  proof one_order_changes(orders, at, @design.wishes[at].order(width))
}

fn weighted_words(sample: Sample, widths: [Width]) -> Int {
  words = assembler.extension_words(sample, widths, sample.lines.size)
  sample.weight * (words else panic("a line takes at most one"))
}

// The extension words of each of these samples, by weight, or none if they add up to over `limit`.
fn words_within(limit: Int, design: Design, samples: [Size], widths: [Width]) -> List<Int>? {
  if limit < 0 { return none }

  var counts = List<Int>(), left = limit
  for at in samples {
    sample = design.samples[at]
    words = sample.weight * try assembler.extension_words(sample, widths, left / sample.weight)
    counts.push(words)
    left -= words
  }

  counts
}

proof fn one_order_changes(orders: [Size], at: Size, order: Size) {
  require at < orders.size
  claim every least in 0..order_count {
    need(orders.with_item_at(at, order), least)
      == need(orders, least) - need([orders[at]], least) + need([order], least)
  }
}
