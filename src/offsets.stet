// Which constants with offsets take an extension word.
//
// Extension words move a label away, so a constant that's oversized usually stays so. But an offset
// can put it on the other side of 0, as "end-20" is while `end` is at 12. If it's oversized there,
// it *falls short*: more extension words would bring it toward its field's range, and perhaps in.
part of assembler

// Whether moving the line's label further away would bring its constant nearer to 0.
inline fn is_approaching(line: Line, at: Size, addresses: [Int]) -> Bool {
  claim result == approaches(line, at, addresses)

  :code(use) = line else return false
  constant = use.constant else return false
  :label(target, offset) = constant.source else return false
  if offset == 0 { return false }

  value = value_of(constant, at, addresses)
  if constant.kind == :relative and target <= at { value > 0 } else { value < 0 }
}

// The lines that fall short, and have no extension word yet.
fn falling_short(lines: [Line], addresses: [Int], widths: [Width]) -> List<Size> {
  claim have_offsets(lines, result)
  claim if result.is_empty() {
    every at, line in lines { not falls_short(line, at, addresses, widths) }
  }

  var found = List<Size>()
  for at, line in lines {
    if is_approaching(line, at, addresses)
        and size_at(at, addresses) == 1
        and not fits(line, at, addresses, widths) {
      found.push(at)
    }
  }

  found
}

// However a sample is placed, no two of its lines are closer than at the `nearest` addresses, or
// further apart than at the `furthest`.
data Extremes { nearest: List<Int>, furthest: List<Int> }

// These `lines` are *in doubt*: they fall short at the nearest addresses, but others' extension
// words might bring them in.
data Doubt { lines: List<Size>, extremes: Extremes }

// How far a sample can be placed without choosing which lines take an extension word.
type Survey = placed(addresses: List<Int>) | in_doubt(Doubt)

// Surveys the lines for any widths from `narrowest` to `widest`, if those in `extended` have
// extension words. It adds to those the lines that nothing can bring in. If it can place them, the
// addresses are for the widest.
fn Survey.of(
  lines: [Line],
  narrowest: [Width],
  widest: [Width],
  edit extended: List<Size>,
  edit meter: Meter,
) -> Survey {
  proved require have_offsets(lines, extended)
  claim have_offsets(lines, extended)
  claim match result {
    :placed(addresses) => if narrowest == widest { is_settled(lines, addresses, widest) }
    :in_doubt(doubt) => have_offsets(lines, doubt.lines)
  }

  loop {
    nearest = stretch(lines, widest, extended, edit meter)
    short = falling_short(lines, nearest, narrowest)
    if short.is_empty() { return :placed(nearest) }

    furthest = furthest_addresses(lines, nearest, narrowest, edit meter)
    extremes = Extremes { nearest, furthest }
    hopeless = short.filter(at => not extremes.might_fit(lines[at], at, widest))
    if hopeless.is_empty() { return :in_doubt(Doubt { lines: short, extremes }) }
    extended.append(hopeless)
  }
}

// No placement has its lines closer than these.
fn Survey.nearest(self) -> [Int] {
  match self {
    :placed(addresses) => addresses
    :in_doubt(doubt) => doubt.extremes.nearest
  }
}

// Gives every constant an extension word, and then takes back those that can't be needed, as their
// constants fit both at the `nearest` addresses and with all the words that are left.
fn furthest_addresses(
  lines: [Line],
  nearest: [Int],
  widths: [Width],
  edit meter: Meter,
) -> List<Int> {
  var addresses = List.filled(lines.size + 1, 0), pass = 0
  var sizes = List.filled_by(lines.size, at => {
    if has_constant(lines[at]) { 2 } else { size_at(at, nearest) }
  })

  loop {
    pass += 1
    meter.charge(1)
    for at, size in sizes { addresses[at + 1] = addresses[at] + size }
    if pass == passes_before_cascade {
      shrink_by_cascade(lines, nearest, widths, edit sizes, edit addresses, edit meter)
    }

    var has_shrunk = false
    for at, line in lines {
      if may_shrink(line, at, sizes[at], nearest, widths) and fits(line, at, addresses, widths) {
        sizes[at] = 1
        has_shrunk = true
      }
    }

    if not has_shrunk { return addresses }
  }
}

// Whether a line of this size has an extension word that it does without at the `nearest`
// addresses.
inline fn may_shrink(line: Line, at: Size, size: Int, nearest: [Int], widths: [Width]) -> Bool {
  size > size_at(at, nearest) and fits(line, at, nearest, widths)
}

// Whether others' extension words might bring the constant of a line that falls short into its
// field.
fn Extremes.might_fit(self, line: Line, at: Size, widths: [Width]) -> Bool {
  :code(Use { wish, constant: some(constant), .. }) = line else panic("it has a constant")
  @width_at_best(constant, at) <= widths[wish]
}

// The narrowest field that might hold a constant that's approaching 0. Its own extension word can't
// help with that.
fn Extremes.width_at_best(self, constant: Constant, at: Size) -> Int {
  near = value_of(constant, at, @nearest)
  far = value_of(constant, at, @furthest) - Int(moves_own_label(constant, at))
  width_for(constant.kind, least_between(near, far))
}

fn moves_own_label(constant: Constant, at: Size) -> Bool {
  constant.source is :label(target, _) and target > at
}

// The value from one to the other that's nearest to 0.
fn least_between(one: Int, other: Int) -> Int { Int(0).clamp(min(one, other), max(one, other)) }

// How far outside its field's range a one-word line's constant would be with an extension word. The
// further, the likelier that word is to be needed in the end.
fn overrun(line: Line, at: Size, addresses: [Int], widths: [Width]) -> Int {
  :code(Use { wish, constant: some(constant), .. }) = line else panic("it has a constant")
  value = value_of(constant, at, addresses) + Int(moves_own_label(constant, at))
  (least, greatest) = constant.kind.short_range(widths[wish])
  max(least - value, value - greatest)
}

// No quick way finds the best choice in general, and each line that's tried doubles the choices.
const max_lines_tried = 8

// The doubtful lines, and then those that fit so far but may not in the end. One of those can be
// oversized by its own extension word, and that word can bring a doubtful line in.
fn Doubt.lines_to_try(self, lines: [Line], widths: [Width]) -> List<Size> {
  Extremes { nearest, furthest } = @extremes
  var others = List<Size>()
  for at, line in lines {
    if size_at(at, furthest) > size_at(at, nearest) and fits(line, at, nearest, widths) {
      others.push(at)
    }
  }

  others.sort_by(at => -overrun(lines[at], at, nearest, widths))
  @lines + others.first_items(max_lines_tried - @lines.size)
}

// Tries each of the `optional` lines with an extension word and without, on top of those that the
// `nearest` addresses have, and returns the best addresses.
fn best_choice(
  lines: [Line],
  widths: [Width],
  nearest: [Int],
  optional: [Size],
  edit meter: Meter,
) -> List<Int> {
  claim is_settled(lines, result, widths)

  var best: (Waste, List<Int>)? = none

  // A choice goes on from where it got without its lowest bit, which is the latest choice with one
  // bit fewer. `latest[n]` has the lines that took two words in the latest with n bits.
  var latest = List.filled(optional.size + 1, two_word_lines(nearest))
  for mask in 0..1 << optional.size {
    bits = mask.count_ones()
    chosen = if mask == 0 {
      copy latest[0]
    } else {
      latest[bits - 1] + [optional[mask.trailing_zeros()]]
    }

    trial = stretch(lines, widths, chosen, edit meter)
    latest[bits] = two_word_lines(trial)
    if not has_right_sizes(lines, trial, widths) { continue }

    waste = Waste.of(lines, trial, widths)
    if best is some((least, _)) and least <= waste { continue }
    best = (waste, trial)
  }

  best?.1 else panic("it's enough to give every doubtful line an extension word")
}

fn two_word_lines(addresses: [Int]) -> List<Size> {
  var found = List<Size>()
  for at in 0..addresses.size - 1 {
    if size_at(at, addresses) == 2 { found.push(at) }
  }

  found
}

fn has_right_sizes(lines: [Line], addresses: [Int], widths: [Width]) -> Bool {
  claim if result and addresses.size == lines.size + 1 and addresses[0] == 0 {
    is_settled(lines, addresses, widths)
  }

  for at, line in lines {
    size = size_at(at, addresses)
    if size == 2
        and line is :code(use)
        and use.constant?.source is some(:label(_, offset))
        and offset != 0 {
      continue
    }

    if size != shortest_size(line) + Int(not fits(line, at, addresses, widths)) { return false }
  }

  true
}

// What counts against a placement, most serious first. An extension word is `needless` if its
// constant ends up fitting its field.
data Waste is Ordered { needless: Int = 0, out_of_reach: Int = 0, words: Int }

fn Waste.of(lines: [Line], addresses: [Int], widths: [Width]) -> Waste {
  var waste = Waste { words: addresses[lines.size] }
  for at, line in lines {
    :code(Use { wish, constant: some(constant), .. }) = line else continue
    value = value_of(constant, at, addresses)
    if not constant.kind.holds(value) {
      waste.out_of_reach += 1
    } else if constant.kind.width_needed(value) <= widths[wish] and size_at(at, addresses) == 2 {
      waste.needless += 1
    }
  }

  waste
}
