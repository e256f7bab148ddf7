// Which constants with offsets take an extension word.
//
// Extension words move a label away, so a constant that's oversized usually stays so. But an offset
// can put it on the other side of 0, as "end-20" is while `end` is at 12. If it's oversized there,
// it *falls short*: more extension words would bring it toward its field's range, and perhaps in.
part of assembler

// Whether moving the line's label further away would bring its constant nearer to 0.
inline fn is_approaching(line: Line, at: Size, addresses: [Int]) -> Bool {
  claim result == approaches(line, at, addresses)

  :code(use) = line else return false
  constant = use.constant else return false
  :label(target, offset) = constant.source else return false
  if offset == 0 { return false }

  value = value_of(constant, at, addresses)
  if constant.kind == :relative and target <= at { value > 0 } else { value < 0 }
}

// Whether the line's field can hold its constant, if it has one.
inline fn fits(line: Line, at: Size, addresses: [Int], widths: [Width]) -> Bool {
  (wish, width) = need_of(line, at, addresses) else return true
  width <= widths[wish]
}

// The lines that fall short, and have no extension word yet.
fn falling_short(lines: [Line], addresses: [Int], widths: [Width]) -> List<Size> {
  claim have_offsets(lines, result)
  claim if result.is_empty() {
    every at, line in lines { not falls_short(line, at, addresses, widths) }
  }

  var found = List<Size>()
  for at, line in lines {
    if is_approaching(line, at, addresses)
        and size_at(at, addresses) == 1
        and not fits(line, at, addresses, widths) {
      found.push(at)
    }
  }

  found
}

// However a sample is placed, no two of its lines are closer than at the `nearest` addresses, or
// further apart than at the `furthest`. The `doubtful` lines fall short at the nearest, but others'
// extension words might bring them in. If there are none, the furthest aren't worked out.
data Bounds { nearest: List<Int>, furthest: List<Int> = [], doubtful: List<Size> = [] }

// The bounds for any widths from `narrowest` to `widest`, if the lines in `extended` have extension
// words. It adds to those the lines that nothing can bring in.
fn Bounds.of(
  lines: [Line],
  narrowest: [Width],
  widest: [Width],
  edit extended: List<Size>,
  edit passes: Int,
) -> Bounds {
  proved require have_offsets(lines, extended)
  claim have_offsets(lines, extended) and have_offsets(lines, result.doubtful)
  claim if narrowest == widest and result.doubtful.is_empty() {
    is_settled(lines, result.nearest, widest)
  }

  loop {
    near = stretch(lines, widest, extended)
    passes += near.passes
    doubtful = falling_short(lines, near.addresses, narrowest)
    if doubtful.is_empty() { return Bounds { nearest: near.addresses } }

    furthest = furthest_addresses(lines, near.addresses, narrowest, edit passes)
    bounds = Bounds { nearest: near.addresses, furthest, doubtful }
    hopeless = bounds.doubtful.filter(at => {
      bounds.need_at_best(lines[at], at) is some((wish, width)) and width > widest[wish]
    })

    if hopeless.is_empty() { return bounds }
    extended.append(hopeless)
  }
}

// Gives every constant an extension word, and then takes back those that can't be needed, as their
// constants fit both at the `nearest` addresses and with all the words that are left.
fn furthest_addresses(
  lines: [Line],
  nearest: [Int],
  widths: [Width],
  edit passes: Int,
) -> List<Int> {
  var addresses = List.filled(lines.size + 1, 0)
  var sizes = List.filled_by(lines.size, at => {
    if need_of(lines[at], at, nearest) is none { size_at(at, nearest) } else { 2 }
  })

  first_pass = passes
  loop {
    passes += 1
    for at, size in sizes { addresses[at + 1] = addresses[at] + size }
    if passes == first_pass + passes_before_cascade {
      shrunk = cascade.follow(List.filled_by(lines.size, at => {
        if sizes[at] == size_at(at, nearest) or not fits(lines[at], at, nearest, widths) {
          return none
        }

        Reach { start, end, excess } = try reach_of(lines[at], at, addresses, widths)
        Trigger { start, end, count: excess }
      }))

      for at in 0..lines.size {
        sizes[at] -= shrunk.before[at + 1] - shrunk.before[at]
        addresses[at + 1] -= shrunk.before[at + 1]
      }

      passes += shrunk.rounds
    }

    var has_shrunk = false
    for at, line in lines {
      if sizes[at] > size_at(at, nearest)
          and fits(line, at, addresses, widths)
          and fits(line, at, nearest, widths) {
        sizes[at] = 1
        has_shrunk = true
      }
    }

    if not has_shrunk { return addresses }
  }
}

// A doubtful line's wish, and the narrowest field that might hold its constant. Its own extension
// word can't help with that.
fn Bounds.need_at_best(self, line: Line, at: Size) -> (Size, Int)? {
  :code(use) = line else return none
  constant = try use.constant
  near = value_of(constant, at, @nearest)
  far = value_of(constant, at, @furthest) - Int(moves_own_label(constant, at))
  (use.wish, width_for(constant.kind, least_between(near, far)))
}

fn moves_own_label(constant: Constant, at: Size) -> Bool {
  constant.source is :label(target, _) and target > at
}

// The value from one to the other that's nearest to 0.
fn least_between(one: Int, other: Int) -> Int { Int(0).clamp(min(one, other), max(one, other)) }

// How far outside its field's range a one-word line's constant would be with an extension word. The
// further, the likelier that word is to be needed in the end.
fn overrun(line: Line, at: Size, addresses: [Int], widths: [Width]) -> Int {
  :code(Use { wish, constant: some(constant), .. }) = line else panic("it has a constant")
  value = value_of(constant, at, addresses) + Int(moves_own_label(constant, at))
  (least, greatest) = constant.kind.short_range(widths[wish])
  max(least - value, value - greatest)
}

// No quick way finds the best choice in general, and each line that's tried doubles the choices.
const max_lines_tried = 8

// The doubtful lines, and then those that fit so far but may not in the end. One of those can be
// oversized by its own extension word, and that word can bring a doubtful line in.
fn Bounds.lines_to_try(self, lines: [Line], widths: [Width]) -> List<Size> {
  var others = List<Size>()
  for at, line in lines {
    if size_at(at, @furthest) > size_at(at, @nearest) and fits(line, at, @nearest, widths) {
      others.push(at)
    }
  }

  others.sort_by(at => -overrun(lines[at], at, @nearest, widths))
  @doubtful + others.first_items(max_lines_tried - @doubtful.size)
}

// Tries each of the `optional` lines with an extension word and without, on top of those that the
// `nearest` addresses have, and returns the best addresses.
fn best_choice(
  lines: [Line],
  widths: [Width],
  nearest: [Int],
  optional: [Size],
  edit passes: Int,
) -> List<Int> {
  claim is_settled(lines, result, widths)

  var best: (Waste, List<Int>)? = none

  // A choice goes on from where it got without its lowest bit, which is the latest choice with one
  // bit fewer. `latest[n]` has the lines that took two words in the latest with n bits.
  var latest = List.filled(optional.size + 1, two_word_lines(nearest))
  for mask in 0..1 << optional.size {
    bits = mask.count_ones()
    chosen = if mask == 0 {
      copy latest[0]
    } else {
      latest[bits - 1] + [optional[mask.trailing_zeros()]]
    }

    trial = stretch(lines, widths, chosen)
    passes += trial.passes
    latest[bits] = two_word_lines(trial.addresses)
    if not has_right_sizes(lines, trial.addresses, widths) { continue }

    waste = Waste.of(lines, trial.addresses, widths)
    if best is some((least, _)) and least <= waste { continue }
    best = (waste, trial.addresses)
  }

  best?.1 else panic("it's enough to give every doubtful line an extension word")
}

fn two_word_lines(addresses: [Int]) -> List<Size> {
  var found = List<Size>()
  for at in 0..addresses.size - 1 {
    if size_at(at, addresses) == 2 { found.push(at) }
  }

  found
}

fn has_right_sizes(lines: [Line], addresses: [Int], widths: [Width]) -> Bool {
  claim if result and addresses.size == lines.size + 1 and addresses[0] == 0 {
    is_settled(lines, addresses, widths)
  }

  for at, line in lines {
    size = size_at(at, addresses)
    if size == 2
        and line is :code(use)
        and use.constant?.source is some(:label(_, offset))
        and offset != 0 {
      continue
    }

    if size != shortest_size(line) + Int(not fits(line, at, addresses, widths)) { return false }
  }

  true
}

// What counts against a placement, most serious first. An extension word is `needless` if its
// constant ends up fitting its field.
data Waste is Ordered { needless: Int = 0, out_of_reach: Int = 0, words: Int }

fn Waste.of(lines: [Line], addresses: [Int], widths: [Width]) -> Waste {
  var waste = Waste { words: addresses[lines.size] }
  for at, line in lines {
    :code(Use { wish, constant: some(constant), .. }) = line else continue
    value = value_of(constant, at, addresses)
    if not constant.kind.holds(value) {
      waste.out_of_reach += 1
    } else if constant.kind.width_needed(value) <= widths[wish] and size_at(at, addresses) == 2 {
      waste.needless += 1
    }
  }

  waste
}

// What's known of a sample when each width may be anywhere in a range. If its constants are in
// doubt, `undecided` has the wish of each line whose size might depend on the width that's chosen.
pub type Outlook { bounds: Bounds, pub readonly undecided: List<Size>, pub readonly passes: Int }

pub fn Outlook.of(sample: Sample, narrowest: [Width], widest: [Width]) -> Outlook {
  var extended = List<Size>(), passes = 0
  bounds = Bounds.of(sample.lines, narrowest, widest, edit extended, edit passes)
  if bounds.doubtful.is_empty() { return Outlook { bounds, undecided: [], passes } }

  undecided = bounds.undecided_wishes(sample.lines, narrowest, widest)
  if not undecided.is_empty() { return Outlook { bounds, undecided, passes } }

  // All these widths place the sample alike.
  placed = place(sample, widest)
  Outlook {
    bounds: Bounds { nearest: placed.addresses },
    undecided,
    passes: passes + placed.passes,
  }
}

// If the line has a constant, returns its wish and the narrowest field that might spare it an
// extension word, which is 17 if none in the range can. For a single choice of widths, it's exact.
pub inline fn Outlook.least_need(self, line: Line, at: Size) -> (Size, Int)? {
  (wish, width) = try need_of(line, at, @bounds.nearest)
  if size_at(at, @bounds.nearest) == 2 { return (wish, word_bits + 1) }
  if @bounds.doubtful.is_empty() or not is_approaching(line, at, @bounds.nearest) {
    return (wish, width)
  }

  @bounds.need_at_best(line, at)
}

fn Bounds.undecided_wishes(self, lines: [Line], narrowest: [Width], widest: [Width]) -> List<Size> {
  var found = List<Size>()
  for at, line in lines {
    Needs { wish, least, most } = @needs_of(line, at) else continue
    if max(least, narrowest[wish] + 1) <= min(most, widest[wish]) { found.push(wish) }
  }

  found
}

// The narrowest field that holds a constant is from `least` to `most` bits, where 17 means none.
pub data Needs { wish: Size, least: Int, most: Int }

inline fn Bounds.needs_of(self, line: Line, at: Size) -> Needs? {
  :code(Use { wish, constant: some(constant), .. }) = line else return none
  (near, far) = (value_of(constant, at, @nearest), value_of(constant, at, @furthest))
  least = width_for(constant.kind, least_between(near, far))
  Needs { wish, least, most: max(width_for(constant.kind, near), width_for(constant.kind, far)) }
}

// What each constant might need, whichever lines take an extension word.
pub fn possible_needs(sample: Sample) -> List<Needs> {
  var bounds = Bounds { nearest: [0], furthest: [0] }
  for at, line in sample.lines {
    has_constant = line is :code(use) and use.constant is not none
    bounds.nearest.push(bounds.nearest[at] + shortest_size(line))
    bounds.furthest.push(bounds.furthest[at] + shortest_size(line) + Int(has_constant))
  }

  List
    .filled_by(sample.lines.size, at => bounds.needs_of(sample.lines[at], at))
    .filter_map(each => each)
}

// Whether a constant falls short with some widths in this range. If none does, then narrowing a
// field as far as its constants allow leaves the sample as it is.
pub fn may_fall_short(sample: Sample, narrowest: [Width], widest: [Width]) -> Bool {
  not falling_short(sample.lines, stretch(sample.lines, widest, []).addresses, narrowest).is_empty()
}
