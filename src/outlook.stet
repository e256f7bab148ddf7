// Tells the search for widths what to expect of a sample, before the widths are chosen.
part of assembler

// What's known of a sample when each width may be anywhere in a range. If its constants are in
// doubt, `undecided` has the wish of each line whose size might depend on the width that's chosen.
pub type Outlook {
  best_case: BestCase,
  pub readonly undecided: List<Size> = [],
  pub readonly passes: Int,
}

// Where the lines are with the widths that suit them best. A doubt may leave that open.
type BestCase = exactly(addresses: List<Int>) | between(Extremes)

pub fn Outlook.of(sample: Sample, narrowest: [Width], widest: [Width]) -> Outlook {
  var extended = List<Size>(), passes = 0
  extremes = match Survey.of(sample.lines, narrowest, widest, edit extended, edit passes) {
    :placed(addresses) => return Outlook { best_case: :exactly(addresses), passes }
    :in_doubt(doubt) => doubt.extremes
  }

  undecided = extremes.undecided_wishes(sample.lines, narrowest, widest)
  if not undecided.is_empty() {
    return Outlook { best_case: :between(extremes), undecided, passes }
  }

  // All these widths place the sample alike.
  placed = place(sample, widest)
  Outlook { best_case: :exactly(placed.addresses), passes: passes + placed.passes }
}

// If the line has a constant, returns its wish and the narrowest field that might spare it an
// extension word, which is 17 if none in the range can. For a single choice of widths, it's exact.
pub inline fn Outlook.least_need(self, line: Line, at: Size) -> (Size, Int)? {
  nearest = @best_case.nearest()
  (wish, width) = try need_of(line, at, nearest)
  if size_at(at, nearest) == 2 { return (wish, word_bits + 1) }
  if @best_case is :between(extremes) and is_approaching(line, at, nearest) {
    return extremes.need_at_best(line, at)
  }

  (wish, width)
}

inline fn BestCase.nearest(self) -> [Int] {
  match self {
    :exactly(addresses) => addresses
    :between(extremes) => extremes.nearest
  }
}

fn Extremes.undecided_wishes(
  self,
  lines: [Line],
  narrowest: [Width],
  widest: [Width],
) -> List<Size> {
  var found = List<Size>()
  for at, line in lines {
    Needs { wish, least, most } = @needs_of(line, at) else continue
    if max(least, narrowest[wish] + 1) <= min(most, widest[wish]) { found.push(wish) }
  }

  found
}

// The narrowest field that holds a constant is from `least` to `most` bits, where 17 means none.
pub data Needs { wish: Size, least: Int, most: Int }

inline fn Extremes.needs_of(self, line: Line, at: Size) -> Needs? {
  :code(Use { wish, constant: some(constant), .. }) = line else return none
  (near, far) = (value_of(constant, at, @nearest), value_of(constant, at, @furthest))
  least = width_for(constant.kind, least_between(near, far))
  Needs { wish, least, most: max(width_for(constant.kind, near), width_for(constant.kind, far)) }
}

// What each constant might need, whichever lines take an extension word.
pub fn possible_needs(sample: Sample) -> List<Needs> {
  extremes = Extremes.for_any_widths(sample.lines)
  List
    .filled_by(sample.lines.size, at => extremes.needs_of(sample.lines[at], at))
    .filter_map(each => each)
}

// The lines are nearest if no constant has an extension word, and furthest if they all do.
fn Extremes.for_any_widths(lines: [Line]) -> Extremes {
  var nearest: List<Int> = [0], furthest: List<Int> = [0]
  for at, line in lines {
    has_constant = line is :code(use) and use.constant is not none
    nearest.push(nearest[at] + shortest_size(line))
    furthest.push(furthest[at] + shortest_size(line) + Int(has_constant))
  }

  Extremes { nearest, furthest }
}

// Whether a constant falls short with some widths in this range. If none does, then narrowing a
// field as far as its constants allow leaves the sample as it is.
pub fn may_fall_short(sample: Sample, narrowest: [Width], widest: [Width]) -> Bool {
  not falling_short(sample.lines, stretch(sample.lines, widest, []).addresses, narrowest).is_empty()
}
