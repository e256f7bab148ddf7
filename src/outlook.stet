// Tells the search for widths what to expect of a sample, before the widths are chosen.
part of assembler

// What's known of a sample when each width may be anywhere in a range. If its constants are in
// doubt, `undecided` has the wish of each line whose size might depend on the width that's chosen.
pub type Outlook { best_case: BestCase, pub readonly undecided: List<Size> = [] }

// Where the lines are with the widths that suit them best. A doubt may leave that open.
type BestCase = exactly(addresses: List<Int>) | between(Extremes)

pub fn Outlook.of(
  sample: Sample,
  narrowest: [Width],
  widest: [Width],
  edit meter: Meter,
) -> Outlook {
  var extended = List<Size>()
  extremes = match Survey.of(sample.lines, narrowest, widest, edit extended, edit meter) {
    :placed(addresses) => return Outlook { best_case: :exactly(addresses) }
    :in_doubt(doubt) => doubt.extremes
  }

  undecided = extremes.undecided_wishes(sample.lines, narrowest, widest)
  if not undecided.is_empty() { return Outlook { best_case: :between(extremes), undecided } }

  // All these widths place the sample alike.
  Outlook { best_case: :exactly(place_metered(sample, widest, edit meter)) }
}

// If the line has a constant, returns the narrowest field that might spare it an extension word, or
// `no_width` if none in the range can. For a single choice of widths, it's exact.
pub inline fn Outlook.least_width(self, line: Line, at: Size) -> Int? {
  :code(Use { constant: some(constant), .. }) = line else return none
  nearest = @best_case.nearest()
  if size_at(at, nearest) == 2 { return no_width }
  if @best_case is :between(extremes) and is_approaching(line, at, nearest) {
    return extremes.width_at_best(constant, at)
  }

  width_of(constant, at, nearest)
}

inline fn BestCase.nearest(self) -> [Int] {
  match self {
    :exactly(addresses) => addresses
    :between(extremes) => extremes.nearest
  }
}

fn Extremes.undecided_wishes(
  self,
  lines: [Line],
  narrowest: [Width],
  widest: [Width],
) -> List<Size> {
  var found = List<Size>()
  for at, line in lines {
    PossibleWidths { wish, least, most } = @widths_of(line, at) else continue
    if max(least, narrowest[wish] + 1) <= min(most, widest[wish]) { found.push(wish) }
  }

  found
}

// The narrowest field that holds one of this wish's constants is from `least` to `most` bits.
// Either may be `no_width`.
pub data PossibleWidths { wish: Size, least: Int, most: Int }

inline fn Extremes.widths_of(self, line: Line, at: Size) -> PossibleWidths? {
  :code(Use { wish, constant: some(constant), .. }) = line else return none
  (near, far) = (value_of(constant, at, @nearest), value_of(constant, at, @furthest))
  least = width_for(constant.kind, least_between(near, far))
  most = max(width_for(constant.kind, near), width_for(constant.kind, far))
  PossibleWidths { wish, least, most }
}

// Those of each constant in the sample, whichever lines take an extension word.
pub fn possible_widths(sample: Sample) -> List<PossibleWidths> {
  extremes = Extremes.for_any_widths(sample.lines)
  List
    .filled_by(sample.lines.size, at => extremes.widths_of(sample.lines[at], at))
    .filter_map(each => each)
}

// The lines are nearest if no constant has an extension word, and furthest if they all do.
fn Extremes.for_any_widths(lines: [Line]) -> Extremes {
  var nearest: List<Int> = [0], furthest: List<Int> = [0]
  for at, line in lines {
    nearest.push(nearest[at] + shortest_size(line))
    furthest.push(furthest[at] + shortest_size(line) + Int(has_constant(line)))
  }

  Extremes { nearest, furthest }
}

// Whether a constant falls short with some widths in this range. If none does, then narrowing a
// field as far as its constants allow leaves the sample as it is.
pub fn may_fall_short(sample: Sample, narrowest: [Width], widest: [Width]) -> Bool {
  var meter = Meter()
  nearest = stretch(sample.lines, widest, [], edit meter)
  not falling_short(sample.lines, nearest, narrowest).is_empty()
}
