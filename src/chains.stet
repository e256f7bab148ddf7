// A shortcut for the two loops that resize lines until nothing moves: `stretch`, which adds
// extension words, and `furthest_addresses`, which takes them back. If each change leads to just
// one more, they'd make a pass over the sample for each link of that chain. A cascade follows it
// all at once.
part of assembler

// Plain passes are quicker for the few that most samples need.
const passes_before_cascade = 16

// Does what the rest of `stretch`'s passes would.
fn grow_by_cascade(
  lines: [Line],
  widths: [Width],
  edit sizes: List<Int>,
  edit addresses: List<Int>,
  edit meter: Meter,
) {
  proved require are_end_to_end(lines, sizes, addresses)
  claim are_end_to_end(lines, sizes, addresses)
  claim every at, line in lines {
    sizes[at] == (old sizes)[at]
      or ((old sizes)[at] == 1 and sizes[at] == 2 and is_oversized(line, at, addresses, widths))
  }

  grown = cascade.follow(List.filled_by(lines.size, at => {
    if sizes[at] != 1 { return none }
    reach_of(lines[at], at, addresses, widths)?.when_pushed_out()
  }))

  resize(grown, 1, edit sizes, edit addresses)
  meter.charge(grown.rounds)
}

// Does what the rest of `furthest_addresses`'s passes would.
fn shrink_by_cascade(
  lines: [Line],
  nearest: [Int],
  widths: [Width],
  edit sizes: List<Int>,
  edit addresses: List<Int>,
  edit meter: Meter,
) {
  shrunk = cascade.follow(List.filled_by(lines.size, at => {
    if not may_shrink(lines[at], at, sizes[at], nearest, widths) { return none }
    reach_of(lines[at], at, addresses, widths)?.when_pulled_in()
  }))

  resize(shrunk, -1, edit sizes, edit addresses)
  meter.charge(shrunk.rounds)
}

// Adds `change` to the size of each line that fired, and moves the lines after it.
inline fn resize(fired: Cascade, change: Int, edit sizes: List<Int>, edit addresses: List<Int>) {
  for at in 0..sizes.size {
    sizes[at] += change * (fired.before[at + 1] - fired.before[at])
    addresses[at + 1] += change * fired.before[at + 1]
  }
}

// Each extension word on the lines from `start` up to `end` moves a constant by one. `excess` is
// how far it is past its field's range, in the direction that they move it. So it's 0 for the last
// value that fits, and negative with room to spare.
data Reach { start: Size, end: Size, excess: Int }

// Each word that's added raises the excess by one, and the constant is oversized once that's 1.
fn Reach.when_pushed_out(self) -> Trigger {
  Trigger { start: @start, end: @end, count: 1 - @excess }
}

// Each word that's taken back lowers the excess by one, and the constant fits once that's 0.
fn Reach.when_pulled_in(self) -> Trigger { Trigger { start: @start, end: @end, count: @excess } }

// Returns none unless the line's constant has a label.
fn reach_of(line: Line, at: Size, addresses: [Int], widths: [Width]) -> Reach? {
  :code(Use { wish, constant: some(constant), .. }) = line else return none
  :label(target, _) = constant.source else return none
  value = value_of(constant, at, addresses)
  (least, greatest) = constant.kind.short_range(widths[wish])
  if constant.kind != :relative {
    return Reach { start: 0, end: target, excess: value - greatest }
  }

  if target > at {
    return Reach { start: at, end: target, excess: value - greatest }
  }

  Reach { start: target, end: at, excess: least - value }
}
