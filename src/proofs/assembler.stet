// Why a constant with no offset that's oversized in one pass of `stretch` is still so in the next,
// and the terms for what `stretch` leaves to `place`.
part of assembler

// No line is shorter in `later` than it is in `earlier`.
spec fn is_stretched(earlier: [Int], later: [Int]) -> Bool {
  earlier.size == later.size and every at in 1..later.size {
    0 <= earlier[at] - earlier[at - 1] <= later[at] - later[at - 1]
  }
}

proof fn distances_grow(earlier: [Int], later: [Int], from: Int, to: Int) {
  decreases to
  require is_stretched(earlier, later), 0 <= from <= to < later.size
  claim 0 <= earlier[to] - earlier[from] <= later[to] - later[from]

  if from < to { distances_grow(earlier, later, from, to - 1) }
}

proof fn oversized_stays_so(lines: [Line], earlier: [Int], later: [Int], widths: [Width]) {
  require is_stretched(earlier, later), later.size == lines.size + 1, earlier[0] == 0, later[0] == 0
  claim every at, line in lines {
    if not has_offset(line) and is_oversized(line, at, earlier, widths) {
      is_oversized(line, at, later, widths)
    }
  }

  prove every at, line in lines {
    if not has_offset(line) and is_oversized(line, at, earlier, widths) {
      is_oversized(line, at, later, widths)
    }
  } by {
    if line is :code(use)
        and use.constant?.source is some(:label(target, _))
        and target < later.size {
      distances_grow(earlier, later, min(at, target), max(at, target))
    }
  }
}

spec fn are_end_to_end(lines: [Line], sizes: [Int], addresses: [Int]) -> Bool {
  sizes.size == lines.size
    and addresses.size == sizes.size + 1
    and addresses[0] == 0
    and every at, size in sizes { addresses[at + 1] == addresses[at] + size }
}

spec fn have_offsets(lines: [Line], positions: [Size]) -> Bool {
  every at in positions { at < lines.size and has_offset(lines[at]) }
}

spec fn approaches(line: Line, at: Int, addresses: [Int]) -> Bool {
  :code(use) = line else return false
  constant = use.constant else return false
  :label(target, offset) = constant.source else return false
  value = meaning(constant, at, addresses)
  offset != 0 and if constant.kind == :relative and target <= at { value > 0 } else { value < 0 }
}

// More extension words would only take the constant further from its field's range.
spec fn is_outgrown(line: Line, at: Int, addresses: [Int], widths: [Width]) -> Bool {
  is_oversized(line, at, addresses, widths) and not approaches(line, at, addresses)
}

spec fn falls_short(line: Line, at: Size, addresses: [Int], widths: [Width]) -> Bool {
  addresses.get(at + 1) == (addresses.get(at) else 0) + 1
    and is_oversized(line, at, addresses, widths)
    and approaches(line, at, addresses)
}

// It's settled but for the lines that fall short.
spec fn is_nearly_settled(lines: [Line], addresses: [Int], widths: [Width]) -> Bool {
  addresses.size == lines.size + 1 and addresses[0] == 0 and every at, line in lines {
    addresses[at + 1] - addresses[at]
        == shortest_size(line) + Int(is_outgrown(line, at, addresses, widths))
      or (has_offset(line) and addresses[at + 1] - addresses[at] == 2)
  }
}
