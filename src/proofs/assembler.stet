// Why a constant with no offset that's oversized in one pass of `stretch` is still so in the next.
part of assembler

// No line is shorter in `later` than it is in `earlier`.
spec fn is_stretched(earlier: [Int], later: [Int]) -> Bool {
  earlier.size == later.size and every at in 1..later.size {
    0 <= earlier[at] - earlier[at - 1] <= later[at] - later[at - 1]
  }
}

proof fn distances_grow(earlier: [Int], later: [Int], from: Int, to: Int) {
  decreases to
  require is_stretched(earlier, later), 0 <= from <= to < later.size
  claim 0 <= earlier[to] - earlier[from] <= later[to] - later[from]

  if from < to { distances_grow(earlier, later, from, to - 1) }
}

proof fn oversized_stays_so(lines: [Line], earlier: [Int], later: [Int], widths: [Width]) {
  require is_stretched(earlier, later), later.size == lines.size + 1, earlier[0] == 0, later[0] == 0
  claim every at, line in lines {
    if not has_offset(line) and is_oversized(line, at, earlier, widths) {
      is_oversized(line, at, later, widths)
    }
  }

  prove every at, line in lines {
    if not has_offset(line) and is_oversized(line, at, earlier, widths) {
      is_oversized(line, at, later, widths)
    }
  } by {
    if line is :code(use)
        and use.constant?.source is some(:label(target, _))
        and target < later.size {
      distances_grow(earlier, later, min(at, target), max(at, target))
    }
  }
}
