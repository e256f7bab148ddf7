// Which constants with offsets take an extension word.
//
// Extension words move a label away, so a constant that's oversized usually stays so. But an offset
// can put it on the other side of 0, as "end-20" is while `end` is at 12. If it's oversized there,
// it *falls short*: more extension words would bring it toward its field's range, and perhaps in.
part of assembler

inline fn has_offset(line: Line) -> Bool {
  line is :code(use) and use.constant?.source is some(:label(_, offset)) and offset != 0
}

// Whether moving the line's label further away would bring its constant nearer to 0.
inline fn is_approaching(line: Line, at: Size, addresses: [Int]) -> Bool {
  :code(use) = line else return false
  constant = use.constant else return false
  :label(target, offset) = constant.source else return false
  if offset == 0 { return false }

  value = value_of(constant, at, addresses)
  if constant.kind == :relative and target <= at { value > 0 } else { value < 0 }
}

// The lines that fall short, and have no extension word yet.
fn falling_short(lines: [Line], addresses: [Int], widths: [Width]) -> List<Size> {
  var found = List<Size>()
  for at, line in lines {
    if not is_approaching(line, at, addresses) or size_at(at, addresses) != 1 { continue }
    if need_of(line, at, addresses) is some((wish, width)) and width > widths[wish] {
      found.push(at)
    }
  }

  found
}
