// A designer builds her processor from the printed report, so these read it as she would.
import random
import ./design { Design }
import ./encoding { Instruction }
import ./layouts { Kind, Operands, RegisterWidth }
import ./patterns { Pattern, Width }
import ./wishes { ConstantField }

fn cells(row: Str) -> List<Text> {
  row.split_text("  ").map(cell => Text(cell.trim())).filter(cell => not cell.is_empty())
}

fn matches(diagram: Str, word: Int) -> Bool {
  for at, symbol in diagram.replace(" ", "").bytes {
    if symbol is '0' | '1' and Int(symbol - '0') != (word >> (15 - at)) & 1 { return false }
  }

  true
}

// Writes each letter's number into the bits that have that letter, lowest first.
fn filled_in(diagram: Str, registers: [u8; 3], field: Int) -> u16 {
  var numbers = [Int(registers[0]), Int(registers[1]), Int(registers[2]), field], word = 0
  for at, symbol in diagram.replace(" ", "").bytes.reversed() {
    if "abck".bytes.find(symbol) is some(letter) {
      word |= (numbers[letter] & 1) << at
      numbers[letter] >>= 1
    } else {
      word |= Int(symbol - '0') << at
    }
  }

  u16(word)
}

fn random_wish(edit rng: random.Rng) -> Wish {
  has_constant = rng.below(3) > 0
  count = rng.below(4 - Int(has_constant))
  register_bits = List.filled_by(count, _ => RegisterWidth(rng.below(1 + 12 / count).clamp(0, 8)))
  min_bits = rng.below(15 - register_bits.sum())
  field = ConstantField { kind: Kind.all[rng.below(3)], min_bits }
  Wish {
    name: "op",
    operation: :add,
    register_bits,
    constant: if has_constant { field } else { none },
  }
}

test "words that are put together from the printed layouts decode as they should" {
  var rng = random.new(8)
  for _ in 0..300 {
    list = List.filled_by(3, _ => random_wish(edit rng))
    widths = list.map(wish => wish.min_width())
    encoding = Encoding.of([Pattern { mask: 0xc000, bits: 0 }], list, widths)
      else panic("each fits in a quarter")
    rows = layouts(list, encoding).lines()[2..5].map(row => cells(row))
    for at, row in rows {
      var registers = [u8(0); 3]
      for each, bits in list[at].register_bits { registers[each] = u8(rng.below(1 << bits)) }

      check_row(row, encoding, at, registers)
    }
  }
}

fn check_row(row: [Text], encoding: Encoding, wish: Size, registers: [u8; 3]) {
  // Each case has what goes in the k bits, and the constant that it should stand for.
  var cases = List<(Int, Int)>()
  if row is [_, _, _, _, kind, bits, _, range] {
    width = bits.to_int() else panic("a width")
    escape = if kind == "unsigned" { -1 } else { (1 << width) / 2 }
    cases.push((escape, 0x4321))
    if range.words().filter_map(word => word.to_int()) is [least, greatest] {
      expect greatest - least + 2 == 1 << width
      cases.append([(least, least), (greatest, greatest)])
    } else {
      expect width == 0
    }
  } else {
    cases.push((0, 0))
  }

  for (field, constant) in cases {
    expect encoding.decode(filled_in(row[2], registers, field), 0x4321)
      == Instruction { wish, operands: Operands { registers, constant } }
  }
}

test "the printed blocks hold each word that's neither reserved, as it was written, nor assigned" {
  var rng = random.new(9)
  for _ in 0..40 {
    written = List.filled_by(3, _ => {
      in_nibbles(List.filled_by(16, _ => Text(["0", "1", "x", "x"][rng.below(4)])).join(""))
    })

    var space = Space(written.map(text => Pattern.read(text) else panic("a pattern")))
    for _ in 0..4 { _ = space.assign(Width(rng.below(14))) }

    rows = remaining_space(space).lines()[6..].map(row => cells(row))
    for _ in 0..100 {
      word = rng.below(word_count)
      is_taken = written.any(text => matches(text, word))
        or space.assigned.any(block => block.has(u16(word)))
      expect rows.count(row => matches(row[0], word)) == Int(not is_taken)
    }
  }
}

// The minimum fields of this wish take `order` bits, which can be as many as the format allows.
fn wish_of(name: Str, order: Int) -> Wish {
  register_bits: List<RegisterWidth> = [order / 4, (order + 2) / 4]
  constant = ConstantField { kind: :signed, min_bits: order - register_bits.sum() }
  Wish { name, operation: :add, register_bits, constant }
}

// There are no lines if the list fits.
fn lines_above_table(reserved: [Pattern], list: [Wish]) -> List<Text> {
  _ = fitting.fit(Design { reserved, wishes: list, samples: [] }) catch Overfull(problem) {
    return overfull(list, problem).cut_text("\n\n").0.lines().map(line => Text(line))
  }

  []
}

fn stated_over(line: Str) -> Int {
  line.replace(",", "").words().filter_map(word => word.to_int())[0]
}

test "instructions that are too large add their own patterns, and change nothing for the rest" {
  var rng = random.new(10), report_sizes = Set<Int>()
  for _ in 0..1000 {
    reserved = List.filled_by(rng.below(3), _ => {
      mask = u16(rng.below(word_count))
      Pattern { mask, bits: u16(rng.below(word_count)) & mask }
    })

    var list =
      List.filled_by(rng.below(5), at => wish_of("op{at}", 16 - rng.below(1 + rng.below(17))))
    var rest = lines_above_table(reserved, list), over = 0
    _ = report_sizes.add(rest.size)
    if not rest.is_empty() {
      over = stated_over(rest[0])
      rest[0] = rest[0].replace("The list", "The rest of the list")
    } else if not list.is_empty() {
      rest.push("The rest of the list fits.")
    }

    var named = List<Text>(), position = 0
    for at in 0..=rng.below(3) {
      (name, order) = ("The list {at}", 17 + rng.below(1 + rng.below(16)))
      position += rng.below(list.size - position + 1)
      list.insert(position, wish_of(name, order))
      position += 1
      over += 1 << order
      named.push(
        "{name} has {order} operand bits, too many for a word,"
          + " so none of its {(1 << order).with_commas()} patterns fits."
      )
    }

    expect lines_above_table(reserved, list)
      == ["The list is over by {over.with_commas()} bit patterns."] + named + rest
  }

  // The rest has fitted, been too many, and found the space broken up.
  expect report_sizes == Set.of([0, 2, 4])
}
