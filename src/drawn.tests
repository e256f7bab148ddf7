// Draws designs at random, for the tests of the search for widths.
import random
import ./design { Design }
import ./layouts { Kind, RegisterWidth }
import ./patterns { Block, Pattern, Width }
import ./samples { Constant, Line, Sample, Source, Use }
import ./space { Space }
import ./wishes { ConstantField, Wish }

// Three jumps compete for a few dozen words, so their fields are narrow and labels matter.
pub fn three_jumps(edit rng: random.Rng) -> Design {
  var reserved = List.filled_by(10, bit => Pattern { mask: u16(64) << bit, bits: u16(64) << bit })
  for _ in 0..rng.below(7) {
    reserved.push(Pattern { mask: 0xffff, bits: u16(rng.below(64)) })
  }

  list = List.filled_by(3, at => {
    kind = Kind.all[rng.below(3)]
    constant = ConstantField { kind, min_bits: rng.below(3), max_bits: 3 + rng.below(4) }
    Wish { name: "jump{at}", operation: :jump, constant }
  })

  Design {
    reserved,
    samples: List.filled_by(2, _ => sample_of_jumps(list, edit rng)),
    wishes: list,
  }
}

fn sample_of_jumps(list: [Wish], edit rng: random.Rng) -> Sample {
  size = 1 + rng.below(16)
  lines = List.filled_by(size, _ => {
    wish = rng.below(list.size)
    kind = list[wish].constant?.kind else panic("each jump has a constant")
    source: Source = if rng.below(3) == 0 {
      :number(rng.below(40))
    } else {
      :label(rng.below(size), 0)
    }

    Line.code(Use { wish, registers: [0; 3], constant: Constant { kind, source } })
  })

  Sample { name: "s", weight: u16(rng.below(4)), lines, expected_output: none }
}

// Up to five wishes with registers, some with no constant, in a space that's a little larger than
// their minimum fields need. Data lines push labels far enough to need fields of any width.
pub fn registers_and_data(edit rng: random.Rng) -> Design {
  base_bits = rng.below(1 + rng.below(10))
  list = List.filled_by(2 + rng.below(4), at => {
    name = "op{at}"
    register_bits = List.filled_by(2, _ => RegisterWidth(rng.below(3)))
    if rng.below(5) == 0 { return Wish { name, operation: :add, register_bits } }

    min_bits = base_bits + rng.below(2)
    max_bits = if at == 0 { 16 } else { min_bits + rng.below(4) }
    constant = ConstantField { kind: Kind.all[rng.below(3)], min_bits, max_bits }
    Wish { name, operation: :add, register_bits, constant }
  })

  needed = list.sum(wish => 1 << wish.order(wish.min_width()))
  span = min(needed.bit_width() + rng.below(2), 16)
  var reserved = List.filled_by(16 - span, at => {
    Pattern { mask: u16(1) << (span + at), bits: u16(1) << (span + at) }
  })

  for _ in 0..rng.below(3) {
    reserved.push(Pattern { mask: 0xffff, bits: u16(rng.below(1 << span)) })
  }

  samples = List.filled_by(1 + rng.below(3), _ => sample_with_data(list, 1 << base_bits, edit rng))
  Design { reserved, wishes: list, samples }
}

fn sample_with_data(list: [Wish], scale: Int, edit rng: random.Rng) -> Sample {
  size = 1 + rng.below(30)
  lines = List.filled_by(size, _ => {
    // Data that's just short of a power of two lets one extension word push a label out of reach.
    if rng.below(5) == 0 {
      return Line.words(List.filled(max((scale << rng.below(3)) - rng.below(8), 0), u16(0)))
    }

    wish = rng.below(list.size)
    constant = list[wish].constant.map(field => {
      magnitude = rng.below(scale << rng.below(6))
      number = if field.kind.is_signed and rng.below(2) == 0 { -magnitude } else { magnitude }
      source: Source = if rng.below(3) == 0 { :number(number) } else { :label(rng.below(size), 0) }
      Constant { kind: field.kind, source }
    })

    Line.code(Use { wish, registers: [0; 3], constant })
  })

  weight = if rng.below(9) == 0 { 65535 } else { rng.below(5) }
  Sample { name: "s", weight: u16(weight), lines, expected_output: none }
}

// One of the two kinds above, which are small enough to try every choice of widths.
pub fn small_design(edit rng: random.Rng) -> Design {
  if rng.below(2) == 0 { three_jumps(edit rng) } else { registers_and_data(edit rng) }
}

// A dozen fields in a space that they may or may not fill, with many more lines than can be tried
// both ways, and samples that each use only some of the fields.
pub fn long_samples(edit rng: random.Rng) -> Design {
  list = List.filled_by(2 + rng.below(11), at => {
    constant = ConstantField { kind: Kind.all[rng.below(3)], min_bits: rng.below(4) }
    register_bits = [RegisterWidth(rng.below(4)), 0]
    Wish { name: "op{at}", operation: :add, register_bits, constant }
  })

  span = 10 + rng.below(4)
  reserved = List.filled_by(16 - span, at => {
    Pattern { mask: u16(1) << (span + at), bits: u16(1) << (span + at) }
  })

  samples = List.filled_by(1 + rng.below(3), _ => {
    (size, first_wish, most_back) = (1 + rng.below(60), rng.below(list.size), rng.below(3) * 60)
    lines = List.filled_by(size, _ => {
      wish = first_wish + rng.below(list.size - first_wish)
      kind = list[wish].constant?.kind else panic("each has a constant")
      source: Source = match rng.below(4) {
        0 => :number(rng.below(300))
        1 => :label(rng.below(size), 0)
        else => :label(size, -rng.below(most_back + 1))
      }

      Line.code(Use { wish, registers: [0; 3], constant: Constant { kind, source } })
    })

    Sample {
      name: "s",
      weight: u16(rng.below(4)),
      lines: lines + [Line.words([])],
      expected_output: none,
    }
  })

  Design { reserved, wishes: list, samples }
}

// Pins some wishes at any width that they allow, wherever that's clear.
pub fn pin_some(edit design: Design, edit rng: random.Rng) {
  var taken = copy design.reserved
  for edit wish in design.wishes {
    width = wish.min_width() + rng.below(min(wish.max_width() - wish.min_width(), 4) + 1)
    order = Width.of(wish.register_bits.sum() + width) else continue
    hosts = Space(taken).free.filter(block => block.order >= order)
    if hosts.is_empty() or rng.below(2) == 0 { continue }

    host = hosts[rng.below(hosts.size)]
    opcode = Block { prefix: u16((host.first() + rng.below(host.size())) >> order), order }
    wish.pin = opcode
    taken.push(opcode.pattern())
  }
}

// Gives about half of the labels an offset that starts the constant out near one end of some
// field's range, on either side of 0.
pub fn add_offsets(edit design: Design, edit rng: random.Rng) {
  for edit sample in design.samples {
    var addresses: List<Int> = [0]
    for at, line in sample.lines {
      addresses.push(addresses[at] + if line is :words(words) { words.size } else { 1 })
    }

    for at in 0..sample.lines.size {
      :code(use) = copy sample.lines[at] else continue
      some(Constant { kind, source: :label(target, _) }) = use.constant else continue
      if rng.below(2) == 0 { continue }

      (least, greatest) = kind.short_range(design.wishes[use.wish].min_width() + rng.below(3))
      value = rng.below(9) - 4 + if rng.below(3) == 0 { greatest } else { least }
      offset = value - addresses[target] + if kind == :relative { addresses[at] } else { 0 }
      constant = Constant { kind, source: :label(target, offset) }
      sample.lines[at] = :code(Use { ..use, constant })
    }
  }
}
