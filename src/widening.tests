import random
import ./encoding { Encoding }
import ./layouts { Kind }
import ./patterns { Pattern }
import ./samples { Constant, Line, Sample, Source, Use }
import ./space { Space }
import ./wishes { ConstantField }

// Three jumps compete for a few dozen words, so their fields are narrow and labels matter.
fn random_design(edit rng: random.Rng) -> Design {
  var reserved = List.filled_by(10, bit => Pattern { mask: u16(64) << bit, bits: u16(64) << bit })
  for _ in 0..rng.below(7) {
    reserved.push(Pattern { mask: 0xffff, bits: u16(rng.below(64)) })
  }

  list = List.filled_by(3, at => {
    kind = Kind.all[rng.below(3)]
    constant = ConstantField { kind, min_bits: rng.below(3), max_bits: 3 + rng.below(4) }
    Wish { name: "jump{at}", operation: :jump, constant }
  })

  Design { reserved, samples: List.filled_by(2, _ => random_sample(list, edit rng)), wishes: list }
}

fn random_sample(list: [Wish], edit rng: random.Rng) -> Sample {
  size = 1 + rng.below(16)
  lines = List.filled_by(size, _ => {
    wish = rng.below(list.size)
    kind = list[wish].constant?.kind else panic("each jump has a constant")
    source: Source = if rng.below(3) == 0 {
      :number(rng.below(40))
    } else {
      :label(rng.below(size))
    }

    Line.code(Use { wish, registers: [0; 3], constant: Constant { kind, source } })
  })

  Sample { name: "s", weight: u16(rng.below(4)), lines, expected_output: none }
}

// The plain version really assigns the prefixes and assembles the samples.
fn assembled_cost(design: Design, widths: [Width]) -> Cost? {
  for at, wish in design.wishes {
    if not (wish.min_width() <= widths[at] <= wish.max_width()) { return none }
  }

  encoding = try Encoding.of(design.reserved, design.wishes, widths)
  Cost {
    words: design.samples.sum(
      each => assembler.assemble(each, encoding).extension_words * each.weight
    ),
    patterns: encoding.layouts.sum(layout => layout.opcode.size()),
  }
}

fn cheapest_by_trying_all(design: Design) -> Cost {
  var costs = List<Cost>()
  for code in 0..7 * 7 * 7 {
    if assembled_cost(design, [code / 49, code / 7 % 7, code % 7]) is some(cost) {
      costs.push(cost)
    }
  }

  costs.min() else panic("the minimum widths fit")
}

test "it finds what assembling with every choice of widths finds" {
  set_time_limit(120s)
  var rng = random.new(4), hasty_misses = 0
  for _ in 0..200 {
    design = random_design(edit rng)
    room = Room(Space(design.reserved))
    best = cheapest_by_trying_all(design)
    found = widen(design, room, Effort { steps_left: 1_000_000_000 })
    expect assembled_cost(design, found.widths) == best
    expect found.words == best.words and found.floor == best.words
    minimums = design.wishes.map(wish => wish.min_width())
    expect assembled_cost(design, minimums)?.words == found.words_before

    // A search that's cut short still fits, and doesn't overstate how good it is.
    hasty = widen(design, room, Effort { steps_left: rng.below(2000) })
    expect assembled_cost(design, hasty.widths)?.words == hasty.words
    expect hasty.floor <= best.words <= hasty.words <= hasty.words_before
    if hasty.words > best.words { hasty_misses += 1 }
  }

  expect hasty_misses > 0
}
