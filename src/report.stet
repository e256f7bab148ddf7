// The sections of the report, and what an option prints in its place. Each is whole lines of text.
import json
import unicode { Align }
import ./encoding { Encoding }
import ./fitting { Crowding, Overfull }
import ./layouts { Layout, register_letters }
import ./machine { Run }
import ./patterns { Block, word_count }
import ./pins
import ./space { Space }
import ./trials { Trial }
import ./widening { Widening }
import ./wishes { Wish }

pub fn overfull(wishes: [Wish], problem: Overfull) -> Text {
  Overfull { over, too_large, crowding, over_without_pins } = problem
  unpinned = pins.unpinned(wishes)
  var text = "The list {over_by(over)}.\n"
  for wish in too_large {
    text.add("{wish.name} has {wish.min_order()} operand bits, too many for a word")
    text.add(", so none of its {(1 << wish.min_order()).with_commas()} patterns fits.\n")
  }

  if 0 < too_large.size < unpinned.size {
    standing = if crowding is some(rest) { over_by(rest.shortfall.over()) } else { "fits" }
    text.add("The rest of the list {standing}.\n")
  }

  if crowding is some(rest) { text.add(explanation(rest, pins.are_any(wishes))) }
  if over_without_pins is some(patterns) {
    text.add(
      "Without the pins, the list {if patterns == 0 { "fits" } else { over_by(patterns) }}.\n"
    )
  }

  var rows: List<List<Text>> = [["name", "operand bits", "patterns"]]
  for wish in unpinned.sorted_by(each => -each.min_order()) {
    order = wish.min_order()
    rows.push([wish.name, "{order}", (1 << order).with_commas()])
  }

  text + "\n" + indented_table(rows, [:left, :right, :right])
}

fn over_by(patterns: Int) -> Text { "is over by {patterns.with_noun("bit pattern")}" }

fn explanation(crowding: Crowding, has_pins: Bool) -> Text {
  Crowding { shortfall, needed, unreserved } = crowding
  (fields, space, culprits) = if has_pins {
    ("unpinned minimum fields", "unreserved, unpinned space", "Pinned or reserved patterns")
  } else {
    ("minimum fields", "unreserved space", "The reserved patterns")
  }

  var text = "Its {fields} need {needed.with_commas()}"
  text.add(", and the {space} has {unreserved.with_commas()}.\n")
  if shortfall.over() > needed - unreserved {
    if needed > unreserved {
      text.add("That alone is {(needed - unreserved).with_commas()} too many. ")
    }

    text.add("{culprits} break up that space:\n")
    text.add("instructions with at least {shortfall.order.with_noun("operand bit")}")
    text.add(" need {shortfall.needed.with_commas()} patterns")
    text.add(", and free blocks that large have {shortfall.available.with_commas()}.\n")
  }

  text
}

pub fn layouts(wishes: [Wish], encoding: Encoding) -> Text {
  var rows: List<List<Text>> = [
    ["name", "operation", "layout", "patterns", "constant", "bits", "added", "in one word"],
  ]
  var alignments: List<Align> = [:left, :left, :left, :right, :left, :right, :right]
  for at, layout in encoding.layouts {
    wish = wishes[at]
    var row: List<Text> = [
      wish.name,
      wish.operation.mnemonic,
      diagram(layout),
      layout.opcode.size().with_commas(),
    ]
    if layout.kind is some(kind) {
      width = layout.constant_width
      (least, greatest) = kind.short_range(width)
      range = if width == 0 { "nothing" } else { "{least} to {greatest}" }
      row.append([kind.name, "{width}", "+{width - wish.min_width()}", range])
    }

    rows.push(row)
  }

  if pins.are_any(wishes) {
    alignments.insert(pinned_column, :left)
    rows[0].insert(pinned_column, "pinned")
    for at, wish in wishes {
      rows[at + 1].insert(pinned_column, if wish.pin is none { "no" } else { "yes" })
    }
  }

  "Layouts\n" + indented_table(rows, alignments) + legend
}

const pinned_column = 3

const legend =
  "\n  a, b and c are the registers, in order, and k is the constant. An extension word"
    + "\n  follows if k is 11...1 in an unsigned field, or 10...0 in any other.\n"

pub fn remaining_space(space: Space) -> Text {
  (assigned, free) = (total_size(space.assigned), total_size(space.free))
  totals = [
    share("assigned", assigned),
    share("reserved", word_count - assigned - free),
    share("remaining", free),
  ]
  var text = "Opcode space\n" + indented_table(totals, [:left, :right, :right])
  if space.free.is_empty() { return text }

  var rows = List<List<Text>>()
  for block in space.free.sorted_by(each => (-each.order, each.prefix)) {
    room = "room for {block.order.with_noun("operand bit")}"
    rows.push([in_nibbles("{block.pattern()}"), block.size().with_commas(), room])
  }

  text + "\nRemaining blocks\n" + indented_table(rows, [:left, :right])
}

pub fn samples(trials: [Trial], widening: Widening, has_pins: Bool) -> Text {
  var rows: List<List<Text>> = [
    ["name", "weight", "words", "extensions", "steps", "fetches", "result"],
  ]
  var outputs = ""
  for Trial { sample, image, run } in trials {
    fetches = run.steps + run.extension_fetches
    counts = [Int(sample.weight), image.words.size, image.extension_words, run.steps, fetches]
    rows.push(
      [sample.name]
        + counts.map(count => count.with_commas())
        + [verdict(run, sample.expected_output)]
    )
    if not run.output.is_empty() { outputs.add("  {sample.name}: {shown_output(run)}\n") }
  }

  table = indented_table(rows, [:left, :right, :right, :right, :right, :right])
  text = "Samples\n{table}\n{gain(widening, has_pins)}"
  if outputs.is_empty() { text } else { "{text}\nOutput\n{outputs}" }
}

fn verdict(run: Run, expected_output: List<u16>?) -> Text {
  match run.ending {
    :halted => if expected_output is some(expected) {
      comparison(run.output, expected)
    } else {
      "halted"
    }
    :out_of_steps => "FAILED: still running at --max-steps"
    :left_program(address) => "FAILED: left the program, at 0x{address.hex(4)}"
    :not_an_instruction(address, word) =>
      "FAILED: 0x{word.hex(4)} at 0x{address.hex(4)} is no instruction"
  }
}

fn comparison(output: [u16], expected: [u16]) -> Text {
  for at, value in output {
    if expected.get(at) is some(wanted) and wanted != value {
      return "FAILED: output[{at}] is {value}, not {wanted}"
    }
  }

  if output.size == expected.size { return "halted, with the expected output" }
  "FAILED: it output {output.size.with_noun("value")}, not {expected.size}"
}

fn shown_output(run: Run) -> Text {
  text = run.output.map(value => "{value}").join(" ")
  if run.values_left_out == 0 { return text }
  "{text} and {run.values_left_out.with_commas()} more"
}

fn gain(widening: Widening, has_pins: Bool) -> Text {
  others = if has_pins { "other widths that keep the pins" } else { "other widths" }
  doubt = widening.words - widening.floor
  assurance = if doubt == 0 {
    "No {others} need fewer."
  } else {
    "The search was cut short, and {others} might need up to {doubt.with_commas()} fewer."
  }

  "  Extension words, by weight: {widening.words_before.with_commas()} with the minimum fields"
    + ", and {widening.words.with_commas()} with these.\n  {assurance}\n"
}

expect gain(Widening { widths: [], words: 7, words_before: 9, floor: 5 }, has_pins: false)
  .ends_with("up to 2 fewer.\n")

expect gain(Widening { widths: [], words: 7, words_before: 9, floor: 6 }, has_pins: false)
  .ends_with("up to 1 fewer.\n")

expect gain(Widening { widths: [], words: 7, words_before: 9, floor: 5 }, has_pins: true)
  .ends_with("cut short, and other widths that keep the pins might need up to 2 fewer.\n")

// Every instruction's pin, as JSON that a design can have as its `pins`.
pub fn all_pins(wishes: [Wish], encoding: Encoding) -> Text {
  if wishes.is_empty() { return "[]\n" }

  var records = List<Text>()
  for at, layout in encoding.layouts {
    records.push("  \{\"name\": {json.quote(wishes[at].name)}, \"layout\": \"{diagram(layout)}\"}")
  }

  "[\n{records.join(",\n")}\n]\n"
}

pub fn hex_words(words: [u16]) -> Text { words.map(word => "{word.hex(4)}\n").join("") }

fn total_size(blocks: [Block]) -> Int { blocks.sum(block => block.size()) }

fn share(title: Str, patterns: Int) -> List<Text> {
  [title, patterns.with_commas(), "{(100.0 * F64(patterns) / F64(word_count)).to_fixed(1)}%"]
}

fn diagram(layout: Layout) -> Text {
  prefix = "{layout.opcode.pattern()}".replace("x", "")
  registers = register_letters(layout.register_widths)
  in_nibbles(prefix + "k".repeat(layout.constant_width) + registers)
}

fn in_nibbles(bits: Str) -> Text { "{bits[..4]} {bits[4..8]} {bits[8..12]} {bits[12..]}" }

fn indented_table(rows: [List<Text>], alignments: [Align]) -> Text {
  var text = ""
  for line in unicode.format_table(rows, alignments).lines() { text.add("  {line}\n") }
  text
}
