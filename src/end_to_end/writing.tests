// Writes designs as JSON, for the tests that run the whole command. A field that isn't given is
// left out, so that the program's own default applies.

pub fn design(instructions: [Text], samples: [Text] = [], reserved: [Text] = []) -> Text {
  var fields = List<Text>()
  if not reserved.is_empty() {
    fields.push(field("reserved", array(reserved.map(each => quoted(each)))))
  }

  fields.push(field("instructions", array(instructions)))
  if not samples.is_empty() { fields.push(field("samples", array(samples))) }
  record(fields)
}

pub fn instruction(
  name: Str,
  operation: Str,
  register_bits: [Int] = [],
  constant: Str = "",
) -> Text {
  var fields: List<Text> = [field("name", quoted(name)), field("operation", quoted(operation))]
  if not register_bits.is_empty() { fields.push(field("register_bits", "{register_bits}")) }
  if constant != "" { fields.push(field("constant", constant)) }
  record(fields)
}

pub const halt = instruction("halt", "halt")

pub fn constant(kind: Str, min_bits: Int, max_bits: Int? = none) -> Text {
  var fields: List<Text> = [field("kind", quoted(kind)), field("min_bits", "{min_bits}")]
  if max_bits is some(bits) { fields.push(field("max_bits", "{bits}")) }
  record(fields)
}

// A constant whose field can't be widened.
pub fn fixed(kind: Str, bits: Int) -> Text { constant(kind, bits, bits) }

// Each item of `program` is the JSON of one line, or of several with commas between.
pub fn sample(name: Str, program: [Text], weight: Int? = none, output: List<Int>? = none) -> Text {
  var fields: List<Text> = [field("name", quoted(name))]
  if weight is some(times) { fields.push(field("weight", "{times}")) }
  if output is some(values) { fields.push(field("output", "{values}")) }
  fields.push(field("program", array(program)))
  record(fields)
}

// A line of data.
pub fn zeros(count: Size) -> Text { record([field("words", "{List.filled(count, 0)}")]) }

pub const zero_word = "0000 0000 0000 0000"

pub fn pin(name: Str, layout: Str) -> Text {
  record([field("name", quoted(name)), field("layout", quoted(layout))])
}

// Pastes a list of pins, as `--pins` prints it, into a design that has none.
pub fn pasted(source: [u8], list: Str) -> Text { "\{\"pins\": {list}, {source[1..].utf8_lossy()}" }

pub fn with_pins(source: [u8], pins: [Text]) -> Text { pasted(source, array(pins)) }

pub const countdown: [u8] = embed "../../examples/countdown.json"
pub const risc: [u8] = embed "../../examples/risc.json"

fn record(fields: [Text]) -> Text { "\{{fields.join(", ")}}" }
fn array(items: [Text]) -> Text { "[{items.join(", ")}]" }
fn field(name: Str, value: Str) -> Text { "{quoted(name)}: {value}" }

// This escapes nothing, so a test writes the text as it stands in the JSON.
fn quoted(text: Str) -> Text { "\"{text}\"" }
