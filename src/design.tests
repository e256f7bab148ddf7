fn refusal_of(source: Str) -> Text {
  _ = Design.read(source) catch Mistake(mistake) { return "{mistake.place}: {mistake.problem}" }
  panic("the design has a mistake")
}

fn lines_named_in(message: Str) -> List<Int> {
  message.split_text("line ").filter_map(rest => rest.cut(':').0.to_int())
}

test "a misspelled field is reported at its own line, and no other" {
  message = refusal_of("\{\"instructions\": [],\n\"reserve\":\n[]}")
  expect lines_named_in(message) == [2]
  expect message.ends_with("reserve isn't allowed here. Did you mean reserved?")
}

const countdown: [u8] = embed "../examples/countdown.json"

test "a mistake in any field's name or value is reported at its own line, and no other" {
  // Each piece but the last ends in a field's name. Its value is put on the next line.
  pieces = countdown.utf8_lossy().split_text(`": `).map(piece => copy piece)
  for at in 1..pieces.size {
    (before, after) = (pieces[..at].join("\":\n"), pieces[at..].join("\":\n"))
    line = before.lines().size
    expect lines_named_in(refusal_of("{before}x\":\n{after}")) == [line]
    expect lines_named_in(refusal_of("{before}\":\ntrue, \"rest\": {after}")) == [line + 1]
  }
}
