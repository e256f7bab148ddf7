fn refusal_of(source: Str) -> Text {
  _ = Design.read(source) catch Mistake(mistake) { return "{mistake.place}: {mistake.problem}" }
  panic("the design has a mistake")
}

fn lines_named_in(message: Str) -> List<Int> {
  message.split_text("line ").filter_map(rest => rest.cut(':').0.to_int())
}

test "a misspelled field is reported at its own line, and no other" {
  message = refusal_of("\{\"instructions\": [],\n\"reserve\":\n[]}")
  expect lines_named_in(message) == [2]
  expect message.ends_with("reserve isn't allowed here. Did you mean reserved?")
}
