fn problem_with(list: Str) -> Text? {
  check(json.decode_strict<List<Wish>>(list)) catch e {
    return match e {
      Mistake(mistake) => "{mistake.place}: {mistake.problem}"
      json.Error(error) => "{error}"
    }
  }

  none
}

test "a wish is read from its record" {
  wish = json.decode_strict<Wish>(
    `{"name": "andi", "operation": "and", "register_bits": [3, 4],`
      + `"constant": {"kind": "unsigned", "min_bits": 2}}`
  )
  expect wish.operation == :bit_and and wish.operand_count() == 3
  expect (wish.min_width(), wish.max_width(), wish.order(5)) == (2, 16, 12)
}

test "the operands have to suit the operation" {
  expect problem_with(`[{"name": "a", "operation": "add", "register_bits": [3, 3]}]`) is none
  expect problem_with(`[{"name": "a", "operation": "add", "register_bits": [3]}]`)
    == `instruction "a": add takes 2 or 3 operands, not 1`
  expect problem_with(`[{"name": "j", "operation": "jump", "register_bits": [3, 3]}]`)
    == `instruction "j": jump takes 1 operand, not 2`
}

test "names are distinct and printable" {
  expect problem_with(`[{"name": "a", "operation": "nop"}, {"name": "a", "operation": "halt"}]`)
    == `instruction "a": that name is used twice`
  expect problem_with(`[{"name": "a\n", "operation": "nop"}]`)
    == `"[0].name": must be printable, and not blank`
}

test "a constant's limits have to be in order" {
  expect problem_with(
    `[{"name": "j", "operation": "jump",`
      + `"constant": {"kind": "relative", "min_bits": 5, "max_bits": 4}}]`
  ) == `"[0].constant": has min_bits above max_bits`
}
