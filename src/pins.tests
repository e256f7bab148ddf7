import random
import ./design { Design }

const instructions = `[{"name": "stop", "operation": "halt"},`
  + `{"name": "print", "operation": "out", "register_bits": [4]},`
  + `{"name": "loadi", "operation": "move", "register_bits": [4],`
  + ` "constant": {"kind": "unsigned", "min_bits": 4}},`
  + `{"name": "shift", "operation": "shl", "register_bits": [3, 3],`
  + ` "constant": {"kind": "unsigned", "min_bits": 3, "max_bits": 4}},`
  + `{"name": "acc", "operation": "add", "register_bits": [2, 0, 3]},`
  + `{"name": "j", "operation": "jump", "constant": {"kind": "relative", "min_bits": 0}},`
  + `{"name": "huge", "operation": "add", "register_bits": [6, 6, 5]}]`

fn design_with(layouts: [(Str, Str)], reserved: [Str] = []) -> Design {
  records = layouts.map(((name, layout)) => "\{\"name\": \"{name}\", \"layout\": \"{layout}\"}")
  patterns = reserved.map(pattern => "\"{pattern}\"").join(", ")
  Design.read(
    "\{\"pins\": [{records.join(", ")}], \"reserved\": [{patterns}], \"instructions\": {instructions}}"
  )
}

fn problem_with(layouts: [(Str, Str)], reserved: [Str] = []) -> Text? {
  _ = design_with(layouts, reserved) catch Mistake(found) {
    return "{found.place}: {found.problem}"
  }

  none
}

fn pinned_by(name: Str, layout: Str) -> List<(Text, Block?)> {
  design_with([(name, layout)]).wishes
    .filter(wish => wish.pin is not none)
    .map(wish => (Text(wish.name), wish.pin))
}

test "a layout is read as the report prints it, ignoring spaces and underscores" {
  expect pinned_by("stop", "1000 0101 0000 0011") == [("stop", Block { prefix: 0x8503, order: 0 })]
  expect pinned_by("loadi", " 1_101kkkk  kkkk_aaaa") == [("loadi", Block { prefix: 13, order: 12 })]
  expect pinned_by("shift", "0000 001k kkbb baaa") == [("shift", Block { prefix: 1, order: 9 })]
  expect pinned_by("shift", "0000 01kk kkbb baaa") == [("shift", Block { prefix: 1, order: 10 })]
  expect pinned_by("acc", "0000 0000 011c ccaa") == [("acc", Block { prefix: 3, order: 5 })]
  expect pinned_by("j", "0000 0000 0000 0010") == [("j", Block { prefix: 2, order: 0 })]
  expect pinned_by("j", "kkkk kkkk kkkk kkkk") == [("j", Block { prefix: 0, order: 16 })]
}

test "a pin names one instruction, once" {
  pin = ("stop", "0000 0000 0000 0000")
  expect problem_with([("Stop", pin.1)]) == `pin "Stop": no instruction has that name`
  expect problem_with([pin, each(pin, ("stop", "1111 1111 1111 1111"))])
    == `pin "stop": that instruction is already pinned`
}

test "a layout has a prefix, any k, and then just the instruction's registers" {
  layout = each(
    "",
    "000 01kk kkbb baaa",
    "00000 01kk kkbb baaa",
    "0000 01kk kkaa abbb",
    "0000 01kk kkbb aaaa",
    "0000 001k kkkb baaa",
    "0000 0kkk kcbb baaa",
    "0000 01bb baaa kkkk",
    "0000 k1kk k0bb baaa",
    "0000 0xkk kkbb baaa",
    "0000 02kk kkbb baaa",
    "0000 01KK KKBB BAAA",
    "0000-01kk-kkbb-baaa",
    "0000 é kk kkbb baaa",
  )
  expect problem_with([("shift", layout)])
    == `pin "shift": a layout has sixteen bits: a prefix of 0 and 1, any k, and then bbbaaa`
}

test "an instruction that's too large for a word has no layout" {
  expect problem_with([("huge", each("cccc cbbb bbba aaaaa", "cccc bbbb bbaa aaaa"))])
    == `pin "huge": a layout has sixteen bits: a prefix of 0 and 1, any k, and then cccccbbbbbbaaaaaa`
}

test "a pin's constant is within its limits" {
  expect problem_with([("shift", "0000 0kkk kkbb baaa")])
    == `pin "shift": it has 5 bits of k, but min_bits is 3 and max_bits is 4`
  expect problem_with([("shift", "0000 0000 kkbb baaa")])
    == `pin "shift": it has 2 bits of k, but min_bits is 3 and max_bits is 4`
  expect problem_with([("print", "0000 0000 000k aaaa")])
    == `pin "print": it has 1 bit of k, but the instruction has no constant`
}

test "a pin shares no word with a reserved pattern, or with another pin" {
  expect problem_with([("loadi", "0001 kkkk kkkk aaaa")], ["xxxx 1111 1111 1111"])
    == `pin "loadi": it shares a word with reserved[0]`
  expect problem_with([
    ("stop", "0000 0101 0000 0011"),
    ("print", "1000 0000 0000 aaaa"),
    ("loadi", "0000 kkkk kkkk aaaa"),
  ]) == `pin "loadi": it shares a word with pin "stop"`
}

test "pins are refused just when some word is in two of them, or is reserved too" {
  var rng = random.new(15), refusals = 0
  for _ in 0..1000 {
    reserved = Pattern { mask: 0xffcf, bits: u16(rng.below(256)) & 0xffcf }
    blocks = List.filled_by(3, _ => {
      order = rng.below(6)
      Block { prefix: u16(rng.below(256) >> order), order }
    })

    list =
      blocks.map(pin => Wish { name: "out", operation: :output, register_bits: [pin.order], pin })
    is_shared = List.filled_by(256, word => u16(word)).any(word => {
      blocks.count(block => block.has(word)) + Int(reserved.has(word)) > 1
    })

    if is_shared {
      expect check_apart([reserved], list) fails Mistake { .. }
      refusals += 1
    } else {
      check_apart([reserved], list)
    }
  }

  expect 100 < refusals < 900
}

test "an instruction's own record can't have a pin" {
  expect Design.read(
    `{"instructions": [{"name": "a", "operation": "nop", "pin": null}]}`
  ) fails Mistake { .. }
}
