// The fixed menu of operations. README.md says what each one does.
import json { Json }

// Only the last operand can be a constant. Every operation that writes or stores its first operand
// takes at least two, so that one is always a register. Arithmetic with two operands reads the
// first as well as writing it.
pub table Operation | mnemonic: Str | fewest_operands: Int | most_operands: Int
    | is_arithmetic: Bool {
  add                 | "add"   | 2 | 3 | true
  subtract            | "sub"   | 2 | 3 | true
  multiply            | "mul"   | 2 | 3 | true
  bit_and             | "and"   | 2 | 3 | true
  bit_or              | "or"    | 2 | 3 | true
  bit_xor             | "xor"   | 2 | 3 | true
  shift_left          | "shl"   | 2 | 3 | true
  shift_right         | "shr"   | 2 | 3 | true
  shift_right_signed  | "sar"   | 2 | 3 | true
  set_if_less         | "slt"   | 2 | 3 | true
  set_if_below        | "sltu"  | 2 | 3 | true
  move                | "move"  | 2 | 2 | false
  bit_not             | "not"   | 2 | 2 | false
  negate              | "neg"   | 2 | 2 | false
  load                | "load"  | 2 | 3 | false
  store               | "store" | 2 | 3 | false
  branch_if_equal     | "beq"   | 2 | 3 | false
  branch_unless_equal | "bne"   | 2 | 3 | false
  branch_if_less      | "blt"   | 2 | 3 | false
  branch_unless_less  | "bge"   | 2 | 3 | false
  branch_if_below     | "bltu"  | 2 | 3 | false
  branch_unless_below | "bgeu"  | 2 | 3 | false
  jump                | "jump"  | 1 | 1 | false
  call                | "call"  | 2 | 2 | false
  output              | "out"   | 1 | 1 | false
  no_operation        | "nop"   | 0 | 0 | false
  halt                | "halt"  | 0 | 0 | false
}

pub Operation is Json {
  fn written_as(self) -> Text { @mnemonic }
}
