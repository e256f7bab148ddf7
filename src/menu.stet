// The fixed menu of operations. README.md says what each one does.
import json { Json }

// Only the last operand can be a constant. Every operation that writes or stores its first operand
// takes at least two, so that one is always a register.
pub table Operation   | mnemonic: Str | fewest_operands: Int | most_operands: Int {
  add                 | "add"         | 2                    | 3
  subtract            | "sub"         | 2                    | 3
  multiply            | "mul"         | 2                    | 3
  bit_and             | "and"         | 2                    | 3
  bit_or              | "or"          | 2                    | 3
  bit_xor             | "xor"         | 2                    | 3
  shift_left          | "shl"         | 2                    | 3
  shift_right         | "shr"         | 2                    | 3
  shift_right_signed  | "sar"         | 2                    | 3
  set_if_less         | "slt"         | 2                    | 3
  set_if_below        | "sltu"        | 2                    | 3
  move                | "move"        | 2                    | 2
  bit_not             | "not"         | 2                    | 2
  negate              | "neg"         | 2                    | 2
  load                | "load"        | 2                    | 3
  store               | "store"       | 2                    | 3
  branch_if_equal     | "beq"         | 2                    | 3
  branch_unless_equal | "bne"         | 2                    | 3
  branch_if_less      | "blt"         | 2                    | 3
  branch_unless_less  | "bge"         | 2                    | 3
  branch_if_below     | "bltu"        | 2                    | 3
  branch_unless_below | "bgeu"        | 2                    | 3
  jump                | "jump"        | 1                    | 1
  call                | "call"        | 2                    | 2
  output              | "out"         | 1                    | 1
  no_operation        | "nop"         | 0                    | 0
  halt                | "halt"        | 0                    | 0
}

pub Operation is Json {
  fn written_as(self) -> Text { @mnemonic }
}
