{
  "reserved": ["0000 0000 0000 0000", "1111 xxxx xxxx xxxx"],
  "instructions": [
    {"name": "add", "operation": "add", "register_bits": [3, 3, 3]},
    {"name": "sub", "operation": "sub", "register_bits": [3, 3, 3]},
    {"name": "mul", "operation": "mul", "register_bits": [3, 3, 3]},
    {"name": "and", "operation": "and", "register_bits": [3, 3, 3]},
    {"name": "or", "operation": "or", "register_bits": [3, 3, 3]},
    {"name": "xor", "operation": "xor", "register_bits": [3, 3, 3]},
    {"name": "sltu", "operation": "sltu", "register_bits": [3, 3, 3]},
    {"name": "mov", "operation": "move", "register_bits": [3, 3]},
    {"name": "li", "operation": "move", "register_bits": [3], "constant": {"kind": "signed", "min_bits": 6}},
    {"name": "la", "operation": "move", "register_bits": [3], "constant": {"kind": "relative", "min_bits": 4}},
    {"name": "addi", "operation": "add", "register_bits": [3, 3], "constant": {"kind": "signed", "min_bits": 5}},
    {"name": "andi", "operation": "and", "register_bits": [3, 3], "constant": {"kind": "unsigned", "min_bits": 4}},
    {"name": "xori", "operation": "xor", "register_bits": [3, 3], "constant": {"kind": "unsigned", "min_bits": 4}},
    {"name": "shli", "operation": "shl", "register_bits": [3, 3], "constant": {"kind": "unsigned", "min_bits": 4, "max_bits": 4}},
    {"name": "shri", "operation": "shr", "register_bits": [3, 3], "constant": {"kind": "unsigned", "min_bits": 4, "max_bits": 4}},
    {"name": "ld", "operation": "load", "register_bits": [3, 3], "constant": {"kind": "unsigned", "min_bits": 5}},
    {"name": "st", "operation": "store", "register_bits": [3, 3], "constant": {"kind": "unsigned", "min_bits": 5}},
    {"name": "beq", "operation": "beq", "register_bits": [3, 3], "constant": {"kind": "relative", "min_bits": 6}},
    {"name": "bne", "operation": "bne", "register_bits": [3, 3], "constant": {"kind": "relative", "min_bits": 6}},
    {"name": "blt", "operation": "blt", "register_bits": [3, 3], "constant": {"kind": "relative", "min_bits": 6}},
    {"name": "bge", "operation": "bge", "register_bits": [3, 3], "constant": {"kind": "relative", "min_bits": 6}},
    {"name": "j", "operation": "jump", "constant": {"kind": "relative", "min_bits": 10}},
    {"name": "jal", "operation": "call", "register_bits": [3], "constant": {"kind": "relative", "min_bits": 8}},
    {"name": "jr", "operation": "jump", "register_bits": [3]},
    {"name": "out", "operation": "out", "register_bits": [3]},
    {"name": "halt", "operation": "halt"}
  ],
  "samples": [
    {"name": "primes below 200", "weight": 2, "output": [46], "program": [
      {"op": "li", "args": ["r1", 2]},
      {"op": "li", "args": ["r2", 200]},
      {"label": "next", "op": "ld", "args": ["r3", "r1", 100]},
      {"op": "bne", "args": ["r3", "r0", "skip"]},
      {"op": "addi", "args": ["r4", "r4", 1]},
      {"op": "mov", "args": ["r3", "r1"]},
      {"label": "mark", "op": "st", "args": ["r1", "r3", 100]},
      {"op": "add", "args": ["r3", "r3", "r1"]},
      {"op": "blt", "args": ["r3", "r2", "mark"]},
      {"label": "skip", "op": "addi", "args": ["r1", "r1", 1]},
      {"op": "blt", "args": ["r1", "r2", "next"]},
      {"op": "out", "args": ["r4"]},
      {"op": "halt"}
    ]},
    {"name": "crc-16", "output": [10673], "program": [
      {"op": "li", "args": ["r1", -1]},
      {"op": "la", "args": ["r2", "text"]},
      {"label": "byte", "op": "ld", "args": ["r3", "r2", 0]},
      {"op": "beq", "args": ["r3", "r0", "done"]},
      {"op": "jal", "args": ["r7", "update"]},
      {"op": "addi", "args": ["r2", "r2", 1]},
      {"op": "j", "args": ["byte"]},
      {"label": "done", "op": "out", "args": ["r1"]},
      {"op": "halt"},
      {"label": "update", "op": "andi", "args": ["r3", "r3", 255]},
      {"op": "shli", "args": ["r3", "r3", 8]},
      {"op": "xor", "args": ["r1", "r1", "r3"]},
      {"op": "li", "args": ["r4", 8]},
      {"label": "bit", "op": "mov", "args": ["r5", "r1"]},
      {"op": "shli", "args": ["r1", "r1", 1]},
      {"op": "bge", "args": ["r5", "r0", "clear"]},
      {"op": "xori", "args": ["r1", "r1", 4129]},
      {"label": "clear", "op": "addi", "args": ["r4", "r4", -1]},
      {"op": "bne", "args": ["r4", "r0", "bit"]},
      {"op": "jr", "args": ["r7"]},
      {"label": "text", "words": [49, 50, 51, 52, 53, 54, 55, 56, 57, 0]}
    ]},
    {"name": "capitals", "output": [82, 79, 79, 77, 33], "program": [
      {"op": "la", "args": ["r1", "text"]},
      {"op": "li", "args": ["r4", 26]},
      {"label": "loop", "op": "ld", "args": ["r2", "r1", 0]},
      {"op": "beq", "args": ["r2", "r0", "done"]},
      {"op": "andi", "args": ["r2", "r2", 127]},
      {"op": "addi", "args": ["r3", "r2", -97]},
      {"op": "sltu", "args": ["r3", "r3", "r4"]},
      {"op": "beq", "args": ["r3", "r0", "print"]},
      {"op": "xori", "args": ["r2", "r2", 32]},
      {"label": "print", "op": "out", "args": ["r2"]},
      {"op": "addi", "args": ["r1", "r1", 1]},
      {"op": "j", "args": ["loop"]},
      {"label": "done", "op": "halt"},
      {"label": "text", "words": [82, 111, 111, 109, 33, 0]}
    ]}
  ]
}
