{
  "reserved": ["11xx xxxx xxxx xxxx"],
  "instructions": [
    {"name": "li", "operation": "move", "register_bits": [4], "constant": {"kind": "unsigned", "min_bits": 4}},
    {"name": "addi", "operation": "add", "register_bits": [4, 4], "constant": {"kind": "signed", "min_bits": 4}},
    {"name": "bnz", "operation": "bne", "register_bits": [4], "constant": {"kind": "relative", "min_bits": 8}},
    {"name": "out", "operation": "out", "register_bits": [4]},
    {"name": "halt", "operation": "halt"}
  ],
  "samples": [
    {"name": "countdown", "output": [900, 600, 300], "program": [
      {"op": "li", "args": ["r1", 900]},
      {"label": "loop", "op": "out", "args": ["r1"]},
      {"op": "addi", "args": ["r1", "r1", -300]},
      {"op": "bnz", "args": ["r1", "loop"]},
      {"op": "halt"}
    ]}
  ]
}
