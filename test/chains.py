#!/usr/bin/env python3
"""Times the built program, $PROGRAM, on samples whose extension words set each other off."""
import json
import os
import subprocess

# Each run takes a second or two. Reading the whole sample for each link of a chain takes minutes.
TIME_LIMIT = 30
SIZE = 16384


def move(name, kind, bits):
    constant = {"kind": kind, "min_bits": bits, "max_bits": bits}
    return {"name": name, "operation": "move", "register_bits": [0], "constant": constant}


def line(op, constant):
    return {"op": op, "args": ["r0", constant]}


def check(link, program, extensions):
    instructions = [link, move("ls", "signed", 4), {"name": "halt", "operation": "halt"}]
    design = {"instructions": instructions, "samples": [{"name": "s", "program": program}]}
    result = subprocess.run(
        [os.environ["PROGRAM"]], input=json.dumps(design), capture_output=True, text=True, timeout=TIME_LIMIT
    )
    ending = f"and {extensions:,} with these.\n  No other widths need fewer.\n"
    assert result.returncode == 0 and result.stdout.endswith(ending), (result.stderr, result.stdout[-300:])


# A table that's read by offsets, and eight constants that end up one below their field's range.
for size, bits, extensions in [(4096, 13, 4088), (SIZE, 15, 16376)]:
    program = [line("lu", f"table+{n}") for n in range(9, size)] + [line("ls", f"table-{2 * size - 1}")] * 8
    program += [{"op": "halt"}, {"label": "table", "words": [0] * size}]
    check(move("lu", "unsigned", bits), program, extensions)
