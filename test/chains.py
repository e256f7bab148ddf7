#!/usr/bin/env python3
"""Times the built program, $PROGRAM, on samples whose extension words set each other off."""
import random

from tool import HALT, instruction, one_sample_design, printed

# Each run takes a second or two. Reading the whole sample for each link of a chain takes minutes.
TIME_LIMIT = 30
SIZE = 16384


def move(name, kind, bits):
    return instruction(name, "move", [0], kind, min_bits=bits, max_bits=bits)


def line(op, constant):
    return {"op": op, "args": ["r0", constant]}


def check(link, program, extensions):
    design = one_sample_design([link, move("ls", "signed", 4), HALT], program)
    report = printed(design, time_limit=TIME_LIMIT)
    assert report.endswith(f"and {extensions:,} with these.\n  No other widths need fewer.\n"), report[-300:]


# A table that's read by offsets, and eight constants that end up one below their field's range.
for size, bits, extensions in [(4096, 13, 4088), (SIZE, 15, 16376)]:
    program = [line("lu", f"table+{n}") for n in range(9, size)] + [line("ls", f"table-{2 * size - 1}")] * 8
    program += [{"op": "halt"}, {"label": "table", "words": [0] * size}]
    check(move("lu", "unsigned", bits), program, extensions)

# The same for other chains, which start once `delay` of the eight have an extension word. Each of
# those is -8 until one of them takes a word, which is all that they need.
LINKS = 16000
END = 8 + LINKS + 1
DOUBTS = [{"label": "start"}] + [line("ls", "links-16")] * 8 + [{"label": "links"}]
ENDING = [{"op": "halt"}, {"label": "end"}]
far, back, near = move("link", "unsigned", 15), move("link", "relative", 15), move("link", "relative", 4)
rng = random.Random(26)
for delay in [0, 1, rng.randrange(2, 9)]:
    values = [32767 - delay - step for step in rng.sample(range(LINKS), LINKS)]
    table = [{"label": f"at{n}", "words": [0]} for n in range(END, 32768)]
    neighbors = [f"start+{delay}"] + [f"at{n}-6" for n in range(LINKS - 1)]
    for link, uses, data in [
        (far, [line("link", f"end+{value - END}") for value in values], []),
        (far, [line("link", f"at{value}") for value in values], table),
        (back, [line("link", f"start{delay + 2 * n + 8 - 16384:+}") for n in range(LINKS)], []),
        (near, [{"label": f"at{n}", **line("link", to)} for n, to in enumerate(neighbors)], []),
    ]:
        check(link, DOUBTS + uses + ENDING + data, 1 + (LINKS if delay <= 1 else 0))

# A chain the other way round: each constant is sure to fit only once the one before it is.
uses = [line("link", f"end+{32766 + step - END - LINKS - 8}") for step in rng.sample(range(LINKS), LINKS)]
check(far, DOUBTS + uses + ENDING, 1)
