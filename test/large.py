#!/usr/bin/env python3
"""Runs the built program, $PROGRAM, on designs at the limits of a sixteen-bit machine."""
import json
import re

from tool import HALT, assert_has, extension_words, instruction, one_sample_design, printed

# An instruction for every word, and then one more.
nops = [instruction(f"nop{n}", "nop") for n in range(65536)]
assert_has(printed({"instructions": nops}), "1111 1111 1111 1111", "assigned   65,536  100.0%")
assert_has(printed({"instructions": nops + [HALT]}, exit_code=1), "over by 1 bit pattern.")

# A pin for every word, the other way round, and then one more instruction.
pins = [{"name": f"nop{65535 - word}", "layout": f"{word:016b}"} for word in range(65536)]
listed = json.loads(printed({"instructions": nops, "pins": pins}, "--pins"))
assert [{**pin, "layout": pin["layout"].replace(" ", "")} for pin in listed] == pins[::-1]
assert_has(printed({"instructions": nops, "pins": listed}), "assigned   65,536  100.0%")
report = printed({"instructions": nops + [HALT], "pins": pins}, exit_code=1)
assert_has(report, "Without the pins, the list is over by 1 bit pattern.")

# Too many fields for the search to settle. The margin has to reach down to the best widths' count.
instructions = [instruction(f"out{n}", "out", kind="unsigned") for n in range(1000)]
samples = []
for n in range(1000):
    values = 2 ** (1 + n % 12)
    program = [{"op": f"out{n}", "args": [values - 2]}, {"op": "halt"}]
    samples.append({"name": f"say{n}", "weight": values + n, "program": program})
report = printed({"instructions": instructions + [HALT], "samples": samples}).replace(",", "")
words = extension_words(report)
is_sure = "No other widths need fewer." in report
margin = 0 if is_sure else int(re.search(r"up to (\d+) fewer", report)[1])
assert words - margin <= 745_304 <= words, (words, margin)

# A sample that fills memory with jumps, one in ten of them too far for the field.
program = [
    {"label": f"at{n}", "op": "j", "args": [f"at{n - 200 if n % 10 == 9 and n >= 200 else n + 2}"]}
    for n in range(59596)
]
program += [{"label": "at59596"}, {"label": "at59597", "op": "halt"}]
jump = instruction("j", "jump", kind="relative", max_bits=8)
design = one_sample_design([jump, HALT], program, name="full")
assert_has(printed(design), "65,536       5,939  29,799   29,799  halted")

# Only three bits help the jumps, so they take the first eight words, and halt has the next.
image = printed(design, "--image", "full").splitlines()
assert len(image) == 65536 and image[0] == "0002" and image[-1] == "0008", (image[0], image[-1])

# A sample that fills memory, in which each line outputs its own address by an offset from the end.
# Until the others have their extension words, nearly all of those constants are below 0.
count = 32775
addresses = [n if n < 15 else 2 * n - 15 for n in range(count)]
program = [{"op": "out", "args": [f"end-{65535 - address}"]} for address in addresses]
program += [{"label": "end", "op": "halt"}]
out = instruction("out", "out", kind="unsigned", max_bits=4)
design = one_sample_design([out, HALT], program, name="back", output=addresses)
assert_has(printed(design), "65,536      32,760  32,776   65,536  halted, with the expected output")

# Two nested loops of 131 million steps.
instructions = [
    instruction("addi", "add", [2], "signed"),
    instruction("bnz", "bne", [2], "relative"),
    HALT,
]
program = [
    {"op": "addi", "args": ["r1", 1000]},
    {"label": "loop", "op": "addi", "args": ["r2", 1]},
    {"op": "bnz", "args": ["r2", "loop"]},
    {"op": "addi", "args": ["r1", -1]},
    {"op": "bnz", "args": ["r1", "loop"]},
    {"op": "halt"},
]
design = one_sample_design(instructions, program, name="spin")
assert_has(printed(design, "--max-steps", "200000000"), "131,074,002")
