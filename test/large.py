#!/usr/bin/env python3
"""Runs the built program, $PROGRAM, on designs at the limits of a sixteen-bit machine."""
import json
import os
import re
import subprocess

HALT = {"name": "halt", "operation": "halt"}


def check(design, exit_code, *texts, options=()):
    result = subprocess.run(
        [os.environ["PROGRAM"], *options], input=json.dumps(design), capture_output=True, text=True
    )
    assert result.returncode == exit_code, (result.returncode, result.stderr)
    for text in texts:
        assert text in result.stdout, (text, result.stdout[-600:])
    return result.stdout


def with_constant(name, operation, register_bits, kind, **limits):
    constant = {"kind": kind, "min_bits": 0, **limits}
    return {"name": name, "operation": operation, "register_bits": register_bits, "constant": constant}


# An instruction for every word, and then one more.
nops = [{"name": f"nop{n}", "operation": "nop"} for n in range(65536)]
check({"instructions": nops}, 0, "1111 1111 1111 1111", "assigned   65,536  100.0%")
check({"instructions": nops + [HALT]}, 1, "over by 1 bit pattern.")

# A pin for every word, the other way round, and then one more instruction.
pins = [{"name": f"nop{65535 - word}", "layout": f"{word:016b}"} for word in range(65536)]
printed = json.loads(check({"instructions": nops, "pins": pins}, 0, options=["--pins"]))
assert [{**pin, "layout": pin["layout"].replace(" ", "")} for pin in printed] == pins[::-1]
check({"instructions": nops, "pins": printed}, 0, "assigned   65,536  100.0%")
check({"instructions": nops + [HALT], "pins": pins}, 1, "Without the pins, the list is over by 1 bit pattern.")

# Too many fields for the search to settle. The margin has to reach down to the best widths' count.
instructions = [with_constant(f"out{n}", "out", [], "unsigned") for n in range(1000)]
samples = []
for n in range(1000):
    values = 2 ** (1 + n % 12)
    program = [{"op": f"out{n}", "args": [values - 2]}, {"op": "halt"}]
    samples.append({"name": f"say{n}", "weight": values + n, "program": program})
report = check({"instructions": instructions + [HALT], "samples": samples}, 0).replace(",", "")
words = int(re.search(r"(\d+) with these", report)[1])
is_sure = "No other widths need fewer." in report
margin = 0 if is_sure else int(re.search(r"up to (\d+) fewer", report)[1])
assert words - margin <= 745_304 <= words, (words, margin)

# A sample that fills memory with jumps, one in ten of them too far for the field.
program = [
    {"label": f"at{n}", "op": "j", "args": [f"at{n - 200 if n % 10 == 9 and n >= 200 else n + 2}"]}
    for n in range(59596)
]
program += [{"label": "at59596"}, {"label": "at59597", "op": "halt"}]
jump = with_constant("j", "jump", [], "relative", max_bits=8)
design = {"instructions": [jump, HALT], "samples": [{"name": "full", "program": program}]}
check(design, 0, "65,536       5,939  29,799   29,799  halted")

# Only three bits help the jumps, so they take the first eight words, and halt has the next.
image = check(design, 0, options=["--image", "full"]).splitlines()
assert len(image) == 65536 and image[0] == "0002" and image[-1] == "0008", (image[0], image[-1])

# A sample that fills memory, in which each line outputs its own address by an offset from the end.
# Until the others have their extension words, nearly all of those constants are below 0.
count = 32775
addresses = [n if n < 15 else 2 * n - 15 for n in range(count)]
program = [{"op": "out", "args": [f"end-{65535 - address}"]} for address in addresses]
program += [{"label": "end", "op": "halt"}]
out = with_constant("out", "out", [], "unsigned", max_bits=4)
design = {"instructions": [out, HALT], "samples": [{"name": "back", "output": addresses, "program": program}]}
check(design, 0, "65,536      32,760  32,776   65,536  halted, with the expected output")

# Two nested loops of 131 million steps.
instructions = [
    with_constant("addi", "add", [2], "signed"),
    with_constant("bnz", "bne", [2], "relative"),
    HALT,
]
program = [
    {"op": "addi", "args": ["r1", 1000]},
    {"label": "loop", "op": "addi", "args": ["r2", 1]},
    {"op": "bnz", "args": ["r2", "loop"]},
    {"op": "addi", "args": ["r1", -1]},
    {"op": "bnz", "args": ["r1", "loop"]},
    {"op": "halt"},
]
design = {"instructions": instructions, "samples": [{"name": "spin", "program": program}]}
check(design, 0, "131,074,002", options=["--max-steps", "200000000"])
