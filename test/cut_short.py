#!/usr/bin/env python3
"""Runs the built program, $PROGRAM, on designs that use up the search's allowance of work."""
import json
import pathlib
import re

from tool import HALT, extension_words, instruction, one_sample_design, printed, run

# Twelve bits need no extension words, although ten need 1,489.
out = instruction("out", "out", kind="signed", min_bits=4)
program = [{"op": "out", "args": ["end-6000"]}] * 4000 + [{"label": "end", "op": "halt"}]
design = one_sample_design([out, HALT], program)
layouts = [pin["layout"] for pin in json.loads(printed(design, "--pins"))]
assert layouts == ["0000 kkkk kkkk kkkk", "0001 0000 0000 0000"], layouts

# With plain labels. Each field in turn is fixed at each other width, with the rest as they were chosen.
design = json.loads(pathlib.Path(__file__).with_name("32_fields.json").read_text())
assert printed(design, "--image", "stop") == "ffff\n"
report = run(design).stdout
assert "cut short" in report
fields = [each["constant"] for each in design["instructions"] if "constant" in each]
minimums = [field["min_bits"] for field in fields]
widths = [int(bits) for bits in re.findall(r"(?:signed|relative) +(\d+) +\+", report)]
assert len(widths) == len(fields) == 32
for at, chosen in enumerate(widths):
    for other in range(minimums[at], 17):
        for field, bits in zip(fields, widths[:at] + [other] + widths[at + 1 :]):
            field.update(min_bits=bits, max_bits=bits)
        result = run(design)
        if result.returncode == 1:
            break
        assert (extension_words(result.stdout), other) >= (extension_words(report), chosen), (at, other)
