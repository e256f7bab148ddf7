"""Writes designs and runs the built program, $PROGRAM, on them, for the scripts in this folder."""
import json
import os
import re
import subprocess


def instruction(name, operation, register_bits=(), kind=None, min_bits=0, max_bits=None):
    """It has a constant if it's given a kind."""
    record = {"name": name, "operation": operation, "register_bits": list(register_bits)}
    if kind is not None:
        record["constant"] = {"kind": kind, "min_bits": min_bits}
        if max_bits is not None:
            record["constant"]["max_bits"] = max_bits
    return record


HALT = instruction("halt", "halt")


def one_sample_design(instructions, program, name="s", **fields):
    return {"instructions": instructions, "samples": [{"name": name, "program": program, **fields}]}


def run(design, *options, time_limit=None):
    command = [os.environ["PROGRAM"], *options]
    return subprocess.run(command, input=json.dumps(design), capture_output=True, text=True, timeout=time_limit)


def printed(design, *options, exit_code=0, time_limit=None):
    """Checks the exit code, and returns the standard output."""
    result = run(design, *options, time_limit=time_limit)
    assert result.returncode == exit_code, (result.returncode, result.stderr, result.stdout[-600:])
    return result.stdout


def assert_has(report, *texts):
    for text in texts:
        assert text in report, (text, report[-600:])


def extension_words(report):
    """The count by weight, with the widths that were chosen."""
    return int(re.search(r"([\d,]+) with these", report)[1].replace(",", ""))
