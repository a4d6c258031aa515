#!/usr/bin/env python3
"""Checks that arithmetic uses integer operations alone, by reading its machine code.

Reading the source isn't enough, since a call such as Int.isqrt uses floats inside. The build is a
development one, so that no optimizer has removed an operation or a function's name.
"""
import os
import platform
import re
import subprocess
import sys
import tempfile
from pathlib import Path


def output_of(*command):
    return subprocess.run(command, check=True, stdout=subprocess.PIPE, text=True).stdout


def instructions_of(source):
    """Builds a file as a library, and returns a (function, instruction) for each instruction."""
    with tempfile.TemporaryDirectory() as folder:
        output_of("stet", "build", "--quiet", "--dev", "--lib", "c", source, "-o", folder)
        [archive] = Path(folder).glob("*.a")
        listing = output_of("objdump", "--disassemble", "--no-show-raw-insn", archive)

    functions = re.findall(r"^[0-9a-f]+ <([^#\n]+).*>:\n((?:.+\n)*)", listing, re.MULTILINE)
    instructions = []
    for function, body in functions:
        tables = jump_tables(body)
        for address, text in re.findall(r"^ *([0-9a-f]+):\s+(.+)", body, re.MULTILINE):
            if not any(int(address, 16) in table for table in tables):
                instructions.append((function, text))
    return instructions


def jump_tables(body):
    """Returns the addresses of a function's jump tables, whose bytes objdump takes for code."""
    dispatch = (
        r"\tcmp +\$0x(\w+),.*\n.*\tjae .*\n"
        r".*\tlea .*\(%rip\).*# (\w+) .*\n.*\tmovslq .*,4\).*\n.*\tadd .*\n.*\tjmp +\*"
    )
    return [
        range(int(start, 16), int(start, 16) + 4 * int(entries, 16))
        for entries, start in re.findall(dispatch, body)
    ]


def is_float_operation(instruction):
    # These are the x87's instructions and the conversions, which needn't name a vector register.
    if re.match(r"f|v?cvt", instruction):
        return True

    # Vector registers are also used to copy and clear records, and for packed integers.
    is_vector = re.search(r"%[xyz]mm", instruction)
    return bool(is_vector) and not re.match(r"v?(mov|xor|p)", instruction)


def float_operations(instructions):
    return [f"{function}: {text}" for function, text in instructions if is_float_operation(text)]


def functions_without_floats():
    """Returns the names of the package's functions that neither take nor return a float."""
    interface = output_of("stet", "doc", "posit.stet", "--quiet")
    signatures = re.findall(r"^(?:pub|export) (?:inline )?fn ([\w.]+)(.*)", interface, re.MULTILINE)
    return {name for name, rest in signatures if not re.search(r"\bF(32|64)\b", rest)}


def main():
    if platform.machine() != "x86_64":
        Path(os.environ["SKIP_FILE"]).write_text("it only knows x86-64's instructions")
        return

    if not float_operations(instructions_of("test/probes/hidden_floats.stet")):
        sys.exit("The floats in test/probes/hidden_floats.stet weren't seen.")

    expected = functions_without_floats()
    if "Posit.add" not in expected:
        sys.exit("The package's functions couldn't be read from `stet doc`.")

    instructions = instructions_of("test/probes/operations.stet")
    built = {function for function, _ in instructions}
    if missing := {name.lower().replace(".", "_") for name in expected} - built:
        sys.exit(f"test/probes/operations.stet has to export {', '.join(sorted(missing))}.")

    if found := float_operations(instructions):
        sys.exit("\n  ".join(["Arithmetic uses floats:", *found]))


main()
