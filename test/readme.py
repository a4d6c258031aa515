#!/usr/bin/env python3
"""Runs each program in README.md as a new user would, and compares it with the output below it."""
import re
import subprocess
import sys
import tempfile
from pathlib import Path


def stet(project, *arguments):
    command = ["stet", *arguments]
    return subprocess.run(command, cwd=project, check=True, stdout=subprocess.PIPE, text=True).stdout


def main():
    readme = Path("README.md").read_text(encoding="utf-8")
    examples = re.findall(r"```stet\n(.*?)```\n```text\n(.*?)```", readme, re.DOTALL)
    if not examples or len(examples) != readme.count("```stet"):
        sys.exit("Each program in README.md has to be followed by its output.")

    with tempfile.TemporaryDirectory() as project:
        stet(project, "new", ".", "tool", "empty")
        stet(project, "add", Path.cwd(), "numbers/posit")
        for program, shown in examples:
            Path(project, "src/main.stet").write_text(program, encoding="utf-8")
            printed = stet(project, "run")
            if printed != shown:
                sys.exit(f"README.md shows:\n{shown}\nBut its program prints:\n{printed}")


main()
