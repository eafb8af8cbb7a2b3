#!/usr/bin/env python3
"""Runs the example in README.md with the built program, and expects the output that it shows."""
import os
import pathlib
import re
import subprocess

readme = (pathlib.Path(__file__).parent.parent / "README.md").read_text()


def blocks(language):
    return "".join(re.findall(f"^```{language}\n(.*?)^```$", readme, re.MULTILINE | re.DOTALL))


script = 'logcover() { "$PROGRAM" "$@"; }\n' + blocks("sh")
environment = {**os.environ, "TMPDIR": os.getcwd(), "LC_ALL": "C"}
output = subprocess.check_output(["sh", "-ec", script], env=environment, text=True, timeout=60)
assert output and output == blocks("text"), output
