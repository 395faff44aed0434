#!/usr/bin/env python3
"""Runs README.md's examples in order, with the built program. Each `sh` block has to print just the
`text` block that follows it, or nothing if there's none."""
import os
import pathlib
import re
import subprocess

README = pathlib.Path(__file__).resolve().parent.parent / "README.md"

tools = pathlib.Path("bin").resolve()
tools.mkdir()
(tools / "fridge").symlink_to(os.environ["PROGRAM"])
environment = {**os.environ, "PATH": f"{tools}:{os.environ['PATH']}"}

examples = []
for kind, text in re.findall(r"^```(\w+)\n(.*?)^```$", README.read_text(), re.MULTILINE | re.DOTALL):
    if kind == "sh":
        examples.append((text, ""))
    else:
        examples[-1] = (examples[-1][0], text)

assert examples
for commands, expected in examples:
    result = subprocess.run(
        ["sh", "-c", commands], env=environment, text=True, stdout=subprocess.PIPE, stderr=subprocess.STDOUT
    )
    assert result.stdout == expected, f"{commands}printed:\n{result.stdout}"
