#!/usr/bin/env python3
"""Compares the built program's report in a file with what it prints on standard error."""
import os
import random
import subprocess
from pathlib import Path

PROGRAM = os.environ["PROGRAM"]


def check_names(names):
    """Each of these fields is flawed, so it has a row in the table and a line below it."""
    fields = "".join(f"{name} zoned 1\n" for name in names)
    Path("layouts").write_bytes(f"record {len(names)} ascii\nlayout a\n{fields}".encode())
    Path("f").write_bytes(b"?" * len(names))
    command = [PROGRAM, "compress", "--flaws", "32760", "layouts", "f"]
    printed = subprocess.run(command, capture_output=True, check=True)
    kept = subprocess.run([*command, "--report", "night"], capture_output=True, check=True)
    assert printed.stderr.count(b"\nFlawed field ") == len(names)
    assert (kept.stdout, kept.stderr) == (printed.stdout, b"")
    for lines in zip(Path("night").read_bytes().split(b"\n"), printed.stderr.split(b"\n"), strict=True):
        assert lines[0] == lines[1], lines


# The longest list of fields.
check_names(["x"] * 32760)

# Every character that a name can have.
characters = [chr(n) for n in range(0x110000) if not 0xD800 <= n < 0xE000]
characters = "".join(c for c in characters if c not in " \t\n\f\r#")
check_names([characters[at:at + 500] for at in range(0, len(characters), 500)])

# Color codes, and what only looks like them.
rng = random.Random(1)
PIECES = ["\x1b[", "\x1b[", "\x1b", "m", "m", "31", *"0;:?[K\\é", '{"', "\x9b"]
check_names(["".join(rng.choices(PIECES, k=rng.randint(1, 8))) for _ in range(5000)])
