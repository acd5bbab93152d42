#!/usr/bin/env python3
"""Tries the built program's --report on odd names, on streams and with files that fail."""
import os
import random
from pathlib import Path

from program import run, shell


def check_names(names):
    """Each of these fields is flawed, so it has a row in the table and a line below it."""
    fields = "".join(f"{name} zoned 1\n" for name in names)
    Path("layouts").write_bytes(f"record {len(names)} ascii\nlayout a\n{fields}".encode())
    Path("f").write_bytes(b"?" * len(names))
    command = ["compress", "--flaws", "32760", "layouts", "f"]
    printed = run(*command)
    kept = run(*command, "--report", "night")
    assert printed.stderr.count(b"\nFlawed field ") == len(names)
    assert (kept.stdout, kept.stderr) == (printed.stdout, b"")
    for lines in zip(Path("night").read_bytes().split(b"\n"), printed.stderr.split(b"\n"), strict=True):
        assert lines[0] == lines[1], lines


# The longest list of fields.
check_names(["x"] * 32760)

# Every character that a name can have.
characters = [chr(n) for n in range(0x110000) if not 0xD800 <= n < 0xE000]
characters = "".join(c for c in characters if c not in " \t\n\f\r#")
check_names([characters[at:at + 500] for at in range(0, len(characters), 500)])

# Color codes, and what only looks like them.
rng = random.Random(1)
PIECES = ["\x1b[", "\x1b[", "\x1b", "m", "m", "31", *"0;:?[K\\é", '{"', "\x9b"]
check_names(["".join(rng.choices(PIECES, k=rng.randint(1, 8))) for _ in range(5000)])

COMPRESS = '"$PROGRAM" compress --flaws 1 layouts f'

# A stream gets the same text, and a link stays a link.
check_names(["x"])
REPORT = Path("night").read_bytes()
os.symlink("night", "link")
os.symlink("/dev/stderr", "errors")
for report in ["link", "/dev/stdout > night", "/dev/fd/3 3> night", "errors 2> night", "night 2>> night"]:
    Path("night").write_text("yesterday" * 1000)
    assert shell(f"{COMPRESS} -o archive --report {report}").returncode == 0, report
    assert Path("night").read_bytes() == REPORT and os.path.islink("link"), report

assert shell(f"{COMPRESS} -o archive --report /dev/stdout").stdout == REPORT

# A name may be as long as the disk allows, and needn't be UTF-8. The second time, the file is there.
for name in [b"n" * 255, "é".encode() * 127, b"\xff\xfe" * 127, "\U0010fe41".encode()] * 2:
    run("compress", "--flaws", "1", "layouts", "f", "-o", "archive", "--report", name)
    assert Path(os.fsdecode(name)).read_bytes() == REPORT, name

# Where either can't be written, the other stays as it was, and no draft is left.
for options, message in [
    ("-o archive --report /dev/full", b'"/dev/full"'),
    ("-o archive --report /dev/stdout > /dev/full", b"the disk is full"),
    ("-o archive --report missing/night", b'"missing/night"'),
    ("--report night > /dev/full", b"standard output"),
]:
    for name in ["archive", "night"]:
        Path(name).write_text("yesterday")
    before = sorted(os.listdir())
    result = shell(f"{COMPRESS} {options}")
    assert result.returncode == 3 and message in result.stderr, result
    assert Path("archive").read_text() == Path("night").read_text() == "yesterday", options
    assert sorted(os.listdir()) == before, options
