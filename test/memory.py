#!/usr/bin/env python3
"""Checks that a longer file takes no more memory, over whole runs of the built program."""
import ctypes
import filecmp
import os
import random
import re
import subprocess
import sys
import time

from program import PROGRAM

# Every kind of field, a clue, a layout that's priced against another, and records that fit neither.
# With --flaws, those keep bringing new flawed values.
LAYOUTS = """
record 24
key binary 4
layout a
  words text 8
  day zoned 8 YYYYMMDD
  amount packed 4
layout b
  words text 16
  spare filler 4
"""
BATCH = 100_000

# Runs differ by about 100 KB. Keeping one byte for each record would add 1,800 KB.
SLACK_KB = 512
PR_SET_THP_DISABLE = 41


def random_bytes(rng, allowed):
    return rng.randbytes(BATCH).translate((allowed * 256)[:256])


def batch(rng):
    """Returns records whose values are nearly all new, so that every model keeps learning."""
    anything, digits = bytes(range(256)), bytes(range(0xF0, 0xFA))
    letters = bytes(range(0x40, 0xFF)) + b"\x01"
    packed = bytes.fromhex("0123456789")
    columns = [anything] * 4 + [letters] * 8 + [digits] * 8 + [packed] * 3 + [b"\x1C\x2D\x33"]
    records = bytearray(24 * BATCH)
    for at, allowed in enumerate(columns):
        records[at::24] = random_bytes(rng, allowed)
    return records


def peak_kb(arguments, **streams):
    """Watches /proc, since the peak that Linux gives for a child starts at its parent's size."""
    peak = 0
    child = subprocess.Popen([PROGRAM, *arguments], **streams)
    while child.poll() is None:
        with open(f"/proc/{child.pid}/status") as status:
            if found := re.search(r"VmHWM:\s*(\d+)", status.read()):
                peak = int(found[1])
        time.sleep(0.002)

    assert child.returncode == 0 and peak > 0
    return peak


def piped_peak_kb(arguments, source, target):
    with subprocess.Popen(["cat", source], stdout=subprocess.PIPE) as cat, open(target, "wb") as file:
        return peak_kb(arguments, stdin=cat.stdout, stdout=file)


def peaks_for(batches):
    rng = random.Random(1)
    with open("records", "wb") as file:
        for _ in range(batches):
            file.write(batch(rng))

    # A new output is written in another way than one that exists, so each is measured by itself.
    for name in ["archive", "back"]:
        if os.path.exists(name):
            os.remove(name)

    peaks = {
        "compress, new": peak_kb(["compress", "-q", "layouts", "records", "-o", "archive"]),
        "compress": peak_kb(["compress", "-q", "layouts", "records", "-o", "archive"]),
        "compress, piped": piped_peak_kb(["compress", "-q", "layouts"], "records", "archive"),
        "expand, new": peak_kb(["expand", "archive", "-o", "back"]),
        "expand": peak_kb(["expand", "archive", "-o", "back"]),
        "expand, piped": piped_peak_kb(["expand"], "archive", "back"),
    }
    assert filecmp.cmp("records", "back", shallow=False)

    flawed = ["compress", "-q", "--flaws", "1", "layouts", "records", "-o", "archive"]
    peaks["compress, flaws"] = peak_kb(flawed)
    peaks["expand, flaws"] = peak_kb(["expand", "archive", "-o", "back"])
    assert filecmp.cmp("records", "back", shallow=False)
    return peaks


if not os.path.exists("/proc/self/status"):
    with open(os.environ["SKIP_FILE"], "w") as file:
        file.write("there's no /proc to read a program's memory from")
    sys.exit()

# Linux gives some runs another huge page, whatever their length, which would look like 1 MB more.
assert ctypes.CDLL(None).prctl(PR_SET_THP_DISABLE, 1, 0, 0, 0) == 0

with open("layouts", "w") as file:
    file.write(LAYOUTS)

short, long = peaks_for(2), peaks_for(20)
for run in short:
    print(f"{run}: {short[run]} KB, and {long[run]} KB for a file ten times as long")
assert all(long[run] <= short[run] + SLACK_KB for run in short)
