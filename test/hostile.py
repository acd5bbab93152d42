#!/usr/bin/env python3
"""Gives the built program the largest archives that it accepts, and some that it mustn't."""
import resource
import struct
import zlib

from program import run

MAGIC, MAGIC_WITH_FLAWS = b"OVLD\x04", b"OVLD\x07"


def head(size, payload_size, checksum):
    start = struct.pack(">III", size, payload_size, checksum)
    return start + struct.pack(">I", zlib.crc32(start))


def opening(lines):
    text = "\n".join(lines).encode()
    return MAGIC + head(0, len(text), zlib.crc32(text)) + text


def empty_archive(lines):
    return opening(lines) + head(0, 0, zlib.crc32("\n".join(lines).encode()))


def empty_archives(lines):
    """Returns one that allows no flaws, and one whose fields have models for them too."""
    return [magic + empty_archive(lines)[len(MAGIC):] for magic in [MAGIC, MAGIC_WITH_FLAWS]]


def layouts(size, count, fields=()):
    return [f"record {size}"] + [
        line for at in range(count) for line in [f"layout {at}"] + [f"f{at} {f}" for f in fields]
    ]


def peak_mb():
    """This is the most that any run so far has taken, so the small runs come first."""
    return resource.getrusage(resource.RUSAGE_CHILDREN).ru_maxrss // 1024


def check_refused(archive, message):
    result = run("expand", given=archive, check=False)
    assert (result.returncode, result.stdout) == (1, b"") and message in result.stderr, result


# These would take from 2 GB up.
for lines in [layouts(32760, 9999), layouts(32760, 15, ["packed 8 YYDDD"] * 3400)]:
    for archive in empty_archives(lines):
        check_refused(archive, b"--large-layouts")

check_refused(MAGIC + head(0, 2**32 - 1, 0), b"--large-layouts")
check_refused(opening(layouts(1, 1)) + head(1, 2**32 - 1, 0), b"damaged")
assert peak_mb() < 100, peak_mb()

# These are just within the limits, with the kinds of field that take the most memory.
for lines in [
    layouts(1, 9999),
    layouts(32760, 122),
    layouts(4096, 976, ["text 4096"]),
    layouts(400, 196, ["packed 8 YYDDD"] * 50),
    layouts(20000, 200, ["text 4096"] * 4 + ["packed 8 YYDDD"] * 44),
    ["record 32760"] + ["f packed 3 YYDDD"] * 9998 + ["layout a"],
]:
    for archive in empty_archives(lines):
        result = run("expand", given=archive)
        assert (result.returncode, result.stdout) == (0, b""), result
        assert peak_mb() < 1000, peak_mb()

# Larger layouts still work for someone who asks, and `compress` says so.
for lines in [layouts(32760, 123), layouts(2, 10000), ["record 1", "layout " + "a" * 1000000]]:
    with open("layouts", "w") as file:
        file.write("\n".join(lines))

    records = bytes(range(256)) * 2
    made = run("compress", "layouts", given=records)
    assert made.returncode == 0 and b"expand will need --large-layouts" in made.stderr
    check_refused(made.stdout, b"--large-layouts")
    assert run("expand", "--large-layouts", given=made.stdout).stdout == records
