#!/usr/bin/env python3
"""Expands the archives that each version of the format wrote.

If a model changed, the compressor and the expander would still agree, and only these would show it.
"""
import subprocess
import zlib
from pathlib import Path

from field_values import value
from program import HERE, run


def check_expands(name, records):
    assert run("expand", HERE / name).stdout == b"".join(records), name


# Only the checksum and the size of this one's records were kept.
expanded = run("expand", HERE / "version1.ovld").stdout
assert subprocess.check_output(["cksum"], input=expanded) == b"3118827166 50003\n"


# These have twice as many values as a field has slots, so they try the rule for replacing them. The
# layout is "text 12, text 300, packed 5 DDMMYYYY, zoned 7 CYYDDD".
def replacing_records():
    for serial in range(2 * 4096):
        key = serial - zlib.crc32(b"%d" % serial) % serial if serial % 16 == 1 else serial
        yield b"".join([
            f"{key:<12}".encode("cp037"),
            f"{key // 8:<300}".encode("cp037"),
            value("packed", 5, "DDMMYYYY", serial // 16),
            value("zoned", 7, "CYYDDD", serial // 16),
        ])


check_expands("version1_replacing.ovld", replacing_records())


# These have more type codes than there's room for, and then go back to the first ones. The layouts
# are "record 4, code binary 3, layout a, n packed 1, layout b, n zoned 1".
def coded_records():
    for pair in [*range(0, 10_000, 2), *range(0, 1000, 2)]:
        a, b = pair.to_bytes(3, "big") + b"\x1C", (pair + 1).to_bytes(3, "big") + b"\xF1"
        yield (a + a + b + b) * 3


for version in [1, 2]:
    check_expands(f"version{version}_codes.ovld", coded_records())

SIGNED_LAYOUTS = "record 7 ascii\nk text 1\nlayout a\nn zoned 5\nlayout b\nt text 6"


# Version 2 stored a number with a sign like { or J as text or plain bytes.
def signed_records():
    for serial in range(2000):
        key = zlib.crc32(b"%d" % serial)
        last = b"0123456789pqrstuvwxy{ABCDEFGHI}JKLMNOPQR"[key % 40]
        yield b"P%04d%c%c" % (key % 47 if key % 3 else serial, last, b" \t"[serial % 2])


for version in [2, 4]:
    check_expands(f"version{version}_signs.ovld", signed_records())

# Without --flaws, that's still the very archive that's written.
Path("layouts").write_text(SIGNED_LAYOUTS)
written = run("compress", "-q", "layouts", given=b"".join(signed_records())).stdout
assert written == (HERE / "version4_signs.ovld").read_bytes()


# These have more flawed values than there's room for, and go back to old ones. They were written
# with --flaws 2, in the layout "text 1000, zoned 7". A second layout has spare fields of "packed 1",
# and with 400 of those, it's the limit for all fields together that sets the room.
def flawed_records():
    for serial in range(600):
        key = zlib.crc32(b"%d" % serial)
        words = f"{serial // 4 - key % 40}{chr(9) * (key % 5)}".ljust(1000)
        yield (words + (f"{serial:07}" if key % 3 else f"{key % 9:7}")).encode("cp037")


for spare in [1, 400]:
    check_expands(f"version7_flaws_{spare}.ovld", flawed_records())
