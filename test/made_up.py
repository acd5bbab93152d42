#!/usr/bin/env python3
"""Runs long made-up files through the built program, with its models at their real size."""
import datetime
import random
import zlib

from program import HERE, run

DATE_PATTERNS = {
    "YYYYMMDD": "%Y%m%d", "CYYMMDD": "1%y%m%d", "YYMMDD": "%y%m%d",
    "YYYYDDD": "%Y%j", "CYYDDD": "1%y%j", "YYDDD": "%y%j",
    "MMDDYYYY": "%m%d%Y", "MMDDYY": "%m%d%y", "DDMMYYYY": "%d%m%Y", "DDMMYY": "%d%m%y",
}
NUMBER_KINDS = ["packed", "zoned", "binary"]

# A field keeps 4,096 recent values at most, and fewer if they're wide.
MAX_SLOTS = 4096


def value(kind, size, date, key):
    """Returns the field's bytes for a key. Keys that are near each other give near dates."""
    scrambled = key * 0x9E3779B97F4A7C15 % 2**64
    number = scrambled >> key % 60
    if date and key % 50:
        day = datetime.date(2000, 1, 1) + datetime.timedelta(key)
        number = int(day.strftime(DATE_PATTERNS[date]))

    if kind == "packed":
        return bytes.fromhex(str(number).zfill(2 * size)[1 - 2 * size:] + "ABCDEF"[key % 6])
    if kind == "zoned":
        digits = str(number).zfill(size)[-size:].encode("cp037")
        return digits[:-1] + bytes([0xA0 + 16 * (key % 6) + number % 10])
    if kind == "binary":
        return ((-number if key % 7 == 0 else number) % 256**size).to_bytes(size, "big")

    start = f"ITEM {key}".encode("cp037") if kind == "text" else scrambled.to_bytes(8, "big")
    if key % 97 == 0:
        start *= size // 9
    return start[:size].ljust(size, bytes([[0x40, 0x00, 0xFF][key % 3]]))


def describe(layouts):
    lines = [f"record {max(sum(size for _, size, _ in fields) for fields in layouts)}"]
    for index, fields in enumerate(layouts):
        lines += [f"layout l{index}"] + [f"f {kind} {size} {date}" for kind, size, date in fields]
    return "\n".join(lines)


def compress(layouts, records, flaws=0):
    with open("layouts", "w") as file:
        file.write(describe(layouts))
    return run("compress", "-q", "--flaws", str(flaws), "layouts", given=records).stdout


def random_layouts(rng):
    dates = [(rng.choice(NUMBER_KINDS), rng.randint(8, 9), date) for date in DATE_PATTERNS]
    others = [(kind, rng.randint(4, 20), "") for kind in NUMBER_KINDS + ["text", "filler"]]
    wide = [(rng.choice(NUMBER_KINDS + ["text", "filler"]), rng.choice([40, 300]), "")]
    fields = dates + others + wide
    rng.shuffle(fields)
    return [fields[:8], fields[8:]]


def random_records(rng, layouts, count):
    """Keys move on through more values than there are slots, and often go back to an old one."""
    buffer = bytearray(max(sum(size for _, size, _ in fields) for fields in layouts))
    made = bytearray()
    for serial in range(count):
        at = 0
        for kind, size, date in rng.choice(layouts):
            key = max(serial - rng.choice([0, 0, 3, rng.randrange(2 * MAX_SLOTS)]), 0)
            buffer[at:at + size] = value(kind, size, date, key)
            at += size
        if rng.random() < 0.01:
            buffer[rng.randrange(len(buffer))] = rng.randrange(256)
        made += buffer
    return bytes(made) + rng.randbytes(rng.randrange(len(buffer)))


for seed in range(6):
    rng = random.Random(seed)
    layouts = random_layouts(rng)
    records = random_records(rng, layouts, 8 * MAX_SLOTS)
    assert run("expand", given=compress(layouts, records)).stdout == records, f"seed {seed}"

    # This many spoiled bytes fill and replace the fields' recent flawed values too.
    spoiled = bytearray(records)
    for _ in range(len(spoiled) // 100):
        spoiled[rng.randrange(len(spoiled))] = rng.choice(b"\x01\x0F\xAB")
    assert run("expand", given=compress(layouts, spoiled, [1, 3, 32760][seed % 3])).stdout == spoiled, f"seed {seed}"

# Both sides would agree on a changed rule for replacing values, but old archives wouldn't expand.
# Version 1 wrote this one from `replacing_records`, by `compress(REPLACING, …)`.
REPLACING = [[("text", 12, ""), ("text", 300, ""), ("packed", 5, "DDMMYYYY"), ("zoned", 7, "CYYDDD")]]


def replacing_records():
    for serial in range(2 * MAX_SLOTS):
        key = serial - zlib.crc32(b"%d" % serial) % serial if serial % 16 == 1 else serial
        yield b"".join([
            f"{key:<12}".encode("cp037"),
            f"{key // 8:<300}".encode("cp037"),
            value(*REPLACING[0][2], serial // 16),
            value(*REPLACING[0][3], serial // 16),
        ])


assert run("expand", f"{HERE}/version1_replacing.ovld").stdout == b"".join(replacing_records())

# The same goes for the odds that code a layout. These records have more type codes than there's
# room for, and then go back to the first ones. Each version wrote its archive with the layouts
# "record 4, code binary 3, layout a, n packed 1, layout b, n zoned 1".
def coded_records():
    for pair in [*range(0, 10_000, 2), *range(0, 1000, 2)]:
        a, b = pair.to_bytes(3, "big") + b"\x1C", (pair + 1).to_bytes(3, "big") + b"\xF1"
        yield (a + a + b + b) * 3


for version in [1, 2]:
    assert run("expand", f"{HERE}/version{version}_codes.ovld").stdout == b"".join(coded_records())


# Version 2 stored a number with a sign like { or J as text or plain bytes. Each version wrote its
# archive with the layouts "record 7 ascii, k text 1, layout a, n zoned 5, layout b, t text 6".
def signed_records():
    for serial in range(2000):
        key = zlib.crc32(b"%d" % serial)
        last = b"0123456789pqrstuvwxy{ABCDEFGHI}JKLMNOPQR"[key % 40]
        yield b"P%04d%c%c" % (key % 47 if key % 3 else serial, last, b" \t"[serial % 2])


for version in [2, 4]:
    assert run("expand", f"{HERE}/version{version}_signs.ovld").stdout == b"".join(signed_records())

# Without --flaws, that's still the very archive that's written.
with open("layouts", "w") as file:
    file.write("record 7 ascii\nk text 1\nlayout a\nn zoned 5\nlayout b\nt text 6")
with open(f"{HERE}/version4_signs.ovld", "rb") as file:
    assert run("compress", "-q", "layouts", given=b"".join(signed_records())).stdout == file.read()


# These have more flawed values than there's room for, and go back to old ones. Version 7 wrote
# each archive by `compress(FLAWED + [[("packed", 1, "")] * spare], …, 2)`. With 400 spare fields,
# it's the limit for all fields together that sets the room.
FLAWED = [[("text", 1000, ""), ("zoned", 7, "")]]


def flawed_records():
    for serial in range(600):
        key = zlib.crc32(b"%d" % serial)
        words = f"{serial // 4 - key % 40}{chr(9) * (key % 5)}".ljust(1000)
        yield (words + (f"{serial:07}" if key % 3 else f"{key % 9:7}")).encode("cp037")


for spare in [1, 400]:
    assert run("expand", f"{HERE}/version7_flaws_{spare}.ovld").stdout == b"".join(flawed_records())


def size_with_signs(last_bytes):
    """Compresses 50,000 amounts, whose last bytes are these for +0 to +9 and then -0 to -9."""
    rng = random.Random(1)
    records = b"".join(
        b"P%08d%c%30s" % (rng.randrange(5000), rng.choice(last_bytes), b"") for _ in range(50_000)
    )
    with open("layouts", "w") as file:
        file.write("record 40 ascii\ntype text 1\nlayout pay\namount zoned 9")
    archive = run("compress", "-q", "layouts", given=records).stdout
    assert run("expand", given=archive).stdout == records
    return len(archive)


assert size_with_signs(b"{ABCDEFGHI}JKLMNOPQR") <= 1.02 * size_with_signs(b"0123456789pqrstuvwxy")
