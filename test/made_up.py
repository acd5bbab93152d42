#!/usr/bin/env python3
"""Runs long made-up files through the built program, with its models at their real size."""
import random

from field_values import DATE_PATTERNS, value
from program import run

NUMBER_KINDS = ["packed", "zoned", "binary"]

# A field keeps 4,096 recent values at most, and fewer if they're wide.
MAX_SLOTS = 4096


def describe(layouts):
    lines = [f"record {max(sum(size for _, size, _ in fields) for fields in layouts)}"]
    for index, fields in enumerate(layouts):
        lines += [f"layout l{index}"] + [f"f {kind} {size} {date}" for kind, size, date in fields]
    return "\n".join(lines)


def compress(layouts, records, flaws=0):
    with open("layouts", "w") as file:
        file.write(describe(layouts))
    return run("compress", "-q", "--flaws", str(flaws), "layouts", given=records).stdout


def random_layouts(rng):
    dates = [(rng.choice(NUMBER_KINDS), rng.randint(8, 9), date) for date in DATE_PATTERNS]
    others = [(kind, rng.randint(4, 20), "") for kind in NUMBER_KINDS + ["text", "filler"]]
    wide = [(rng.choice(NUMBER_KINDS + ["text", "filler"]), rng.choice([40, 300]), "")]
    fields = dates + others + wide
    rng.shuffle(fields)
    return [fields[:8], fields[8:]]


def random_records(rng, layouts, count):
    """Keys move on through more values than there are slots, and often go back to an old one."""
    buffer = bytearray(max(sum(size for _, size, _ in fields) for fields in layouts))
    made = bytearray()
    for serial in range(count):
        at = 0
        for kind, size, date in rng.choice(layouts):
            key = max(serial - rng.choice([0, 0, 3, rng.randrange(2 * MAX_SLOTS)]), 0)
            buffer[at:at + size] = value(kind, size, date, key)
            at += size
        if rng.random() < 0.01:
            buffer[rng.randrange(len(buffer))] = rng.randrange(256)
        made += buffer
    return bytes(made) + rng.randbytes(rng.randrange(len(buffer)))


for seed in range(6):
    rng = random.Random(seed)
    layouts = random_layouts(rng)
    records = random_records(rng, layouts, 8 * MAX_SLOTS)
    assert run("expand", given=compress(layouts, records)).stdout == records, f"seed {seed}"

    # This many spoiled bytes fill and replace the fields' recent flawed values too.
    spoiled = bytearray(records)
    for _ in range(len(spoiled) // 100):
        spoiled[rng.randrange(len(spoiled))] = rng.choice(b"\x01\x0F\xAB")
    assert run("expand", given=compress(layouts, spoiled, [1, 3, 32760][seed % 3])).stdout == spoiled, f"seed {seed}"


def size_with_signs(last_bytes):
    """Compresses 50,000 amounts, whose last bytes are these for +0 to +9 and then -0 to -9."""
    rng = random.Random(1)
    records = b"".join(
        b"P%08d%c%30s" % (rng.randrange(5000), rng.choice(last_bytes), b"") for _ in range(50_000)
    )
    with open("layouts", "w") as file:
        file.write("record 40 ascii\ntype text 1\nlayout pay\namount zoned 9")
    archive = run("compress", "-q", "layouts", given=records).stdout
    assert run("expand", given=archive).stdout == records
    return len(archive)


assert size_with_signs(b"{ABCDEFGHI}JKLMNOPQR") <= 1.02 * size_with_signs(b"0123456789pqrstuvwxy")
