#!/usr/bin/env python3
"""Spoils the example ledger, and checks its archive's size and what its report says."""
import subprocess
import sys

from program import HERE, run

EXAMPLE = HERE.parent / "example"


def compress(records, flaws, starts=("Flawed ", "Plain: ")):
    """Checks that the records come back. Returns the size, and the report's lines that start so."""
    ledger = b"".join(records)
    made = run("compress", "--flaws", str(flaws), f"{EXAMPLE}/ledger.layouts", given=ledger)
    assert run("expand", given=made.stdout).stdout == ledger
    lines = made.stderr.decode().splitlines()
    return len(made.stdout), [line for line in lines if line.startswith(starts)]


def tally(records, condition):
    numbers = [number for number, record in enumerate(records, 1) if condition(record)]
    return f"{len(numbers):,} records, first in record {numbers[0]:,}."


def is_payment(record):
    return record[18:20] == "PY".encode("cp037")


def has_bad_account(record):
    return record[12] == 0x0F or record[14] == 0xAB


ACCOUNT = "Flawed shared field account (bytes 13-18): "
FEE = "Flawed field fee of layout payment (bytes 32-34): "

ledger = subprocess.check_output([sys.executable, f"{EXAMPLE}/make_ledger.py", "100000"])
as_made = [ledger[at:at + 100] for at in range(0, len(ledger), 100)]
spoiled = tally(as_made, has_bad_account)
assert compress(as_made, 0) == (481_542, [f"Plain: {spoiled} With --flaws 1 there would be none."])
size, lines = compress(as_made, 1)
assert size <= 481_542 and lines == [ACCOUNT + spoiled], (size, lines)

bad_digits = [r[:12] + b"\x0F" + r[13:] if n % 20 == 0 else r for n, r in enumerate(as_made, 1)]
size, lines = compress(bad_digits, 1)
assert size <= 550_000 and lines == [ACCOUNT + tally(bad_digits, has_bad_account)], (size, lines)

# Such a payment has just one flaw as a memo too, so only the price finds its fee.
stale = [r[:31] + "N/A".encode("cp037") + r[34:] if is_payment(r) else r for r in as_made]
size, lines = compress(stale, 1)
assert size <= 500_000 and lines == [
    FEE + tally(stale, lambda r: is_payment(r) and not has_bad_account(r)),
    ACCOUNT + tally(stale, lambda r: has_bad_account(r) and not is_payment(r)),
    "Plain: " + tally(stale, lambda r: is_payment(r) and has_bad_account(r))
    + " With --flaws 2 there would be none.",
], (size, lines)

for flaws in [2, 32760]:
    size, lines = compress(stale, flaws)
    assert size <= 500_000 and lines == [FEE + tally(stale, is_payment), ACCOUNT + spoiled], (size, lines)


def is_customer(record):
    return record[18:20] == "CU".encode("cp037")


# These customers are all stored as flawed memos, so only this line can name their field.
unborn = [r[:89] + b"\x05" + r[90:] if is_customer(r) else r for r in as_made]
_, lines = compress(unborn, 2, "Could be layout customer")
assert lines == ["Could be layout customer: 14,953 records, first in record 1, with flaws in born."], lines


def is_sound_customer_or_memo(record):
    return record[18:20].decode("cp037") in ["CU", "MM"] and not has_bad_account(record)


# From this record on, the memos take all of the customers. Real memos fit that layout too.
late = as_made[10_000:]
_, lines = compress(late, 0, "Could be layout customer")
assert lines == ["Could be layout customer: " + tally(late, is_sound_customer_or_memo)], lines
