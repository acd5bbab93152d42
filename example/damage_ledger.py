"""Copies a ledger from standard input to standard output, with one field damaged throughout.

usage: python3 damage_ledger.py fee|born
"""
import sys

# The type of record to damage, where the field starts, and what to write there.
DAMAGE = {"fee": ("PY", 31, "N/A".encode("cp037")), "born": ("CU", 89, b"\x05")}

if len(sys.argv) != 2 or sys.argv[1] not in DAMAGE:
    sys.exit(__doc__)

code, start, written = DAMAGE[sys.argv[1]]
while record := bytearray(sys.stdin.buffer.read(100)):
    if record[18:20] == code.encode("cp037"):
        record[start : start + len(written)] = written
    sys.stdout.buffer.write(record)
