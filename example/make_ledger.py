"""Writes made-up records in the layouts of ledger.layouts to standard output.

usage: python3 make_ledger.py COUNT
"""
import collections
import datetime
import random
import sys

FIRST = "ANN BOB CARLOS DEEPA EMMA FATIMA GEORGE HIRO INES JAMES KWAME LI MARIA NOAH OLGA".split()
LAST = "ADAMS BAKER CHEN DIAZ EVANS FISCHER GUPTA HUGHES ITO JONES KOWALSKI LOPEZ OKAFOR".split()
ROADS = "MILL STATION CHURCH PARK VICTORIA BRIDGE ORCHARD HARBOUR SCHOOL MEADOW".split()
CITIES = "LEEDS YORK BRISTOL GLASGOW CARDIFF NORWICH BELFAST OXFORD DUNDEE EXETER".split()
TRADES = "BAKERY GARAGE BOOKS PHARMACY CAFE HARDWARE TRAVEL GROCERS".split()
WORDS = "CUSTOMER CALLED ABOUT CARD LOST REPLACED LETTER SENT FEE REFUNDED LIMIT RAISED".split()
MERCHANTS = [f"{name} {trade}" for name in LAST + ROADS for trade in TRADES]
TODAY = datetime.date(2027, 1, 8)

rng = random.Random(1)


def text(value, size):
    return value[:size].ljust(size).encode("cp037")


def zoned(value, size):
    return text(str(value).zfill(size), size)


def packed(value, size):
    # Now and then an old program writes one of the unusual signs.
    usual, unusual = ("D", "B") if value < 0 else ("C", rng.choice("AEF"))
    sign = unusual if rng.random() < 0.005 else usual
    return bytes.fromhex(str(abs(value)).zfill(2 * size - 1) + sign)


def days_ago(days, pattern):
    return int((TODAY - datetime.timedelta(days)).strftime(pattern))


def payment():
    merchant = int(len(MERCHANTS) * rng.random() ** 3)
    cents = int(rng.lognormvariate(7.5, 1.3))
    if rng.random() < 0.4:
        cents = cents // 100 * 100 + 99
    return (
        packed(cents if rng.random() < 0.1 else -cents, 6)
        + (packed(150, 3) if rng.random() < 0.1 else text("", 3))
        + text(rng.choices(["GBP", "EUR", "USD"], [90, 7, 3])[0], 3)
        + text(MERCHANTS[merchant], 24)
        + (70000 + 13 * rng.randrange(300)).to_bytes(4, "big")
    )


def customer():
    return (
        text(f"{rng.choice(FIRST)} {rng.choice(LAST)}", 26)
        + text(f"{rng.randint(1, 199)} {rng.choice(ROADS)} {rng.choice(['ROAD', 'LANE'])}", 24)
        + text(rng.choice(CITIES), 14)
        + zoned(days_ago(rng.randint(18 * 365, 90 * 365), "%Y%m%d"), 8)
        + text("", 3)
    )


def balance():
    opening = int(rng.lognormvariate(11, 1.5))
    return (
        packed(opening, 8)
        + packed(opening + rng.randint(-20000, 20000), 8)
        + zoned(rng.choice([125, 250, 475]), 5)
        + packed(days_ago(rng.randrange(400), "%Y%j"), 4)
    )


def memo():
    return text(" ".join(rng.choices(WORDS, k=rng.randint(2, 6))), 75)


def main():
    kinds = [("PY", payment), ("CU", customer), ("BL", balance), ("MM", memo)]
    counts = collections.Counter()
    # The buffer is never cleared, so a short layout ends with what an earlier record left there.
    buffer = bytearray(text("", 100))
    branch, account = 1000, 40_000_000_000
    for sequence in range(1, int(sys.argv[1]) + 1):
        if rng.random() < 0.001:
            branch = rng.randint(1000, 9999)
        if rng.random() < 0.3:
            account += rng.randint(1, 40)

        code, body = rng.choices(kinds, [70, 10, 15, 5])[0]
        record = (
            zoned(sequence, 8)
            + zoned(branch, 4)
            + packed(account, 6)
            + text(code, 2)
            + packed(days_ago(rng.choices([0, 1, 2, 3], [80, 12, 5, 3])[0], "%Y%m%d"), 5)
            + body()
        )
        buffer[: len(record)] = record
        is_spoiled = rng.random() < 0.001
        if is_spoiled:
            buffer[14] = 0xAB  # These aren't digits, so no layout fits the record.

        counts["spoiled" if is_spoiled else body.__name__] += 1
        sys.stdout.buffer.write(buffer)

    print("made", ", ".join(f"{n} {name}" for name, n in sorted(counts.items())), file=sys.stderr)


main()
