"""Makes up what fields hold. version1_replacing.ovld has some of these values, so they can't change."""
import datetime

DATE_PATTERNS = {
    "YYYYMMDD": "%Y%m%d", "CYYMMDD": "1%y%m%d", "YYMMDD": "%y%m%d",
    "YYYYDDD": "%Y%j", "CYYDDD": "1%y%j", "YYDDD": "%y%j",
    "MMDDYYYY": "%m%d%Y", "MMDDYY": "%m%d%y", "DDMMYYYY": "%d%m%Y", "DDMMYY": "%d%m%y",
}


def value(kind, size, date, key):
    """Returns the field's bytes for a key. Keys that are near each other give near dates."""
    scrambled = key * 0x9E3779B97F4A7C15 % 2**64
    number = scrambled >> key % 60
    if date and key % 50:
        day = datetime.date(2000, 1, 1) + datetime.timedelta(key)
        number = int(day.strftime(DATE_PATTERNS[date]))

    if kind == "packed":
        return bytes.fromhex(str(number).zfill(2 * size)[1 - 2 * size:] + "ABCDEF"[key % 6])
    if kind == "zoned":
        digits = str(number).zfill(size)[-size:].encode("cp037")
        return digits[:-1] + bytes([0xA0 + 16 * (key % 6) + number % 10])
    if kind == "binary":
        return ((-number if key % 7 == 0 else number) % 256**size).to_bytes(size, "big")

    start = f"ITEM {key}".encode("cp037") if kind == "text" else scrambled.to_bytes(8, "big")
    if key % 97 == 0:
        start *= size // 9
    return start[:size].ljust(size, bytes([[0x40, 0x00, 0xFF][key % 3]]))
