#!/usr/bin/env python3
"""Changes a file of records while the built program compresses it."""
import os
import random
import subprocess

from program import run

# These don't shrink, so the program can't get to their end until most of the archive is taken.
RECORDS = random.Random(1).randbytes(2_000_000)


def compress_during(change, command='"$PROGRAM" compress -q layouts f', taken=1):
    """Makes the change once that many bytes of the archive have come out."""
    with open("f", "wb") as file:
        file.write(RECORDS)
    os.utime("f", ns=(0, 10**18))

    pipes = {"stdout": subprocess.PIPE, "stderr": subprocess.PIPE}
    with subprocess.Popen(command, shell=True, **pipes) as child:
        archive = child.stdout.read(taken)
        with open("f", "r+b") as file:
            change(file)
        archive += child.stdout.read()
        message = child.stderr.read()

    expanded = run("expand", given=archive, check=False)
    return child.returncode, message, expanded


def check_refused(*case):
    code, message, expanded = compress_during(*case)
    assert (code, expanded.returncode) == (3, 1), (case, code, message)
    assert b"changed while being read" in message, (case, message)


def grow(file):
    file.seek(0, os.SEEK_END)
    file.write(bytes(200_000))


def rewrite_ends(file):
    file.write(bytes(40))
    file.seek(-40, os.SEEK_END)
    file.write(bytes(40))


with open("layouts", "w") as file:
    file.write("record 40\nlayout a\nn packed 40")

check_refused(grow)
check_refused(rewrite_ends)


def resize(by):
    """Puts the time back, so that only the size shows it."""
    def change(file):
        file.truncate(len(RECORDS) + by)
        os.utime("f", ns=(0, 10**18))
    return change


def move_time(by):
    return lambda _: os.utime("f", ns=(0, 10**18 + by))


def rewrite_at(at):
    return lambda file: os.pwrite(file.fileno(), b"x", at)


# Each way to give it the file, and the bytes at the start that it then doesn't read.
COMMANDS = {
    '"$PROGRAM" compress -q layouts f': 0,
    '"$PROGRAM" compress -q layouts f -o /dev/stdout': 0,
    '"$PROGRAM" compress -q layouts < f': 0,
    '"$PROGRAM" compress -q layouts <> f': 0,
    '"$PROGRAM" compress -q layouts /dev/stdin < f': 0,
    '"$PROGRAM" compress -q layouts /dev/fd/3 3< f': 0,
    '{ dd bs=40 count=1 of=header 2> log; "$PROGRAM" compress -q layouts; } < f': 40,
}

rng = random.Random(1)
for command, skipped in COMMANDS.items():
    for change in [
        resize(rng.choice([1, 40, 300_000])),
        resize(-rng.choice([1, 40, 300_000])),
        resize(-len(RECORDS)),
        move_time(rng.choice([-1, 1]) * 10 ** rng.randint(6, 10)),
        rewrite_at(rng.randrange(len(RECORDS))),
    ]:
        check_refused(change, command, rng.randrange(1, 1_000_000))

    # These leave the records as they were.
    for change in [
        lambda file: file.read(),
        lambda _: os.chmod("f", 0o600),
        lambda _: os.rename("f", "moved"),
    ]:
        code, message, expanded = compress_during(change, command)
        assert (code, message, expanded.stdout) == (0, b"", RECORDS[skipped:]), command

# A pipe's time changes with each write, and it's read to its end.
code, _, expanded = compress_during(grow, 'cat f | "$PROGRAM" compress -q layouts')
assert (code, expanded.stdout) == (0, RECORDS + bytes(200_000))
