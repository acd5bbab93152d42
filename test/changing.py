#!/usr/bin/env python3
"""Changes a file of records while the built program compresses it."""
import os
import random
import subprocess

PROGRAM = os.environ["PROGRAM"]

# These don't shrink, so the program can't get to their end until most of the archive is taken.
RECORDS = random.Random(1).randbytes(2_000_000)


def compress_during(change, command='"$PROGRAM" compress -q layouts f', taken=1):
    """Makes the change once that many bytes of the archive have come out."""
    with open("f", "wb") as file:
        file.write(RECORDS)
    os.utime("f", ns=(0, 10**18))

    pipes = {"stdout": subprocess.PIPE, "stderr": subprocess.PIPE}
    with subprocess.Popen(command, shell=True, **pipes) as child:
        archive = child.stdout.read(taken)
        with open("f", "r+b") as file:
            change(file)
        archive += child.stdout.read()
        message = child.stderr.read()

    expanded = subprocess.run([PROGRAM, "expand"], input=archive, capture_output=True)
    return child.returncode, message, expanded


def check_refused(*run):
    code, message, expanded = compress_during(*run)
    assert (code, expanded.returncode) == (3, 1), (run, code, message)
    assert b"changed while being read" in message, (run, message)


def grow(file):
    file.seek(0, os.SEEK_END)
    file.write(bytes(200_000))


def rewrite_ends(file):
    file.write(bytes(40))
    file.seek(-40, os.SEEK_END)
    file.write(bytes(40))


with open("layouts", "w") as file:
    file.write("record 40\nlayout a\nn packed 40")

check_refused(grow)
check_refused(rewrite_ends)
