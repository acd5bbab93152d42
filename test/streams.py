#!/usr/bin/env python3
"""Sends the archive and standard error to every pair of places, and looks at what arrives."""
import itertools
import os
import pty
import socket
import subprocess
import tty
from pathlib import Path

from program import SMALL_FILES, run, shell, write_files

write_files(SMALL_FILES)
COMPRESS = '"$PROGRAM" compress layouts f'
ARCHIVE = run("compress", "layouts", "f", "-q").stdout


# Each of these makes a place, and returns a descriptor that writes to it and one that reads it.
def file():
    return os.open("place", os.O_WRONLY | os.O_CREAT | os.O_TRUNC), os.open("place", os.O_RDONLY)


def pipe():
    return os.pipe()[::-1]


def named_pipe():
    Path("fifo").unlink(missing_ok=True)
    os.mkfifo("fifo")
    reader = os.open("fifo", os.O_RDONLY | os.O_NONBLOCK)
    return os.open("fifo", os.O_WRONLY), reader


def connection():
    return [end.detach() for end in socket.socketpair()]


def terminal():
    reader, writer = pty.openpty()
    tty.setraw(writer)
    return writer, reader


def run_into(make_place, options):
    """Runs with the place as descriptor 3. Returns the exit code, and all that the place got."""
    writer, reader = make_place()
    Path("other").write_bytes(b"")

    # A terminal that a new session opens becomes its /dev/tty.
    adopt = f": < {os.ttyname(writer)}; " if os.isatty(writer) else ""
    command = f"{adopt}exec 3>&1 > /dev/null; {COMPRESS} {options}"
    code = subprocess.run(
        command, shell=True, stdout=writer, stderr=subprocess.DEVNULL, start_new_session=True, timeout=60
    ).returncode

    os.close(writer)
    got = b""
    try:
        while piece := os.read(reader, 65536):
            got += piece
    except OSError:
        assert make_place is terminal  # That's how it ends.
    os.close(reader)
    return code, got


os.symlink("/dev/stdout", "link")
ANY_WAY = [">&3", "-o /dev/stdout >&3", "-o /dev/fd/1 >&3", "-o link >&3"]

# Each kind of place, with the ways to send the archive there, and those to send standard error.
PLACES = [
    (file, [*ANY_WAY, "> place", ">> place", "-o /dev/fd/3"], ["2>&3", "2> place", "2>> ./place"]),
    (pipe, [*ANY_WAY, "-o /dev/fd/3"], ["2>&3"]),
    (named_pipe, [*ANY_WAY, "> fifo", "-o fifo"], ["2>&3", "2> fifo"]),
    (connection, ANY_WAY, ["2>&3"]),
    (terminal, [*ANY_WAY[1:], "-o /dev/tty"], ["2>&3"]),
]

for make_place, to_archive, to_errors in PLACES:
    for archive, errors, report in itertools.product(
        [*to_archive, "-o /dev/stderr"], [*to_errors, "2> other", "2> /dev/null"], ["", "-q", "--report night"]
    ):
        if archive == "-o /dev/stderr" and errors not in to_errors:
            continue
        case = (make_place.__name__, f"{report} {archive} {errors}")
        code, got = run_into(make_place, case[1])

        # It's refused just when a report would get in the way, and then only the message arrives.
        if report == "" and errors in to_errors:
            assert code == 2 and got.startswith(b"overlaid: ") and b"OVLD" not in got, (case, code, got)
            assert got.count(b"\n") == 1 and all(hint in got for hint in [b"-o", b"-q", b"--report"]), got
        else:
            assert (code, got) == (0, ARCHIVE), (case, code, got)

# A file that -o names is replaced, so nothing that's printed to the old one can get into it.
for options in ["-o out 2> out", "-o out >> out 2>&1", "-o out > other 2>&1"]:
    assert run_into(file, options)[0] == 0 and Path("out").read_bytes() == ARCHIVE, options

# Nothing is spoiled where nothing is kept, and a run that fails for another reason says so.
for options, code in [
    ("> /dev/null 2>&1", 0),
    ("> /dev/zero 2>&1", 0),
    ("-o /dev/null 2> /dev/null", 0),
    ("-o /dev/stdout > /dev/null 2>&1", 0),
    ("-o /dev/null --report /dev/null", 0),
    ("--report /dev/null > /dev/null", 0),
    ("--report /dev/stderr > /dev/null 2>&1", 0),
    ("> /dev/full 2>&1", 3),
    (">&- 2>&-", 3),
]:
    assert run_into(file, options)[0] == code, options

assert shell('"$PROGRAM" compress layouts missing > out 2>&1').returncode == 3
