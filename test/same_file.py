#!/usr/bin/env python3
"""Sends the built program's output to the files that it reads."""
import subprocess
from pathlib import Path


def run(command):
    return subprocess.run(
        f'"$PROGRAM" {command}', shell=True, stdin=subprocess.DEVNULL, capture_output=True, timeout=60
    )


FILES = {"layouts": b"record 4\nlayout a\nt text 4\n", "f": b"some records"}


def restore_files():
    for name, contents in FILES.items():
        Path(name).write_bytes(contents)


def changed_files():
    now = {name: Path(name).read_bytes() for name in FILES}
    return {name: contents for name, contents in now.items() if contents != FILES[name]}


def check_refused(command):
    restore_files()
    result = run(command)
    assert (result.returncode, changed_files()) == (2, {}), command
    assert b"would replace a file that's being read" in result.stderr, command


restore_files()
FILES["a"] = run("compress layouts f").stdout

check_refused("compress layouts -o f < f")
check_refused("compress layouts f >> f")
check_refused("compress layouts f >> layouts")
check_refused("expand a >> a")
