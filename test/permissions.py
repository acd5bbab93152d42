#!/usr/bin/env python3
"""Checks who may use the files that the built program makes."""
import os
import stat
import subprocess
from pathlib import Path


def run(command, umask=0o022):
    subprocess.run(command, shell=True, umask=umask, check=True, timeout=60)


def mode_of(name):
    return stat.S_IMODE(os.stat(name).st_mode)


Path("layouts").write_text("record 4\nlayout a\nt text 4\n")
Path("f").write_text("some records")

os.chmod("f", 0o600)
run('"$PROGRAM" compress -q layouts f -o a')
assert mode_of("a") == 0o600, oct(mode_of("a"))

run('"$PROGRAM" expand a -o back')
assert mode_of("back") == 0o600, oct(mode_of("back"))
