#!/usr/bin/env python3
"""Saves an archive and a report among other people's files. A run must change both or neither."""
import os
import shutil
import subprocess
import sys
from pathlib import Path

PROGRAM = os.environ["PROGRAM"]
COLLEAGUE = 4321

# This is still root, but modes and owners bind it as they do anyone else.
ORDINARY = ["setpriv", "--bounding-set=-dac_override,-dac_read_search,-chown,-fowner,-fsetid"]

if os.geteuid() != 0 or not shutil.which("setpriv") or subprocess.run([*ORDINARY, "true"]).returncode:
    Path(os.environ["SKIP_FILE"]).write_text("this needs setpriv, and root to give files to a colleague")
    sys.exit()

Path("layouts").write_text("record 4\nlayout a\nt text 4\n")
Path("f").write_text("some records")
COMPRESS = [PROGRAM, "compress", "layouts", "f"]
PRINTED = subprocess.run(COMPRESS, capture_output=True, check=True)


def make_folder(mode, owner, old_file):
    """Makes the folder d. `old_file` is the mode and owner of d/x, or None if there's to be none."""
    shutil.rmtree("d", ignore_errors=True)
    os.mkdir("d")
    if old_file:
        Path("d/x").write_text("yesterday")
        os.chmod("d/x", old_file[0])
        os.chown("d/x", old_file[1], -1)
    os.chmod("d", mode)
    os.chown("d", owner, -1)


def saves_both(rights, archive, report):
    """Returns False if the run changes neither. Anything else fails the test."""
    def contents():
        return [Path(name).read_bytes() if os.path.exists(name) else None for name in [archive, report]]

    Path("mine").write_text("yesterday")
    before = contents()
    result = subprocess.run([*rights, *COMPRESS, "-o", archive, "--report", report], capture_output=True, timeout=60)
    assert (result.returncode, contents()) in [(0, [PRINTED.stdout, PRINTED.stderr]), (3, before)], result
    return result.returncode == 0


# Anyone may write this report, but in a sticky folder only its owner may replace it.
make_folder(0o1777, COLLEAGUE, (0o666, COLLEAGUE))
saves_both(ORDINARY, "mine", "d/x")
assert os.listdir("d") == ["x"]
