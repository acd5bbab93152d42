#!/usr/bin/env python3
"""Saves an archive and a report among other people's files. A run must change both or neither."""
import itertools
import os
import shutil
import subprocess
import sys
from pathlib import Path

from program import PROGRAM, SMALL_FILES, run, write_files

COLLEAGUE = 4321

# This is still root, but modes and owners bind it as they do anyone else.
ORDINARY = ["setpriv", "--bounding-set=-dac_override,-dac_read_search,-chown,-fowner,-fsetid"]

if os.geteuid() != 0 or not shutil.which("setpriv") or subprocess.run([*ORDINARY, "true"]).returncode:
    Path(os.environ["SKIP_FILE"]).write_text("this needs setpriv, and root to give files to a colleague")
    sys.exit()

write_files(SMALL_FILES)
COMPRESS = ["compress", "layouts", "f"]
PRINTED = run(*COMPRESS)


def make_folder(mode, owner, old_file):
    """Makes the folder d. `old_file` is the mode and owner of d/x, or None if there's to be none."""
    shutil.rmtree("d", ignore_errors=True)
    os.mkdir("d")
    if old_file:
        Path("d/x").write_text("yesterday")
        os.chmod("d/x", old_file[0])
        os.chown("d/x", old_file[1], -1)
    os.chmod("d", mode)
    os.chown("d", owner, -1)


def saves_both(rights, archive, report):
    """Returns False if the run changes neither. Anything else fails the test."""
    def contents():
        return [Path(name).read_bytes() if os.path.exists(name) else None for name in [archive, report]]

    Path("mine").write_text("yesterday")
    before = contents()
    command = [*rights, PROGRAM, *COMPRESS, "-o", archive, "--report", report]
    result = subprocess.run(command, capture_output=True, timeout=60)
    assert (result.returncode, contents()) in [(0, [PRINTED.stdout, PRINTED.stderr]), (3, before)], result
    return result.returncode == 0


# Anyone may write this report, but in a sticky folder only its owner may replace it.
make_folder(0o1777, COLLEAGUE, (0o666, COLLEAGUE))
saves_both(ORDINARY, "mine", "d/x")
assert os.listdir("d") == ["x"]

# Root may also lack just the right to replace such a file, or just the right to give one away.
RIGHTS = [[], ORDINARY, ["setpriv", "--bounding-set=-fowner"], ["setpriv", "--bounding-set=-chown"]]
OWNERS = [0, COLLEAGUE]
OLD_FILES = [None, *itertools.product([0o666, 0o644, 0o444, 0o222], OWNERS)]
NAMES = [("mine", "d/x"), ("mine", "link"), ("d/x", "mine")]
os.symlink("d/x", "link")

for case in itertools.product(RIGHTS, [0o777, 0o1777, 0o1755, 0o1333], OWNERS, OLD_FILES, NAMES):
    rights, mode, owner, old_file, names = case
    make_folder(mode, owner, old_file)
    is_saved = saves_both(rights, *names)

    # Stet itself refuses a stranger's file in a sticky folder that all may write, as it may be planted.
    is_theirs = old_file is not None and old_file[1] == COLLEAGUE
    if is_theirs and owner != COLLEAGUE and mode & 0o1002 == 0o1002:
        continue

    # Otherwise the run isn't refused where nothing is in its way.
    is_open = (owner == 0 or mode & 0o002) and mode & 0o400 and (old_file is None or old_file[0] == 0o666)
    is_guarded = is_theirs and owner == COLLEAGUE and mode & 0o1000
    assert is_saved or not (rights == [] or (rights == ORDINARY and is_open and not is_guarded)), case

# Not even root may replace a file that's append-only or immutable, or one in such a folder.
# Such a folder can't take a new file either, since that's renamed from a draft.
FLAGGED = [("d/x", (0o666, 0)), ("d", (0o666, 0)), ("d", None)]
for flag, (name, old_file), names in itertools.product("ai", FLAGGED, NAMES):
    make_folder(0o777, 0, old_file)
    if not shutil.which("chattr") or subprocess.run(["chattr", f"+{flag}", name]).returncode:
        print("these flags can't be set here")
        break
    try:
        assert not saves_both([], *names)
    finally:
        subprocess.run(["chattr", f"-{flag}", name], check=True)
