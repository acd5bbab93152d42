"""What the scripts here share. Each of them starts in an empty folder."""
import os
import subprocess
from pathlib import Path

PROGRAM = os.environ["PROGRAM"]
HERE = Path(__file__).resolve().parent

# These are for the scripts that are about files, and not about what's in them.
SMALL_FILES = {"layouts": b"record 4\nlayout a\nt text 4\n", "f": b"some records"}


def write_files(files):
    for name, contents in files.items():
        Path(name).write_bytes(contents)


def run(*arguments, given=b"", check=True):
    """Runs the built program. It has to succeed, unless `check` is false."""
    result = subprocess.run([PROGRAM, *arguments], input=given, capture_output=True, timeout=120)
    assert result.returncode == 0 or not check, (arguments, result.returncode, result.stderr)
    return result


def shell(line, **options):
    """Runs a line in which "$PROGRAM" is the built program, and leaves its exit code to the caller."""
    return subprocess.run(line, shell=True, stdin=subprocess.DEVNULL, capture_output=True, timeout=60, **options)
