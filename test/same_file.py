#!/usr/bin/env python3
"""Sends the built program's output to the files that it reads, and its report to its archive."""
import itertools
import os
from pathlib import Path

from program import SMALL_FILES, run, shell, write_files

write_files(SMALL_FILES)
PRINTED = run("compress", "layouts", "f")
FILES = {**SMALL_FILES, "a": PRINTED.stdout}


def changed_files():
    now = {name: Path(name).read_bytes() for name in FILES}
    return {name: contents for name, contents in now.items() if contents != FILES[name]}


def check_refused(command, emptied=None):
    """`emptied` is a file that the shell empties before the program starts."""
    write_files(FILES)
    result = shell(f'"$PROGRAM" {command}')
    assert (result.returncode, changed_files()) == (2, {emptied: b""} if emptied else {}), command
    assert b"would replace a file that's being read" in result.stderr, command


check_refused("compress layouts -o f < f")
check_refused("compress layouts f >> f")
check_refused("compress layouts f >> layouts")
check_refused("expand a >> a")

write_files(FILES)
for name in FILES:
    os.symlink(name, f"{name}.symlink")
    os.link(name, f"{name}.link")

# Each way to read a file, with the file that it reads and what it should write.
READS = [
    (f"{command} {way.format(name)}", name, output)
    for command, name, output in [("compress layouts", "f", "a"), ("expand", "a", "f")]
    for way in ["{}", "{}.symlink", "< {}", "<> {}", "/dev/stdin < {}", "/dev/fd/3 3< {}"]
] + [
    ("compress layouts f", "layouts", "a"),
    ("compress layouts < f", "layouts", "a"),
    ("compress /dev/stdin f < layouts", "layouts", "a"),
]
WRITES = ["-o {}", ">> {}", "1<> {}", "> {}", "-o /dev/stdout >> {}", "-o /dev/fd/4 4>> {}"]

for (read, name, output), write in itertools.product(READS, WRITES):
    for alias in [name, f"./{name}", f"{name}.symlink", f"{name}.link"]:
        check_refused(f"{read} {write.format(alias)}", name if write == "> {}" else None)

    # Any other file may be written in the same way.
    write_files(FILES)
    Path("other").write_bytes(b"")
    command = f"{read} {write.format('other')}"
    assert (shell(f'"$PROGRAM" {command}').returncode, changed_files()) == (0, {}), command
    assert Path("other").read_bytes() == FILES[output], command

# Nor does a report or a message go to an input, not even the one that refuses the run.
for (read, name, _), write in itertools.product(READS, ["-o other 2>> {}", ">> {} 2>&1"]):
    command = f"{read} {write.format(name)}"
    assert (shell(f'"$PROGRAM" {command}').returncode, changed_files()) == (2, {}), command

# A device isn't a file to protect, and nor is a standard stream that the run doesn't use.
for command in [
    "compress layouts < /dev/null > /dev/null 2> /dev/null",
    "compress layouts -o /dev/null < /dev/null",
    "compress layouts /dev/null > /dev/null",
    "compress layouts f -o other < other",
    "compress layouts f -o other >> f",
    "compress layouts f -o other <&- >&- 2>&-",
]:
    assert (shell(f'"$PROGRAM" {command}').returncode, changed_files()) == (0, {}), command

# But a pipe that's named as both would wait for itself.
os.mkfifo("pipe")
check_refused("compress layouts pipe -o pipe")

# A report's file is guarded as the output is, and may be given in the same ways.
REPORT = PRINTED.stderr
REPORTS = ["--report {}", "--report /dev/stdout >> {}", "--report /dev/fd/4 4>> {}"]

for (read, name, output), report in itertools.product(READS, REPORTS):
    if not read.startswith("compress"):
        continue
    for alias in [name, f"./{name}", f"{name}.symlink", f"{name}.link"]:
        check_refused(f"{read} -o other {report.format(alias)}")

    Path("night").write_bytes(b"")
    command = f"{read} -o other {report.format('night')}"
    assert (shell(f'"$PROGRAM" {command}').returncode, changed_files()) == (0, {}), command
    assert (Path("other").read_bytes(), Path("night").read_bytes()) == (FILES["a"], REPORT), command


def check_not_shared(options):
    before = sorted(os.listdir())
    result = shell(f'"$PROGRAM" compress layouts f {options}')
    assert (result.returncode, result.stdout, changed_files()) == (2, b"", {}), (options, result)
    assert b"can't go to the same file" in result.stderr and sorted(os.listdir()) == before, options


for write, alias in itertools.product(WRITES, ["a", "./a", "a.symlink", "a.link"]):
    if write != "> {}":
        check_not_shared(f"{write.format('a')} --report {alias}")

# These all lead to a file that isn't there yet.
os.mkdir("folder")
os.symlink(".", "here")
os.symlink("new", "new.symlink")
os.symlink("../new.symlink", "folder/link")
NEW = ["new", "folder/../new", "here/new", "new.symlink", "folder/link", '"$PWD/new"']
for output, report in itertools.product(NEW, NEW):
    check_not_shared(f"-o {output} --report {report}")

check_not_shared("--report /dev/stdout")
check_not_shared("-o /dev/stderr --report /dev/fd/2")
check_not_shared("-o pipe --report pipe")
