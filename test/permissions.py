#!/usr/bin/env python3
"""Checks who may use the files that the built program makes."""
import itertools
import os
import random
import stat
import struct
import sys

from program import SMALL_FILES, shell, write_files


def check_succeeds(line, umask=0o022):
    result = shell(line, umask=umask)
    assert result.returncode == 0, result


def mode_of(name):
    return stat.S_IMODE(os.stat(name).st_mode)


write_files(SMALL_FILES)

os.chmod("f", 0o600)
check_succeeds('"$PROGRAM" compress -q layouts f -o a')
assert mode_of("a") == 0o600, oct(mode_of("a"))

check_succeeds('"$PROGRAM" expand a -o back')
assert mode_of("back") == 0o600, oct(mode_of("back"))

# Each way to give a command its input, and whether that's then a regular file.
WAYS = {
    "{run} {name}": True,
    "{run} {name}.symlink": True,
    "{run} < {name}": True,
    "{run} <> {name}": True,
    "{run} /dev/stdin < {name}": True,
    "cat {name} | {run}": False,
    "cat {name} | {run} /dev/stdin": False,
}
COMPRESS = ['"$PROGRAM" compress -q layouts -o', '"$PROGRAM" compress layouts -o /dev/null --report']
COMMANDS = [*(("f", command) for command in COMPRESS), ("a", '"$PROGRAM" expand -o')]
GROUPS = [os.getegid(), *([1234, 5678] if os.geteuid() == 0 else os.getgroups())]

for name in ["f", "a", "out"]:
    os.symlink(name, f"{name}.symlink")

rng = random.Random(1)
for (way, is_regular), (name, command), _ in itertools.product(WAYS.items(), COMMANDS, range(12)):
    mode, group = rng.randrange(0o10000) | (0o600 if "<>" in way else 0o400), rng.choice(GROUPS)
    os.chown(name, 4321 if os.geteuid() == 0 else -1, group)
    os.chmod(name, mode)
    line = way.format(run=f"{command} {rng.choice(['out', 'out.symlink'])}", name=name)
    umask = rng.choice([0, 0o022, 0o077, 0o777])
    case = (line, oct(mode), oct(umask))

    check_succeeds(line, umask)
    made = (mode_of("out"), os.stat("out").st_gid)
    assert made == ((0o600 | mode & 0o066, group) if is_regular else (0o600, os.getegid())), (case, made)
    assert os.stat("out").st_uid == os.geteuid(), case

    # Now the output exists.
    kept = (rng.randrange(0o1000) | 0o600, rng.choice(GROUPS))
    os.chown("out", -1, kept[1])
    os.chmod("out", kept[0])
    check_succeeds(line, umask)
    assert (mode_of("out"), os.stat("out").st_gid) == kept, case
    os.remove("out")

check_succeeds('"$PROGRAM" compress -q layouts -o from_device < /dev/null')
assert mode_of("from_device") == 0o600

# What couldn't be an output still can't.
for output in ["new/", "missing/out", "/dev/overlaid-test"]:
    result = shell(f'"$PROGRAM" expand a -o {output}')
    assert result.returncode == 3 and not os.path.exists(output), result

ACL = "system.posix_acl_access"


def acl_for_reader(user, owner=6):
    """Linux's form of: the owner has these rights, that user may read, and nobody else may."""
    entries = [(0x01, owner, -1), (0x02, 4, user), (0x04, 0, -1), (0x10, 4, -1), (0x20, 0, -1)]
    return struct.pack("<I", 2) + b"".join(struct.pack("<HHi", *entry) for entry in entries)


os.mkdir("folder")
try:
    os.setxattr("folder", "system.posix_acl_default", acl_for_reader(1111))
except (AttributeError, OSError):
    print("this disk has no access lists to try")
    sys.exit()

# The folder's list doesn't let in someone whom the input keeps out.
os.chmod("f", 0o640)
for number, command in enumerate(COMPRESS):
    # The second time, the file is already there.
    for _ in range(2):
        check_succeeds(f"{command} folder/out{number} f")
        assert mode_of(f"folder/out{number}") == 0o640 and ACL not in os.listxattr(f"folder/out{number}")

# This file's mode is 0640 too, or 0440, but its group may not read it.
for owner, command in itertools.product([6, 4], COMPRESS):
    os.setxattr("f", ACL, acl_for_reader(2222, owner))
    check_succeeds(f"{command} out f")
    assert os.getxattr("out", ACL) == acl_for_reader(2222)

    # A file that's already there keeps its own list.
    os.setxattr("out", ACL, acl_for_reader(3333))
    check_succeeds(f"{command} out f")
    assert os.getxattr("out", ACL) == acl_for_reader(3333)
    os.remove("out")
