#!/usr/bin/env python3
"""Checks that a new output of $PROGRAM has its input's POSIX access list, and not its folder's."""
import os
import struct
import subprocess
import sys

ACCESS, DEFAULT = "system.posix_acl_access", "system.posix_acl_default"
OWNER, USER, GROUP, MASK, OTHERS = 1, 2, 4, 16, 32


def letting_in(user):
    """A list that lets one user read, and not the group, though the mode shows as 640."""
    entries = [(OWNER, 6, -1), (USER, 4, user), (GROUP, 0, -1), (MASK, 4, -1), (OTHERS, 0, -1)]
    return struct.pack("<I", 2) + b"".join(struct.pack("<HHi", *entry) for entry in entries)


def permissions(path):
    entries = os.getxattr(path, ACCESS) if ACCESS in os.listxattr(path) else None
    return os.stat(path).st_mode, entries


for name in ["plain", "listed"]:
    with open(name, "w") as file:
        file.write("secret")
    os.chmod(name, 0o640)

os.mkdir("shared")
try:
    os.setxattr("listed", ACCESS, letting_in(1234))
    os.setxattr("shared", DEFAULT, letting_in(4321))
except (AttributeError, OSError) as error:
    with open(os.environ["SKIP_FILE"], "w") as file:
        file.write(f"there are no access lists here: {error}")
    sys.exit(0)

for name in ["plain", "listed"]:
    for folder in [".", "shared"]:
        packed, back = f"{folder}/{name}.dmc", f"{folder}/{name}.back"
        for command, source, output in [("compress", name, packed), ("decompress", packed, back)]:
            subprocess.run([os.environ["PROGRAM"], command, source, output], check=True)
            assert permissions(output) == permissions(name), (output, permissions(output))
