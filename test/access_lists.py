#!/usr/bin/env python3
"""Checks that an output of $PROGRAM has the POSIX access list of its input, or of the file that it
replaces, and not its folder's."""
import glob
import os
import struct
import subprocess
import sys

ACCESS, DEFAULT = "system.posix_acl_access", "system.posix_acl_default"
OWNER, USER, GROUP, MASK, OTHERS = 1, 2, 4, 16, 32


def letting_in(user):
    """A list that lets one user read, and not the group, though the mode shows as 640."""
    entries = [(OWNER, 6, -1), (USER, 4, user), (GROUP, 0, -1), (MASK, 4, -1), (OTHERS, 0, -1)]
    return struct.pack("<I", 2) + b"".join(struct.pack("<HHi", *entry) for entry in entries)


def permissions(path):
    entries = os.getxattr(path, ACCESS) if ACCESS in os.listxattr(path) else None
    return os.stat(path).st_mode, entries


for name in ["plain", "listed"]:
    with open(name, "w") as file:
        file.write("secret")
    os.chmod(name, 0o640)

os.mkdir("shared")
try:
    os.setxattr("listed", ACCESS, letting_in(1234))
    os.setxattr("shared", DEFAULT, letting_in(4321))
except (AttributeError, OSError) as error:
    with open(os.environ["SKIP_FILE"], "w") as file:
        file.write(f"there are no access lists here: {error}")
    sys.exit(0)

for name in ["plain", "listed"]:
    for folder in [".", "shared"]:
        packed, back = f"{folder}/{name}.dmc", f"{folder}/{name}.back"
        for command, source, output in [("compress", name, packed), ("decompress", packed, back)]:
            subprocess.run([os.environ["PROGRAM"], command, source, output], check=True)
            assert permissions(output) == permissions(name), (output, permissions(output))


def details(path):
    found = os.stat(path)
    attributes = {name: os.getxattr(path, name) for name in os.listxattr(path)}
    return found.st_mode, found.st_uid, found.st_gid, attributes


def give_away(path):
    if os.getuid() == 0:
        os.chown(path, 1234, 4321)


# A file that's replaced passes on all that it has at the end, whatever it had at the start.
for folder in [".", "shared"]:
    for change in [
        lambda path: None,
        lambda path: os.chmod(path, 0o604),
        lambda path: os.removexattr(path, ACCESS),
        lambda path: os.setxattr(path, ACCESS, letting_in(99)),
        lambda path: os.setxattr(path, "user.note", b"mine"),
        give_away,
    ]:
        output = f"{folder}/replaced"
        open(output, "w").close()
        os.setxattr(output, ACCESS, letting_in(1234))
        command = [os.environ["PROGRAM"], "compress", "-", output]
        run = subprocess.Popen(command, stdin=subprocess.PIPE)
        run.stdin.write(bytes(1 << 21))  # This is more than a pipe holds, so the run has begun.
        [draft] = glob.glob(f"{folder}/.replaced.*")
        assert os.stat(draft).st_mode & 0o777 == 0o600, draft
        change(output)
        expected = details(output)
        run.communicate()
        assert run.returncode == 0 and os.path.getsize(output) > 0
        assert details(output) == expected, (details(output), expected)
        os.remove(output)
