#!/usr/bin/env python3
"""Checks that $PROGRAM never removes its input, even if that's what a killed run left."""
import itertools
import os
import shlex
import subprocess
import tempfile
import time

PROGRAM = os.environ["PROGRAM"]
PACKED = subprocess.check_output([PROGRAM, "compress", "-", "-"], input=b"my only copy")
COMMANDS = ["compress --states 65280", "decompress", "salvage"]
WAYS = ["{}", "link", "twin", "- < {}", "- < link", "- <> {}", "/dev/stdin < {}", "/dev/fd/3 3< {}"]


def start(output):
    """Starts a run that waits for its input, and returns it and the file that it's writing."""
    had = set(os.listdir("saved"))
    run = subprocess.Popen([PROGRAM, "compress", "-", output], stdin=subprocess.PIPE)
    deadline = time.monotonic() + 60
    while not (new := set(os.listdir("saved")) - had):
        assert run.poll() is None and time.monotonic() < deadline
        time.sleep(0.005)
    return run, "saved/" + new.pop()


def kill(run):
    run.kill()
    run.communicate()


def attempt(command, way, leftover, output):
    """Returns whether a run was refused. Its input has to be there afterwards in any case."""
    for name in ["link", "twin"]:
        if os.path.lexists(name):
            os.remove(name)
    with open(leftover, "wb") as file:
        file.write(PACKED)
    os.symlink(leftover, "link")
    os.link(leftover, "twin")
    had = sorted(os.listdir("saved"))

    line = f'"$PROGRAM" {command} {way.format(shlex.quote(leftover))} {shlex.quote(output)}'
    done = subprocess.run(line, shell=True, capture_output=True)
    assert os.path.exists(leftover), f"the input was removed: {line}"
    with open(leftover, "rb") as file:
        assert file.read() == PACKED, line
    if done.returncode == 0:
        os.remove(output)
        return False

    assert done.returncode == 2 and b"another name" in done.stderr, (line, done.stderr)
    assert sorted(os.listdir("saved")) == had, line
    return True


top = os.getcwd()
NAMES = ["backup", ".My Old.DMC", "É", "x" * 255, "y" + "é" * 120, os.fsdecode(b"\xff" * 230)]
for name, others_running in itertools.product(NAMES, [0, 1, 5]):
    os.chdir(tempfile.mkdtemp(dir=top))
    os.mkdir("saved")
    output = f"saved/{name}"
    os.symlink(output, "shortcut")

    # While other runs are saving the same output, a run has a hidden file of another name.
    runs = [start(output) for _ in range(others_running + 1)]
    killed, leftover = runs.pop()
    kill(killed)
    for command, way in itertools.product(COMMANDS, WAYS if name == "backup" else WAYS[:1]):
        for spelling in [output, os.path.abspath(output), "shortcut"]:
            assert attempt(command, way, leftover, spelling)

    # Any other name will do, however like that one it is.
    for command, other in itertools.product(COMMANDS, [name, output[:-1] + "z", "saved/back"]):
        assert not attempt(command, "{}", leftover, other)

    # A run with another input still clears it away.
    subprocess.run([PROGRAM, "compress", "/dev/null", output], check=True)
    assert not os.path.exists(leftover)
    for run, _ in runs:
        kill(run)
