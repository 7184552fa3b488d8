#!/usr/bin/env python3
"""Checks that several cores of $PROGRAM don't waste their time on tiny windows in segments.

It goes by processor time, which other work on the machine hardly changes. Four cores that take no
more than three times that of one are done sooner, if they have the machine to themselves.
"""
import os
import subprocess


def seconds(cores, line):
    environment = dict(os.environ, STET_CORES=str(cores))
    before = os.times()
    subprocess.run(f'"$PROGRAM" {line} > printed.{cores}', shell=True, check=True, env=environment)
    after = os.times()
    return sum(after[2:4]) - sum(before[2:4])


def check(line):
    one, four = seconds(1, line), seconds(4, line)
    print(f"{line}: {four:.1f} s on four cores, and {one:.1f} s on one")
    subprocess.run(["cmp", "printed.1", "printed.4"], check=True)
    return four <= 3 * one


subprocess.run("seq 600000 > numbers; truncate -s 24M zeros", shell=True, check=True)
slow = []
for original, options in [
    ("numbers", "--window 1 --segment 1048576"),
    ("numbers", "--window 4 --segment 1048576"),
    ("numbers", "--window 1 --segment 10000"),
    ("zeros", "--window 16 --segment 1048576"),
    ("zeros", "--window 256 --segment 99999999 --states 70000"),  # The cores race for one segment.
]:
    for line in [
        f"report {original} {options}",
        f"compress {original} - {options}",
        "decompress packed back",
    ]:
        if not check(line):
            slow.append((line, options))
        os.replace("printed.4", "packed")
    subprocess.run(["cmp", "back", original], check=True)

assert not slow, slow
