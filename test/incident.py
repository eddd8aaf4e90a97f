#!/usr/bin/env python3
"""Runs the built program, $PROGRAM, on a smaller copy of the timed load, against a plain sort."""
import os
import re
import subprocess
import sys
from datetime import datetime, timedelta
from pathlib import Path

COUNT = 50_000
MAKE_LOAD = Path(__file__).parent.parent / "bench" / "make_load.py"


def stamp(name, line):
    if name == "access.log":
        return datetime.strptime(line.split("[")[1][:20], "%d/%b/%Y:%H:%M:%S")
    if name == "unix.log":
        return datetime(1970, 1, 1) + timedelta(milliseconds=int(line[:14].replace(".", "")))
    return datetime.fromisoformat(re.search(r"\d{4}-[\d-]+[T ][\d:.]+", line)[0])


def correction(name, number):
    if name == "app2.log":
        return timedelta(seconds=-90)
    return timedelta(hours=1 if name == "unix.log" and number > COUNT // 2 else 0)


def rows_of(name):
    """Returns each entry's corrected time and its part of the timeline."""
    rows = []
    with open(name) as log:
        for number, line in enumerate(log, 1):
            if not line.startswith("\t"):
                time = stamp(name, line) + correction(name, number)
                rows.append([time, f"{time:%Y-%m-%dT%H:%M:%S.%f}000Z\t{name}:{number}\t"])
            rows[-1][1] += line
    return rows


arguments = subprocess.check_output([sys.executable, MAKE_LOAD, str(COUNT)], text=True)
rows = [row for name in arguments.splitlines()[0].split() for row in rows_of(name)]
assert len(rows) == 8 * COUNT
timeline = [text for _, text in sorted(rows, key=lambda row: row[0])]
expected = "".join(timeline)

# The first is in messages, the second in stack traces, and the last only in what the timeline adds.
TEXTS = ["timeout retry payment", "java:42)", "app1.log"]
kept = "".join(row for row in timeline if any(text in row.split("\t", 2)[2] for text in TEXTS))
assert "java:42)" in kept and len(kept) < len(expected) / 10

for memory in ["64M", "256K", "0"]:
    command = [os.environ["PROGRAM"], *arguments.split(), "--quiet", "--memory", memory]
    assert subprocess.check_output(command, text=True) == expected, f"wrong timeline with {memory}"
    command += [f"--match={text}" for text in TEXTS]
    assert subprocess.check_output(command, text=True) == kept, f"wrong matches with {memory}"
