#!/usr/bin/env python3
"""Runs the built program, $PROGRAM, on 70 MB of logs, and compares it with a plain sort."""
import os
import random
import re
import subprocess
from datetime import datetime, timedelta

COUNT = 100_000
HOUR = 3_600_000
START = datetime(2026, 12, 31, 23, 59)
rng = random.Random(1)


def bursty(i):
    if i % 10_000 == 9_000:
        return -HOUR
    return i - 300 if i % 1000 < 50 else i


# The corrected time of each log's entry number i, in milliseconds.
SHAPES = {
    "ordered": lambda i: i // 3 * 3,
    "fast-clock": lambda i: i,
    "jittery": lambda i: i - rng.randrange(100),
    "bursty": bursty,
    "reversed": lambda i: COUNT - i,
    "shuffled": lambda i: rng.randrange(COUNT),
}


def stamp(ms):
    return (START + timedelta(milliseconds=ms)).isoformat(timespec="milliseconds")


def write_log(name):
    """Writes the log, and returns each entry's corrected time and its part of the timeline."""
    rows, line = [], 1
    with open(name, "wb") as log:
        for i in range(COUNT):
            ms = SHAPES[name](i)
            shown = ms + HOUR if name == "fast-clock" else ms
            text = f"{stamp(shown)}Z request {i} {'x' * rng.randrange(120)}\n".encode()
            if i % 50 == 0:
                text += b"  at \xff\x00\r\n\n"
            if i == COUNT // 2 and name in ("ordered", "reversed"):
                text += b"y" * 3_000_000 + b"\n"
            log.write(text)
            rows.append((ms, f"{stamp(ms)}000000Z\t{name}:{line}\t".encode() + text))
            line += text.count(b"\n")
    return rows


rows_of = {name: write_log(name) for name in SHAPES}
os.mkdir("scratch")


def spills_with(memory, names):
    """Checks the timeline of these logs, and returns how many entries each of them spilled."""
    options = ["--clock", "fast-clock=-1h", "--jump", "10m", "--memory", memory]
    ran = subprocess.run(
        [os.environ["PROGRAM"], *options, *names],
        env={**os.environ, "TMPDIR": os.path.abspath("scratch")},
        capture_output=True,
    )
    assert ran.returncode == 0, ran.stderr
    rows = sorted((row for name in names for row in rows_of[name]), key=lambda row: row[0])
    assert ran.stdout == b"".join(text for _, text in rows), f"wrong timeline with {memory}"
    assert os.listdir("scratch") == []
    return [int(count) for count in re.findall(rb"spilled: (\d+)", ran.stderr.replace(b",", b""))]


assert spills_with("1G", SHAPES) == [0] * 6
assert spills_with("1M", SHAPES)[:2] == [0, 0]
assert spills_with("8K", SHAPES)[:2] == [0, 0]

# With no hopeless logs to compete for the memory, only the ten entries that are an hour late spill.
assert spills_with("1M", ["ordered", "fast-clock", "jittery", "bursty"]) == [0, 0, 0, 10]
