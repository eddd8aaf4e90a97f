#!/usr/bin/env python3
"""Runs the built program, $PROGRAM, on a server's logs from the night that the clocks went back."""
import os
import random
import subprocess
import time

COUNT = 100_000
CHANGE = 1_792_890_000  # when Berlin went from 03:00 to 02:00

# Each log's format, and how it's written. A # stands for the milliseconds.
LOGS = {
    "syslog": ("syslog", "%b %e %H:%M:%S.# web1"),
    "error.log": ("[%a %b %d %H:%M:%S %Y]", "[%a %b %d %H:%M:%S.# %Y] [proxy]"),
    "kubelet.log": ("%?%m%d %H:%M:%S", "I%m%d %H:%M:%S.# pod.go"),
    "db.log": ("iso", "%Y-%m-%d %H:%M:%S.# CET LOG:"),
}


def clock(pattern, millis):
    return time.strftime(pattern, time.gmtime(millis // 1000)).replace("#", f"{millis % 1000:03}")


def write_log(name, written):
    """Returns each entry's true time and its part of the timeline. Some are 25 minutes late."""
    rng = random.Random(name)
    rows, number = [], 1
    with open(name, "w") as log:
        for index in range(COUNT):
            late = rng.randrange(1_500_000 if rng.randrange(200) == 0 else 500)
            millis = (CHANGE - 5400) * 1000 + index * 108 - late
            ahead = 7_200_000 if millis < CHANGE * 1000 else 3_600_000
            text = f"{clock(written, millis + ahead)} {'x' * rng.randrange(100)}\n"
            text += "  at main\n" * (rng.randrange(50) == 0)
            log.write(text)
            stamp = clock("%Y-%m-%dT%H:%M:%S.#000000Z", millis)
            rows.append((millis, f"{stamp}\t{name}:{number}\t{text}"))
            number += text.count("\n")
    return rows


rows, arguments = [], ["--quiet", "--jump", "1d"]
for name, (given, written) in LOGS.items():
    rows += write_log(name, written)
    arguments += [name, "--format", f"{name}={given}", "--zone", f"{name}=Europe/Berlin"]
    arguments += [] if "%Y" in written else ["--year", f"{name}=2026"]
expected = "".join(text for _, text in sorted(rows, key=lambda row: row[0]))

for memory in ["64M", "256K", "0"]:
    command = [os.environ["PROGRAM"], *arguments, "--memory", memory]
    assert subprocess.check_output(command, text=True) == expected, f"wrong timeline with {memory}"
