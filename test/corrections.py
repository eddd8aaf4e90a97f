#!/usr/bin/env python3
"""Checks that thousands of corrections take the built program, $PROGRAM, about as long as one."""
from usage import usage_of

COUNT = 1_000_000
STEPS = 5000
STEP_LINES = COUNT // STEPS

# Timings vary, and the fault that this guards against made a run dozens of times slower.
MOST_TIMES_SLOWER = 3


def trimmed(i):
    """Go's RFC3339Nano drops a fraction's trailing zeros."""
    seconds, nanos = divmod(i * 5_400_000 + i * 2_654_435_761 % 5_000_000, 10**9)
    clock = f"{seconds // 3600:02}:{seconds // 60 % 60:02}:{seconds % 60:02}"
    return f"2027-01-06T{clock}{f'.{nanos:09}'.rstrip('0').rstrip('.')}Z GET /orders 200 ok\n"


# Each log's format, and its line number i. Nearly all of the first take the fast path, and the
# others leave it in different ways.
LOGS = {
    "busy": ("unix", lambda i: f"{1_800_000_000_000 + i} ok\n"),
    "trimmed": ("iso", trimmed),
    "quiet": ("unix", lambda i: f"{1_500_000_000 + 61 * i} ok\n"),
    "marked": ("unix", lambda i: f"\ufeff{1_800_000_000_000 + i} ok\n"),
}

FIRSTS = range(1, COUNT, STEP_LINES)
CORRECTIONS = {
    "a drift": [f"{first}-=1ms" for first in FIRSTS],
    "ranges, last first": [f"{at}-{at + STEP_LINES - 1}={at}us" for at in reversed(FIRSTS)],
    "nested ranges": [f"{at // 2 + 1}-{COUNT - at // 2}=1ns" for at in FIRSTS],
    "one range many times": ["1-=1ms"] * STEPS,
}


def seconds(notation, clocks):
    """The least processor time of three runs."""
    arguments = ["log", f"--format=log={notation}", *(f"--clock=log:{clock}" for clock in clocks)]
    runs = [usage_of(arguments) for _ in range(3)]
    return min(usage.ru_utime + usage.ru_stime for usage in runs)


failures = []
for name, (notation, line_of) in LOGS.items():
    with open("log", "w", encoding="utf-8") as log:
        log.writelines(line_of(i) for i in range(COUNT))
    one = seconds(notation, ["1-=1ms"])
    for kind, clocks in CORRECTIONS.items():
        many = seconds(notation, clocks)
        if many > MOST_TIMES_SLOWER * one + 0.1:
            failures.append(f"{name}, with {kind}, took {many:.2f} s, and {one:.2f} s with one")

assert not failures, "\n".join(failures)
