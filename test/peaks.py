"""Helpers for the scripts that measure the real memory of the built program, $PROGRAM."""
import os
import sys

from usage import usage_of

MB = 1 << 20

# What the program may take beyond --memory.
FIXED = 5 * MB
PER_CORE = 10 * MB
PER_LOG = 300 << 10
COPIES_OF_A_GIANT = 5  # on each core

# From this size on, an entry's weight may not cover the quarter that the allocator can add to it.
ROUNDED_SIZE = 512

if sys.platform != "linux":
    with open(os.environ["SKIP_FILE"], "w") as skip:
        skip.write("it takes Linux to limit the cores")
    sys.exit()

CORES = sorted(os.sched_getaffinity(0))[:4]

failures = []


def peak_memory(memory, cores, options):
    """A child's peak starts at its parent's size, so this script must stay small."""
    os.sched_setaffinity(0, cores)
    return usage_of(["log", "-m", str(memory), *options]).ru_maxrss * 1024


def write_log(entries, name="log"):
    """Takes each entry's time and size. A long one's text is a hole, which needs no disk."""
    with open(name, "wb") as log:
        for time, size in entries:
            log.write(b"%d " % (1_800_000_000_000 + time))
            if size < 8192:
                log.write(b"x" * (size - 15))
            else:
                log.seek(size - 15, os.SEEK_CUR)
            log.write(b"\n")


def check(name, memory, cores, most, options=("--format", "log=unix")):
    peak = peak_memory(memory, cores, options)
    if peak > most:
        case = f"{name}, with {memory // MB}M on {len(cores)} cores"
        failures.append(f"{case}, took {peak // MB} MB, and may take {most // MB} MB")


def limit(memory, cores, largest=0):
    rounding = memory // 4 if largest >= ROUNDED_SIZE else 0
    return memory + rounding + FIXED + len(cores) * (PER_CORE + COPIES_OF_A_GIANT * largest)
