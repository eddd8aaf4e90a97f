#!/usr/bin/env python3
"""Holds the real memory of the built program, $PROGRAM, to the figures in README.md."""
import os
import sys

MB = 1 << 20
COUNT = 2_000_000  # entries of 100 bytes, so each log is far larger than any limit below

NEARLY_ORDERED = 25 * MB

# What the program may take beyond --memory.
FIXED = 5 * MB
PER_CORE = 10 * MB
COPIES_OF_A_GIANT = 5  # on each core

# The time of each log's entry number i, in milliseconds.
SHAPES = {
    "ordered": lambda i: i,
    "straggling": lambda i: i // 2 if i % 10_000 == 0 else i ^ 15,
    "reversed": lambda i: COUNT - i,
    "shuffled": lambda i: i * 1_236_067 % COUNT,
}

if sys.platform != "linux":
    with open(os.environ["SKIP_FILE"], "w") as skip:
        skip.write("it takes Linux to limit the cores")
    sys.exit()

CORES = sorted(os.sched_getaffinity(0))[:4]


def peak_memory(memory, cores):
    """A child's peak starts at its parent's size, so this script must stay small."""
    os.sched_setaffinity(0, cores)
    command = [os.environ["PROGRAM"], "log", "-q", "--format", "log=unix", "-m", str(memory)]
    discard = (os.POSIX_SPAWN_OPEN, 1, os.devnull, os.O_WRONLY, 0)
    environment = {**os.environ, "TMPDIR": os.getcwd()}
    child = os.posix_spawn(command[0], command, environment, file_actions=[discard])
    _, status, usage = os.wait4(child, 0)
    assert status == 0, f"{command} ended with {status}"
    return usage.ru_maxrss * 1024


def write_log(entries):
    """Takes each entry's time and size. A long one's text is a hole, which needs no disk."""
    with open("log", "wb") as log:
        for time, size in entries:
            log.write(b"%d " % (1_800_000_000_000 + time))
            if size < 8192:
                log.write(b"x" * (size - 15))
            else:
                log.seek(size - 15, os.SEEK_CUR)
            log.write(b"\n")


def check(name, memory, cores, most):
    peak = peak_memory(memory, cores)
    if peak > most:
        case = f"{name}, with {memory // MB}M on {len(cores)} cores"
        failures.append(f"{case}, took {peak // MB} MB, and may take {most // MB} MB")


def limit(memory, cores, largest=0):
    return memory + FIXED + len(cores) * (PER_CORE + COPIES_OF_A_GIANT * largest)


failures = []
for name, time_of in SHAPES.items():
    write_log((time_of(i), 100) for i in range(COUNT))
    for memory, cores in [(4 * MB, CORES), (64 * MB, CORES[:1]), (64 * MB, CORES)]:
        # A log that's nearly in order needs next to none of what it's allowed.
        is_nearly_ordered = name in ("ordered", "straggling")
        check(name, memory, cores, NEARLY_ORDERED if is_nearly_ordered else limit(memory, cores))

# With no memory, each straggler is a run of its own.
write_log((-i, 15) for i in range(COUNT // 2))
check("a million runs", 0, CORES[:1], limit(0, CORES[:1]))

write_log((-i, 2 * MB) for i in range(100))
check("giant stragglers", 4 * MB, CORES, limit(4 * MB, CORES, 2 * MB))

# One writer's clock is ahead, so each block leaves an entry to wait, and they all fall due at once.
STRETCH = 12_000
write_log((i, 33_000) if i % 2 else (i - i % STRETCH + STRETCH, 3900) for i in range(3 * STRETCH))
for cores in [CORES[:1], CORES]:
    check("a window that falls due at once", 32 * MB, cores, limit(32 * MB, cores))

assert not failures, "\n".join(failures)
