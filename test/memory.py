#!/usr/bin/env python3
"""Holds the real memory of the built program, $PROGRAM, to the figures in README.md."""
from peaks import CORES, MB, PER_LOG, check, failures, limit, write_log

COUNT = 2_000_000  # entries of 100 bytes, so each log is far larger than any limit below

NEARLY_ORDERED = 25 * MB

# The time of each log's entry number i, in milliseconds.
SHAPES = {
    "ordered": lambda i: i,
    "straggling": lambda i: i // 2 if i % 10_000 == 0 else i ^ 15,
    "reversed": lambda i: COUNT - i,
    "shuffled": lambda i: i * 1_236_067 % COUNT,
}

for name, time_of in SHAPES.items():
    write_log((time_of(i), 100) for i in range(COUNT))
    for memory, cores in [(4 * MB, CORES), (64 * MB, CORES[:1]), (64 * MB, CORES)]:
        # A log that's nearly in order needs next to none of what it's allowed.
        is_nearly_ordered = name in ("ordered", "straggling")
        check(name, memory, cores, NEARLY_ORDERED if is_nearly_ordered else limit(memory, cores))

    # Every entry has an x, and none has a y.
    if name == "straggling":
        for text in ["x", "y"]:
            options = ["--format", "log=unix", "--match", text]
            check(f"--match {text}", 64 * MB, CORES, NEARLY_ORDERED, options)

# This log is in order, and runs through the hour that Berlin's clocks showed twice.
with open("log", "wb") as log:
    for i in range(COUNT):
        minute, second = divmod(i * 7200 // COUNT % 3600, 60)
        log.write(b"Oct 25 02:%02d:%02d %s\n" % (minute, second, b"x" * 83))
LOCAL = ["--format", "log=syslog", "--year", "log=2026", "--zone", "log=Europe/Berlin"]
check("local time", 64 * MB, CORES, NEARLY_ORDERED, LOCAL)

# These sizes fill the windows' pages worst.
for size in [1350, 2000, 4060]:
    count = 120 * MB // size
    write_log((i * 1_236_067 % count, size) for i in range(count))
    check(f"shuffled entries of {size} bytes", 64 * MB, CORES[:1], limit(64 * MB, CORES[:1], size))

# With no memory, each straggler is a run of its own.
write_log((-i, 15) for i in range(COUNT // 2))
check("a million runs", 0, CORES[:1], limit(0, CORES[:1]))

write_log((-i, 2 * MB) for i in range(100))
check("giant stragglers", 4 * MB, CORES, limit(4 * MB, CORES, 2 * MB))

# One writer's clock is ahead, so each block leaves an entry to wait, and they all fall due at once.
STRETCH = 12_000
write_log((i, 33_000) if i % 2 else (i - i % STRETCH + STRETCH, 3900) for i in range(3 * STRETCH))
for cores in [CORES[:1], CORES]:
    check("a window that falls due at once", 32 * MB, cores, limit(32 * MB, cores))


def check_hosts(name, count, entries_of, largest):
    """Merges many ordered logs, which get no windows."""
    names = ["log"] + [f"host{n}" for n in range(1, count)]
    for n, each in enumerate(names):
        write_log(entries_of(n), each)
    options = names[1:] + [f"--format={each}=unix" for each in names]
    for cores in [CORES[:1], CORES]:
        check(name, MB, cores, limit(MB, cores, largest) + count * PER_LOG, options)


check_hosts("a dump in each log", 100, lambda n: [(0, 20), (3_600_000 + n, 10 * MB)], 10 * MB)

# The large entry may be anywhere among the small ones, and the logs' may all have the same time.
for size in [80_000, 500_000, 2 * MB]:
    def entries_of(n):
        above, below = [0, 1, 50, 400][n % 4], [0, 1, 400][n % 3]
        dump = (3_600_000 + n % 5, size)
        return [(i, 100) for i in range(above)] + [dump] + [(7_200_000, 100)] * below

    check_hosts(f"an entry of {size} bytes in each log", 300, entries_of, size)

assert not failures, "\n".join(failures)
