#!/usr/bin/env python3
"""Holds the real memory of the built program, $PROGRAM, to README.md's figures on drawn logs.

Each log has a few writers, with their own clocks and sizes of entry. Run it in an empty folder.
It takes about ten minutes.
"""
import random
import sys
from pathlib import Path

sys.path.insert(0, str(Path(__file__).parent.parent / "test"))
from peaks import CORES, MB, check, failures, limit, write_log

MOST_BYTES = 1500 * MB
MOST_ENTRIES = 1_000_000

# The index and the buffers that grow with the square root of a log's size, at MOST_BYTES.
INDEX = 4 * MB

# The time that a writer gives entry i of n.
CLOCKS = {
    "right": lambda i, n: i,
    "ahead": lambda i, n: i + 1000 * n,
    "behind": lambda i, n: i - n // 2,
    "stuck ahead": lambda i, n: (4 * i // n + 1) * n // 4,
    "backward": lambda i, n: n - i,
    "random": lambda i, n: i * 1_236_067 % n,
}

for seed in range(int(sys.argv[1]) if sys.argv[1:] else 60):
    rng = random.Random(seed)
    writers = [("right", rng.choice([15, 300, 9000, 33_000]))] * rng.choice([0, 1, 1, 5, 30])
    for _ in range(rng.choice([1, 1, 2])):
        writers.append((rng.choice(list(CLOCKS)), rng.choice([15, 100, 1000, 3900, 3900, 20_000, MB])))

    sizes = [size for _, size in writers]
    count = min(MOST_BYTES * len(sizes) // sum(sizes), MOST_ENTRIES)
    turns = ((i, writers[i % len(writers)]) for i in range(count))
    write_log((CLOCKS[clock](i, count), size) for i, (clock, size) in turns)
    for memory in [rng.choice([0, MB, 8 * MB]), rng.choice([32 * MB, 128 * MB])]:
        cores = rng.choice([CORES[:1], CORES])
        most = limit(memory, cores, max(sizes)) + INDEX
        check(f"seed {seed}, {sorted(set(writers))}", memory, cores, most)

assert not failures, "\n".join(failures)
