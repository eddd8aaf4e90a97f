#!/usr/bin/env python3
"""Writes the eight logs of one incident, about 2 GB, and prints the arguments that merge them.

    cd FOLDER && python3 make_load.py [ENTRIES_PER_LOG] > args && straighten $(cat args) > /dev/null
"""
import random
import sys
import time
from multiprocessing import Pool

COUNT = int(sys.argv[1]) if len(sys.argv) > 1 else 2_000_000
SECOND = 1_000_000
START = 1_799_229_600 * SECOND
GAP = 10_800  # so that 2 million entries cover six hours
WORDS = "request user order cache timeout retry payment session queue worker failed ok".split()
LEVELS = ["INFO", "WARN", "DEBUG", "ERROR"]


def clock(pattern, micros):
    return time.strftime(pattern, time.gmtime(micros // SECOND))


def iso_millis(micros):
    return f"{clock('%Y-%m-%dT%H:%M:%S', micros)}.{micros % SECOND // 1000:03}"


def iso_micros(micros):
    return f"{clock('%Y-%m-%dT%H:%M:%S', micros)}.{micros % SECOND:06}"


def address(rng):
    return f"10.{rng.randrange(256)}.{rng.randrange(256)}.{rng.randrange(256)}"


# How each log's entries begin and end.
LOGS = {
    "app1.log": (lambda t, rng: f"{iso_millis(t)}Z {rng.choice(LEVELS)} ", "\n"),
    "app2.log": (lambda t, rng: f"{iso_micros(t)}+00:00 {rng.choice(LEVELS)} ", "\n"),
    "app3.log": (lambda t, rng: f"{iso_millis(t).replace('T', ' ')} {rng.choice(LEVELS)} ", "\n"),
    "json1.log": (lambda t, rng: f'{{"time":"{iso_micros(t)}Z","msg":"', '"}\n'),
    "json2.log": (
        lambda t, rng: f'{{"level":"{rng.choice(LEVELS)}","time":"{iso_millis(t)}Z","msg":"',
        '"}\n',
    ),
    "access.log": (
        lambda t, rng: f'{address(rng)} - - [{clock("%d/%b/%Y:%H:%M:%S", t)} +0000] "GET /',
        '" 200\n',
    ),
    "unix.log": (lambda t, rng: f"{t // SECOND}.{t % SECOND // 1000:03} ", "\n"),
    "db.log": (lambda t, rng: f"{iso_millis(t).replace('T', ' ')} UTC LOG: ", "\n"),
}


def lateness(index, rng):
    if rng.randrange(10_000) == 0:
        return rng.randrange(600 * SECOND, 3 * 3600 * SECOND)
    jumble = rng.randrange(50_000)
    return jumble + 5 * SECOND if 2000 <= index % 5000 < 2300 else jumble


def clock_error(name, index):
    if name == "app2.log":
        return 90 * SECOND
    return -3600 * SECOND if name == "unix.log" and index >= COUNT // 2 else 0


def write_log(name):
    rng = random.Random(name)
    begin, end = LOGS[name]
    filler = " ".join(rng.choices(WORDS, k=10_000))
    phase = rng.randrange(5000)
    with open(name, "w") as log:
        for index in range(COUNT):
            micros = START + index * GAP + clock_error(name, index)
            if name != "db.log":
                micros -= lateness(index + phase, rng)
            head = begin(micros, rng)
            at = rng.randrange(50_000)
            log.write(head + filler[at : at + rng.randint(60, 200) - len(head) - len(end)] + end)
            if name.startswith("app") and rng.randrange(100) == 0:
                for _ in range(rng.randint(5, 30)):
                    log.write(f"\tat com.shop.{rng.choice(WORDS)}.run(Main.java:{at % 900})\n")


if __name__ == "__main__":
    with Pool() as pool:
        pool.map(write_log, LOGS)
    print(*LOGS)
    print('--after json1.log="time":" --after json2.log="time":"')
    print("--format access.log=apache --after access.log=[ --format unix.log=unix")
    print(f"--clock app2.log=-90s --clock unix.log:{COUNT // 2 + 1}-=1h")
