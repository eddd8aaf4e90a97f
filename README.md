# straighten
Merges huge logs that are almost in time order into one timeline, in little memory.

    stet build -o tmp/straighten
    tmp/straighten examples/api.log examples/db.log --clock examples/db.log=-2s

Each entry is written as its corrected time in UTC, its source and its original text, with tabs between them. A place where a clock seems to have jumped has a line of its own.

    2027-01-06T10:00:00.000000000Z	examples/db.log:1	2027-01-06 10:00:02 connected
    2027-01-06T10:00:01.000000000Z	examples/api.log:1	2027-01-06T10:00:01Z request 1
    2027-01-06T10:00:02.000000000Z	examples/api.log:4	2027-01-06T10:00:02Z request 2
    2027-01-06T10:00:03.000000000Z	examples/db.log:2	2027-01-06 10:00:05 disk full
    2027-01-06T10:00:04.000000000Z	examples/api.log:2	2027-01-06T10:00:04Z request 2 failed
      at orders.save
    2027-01-06T11:00:05.000000000Z	jump	examples/db.log:3: the clock seems to have jumped forward 1h0m2s, or the log was silent
    2027-01-06T11:00:05.000000000Z	examples/db.log:3	2027-01-06 11:00:07 retrying
    2027-01-06T11:00:06.000000000Z	examples/db.log:4	2027-01-06 11:00:08 saved

Standard error says how disordered each log was.

    examples/api.log: 3 entries, 1 out of order
      worst lag: 2s, at line 4
      straying up to 183 B: 1
      window: 183 B
      spilled: 0
    examples/db.log: 4 entries, in order
      clock jumps: 1
      window: 0 B
      spilled: 0

| Option | What it does |
|-|-|
| `-c`, `--clock LOG=SHIFT` | Adds a shift such as `-1.5s` or `1h30m` to a log's times. `LOG:100-=SHIFT` starts at line 100, and `LOG:100-200=SHIFT` ends with line 200. Corrections add up. |
| `--format LOG=FORMAT` | `iso` (`2027-01-06T10:00:00.5+01:00`, the default), `unix` (`1799229600.5`) or `apache` (`06/Jan/2027:10:00:00 +0100`). |
| `--after LOG=TEXT` | Timestamps follow the first TEXT in a line, such as `"time":"` or `[`, and don't begin it. |
| `--jump DURATION` | The smallest step to note as a jump. The default is `1m`. |
| `-m`, `--memory SIZE` | What the windows and the side sort may hold. The default is `64M`. |
| `-o`, `--out FILE` | Writes the timeline to a file, all or nothing. |
| `--measure` | Only prints the measurements, on standard output. |
| `-q`, `--quiet` | Leaves the measurements off standard error. |

It exits with 2 for a mistake on the command line, and with 1 if a file can't be used.

## How it works
1. **Measure** (src/surveys.stet). An entry *strays* as far as the memory that it takes to hold the entries above it that have later times. A window repairs it if it's at least that large. So one entry from the far future puts all the rest "out of order", though they stray very little.
2. **Share** (src/sharing.stet). Up to three quarters of the memory goes to the windows that save the most entries for their bytes, and the rest to the side sort.
3. **Spill** (src/passes.stet). Only a log that strays beyond its window is read for its stragglers. The side sort keeps them in memory, or in `$TMPDIR` if there are too many.
4. **Merge** (src/passes.stet). The logs go through their windows, and are merged with the stragglers.

Beyond `--memory`, it takes about 10 MB, and a buffer of up to a few hundred kilobytes for each log. An entry is always held whole, so a giant one takes about four times its size.

These times are for logs of 940 MB and 8 million entries each, in the page cache, with the default memory and the output discarded.

| Input | Time | Peak memory |
|-|-:|-:|
| In order | 1.4 s | 13 MB |
| With bursts and 400 very late entries | 2.4 s | 51 MB |
| Fully shuffled | 9.1 s | 49 MB |
| Four nearly ordered logs (`sort -S 64M` takes 14.9 s) | 7.7 s | 52 MB |

## What's proved, and what isn't
These are proved:
- Two entries compare by time, then by log, and then by line.
- A correction adds exactly the shifts that cover the line, and is refused only outside the years 0000 to 9999.
- A window gives back exactly the entries that it was given, unchanged and in order.
- The shares of the windows and the side sort add up to `--memory`, and a log in which no disorder was measured gets no window.

Every run checks that each pass read the same bytes, by their checksum, and that the timeline has as many entries as the logs.

The rest is only tested: reading timestamps and entries, measuring, which entries spill (and that an ordered log spills none), the side sort, the merge and the jumps. The whole timeline is compared with a plain sort's, on generated logs, corrections and memory sizes, and on 70 MB through the built program. `--out` is tested against kills, power cuts and a failing disk. Real memory use was measured by hand.
