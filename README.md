# straighten
Merges huge logs that are almost in time order into one timeline, in little memory.

    stet build -o tmp/straighten
    tmp/straighten examples/api.log examples/db.log --clock examples/db.log=-2s

Each entry is written as its corrected time in UTC, its source and its original text, with tabs between them. A place where a clock seems to have jumped has a line of its own.

    2027-01-06T10:00:00.000000000Z	examples/db.log:1	2027-01-06 10:00:02 connected
    2027-01-06T10:00:01.000000000Z	examples/api.log:1	2027-01-06T10:00:01Z request 1
    2027-01-06T10:00:02.000000000Z	examples/api.log:4	2027-01-06T10:00:02Z request 2
    2027-01-06T10:00:03.000000000Z	examples/db.log:2	2027-01-06 10:00:05 disk full
    2027-01-06T10:00:04.000000000Z	examples/api.log:2	2027-01-06T10:00:04Z request 2 failed
      at orders.save
    2027-01-06T11:00:05.000000000Z	jump	examples/db.log:3: the clock seems to have jumped forward 1h0m2s, or the log was silent
    2027-01-06T11:00:05.000000000Z	examples/db.log:3	2027-01-06 11:00:07 retrying
    2027-01-06T11:00:06.000000000Z	examples/db.log:4	2027-01-06 11:00:08 saved

Standard error says how disordered each log was.

    examples/api.log: 3 entries, 1 out of order
      worst lag: 2s, at line 4
      straying up to 183 B: 1
      window: 183 B
      spilled: 0
    examples/db.log: 4 entries, in order
      clock jumps: 1
      window: 0 B
      spilled: 0

| Option | What it does |
|-|-|
| `-c`, `--clock LOG=SHIFT` | Adds a shift such as `-1.5s` or `1h30m` to a log's times. `LOG:100-=SHIFT` starts at line 100, and `LOG:100-200=SHIFT` ends with line 200. Corrections add up. |
| `--format LOG=FORMAT` | `iso` (`2027-01-06T10:00:00.5+01:00`, the default), `unix` (`1799229600.5`) or `apache` (`06/Jan/2027:10:00:00 +0100`). |
| `--after LOG=TEXT` | Timestamps follow the first TEXT in a line, such as `"time":"` or `[`, and don't begin it. |
| `--jump DURATION` | The smallest step to note as a jump. The default is `1m`. |
| `-m`, `--memory SIZE` | What the windows and the side sort may hold. The default is `64M`. |
| `-o`, `--out FILE` | Writes the timeline to a file, all or nothing. |
| `--measure` | Only prints the measurements, on standard output. |
| `-q`, `--quiet` | Leaves the measurements off standard error. |

It exits with 2 for a mistake on the command line, and with 1 if a file can't be used.

## How it works
1. **Measure** (src/surveys.stet). An entry *strays* as far as the memory that it takes to hold the entries above it that have later times. A window repairs it if it's at least that large. So one entry from the far future puts all the rest "out of order", though they stray very little. This pass also indexes each log in *blocks* that can be read by themselves.
2. **Share** (src/sharing.stet). Up to three quarters of the memory goes to the windows that save the most entries for their bytes, and the rest to the side sort.
3. **Spill** (src/stragglers.stet). Only the blocks that stray beyond their window are searched for stragglers. The side sort keeps those in memory, or in `$TMPDIR` if there are too many.
4. **Merge** (src/weaving.stet). The timeline is cut into *slices* of time, and blocks are read in order of their earliest entries. Each core reads, sorts and formats a whole slice, and merges it with the stragglers. An entry that's read before its slice waits in the windows.

## Time and memory
These times are from four cores with AVX-512, with the logs in the page cache, the default memory and the output discarded. The machine was shared, so they vary. bench/make_load.py writes the incident's logs.

| Input | Time | Peak memory |
|-|-:|-:|
| An incident: eight nearly ordered logs, 2 GB and 16 million entries | 0.4 to 0.7 s | 20 MB |
| The same on one core | 1.6 to 2.2 s | 12 MB |
| The same with `--out`, which waits for the disk | about 3 s | 25 MB |
| One log of 1 GB and 8 million entries, in order | 0.4 to 0.6 s | 10 MB |
| The same, fully shuffled | 10 to 11 s | 105 MB |
| Three entries | 1 ms | 3 MB |

`--memory` limits the windows and the side sort, and not the whole process. Beyond it, the program takes:
- about 3 MB for each core, or up to about 10 MB if the logs are badly shuffled. `taskset` limits the cores that it uses.
- up to a few hundred kilobytes for each log.
- an index and buffers that grow with the square root of a log's size. A fully shuffled log of 4 GB takes 135 MB in all.
- a few times the size of a giant entry, on each core that has one, since an entry is always held whole.

## What's proved, and what isn't
These are proved:
- The shares of the windows and the side sort add up to `--memory`, and a log in which no disorder was measured gets no window.
- The full comparison of two entries goes by time, then by log, and then by line. Most entries are sorted as packed numbers instead, and it's only tested that those agree with it.
- Correcting one timestamp adds exactly the shifts that cover its line, and is refused only outside the years 0000 to 9999. Carrying that correction over to the similar timestamps below it is only tested.
- The window that's used to pick out stragglers gives back exactly the times and sizes that it was given, in order of time. Holding the entries' text until its slice is only tested.

Every run checks that each pass read the same bytes, by each block's checksum, and that the timeline has as many entries as the logs.

The rest is only tested: reading timestamps and entries, measuring, which entries spill (and that an ordered log spills none), the side sort, the merge and the jumps. The whole timeline and the measurements are compared with a plain version's (src/plain.tests), on generated logs, corrections, memory sizes and numbers of cores. The built program is compared with a plain sort on 70 MB of oddly shaped logs, and on a 50 MB incident. `--out` is tested against kills, power cuts and a failing disk. Real memory use was measured by hand.
