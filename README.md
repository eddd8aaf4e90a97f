# straighten
Merges huge logs that are almost in time order into one timeline, in little memory.

    stet build -o tmp/straighten
    tmp/straighten examples/api.log examples/db.log --clock examples/db.log=-2s

Each entry is written as its corrected time in UTC, its source and its original text, with tabs between them. A place where a clock seems to have jumped has a line of its own.

    2027-01-06T10:00:00.000000000Z	examples/db.log:1	2027-01-06 10:00:02 connected
    2027-01-06T10:00:01.000000000Z	examples/api.log:1	2027-01-06T10:00:01Z request 1
    2027-01-06T10:00:02.000000000Z	examples/api.log:4	2027-01-06T10:00:02Z request 2
    2027-01-06T10:00:03.000000000Z	examples/db.log:2	2027-01-06 10:00:05 disk full
    2027-01-06T10:00:04.000000000Z	examples/api.log:2	2027-01-06T10:00:04Z request 2 failed
      at orders.save
    2027-01-06T11:00:05.000000000Z	jump	examples/db.log:3: the clock seems to have jumped forward 1h0m2s, or the log was silent
    2027-01-06T11:00:05.000000000Z	examples/db.log:3	2027-01-06 11:00:07 retrying
    2027-01-06T11:00:06.000000000Z	examples/db.log:4	2027-01-06 11:00:08 saved

Standard error says how disordered each log was.

    examples/api.log: 3 entries, 1 out of order
      worst lag: 2s, at line 4
      straying up to 183 B: 1
      window: 183 B
      spilled: 0
    examples/db.log: 4 entries, in order
      clock jumps: 1
      window: 0 B
      spilled: 0

| Option | What it does |
|-|-|
| `-c`, `--clock LOG=SHIFT` | Adds a shift such as `-1.5s`, `1h30m` or `-0.000012345s` to a log's times. `LOG:100-=SHIFT` starts at line 100, and `LOG:100-200=SHIFT` ends with line 200. Corrections add up exactly, and each has to be a whole number of nanoseconds. |
| `--format LOG=FORMAT` | `iso` (`2027-01-06T10:00:00.5+01:00`, the default), `unix` (`1799229600.5`), `apache` (`06/Jan/2027:10:00:00 +0100`), `syslog` (`Jan  6 10:00:00`) or a pattern. |
| `--year LOG=YEAR` | The year of the log's first timestamp, in four digits. A format with no year needs it, and any other refuses it. |
| `--zone LOG=ZONE` | The log's times are local to an IANA zone, such as `Europe/Berlin`, and not in UTC. |
| `--after LOG=TEXT` | Timestamps follow the first TEXT in a line, such as `"time":"` or `[`, and don't begin it. |
| `--match TEXT` | Keeps only the entries that contain TEXT, and the jump notes. It may be repeated. |
| `--jump DURATION` | The smallest step to note as a jump, by the rule below. The default is `1m`. |
| `-m`, `--memory SIZE` | What the windows and the side sort may hold. The default is `64M`. |
| `-o`, `--out FILE` | Writes the timeline to a file, all or nothing. |
| `--measure` | Only prints the measurements, on standard output. |
| `-q`, `--quiet` | Leaves the measurements off standard error. |

It exits with 2 for a mistake on the command line, and with 1 if a file can't be used. If one of its own checks fails (see the last section), that's a bug, and it exits with 101.

## Following one request
    tmp/straighten examples/api.log examples/db.log --match 'request 2' --match disk

`--match` keeps the entries, from all the logs, that contain any of the texts. Each is written once, with the time, source, line number and order that it has in the full timeline.
- TEXT is compared byte for byte, so case counts and no character is special. It can't be empty, or have a newline in it.
- It may be anywhere in a line as the log has it, including its timestamp. The time and source that the timeline adds aren't searched.
- A multiline entry stays in one piece. If any of its lines has a TEXT, all of them are kept, so a stack trace comes with the line that it belongs to.
- Every jump note stays, even if its entry doesn't. The measurements and `--measure` still describe the whole logs.
- Finding nothing isn't an error: the exit is 0, and `--out` is still written.

## Jump notes
A step of at least `--jump` from one entry to the next is noted, **unless the log soon comes back to where it left off, having leapt or hurried over the time in between.** A clock that's set back has to go through that time again at its usual pace, and late entries or a burst from the future don't.
- *Soon* is within 128 KiB of the log and 8 more large steps, which are those of over half of `--jump`.
- *Back* is to within a quarter of the step, or beyond that after a step back. A log that hurries after a step back has to get all the way.
- *Leapt* is over half of that time in one step. *Hurried* is at over twice the usual pace, which is the mean of the log above.

A lone entry that the very next one comes back from is passed over first. So, well away from a jump, it neither removes nor moves its note, and gets none itself. The steps after a log's first entry and before its last are never noted.

Times alone can't always tell a jump from late entries, so the rule has limits.
- A long silence looks like a jump forward, and is noted too. Raise `--jump` for a quiet log.
- Buffered entries are noted as jumps if they take too long to come back, or go through over half of the time at about the usual pace. So are entries from the future that are under four usual gaps ahead.
- A clock that's set back is missed if the log then happens to be silent for half of that time, or is much quieter than it has been. With entries at random, a clock set back an hour is noted almost always if they're two minutes apart on average, nine times in ten if five, and two in three if ten.
- It's also missed if it lands by the start of a recent long silence, since the entries in between look like a burst from the future.
- A stray entry next to a jump can move its note or change its size. So can several side by side, if they soon follow it and land by where it left off.
- A shuffled log gets notes that mean nothing.

## After a crash
A crash often leaves zero bytes in a log, just before the next line. In every format, a line that begins with zero bytes is read as if it began after them, however many there are. They stay in its text, and such a line may have the log's first timestamp.

Zero bytes later in a line begin no entry. So if the crash cut a line short, the first line after it is joined to that one, and gets its entry's time.

## Patterns
A `--format` with a `%` in it is a pattern. It needs a month, day, hour, minute and second, once each, and at most one year. It reads no zone.

| In a pattern | Matches |
|-|-|
| `%Y` | Four digits. |
| `%m`, `%H`, `%M` | Two digits. |
| `%S` | Two digits, with a fraction or a leap second as in `iso`. |
| `%d` | Two digits, or else one, which may follow a space. |
| `%b` | `Jan` to `Dec`. |
| `%a` | `Mon` to `Sun`, whatever the date. |
| `%?` | Any one byte of the line. |
| `%%` | `%`. Anything else matches itself. |

It's tried at the start of a line, or where `--after` says, and a `[` there is passed over unless the pattern begins with one. A line that doesn't match, or has an impossible time, begins no entry.

| Log | Options |
|-|-|
| Syslog | `--format LOG=syslog --year LOG=2026`, where `syslog` stands for `%b %d %H:%M:%S` |
| Apache's errors | `--format 'LOG=[%a %b %d %H:%M:%S %Y]'` |
| Kubernetes | `--format 'LOG=%?%m%d %H:%M:%S' --year LOG=2026` |
| Redis | `--format 'LOG=%? %d %b %Y %H:%M:%S' --after LOG=:` |

## Years and local time
`--year` is the year of the log's first timestamp, as its own calendar had it. The log is taken to cover twelve months, starting with the month before that timestamp's. So one that starts in December 2026 covers November 2026 to October 2027.

With `--zone`, each timestamp that has no zone of its own is local time there, with the offset in force on its date. An offset, or a `Z` or `z` just after the time, is a zone of its own, but a name such as `CET` isn't. `unix` times are unaffected.
- A time that the clocks skipped is read with the offset from before the change.
- A time that they showed twice has two readings. The first such timestamp in a log takes the earlier. Each other takes the reading that's nearer to the one chosen for the last such timestamp above it, and the later on a tie.

`--clock` is added after all this, and never changes which year or reading is chosen. So it can mend a log that's misread, which may happen if:
- the log starts in a repeated hour.
- it's silent there for half of that hour, or an entry there is late by half of it. Only timestamps with no zone of their own count. On Lord Howe Island, the repeated "hour" is 30 minutes.
- it outlasts its twelve months.
- the zone's rules have changed since the program was built. It has its own copy of IANA's database, which is version 2026f with today's Stet.

## Short zones
PostgreSQL writes some zones as hours alone, as in `2027-01-06 13:00:00.123 +03`. A *short zone* follows an `iso` or `apache` time that has no other zone. It's a space, a sign and two digits from 00 to 14, with no digit or point next.

If a log's first timestamp has a short zone, every short zone in that log is read as that many hours, and they may differ from line to line. In any other log, none is read. The text can't always tell a zone from a message, so a log whose first message begins like `-12 items` is misread: that entry, and each one that begins in the same way, is hours out.

## How it works
1. **Measure** (src/surveys.stet). An entry *strays* as far as the memory that it takes to hold the entries above it that have later times. A window repairs it if it's at least that large. So one entry from the far future puts all the rest "out of order", though they stray very little. This pass also indexes each log in *blocks* that can be read by themselves. For that, a block records which reading its first time from a repeated hour took.
2. **Share** (src/sharing.stet). Up to three quarters of the memory goes to the windows that save the most entries for their bytes, and the rest to the side sort.
3. **Spill** (src/stragglers.stet, src/judging.stet). Only the blocks that stray beyond their window are searched for stragglers. The side sort keeps those in memory, or in `$TMPDIR` if there are too many.
4. **Merge** (src/weaving.stet). The timeline is cut into *slices* of time, and blocks are read in order of their earliest entries. Each core reads, sorts and formats a whole slice, and merges it with the stragglers. An entry that's read before its slice waits in the windows. `--match` is applied last, as each entry is about to be written (src/searches.stet).

A window only holds entries back. So after a burst from the future that outweighs the window, the entries that follow are the ones that spill, until the log's time catches up. The timeline is right, but it's slower and may need the disk. A `--clock` on the burst's lines, such as `--clock api.log:100-200=-2h`, avoids that.

## Time and memory
These times are from four cores with AVX-512, with the logs in the page cache, the default memory and the output discarded. The machine was shared, so they vary. bench/make_load.py writes the incident's logs.

| Input | Time | Peak memory |
|-|-:|-:|
| An incident: eight nearly ordered logs, 2 GB and 16 million entries | 0.4 to 0.7 s | 20 MB |
| The same on one core | 1.6 to 2.2 s | 12 MB |
| The same with `--out`, which waits for the disk | about 3 s | 25 MB |
| The incident with a `--match` that few entries have | 0.7 to 0.9 s | 16 MB |
| The incident with one that nearly all have | 1.0 to 1.3 s | 20 MB |
| One log of 1 GB and 8 million entries, in order | 0.4 to 0.6 s | 10 MB |
| The same, fully shuffled | 10 to 11 s | 105 MB |
| A syslog of 2 GB and 20 million entries, with `--zone`, all in a repeated hour | about 1.3 s | 13 MB |
| Three entries | 1 ms | 3 MB |

A busy log takes up to about 15% longer with a pattern and a zone than with `iso` in UTC. It's up to about 50% if few entries share a minute with the one above, as in a quiet or shuffled log. A pattern that spans about 64 bytes or more, with its `--after`, is slower still.

Corrections are added up in advance, so a drift that's corrected in thousands of steps takes about as long as one shift.

Each `--match` is searched for separately, so the incident takes under 2 s with ten of them, and 10 to 12 s with a hundred. Entries that are left out are still put in order, so a shuffled log is about as slow with `--match` as without.

`--memory` limits the windows and the side sort, and not the whole process. Beyond it, the program takes:
- about 3 MB for each core, or up to about 10 MB if the logs are badly shuffled. `taskset` limits the cores that it uses.
- up to a few hundred kilobytes for each log, including a block that may wait beyond its window's share. A larger entry is a block by itself, and isn't read until it's due.
- up to a quarter of `--memory` for the allocator's rounding, if it's filled with entries of over 500 bytes.
- an index and buffers that grow with the square root of a log's size. A fully shuffled log of 4 GB takes 135 MB in all.
- a few times the size of a giant entry, on each core that has one, since an entry is always held whole.

## What's proved, and what isn't
No proof covers a whole run. Each is about one step, and about the calls that finish. These are only tested, whatever the step:
- passing one step's result to the next.
- the bytes that are written. The proofs and checks follow an entry as far as the *writer*, which formats it, so it's only tested that its text comes out intact.
- finding jumps, and keeping each with its entry.
- real memory. The proofs and checks go by an entry's *weight*, which is its text's size plus 128 bytes.

| Step | Proved | Only tested |
|-|-|-|
| Years | The year that's chosen for a month puts it within the log's twelve months, so it's the true year of any timestamp from those months. | Matching a `--format` pattern, and finding the log's first timestamp and its month. |
| Local time | Of a repeated time's two readings, the one nearer to the last one chosen is taken, and the later on a tie. So the true one is taken if it's less than half the repeated hour from the last. | Finding a zone's offsets and the two readings, skipped times, and carrying the last reading from line to line and block to block. |
| Correcting | A timestamp gets exactly the shifts that cover its line, to the nanosecond, and is refused only outside the years 0000 to 9999. It gets its own line's shifts even on the fast path, which reads only the seconds of a timestamp that looks like an earlier one. | Reading `--clock`, reading timestamps and their zones on either path, dividing a log into entries, and the time of the lines above its first timestamp. |
| Sharing | The shares of the windows and the side sort add up to `--memory`, and a log in which no disorder was measured gets no window. | The measurements, and that a disordered log gets a useful window. |
| Spilling | An entry is judged a straggler only if it strays further than its log's window reaches, and no entry of an ordered log strays at all. This assumes that the index has each block's true earliest time and weight, and that a block always reads as the same entries. | Those two assumptions, that just the entries so judged are spilled, and that every entry which strays too far is. |
| Side sort | Adding an entry loses none, and leaves what's in memory within its share. Each batch is sorted before it goes to the temporary file, and packing an entry for the file keeps its time, source and text. Merging sorted batches gives each of their entries once, in order. | Finding the batches in the file, reading them back, feeding them to the merge, and the memory that merging takes. |
| Slicing | Each entry of a block goes to the one slice that it belongs in, unless it's earlier than the time from which the block is said to start. | That the side sort has those earlier entries, and that each block is read once, in time for its slices. |
| Windows | They give back just the entries that they were given, each once and for its own slice, with its time, source and text. | That they're empty at the end. |
| Ordering | Sorting a slice gives each of its entries once, by time, then by log, and then by line. | Gathering the slice's entries from its blocks and the windows. |
| Merging | Each of a slice's entries reaches the writer, and so does each straggler that's taken for it. A straggler goes just after the entries that come before it, and isn't passed again if the slice has it too. | That each reaches the writer with its own text, and that the writer's fast path writes all the entries that it counts. |
| Matching | An entry is kept exactly when there's no `--match` or it contains one of the texts, so none with a matching line is refused. The writer's slow path formats an entry once if it's kept, and otherwise not at all, and formats its jump note either way. With `--match`, the fast path, which doesn't search, isn't used. | Reading `--match`, and that every entry then takes the slow path. |

Every run that writes a timeline checks these, and stops if one is false. Part of the timeline may be on standard output by then, but `--out` is left as it was.
- Each pass read the same bytes, by each block's checksum, and a log's first timestamp is still the one that it had when it was opened. If not, the log was changed, which is no bug, and the exit is 1.
- Each entry that reaches the writer comes after the one before, and there are as many as the first pass counted, including those that `--match` then leaves out. So none is out of order, or lost while another is doubled. Entries that were sorted together aren't compared again, since their order is proved.
- What waits in the windows from one slice to the next weighs no more than their shares and one block for each log. The weight that's checked is proved to be that of the waiting entries. That the check never fails, and that each log keeps to its own part, are only tested.
- The slices follow one another, and each has its blocks' entries in source order. The proofs of slicing and ordering rest on these two.

The whole timeline and the measurements are compared with a plain version's (src/plain.tests), on generated logs, corrections, memory sizes and numbers of cores, with and without `--match`. That version reads short zones, chooses years and readings, adds up shifts and searches lines by itself. But it uses the program's own code to parse timestamps, find jumps and share memory, so those rest on their own tests. Jumps are checked on drawn logs whose true jumps are known, at paces from a second to a day, among late entries.

Logs in true order are checked against their true times: whole runs across New Year and the changes in four zones, and the reading of local times across every zone's changes up to 2040. The built program is compared with a plain sort on 70 MB of oddly shaped logs, on a 50 MB incident with and without `--match`, and on four logs from the night that the clocks went back. `--out` is tested against kills, power cuts, a failing disk and Ctrl-C. test/memory.py measures real memory on 200 MB logs: at most 25 MB for one that's nearly in order, even with `--match`, and `--memory` plus 5 MB and 10 MB a core for one that's reversed or shuffled. It also tries large entries, hundreds of logs that each have one, no memory at all, and a window that falls due at once. test/corrections.py times 5,000 corrections against one. slow/drawn_memory.py, which the gate doesn't run, measures drawn logs. The other figures above were measured by hand.
