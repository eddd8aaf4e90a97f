# straighten
When you look into an incident, you want the logs of all your machines in one timeline. But they're huge, their clocks disagree, and each is only almost in order, because some entries were written late. `straighten` corrects the clocks as you tell it to, puts the entries in order, and merges the logs, all in little memory. It also tells you how disordered each log was, and where a clock seems to have jumped.

## Merging logs
Run these from the top of the project. They build the program and merge two small logs, one of which has a clock that's two seconds fast.

    stet build -o tmp/straighten
    tmp/straighten examples/api.log examples/db.log --clock examples/db.log=-2s

The timeline goes to standard output.

    2027-01-06T10:00:00.000000000Z	examples/db.log:1	2027-01-06 10:00:02 connected
    2027-01-06T10:00:01.000000000Z	examples/api.log:1	2027-01-06T10:00:01Z request 1
    2027-01-06T10:00:02.000000000Z	examples/api.log:4	2027-01-06T10:00:02Z request 2
    2027-01-06T10:00:03.000000000Z	examples/db.log:2	2027-01-06 10:00:05 disk full
    2027-01-06T10:00:04.000000000Z	examples/api.log:2	2027-01-06T10:00:04Z request 2 failed
      at orders.save
    2027-01-06T11:00:05.000000000Z	jump	examples/db.log:3: the clock seems to have jumped forward 1h0m2s, or the log was silent
    2027-01-06T11:00:05.000000000Z	examples/db.log:3	2027-01-06 11:00:07 retrying
    2027-01-06T11:00:06.000000000Z	examples/db.log:4	2027-01-06 11:00:08 saved

An *entry* begins at a line with a timestamp, and takes in the lines after it that have none, such as a stack trace. Each is written as its corrected time in UTC, its log and line number, and its original text, with tabs between them. Entries with the same time follow the order of their logs on the command line, and then of their lines. A place where a clock seems to have jumped gets a note on a line of its own, but nothing is moved unless you correct it.

Standard error says how disordered each log was.

    examples/api.log: 3 entries, 1 out of order
      worst lag: 2s, at line 4
      straying up to 183 B: 1
      window: 183 B
      spilled: 0
    examples/db.log: 4 entries, in order
      clock jumps: 1
      window: 0 B
      spilled: 0

An entry *strays* as far as the memory that it takes to hold the entries above it that have later times. Each log gets a *window*, which is a share of the memory in which entries wait for late ones. An entry that strays further than that is a *straggler*. It's *spilled* to a separate *side sort*, which may use a temporary file, and still comes out in the right place.

## What's proved, and what's only tested
The proofs cover single steps of the work, when those steps finish. No proof covers a whole run, so it's only tested that each step's result is passed on to the next. Each point below gives a rule, and says how much of it is proved.

- **Corrections are exact.** It's proved that a timestamp gets just the shifts that cover its line, to the nanosecond, and is refused only if that takes it outside the years 0000 to 9999. Reading `--clock`, reading timestamps and their zones, dividing a log into entries, and the time of the lines above its first timestamp are only tested.
- **A missing year is filled in rightly.** It's proved that a timestamp from the log's twelve months gets its true year. Matching a pattern, and finding the log's first timestamp and its month, are only tested.
- **A time that the clocks showed twice takes the nearer reading.** It's proved that the reading nearer to the last one chosen is taken, and the later on a tie. That's the true one if it's less than half the repeated hour from the last. Finding a zone's offsets and the two readings, skipped times, and remembering the last reading are only tested.
- **The memory that's shared out is what you allowed.** It's proved that the shares add up to `--memory`, that a log with no measured disorder gets no window, and that adding an entry leaves the side sort within its share. This counts an entry as its text plus 128 bytes. Real memory and the measurements are only tested, and so is whether a disordered log gets a useful window.
- **An entry that fits its window isn't spilled.** It's proved that an entry is judged a straggler only if it strays beyond its window, and that no entry of an ordered log strays at all. This assumes that the first pass recorded the log's times and sizes truly, and that the log reads the same each time. It's only tested that those assumptions hold, that just the entries so judged are spilled, and that every entry which strays too far is.
- **Setting an entry aside doesn't lose it.** It's proved that the windows give back each entry once, when it's due, with its time, source and text. It's also proved that the side sort keeps each entry that it's given, sorts each batch, packs it for the file unchanged, and merges sorted batches in order. It's only tested that the batches are found, read back and fed to that merge, and that the windows end up empty.
- **Sorting loses nothing and doubles nothing.** The timeline is put together one stretch of time after another. It's proved that each entry that's read goes to the stretch that it belongs in, unless it's earlier than that part of its log is recorded to start. It's proved that a stretch is sorted by time, log and line with each entry once, and that its stragglers are merged in at the right places. It's only tested that each part of a log is read once and in time, that the side sort has those earlier entries, and that a stretch's entries are all gathered.
- **`--match` keeps just the entries that contain a text.** It's proved that the search accepts exactly those, and that an entry which goes through it is formatted once if it's accepted, and otherwise not at all. Its jump note is formatted either way, and the quicker way of writing, which doesn't search, isn't used. It's only tested that `--match` is read rightly, and that every entry then goes through the search.

Two important things aren't proved at all. It's only tested that each entry's bytes are really written out, with its own text intact, and that jumps are found and noted at the right entries.

Some rules are checked on every run that writes a timeline, which stops if one is false. Part of the timeline may be on standard output by then, but `--out` is left as it was.
- No log was rewritten while it was being read.
- The entries are in order, and there are as many as were first counted, including those that `--match` leaves out. So none is lost while another is doubled.
- What waits in the windows is within their shares, plus one small part of each log. It's only tested that this check never fails, and that each log keeps to its own share.

The last section says how the tests work.

## Options
| Option | What it does |
|-|-|
| `-c`, `--clock LOG=SHIFT` | Adds a shift such as `-1.5s`, `1h30m` or `-0.000012345s` to a log's times. `LOG:100-=SHIFT` starts at line 100, and `LOG:100-200=SHIFT` ends with line 200. Corrections add up exactly, and each has to be a whole number of nanoseconds. |
| `--format LOG=FORMAT` | `iso` (`2027-01-06T10:00:00.5+01:00`, the default), `unix` (`1799229600.5`), `apache` (`06/Jan/2027:10:00:00 +0100`), `syslog` (`Jan  6 10:00:00`) or a pattern. |
| `--year LOG=YEAR` | The year of the log's first timestamp, in four digits. A format with no year needs it, and any other refuses it. |
| `--zone LOG=ZONE` | The log's times are local to an IANA zone, such as `Europe/Berlin`, and not in UTC. |
| `--after LOG=TEXT` | Timestamps follow the first TEXT in a line, such as `"time":"` or `[`, and don't begin it. |
| `--match TEXT` | Keeps only the entries that contain TEXT, and the jump notes. It may be repeated. |
| `--jump DURATION` | The smallest step to note as a jump, by the rule below. The default is `1m`. |
| `-m`, `--memory SIZE` | What the windows and the side sort may hold. The default is `64M`. |
| `-o`, `--out FILE` | Writes the timeline to a file, all or nothing. |
| `--measure` | Only prints the measurements, on standard output. |
| `-q`, `--quiet` | Leaves the measurements off standard error. |

It exits with 2 for a mistake on the command line, and with 1 if a file can't be used or a log was rewritten. If one of its other checks fails, that's a bug, and it exits with 101.

## Following one request
    tmp/straighten examples/api.log examples/db.log --match 'request 2' --match disk

`--match` keeps the entries, from all the logs, that contain any of the texts. Each is written once, with the time, source, line number and order that it has in the full timeline.
- TEXT is compared byte for byte, so case counts and no character is special. It can't be empty, or have a newline in it.
- It may be anywhere in a line as the log has it, including its timestamp. The time and source that the timeline adds aren't searched.
- A multiline entry stays in one piece. If any of its lines has a TEXT, all of them are kept, so a stack trace comes with the line that it belongs to.
- Every jump note stays, even if its entry doesn't. The measurements and `--measure` still describe the whole logs.
- Finding nothing isn't an error: the exit is 0, and `--out` is still written.

## Jump notes
A step of at least `--jump` from one entry to the next is noted, **unless the log soon comes back to where it left off, having leapt or hurried over the time in between.** A clock that's set back has to go through that time again at its usual pace, and late entries or a burst from the future don't.
- *Soon* is within 128 KiB of the log and 8 more large steps, which are those of over half of `--jump`.
- *Back* is to within a quarter of the step, or beyond that after a step back. A log that hurries after a step back has to get all the way.
- *Leapt* is over half of that time in one step. *Hurried* is at over twice the usual pace, which is the mean of the log above.

A lone entry that the very next one comes back from is passed over first. So, well away from a jump, it neither removes nor moves its note, and gets none itself. The steps after a log's first entry and before its last are never noted.

## After a crash
A crash often leaves zero bytes in a log, just before the next line. In every format, a line that begins with zero bytes is read as if it began after them, however many there are. They stay in its text, and such a line may have the log's first timestamp.

## Patterns
A `--format` with a `%` in it is a pattern. It needs a month, day, hour, minute and second, once each, and at most one year.

| In a pattern | Matches |
|-|-|
| `%Y` | Four digits. |
| `%m`, `%H`, `%M` | Two digits. |
| `%S` | Two digits, with a fraction or a leap second as in `iso`. |
| `%d` | Two digits, or else one, which may follow a space. |
| `%b` | `Jan` to `Dec`. |
| `%a` | `Mon` to `Sun`, whatever the date. |
| `%?` | Any one byte of the line. |
| `%%` | `%`. Anything else matches itself. |

It's tried at the start of a line, or where `--after` says, and a `[` there is passed over unless the pattern begins with one. A line that doesn't match, or has an impossible time, begins no entry.

| Log | Options |
|-|-|
| Syslog | `--format LOG=syslog --year LOG=2026`, where `syslog` stands for `%b %d %H:%M:%S` |
| Apache's errors | `--format 'LOG=[%a %b %d %H:%M:%S %Y]'` |
| Kubernetes | `--format 'LOG=%?%m%d %H:%M:%S' --year LOG=2026` |
| Redis | `--format 'LOG=%? %d %b %Y %H:%M:%S' --after LOG=:` |

## Years and local time
`--year` is the year of the log's first timestamp, as its own calendar had it. The log is taken to cover twelve months, starting with the month before that timestamp's. So one that starts in December 2026 covers November 2026 to October 2027.

A timestamp that has no zone of its own is in UTC. With `--zone`, it's local time in that zone, with the offset in force on its date. An offset, or a `Z` or `z` just after the time, is a zone of its own. `unix` times are unaffected.
- A time that the clocks skipped is read with the offset from before the change.
- A time that they showed twice has two readings. The first such timestamp in a log takes the earlier. Each other takes the reading that's nearer to the one chosen for the last such timestamp above it, and the later on a tie.

`--clock` is added after all this, and never changes which year or reading is chosen. So it can mend a log that's misread.

## Short zones
PostgreSQL writes some zones as hours alone, as in `2027-01-06 13:00:00.123 +03`. A *short zone* follows an `iso` or `apache` time that has no other zone. It's a space, a sign and two digits from 00 to 14, with no digit or point next.

If a log's first timestamp has a short zone, every short zone in that log is read as that many hours, and they may differ from line to line. In any other log, none is read.

## Limits
Most of these give no warning.

**Timestamps and entries**
- `PM`, `UTC+01:00`, a name such as `CET` and any zone after a pattern are ignored.
- The text can't always tell a zone from a message, so a message that begins like `-1000.50` is read as a zone. So is one that begins like `-12 items`, if it's the log's first: that entry, and each one that begins in the same way, is hours out.
- A dated line inside an entry is torn from it, and begins an entry of its own.
- Lines that aren't recognized join the entry above, however many there are.
- Zero bytes later in a line begin no entry. So if a crash cut a line short, the first line after it is joined to that one, and gets its entry's time.
- An `--after` text or a pattern that isn't UTF-8 isn't found.

**Years and local time** may be misread if:
- the log starts in a repeated hour.
- it's silent there for half of that hour, or an entry there is late by half of it. Only timestamps with no zone of their own count. On Lord Howe Island, the repeated "hour" is 30 minutes.
- it outlasts its twelve months.
- the zone's rules have changed since the program was built. It has its own copy of IANA's database, which is version 2026f with today's Stet.

**Corrections**
- A correction is a fixed shift, so a clock that drifts has to be corrected in steps.
- A shift of `1y` is 365 days, even across a 29 February.
- A `--clock` range past a log's end does nothing.

**Jump notes** go by times alone, which can't always tell a jump from late entries.
- A long silence looks like a jump forward, and is noted too. Raise `--jump` for a quiet log.
- Buffered entries are noted as jumps if they take too long to come back, or go through over half of the time at about the usual pace. So are entries from the future that are under four usual gaps ahead.
- A clock that's set back is missed if the log then happens to be silent for half of that time, or is much quieter than it has been. With entries at random, a clock set back an hour is noted almost always if they're two minutes apart on average, nine times in ten if five, and two in three if ten.
- It's also missed if it lands by the start of a recent long silence, since the entries in between look like a burst from the future.
- A stray entry next to a jump can move its note or change its size. So can several side by side, if they soon follow it and land by where it left off.
- A shuffled log gets notes that mean nothing.

**Spills and memory**
- A window only holds entries back. So after a burst from the future that outweighs the window, the entries that follow are the ones that spill, until the log's time catches up. The timeline is right, but it's slower and may need the disk. A `--clock` on the burst's lines, such as `--clock api.log:100-200=-2h`, avoids that.
- Future timestamps that fall, each earlier than the last, can greatly overstate how far entries stray. That log may then take the memory that another needs, and make it spill.
- An entry is always held whole, and so is a run of zero bytes, like a giant entry.
- `--memory` limits the windows and the side sort, and not the whole process. The next section says what's extra.

## Time and memory
These times are from four cores with AVX-512, with the logs in the page cache, the default memory and the output discarded. The machine was shared, so they vary. bench/make_load.py writes the incident's logs.

| Input | Time | Peak memory |
|-|-:|-:|
| An incident: eight nearly ordered logs, 2 GB and 16 million entries | 0.4 to 0.7 s | 20 MB |
| The same on one core | 1.6 to 2.2 s | 12 MB |
| The same with `--out`, which waits for the disk | about 3 s | 25 MB |
| The incident with a `--match` that few entries have | 0.7 to 0.9 s | 16 MB |
| The incident with one that nearly all have | 1.0 to 1.3 s | 20 MB |
| One log of 1 GB and 8 million entries, in order | 0.4 to 0.6 s | 10 MB |
| The same, fully shuffled | 10 to 11 s | 105 MB |
| A syslog of 2 GB and 20 million entries, with `--zone`, all in a repeated hour | about 1.3 s | 13 MB |
| Three entries | 1 ms | 3 MB |

A busy log takes up to about 15% longer with a pattern and a zone than with `iso` in UTC. It's up to about 50% if few entries share a minute with the one above, as in a quiet or shuffled log. A pattern that spans about 64 bytes or more, with its `--after`, is slower still.

Corrections are added up in advance, so a drift that's corrected in thousands of steps takes about as long as one shift.

Each `--match` is searched for separately, so the incident takes under 2 s with ten of them, and 10 to 12 s with a hundred. Entries that are left out are still put in order, so a shuffled log is about as slow with `--match` as without.

Beyond `--memory`, the program takes:
- about 3 MB for each core, or up to about 10 MB if the logs are badly shuffled. `taskset` limits the cores that it uses.
- up to a few hundred kilobytes for each log, including a small part of it that may wait beyond its window's share. A very large entry isn't read until it's due.
- up to a quarter of `--memory` for the allocator's rounding, if it's filled with entries of over 500 bytes.
- an index and buffers that grow with the square root of a log's size. A fully shuffled log of 4 GB takes 135 MB in all.
- a few times the size of a giant entry, on each core that has one.

## How it works
1. **Measure** (src/surveys.stet). The first pass finds how far each entry strays. One entry from the far future puts all the rest "out of order", though they stray very little. This pass also indexes each log in *blocks* that can be read by themselves. For that, a block records which reading its first time from a repeated hour took.
2. **Share** (src/sharing.stet). Up to three quarters of the memory goes to the windows that save the most entries for their bytes, and the rest to the side sort.
3. **Spill** (src/stragglers.stet, src/judging.stet). Only the blocks that stray beyond their window are searched for stragglers. The side sort keeps those in memory, or in `$TMPDIR` if there are too many.
4. **Merge** (src/weaving.stet). The timeline is cut into *slices* of time, and blocks are read in order of their earliest entries. Each core reads, sorts and formats a whole slice, and merges it with the stragglers. An entry that's read before its slice waits in the windows. `--match` is applied last, as each entry is about to be written (src/searches.stet).

Jumps are found in the first pass (src/jumps.stet). A timestamp that looks like the one above is read by a *stencil* that was learned from it (src/stencils.stet), and only the others go to the parser (src/stamps.stet).

The checks on every run work as follows. Each pass compares each block's checksum, and the first also checks that a log's first timestamp is the one that it had when it was opened. Entries that were sorted together aren't compared again, since their order is proved. The weight that's checked for the windows is proved to be that of the waiting entries, and may exceed their shares by one block for each log. A run also checks that the slices follow one another, and that each has its blocks' entries in source order, because the proofs of dividing and sorting rest on those two.

## How it's tested
`stet prove --thorough` checks the proofs, and `stet test --thorough --scripts` runs the tests. Those of the whole command are in src/main.tests and src/command/, and the scripts in test/ try the built program.

The whole timeline and the measurements are compared with a plain version's (src/plain.tests), on generated logs, corrections, memory sizes and numbers of cores, with and without `--match`. That version reads short zones, chooses years and readings, adds up shifts and searches lines by itself. But it uses the program's own code to parse timestamps, find jumps and share memory, so those rest on their own tests. Jumps are checked on drawn logs whose true jumps are known, at paces from a second to a day, among late entries.

Logs in true order are checked against their true times: whole runs across New Year and the changes in four zones, and the reading of local times across every zone's changes up to 2040. The built program is compared with a plain sort on 70 MB of oddly shaped logs, on a 50 MB incident with and without `--match`, and on four logs from the night that the clocks went back. `--out` is tested against kills, power cuts, a failing disk and Ctrl-C. test/memory.py measures real memory on 200 MB logs: at most 25 MB for one that's nearly in order, even with `--match`, and `--memory` plus 5 MB and 10 MB a core for one that's reversed or shuffled. It also tries large entries, hundreds of logs that each have one, no memory at all, and a window that falls due at once. test/corrections.py times 5,000 corrections against one. slow/drawn_memory.py, which the gate doesn't run, measures drawn logs. The other figures under Time and memory were measured by hand.
