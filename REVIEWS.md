# Reviews

## 2027-01-07, of 64d095c
Three bugs were found. None of them loses an entry, or changes an entry's time or order.

### What was tried
- 777 drawn sets of up to 40 logs, each run four ways, against a sort written in Python. They had bursts, ties, repeated stretches, far-off times and entries of 3 MB. Memory went from 0 to 64M and cores from one to four, with and without `--match` and `--out`. Every timeline was right, and the jump notes never depended on those options.
- 14,000 drawn logs with damaged timestamps, in every format and nine patterns, with `--after`, `--zone`, `--year` and `--clock`, against a parser written in Python. All agreed.
- Ten shapes of disorder with 4 million entries, 5,000 logs at once, an entry of 500 MB, and line numbers over 100 million. The slowest took 12 s, with no memory.
- A log that's appended to, replaced, edited or cut short during a run, logs and `--out` behind links, full and closed outputs, and a timeline read as a log. Also odd shifts, sizes, names and `--match` texts, and clocks set back in logs of many paces.

### Bugs, worst first
**1. A clock that's set back in a quiet log often gets no note.** This log has an entry every ten minutes, and its clock goes back an hour at line 5.

    printf '2026-10-25 %s:00 ok\n' 02:{2..5}0 02:{0..5}0 03:{0,1}0 > c.log
    tmp/main c.log
    tmp/main c.log --jump 15m

- Right: both runs note `c.log:5: the clock seems to have jumped back 50m0s`. SPEC.md asks for the places where clocks seem to have jumped. NOTES.md excuses a step back only if time leaps back, or catches up at over twice the log's usual pace. Here it goes on at exactly the usual pace.
- Seen: the first run has four notes of "forward 10m0s", and none of going back. The second has no note at all, and no `clock jumps` in its measurements. Both exit with 0, with the two hours shuffled together. With `--jump 30m`, the note is there.
- How often: in day-long logs with entries at random times, a clock set back an hour at noon got no such note in 46 of 100 logs with a mean gap of five minutes, and in 85 of 100 with ten. With two minutes or less, it always got one.

**2. Correcting a drifting clock in steps makes some logs about 50 times slower.** NOTES.md says that drift has to be corrected in steps. The log is one day in order: 16 million lines, 0.8 GB, like `2027-01-06T00:00:00.010174828Z GET /orders 200 ok`. Its fractions have their trailing zeros dropped, as Go's RFC3339Nano writes them. It's given 4,000 options, `--clock=go.log:N-=1ms` for N = 1, 4001, 8001 and so on, which mend a drift of 4 s a day.

- Right: about a second. That log takes 0.7 s with one `--clock`, and the same 4,000 take 0.6 s if its fractions keep their zeros. README.md names no cost for corrections.
- Seen: 40 s on four cores, and 62 s on one. A thousand corrections take 10 s. A quiet log is hit too: 4 million entries that are 61 s apart take 39 s with 5,000 corrections, and 0.7 s with none.

**3. An `--after` text or a pattern that isn't UTF-8 isn't found.** These logs are in Latin-1 and GBK.

    printf 'x\xbb2027-01-06T10:00:01Z a\n' > a.log
    tmp/main a.log --after $'a.log=\xbb'
    printf '2027\xc4\xea01-06 10:00:01 a\n' > b.log
    tmp/main b.log --format $'b.log=%Y\xc4\xea%m-%d %H:%M:%S'

- Right: one entry each, at 10:00:01. README.md says that timestamps follow the first TEXT in a line, and that anything else in a pattern matches itself. Both work in UTF-8, and `--match` takes such bytes.
- Seen: both exit with 1, and say "no line has a timestamp in the expected format".

### For the owner to decide
These follow README.md and NOTES.md, but could mislead an analyst. Each was seen, with an exit of 0 and no warning.
- **A message can be read as a zone.** In a log with no zones, `2027-01-06 10:00:01 -1000.50 refund` is put at 20:00:01, and `10:00:02 +1200 points` on the day before. `10:00:03-12 pid` is 12 hours out, and so is `10:00:00 -12 items` if it's the log's first entry.
- **What follows a time can be ignored.** `01:00:00 PM` is read as 01:00, and `10:00:00 UTC+01:00` and `10:00:00 CET` as 10:00 UTC. A pattern ignores `+0100`. With `--zone LOG=Europe/Berlin`, `10:00:00 UTC` becomes 09:00.
- **A line that isn't recognized joins the entry above, however many there are.** If a log changes from `iso` to syslog, all the rest is one entry at the last `iso` time. With a wrong `--year`, so is all of 29 February.
- **A line inside an entry that begins with a date is torn from it.** A dumped row such as `2020-05-05 08:00:00,row` goes to 2020, with the lines below it.
- **`--match` keeps lines that have no TEXT,** if another line of their entry has one. The ticket asked for "only the lines". This is NOTES.md's first open question.
- **A clock that's set back in a quiet part of a busy log gets no note,** since the usual pace is the whole log's. Seen with ten entries a second for ten hours, then one every 5 s, and then a step back of an hour. Nor is there a note if the clock goes back to about where a recent silence began.
- **Years and repeated hours can be misread.** A syslog that starts in December has the next November put a year early, at the top of the timeline. A Berlin log that starts in the second 02:10 of 25 October 2026 has it an hour early, and so does one that goes from the first 02:20 to the second 02:05.
- **A `--clock` whose lines are all past the log's end does nothing,** so a mistyped range goes unnoticed.

## 2027-01-07, a second review, of 789eda6
The code is the same as above. Three more bugs were found, and none of them loses an entry, or changes an entry's time or order.

### What was tried
- The measurements of 32 shapes of disorder, against exact distances worked out in Python.
- 1,947 drawn sets of logs that had everything at once: zones around a change of the clocks, five layouts, ranges of `--clock`, late entries, CRLF and long stack traces. Each was run with three memory sizes. The timelines, the counts out of order and the lines of the worst lags were all right, and no log spilled more entries than stray beyond its window.
- Logs built with a known jump, among late entries and bursts.
- 598 zones against Python's, around their changes in eight years from 1995 to 9998. All but 13 agreed. Those are in Canada, Morocco, Western Sahara and Moldova, and differ only from 2024 on. Python's database was the older 2025b, which is the likely reason.
- Time and real memory for up to 10,000 logs, for hundreds of disordered ones, and with `--memory 512M`. Also an entry of 4.5 GB, and a straggler of 2.3 GB.
- Six saves to one `--out` at once, a limit on file sizes or open files, a bad `$TMPDIR`, closed standard streams, a slow pipe that doesn't block, output appended to its own log, names that aren't UTF-8, and 49 spellings of a shift.

### Bugs, worst first
**1. One unrelated late entry erases the note for a clock that was set back, or turns it into a jump forward.** This log has an entry every second, and its clock goes back five minutes at line 601. Just one other line is late: line 900 by three minutes, or line 1800 by fifteen.

    log() { python3 -c "for n in range(1, 3601): print(1_800_000_000 + n - 300 * (n > 600) - $2 * (n == $1), 'ok')" > j.log; }
    log 900 180;  tmp/main j.log --format j.log=unix | grep jump
    log 1800 900; tmp/main j.log --format j.log=unix | grep jump

- Right: both note `j.log:601: the clock seems to have jumped back 4m59s`, as `log 0 0` does. SPEC.md asks for such notes in logs that have late entries. The clock is never put forward again: it passes the time that it left at its usual pace. NOTES.md's "leaps back to about where it left" could be read to excuse this, but here the only leaps are to and from one line, five or twenty minutes later.
- Seen: the first has no note, and no `clock jumps` in its measurements. The second has only `j.log:1801: the clock seems to have jumped forward 15m1s`, which is the wrong line, direction and size. Both exit with 0.
- How often: in two-hour logs of this pace, with 1% of the entries up to ten minutes late, 73 of 100 had no note of going back. With 0.1% up to half an hour late, 6 of 100 had none. Unlike the first review's bug 1, it doesn't need a quiet log.

**2. Ordered logs that each have a large entry can all be held in memory at once.** Each of these 100 hosts has a short line, and an hour later a dump of 10 MB.

    python3 -c "for n in range(100): open(f'h{n}.log', 'w').write(f'2027-01-06 09:00:00 up\n2027-01-06 10:00:00.{n:02} dump\n' + ' at frame\n' * 1_000_000)"
    tmp/main h*.log > /dev/null

- Right: a few hundred megabytes at most. Beyond `--memory`, README.md allows "up to a few hundred kilobytes for each log, including a block that may wait", and a few times a giant entry on each core. Without their first lines, the same logs take 62 MB.
- Seen: a peak of 1,056 MB, which is all of the input, while every window is reported as 0 B. It's the same with `--memory 1M` or `--match up`, and 1,014 MB on one core. It grows with the number of logs: ten take 148 MB.

**3. How far entries stray can be overstated 2,000 times, and another log then spills for nothing.** One line in 2,000 of f.log is from the future, and each of those is a little earlier than the last.

    python3 -c "for n in range(10**6): print(1_800_000_000_000 + (n if n % 2000 else 10**9 - n), 'x' * 57)" > f.log
    python3 -c "for n in range(10**6): print(1_800_000_000_000 + (n if n % 20 else n - 150_000), 'x' * 57)" > o.log
    tmp/main f.log o.log --format f.log=unix --format o.log=unix > /dev/null

- Right: by README.md's definition, nothing in f.log strays beyond those 500 entries, which weigh 98 KiB. Both logs then fit their windows. With `10**9 + n`, the program does say 109.6 KiB, and nothing spills.
- Seen: `straying up to 190.7 MiB`, which is the whole log, with 879,936 entries in the rows beyond 464.5 KiB. f.log gets a window of 44.8 MiB, so o.log gets 3.0 MiB of the 29.1 that it needs, and spills 49,172 entries.
- How often: it takes future times that fall, which is unusual. Fifty of them gave 15 times too much, and a hundred 975 times. No other shape was overstated by more than 2.4 times.

### For the owner to decide
These follow README.md and NOTES.md, but could mislead an analyst. Each was seen, with an exit of 0 and no warning.
- **A jump's note can be thousands of lines below the jump,** if entries from before it are still arriving. With 100 entries a second, and one in 100 two minutes late, a jump of an hour at line 20,001 was noted as `1h2m0.01s` at line 32,001. A `--clock` that's copied from the note would be wrong in both.
- **A log whose first line is late can get a note though no clock jumped.** With one line in 20 late by 150 s, starting with the first, there's a "forward 2m31s" near the end.
- **The first entry after a crash is hidden if zero bytes come before it.** It joins the entry above, so a reboot at 10:30 was put at 10:00. Zero bytes at the top of a log, as rotating by truncation can leave, are held as one entry: 2.5 GB of them took 5 GB of memory.
- **A shift of `1y` is 365 days.** README.md offers `--clock` to mend a misread year, but `1y` takes 1 June 2027 to 31 May 2028.
