# Reviews

## 2027-01-07, of 64d095c
Three bugs were found. None of them loses an entry, or changes an entry's time or order.

### What was tried
- 777 drawn sets of up to 40 logs, each run four ways, against a sort written in Python. They had bursts, ties, repeated stretches, far-off times and entries of 3 MB. Memory went from 0 to 64M and cores from one to four, with and without `--match` and `--out`. Every timeline was right, and the jump notes never depended on those options.
- 14,000 drawn logs with damaged timestamps, in every format and nine patterns, with `--after`, `--zone`, `--year` and `--clock`, against a parser written in Python. All agreed.
- Ten shapes of disorder with 4 million entries, 5,000 logs at once, an entry of 500 MB, and line numbers over 100 million. The slowest took 12 s, with no memory.
- A log that's appended to, replaced, edited or cut short during a run, logs and `--out` behind links, full and closed outputs, and a timeline read as a log. Also odd shifts, sizes, names and `--match` texts, and clocks set back in logs of many paces.

### Bugs, worst first
**1. A clock that's set back in a quiet log often gets no note.** This log has an entry every ten minutes, and its clock goes back an hour at line 5.

    printf '2026-10-25 %s:00 ok\n' 02:{2..5}0 02:{0..5}0 03:{0,1}0 > c.log
    tmp/main c.log
    tmp/main c.log --jump 15m

- Right: both runs note `c.log:5: the clock seems to have jumped back 50m0s`. SPEC.md asks for the places where clocks seem to have jumped. NOTES.md excuses a step back only if time leaps back, or catches up at over twice the log's usual pace. Here it goes on at exactly the usual pace.
- Seen: the first run has four notes of "forward 10m0s", and none of going back. The second has no note at all, and no `clock jumps` in its measurements. Both exit with 0, with the two hours shuffled together. With `--jump 30m`, the note is there.
- How often: in day-long logs with entries at random times, a clock set back an hour at noon got no such note in 46 of 100 logs with a mean gap of five minutes, and in 85 of 100 with ten. With two minutes or less, it always got one.

**2. Correcting a drifting clock in steps makes some logs about 50 times slower.** NOTES.md says that drift has to be corrected in steps. The log is one day in order: 16 million lines, 0.8 GB, like `2027-01-06T00:00:00.010174828Z GET /orders 200 ok`. Its fractions have their trailing zeros dropped, as Go's RFC3339Nano writes them. It's given 4,000 options, `--clock=go.log:N-=1ms` for N = 1, 4001, 8001 and so on, which mend a drift of 4 s a day.

- Right: about a second. That log takes 0.7 s with one `--clock`, and the same 4,000 take 0.6 s if its fractions keep their zeros. README.md names no cost for corrections.
- Seen: 40 s on four cores, and 62 s on one. A thousand corrections take 10 s. A quiet log is hit too: 4 million entries that are 61 s apart take 39 s with 5,000 corrections, and 0.7 s with none.

**3. An `--after` text or a pattern that isn't UTF-8 isn't found.** These logs are in Latin-1 and GBK.

    printf 'x\xbb2027-01-06T10:00:01Z a\n' > a.log
    tmp/main a.log --after $'a.log=\xbb'
    printf '2027\xc4\xea01-06 10:00:01 a\n' > b.log
    tmp/main b.log --format $'b.log=%Y\xc4\xea%m-%d %H:%M:%S'

- Right: one entry each, at 10:00:01. README.md says that timestamps follow the first TEXT in a line, and that anything else in a pattern matches itself. Both work in UTF-8, and `--match` takes such bytes.
- Seen: both exit with 1, and say "no line has a timestamp in the expected format".

### For the owner to decide
These follow README.md and NOTES.md, but could mislead an analyst. Each was seen, with an exit of 0 and no warning.
- **A message can be read as a zone.** In a log with no zones, `2027-01-06 10:00:01 -1000.50 refund` is put at 20:00:01, and `10:00:02 +1200 points` on the day before. `10:00:03-12 pid` is 12 hours out, and so is `10:00:00 -12 items` if it's the log's first entry.
- **What follows a time can be ignored.** `01:00:00 PM` is read as 01:00, and `10:00:00 UTC+01:00` and `10:00:00 CET` as 10:00 UTC. A pattern ignores `+0100`. With `--zone LOG=Europe/Berlin`, `10:00:00 UTC` becomes 09:00.
- **A line that isn't recognized joins the entry above, however many there are.** If a log changes from `iso` to syslog, all the rest is one entry at the last `iso` time. With a wrong `--year`, so is all of 29 February.
- **A line inside an entry that begins with a date is torn from it.** A dumped row such as `2020-05-05 08:00:00,row` goes to 2020, with the lines below it.
- **`--match` keeps lines that have no TEXT,** if another line of their entry has one. The ticket asked for "only the lines". This is NOTES.md's first open question.
- **A clock that's set back in a quiet part of a busy log gets no note,** since the usual pace is the whole log's. Seen with ten entries a second for ten hours, then one every 5 s, and then a step back of an hour. Nor is there a note if the clock goes back to about where a recent silence began.
- **Years and repeated hours can be misread.** A syslog that starts in December has the next November put a year early, at the top of the timeline. A Berlin log that starts in the second 02:10 of 25 October 2026 has it an hour early, and so does one that goes from the first 02:20 to the second 02:05.
- **A `--clock` whose lines are all past the log's end does nothing,** so a mistyped range goes unnoticed.
