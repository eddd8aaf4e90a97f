# Notes

## Rules that must always hold
1. Every entry of my logs is in the timeline exactly once, unless `--match` leaves it out. That keeps
   just the entries with a line that contains a TEXT, and changes nothing else: they have the order,
   times, sources and line numbers that they have in the full timeline, every jump note stays, and the
   measurements describe the whole logs.
2. The timeline is in order of corrected time, and then of source position, which is the log's place
   on the command line and then the line.
3. An entry's text is unchanged, and a multiline entry stays in one piece.
4. A log that's already in order of corrected time spills nothing. That includes a log in true order
   across New Year or a change of the clocks, which gets its true times if its entries are under ten
   minutes apart and within README.md's limits on years and zones.
5. An entry is spilled only if it strays further than its log's window reaches.
6. With or without `--match`, the windows together are never given more memory than I allowed, and what
   waits in a log's window stays within its share and one small block, however large its entries are.
7. How much memory I allow, or how many cores I have, never changes the timeline, its jump notes or
   what `--match` keeps. Neither they nor `--clock` change how a line's year and zone are read, which
   depends only on that line, on its log's first timestamp and, in a repeated hour, on the lines above.
8. An entry's corrected time is exactly its timestamp plus the shifts that cover its line. Nothing is
   rounded.
9. A lone late entry, well away from a jump, neither removes nor moves its note, and gets none itself.

## Other rules
- A timestamp may follow a `[` or a byte-order mark. An indented or impossible one begins no entry.
- An `iso` time may have `/` for `-`, a space for `T` and a comma before its fraction. So digits that
  follow the seconds and a comma are a fraction, even in a CSV.
- A pattern is matched from left to right, with no second try. So `%d` takes two digits if they're
  there, and `%S` takes any fraction. A line's newline isn't one of the bytes that `%?` matches.
- A `--zone` name is case-sensitive. If a log is given several formats, years or zones, the last counts.
- If a log starts with a 29 February that its `--year` lacks, its first timestamp is the next one. The
  lines above stay a heading, even if the twelve months turn out to have a 29 February.
- If its year or `--zone` takes a time out of the years 0000 to 9999, that line begins no entry.
- A sign and digits just after a time are its zone, as in `+01`, `+0100` or `+01:00`, even if they were
  meant as a process's number. After a space they're a full zone only with minutes, on a quarter hour
  and with at most 14 for the hours. Otherwise they may be a short zone, which README.md describes.
- ` +00` is a short zone like any other, and ` +03:10`, which is no full zone, is the short zone ` +03`.
- If a short zone takes a log's first timestamp out of the years 0000 to 9999, that line begins no
  entry, but the log's short zones are still read.
- A `unix` time has 10 digits, or 13, 16 or 19 for milliseconds, microseconds or nanoseconds.
- Times are compared to the nanosecond, and a leap second counts as its minute's last instant.
- A shift may be up to about 36,000 years. One that's finer than a nanosecond exits with 2, even if
  that's only a float's noise, as in `0.30000000000000004s`.
- A correction that takes a time outside the years 0000 to 9999 is an error, and exits with 1.
- The lines above a log's first timestamp are one entry, with that timestamp's corrected time.
- The argument after `--match` is its TEXT, even if it starts with a dash or isn't UTF-8. A carriage
  return is a byte like any other.
- Entries that `--match` leaves out still take their room in the windows, and still spill.
- An empty log is fine, and so is one that says its size is 0, as those in /proc do: it has no
  entries. Any other that has no timestamp is an error.
- A log's last entry gets a newline if it has none.
- A log has to be a regular file. It can't be named twice, or be the `--out`.
- Ctrl-C, SIGTERM and SIGHUP leave `--out` and its folder as they were, unless the save was already
  finishing. A kill or a crash can leave a hidden `.NAME.….saving~` there, which the next save removes.
- An option names a log just as the command line spells it. In the output, control characters and
  bytes that aren't UTF-8 are replaced, so two names that differ only in those look the same.
- What's appended to a log during a run is left out. A log that's rewritten or cut short between passes
  is an error, though part of the timeline may be on standard output by then.
- The step that undoes another counts among the 8 large steps that it may take. Any jump that's left
  is measured from the entry above the strays.
- A first entry that's far behind the second, or a last one that's behind the one above, is taken to
  be late, and undoes no jump.
- In a log's usual gap, the gaps of `--jump` or more count for no more, on average, than the step or
  the stretch that's being judged. Each step back of `--jump` or more halves that allowance.
- Steps and `--jump` are measured in whole microseconds.
