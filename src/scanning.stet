// Divides a log's text into entries.
//
// Lines are found 64 bytes at a time. One that matches the stencil of an earlier timestamp is read
// by that, and only the others go to the parser.
import masks
import cpu/simd512
import ./clocks { Section, total_shift }
import ./instant { Instant, Micros, in_nanos }
import ./layouts { Telltale }
import ./logs { Log }
import ./spans { Buffer, Table }
import ./stamps
import ./stencils { Stencil, reach }
import ./zones { Reading }

// Text is scanned in stretches that stay in the fastest cache.
const stretch_bytes = 4096

// Timestamps from repeated hours that all took one reading, with no other such between them.
type Streak { reading: Reading, last_line: Size }

// `line` is the number of the first line whose end hasn't been seen. `uncorrected` is the stencil
// as it was learned.
pub type Scanner {
  log: read Log,
  parser: stamps.Parser,
  telltale: Telltale,
  line: Size,
  section: Section,
  stencil: Stencil? = none,
  uncorrected: ProofOnly<Stencil?> = proof_only(none),
  streaks: List<Streak> = [],
}
  // The section has the corrections of every line that it may still be used for, and so does the
  // stencil.
  claim every line: Int {
    if @line <= line <= @section.last {
      @section.shift.in_nanos() == total_shift(line, @log.settings.corrections)
    }
  }

  claim if @stencil is some(stencil) {
    @uncorrected is some(uncorrected)
      and stencil.is_shift_of(uncorrected, @section.shift.in_nanos())
  }

// The text has to begin with an entry, whose line this is.
pub fn Scanner.new(log: Log, line: Size, first_reading: Reading) -> Scanner {
  layout = log.settings.layout
  Scanner {
    log,
    parser: stamps.Parser.new(layout, log.precedent(), first_reading),
    telltale: layout.telltale(),
    line,
    section: log.schedule.section_at(line),
  }
}

// Returns the reading that a scanner has to start with, to read from this line on as this one did.
// The lines above it are forgotten.
pub fn Scanner.first_reading_from(edit self, line: Size) -> Reading {
  @streaks.remove_range(0, @streaks.partition_point(streak => streak.last_line < line))
  @streaks.first()?.reading else :earlier
}

// Records the reading of the timestamp that was just parsed, if it was in a repeated hour.
fn Scanner.note_reading(edit self, line: Size) {
  reading = @parser.choice.reading else return
  if edit @streaks.last() is some(last) and last.reading == reading {
    last.last_line = line
  } else {
    @streaks.push(Streak { reading, last_line: line })
  }
}

// Takes in the lines that end after `from`, which is where the new part of the buffer starts.
pub fn Scanner.scan(edit self, edit buffer: Buffer, from: Size) {
  var ends = [u16(0); stretch_bytes + 2], has_short_lines = false
  for base in from..buffer.size by stretch_bytes {
    stretch = buffer.text[base..min(base + stretch_bytes, buffer.size)]
    count = if has_short_lines {
      find_line_ends<2>(stretch, edit ends)
    } else {
      find_line_ends<1>(stretch, edit ends)
    }

    has_short_lines = count > stretch_bytes / 80
    buffer.table.make_room(count)
    var done = 0
    while done < count {
      entries_before = buffer.table.count
      done += @add_alike(buffer.text, base, ends[done..count], edit buffer.table)
      if @parser.choice.reading is not none and buffer.table.count > entries_before {
        @parse_last_entry(buffer)
      }

      if done < count {
        @add_line(edit buffer, base + ends[done])
        done += 1
      }
    }
  }
}

// In a repeated hour, the parser has to know the last time that the stencil read in its place.
fn Scanner.parse_last_entry(edit self, buffer: Buffer) {
  last = buffer.table.count - 1
  _ = @parser.parse(buffer.text[buffer.table.starts[last]..buffer.table.end()])
  @note_reading(buffer.table.lines[last])
}

// Takes in the lines that the stencil can read, and returns how many there were.
fn Scanner.add_alike(edit self, text: [u8], base: Size, ends: [u16], edit table: Table) -> Size {
  // Each new entry's time is what the uncorrected stencil reads, plus its own line's corrections.
  claim every row in old table.count..table.count {
    row < table.rows()
      and @uncorrected is some(stencil)
      and reads(
        stencil,
        text,
        table.starts[row],
        in_nanos(table.micros[row], table.nanos[row])
          - total_shift(table.lines[row], @log.settings.corrections),
      )
  }

  stencil = @stencil else return 0
  if @line > @section.last { return 0 }
  lines = LineEnds { first: @line, base, ends: ends[..min(ends.size, @section.last - @line + 1)] }
  marker = @log.settings.layout.marker.bytes
  taken = if marker.is_empty() {
    match_at_start(stencil, @telltale, text, lines, edit table)
  } else {
    match_at_marker(stencil, marker, text, lines, edit table)
  }

  @line += taken
  taken
}

// Whether the stencil reads this time, in nanoseconds, somewhere from `start` on.
spec fn reads(stencil: Stencil, text: [u8], start: Int, nanos: Int) -> Bool {
  any at in start..text.size { stencil.reads_at(text, at, nanos) }
}

// Takes in a last line that has no newline, if there is one.
pub fn Scanner.finish(edit self, edit buffer: Buffer) {
  if buffer.table.end() < buffer.size { @add_line(edit buffer, buffer.size) }
}

fn Scanner.add_line(edit self, edit buffer: Buffer, end: Size) {
  // A timestamp that's parsed gets its own line's corrections.
  claim before Table.begin_entry(_, time, line) {
    line == old @line and every stamps.Parser.parse(_, _) returned parsed {
      if parsed is some(stamp) {
        time.in_nanos() == stamp.in_nanos() + total_shift(line, old @log.settings.corrections)
      }
    }
  }

  if @line > @section.last {
    (@section, @stencil) = (@log.schedule.section_at(@line), none)
  }

  first = @log.first else panic("a log with a line has a first timestamp")

  // A 29 February in the heading may seem possible, now that the log's twelve months are known.
  text = buffer.text[buffer.table.end()..end]
  if @line >= first.line and @parser.parse(text) is some(stamp) {
    time = @section.correct(stamp) else fail @log.unusable(:out_of_range(@line))
    buffer.table.begin_entry(time, @line)
    @note_reading(@line)
    @learn(text, stamp)
  } else if @line == 1 {
    // The lines above the first timestamp are an entry of their own, which borrows that time.
    buffer.table.begin_entry(first.time, 1)
  }

  buffer.table.end_at(end)
  @line += 1
}

fn Scanner.learn(edit self, line: [u8], stamp: Instant) {
  learned = if @parser.choice.holds_all_minute {
    stencils.learn(line, @log.settings.layout, @log.precedent(), stamp)
  } else {
    none
  }

  @uncorrected = proof_only(learned)
  @stencil = learned?.shifted(@section.shift)
}

// Lists the place after each newline, and returns how many there are. It writes `usual` ends for
// each row of 64 bytes whether or not they're there, which saves a branch that can't be predicted.
simd fn find_line_ends<usual>(text: [u8], edit ends: [u16; stretch_bytes + 2]) -> Size {
  require text.size <= stretch_bytes, 1 <= usual <= 2

  simd512.enable()
  var at: Size = 0, count: Size = 0
  while at + 64 <= text.size {
    text.prefetch(at + 512)
    var found = masks.bitmask_x64(k => text[at + k] == '\n')
    here = found.count_ones()
    for index in 0..usual {
      ends[count + index] = u16(at + found.trailing_zeros() + 1)
      found = masks.clear_first_set_bit(found)
    }

    if here > usual {
      for index in usual..here {
        ends[count + index] = u16(at + found.trailing_zeros() + 1)
        found = masks.clear_first_set_bit(found)
      }
    }

    (at, count) = (at + 64, count + here)
  }

  for place in at..text.size {
    ends[count] = u16(place + 1)
    count += Int(text[place] == '\n')
  }

  count
}

// Lines that follow the table's last entry, with their ends counted from `base`.
type LineEnds { first: Size, base: Size, ends: [u16] }
  where first + ends.size <= Size.largest() and base + 65_535 <= Size.largest()

// What the stencil can tell about a line.
type Verdict = stamp(micros: Micros, nanos: u16) | no_stamp | unknown

// Takes in lines until one needs the parser, and returns how many it took. The table must have room
// for them all.
inline fn match_lines(
  lines: LineEnds,
  edit table: Table,
  judge: fn(Size, Size) -> Verdict,
) -> Size {
  (from, to) = (table.count, table.count + lines.ends.size)
  var start = table.end(), count: Size = 0, taken = lines.ends.size
  edit micros = table.micros[from..to]
  edit nanos = table.nanos[from..to]
  edit numbers = table.lines[from..to]
  edit starts = table.starts[from..to]
  for index, offset in lines.ends {
    end = lines.base + offset
    match judge(start, end) {
      :stamp(line_micros, line_nanos) => {
        (micros[count], nanos[count]) = (line_micros, line_nanos)
        (numbers[count], starts[count]) = (lines.first + index, start)
        count += 1
      }
      :no_stamp => {}
      :unknown => {
        taken = index
        break
      }
    }

    start = end
  }

  table.count = from + count
  table.end_at(start)
  taken
}

// Whether the table's entries from `from` on are among these lines, with the stencil's times.
spec fn are_matches(
  stencil: Stencil,
  text: [u8],
  lines: LineEnds,
  table: Table,
  from: Size,
) -> Bool {
  every row in from..table.count {
    row < table.rows()
      and lines.first <= table.lines[row] < lines.first + lines.ends.size
      and reads(stencil, text, table.starts[row], in_nanos(table.micros[row], table.nanos[row]))
  }
}

simd fn match_at_start(
  stencil: Stencil,
  telltale: Telltale,
  text: [u8],
  lines: LineEnds,
  edit table: Table,
) -> Size {
  claim are_matches(stencil, text, lines, table, old table.count)

  simd512.enable()
  match_lines(lines, edit table, (start, _) => {
    window = text[start..start + reach]
    if stencil.mismatches(window) == 0 {
      (micros, nanos) = stencil.time(window)
      return :stamp(micros, nanos)
    }

    if telltale.allows(window) { :unknown } else { :no_stamp }
  })
}

simd fn match_at_marker(
  stencil: Stencil,
  marker: [u8],
  text: [u8],
  lines: LineEnds,
  edit table: Table,
) -> Size {
  require 0 < marker.size < stencils.width
  claim are_matches(stencil, text, lines, table, old table.count)

  simd512.enable()
  match_lines(lines, edit table, (start, end) => find_marked(stencil, marker, text, start, end))
}

// Two of the marker's bytes pick the places where it may be, and the stencil, which begins with it,
// checks them. Only the first marker in a line counts, as in `Layout.lead_of`.
inline fn find_marked(
  stencil: Stencil,
  marker: [u8],
  text: [u8],
  start: Size,
  end: Size,
) -> Verdict {
  require 0 < marker.size < stencils.width
  claim if result is :stamp(micros, nanos) { reads(stencil, text, start, in_nanos(micros, nanos)) }

  (near, far) = (marker.size / 4, marker.size - 1)
  var from = start
  while from < end {
    row = text[from..from + 64 + reach]
    var candidates = masks.bitmask_x64(k => row[near + k] == marker[near])
      & masks.bitmask_x64(k => row[far + k] == marker[far])
    while candidates != 0 {
      at = candidates.trailing_zeros()
      if from + at >= end { return :no_stamp }
      window = row[at..at + reach]
      mismatches = stencil.mismatches(window)
      if mismatches == 0 {
        (micros, nanos) = stencil.time(window)
        return :stamp(micros, nanos)
      }

      if mismatches.trailing_zeros() >= marker.size { return :unknown }
      candidates = masks.clear_first_set_bit(candidates)
    }

    from += 64
  }

  :no_stamp
}
