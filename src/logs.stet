// Opens a log, and reads its bytes.
import io
import printf
import time
import ./clocks { Correction, Schedule }
import ./instant { Instant }
import ./stamps { Layout }
import ./years

pub data Unusable { name: Text, problem: Problem }
pub type Problem = not_a_file | no_timestamps | changed | out_of_range(line: Size)

Unusable is Shown {
  fn text(self) -> Text {
    match @problem {
      :not_a_file => "{@name}: a log has to be a regular file, since it's read more than once"
      :no_timestamps => "{@name}: no line has a timestamp in the expected format"
      :changed => "{@name}: the log was rewritten while it was being read"
      :out_of_range(line) => "{@name}:{line}: the corrected time is outside the years 0000 to 9999"
    }
  }
}

// What the analyst has said about a log. Opening it adds what its first timestamp decides.
pub data Settings {
  jump_threshold: Duration,
  corrections: List<Correction> = [],
  layout: Layout = Layout {},
}

// Every pass stops at `size`, so they all see the same entries of a log that's still growing.
// `first_time` is none only if the log is empty, and a heading is any lines above `first_line`.
pub type Log {
  pub readonly name: Text,
  pub readonly source: Size,
  pub readonly settings: Settings,
  pub readonly schedule: Schedule,
  file: io.File,
  stat: io.Stat,
  pub readonly size: Size,
  pub readonly first_time: Instant? = none,
  pub readonly first_line: Size = 1,
}
  claim @schedule.corrections == @settings.corrections

pub fn open(path: Path, name: Str, source: Size, take settings: Settings) -> Log {
  file = io.open(path)
  printable_name = printf.replace_control_chars(name)
  stat = file.stat()
  if stat.kind is not :file { fail Unusable { name: printable_name, problem: :not_a_file } }
  schedule = Schedule.new(settings.corrections)
  var log = Log { name: printable_name, source, settings, schedule, file, stat, size: stat.size }
  if log.size > 0 {
    first = log.find_first_stamp()
    (log.first_time, log.first_line) = (first.time, first.line)
    log.settings.layout.start = first.start
    log.settings.layout.reads_short_zones = first.has_short_zone
  }

  log
}

pub fn Log.is_same_file(self, other: Log) -> Bool { @stat.is_same_file(other.stat) }

// Fills `into` with the bytes at `offset`.
pub fn Log.read(self, offset: Size, edit into: [u8]) {
  if @file.read_at(offset, edit into) < into.size { fail @unusable(:changed) }
}

// Fails unless the log still begins as it did when it was opened, which was before any checksum.
pub fn Log.check_first_time(self) {
  first_time = @first_time else return
  Layout { start, reads_short_zones, .. } = @settings.layout
  first = @find_first_stamp() catch Unusable(_) { fail @unusable(:changed) }
  if first != FirstStamp {
    time: first_time,
    line: @first_line,
    start,
    has_short_zone: reads_short_zones,
  } {
    fail @unusable(:changed)
  }
}

type FirstStamp { time: Instant, line: Size, start: years.Start?, has_short_zone: Bool }

// Goes by lines, so that a log in the wrong format isn't loaded whole as one entry.
fn Log.find_first_stamp(self) -> FirstStamp {
  var lines = @file.reader(max_bytes: @size)
  var layout = Layout { ..@settings.layout, reads_short_zones: false }
  if edit layout.start is some(start) { start.month = none }
  var parser = stamps.Parser.new(Layout { ..layout, zone: none })
  var number = 1
  while lines.read_until('\n') is some(line) {
    if parser.parse(line) is some(written) {
      if layout.has_short_zone(line) { layout.reads_short_zones = true }
      if edit layout.start is some(start) {
        start.month = time.date(Moment.epoch() + written.micros * 1us).month
      }

      // Any zone, even a short one or the log's, can take the time out of range, and then it begins
      // no entry.
      var zoned = stamps.Parser.new(layout)
      if zoned.parse(line) is some(stamp) {
        return FirstStamp {
          time: @corrected(stamp, number),
          line: number,
          start: layout.start,
          has_short_zone: layout.reads_short_zones,
        }
      }
    }

    number += 1
  }

  fail @unusable(:no_timestamps)
}

fn Log.corrected(self, stamp: Instant, line: Size) -> Instant {
  @schedule.section_at(line).correct(stamp) else fail @unusable(:out_of_range(line))
}

pub fn Log.unusable(self, problem: Problem) -> Unusable { Unusable { name: @name, problem } }
