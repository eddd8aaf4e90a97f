// Opens a log, and reads its bytes.
import io
import printf
import time
import ./clocks { Correction, Schedule }
import ./instant { Instant }
import ./layouts { Layout }
import ./stamps { Parser, Precedent }

pub data Unusable { name: Text, problem: Problem }
pub type Problem = not_a_file | no_timestamps | changed | out_of_range(line: Size)

Unusable is Shown {
  fn text(self) -> Text {
    match @problem {
      :not_a_file => "{@name}: a log has to be a regular file, since it's read more than once"
      :no_timestamps => "{@name}: no line has a timestamp in the expected format"
      :changed => "{@name}: the log was rewritten while it was being read"
      :out_of_range(line) => "{@name}:{line}: the corrected time is outside the years 0000 to 9999"
    }
  }
}

// What the analyst has said about a log.
pub data Settings {
  jump_threshold: Duration,
  corrections: List<Correction> = [],
  layout: Layout = Layout {},
}

// A log's first timestamp, whose `time` is corrected.
pub data FirstStamp { time: Instant, line: Size, precedent: Precedent }

// Every pass stops at `size`, so they all see the same entries of a log that's still growing.
// `first` is none only if the log is empty.
pub type Log {
  pub readonly name: Text,
  pub readonly source: Size,
  pub readonly settings: Settings,
  pub readonly schedule: Schedule,
  file: io.File,
  stat: io.Stat,
  pub readonly size: Size,
  pub readonly first: FirstStamp? = none,
}
  claim @schedule.corrections == @settings.corrections

pub fn open(path: Path, name: Str, source: Size, take settings: Settings) -> Log {
  file = io.open(path)
  printable_name = printf.replace_control_chars(name)
  stat = file.stat()
  if stat.kind is not :file { fail Unusable { name: printable_name, problem: :not_a_file } }
  schedule = Schedule.new(settings.corrections)
  var log = Log { name: printable_name, source, settings, schedule, file, stat, size: stat.size }
  if log.size > 0 { log.first = log.find_first_stamp() }
  log
}

pub fn Log.is_same_file(self, other: Log) -> Bool { @stat.is_same_file(other.stat) }

// Fills `into` with the bytes at `offset`.
pub fn Log.read(self, offset: Size, edit into: [u8]) {
  if @file.read_at(offset, edit into) < into.size { fail @unusable(:changed) }
}

// Whether there are lines above the first timestamp.
pub fn Log.has_heading(self) -> Bool { @first is some(first) and first.line > 1 }

pub fn Log.precedent(self) -> Precedent { @first?.precedent else Precedent {} }

// Fails unless the log still begins as it did when it was opened, which was before any checksum.
pub fn Log.check_first_stamp(self) {
  if @first is none { return }
  found = @find_first_stamp() catch Unusable(_) { fail @unusable(:changed) }
  if @first != found { fail @unusable(:changed) }
}

// Goes by lines, so that a log in the wrong format isn't loaded whole as one entry.
fn Log.find_first_stamp(self) -> FirstStamp {
  layout = @settings.layout
  var lines = @file.reader(max_bytes: @size), number = 1
  var as_written = Parser.new(Layout { ..layout, zone: none }), precedent = Precedent {}
  while lines.read_until('\n') is some(line) {
    if as_written.parse(line) is some(written) {
      if stamps.has_short_zone(line, layout) { precedent.reads_short_zones = true }
      if layout.year is not none {
        precedent.month = time.date(Moment.epoch() + written.micros * 1us).month
      }

      // Any zone, even a short one or the log's, can take the time out of range, and then it begins
      // no entry.
      var zoned = Parser.new(layout, precedent)
      if zoned.parse(line) is some(stamp) {
        return FirstStamp { time: @corrected(stamp, number), line: number, precedent }
      }
    }

    number += 1
  }

  fail @unusable(:no_timestamps)
}

fn Log.corrected(self, stamp: Instant, line: Size) -> Instant {
  @schedule.section_at(line).correct(stamp) else fail @unusable(:out_of_range(line))
}

pub fn Log.unusable(self, problem: Problem) -> Unusable { Unusable { name: @name, problem } }
