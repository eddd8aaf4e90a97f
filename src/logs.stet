// Opens a log, and divides it into entries as many times as there are passes.
import crc
import io
import printf
import ./clocks { Correction }
import ./entries { Entry, Key }
import ./instant { Instant }
import ./jumps
import ./stamps

const usual_chunk_bytes = 1 << 16

pub data Unusable { name: Text, problem: Problem }
pub type Problem = not_a_file | no_timestamps | changed | out_of_range(line: Size)

Unusable is Shown {
  fn text(self) -> Text {
    match @problem {
      :not_a_file => "{@name}: a log has to be a regular file, since it's read more than once"
      :no_timestamps => "{@name}: no line has a timestamp in the expected format"
      :changed => "{@name}: the log was rewritten while it was being read"
      :out_of_range(line) => "{@name}:{line}: the corrected time is outside the years 0000 to 9999"
    }
  }
}

// What the analyst has said about a log.
pub data Settings {
  jump_threshold: Duration,
  corrections: List<Correction> = [],
  layout: stamps.Layout = stamps.Layout {},
}

// Every pass stops at `size`, so they all see the same entries of a log that's still growing.
// `first_time` is none only if the log is empty.
pub type Log {
  pub readonly name: Text,
  source: Size,
  settings: Settings,
  file: io.File,
  stat: io.Stat,
  size: Size,
  first_time: Instant? = none,
  checksum: u32? = none,
}

pub fn open(path: Path, name: Str, source: Size, take settings: Settings) -> Log {
  file = io.open(path)
  printable_name = printf.replace_control_chars(name)
  stat = file.stat()
  if stat.kind is not :file { fail Unusable { name: printable_name, problem: :not_a_file } }
  var log = Log { name: printable_name, source, settings, file, stat, size: stat.size }
  if log.size > 0 { log.first_time = log.find_first_time() }
  log
}

pub fn Log.is_same_file(self, other: Log) -> Bool { @stat.is_same_file(other.stat) }

// Makes each later pass fail, as it reaches the end, unless it has read the bytes that the first
// did.
pub fn Log.expect_checksum(edit self, checksum: u32) { @checksum = checksum }

// Goes by lines, so that a log in the wrong format isn't loaded whole as one entry.
fn Log.find_first_time(self) -> Instant {
  var lines = @file.reader(max_bytes: @size)
  var parser = stamps.Parser.new(@settings.layout)
  var number = 1
  while lines.read_until('\n') is some(line) {
    if parser.parse(line) is some(time) { return @corrected(time, number) }
    number += 1
  }

  fail @unusable(:no_timestamps)
}

fn Log.corrected(self, stamp: Instant, line: Size) -> Instant {
  clocks.correct(stamp, line, @settings.corrections) else fail @unusable(:out_of_range(line))
}

fn Log.unusable(self, problem: Problem) -> Unusable { Unusable { name: @name, problem } }

// An entry whose text is still in its reader's buffer. `start` and `end` are offsets in the file.
pub data Span { key: Key, start: Size, end: Size, jump: Duration = 0s }

pub fn Span.weight(self) -> Size { entries.weight_of(@end - @start) }

// One pass over a log. It reads a chunk at a time, and finds all of that chunk's entries at once.
pub type Reader {
  log: read Log,
  chunk_bytes: Size,
  parser: stamps.Parser,
  detector: jumps.Detector,
  pub readonly checksum: u32 = 0,

  // The buffer begins with the file's bytes from `buffer_start` to `buffer_end`.
  buffer: List<u8> = [],
  buffer_start: Size = 0,
  buffer_end: Size = 0,

  // The first line whose end hasn't been seen.
  line_start: Size = 0,
  line_number: Size = 1,

  // The entries in the buffer, of which `taken` have been returned. The last may have more lines.
  spans: List<Span> = [],
  taken: Size = 0,
}

pub fn Log.reader(self, chunk_bytes: Size = usual_chunk_bytes) -> Reader {
  require chunk_bytes > 0

  detector = jumps.Detector.new(@settings.jump_threshold)
  Reader { log: self, chunk_bytes, parser: stamps.Parser.new(@settings.layout), detector }
}

pub fn Reader.next_span(edit self) -> Span? {
  while not @is_next_ready() and @buffer_end < @log.size { @read_chunk() }
  span = copy try @spans.get(@taken)
  @taken += 1
  Span { ..span, jump: @detector.take_jump(span.key.line) else 0s }
}

// Copies out the entry that `next_span` has just returned.
pub fn Reader.entry(self, span: Span) -> Entry {
  text = @buffer[span.start - @buffer_start..span.end - @buffer_start]
  Entry { key: span.key, text, jump: span.jump }
}

fn Reader.is_next_ready(self) -> Bool {
  @taken + 1 < @spans.size and @detector.has_settled(@spans[@taken].key.line)
}

fn Reader.read_chunk(edit self) {
  @drop_taken()
  kept = @buffer_end - @buffer_start
  wanted = min(@chunk_bytes, @log.size - @buffer_end)
  @buffer.grow_to(kept + wanted, 0)
  if @log.file.read_at(@buffer_end, edit @buffer[kept..kept + wanted]) < wanted {
    fail @log.unusable(:changed)
  }

  @buffer_end += wanted
  @checksum = crc.crc32c(@checksum, @buffer[kept..kept + wanted])
  @find_lines(kept, kept + wanted)
  if @buffer_end == @log.size { @end_file() }
}

fn Reader.end_file(edit self) {
  if @log.checksum is some(expected) and @checksum != expected { fail @log.unusable(:changed) }
  if @line_start < @log.size { @end_line(@log.size) }
  @detector.finish()
}

fn Reader.drop_taken(edit self) {
  if @taken == 0 { return }
  keep_from = @spans[@taken - 1].end
  @buffer.copy_items(keep_from - @buffer_start, 0, @buffer_end - keep_from)
  @buffer_start = keep_from
  @spans.remove_range(0, @taken)
  @taken = 0
}

// Searches only the new part of the buffer, so a very long line is still searched just once.
fn Reader.find_lines(edit self, from: Size, to: Size) {
  var at = from
  while @buffer[at..to].find('\n') is some(distance) {
    at += distance + 1
    @end_line(@buffer_start + at)
  }
}

fn Reader.end_line(edit self, end: Size) {
  line = @buffer[@line_start - @buffer_start..end - @buffer_start]
  if @parser.parse(line) is some(stamp) {
    time = @log.corrected(stamp, @line_number)
    @detector.observe(time, @line_number, @line_start)
    @begin_entry(time, end)
  } else if edit @spans.last() is some(span) {
    span.end = end
  } else {
    // The lines above the first timestamp are an entry of their own, which borrows that time.
    @begin_entry(@log.first_time else panic("a log with a line has a first time"), end)
  }

  @line_start = end
  @line_number += 1
}

fn Reader.begin_entry(edit self, time: Instant, end: Size) {
  key = Key { time, source: @log.source, line: @line_number }
  @spans.push(Span { key, start: @line_start, end })
}
