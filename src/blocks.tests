import io
import random
import system { FakeDisk }
import time
import tzdata
import ./entries { Entry }
import ./incidents
import ./layouts { Format, Layout }
import ./logs { Settings, Unusable }
import ./patterns
import ./pieces { Piece }
import ./plain
import ./surveys

with Fs, Disk, FileInfo, FileControl = FakeDisk.new()

fn log_of(contents: [u8]) -> Log {
  io.save("log", contents)
  logs.open("log", "log", 0, Settings { jump_threshold: 1m })
}

fn index_of(log: Log, block_bytes: Size) -> Index { surveys.survey(log, block_bytes).1 }

fn read_blocks(log: Log, index: Index) -> List<Entry> {
  var found = List<Entry>()
  for number in 0..index.blocks.size {
    var buffer = Buffer {}
    jumps_found = index.read(log, number, edit buffer)
    piece = Piece { source: 0, text: buffer.text, spans: buffer.spans(), jumps: jumps_found }
    for at in 0..piece.spans.count() { found.push(piece.entry(at)) }
  }

  found
}

// Returns each entry's time in seconds, its line and its text.
fn read_all(log: Log, block_bytes: Size = 64) -> List<(Int, Int, Text)> {
  read_blocks(log, index_of(log, block_bytes))
    .map(entry => (entry.key.time.micros / 1_000_000, entry.key.line, entry.text.utf8_lossy()))
}

test "entries are the same wherever the blocks end" {
  heading = "a heading\n\n"
  crash = "1970-01-01 00:00:07 crash\r\n  at main\r\n\r\n"
  unfinished = "1970-01-01 00:00:03 no newline"
  log = log_of("{heading}{crash}{unfinished}")
  for block_bytes in 1..100 {
    expect read_all(log, block_bytes) == [(7, 1, heading), (7, 3, crash), (3, 6, unfinished)]
  }
}

test "an empty log has no entries, and any other needs a timestamp" {
  expect read_all(log_of("")) == []
  expect log_of("just\nwords") fails Unusable { problem: :no_timestamps, .. }
}

test "what's added to an open log is left out" {
  log = log_of("1970-01-01 00:00:01 a\n")
  io.open_to_write("log").add("1970-01-01 00:00:02 b\n")
  expect read_all(log).size == 1
}

test "a log that's cut short once it's open is refused" {
  log = log_of("1970-01-01 00:00:01 a\n")
  io.open_to_write("log").resize(20)
  expect read_all(log) fails Unusable { problem: :changed, .. }
}

test "a log that's rewritten between passes is refused" {
  log = log_of("1970-01-01 00:00:01 a\n")
  index = index_of(log, 5)
  expect read_blocks(log, index).size == 1
  io.open_to_write("log").write_at(20, "b")
  expect read_blocks(log, index) fails Unusable { problem: :changed, .. }
}

// Rotation by copytruncate leaves a hole, if the writer goes on at its old offset.
test "a log that's emptied before its first pass is refused" {
  log = log_of("1970-01-01 00:00:01 a\n")
  io.open_to_write("log").write_at(0, List.filled(log.size, u8(0)))
  expect read_all(log) fails Unusable { problem: :changed, .. }
}

test "a log is refused if its first timestamp gains or loses a short zone, even at the same time" {
  (before, after) = each(("+00", "xyz"), ("xyz", "+00"))
  log = log_of("1970-01-01 00:00:01 {before}\n1970-01-01 03:00:02 +03\n")
  io.open_to_write("log").write_at(20, after)
  expect read_all(log) fails Unusable { problem: :changed, .. }
}

test "a short zone that takes a time out of range leaves it in the heading, as a full one does" {
  heading = "0000-01-01 00:00:00 {each("+03", "+0300")}\n"
  entry = "1970-01-01 03:00:07 +03\n"
  expect read_all(log_of("{heading}{entry}")) == [(7, 1, heading), (7, 2, entry)]
}

fn syslog_of(contents: [u8], year: time.Year) -> Log {
  io.save("log", contents)
  format: Format = :pattern(patterns.parse("%b %d %H:%M:%S"))
  layout = Layout { format, year }
  logs.open("log", "log", 0, Settings { jump_threshold: 1m, layout })
}

test "a 29 February above the first timestamp stays in the heading" {
  heading = "{each("", "words\n")}Feb 29 00:00:00 not in 1971\n"
  (first, leap_day) = ("Dec  1 00:00:00\n", "Feb 29 00:00:00 in 1972\n")
  (line, day) = (heading.count("\n") + 1, 86_400)
  expect read_all(syslog_of("{heading}{first}{leap_day}", 1971), each(1, 64))
    == [(699 * day, 1, heading), (699 * day, line, first), (789 * day, line + 1, leap_day)]
}

// Each time is in minutes and seconds past 02:00, which Berlin's clocks showed twice that night.
test "a repeated hour is read the same wherever the blocks end" {
  times = ["40:00", "40:10", "40:50", "10:30", "10:40", "10:20", "40:30", "05:00", "05:01", "35:01"]
  is_later = [false, false, false, true, true, true, false, true, true, true]
  between = each("", "  at main\n", "2026-10-25 01:00:00 late\n", "2026-10-25 02:00:00Z\n")
  io.save("log", times.map(at => "2026-10-25 02:{at} twice\n{between}").join(""))
  layout = Layout { zone: tzdata.load("Europe/Berlin").map(rules => Frozen.of(rules)) }
  log = logs.open("log", "log", 0, Settings { jump_threshold: 1m, layout })
  for block_bytes in 1..250 {
    repeated = read_all(log, block_bytes).filter(entry => entry.2.contains("twice"))
    expect repeated.map(entry => entry.0 >= 1_792_890_000) == is_later
  }
}

type ShortLog = List<(Bool, u8)> where it.size <= 6

// Each line may or may not have a timestamp, and they're all the same size.
fn text_of(lines: [(Bool, u8)]) -> Text {
  lines
    .map(
      ((has_stamp, second)) => "1970-01-01{if has_stamp { " " } else { "?" }}00:00:0{second % 3}\n"
    )
    .join("")
}

test "whenever a log is rewritten, it's refused or read wholly as one version" (
  first: ShortLog,
  second: ShortLog,
  is_before_first_pass: Bool,
) {
  (before, after) = (text_of(first + [(true, 0)]), text_of(second))
  log = log_of(before)
  if is_before_first_pass { io.open_to_write("log").write_at(0, after) }
  found = {
    index = index_of(log, 30)
    io.open_to_write("log").write_at(0, after)
    read_blocks(log, index)
  } catch Unusable { problem: :changed, .. } {
    expect not io.read("log").starts_with(before)
    return
  }

  expect found == plain.entries_of(io.read("log")[..log.size], 0, log.settings)
}

test "a jump is put on its entry wherever the blocks end" {
  log = log_of([5, 5, 1, 5, 5, 8, 8].map(hour => "1970-01-01 0{hour}:00:00\n").join(""))
  found = read_blocks(log, index_of(log, each(1..50))).map(entry => entry.jump)
  expect found == [0s, 0s, 0s, 0s, 0s, 3h, 0s]
}

test "the blocks have the plain version's entries and jumps" (seed: u16) {
  var rng = random.new(seed)
  sample = incidents.any_log(rng.below(600), edit rng)
  io.save("log", sample.text)
  log = logs.open("log", "log", 0, sample.settings)
  index = index_of(log, 1 << rng.below(16))
  expect read_blocks(log, index) == plain.entries_of(sample.text, 0, sample.settings)
}

// The entries are 22 bytes and a second apart, with each pair swapped.
test "blocks begin at round times, wherever the log does" {
  first = each(0, 6, 14)
  seconds = List.filled_by(400, index => first + (index ^ 1))
  lines = seconds.map(at => "1970-01-01 00:{(at / 60).zero_pad(2)}:{(at % 60).zero_pad(2)} a\n")
  index = index_of(log_of(lines.join("")), 22 * 25)
  expect index.blocks.size >= 11
  expect index.blocks[1..11].all(block => block.floor_micros % 32_000_000 == 0)
}

// The proof of which entries spill takes these for granted.
test "the index has each block's earliest time and its weight" (seed: u16) {
  var rng = random.new(seed)
  sample = incidents.any_log(rng.below(300), edit rng)
  io.save("log", sample.text)
  index = index_of(logs.open("log", "log", 0, sample.settings), 1 << rng.below(13))
  all = plain.entries_of(sample.text, 0, sample.settings)
  var done = 0
  for number, block in index.blocks {
    own = all[done..done + block.count]
    times = own.map(entry => entry.key.time)
    expect times.has(block.floor()) and not times.any(time => time.is_before(block.floor()))
    expect index.weight_of(number) == own.sum(entry => entry.weight())
    done += own.size
  }

  expect done == all.size
}
