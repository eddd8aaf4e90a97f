import system { FakeDisk }

with Fs, Disk, FileInfo, FileControl = FakeDisk.new()

fn log_of(contents: [u8]) -> Log {
  io.save("log", contents)
  open("log", "log", 0, Settings { jump_threshold: 1m })
}

// Returns each entry's time in seconds, its line and its text.
fn read_all(log: Log, chunk_bytes: Size = 64) -> List<(Int, Int, Text)> {
  var reader = log.reader(chunk_bytes), found = List<(Int, Int, Text)>()
  while reader.next_span() is some(span) {
    entry = reader.entry(span)
    found.push((entry.key.time.micros / 1_000_000, entry.key.line, entry.text.utf8_lossy()))
  }

  found
}

test "entries are the same wherever the chunks end" {
  heading = "a heading\n\n"
  crash = "1970-01-01 00:00:07 crash\r\n  at main\r\n\r\n"
  unfinished = "1970-01-01 00:00:03 no newline"
  log = log_of("{heading}{crash}{unfinished}")
  for chunk_bytes in 1..100 {
    expect read_all(log, chunk_bytes) == [(7, 1, heading), (7, 3, crash), (3, 6, unfinished)]
  }
}

test "an empty log has no entries, and any other needs a timestamp" {
  expect read_all(log_of("")) == []
  expect log_of("just\nwords") fails Unusable { problem: :no_timestamps, .. }
}

test "what's added to an open log is left out" {
  log = log_of("1970-01-01 00:00:01 a\n")
  io.open_to_write("log").add("1970-01-01 00:00:02 b\n")
  expect read_all(log).size == 1
}

test "a log that's cut short once it's open is refused" {
  log = log_of("1970-01-01 00:00:01 a\n")
  io.open_to_write("log").resize(20)
  expect read_all(log) fails Unusable { problem: :changed, .. }
}

test "a log that's rewritten between passes is refused" {
  original = "1970-01-01 00:00:01 a\n"
  var log = log_of(original)
  log.expect_checksum(crc.crc32c(0, original))
  expect read_all(log, 5).size == 1
  io.open_to_write("log").write_at(20, "b")
  expect read_all(log, 5) fails Unusable { problem: :changed, .. }
}

test "a jump is put on its entry wherever the chunks end" {
  log = log_of([5, 5, 1, 5, 5, 8, 8].map(hour => "1970-01-01 0{hour}:00:00\n").join(""))
  var reader = log.reader(each(1..50)), found = List<Duration>()
  while reader.next_span() is some(span) { found.push(span.jump) }
  expect found == [0s, 0s, 0s, 0s, 0s, 3h, 0s]
}
