import ./instant { Fraction }

const names: List<Text> = ["api", "host=a:1-2"]

test "the forms of --clock" {
  expect parse_clock("api=-1.5s", names) == (0, Correction { shift: -1500ms })
  expect parse_clock("api:7-=+1h", names)
    == (0, Correction { lines: Lines { first: 7 }, shift: 1h })
  expect parse_clock("host=a:1-2=1h30m", names) == (1, Correction { shift: 90m })
  expect parse_clock("host=a:1-2:3-4=1s", names).1.lines == Lines { first: 3, last: 4 }
}

test "a --clock that can't be applied is refused" {
  argument =
    each("api", "api=", "api=5", "db=1s", "api:7=1s", "api:0-=1s", "api:9-8=1s", "db:1-=1s")
  expect parse_clock(argument, names) fails Misuse { .. }
}

type Notation = nanoseconds | seconds | parts | words | iso
data WrittenShift { notation: Notation, is_negative: Bool, seconds: u32, fraction: Fraction }

// Words can't have a sign.
fn WrittenShift.sign(self) -> Int {
  if @is_negative and @notation is not :words { -1 } else { 1 }
}

fn WrittenShift.nanos(self) -> Int { @sign() * (Int(@seconds) * 1_000_000_000 + @fraction) }

fn WrittenShift.text(self) -> Text {
  (days, seconds, decimals) = (@seconds / 86_400, @seconds % 86_400, @fraction.zero_pad(9))
  size = match @notation {
    :nanoseconds => "{@nanos().abs()}ns"
    :seconds => "{@seconds}.{decimals}s"
    :parts => "{days}d{seconds}s{@fraction / 1000}us{@fraction % 1000}ns"
    :words => "{days} days {seconds}.{decimals} seconds"
    :iso => "P{days}DT{seconds}.{decimals}S"
  }

  if @sign() < 0 { "-{size}" } else { size }
}

test "a shift is just what was written, or else is refused" (drawn: WrittenShift, is_whole: Bool) {
  var written = drawn
  if is_whole { written.fraction -= written.fraction % 1000 }
  if written.fraction % 1000 == 0 {
    expect parse_clock("api={written.text()}", names).1.shift.micros() * 1000 == written.nanos()
  } else {
    expect parse_clock("api={written.text()}", names) fails Misuse { .. }
  }
}

test "a log's name and its value may both have = in them" {
  expect split_at_log("--after", "a=b=ts=", ["a", "a=b"]) == (1, "ts=")
  expect split_at_log("--after", "db=ts=", names) fails Misuse { .. }
}
