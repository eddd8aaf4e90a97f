import ./instant { Fraction }
import ./shifts { Shift }

fn shift_of(whole: Duration) -> Shift { Shift { micros: whole.micros() } }

const names: List<Text> = ["api", "host=a:1-2"]

test "--clock takes a whole log or a range of lines, whatever is in the log's name" {
  expect parse_clock("api=-1.5s", names) == (0, Correction { shift: shift_of(-1500ms) })
  expect parse_clock("api:7-=+1h", names)
    == (0, Correction { lines: Lines { first: 7 }, shift: shift_of(1h) })
  expect parse_clock("host=a:1-2=1h30m", names) == (1, Correction { shift: shift_of(90m) })
  expect parse_clock("host=a:1-2:3-4=1s", names).1.lines == Lines { first: 3, last: 4 }
}

test "a --clock that can't be applied is refused" {
  argument =
    each("api", "api=", "api=5", "db=1s", "api:7=1s", "api:0-=1s", "api:9-8=1s", "db:1-=1s")
  expect parse_clock(argument, names) fails Misuse { .. }
}

type Notation = nanoseconds | seconds | parts | words | iso
data WrittenShift { notation: Notation, is_negative: Bool, seconds: u32, fraction: Fraction }

// Words can't have a sign.
fn WrittenShift.sign(self) -> Int {
  if @is_negative and @notation is not :words { -1 } else { 1 }
}

fn WrittenShift.nanos(self) -> Int { @sign() * (Int(@seconds) * 1_000_000_000 + @fraction) }

// `finer` is the digits of a part of a nanosecond.
fn WrittenShift.text(self, finer: Str = "") -> Text {
  (days, seconds) = (@seconds / 86_400, @seconds % 86_400)
  decimals = "{@fraction.zero_pad(9)}{finer}"
  nanos_unit = if finer.is_empty() { "ns" } else { ".{finer}ns" }
  size = match @notation {
    :nanoseconds => "{@nanos().abs()}{nanos_unit}"
    :seconds => "{@seconds}.{decimals}s"
    :parts => "{days}d{seconds}s{@fraction / 1000}us{@fraction % 1000}{nanos_unit}"
    :words => "{days} days {seconds}.{decimals} seconds"
    :iso => "P{days}DT{seconds}.{decimals}S"
  }

  if @sign() < 0 { "-{size}" } else { size }
}

test "a shift is just what was written" (drawn: WrittenShift, is_whole: Bool) {
  var written = drawn
  if is_whole { written.fraction -= written.fraction % 1000 }
  shift = parse_clock("api={written.text()}", names).1.shift
  expect shift.micros * 1000 + shift.nanos == written.nanos()
}

test "any digit past the nanoseconds but 0 is refused" (
  written: WrittenShift,
  zeros: u8,
  last: u8,
) {
  argument = "api={written.text(finer: "{"0".repeat(zeros)}{last}")}"
  if last == 0 {
    expect parse_clock(argument, names) == parse_clock("api={written.text()}", names)
  } else {
    expect parse_clock(argument, names) fails Misuse { .. }
  }
}

test "a log's name and its value may both have = in them" {
  expect split_at_log("--after", "a=b=ts=", ["a", "a=b"]) == (1, "ts=")
  expect split_at_log("--after", "db=ts=", names) fails Misuse { .. }
}
