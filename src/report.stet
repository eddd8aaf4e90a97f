// Describes what was measured in a log, and what was done about it.
import printf
import time
import ./surveys { Survey }

// Each row of distances reaches 16 times as far as the one before.
const bits_per_row = 4

pub fn describe(name: Str, survey: Survey, capacity: Size) -> Text {
  var text = "{name}: {survey.entry_count.with_noun("entry", "entries")}, "
  if survey.worst_lag is some(lag) {
    text.add("{survey.bands.sum(band => band.count).with_commas()} out of order\n")
    text.add("  worst lag: {duration(lag.nanos)}, at line {lag.line}\n")
  } else {
    text.add("in order\n")
  }

  for row in survey.bands.chunks_by(band => u64(band.farthest).bit_width() / bits_per_row) {
    count = row.sum(band => band.count)
    text.add("  straying up to {bytes(row[row.size - 1].farthest)}: {count.with_commas()}\n")
  }

  if survey.jump_count > 0 {
    text.add("  clock jumps: {survey.jump_count.with_commas()}\n")
  }

  text + "  window: {bytes(capacity)}"
}

pub fn describe_spills(count: Size) -> Text { "  spilled: {count.with_commas()}" }

// Beyond 292 years, the nanoseconds are left out.
fn duration(nanos: i128) -> Text {
  ns = Int.of(nanos) else return time.format_duration(Int(nanos / 1000) * 1us)
  "{time.NanoDuration { ns }}"
}

expect duration(1500) == "1.5µs"
expect duration(i128(3_600_000_000_000) * 3_000_000) == "3000000h0m0s"

fn bytes(count: Size) -> Text { printf.format_size(count, :binary) }
