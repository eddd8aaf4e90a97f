// Points in time, to the nanosecond.
import time

const micros_per_second = 1_000_000

// Microseconds since 1970, within the years 0000 to 9999, which are all that a timestamp can show.
pub type Micros = Int where first_micros <= it < end_micros
pub const first_micros = -62_167_219_200_000_000
pub const end_micros = 253_402_300_800_000_000

pub type Nanos = Int where 0 <= it < 1000
pub type ShortNanos = u16 where it < 1000

// The nanoseconds past a whole second.
pub type Fraction = Int where 0 <= it < 1_000_000_000

pub data Instant { micros: Micros, nanos: Nanos = 0 }

// A time or a shift as one number, which may be too large for an Int.
pub spec fn in_nanos(micros: Int, nanos: Int) -> Int { micros * 1000 + nanos }

pub spec fn Instant.in_nanos(self) -> Int { in_nanos(@micros, @nanos) }

// Returns the microsecond that's carried, if any, and the nanoseconds that are left.
pub inline fn add_nanos(first: Nanos, second: Nanos) -> (Int, Nanos) {
  sum = first + second
  if sum < 1000 { (0, sum) } else { (1, sum - 1000) }
}

// Returns none for a time outside the years 0000 to 9999.
pub fn Instant.of(seconds: Int, fraction: Fraction) -> Instant? {
  require -(1 << 40) < seconds < 1 << 40

  micros = try Micros.of(seconds * micros_per_second + fraction / 1000)
  Instant { micros, nanos: fraction % 1000 }
}

pub fn Instant.is_before(self, other: Instant) -> Bool {
  @micros < other.micros or (@micros == other.micros and @nanos < other.nanos)
}

// The time from `other` to this, leaving out the nanoseconds of both.
pub fn Instant.since(self, other: Instant) -> Duration { (@micros - other.micros) * 1us }

// The same exactly, which may be too long for an Int.
pub fn Instant.nanos_since(self, other: Instant) -> i128 {
  i128(@micros - other.micros) * 1000 + @nanos - other.nanos
}

// Writes times in UTC, as in 2027-01-06T06:14:42.123000000Z. Neighbors in a timeline usually fall
// in the same second, so it keeps that second's text.
pub type Printer { second: Int? = none, second_text: Text = "" }

pub fn Printer.new() -> Printer { Printer {} }

pub fn Printer.print(edit self, instant: Instant, edit output: List<u8>) {
  second = instant.micros.floor_div(micros_per_second)
  if @second != second {
    @second = second
    @second_text = time.format_ms(Moment.from_seconds(second))[.."YYYY-MM-DDTHH:MM:SS".size]
  }

  output.extend(@second_text)

  // A leading 1 keeps the fraction's zeros, and is then replaced by the point.
  point = output.size
  fraction = instant.micros.floor_mod(micros_per_second) * 1000 + instant.nanos
  output.extend_number(1_000_000_000 + fraction, 10)
  output[point] = '.'
  output.push('Z')
}
