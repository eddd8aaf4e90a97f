// How far a correction moves a clock, to the nanosecond.
import time
import ./instant { Nanos }

const number_bytes = ascii_set("0123456789.")
const unit_padding = ascii_set(" T")

// `micros` is rounded down, so -1ns is -1 microsecond and 999 nanoseconds. It's an i128 because any
// number of shifts may be added up.
pub data Shift { micros: i128, nanos: Nanos = 0 }

pub spec fn Shift.in_nanos(self) -> Int { instant.in_nanos(@micros, @nanos) }

pub fn Shift.plus(self, other: Shift) -> Shift {
  claim result.in_nanos() == @in_nanos() + other.in_nanos()

  (carry, nanos) = instant.add_nanos(@nanos, other.nanos)
  Shift { micros: @micros + other.micros + carry, nanos }
}

pub fn Shift.negated(self) -> Shift {
  claim result.in_nanos() == -@in_nanos()

  if @nanos == 0 {
    Shift { micros: -@micros }
  } else {
    Shift { micros: -@micros - 1, nanos: 1000 - @nanos }
  }
}

pub type ParseError = malformed | too_fine

// Reads whatever `time.parse_duration` does. That rounds, so the terms are added up again here.
pub fn parse(text: Str) -> Shift {
  if time.parse_duration(text) is none { fail ParseError.malformed }

  // `columns[k]` is what the terms' decimals in place k add up to, before anything is carried.
  var nanos: i128 = 0, columns = List.filled(text.size, 0)
  for Term { number, unit_nanos } in terms_of(text) {
    (whole, decimals) = number.cut('.')
    var count: i128 = 0
    for digit in whole.bytes { count = count * 10 + (digit - '0') }
    nanos += count * unit_nanos
    for place, digit in (decimals else "").bytes { columns[place] += Int(digit - '0') * unit_nanos }
  }

  var carry = 0
  for column in reverse columns {
    if (column + carry) % 10 != 0 { fail ParseError.too_fine }
    carry = (column + carry) / 10
  }

  signed = if text.starts_with("-") { -(nanos + carry) } else { nanos + carry }
  Shift { micros: signed.floor_div(1000), nanos: Int(signed.floor_mod(1000)) }
}

type Term { number: Str, unit_nanos: Int }

// Takes apart a duration that's well formed, such as 1h30m, 2 days or P1DT0.5S. A bare 0 has no
// terms.
fn terms_of(text: Str) -> List<Term> {
  var terms = List<Term>(), rest = text
  while rest.find_in(number_bytes) is some(start) {
    end = rest.bytes.skip(start, number_bytes)
    (number, after) = (rest[start..end], rest[end..])
    if after.is_empty() { break }
    unit = after[..after.find_in(number_bytes) else after.size].trim_chars(unit_padding)

    // A unit has as many nanoseconds as a thousand of it have microseconds.
    thousand = time.parse_duration("1000{unit.lower_ascii()}") else panic("the unit was accepted")
    terms.push(Term { number, unit_nanos: thousand.micros() })
    rest = after
  }

  terms
}
