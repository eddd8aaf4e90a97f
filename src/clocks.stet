// The analyst's corrections to a log's clock.
import ./instant { Instant, Micros }

pub data Lines { first: Int = 1, last: Int = Int.max_value() }

// Reads FIRST-LAST, or FIRST- for the rest of the log.
pub fn Lines.parse(text: Str) -> Lines? {
  (from, some(to)) = text.cut('-') else return none
  first = try from.parse_digits(10)
  lines = if to.is_empty() {
    Lines { first }
  } else {
    Lines { first, last: try to.parse_digits(10) }
  }

  if 1 <= lines.first <= lines.last { lines } else { none }
}

// Adds `shift` to the timestamps on these lines.
pub data Correction { lines: Lines = Lines {}, shift: Duration }

// Applies every correction that covers the line. Returns none if that leaves the years 0000 to
// 9999.
pub fn correct(stamp: Instant, line: Size, corrections: [Correction]) -> Instant? {
  claim (result is none) == (Micros.of(stamp.micros + total_shift(line, corrections)) is none)
  claim if result is some(time) {
    time.micros == stamp.micros + total_shift(line, corrections) and time.nanos == stamp.nanos
  }

  var micros = i128(stamp.micros)
  for Correction { lines, shift } in corrections {
    if lines.first <= line <= lines.last { micros += shift.micros() }
  }

  Instant { ..stamp, micros: try Micros.of(micros) }
}

// Returns how far the lines from this one on are all covered by the same corrections.
pub fn last_line_alike(line: Size, corrections: [Correction]) -> Int {
  claim result >= line
  claim every later: Int {
    if line <= later <= result {
      total_shift(later, corrections) == total_shift(line, corrections)
    }
  }

  var last = Int.max_value()
  for Correction { lines, .. } in corrections {
    if line < lines.first {
      last = min(last, lines.first - 1)
    } else if line <= lines.last {
      last = min(last, lines.last)
    }
  }

  last
}

pub spec fn total_shift(line: Int, corrections: [Correction]) -> Int {
  corrections.sum(each => if each.lines.first <= line <= each.lines.last {
    each.shift.micros()
  } else {
    0
  })
}
