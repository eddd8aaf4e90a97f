// The analyst's corrections to a log's clock.
import ./instant { Instant, Micros }
import ./shifts { Shift }

pub data Lines { first: Int = 1, last: Int = Int.max_value() }

// Reads FIRST-LAST, or FIRST- for the rest of the log.
pub fn Lines.parse(text: Str) -> Lines? {
  (from, some(to)) = text.cut('-') else return none
  first = try from.parse_digits(10)
  lines = if to.is_empty() {
    Lines { first }
  } else {
    Lines { first, last: try to.parse_digits(10) }
  }

  if 1 <= lines.first <= lines.last { lines } else { none }
}

// Adds `shift` to the timestamps on these lines.
pub data Correction { lines: Lines = Lines {}, shift: Shift }

// Applies every correction that covers the line. Returns none if that leaves the years 0000 to
// 9999.
pub fn correct(stamp: Instant, line: Size, corrections: [Correction]) -> Instant? {
  spec exact = stamp.in_nanos() + total_shift(line, corrections)
  claim (result is not none) == (instant.first_micros * 1000 <= exact < instant.end_micros * 1000)
  claim if result is some(time) { time.in_nanos() == exact }

  var micros = i128(stamp.micros), nanos = stamp.nanos
  for done, Correction { lines, shift } in corrections {
    invariant micros * 1000 + nanos == stamp.in_nanos() + total_shift(line, corrections[..done])

    if lines.first <= line <= lines.last {
      (carry, rest) = instant.add_nanos(nanos, shift.nanos)
      (micros, nanos) = (micros + shift.micros + carry, rest)
    }
  }

  Instant { micros: try Micros.of(micros), nanos }
}

// Returns how far the lines from this one on are all covered by the same corrections.
pub fn last_line_alike(line: Size, corrections: [Correction]) -> Int {
  claim result >= line
  claim every later: Int {
    if line <= later <= result {
      total_shift(later, corrections) == total_shift(line, corrections)
    }
  }

  var last = Int.max_value()
  for Correction { lines, .. } in corrections {
    if line < lines.first {
      last = min(last, lines.first - 1)
    } else if line <= lines.last {
      last = min(last, lines.last)
    }
  }

  last
}

// In nanoseconds.
pub spec fn total_shift(line: Int, corrections: [Correction]) -> Int {
  corrections.sum(each => if each.lines.first <= line <= each.lines.last {
    each.shift.in_nanos()
  } else {
    0
  })
}
