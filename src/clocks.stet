// The analyst's corrections to a log's clock.
import ./instant { Instant, Micros }
import ./shifts { Shift }

pub data Lines { first: Int = 1, last: Int = Int.max_value() } where 1 <= first <= last

// Reads FIRST-LAST, or FIRST- for the rest of the log.
pub fn Lines.parse(text: Str) -> Lines? {
  (from, some(to)) = text.cut('-') else return none
  first = try from.parse_digits(10)
  last = if to.is_empty() { Int.max_value() } else { try to.parse_digits(10) }
  if 1 <= first <= last { Lines { first, last } } else { none }
}

// Adds `shift` to the timestamps on these lines.
pub data Correction { lines: Lines = Lines {}, shift: Shift }

// Lines that the same corrections cover, up to `last`, and the sum of those.
pub data Section { last: Int, shift: Shift }

// Returns none if the corrections take the time out of the years 0000 to 9999.
pub fn Section.correct(self, stamp: Instant) -> Instant? {
  spec exact = stamp.in_nanos() + @shift.in_nanos()
  claim (result is not none) == (instant.first_micros * 1000 <= exact < instant.end_micros * 1000)
  claim if result is some(time) { time.in_nanos() == exact }

  (carry, nanos) = instant.add_nanos(stamp.nanos, @shift.nanos)
  Instant { micros: try Micros.of(@shift.micros + stamp.micros + carry), nanos }
}

// A log's corrections, added up in advance, since a clock that drifts takes thousands.
pub type Schedule { pub readonly corrections: ProofOnly<List<Correction>>, sections: List<Section> }
  claim @sections.last()?.last == Int.max_value() and are_exact(@sections, @corrections)

// Whether each section has the shift of every line from the end of the one before it to its own.
spec fn are_exact(sections: [Section], corrections: [Correction]) -> Bool {
  every at, section in sections {
    every line: Int {
      if (at == 0 or sections[at - 1].last < line) and line <= section.last {
        section.shift.in_nanos() == total_shift(line, corrections)
      }
    }
  }
}

// The lines below `after` are shifted this much more.
type Change { after: Int, shift: Shift }

spec fn total_change(line: Int, changes: [Change]) -> Int {
  changes.sum(change => if change.after < line { change.shift.in_nanos() } else { 0 })
}

spec fn are_in_order(changes: [Change]) -> Bool { changes.sorted((a, b) => a.after < b.after) }

pub fn Schedule.new(corrections: [Correction]) -> Schedule {
  claim result.corrections == corrections

  changes = changes_in_order(corrections)
  var sections = List<Section>(), shift = Shift { micros: 0 }
  for done, change in changes {
    invariant sections.size == done
      and shift.in_nanos() == changes[..done].sum(each => each.shift.in_nanos())
    invariant if done > 0 { sections[done - 1].last == changes[done - 1].after }
    invariant are_exact(sections, corrections)

    proof adds_up_those_above(changes, done)
    sections.push(Section { last: change.after, shift })
    shift = shift.plus(change.shift)
  }

  sections.push(Section { last: Int.max_value(), shift })
  Schedule { corrections: proof_only(corrections), sections }
}

// A line between two changes gets all those above it.
proof fn adds_up_those_above(changes: [Change], at: Int) {
  require are_in_order(changes), 0 <= at <= changes.size
  claim every line: Int {
    if (at == 0 or changes[at - 1].after < line)
        and (at == changes.size or line <= changes[at].after) {
      total_change(line, changes) == changes[..at].sum(each => each.shift.in_nanos())
    }
  }
}

fn changes_in_order(corrections: [Correction]) -> List<Change> {
  claim are_in_order(result)
  claim every line: Int { total_change(line, result) == total_shift(line, corrections) }

  var changes = List<Change>()
  for Correction { lines, shift } in corrections {
    changes.push(Change { after: lines.first - 1, shift })
    changes.push(Change { after: lines.last, shift: shift.negated() })
  }

  changes.sort_by_int(change => change.after)
  changes
}

pub fn Schedule.section_at(self, line: Size) -> Section {
  claim result.last >= line
  claim every later: Int {
    if line <= later <= result.last { result.shift.in_nanos() == total_shift(later, @corrections) }
  }

  @sections[@sections.partition_point(section => section.last < line)]
}

// In nanoseconds.
pub spec fn total_shift(line: Int, corrections: [Correction]) -> Int {
  corrections.sum(each => if each.lines.first <= line <= each.lines.last {
    each.shift.in_nanos()
  } else {
    0
  })
}
