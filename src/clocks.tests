import ./instant { Nanos }

type Line = Int where 1 <= it <= 40

// Few lines and many corrections, so that their ends often meet. The shifts are of any size.
test "each line gets the sum of the shifts that cover it, as far as its section goes" (
  drawn: List<(Line, Line?, Int, Nanos)>,
) {
  corrections = drawn.map(((one, other, micros, nanos)) => {
    end: Int = other else Int.max_value()
    lines = Lines { first: min(one, end), last: max(one, end) }
    Correction { lines, shift: Shift { micros, nanos } }
  })

  schedule = Schedule.new(corrections)
  for line in 1..=42 {
    section = schedule.section_at(line)
    expect section.last >= line
    for later in line..=min(section.last, 42) {
      covering = corrections.filter(each => each.lines.first <= later <= each.lines.last)
      expect section.shift.micros * 1000 + section.shift.nanos
        == covering.sum(each => each.shift.micros * 1000 + each.shift.nanos)
    }
  }
}
