type Line = Int where 1 <= it <= 40

// Few lines and many corrections, so that their ends often meet. The shifts are of any size.
test "each line gets the sum of the shifts that cover it, as far as its section goes" (
  drawn: List<(Line, Line?, Shift)>,
) {
  corrections = drawn.map(((one, other, shift)) => {
    end: Int = other else Int.max_value()
    Correction { lines: Lines { first: min(one, end), last: max(one, end) }, shift }
  })

  schedule = Schedule.new(corrections)
  for line in 1..=42 {
    section = schedule.section_at(line)
    expect section.last >= line
    for later in line..=min(section.last, 42) {
      covering = corrections.filter(each => each.lines.first <= later <= each.lines.last)
      expect section.micros * 1000 + section.nanos
        == covering.sum(each => i128(each.shift.micros) * 1000 + each.shift.nanos)
    }
  }
}
