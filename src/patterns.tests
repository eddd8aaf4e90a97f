import ./stamps { Format, Parser }

table Sample | format: Format | marker: Str | line: Str {
  zulu       | :iso           | ""          | "2027-01-06T06:14:42.123Z up\n"
  bare       | :iso           | ""          | "[2027/01/06 06:14:42] up\n"
  spaced     | :iso           | ""          | "2027-01-06 06:14:42,1 101500 up\n"
  zoned      | :iso           | "at="       | "at=2027-01-06T06:14:42.1234567891+01:00 up\n"
  hours_only | :iso           | ""          | "2027-01-06T06:14:42.12345678-01 00\n"
  dashed     | :iso           | ""          | "2027-01-06 06:14:42 - 100\n"
  at_the_end | :iso           | ""          | "9999-12-31 22:47:42\n"
  short      | :iso           | ""          | "2027-01-06 06:14:42.123 +03 [1234] LOG\n"
  short_last | :iso           | ""          | "2027-01-06 06:14:42 -03\n"
  short_odd  | :iso           | ""          | "2027-01-06 06:14:42 +03:10/\n"
  not_short  | :iso           | ""          | "2027-01-06 06:14:42 -12.5 degrees\n"
  apache     | :apache        | "["         | "[06/Dec/2027:06:14:42 -0700] GET\n"
  unix       | :unix          | ""          | "1700000000,404\n"
  unix_point | :unix          | ""          | "1700000000.25 up\n"
  unix_nanos | :unix          | "ts="       | "ts=1700000000000000025 up\n"
}

fn parse_line(text: [u8], layout: Layout) -> Instant? {
  var parser = Parser.new(layout)
  parser.parse(text[..=text.find_or_end('\n')])
}

// Tries each byte in each place, with digits after the line to tempt a pattern that reads too far.
test "whatever matches a pattern is parsed as the pattern says" {
  sample = each(Sample.all)
  layout = Layout {
    format: sample.format,
    marker: sample.marker,
    reads_short_zones: each(false, true),
  }

  var text = concat([sample.line, "5\n".repeat(reach)])
  time = parse_line(text, layout) else panic("the sample has a timestamp")
  pattern = learn(sample.line, layout, time) else panic("the sample is a usual one")
  expect pattern.mismatches(text[..reach]) == 0
  for place in 0..sample.line.size {
    for byte in 0..256 {
      text[place] = u8(byte)
      if pattern.mismatches(text[..reach]) == 0 {
        (micros, nanos) = pattern.time(text[..reach])
        expect parse_line(text, layout) == Instant { micros, nanos }
      }
    }

    text[place] = sample.line[place]
  }
}

test "an unusual timestamp makes no pattern" {
  line = each(
    "2016-12-31T23:59:60Z\n",
    "9999-12-31T23:59:00Z\n",
    "2027-01-06T06:14:42. up\n",
    "2027-01-06T06:14:42+01",
    "2027-01-06T06:14:42 ",
    "2027-01-06T06:14:42",
    "\u{feff}2027-01-06T06:14:42Z\n",
  )

  var parser = Parser.new()
  expect learn(line, Layout {}, parser.parse(line) else panic("it has a timestamp")) is none
}
