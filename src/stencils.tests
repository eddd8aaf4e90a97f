import random
import ./stamps { Parser }

table Sample | format: Format | marker: Str | line: Str {
  zulu       | :iso           | ""          | "2027-01-06T06:14:42.123Z up\n"
  bare       | :iso           | ""          | "[2027/01/06 06:14:42] up\n"
  spaced     | :iso           | ""          | "2027-01-06 06:14:42,1 101500 up\n"
  zoned      | :iso           | "at="       | "at=2027-01-06T06:14:42.1234567891+01:00 up\n"
  hours_only | :iso           | ""          | "2027-01-06T06:14:42.12345678-01 00\n"
  dashed     | :iso           | ""          | "2027-01-06 06:14:42 - 100\n"
  at_the_end | :iso           | ""          | "9999-12-31 22:47:42\n"
  short      | :iso           | ""          | "2027-01-06 06:14:42.123 +03 [1234] LOG\n"
  short_last | :iso           | ""          | "2027-01-06 06:14:42 -03\n"
  short_odd  | :iso           | ""          | "2027-01-06 06:14:42 +03:10/\n"
  not_short  | :iso           | ""          | "2027-01-06 06:14:42 -12.5 degrees\n"
  apache     | :apache        | "["         | "[06/Dec/2027:06:14:42 -0700] GET\n"
  unix       | :unix          | ""          | "1700000000,404\n"
  unix_point | :unix          | ""          | "1700000000.25 up\n"
  unix_nanos | :unix          | "ts="       | "ts=1700000000000000025 up\n"
}

fn parse_line(text: [u8], layout: Layout, precedent: Precedent = Precedent {}) -> Instant? {
  var parser = Parser.new(layout, precedent)
  parser.parse(text[..=text.find_or_end('\n')])
}

test "whatever matches a stencil is parsed as the stencil says" {
  sample = each(Sample.all)
  layout = Layout { format: sample.format, marker: sample.marker }
  check_each_change(sample.line, layout, Precedent { reads_short_zones: each(false, true) })
}

// Tries each byte in each place, with digits after the line to tempt a stencil that reads too far.
fn check_each_change(line: Str, layout: Layout, precedent: Precedent = Precedent {}) {
  var text = concat([line, "5\n".repeat(reach)])
  time = parse_line(text, layout, precedent) else panic("the sample has a timestamp")
  stencil = learn(line, layout, precedent, time) else panic("the sample is a usual one")
  expect stencil.mismatches(text[..reach]) == 0
  for place in 0..line.size {
    for byte in 0..256 {
      text[place] = u8(byte)
      if layout.marker.is_empty() and not layout.telltale().allows(text) {
        expect parse_line(text, layout, precedent) is none
      }

      if stencil.mismatches(text[..reach]) == 0 {
        (micros, nanos) = stencil.time(text[..reach])
        expect parse_line(text, layout, precedent) == Instant { micros, nanos }
      }
    }

    text[place] = line[place]
  }
}

fn by_pattern(pattern: Str, marker: Str = "") -> Layout {
  format: Format = :pattern(patterns.parse(pattern))
  Layout { format, marker, year: 2027 }
}

test "whatever matches a stencil for a usual --format pattern is parsed as the stencil says" {
  (pattern, marker, line) = each(
    ("%b %d %H:%M:%S", "", "Jan  6 06:14:42 web1\n"),
    ("%b %d %H:%M:%S", "", "[Aug 16 06:14:42,5]\n"),
    ("%b %d %H:%M:%S", "", "Sep 6 06:14:42\n"),
    ("%b %d %H:%M:%S", "", "Dec 6 06:14:42,INFO\n"),
    ("%a %b %d %H:%M:%S", "", "Fri Dec 31 18:00:02.\n"),
    ("%a%?%b %d %H:%M:%S", "", "Wed,Dec 31 18:00:02.1234567891\n"),
    ("[%a %b %d %H:%M:%S %Y]", "", "[Thu Dec 31 18:00:02.123456 2026] up\n"),
    ("%?%m%d %H:%M:%S", "", "I1231 23:00:01.500000    1 pod.go\n"),
    ("%?%?%?%m%d%H%M%S%?%?%?", "", "é.1231230001.x5\n"),
    ("%? %d %b %Y %H:%M:%S", ":", ":M 01 Jan 2027 04:30:00.100 * saving\n"),
    ("%d/%m %H:%M:%S%?", "", " 6/01 06:14:42 up\n"),
    ("%S:%M:%H %m/%d", "", "42:14:06 01/1 up\n"),
    ("%S%?%M:%H %m/%d%?", "at=", "at=42:14:06 01/1 up\n"),
  )

  check_each_change(line, by_pattern(pattern, marker))
}

// Two bytes together may fool a stencil where neither would alone, so this changes all that it can.
test "a stencil for any pattern agrees with the parser, however many bytes change" (seed: u32) {
  var rng = random.new(seed)
  odd_bytes = "0159.,[ \nA\u{feff}".bytes
  var parts: List<(Text, Text)> = [("%m", "01"), ("%H", "06"), ("%M", "14")]
  parts.push(("%d", ["1", " 1", "01"][rng.below(3)]))
  parts.push(("%S", ["42", "42.5", "42,123456789"][rng.below(3)]))
  for _ in 0..rng.below(8) { parts.push(("%?", ["x", ".", "5", " ", "["][rng.below(5)])) }
  if rng.below(4) == 0 { parts.push(("%?".repeat(44), "x".repeat(44))) }
  rng.shuffle(edit parts)
  layout = by_pattern(parts.map(part => part.0).join(""))
  line = parts.map(part => part.1).join("") + ["\n", " up\n", ".\n", "5\n"][rng.below(4)]

  time = parse_line(line, layout) else return
  stencil = learn(line, layout, Precedent {}, time) else return
  var text = concat([line, "5\n".repeat(reach)])
  for _ in 0..2000 {
    place = rng.below(line.size)
    had = replace(edit text[place], odd_bytes[rng.below(odd_bytes.size)])
    if stencil.mismatches(text[..reach]) != 0 { text[place] = had }
    (micros, nanos) = stencil.time(text[..reach])
    expect parse_line(text, layout) == Instant { micros, nanos }
  }
}

test "an unusual timestamp makes no stencil" {
  line = each(
    "2016-12-31T23:59:60Z\n",
    "9999-12-31T23:59:00Z\n",
    "2027-01-06T06:14:42. up\n",
    "2027-01-06T06:14:42+01",
    "2027-01-06T06:14:42 ",
    "2027-01-06T06:14:42",
    "\u{feff}2027-01-06T06:14:42Z\n",
  )

  var parser = Parser.new()
  time = parser.parse(line) else panic("it has a timestamp")
  expect learn(line, Layout {}, Precedent {}, time) is none
}

test "an unusual timestamp that a pattern reads makes no stencil" {
  (pattern, line) = each(
    ("%b %d %H:%M:%S", "Dec 31 23:59:60 up\n"),
    ("%b %d %H:%M:%S", "Dec 31 23:59:59"),
    ("%b %d %H:%M:%S", "\u{feff}Dec 31 23:59:59 up\n"),
    ("%?%?%?%b %d %H:%M:%S", "\u{fefe}Dec 31 23:59:59 up\n"),
  )

  layout = by_pattern(pattern)
  time = parse_line(concat([line, "\n"]), layout) else panic("it has a timestamp")
  expect learn(line, layout, Precedent {}, time) is none
}
