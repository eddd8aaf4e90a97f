import zone
import ./instant { Fraction }
import ./layouts { Format }

fn shown(parsed: Instant?) -> Text {
  found = parsed else return "none"
  var printer = instant.Printer.new(), output = List<u8>()
  printer.print(found, edit output)
  output.into_text_lossy()
}

fn iso(line: Str) -> Text {
  var parser = Parser.new()
  shown(parser.parse(line))
}

test iso {
  "2027-01-06T06:14:42Z up"                  => "2027-01-06T06:14:42.000000000Z"
  "[2027/01/06 06:14:42,5] up"               => "2027-01-06T06:14:42.500000000Z"
  "\u{feff}2027-01-06 06:14:42."             => "2027-01-06T06:14:42.000000000Z"
  "2027-01-06T06:14:42.1234567891+01:00"     => "2027-01-06T05:14:42.123456789Z"
  "2027-01-06 23:14:42 -0330 NST"            => "2027-01-07T02:44:42.000000000Z"
  "2027-01-06 06:14:42.25+02 LOG"            => "2027-01-06T04:14:42.250000000Z"
  "2027-01-06 06:14:42 -12 items"            => "2027-01-06T06:14:42.000000000Z"
  "2027-01-06 06:14:42 -1234 items"          => "2027-01-06T06:14:42.000000000Z"
  "2027-01-06 06:14:42 +10000 items"         => "2027-01-06T06:14:42.000000000Z"
  "2016-12-31T23:59:60.5Z"                   => "2016-12-31T23:59:59.999999999Z"
  "0000-01-01T00:00:00Z"                     => "0000-01-01T00:00:00.000000000Z"
  "9999-12-31T23:59:59.999999999Z"           => "9999-12-31T23:59:59.999999999Z"
  "9999-12-31T23:59:59-01:00"                => "none"
  "2027-01-06T06:14:42+"                     => "2027-01-06T06:14:42.000000000Z"
  "2027-01-06T06:14:42-9999"                 => "2027-01-06T06:14:42.000000000Z"
  "2027-01/06T06:14:42Z"                     => "none"
  "2027-01-06_06:14:42Z"                     => "none"
  "2027-02-29T06:14:42Z"                     => "none"
  "2027-01-06T24:00:00Z"                     => "none"
  "2027-01-06T06:14:61Z"                     => "none"
  "2027-01-06T06:14:4"                       => "none"
  "  2027-01-06T06:14:42Z quoted in a trace" => "none"
  ""                                         => "none"
}

type Seconds = Int where -60_000_000_000 <= it <= 250_000_000_000
type ZoneMinutes = Int where -1439 <= it <= 1439

// One parser reads them all, so that a stale minute would show.
test "the parser reads an iso time as the standard library does" (
  stamps: List<(Seconds, Fraction, ZoneMinutes)>,
) {
  var parser = Parser.new()
  for (seconds, fraction, zone) in stamps {
    local = time.format_ms(Moment.from_seconds(seconds))
    sign = if zone < 0 { "-" } else { "+" }
    offset = "{sign}{(zone.abs() / 60).zero_pad(2)}:{(zone.abs() % 60).zero_pad(2)}"
    text = "{local[..19]}.{fraction.zero_pad(9)}{offset}"
    expect shown(parser.parse(text)) == time.Timestamp.parse(text).format_fixed(9)
  }
}

fn laid_out(format: Format, marker: Str, line: Str) -> Text {
  var parser = Parser.new(Layout { format, marker })
  shown(parser.parse(line))
}

test laid_out {
  :unix, "", "1700000000,404,GET"                          => "2023-11-14T22:13:20.000000000Z"
  :unix, "", "[1700000000.25] up"                          => "2023-11-14T22:13:20.250000000Z"
  :unix, "", "1700000000025"                               => "2023-11-14T22:13:20.025000000Z"
  :unix, "ts=", "a=1 ts=1700000000000000025"               => "2023-11-14T22:13:20.000000025Z"
  :unix, "", "17000000000"                                 => "none"
  :unix, "", "404 not found"                               => "none"
  :apache, "[", "::1 - - [06/Dec/2027:06:14:42 -0700] GET" => "2027-12-06T13:14:42.000000000Z"
  :apache, "", "06/Jan/2027 06:14:42"                      => "none"
  :apache, "", "31/Jun/2027:06:14:42"                      => "none"
  :apache, "", "06/Jam/2027:06:14:42"                      => "none"
  :iso, `"at":"`, `{"at":"2027-01-06T06:14:42Z"}`          => "2027-01-06T06:14:42.000000000Z"
  :iso, "at=", "2027-01-06T06:14:42Z"                      => "none"
  :iso, "", "1700000000"                                   => "none"
}

// Returns how many minutes ahead of UTC a time is taken to be, with this text after its seconds.
fn minutes_ahead(format: Format, after: Str, reads_short_zones: Bool = false) -> Int {
  local = if format is :iso { "1970-01-01 00:00:00" } else { "01/Jan/1970:00:00:00" }
  var parser = Parser.new(Layout { format }, Precedent { reads_short_zones })
  -(parser.parse("{local}{after}") else panic("it has a timestamp")).micros / 60_000_000
}

test "a full zone is any time of day, but after a space only a quarter hour up to hour 14" {
  (sign, direction) = each(("+", 1), ("-", -1))
  (format, colon) = (each(Format.iso, Format.apache), each("", ":"))
  for hours in 0..100 {
    for minutes in 0..100 {
      zone = "{sign}{hours.zero_pad(2)}{colon}{minutes.zero_pad(2)}"
      ahead = direction * (hours * 60 + minutes)
      is_real = hours <= 14 and minutes is 0 | 15 | 30 | 45
      expect minutes_ahead(format, " {zone}") == if is_real { ahead } else { 0 }
      expect minutes_ahead(format, zone) == if hours < 24 and minutes < 60 { ahead } else { 0 }
    }
  }
}

// The hours of the short zone in this text. It also checks that they're read only when asked for.
fn short_zone(after: Str) -> Int? {
  format = each(Format.iso, Format.apache)
  added = minutes_ahead(format, after, reads_short_zones: true) - minutes_ahead(format, after)
  if has_short_zone("1970-01-01 00:00:00{after}", Layout {}) { return added / 60 }
  expect added == 0
  none
}

test short_zone {
  " +03"     => 3
  " -03,ann" => -3
  " +00 LOG" => 0
  " +14\r\n" => 14
  " -14]"    => -14
  " +03: up" => 3
  " +03:10"  => 3
  " +03:30"  => none
  " +0300"   => none
  " +0310"   => none
  " +030"    => none
  " +03."    => none
  " -12.5"   => none
  " +15"     => none
  " -15"     => none
  " +3"      => none
  "  +03"    => none
  " 03"      => none
  "+03"      => none
  "+03:99"   => none
  "Z +03"    => none
}

fn by_pattern(pattern: Str, line: Str, marker: Str = "") -> Text {
  laid_out(:pattern(patterns.parse(pattern)), marker, line).trim_suffix(".000000000Z")
}

test by_pattern {
  "%Y%m%d%H%M%S", "20270106061442"                             => "2027-01-06T06:14:42"
  "%Y%m%d%H%M%S", "\u{feff}[20270106061442]"                   => "2027-01-06T06:14:42"
  "%Y%m%d%H%M%S", " 20270106061442"                            => "none"
  "%Y%m%d%H%M%S", "+0270106061442"                             => "none"
  "%Y%m%d%H%M%S", "2027010606144"                              => "none"
  "%Y%m%d%H%M%S", "20270006061442"                             => "none"
  "%Y%m%d%H%M%S", "20271306061442"                             => "none"
  "%Y%m%d%H%M%S", "20270100061442"                             => "none"
  "%Y%m%d%H%M%S", "20270229061442"                             => "none"
  "%Y%m%d%H%M%S", "20270106241442"                             => "none"
  "%Y%m%d%H%M%S", "20270106066042"                             => "none"
  "%Y%m%d%H%M%S", "20270106061461"                             => "none"
  "%Y%m%d%H%M%S", "20270106061442+01:00"                       => "2027-01-06T06:14:42"
  "%Y%m%d%H%M%S", "20270106061442,1234567891"                  => "2027-01-06T06:14:42.123456789Z"
  "%Y%m%d%H%M%S", "20161231235960.5"                           => "2016-12-31T23:59:59.999999999Z"
  "%Y%m%d%H%M%S.", "20270106061442. up"                        => "2027-01-06T06:14:42"
  "%Y%m%d%H%M%S.", "20270106061442.5 up"                       => "none"
  "%Y%m%d%H%M%S%?", "20270106061442\r\n"                       => "2027-01-06T06:14:42"
  "%Y%m%d%H%M%S%?", "20270106061442\n"                         => "none"
  "%Y%m%d%H%M%S%?", "20270106061442"                           => "none"
  "%?%?%%é%Y%m%d%H%M%S", "ü%é20270106061442"                   => "2027-01-06T06:14:42"
  "%?%Y%m%d%H%M%S", "[20270106061442"                          => "none"
  "%?%Y%m%d%H%M%S", "[[20270106061442"                         => "2027-01-06T06:14:42"
  "[%a %b %d %H:%M:%S %Y]", "[Sun Dec 31 18:00:02.25 2026] up" => "2026-12-31T18:00:02.250000000Z"
  "[%a %b %d %H:%M:%S %Y]", "[[Thu Dec 31 18:00:02 2026]"      => "none"
  "[%a %b %d %H:%M:%S %Y]", "Thu Dec 31 18:00:02 2026]"        => "none"
  "[%a %b %d %H:%M:%S %Y]", "[Thu Dec 31 18:00:02 2026"        => "none"
  "[%a %b %d %H:%M:%S %Y]", "[thu Dec 31 18:00:02 2026]"       => "none"
  "[%a %b %d %H:%M:%S %Y]", "[Thu DEC 31 18:00:02 2026]"       => "none"
  "%Y %b %d %H:%M:%S", "2027 Jan 06 06:14:42"                  => "2027-01-06T06:14:42"
  "%Y %b %d %H:%M:%S", "2027 Jan 6 06:14:42"                   => "2027-01-06T06:14:42"
  "%Y %b %d %H:%M:%S", "2027 Jan  6 06:14:42"                  => "2027-01-06T06:14:42"
  "%Y %b %d %H:%M:%S", "2027 Jan   6 06:14:42"                 => "none"
  "%Y %b %d %H:%M:%S", "2027 Jan  16 06:14:42"                 => "none"
  "%Y %b %d %H:%M:%S", "2027 Jan 16 6:14:42"                   => "none"
}

test "a pattern is tried after the first marker only" {
  pattern = "%? %d %b %Y %H:%M:%S"
  expect by_pattern(pattern, "7:M 01 Jan 2027 04:30:00", marker: ":") == "2027-01-01T04:30:00"
  expect by_pattern(pattern, "7:[M 01 Jan 2027 04:30:00", marker: ":") == "2027-01-01T04:30:00"
  expect by_pattern(pattern, "a:7:M 01 Jan 2027 04:30:00", marker: ":") == "none"
}

test "a pattern reads what the standard library writes by it" (seconds: Seconds) {
  (pattern, day) = (each("%Y-%m-%d %H:%M:%S", "%S %M %H %a %d %b %% %Y"), each("%d", "%e", "%-d"))
  moment = Moment.from_seconds(seconds)
  line = zone.format(pattern.replace("%d", day), moment)
  expect by_pattern(pattern, line) == time.format_ms(moment)[..19]
}
