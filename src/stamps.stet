// Recognizes the timestamp that begins an entry.
import time
import ./fields { minute_start, place_values, split_fraction, split_seconds, two_digits }
import ./instant { Fraction, Instant }
import ./layouts { Layout, apache_seconds_at, iso_seconds_at }
import ./patterns
import ./years
import ./zones { Choice, Reading }

const digits = ascii_set("0123456789")

// A minute such as 2027-01-06T06:14: its 16 bytes as two words, and its start in seconds.
type Minute { first_word: u64, second_word: u64, seconds: Int }

// What a log's first timestamp decides about how all of them are read. It has a `month` only if the
// layout has a year.
pub data Precedent { month: time.Month? = none, reads_short_zones: Bool = false }

// Most lines are from the same minute as the one before, so the calendar is seldom needed.
// `choice` is how the log's zone read the last timestamp that was parsed.
pub type Parser {
  layout: Layout,
  precedent: Precedent,
  local: zones.Reader?,
  last_minute: Minute? = none,
  pub readonly choice: Choice = Choice {},
}

// Give it a log's lines in order. The first time in a repeated hour takes `first_reading`.
pub fn Parser.new(
  take layout: Layout = Layout {},
  precedent: Precedent = Precedent {},
  first_reading: Reading = :earlier,
) -> Parser {
  local = layout.zone.map(rules => zones.Reader.new(rules, first_reading))
  Parser { layout, precedent, local }
}

// Returns the time that a line gives, or none if the line doesn't begin an entry.
pub fn Parser.parse(edit self, line: [u8]) -> Instant? {
  lead = try @layout.lead_of(line)
  text = line[lead.stamp_at..]
  match @layout.format {
    :iso => @parse_iso(text)
    :unix => parse_unix(text)
    :apache => @parse_apache(text)
    :pattern(pattern) => {
      found = try pattern.read(text)
      @in_log_zone(try @seconds_of(found), found.fraction)
    }
  }
}

// Whether a line's timestamp has a short zone. The line has to be one that was parsed.
pub fn has_short_zone(line: [u8], layout: Layout) -> Bool {
  seconds_at = match layout.format {
    :iso => iso_seconds_at
    :apache => apache_seconds_at
    :unix | :pattern(_) => return false
  }

  lead = layout.lead_of(line) else panic("the line was parsed")
  (_, _, rest) = split_seconds(line[lead.stamp_at + seconds_at..]) else panic("the line was parsed")
  zone_seconds(rest, reads_short_zones: false) is none
    and zone_seconds(rest, reads_short_zones: true) is not none
}

// Reads ten digits of seconds since 1970, and then a fraction, or else 3, 6 or 9 more digits.
fn parse_unix(text: [u8]) -> Instant? {
  end = text.skip(0, digits)
  fraction = match end {
    10 => if text.get(10) == '.' { split_fraction(text[10..]).0 } else { 0 }
    13 | 16 | 19 => (try text[10..end].parse_digits(10)) * place_values[end - 11]
    else => return none
  }

  Instant.of(try text[..10].parse_digits(10), fraction)
}

// Reads 06/Jan/2027:06:14:42, with an optional fraction and zone.
fn Parser.parse_apache(edit self, text: [u8]) -> Instant? {
  if text.size < apache_seconds_at { return none }
  if [text[2], text[6], text[11], text[14], text[17]] != "//:::".bytes { return none }
  month = try fields.month_named(text[3..6])
  date = try time.Date.of(try text[7..11].parse_digits(10), month, try two_digits(text, 0))
  minute = try minute_start(date, try two_digits(text, 12), try two_digits(text, 15))
  @within_minute(minute, text[apache_seconds_at..])
}

// Returns a match's local time in seconds, if it's a possible one.
fn Parser.seconds_of(self, found: patterns.Match) -> Int? {
  month = try time.Month.of(found.month)
  year = found.year else @year_of(month)
  date = try time.Date.of(year, month, found.day)
  found.second + try minute_start(date, found.hour, found.minute)
}

fn Parser.year_of(self, month: time.Month) -> Int {
  year = @layout.year else panic("a year is read or given")
  years.Start { year, month: @precedent.month }.year_of(month)
}

// Reads 2027-01-06T06:14:42, with an optional fraction and zone.
fn Parser.parse_iso(edit self, text: [u8]) -> Instant? {
  if text.size < iso_seconds_at or text[16] != ':' { return none }
  minute = try @iso_minute(text[..16])
  @within_minute(minute, text[iso_seconds_at..])
}

fn Parser.iso_minute(edit self, text: [u8]) -> Int? {
  require text.size == 16

  (first_word, second_word) = (text.load_le64(0), text.load_le64(8))
  if @last_minute is some(last)
      and last.first_word == first_word
      and last.second_word == second_word {
    return last.seconds
  }

  if text[4] is not '-' | '/' or text[7] != text[4] { return none }
  if text[10] is not 'T' | 't' | ' ' or text[13] != ':' { return none }
  year = try text[..4].parse_digits(10)
  date = try time.Date.of(year, try two_digits(text, 5), try two_digits(text, 8))
  seconds = try minute_start(date, try two_digits(text, 11), try two_digits(text, 14))
  @last_minute = Minute { first_word, second_word, seconds }
  seconds
}

// Reads the seconds, fraction and zone that follow a minute.
fn Parser.within_minute(edit self, local_start: Int, text: [u8]) -> Instant? {
  (second, fraction, rest) = try split_seconds(text)
  ahead = zone_seconds(rest, @precedent.reads_short_zones)
    else return @in_log_zone(local_start + second, fraction)

  found = try Instant.of(local_start + second - ahead, fraction)
  @choice = Choice {}
  found
}

// Reads a time that has no zone of its own. It's in UTC if the log has none either.
inline fn Parser.in_log_zone(edit self, seconds: Int, fraction: Fraction) -> Instant? {
  edit local = @local else return Instant.of(seconds, fraction)
  (found, choice) = try local.read(seconds, fraction)
  @choice = choice
  found
}

// Returns how far ahead of UTC the zone at the start of `text` is, if there is one.
fn zone_seconds(text: [u8], reads_short_zones: Bool) -> Int? {
  if text is ['Z' | 'z', ..] { return 0 }
  is_spaced = text.starts_with(" ")
  [sign, ..] = text[Int(is_spaced)..] else return none
  if sign is not '+' | '-' { return none }
  unsigned = text[Int(is_spaced) + 1..]
  minutes = zone_minutes(unsigned, is_spaced) else {
    if not (is_spaced and reads_short_zones) { return none }
    (try short_zone_hours(unsigned)) * 60
  }

  if sign == '+' { minutes * 60 } else { -minutes * 60 }
}

// Reads 01:00, 0100 or 01. After a space the digits may belong to the message, as in "-12 items",
// so there they have to look like a real zone in full.
fn zone_minutes(text: [u8], is_spaced: Bool) -> Int? {
  hours = try two_digits(text, 0)
  minutes_at = if text.get(2) == ':' { 3 } else { 2 }
  (minutes, end) = if two_digits(text, minutes_at) is some(n) {
    (n, minutes_at + 2)
  } else {
    (0, 2)
  }

  if text.get(end) is some(next) and next.is_digit() { return none }
  if hours > 23 or minutes > 59 { return none }
  if is_spaced and (end == 2 or hours > 14 or minutes % 15 != 0) { return none }
  hours * 60 + minutes
}

// Reads the 03 of a short zone, as in "13:00:00 +03".
fn short_zone_hours(text: [u8]) -> Int? {
  hours = try two_digits(text, 0)
  if text.get(2) is some(next) and (next.is_digit() or next == '.') { return none }
  if hours <= 14 { hours } else { none }
}
