// The plain version of the program, which takes a line at a time and holds everything in memory.
// Tests compare the fast one with it, so it mustn't share the code that was tuned.
import time
import zone { LocalTime, Zone }
import ./clocks { Correction }
import ./entries { Entry, Key }
import ./instant { Instant }
import ./jumps
import ./layouts { Layout }
import ./logs { Settings }
import ./report
import ./sharing
import ./stamps
import ./surveys { Band, Lag, Survey }

pub fn entries_of(text: [u8], source: Size, settings: Settings) -> List<Entry> {
  var detector = jumps.Detector.new(settings.jump_threshold)
  var found = List<Entry>(), heading = List<u8>(), offset = 0
  var has_short_zones: Bool? = none, first: Instant? = none, last_repeated: Instant? = none
  for index, whole in text.split_inclusive('\n') {
    line = whole[whole.find_where(byte => byte != 0) else whole.size..]
    if as_written(line, settings.layout, first) is some(parsed) {
      if first is none { first = parsed }
      short = short_zone(line, settings.layout)
      if has_short_zones is none { has_short_zones = short is not none }
      stamp = if has_short_zones == true and short is some(hours) {
        Instant { ..parsed, micros: parsed.micros - hours * 3_600_000_000 }
      } else if settings.layout.zone is some(rules) and is_local(line, settings.layout) {
        in_zone(parsed, rules.value, edit last_repeated)
      } else {
        parsed
      }

      at = corrected(stamp, index + 1, settings.corrections)
      key = Key { time: at, source, line: index + 1 }
      if not heading.is_empty() {
        found.push(Entry { key: Key { ..key, line: 1 }, text: heading.take() })
      }

      detector.observe(at, index + 1, offset)
      found.push(Entry { key, text: whole })
    } else if edit found.last() is some(entry) {
      entry.text.extend(whole)
    } else {
      heading.extend(whole)
    }

    offset += whole.size
  }

  detector.finish()
  jump_at = Map.of_pairs(detector.found.map(jump => (jump.line, jump.by)))
  for edit entry in found { entry.jump = jump_at.get(entry.key.line) else 0s }
  found
}

// Where the format has no year, this tries each until one is within the log's twelve months.
fn as_written(line: [u8], layout: Layout, first: Instant?) -> Instant? {
  given = layout.year else return parse_in(none, line, layout)
  began = month_of(first else return parse_in(given, line, layout))
  [given - 1, given, given + 1]
    .filter_map(year => parse_in(year, line, layout))
    .first_where(stamp => began - 1 <= month_of(stamp) < began + 11)
}

fn parse_in(year: time.Year?, line: [u8], layout: Layout) -> Instant? {
  var parser = stamps.Parser.new(Layout { ..layout, year, zone: none })
  parser.parse(line)
}

fn month_of(stamp: Instant) -> Int {
  date = time.date(Moment.epoch() + stamp.micros * 1us)
  12 * date.year + date.month
}

fn in_zone(written: Instant, rules: Zone, edit last_repeated: Instant?) -> Instant {
  shown = Moment.from_seconds(written.micros.floor_div(1_000_000))
  match rules.to_moment(LocalTime { date: time.date(shown), time: time.time_of_day(shown) }) {
    :unique(only) | :skipped(_, only) => moved(written, only - shown)
    :ambiguous(first, second) => {
      (earlier, later) = (moved(written, first - shown), moved(written, second - shown))
      is_later = last_repeated is some(last)
        and last.nanos_since(later).abs() <= last.nanos_since(earlier).abs()
      chosen = if is_later { later } else { earlier }
      last_repeated = chosen
      chosen
    }
  }
}

fn moved(stamp: Instant, by: Duration) -> Instant {
  Instant { ..stamp, micros: stamp.micros + by.micros() }
}

fn corrected(stamp: Instant, line: Size, corrections: [Correction]) -> Instant {
  var nanos = i128(stamp.micros) * 1000 + stamp.nanos
  for Correction { lines, shift } in corrections {
    if lines.first <= line <= lines.last { nanos += shift.micros * 1000 + shift.nanos }
  }

  Instant { micros: Int(nanos.floor_div(1000)), nanos: Int(nanos.floor_mod(1000)) }
}

// What follows the seconds and the fraction of a time that may have a zone.
fn after_time(line: [u8], layout: Layout) -> [u8]? {
  from line

  if layout.format is not :iso | :apache { return none }
  marked = line[try line.find_bytes(layout.marker)..][layout.marker.size..]
  stamp = marked[try marked.find_where(byte => byte.is_digit())..]
  var rest = stamp[if layout.format is :iso { 19 } else { 20 }..]
  if rest is ['.' | ',', '0'..='9', ..] { rest = rest[rest.skip(1, ascii_set("0123456789"))..] }
  rest
}

// Whether a timestamp has neither a Z nor a full zone, found without the parser.
fn is_local(line: [u8], layout: Layout) -> Bool {
  rest = after_time(line, layout) else return layout.format is not :unix
  if rest is ['Z' | 'z', ..] { return false }
  form = rest.first_items(8)
    .map(byte => if byte.is_digit() { '0' } else if byte == '-' { '+' } else { byte })
  digits = rest.first_items(8).filter(byte => byte.is_digit())
  fitting = ["+00", "+0000", "+00:00", " +0000", " +00:00"].last_where(
    each => form.starts_with(each)
  ) else return true
  (hours, minutes) =
    (digits[..2].to_int(), if fitting == "+00" { 0 } else { digits[2..4].to_int() })
  is_real = if fitting.starts_with(" ") {
    hours is some(0..=14) and minutes is some(0 | 15 | 30 | 45)
  } else {
    hours is some(0..=23) and minutes is some(0..=59)
  }

  form.get(fitting.size) == '0' or not is_real
}

// The hours of a timestamp's short zone, found without the parser.
fn short_zone(line: [u8], layout: Layout) -> Int? {
  rest = try after_time(line, layout)
  if rest is not [' ', '+' | '-', '0'..='9', '0'..='9', ..] { return none }
  (hours, after) = (try rest[1..4].to_int(), rest[4..])
  is_full = [":00", ":15", ":30", ":45"].any(minutes => after.starts_with(minutes))
    and after is not [_, _, _, '0'..='9', ..]
  if hours.abs() > 14 or after is ['.' | '0'..='9', ..] or is_full { none } else { hours }
}

type Mark { time: Instant, weight: Size }

// The gauge's distances, measured one entry at a time.
pub fn distances(log: [Entry]) -> List<Size> {
  var marks = List<Mark>(), found = List<Size>()
  for entry in log {
    var place = marks.size, distance = 0
    while place > 0 and entry.key.time.is_before(marks[place - 1].time) {
      place -= 1
      distance += marks[place].weight
    }

    found.push(distance)
    marks.insert(place, Mark { time: entry.key.time, weight: entry.weight() })
    if found.size % 128 == 0 { marks = joined(marks) }
  }

  found
}

fn joined(marks: [Mark]) -> List<Mark> {
  var kept = List<Mark>(), later_weight = 0
  for mark in reverse marks {
    if edit kept.last() is some(last) {
      if last.weight + mark.weight <= later_weight / 8 {
        last.weight += mark.weight
        continue
      }

      later_weight += last.weight
    }

    kept.push(mark)
  }

  kept.reversed()
}

fn survey(log: [Entry]) -> Survey {
  var bands = List.filled(256, Band {}), latest: Instant? = none, worst_lag: Lag? = none
  for index, distance in distances(log) {
    key = log[index].key
    if latest is some(top) and key.time.is_before(top) {
      shift = max(u64(distance).bit_width() - 3, 0)
      edit band = bands[4 * shift + (distance >> shift)]
      band.count += 1
      band.farthest = max(band.farthest, distance)
      lag = Lag { nanos: top.nanos_since(key.time), line: key.line }
      if lag.nanos > (worst_lag?.nanos else 0) { worst_lag = lag }
    } else {
      latest = key.time
    }
  }

  Survey {
    entry_count: log.size,
    jump_count: log.count(entry => entry.jump != 0s),
    bands: bands.filter(band => band.count > 0),
    worst_lag,
  }
}

// The entries that stray further than a window of this capacity reaches.
pub fn stragglers(log: [Entry], capacity: Size) -> List<Entry> {
  var above = List<Mark>(), found = List<Entry>()
  for entry in log {
    place = above.partition_point(mark => not entry.key.time.is_before(mark.time))
    if above[place..].sum(mark => mark.weight) > capacity { found.push(entry) }
    above.insert(place, Mark { time: entry.key.time, weight: entry.weight() })
  }

  found
}

fn mentions(entry: Entry, text: Str) -> Bool {
  for line in entry.text.split('\n') {
    for at in 0..line.size {
      if line[at..].starts_with(text) { return true }
    }
  }

  false
}

// `texts` are those of any `--match`.
pub fn timeline(names: [Text], all: [Entry], texts: [Text] = []) -> List<u8> {
  var output = List<u8>()
  for entry in all.sorted_by(each => (each.key.time.micros, each.key.time.nanos)) {
    moment = time.Timestamp.of(Moment.epoch() + entry.key.time.micros * 1us).format_fixed(6)
    stamp = "{moment.trim_suffix("Z")}{entry.key.time.nanos.zero_pad(3)}Z"
    place = "{names[entry.key.source]}:{entry.key.line}"
    if entry.jump != 0s {
      by = time.format_duration(entry.jump.abs())
      how = if entry.jump < 0s { "back {by}" } else { "forward {by}, or the log was silent" }
      output.extend("{stamp}\tjump\t{place}: the clock seems to have jumped {how}\n")
    }

    if not texts.is_empty() and not texts.any(text => mentions(entry, text)) { continue }
    output.extend("{stamp}\t{place}\t")
    output.extend(entry.text)
    if entry.text.last() != '\n' { output.push('\n') }
  }

  output
}

// What the command prints on standard error.
pub fn description(names: [Text], all: [List<Entry>], memory: Size) -> Text {
  measured = all.map(log => survey(log))
  windows = sharing.share(measured, memory).windows
  var text = ""
  for index, log in all {
    text.add("{report.describe(names[index], measured[index], windows[index])}\n")
    text.add("{report.describe_spills(stragglers(log, windows[index]).size)}\n")
  }

  text
}
