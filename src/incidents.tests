// Generates logs with every layout, and every kind of disorder.
import random { Rng }
import tzdata
import zone { Zone }
import ./clocks { Correction, Lines }
import ./layouts { Format, Layout }
import ./logs { Settings }
import ./patterns
import ./shifts { Shift }

// `format` is as the command line spells it.
pub data Sample { text: Text, settings: Settings, format: Text }

// The options that give a log with this name its settings.
pub fn Sample.options(self, name: Str) -> Text {
  layout = @settings.layout
  var text = " --format '{name}={@format}' --after {name}={layout.marker}"
  if layout.year is some(year) { text.add(" --year {name}={year}") }
  if layout.zone?.name() is some(place) { text.add(" --zone {name}={place}") }
  for Correction { lines, shift } in @settings.corrections {
    nanos = shift.micros * 1000 + shift.nanos
    amount = "{if nanos < 0 { "-" } else { "" }}{nanos.abs() / 1000}us{nanos.abs() % 1000}ns"
    text.add(" --clock {name}:{lines.first}-{lines.last}={amount}")
  }

  text
}

const second = 1_000_000_000

// Logs are drawn around these times, and most of them in these zones.
table Occasion         | seconds: Int   | zone: Str {
  ordinary             | 1_799_229_590  | "Asia/Kolkata"
  new_year             | 1_798_761_600  | "Europe/London"
  leap_day             | 1_835_481_600  | "America/New_York"
  forward              | 1_806_195_600  | "Europe/Berlin"
  back                 | 1_792_890_000  | "Europe/Berlin"
  back_by_half_an_hour | 1_806_764_400  | "Australia/Lord_Howe"
  back_by_3m58s        | -2_717_650_800 | "America/New_York"
  forward_by_44m30s    | 63_593_070     | "Africa/Monrovia"
}

type Shape = ordered | jittered | bursty | straggling | jumping | reversed | shuffled

// Returns nanoseconds since the log began, for entries that are `gap` apart.
fn time_of(shape: Shape, index: Int, count: Int, gap: Int, edit rng: Rng) -> Int {
  jitter = rng.below(5 * gap + 1)
  match shape {
    :ordered => index * gap
    :jittered => index * gap - jitter
    :bursty => (if index % 90 < 20 { index - 40 } else { index }) * gap - jitter
    :straggling => (if rng.below(25) == 0 { rng.below(2 * count) } else { index }) * gap - jitter
    :jumping => index * gap + (index / 37 * 7 % 5 - 2) * 100 * second
    :reversed => (count - index) * gap
    :shuffled => rng.below(count) * gap
  }
}

fn pick<T: Copy>(choices: [T], edit rng: Rng) -> T { choices[rng.below(choices.size)] }

// What's written before the fraction and after it is as for strftime.
table Notation | option: Str              | before: Str          | after: Str {
  iso          | "iso"                    | "%Y-%m-%dT%H:%M:%S"  | ""
  unix         | "unix"                   | "%s"                 | ""
  apache       | "apache"                 | "%d/%b/%Y:%H:%M:%S"  | ""
  syslog       | "%b %d %H:%M:%S"         | "%b %e %H:%M:%S"     | ""
  error_log    | "[%a %b %d %H:%M:%S %Y]" | "[%a %b %d %H:%M:%S" | " %Y]"
  kubernetes   | "%?%m%d %H:%M:%S"        | "?%m%d %H:%M:%S"     | ""
  day_last     | "%H:%M:%S%?%m/%d"        | "%H:%M:%S"           | "?%m/%-d"
}

fn Notation.format(self) -> Format {
  match self {
    :iso => :iso
    :unix => :unix
    :apache => :apache
    else => :pattern(patterns.parse(@option) catch _ { panic("it's a pattern") })
  }
}

// How a log writes what follows the seconds.
type Style { digits: Int, zone: Text }

const zones: List<Text> = [
  "Z ", "z", " ", " ", " ", " CET ", "+00:00 ", " +0000] ", " - ", "-00 ", ",", ".", " -0100 ",
]

// A short zone, or something that looks much like one.
fn any_short_zone(edit rng: Rng) -> Text {
  hours = pick(["+00", "-00", "+03", "+03", "-12", "+14", "-15", "+3"], edit rng)
  " {hours}{pick([" ", " ", ",", "", ".", "/", ":", ":10 ", ":30 ", ":300 ", "30 "], edit rng)}"
}

fn any_style(edit rng: Rng) -> Style {
  zone = if rng.below(3) == 0 { any_short_zone(edit rng) } else { pick(zones, edit rng) }
  Style { digits: pick([0, 1, 3, 3, 6, 7, 9, 9, 11], edit rng), zone }
}

fn stamp(nanos: Int, notation: Notation, style: Style, rules: Zone, edit rng: Rng) -> Text {
  if notation is :unix and style.digits == 9 { return "{nanos}{style.zone}" }
  digits = "{nanos.floor_mod(second).zero_pad(9)}77"[..style.digits]
  fraction = if digits.is_empty() { "" } else { ".{digits}" }
  any_byte = pick(["I", "I", "I", "E", "w", " ", "-"], edit rng)
  pattern = "{notation.before}{fraction}{notation.after}".replace("?", any_byte)
  rules.format(pattern, Moment.from_seconds(nanos.floor_div(second))) + style.zone
}

const zero = "\u{0}"

// A crash may leave zero bytes before any line, and more of them than a vector or a stretch holds.
fn with_crashes(log: Str, edit rng: Rng) -> Text {
  var text = ""
  odds = pick([2, 10, 100], edit rng)
  for line in log.split_inclusive('\n') {
    if rng.below(odds) == 0 { text.add(zero.repeat(1 + rng.below(1 << rng.below(14)))) }
    text.add(line)
  }

  text
}

// Something to search for: a part of one of a log's lines, or of what the timeline adds. An
// argument can't have a zero byte.
pub fn any_text(log: Str, edit rng: Rng) -> Text {
  lines = log.split('\n').map(line => line.trim_chars(zero)).filter(line => not line.is_empty())
  if lines.is_empty() or rng.below(4) == 0 {
    return pick(["00Z\t", "bb:", "jump", "main", "heading", "\r", "X"], edit rng)
  }

  line = pick(lines, edit rng)
  size = 1 + rng.below(pick([min(3, line.size), line.size], edit rng))
  from = pick([0, line.size - size, rng.below(line.size - size + 1)], edit rng)
  line[from..from + size]
}

pub fn any_log(count: Size, edit rng: Rng) -> Sample {
  shape = pick(Shape.all, edit rng)
  gap = pick([0, 300, 10_800_000, 10_800_000, 200_000_000, 40 * second, 90 * second], edit rng)
  notation = pick(Notation.all[..pick([3, Notation.all.size], edit rng)], edit rng)

  // A unix time has ten digits.
  occasion = pick(
    Occasion.all.filter(each => notation is not :unix or each.seconds >= 1_000_000_000),
    edit rng,
  )
  local = if rng.below(3) == 0 { none } else { tzdata.load(occasion.zone) }
  rules = local else Zone.new_utc()
  began = occasion.seconds * second - pick([0, rng.below(count + 1)], edit rng) * gap
  marker = pick(["", "", "[", "ts=", "a_marker_that_is_too_long_for_one_vector_to_hold:"], edit rng)
  usual = any_style(edit rng)
  var text = if count > 0 and rng.below(4) == 0 { "a heading\n\n" } else { "" }
  for index in 0..count {
    style = if rng.below(20) == 0 { any_style(edit rng) } else { usual }
    if not marker.is_empty() {
      text.add("{"t=s ".repeat(pick([0, 1, 2, 15, 40], edit rng))}{marker}")
    }

    if rng.below(30) == 0 and notation is not :error_log { text.push('[') }
    text.add(
      stamp(began + time_of(shape, index, count, gap, edit rng), notation, style, rules, edit rng)
    )
    text.add("{"x".repeat(pick([0, 3, 30, 120, 300], edit rng))}{index}\n")
    if rng.below(10) == 0 {
      text.add(pick(["\tat ts=main\n", "\n\n\n", "2027 [\r\n"], edit rng))
    }
  }

  if rng.below(3) == 0 { _ = text.pop() }
  if rng.below(4) == 0 { text = with_crashes(text, edit rng) }
  corrections = List.filled_by(rng.below(3), _ => {
    first = 1 + rng.below(count + 1)
    whole = pick([1us, -1us, -1500ms, 90s, -4_000_000h, 50_000_000h / 2], edit rng)
    shift = Shift { micros: whole.micros(), nanos: pick([0, 0, 0, 1, 400, 700, 999], edit rng) }
    Correction { lines: Lines { first, last: first + rng.below(count + 1) }, shift }
  })

  var layout = Layout {
    format: notation.format(),
    marker,
    zone: local.map(each => Frozen.of(each)),
  }

  year = rules.to_local(Moment.from_seconds(began.floor_div(second))).date.year
  if layout.format.needs_year() { layout.year = year }
  Sample {
    text,
    settings: Settings { jump_threshold: 1m, corrections, layout },
    format: notation.option,
  }
}
