// The command line.
import cli
import settings
import system
import time
import tzdata
import ./clocks { Correction, Lines }
import ./layouts { Format }
import ./logs { Settings }
import ./patterns
import ./searches { Search }
import ./shifts

// Writes the entries of logs that are almost in time order as one ordered timeline.
pub data Options {
  logs: Logs,
  // add SHIFT to a log's times, as in db.log=-1.5s, or to some lines', as in db.log:100-200=1h
  clock: List<Text>,
  // how a log writes times: iso (the default), unix, apache, syslog or a pattern like %m%d %H:%M:%S
  format: List<Text>,
  year: List<Text>,   // the year of a log's first timestamp, if its format has none
  zone: List<Text>,   // a log's times are local to ZONE, as in db.log=Europe/Berlin
  after: List<Text>,  // a log's timestamps follow TEXT, and don't begin their lines
  // keep only the jump notes, and the entries that have TEXT in one of their lines, byte for byte
  texts: List<cli.AnyText>,
  jump: Threshold = 1m,  // the smallest step in time to note as a clock jump
  out: cli.File?,  // write the timeline to this file, in place of standard output
  memory: Memory = Memory { bytes: 64 << 20 },  // what the windows and the side sort may hold
  measure: Bool,  // only print how disordered each log is
  quiet: Bool,  // don't describe the logs on standard error
} where not measure or out is none, "--measure writes no timeline, so it takes no --out"

pub Options is cli.Cli {
  logs as "LOG",
  clock as "-c --clock LOG=SHIFT",
  format as "--format LOG=FORMAT",
  year as "--year LOG=YEAR",
  zone as "--zone LOG=ZONE",
  after as "--after LOG=TEXT",
  texts as "--match TEXT",
  out as "-o --out FILE",
  memory as "-m --memory SIZE",
  quiet as "-q --quiet"
}

pub type Logs = List<cli.File> where it.size > 0

pub type Threshold = Duration where it > 0s, "must be more than 0s"

pub data Memory { bytes: Size }

pub Memory is Shown {
  fn text(self) -> Text {
    if @bytes % (1 << 20) == 0 { "{@bytes >> 20}M" } else { "{@bytes}" }
  }
}

pub Memory is FromText {
  misfit = "must be a size, such as 500K or 64M"

  fn read(text: Str) -> Memory? {
    Memory { bytes: try Size.of(try settings.SizeBase.binary.parse_size(text)) }
  }
}

// A mistake on the command line that its types don't catch.
pub data Misuse { message: Text }

pub fn Options.search(self) -> Search {
  texts = @texts.map(each => system.raw_name_bytes(each.text()))
  if texts.any(text => text.is_empty() or text.has('\n')) {
    fail Misuse { message: "--match: TEXT can't be empty, or have a newline in it" }
  }

  Search { texts }
}

// Gathers the options that name a log, and returns the settings for each log in turn.
pub fn Options.log_settings(self) -> List<Settings> {
  names: List<Text> = @logs.map(file => file.text())
  var all = List.filled(names.size, Settings { jump_threshold: @jump })
  add_corrections(@clock, names, edit all)
  set_formats(@format, names, edit all)
  set_years(@year, names, edit all)
  set_zones(@zone, names, edit all)
  set_markers(@after, names, edit all)
  all
}

fn add_corrections(arguments: [Text], names: [Text], edit all: [Settings]) {
  for argument in arguments {
    (log, correction) = parse_clock(argument, names)
    all[log].corrections.push(correction)
  }
}

fn set_formats(arguments: [Text], names: [Text], edit all: [Settings]) {
  for argument in arguments {
    (log, name) = split_at_log("--format", argument, names)
    all[log].layout.format = parse_format(argument, name)
  }
}

// The formats have to be set first, since just those that have no year take one.
fn set_years(arguments: [Text], names: [Text], edit all: [Settings]) {
  for argument in arguments {
    (log, digits) = split_at_log("--year", argument, names)
    year = parse_year(digits)
      else fail Misuse { message: "--year {argument}: expected four digits" }
    if not all[log].layout.format.needs_year() {
      fail Misuse { message: "--year {argument}: the log's format has its own year" }
    }

    all[log].layout.year = year
  }

  for log, each in all {
    if each.layout.format.needs_year() and each.layout.year is none {
      fail Misuse { message: "{names[log]}: its format has no year, so it needs a --year" }
    }
  }
}

fn set_zones(arguments: [Text], names: [Text], edit all: [Settings]) {
  for argument in arguments {
    (log, name) = split_at_log("--zone", argument, names)
    unknown = Misuse { message: "--zone {argument}: expected an IANA name, such as Asia/Tokyo" }
    all[log].layout.zone = Frozen.of(tzdata.load(name) else fail unknown)
  }
}

fn set_markers(arguments: [Text], names: [Text], edit all: [Settings]) {
  for argument in arguments {
    (log, marker) = split_at_log("--after", argument, names)
    all[log].layout.marker = marker
  }
}

fn parse_format(argument: Str, name: Str) -> Format {
  match name {
    "iso" => :iso
    "unix" => :unix
    "apache" => :apache
    "syslog" => parse_format(argument, "%b %d %H:%M:%S")
    _ if name.has('%') => :pattern(patterns.parse(name) catch e {
      fail Misuse { message: "--format {argument}: {e.message}" }
    })
    else => fail Misuse {
      message: "--format {argument}: expected iso, unix, apache, syslog or a pattern with % in it",
    }
  }
}

fn parse_year(digits: Str) -> time.Year? {
  if digits.size == 4 { time.Year.of(try digits.parse_digits(10)) } else { none }
}

// Splits LOG=VALUE. Either part may have = in it, so this takes the longest name that fits.
fn split_at_log(option: Str, argument: Str, names: [Text]) -> (Size, Text) {
  fitting = names.filter(name => argument.starts_with("{name}="))
  longest = fitting.max_by(name => name.size)
    else fail Misuse { message: "{option} {argument}: expected one of the logs, and then =" }

  (find_log(longest, names), argument[longest.size + 1..])
}

// A log's name may have = or : in it, so the argument is taken apart from its end.
fn parse_clock(argument: Str, names: [Text]) -> (Size, Correction) {
  malformed = Misuse {
    message: "--clock {argument}: expected LOG=-1.5s, LOG:100-=1h or LOG:100-200=1h",
  }

  (target, some(amount)) = argument.cut_last('=') else fail malformed
  shift = shifts.parse(amount) catch e {
    if e is :malformed { fail malformed }
    fail Misuse { message: "--clock {argument}: a shift has to be a whole number of nanoseconds" }
  }

  if not names.has(target) and target.cut_last(':') is (name, some(range)) {
    lines = Lines.parse(range) else fail malformed
    return (find_log(name, names), Correction { lines, shift })
  }

  (find_log(target, names), Correction { shift })
}

fn find_log(name: Str, names: [Text]) -> Size {
  names.find_where(each => each == name)
    else fail Misuse { message: "{name} isn't one of the logs" }
}
