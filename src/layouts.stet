// How a log writes its timestamps, and where in a line each one begins.
//
// `Layout.lead_of` decides that place, for the parser and for a stencil that's being learned. The
// fast path doesn't call it for each line, so its shortcuts have to agree with it. A telltale and a
// stencil's wild bytes go by `may_begin_lead`, and the scanner searches for the same first marker.
import time
import zone { Zone }
import ./patterns { Pattern }

pub type Format = iso | unix | apache | pattern(Pattern)

pub fn Format.needs_year(self) -> Bool { self is :pattern(pattern) and not pattern.has_year() }

// Where the last two digits of the seconds are, from the start of a timestamp.
pub const iso_seconds_at = "2027-01-06T06:14:".size
pub const apache_seconds_at = "06/Jan/2027:06:14:".size
pub const unix_seconds_at = "1799229600".size - 2

// What the analyst has said. A timestamp comes right after the first `marker` in a line, so with
// none it begins the line. `year` is that of the log's first timestamp, and only a format that has
// no year has one.
pub data Layout {
  format: Format = :iso,
  marker: Text = "",
  zone: Frozen<Zone>? = none,
  year: time.Year? = none,
}

const zero_byte = ascii_set("\u{0}")
const byte_order_mark: [u8; 3] = [0xef, 0xbb, 0xbf]

// What a line has before the place of its timestamp. An empty marker is just after any zero bytes.
pub data Lead { marker_at: Size, stamp_at: Size }

// A timestamp follows any zero bytes that a crash left, then the marker or else any byte-order
// mark, and then any [ that isn't the format's own. Returns none if the line lacks the marker.
pub inline fn Layout.lead_of(self, line: [u8]) -> Lead? {
  claim if @marker.is_empty() and result is some(lead) and lead.stamp_at > 0 {
    line.size > 0 and may_begin_lead(line[0])
  }

  var marker_at = if line is [0, ..] { line.skip(0, zero_byte) } else { 0 }
  var stamp_at = marker_at
  if not @marker.is_empty() {
    marker_at += try line[marker_at..].find_bytes(@marker)
    stamp_at = marker_at + @marker.size
  } else if line[marker_at..].starts_with(byte_order_mark) {
    stamp_at += byte_order_mark.size
  }

  if line[stamp_at..].starts_with("[") and not @has_own_bracket() { stamp_at += 1 }
  Lead { marker_at, stamp_at }
}

fn Layout.has_own_bracket(self) -> Bool {
  @format is :pattern(pattern) and pattern.begins_with_bracket()
}

// In a log with no marker, whether a line that begins with this byte may have its timestamp later.
pub inline fn may_begin_lead(byte: u8) -> Bool { byte is '[' | 0 or byte == byte_order_mark[0] }

// Whether a byte-order mark, or what could be mistaken for one, is where the marker would be.
pub fn Layout.may_have_byte_order_mark(self, line: [u8], lead: Lead) -> Bool {
  @marker.is_empty() and line[lead.marker_at] == byte_order_mark[0]
}

// In a log with no marker, a timestamp that begins its line has byte `at` in this range.
pub type Telltale { at: Size, low: u8, spread: u8 }

pub fn Layout.telltale(self) -> Telltale {
  (at, low, high) = if @format is :pattern(pattern) { pattern.telltale() } else { (0, '0', '9') }
  Telltale { at, low, spread: high - low }
}

// Whether the line at the start of `text` may have a timestamp.
pub inline fn Telltale.allows(self, text: [u8]) -> Bool {
  text[@at] -% @low <= @spread or may_begin_lead(text[0])
}
