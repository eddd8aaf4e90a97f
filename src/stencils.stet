// Reads a timestamp that looks like an earlier one, with a single vector comparison.
//
// Most of a log's timestamps differ from the one above only in their seconds and fraction. A
// stencil gives a range for each byte that the parser would look at, from the marker on. Whatever
// matches it would be parsed in the same way, so only those digits need to be read.
import masks
import ./instant { Instant, Micros, ShortNanos, in_nanos }
import ./layouts { Format, Layout }
import ./patterns { Pattern }
import ./shifts { Shift }
import ./stamps { Precedent }

pub const width = 64

// How many bytes have to be in the buffer where a stencil is tried.
pub const reach = width + 16

const digits = ascii_set("0123456789")
const zone_bytes = ascii_set("0123456789:")
const fraction_marks = ascii_set(".,")

// A time that leaves room for any digits and a carry to be added to it.
type Base = Int where instant.first_micros <= it < instant.end_micros - (1 << 32)

type Column = Int where 0 <= it < width

// Byte k matches if it's at most `spread[k]` above `low[k]`, counting on from 255 to 0. `base` and
// `base_nanos` are the time that a match has if all its digits are 0, and the masks pick out the
// digits that count.
pub type Stencil {
  low: [u8; width] = [0; width],
  spread: [u8; width] = [255; width],
  base: Base,
  base_nanos: ShortNanos = 0,
  seconds_at: Column,
  fraction_at: Column,
  micros_mask: u64,
  nanos_mask: u32,
}

// Makes a stencil from a line that was parsed as `time`. Returns none for a timestamp that's
// unusual.
pub fn learn(line: [u8], layout: Layout, precedent: Precedent, time: Instant) -> Stencil? {
  lead = layout.lead_of(line) else panic("the line was parsed")
  if layout.may_have_byte_order_mark(line, lead) { return none }
  (text, start) = (line[lead.marker_at..], lead.stamp_at - lead.marker_at)
  (seconds_at, top_tens) = match layout.format {
    :iso => (start + layouts.iso_seconds_at, u8(5))
    :apache => (start + layouts.apache_seconds_at, u8(5))
    :unix => (start + layouts.unix_seconds_at, u8(9))
    :pattern(pattern) => return learn_pattern(text, start, pattern, time)
  }

  if text[seconds_at] - '0' > top_tens { return none }
  (fraction_at, fraction_end) = try find_fraction(text, seconds_at + 2, layout.format)
  (last_at, last_low, last_spread) =
    try find_last_byte(text, fraction_end, layout.format, precedent)
  if last_at >= width { return none }

  var stencil =
    try exact(text[..last_at], Digits { seconds_at, top_tens, fraction_at, fraction_end }, time)
  (stencil.low[last_at], stencil.spread[last_at]) = (last_low, last_spread)
  stencil
}

// `text` is a line from its marker on, and its timestamp is at `start`.
fn learn_pattern(text: [u8], start: Size, pattern: Pattern, time: Instant) -> Stencil? {
  places = pattern.places(text, start)
  (seconds_at, fraction_end) = (places.seconds_at, places.seconds_end)
  if text[seconds_at] > '5' { return none }
  fraction_at = min(seconds_at + 3, fraction_end)

  // The parser looks past the day and the seconds, to see whether they go on.
  seen_end = fraction_end + 1 + Int(fraction_marks.has(try text.get(fraction_end)))
  end = max(places.end, max(seen_end, places.day_end + 1))
  if end > min(text.size, width) { return none }

  var stencil =
    try exact(text[..end], Digits { seconds_at, top_tens: 5, fraction_at, fraction_end }, time)
  var free = places.wild
  for at in places.end..end { free |= u64(1) << at }
  while free != 0 {
    at = free.trailing_zeros()
    is_looked_at = at == start or at == places.day_end or fraction_end <= at < seen_end
    (low, high) = if is_looked_at { bytes_like(text[at]) } else { ('\n' + 1, '\n' - 1) }
    (stencil.low[at], stencil.spread[at]) = (low, high -% low)
    free = masks.clear_first_set_bit(free)
  }

  stencil
}

// A range that has only digits, or else no digit, newline, fraction's mark or byte that may begin a
// lead. Each of those is alike only to itself.
fn bytes_like(byte: u8) -> (u8, u8) {
  claim every other: u8 {
    if result.0 <= other <= result.1 and layouts.may_begin_lead(other) { other == byte }
  }

  match byte {
    11..='+' => (11, '+')
    '0'..='9' => ('0', '9')
    ':'..='Z' => (':', 'Z')
    '\\'..=0xee => ('\\', 0xee)
    else => (byte, byte)
  }
}

// The digits that may change from one match to the next.
type Digits { seconds_at: Size, top_tens: u8, fraction_at: Size, fraction_end: Size }

// Makes a stencil for this text, with any seconds and any fraction that's as long.
inline fn exact(text: [u8], changing: Digits, time: Instant) -> Stencil? {
  Digits { seconds_at, top_tens, fraction_at, fraction_end } = changing
  count = fraction_end - fraction_at
  var stencil = Stencil {
    base: 0,
    seconds_at,
    fraction_at,
    micros_mask: 0x0f0f_0f0f_0f0f_0f0f >> (8 * max(6 - count, 0)),
    nanos_mask: u32(0x0f_0f0f) >> (8 * (9 - count).clamp(0, 3)),
  }

  stencil.low[..text.size].copy_from(text)
  stencil.spread[..text.size].fill(0)
  for at in seconds_at..fraction_end {
    if text[at].is_digit() { (stencil.low[at], stencil.spread[at]) = ('0', 9) }
  }

  stencil.spread[seconds_at] = top_tens

  var padded = [u8(0); reach]
  padded[..text.size].copy_from(text)
  stencil.base = try Base.of(time.micros - stencil.offset(padded))
  stencil
}

// Returns a stencil that reads every time this much later, unless that could be out of range.
pub fn Stencil.shifted(self, shift: Shift) -> Stencil? {
  claim if result is some(later) { later.is_shift_of(self, shift.in_nanos()) }

  (carry, nanos) = instant.add_nanos(@base_nanos, shift.nanos)
  Stencil { ..self, base: try Base.of(@base + shift.micros + carry), base_nanos: u16(nanos) }
}

pub spec fn Stencil.is_shift_of(self, other: Stencil, nanos: Int) -> Bool {
  self == Stencil { ..other, base: @base, base_nanos: @base_nanos }
    and in_nanos(@base, @base_nanos) == in_nanos(other.base, other.base_nanos) + nanos
}

// Whether the stencil reads this time, in nanoseconds, at `at`.
pub spec fn Stencil.reads_at(self, text: [u8], at: Int, nanos: Int) -> Bool {
  0 <= at <= text.size - reach
    and nanos
      == in_nanos(@base, @base_nanos)
        + in_nanos(@offset(text[at..at + reach]), @offset_nanos(text[at..at + reach]))
}

// Returns where the fraction's digits start and end. They're both `at` if there aren't any.
fn find_fraction(text: [u8], at: Size, format: Format) -> (Size, Size)? {
  next = try text.get(at)
  if format is :unix and next != '.' { return (at, text.skip(at, digits)) }
  if not fraction_marks.has(next) { return (at, at) }
  end = text.skip(at + 1, digits)
  if end > at + 1 { (at + 1, end) } else { none }
}

// Finds the byte that tells the parser that the timestamp has ended, and returns its place and a
// range of bytes that would all do so. The zone before it has to match exactly.
fn find_last_byte(text: [u8], from: Size, format: Format, precedent: Precedent) -> (Size, u8, u8)? {
  first = try text.get(from)
  sign_at = from + Int(first == ' ')
  if format is :unix { return (from, first, 0) }
  if (try text.get(sign_at)) is '+' | '-' {
    end = text.skip(sign_at + 1, zone_bytes)
    next = try text.get(end)
    if not precedent.reads_short_zones { return any_byte_but(end, '0', ':') }

    // A point tells "-12.5" from a short zone, and a range can only leave it out along with '/'.
    return if next is '.' | '/' { (end, next, 0) } else { any_byte_but(end, '.', ':') }
  }

  if first == ' ' { any_byte_but(sign_at, '+', '-') } else { (from, first, 0) }
}

fn any_byte_but(at: Size, first: u8, last: u8) -> (Size, u8, u8) {
  (at, last + 1, 254 - (last - first))
}

// Returns a bit for each byte that doesn't match.
pub inline fn Stencil.mismatches(self, text: [u8]) -> u64 {
  require text.size == reach

  masks.bitmask_x64(k => text[k] -% @low[k] > @spread[k])
}

// Returns the time of a match, as its microseconds and its nanoseconds.
pub inline fn Stencil.time(self, text: [u8]) -> (Micros, u16) {
  require text.size == reach

  micros = @base + @offset(text)
  if @nanos_mask == 0 { return (micros, @base_nanos) }
  nanos = @base_nanos + @offset_nanos(text)
  if nanos < 1000 { (micros, nanos) } else { (micros + 1, nanos - 1000) }
}

// The microseconds in a match's seconds and fraction.
inline fn Stencil.offset(self, text: [u8]) -> u32 {
  require text.size == reach

  word = u64(text.load_le16(@seconds_at)) | (text.load_le64(@fraction_at) <<% 16)
  eight_digits(word & @micros_mask)
}

// The nanoseconds that follow those.
inline fn Stencil.offset_nanos(self, text: [u8]) -> u16 {
  require text.size == reach

  word = text.load_le32(@fraction_at + 6) & @nanos_mask
  u16((word & 0xf) * 100 + ((word >> 8) & 0xf) * 10 + ((word >> 16) & 0xf))
}

// Reads a digit from each byte, starting with the lowest. Each step joins neighbors, and the
// products that overflow belong to no digit.
inline fn eight_digits(word: u64) -> u32 {
  pairs = ((word *% (10 * 256 + 1)) >> 8) & 0x00ff_00ff_00ff_00ff
  fours = ((pairs *% (100 * 65_536 + 1)) >> 16) & 0x0000_ffff_0000_ffff
  u32((fours *% (10_000 * (1 << 32) + 1)) >> 32)
}
