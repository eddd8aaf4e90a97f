// Writes the timeline. Each entry is TIME, a tab, LOG:LINE, a tab, and then its original text. A
// clock jump is a line of its own just above its entry, with "jump" in place of LOG:LINE.
//
// The usual entry is written in rows of fixed size, each of which overwrites the spare end of the
// one before. That saves the branches on lengths, which can't be predicted.
import time
import cpu/simd512
import ./entries { Key }
import ./instant
import ./ordering { Order }

const second_bytes = "YYYY-MM-DDTHH:MM:SS.".size
const time_bytes = second_bytes + 9
const row_bytes = 32

// Text up to this size is copied as if it were this long.
const text_row_bytes = 256

const growth_bytes = 1 << 16

// The three digits of each number below 1000, as values from 0 to 9, with the first lowest.
const triples: List<u32> =
  List.filled_by(1000, n => u32(n / 100 + n / 10 % 10 * 256 + n % 10 * 65_536))

const zeros: u64 = 0x3030_3030_3030_3030

// What comes between an entry's time and its line number, in whole rows.
type Label { name: Text, rows: List<u8>, size: Size }

fn Label.new(name: Str) -> Label {
  var rows = concat(["Z\t{name}:"])
  size = rows.size
  rows.grow_to(size.round_up(row_bytes), 0)
  Label { name, rows, size }
}

// The second that the last entry was in, which starts at `micros`.
type Second { micros: Int = Int.min_value() / 2, text: [u8; row_bytes] = [0; row_bytes] }

// Gathers output in the first `size` bytes of `buffer`, and passes it to `emit` if it would
// outgrow `limit`.
pub type Writer {
  labels: List<Label>,
  limit: Size,
  buffer: List<u8> = [],
  size: Size = 0,
  second: Second = Second {},
  printer: instant.Printer = instant.Printer.new(),
  heading: List<u8> = [],
}

// `names` has the name of each source.
pub fn Writer.new(names: [Str], limit: Size) -> Writer {
  var writer = Writer { labels: names.map(Label.new), limit }
  writer.buffer.reserve_exact(limit)
  writer
}

// Writes the entries that have these tickets.
pub fn Writer.add_all<E>(edit self, order: Order, tickets: [u64], emit: fn([u8]) fails E) {
  var done = 0
  while done < tickets.size {
    (count, end) = write_usual(order, tickets[done..], @labels, @second, edit @buffer, @size)
    (done, @size) = (done + count, end)
    ticket = tickets.get(done) else return
    piece = order.pieces[order.piece_of(ticket)]
    span = piece.spans[order.span_of(ticket)]
    @add(piece.key(span), piece.text[span.start..span.end], piece.jump(span), emit)
    done += 1
  }
}

// Writes any entry.
pub fn Writer.add<E>(edit self, key: Key, text: [u8], jump: Duration, emit: fn([u8]) fails E) {
  name = @labels[key.source].name
  @heading.clear()
  if jump != 0s {
    amount = time.format_duration(jump.abs())
    how = if jump < 0s { "back {amount}" } else { "forward {amount}, or the log was silent" }
    @printer.print(key.time, edit @heading)
    @heading.extend("\tjump\t{name}:{key.line}: the clock seems to have jumped {how}\n")
  }

  time_at = @heading.size
  @printer.print(key.time, edit @heading)
  @second.micros = key.time.micros - key.time.micros.floor_mod(1_000_000)
  @second.text[..second_bytes].copy_from(@heading[time_at..time_at + second_bytes])
  @heading.push('\t')
  @heading.extend(name)
  @heading.push(':')
  @heading.extend_number(key.line, 10)
  @heading.push('\t')

  heading = @heading.take()
  @append(heading, emit)
  @heading = heading
  @append(text, emit)
  if text.last() != '\n' { @append("\n", emit) }
}

fn Writer.append<E>(edit self, bytes: [u8], emit: fn([u8]) fails E) {
  if @size + bytes.size > @limit { @flush(emit) }
  if bytes.size > @limit { return emit(bytes) }

  // The buffer grows a little at a time, so that what it never needs is never touched.
  end = @size + bytes.size
  if end + text_row_bytes * 2 > @buffer.size { @buffer.grow_to(min(end + growth_bytes, @limit), 0) }
  @buffer[@size..end].copy_from(bytes)
  @size = end
}

pub fn Writer.flush<E>(edit self, emit: fn([u8]) fails E) {
  emit(@buffer[..@size])
  @size = 0
}

// Writes entries from `from` on, until one is in another second, may have a jump, or is unusual in
// some other way. They must end with newlines. Returns how many it wrote, and where they end.
simd fn write_usual(
  order: Order,
  tickets: [u64],
  labels: [Label],
  second: Second,
  edit buffer: [u8],
  from: Size,
) -> (Size, Size) {
  simd512.enable()
  var at = from
  for count, ticket in tickets {
    piece = order.pieces[order.piece_of(ticket)]
    span = piece.spans[order.span_of(ticket)]
    label = labels[piece.source]
    micros = span.time.micros - second.micros
    size = span.end - span.start
    room = time_bytes + label.rows.size + 9 + size + text_row_bytes
    if not (0 <= micros < 1_000_000)
        or span.line >= 100_000_000
        or not piece.jumps.is_empty()
        or at + room > buffer.size {
      return (count, at)
    }

    edit stamp = buffer[at..at + time_bytes + row_bytes]
    stamp[..row_bytes].copy_from(second.text)
    fraction = u64(triples[micros / 1000]) | (u64(triples[micros % 1000]) << 24)
    stamp.store_le64(second_bytes, fraction | zeros)
    stamp.store_le32(second_bytes + 6, triples[span.time.nanos] | u32.wrap(zeros))
    stamp[time_bytes..].copy_from(label.rows[..row_bytes])
    at += time_bytes
    if label.size > row_bytes {
      for row in row_bytes..label.size by row_bytes {
        buffer[at + row..at + row + row_bytes].copy_from(label.rows[row..row + row_bytes])
      }
    }

    at += label.size
    at += write_line_number(span.line, edit buffer[at..at + 9])
    if size <= text_row_bytes and span.start + text_row_bytes <= piece.text.size {
      buffer[at..at + text_row_bytes].copy_from(piece.text[span.start..span.start + text_row_bytes])
    } else {
      buffer[at..at + size].copy_from(piece.text[span.start..span.end])
    }

    at += size
  }

  (tickets.size, at)
}

// Writes up to eight digits and a tab, and returns how many bytes that took.
inline fn write_line_number(line: Int, edit into: [u8]) -> Size {
  require 0 < line < 100_000_000, into.size == 9

  number = u32(line)
  digits = u64(triples[number / 1_000_000] >> 8)
    | (u64(triples[number / 1000 % 1000]) << 16)
    | (u64(triples[number % 1000]) << 40)
  blanks = min(digits.trailing_zeros() / 8, 7)
  into.store_le64(0, (digits | zeros) >> (8 * blanks))
  into[8 - blanks] = '\t'
  9 - blanks
}
