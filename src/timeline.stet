// Writes the timeline. Each entry is TIME, a tab, LOG:LINE, a tab, and then its original text. A
// clock jump is a line of its own just above its entry, with "jump" in place of LOG:LINE.
//
// The usual entry is written in rows of fixed size, each of which overwrites the spare end of the
// one before. That saves the branches on lengths, which can't be predicted.
import time
import cpu/simd512
import ./digits { EightDigits, batch }
import ./entries { Key }
import ./instant
import ./ledgers { Ledger }
import ./ordering { Order, Part }
import ./outlets { Outlet }
import ./pieces { Piece }
import ./searches { Search }

const second_bytes = "YYYY-MM-DDTHH:MM:SS.".size
const time_bytes = second_bytes + 9
const row_bytes = 32

// Text up to this size is copied as if it were this long.
const text_row_bytes = 256

const prefetch_bytes = 1024
const growth_bytes = 1 << 16

const zeros: u64 = 0x3030_3030_3030_3030

// What comes between an entry's time and its line number, in whole rows.
pub type Label { name: Text, rows: List<u8>, size: Size }

pub fn Label.new(name: Str) -> Label {
  var rows = concat(["Z\t{name}:"])
  size = rows.size
  rows.grow_to(size.round_up(row_bytes), 0)
  Label { name, rows, size }
}

// The second that the last entry was in, which starts at `micros`.
type Second { micros: Int = Int.min_value() / 2, text: [u8; row_bytes] = [0; row_bytes] }

// Gathers a slice's entries in the first `size` bytes of `buffer`. If they'd outgrow
// `limit`, it waits for the slice's turn, and sends them in parts. `outlet` is none once all have
// been sent. The ledger also has the entries that the search leaves out.
pub type Writer {
  labels: [Label],
  search: read Search,
  limit: Size,
  buffer: List<u8> = [],
  size: Size = 0,
  pub readonly ledger: Ledger = Ledger.new(),
  outlet: Outlet? = none,
  second: Second = Second {},
  printer: instant.Printer = instant.Printer.new(),
  heading: List<u8> = [],
  fractions: Fractions = Fractions {},
}

// `labels` has one for each source.
pub fn Writer.new(labels: [Label], search: Search, limit: Size) -> Writer {
  var writer = Writer { labels, search, limit }
  writer.buffer.reserve_exact(limit)
  writer
}

// Sends the last slice, and begins the one that has this outlet.
pub fn Writer.begin_slice(edit self, take outlet: Outlet) {
  @deliver()
  @outlet = outlet
}

// Sends a slice that's complete, if it hasn't been sent already.
pub fn Writer.deliver(edit self) {
  outlet = @outlet.take() else return
  outlet.close(@buffer[..@size], @ledger)
  (@size, @ledger) = (0, Ledger.new())
}

// Does so only if that takes no waiting for its turn.
pub fn Writer.deliver_if_due(edit self) {
  if edit @outlet is some(outlet) and outlet.is_due() { @deliver() }
}

// What the fast loop needs of a part. It can write the entries that have line digits.
type Source {
  text: [u8],
  starts: [Size],
  line_digits: [u64],
  label_row: [u8; row_bytes],
  label_size: Size,
  label: [u8],
} where line_digits.size < starts.size

// A slice's entries, with their line numbers turned into digits.
pub type Sheet { pub readonly order: read Order, sources: List<Source> }

// Turns the parts' line numbers into digits, one part after another.
pub fn spell_all_lines(order: Order, edit words: List<u64>) {
  var end = 0
  for part in order.parts {
    lines = usual_lines(part.piece)
    words.grow_to(end + lines.size + digits.lanes, 0)
    spell_lines(lines, edit words[end..])
    end += lines.size
  }
}

// `words` are from `spell_all_lines`.
pub fn Sheet.new(order: Order, labels: [Label], words: [u64]) -> Sheet {
  var sources = List<Source>(), from = 0
  for Part { piece, .. } in order.parts {
    (label, to) = (labels[piece.source], from + usual_lines(piece).size)
    var label_row = [u8(0); row_bytes]
    label_row.copy_from(label.rows[..row_bytes])
    sources.push(Source {
      text: piece.text,
      starts: piece.spans.starts,
      line_digits: words[from..to],
      label_row,
      label_size: label.size,
      label: label.rows,
    })

    from = to
  }

  Sheet { order, sources }
}

// The lines of a piece's entries, up to any that has a jump or more than eight digits.
fn usual_lines(piece: Piece) -> [Size] {
  limit = min(piece.jumps.first()?.line else Int.max_value(), 100_000_000)
  lines = piece.spans.lines
  if lines[lines.size - 1] < limit {
    lines
  } else {
    lines[..lines.partition_point(line => line < limit)]
  }
}

simd fn spell_lines(lines: [Size], edit words: [u64]) {
  simd512.enable()
  var numbers = [EightDigits(0); batch]
  for from in 0..lines.size by batch {
    some_lines = lines[from..].first_items(batch)
    for at, line in some_lines { numbers[at] = u32(line) }
    digits.spell(numbers, some_lines.size, edit words[from..])
  }
}

// Writes the entries that have these tickets.
pub fn Writer.add_all(edit self, sheet: Sheet, tickets: [u64]) {
  proved require sheet.order.are_in_order(tickets)
  claim if succeeds {
    @ledger.keys == old @ledger.keys + sheet.order.keys_of(tickets)
  }

  // Nothing gets past a search unseen.
  claim if not old @search.keeps_all() { write_usual never called }

  order = sheet.order
  var done = 0
  while done < tickets.size {
    invariant @ledger.keys == old @ledger.keys + order.keys_of(tickets[..done])

    ticket = tickets[done]
    (piece, at) = (order.parts[order.part_of(ticket)].piece, order.span_of(ticket))
    @add(piece.key(at), piece.text_of(at), piece.jump(at))
    done += 1

    // The fast loop doesn't search.
    if not @search.keeps_all() { continue }

    // The entries after that one are usually in the same second.
    origin = order.origin(@second.micros) else continue
    while done < tickets.size and order.time_of(tickets[done]) - origin < 1_000_000_000 {
      invariant @ledger.keys == old @ledger.keys + order.keys_of(tickets[..done])

      ahead = tickets[done..].first_items(batch)
      same_second =
        ahead[..ahead.partition_point(each => order.time_of(each) - origin < 1_000_000_000)]
      spell_fractions(order, same_second, origin, edit @fractions)
      (count, end) = write_usual(sheet, same_second, @second, @fractions, edit @buffer, @size)
      @ledger.add_all(order, tickets[done..done + count])
      (done, @size) = (done + count, end)
      if count < same_second.size { break }
    }
  }
}

// Writes any entry that the search keeps, and its jump's note even if it doesn't.
pub fn Writer.add(edit self, key: Key, text: [u8], jump: Duration) {
  claim @ledger.keys == old @ledger.keys + [key]

  // It's written once and whole if the search keeps it, and otherwise not at all.
  claim if succeeds {
    Writer.write_entry.calls.size == Int(old @search.keeps(text))
  }

  claim before Writer.write_entry(_, its_key, its_text) { its_key == key and its_text == text }

  // No search loses a note.
  claim if succeeds and jump != 0s { Writer.write_jump(_, key, jump) returned _ }

  @ledger.add(key)
  if jump != 0s { @write_jump(key, jump) }
  if @search.keeps(text) { @write_entry(key, text) }
}

// Most of a quiet log's entries come this way, where calls that may wait would cost about 7%.
inline fn Writer.write_jump(edit self, key: Key, jump: Duration) {
  name = @labels[key.source].name
  amount = time.format_duration(jump.abs())
  how = if jump < 0s { "back {amount}" } else { "forward {amount}, or the log was silent" }
  @heading.clear()
  @printer.print(key.time, edit @heading)
  @heading.extend("\tjump\t{name}:{key.line}: the clock seems to have jumped {how}\n")
  @append_heading()
}

inline fn Writer.write_entry(edit self, key: Key, text: [u8]) {
  @heading.clear()
  @printer.print(key.time, edit @heading)
  @second.micros = key.time.micros - key.time.micros.floor_mod(1_000_000)
  @second.text[..second_bytes].copy_from(@heading[..second_bytes])
  @heading.push('\t')
  @heading.extend(@labels[key.source].name)
  @heading.push(':')
  @heading.extend_number(key.line, 10)
  @heading.push('\t')
  @append_heading()
  @append(text)
  if text.last() != '\n' { @append("\n") }
}

inline fn Writer.append_heading(edit self) {
  heading = @heading.take()
  @append(heading)
  @heading = heading
}

fn Writer.append(edit self, bytes: [u8]) {
  if @size + bytes.size > @limit {
    edit outlet = @outlet else panic("a slice has begun")
    outlet.send(@buffer[..@size])
    @size = 0
    if bytes.size > @limit { return outlet.send(bytes) }
  }

  // The buffer grows a little at a time, so that what it never needs is never touched.
  end = @size + bytes.size
  if end + text_row_bytes * 2 > @buffer.size { @buffer.grow_to(min(end + growth_bytes, @limit), 0) }
  @buffer[@size..end].copy_from(bytes)
  @size = end
}

// The first digit of each fraction in a batch, and its other eight.
type Fractions {
  first: [u8; batch] = [0; batch],
  rest: [u64; batch] = [0; batch],
  rest_numbers: [EightDigits; batch] = [0; batch],
}

simd fn spell_fractions(order: Order, tickets: [u64], origin: Int, edit fractions: Fractions) {
  require tickets.size <= batch, -(1 << 62) < origin

  simd512.enable()
  for at, ticket in tickets {
    fraction = u32(order.time_of(ticket) - origin)
    fractions.first[at] = '0' + u8(fraction / 100_000_000)
    fractions.rest_numbers[at] = fraction % 100_000_000
  }

  digits.spell(fractions.rest_numbers, tickets.size, edit fractions.rest)
}

// Writes entries of one second from `from` on, until one is unusual or the buffer is nearly full.
// They must end with newlines. Returns how many it wrote, and where they end.
simd fn write_usual(
  sheet: Sheet,
  tickets: [u64],
  second: Second,
  fractions: Fractions,
  edit buffer: [u8],
  from: Size,
) -> (Size, Size) {
  require tickets.size <= batch

  simd512.enable()
  var at: Int = from
  for count, ticket in tickets {
    source = sheet.sources[sheet.order.part_of(ticket)]
    index = sheet.order.span_of(ticket)
    if index >= source.line_digits.size { return (count, at) }
    (start, end) = (source.starts[index], source.starts[index + 1])
    number_at = at + time_bytes + source.label_size
    if number_at + 9 + (end - start) + text_row_bytes > buffer.size { return (count, at) }

    for line in 0..3 { buffer.prefetch(at + prefetch_bytes + 64 * line) }
    edit stamp = buffer[at..at + time_bytes + row_bytes]
    stamp[..row_bytes].copy_from(second.text)
    stamp[second_bytes] = fractions.first[count]
    stamp.store_le64(second_bytes + 1, fractions.rest[count] | zeros)
    stamp[time_bytes..].copy_from(source.label_row)
    if source.label_size > row_bytes {
      buffer[at + time_bytes..at + time_bytes + source.label.size].copy_from(source.label)
    }

    // A line number isn't 0, so it has fewer than eight leading zeros.
    word = source.line_digits[index]
    blanks = (word | (1 << 56)).trailing_zeros() / 8
    edit rest = buffer[number_at..number_at + 9 + text_row_bytes]
    rest.store_le64(0, (word | zeros) >> (8 * blanks))
    rest[8 - blanks] = '\t'
    text_at = number_at + 9 - blanks
    if end - start <= text_row_bytes and start + text_row_bytes <= source.text.size {
      rest[9 - blanks..9 - blanks + text_row_bytes].copy_from(
        source.text[start..start + text_row_bytes]
      )
    } else {
      buffer[text_at..text_at + end - start].copy_from(source.text[start..end])
    }

    at = text_at + end - start
  }

  (tickets.size, at)
}
