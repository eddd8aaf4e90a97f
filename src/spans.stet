// Entries whose text is still in a buffer. Each of their fields is a column, so that a loop over
// one field can use vectors.
import ./entries { Key, Whole, whole }
import ./instant { Instant, Micros, ShortNanos }

// A buffer has this many spare bytes after its text, so that vectors can read past an entry's end.
pub const padding = 256

// Entry i begins at line `lines[i]`, and its text is from `starts[i]` to `starts[i + 1]`.
pub data Spans { micros: [Micros], nanos: [ShortNanos], lines: [Size], starts: [Size] }
  where nanos.size == micros.size and lines.size == micros.size and starts.size == micros.size + 1

pub fn Spans.count(self) -> Size { @micros.size }

pub fn Spans.time(self, at: Size) -> Instant { Instant { micros: @micros[at], nanos: @nanos[at] } }

pub fn Spans.weight(self, at: Size) -> Size { entries.weight_of(@starts[at + 1] - @starts[at]) }

pub fn Spans.text_size(self) -> Size { @starts[@count()] - @starts[0] }

pub fn Spans.part(self, from: Size, to: Size) -> Spans {
  Spans {
    micros: @micros[from..to],
    nanos: @nanos[from..to],
    lines: @lines[from..to],
    starts: @starts[from..=to],
  }
}

pub fn Spans.from(self, at: Size) -> Spans { @part(at, @count()) }

// An entry of this log, whose text is in `text`.
pub spec fn Spans.entry(self, at: Int, source: Int, text: [u8]) -> Whole {
  row(at, source, @micros, @nanos, @lines, @starts, text)
}

// A row that isn't all there stands for no entry, and has the line -1.
spec fn row(
  at: Int,
  source: Int,
  micros: [Micros],
  nanos: [ShortNanos],
  lines: [Size],
  starts: [Size],
  text: [u8],
) -> Whole {
  if 0 <= at < min(min(micros.size, nanos.size), min(lines.size, starts.size - 1))
      and starts[at] <= starts[at + 1] <= text.size {
    Whole {
      micros: micros[at],
      nanos: nanos[at],
      source,
      line: lines[at],
      text: text[starts[at]..starts[at + 1]],
    }
  } else {
    Whole { micros: 0, nanos: 0, source, line: -1, text: [] }
  }
}

// The first `count` rows are in use. The lists never shrink, so as not to be filled again.
pub data Table {
  micros: List<Micros> = [],
  nanos: List<ShortNanos> = [],
  lines: List<Size> = [],
  starts: List<Size> = [0],
  count: Size = 0,
}

pub fn Table.spans(self) -> Spans {
  Spans {
    micros: @micros[..@count],
    nanos: @nanos[..@count],
    lines: @lines[..@count],
    starts: @starts[..=@count],
  }
}

// How many rows there's room for.
pub spec fn Table.rows(self) -> Int {
  min(min(@micros.size, @nanos.size), min(@lines.size, @starts.size))
}

fn Table.is_full(self) -> Bool {
  @micros.size == @count
    and @nanos.size == @count
    and @lines.size == @count
    and @starts.size == @count + 1
}

// Where the last entry's text ends.
pub fn Table.end(self) -> Size { @starts[@count] }

pub fn Table.make_room(edit self, rows: Size) {
  size = @count + rows
  if size <= @micros.size { return }
  @micros.grow_to(size, 0)
  @nanos.grow_to(size, 0)
  @lines.grow_to(size, 0)
  @starts.grow_to(size + 1, 0)
}

// Adds an entry that has no text yet.
pub fn Table.begin_entry(edit self, time: Instant, line: Size) {
  @make_room(1)
  (@micros[@count], @nanos[@count], @lines[@count]) = (time.micros, u16(time.nanos), line)
  @starts[@count + 1] = @end()
  @count += 1
}

// Lets the last entry's text go on as far as `end`.
pub fn Table.end_at(edit self, end: Size) { @starts[@count] = end }

// Entries, and their text in the first `size` bytes of `text`.
pub data Buffer { text: List<u8> = [], size: Size = 0, table: Table = Table {} }

pub fn Buffer.with_capacity(text_size: Size, rows: Size) -> Buffer {
  var buffer = Buffer {}
  buffer.text.reserve_exact(text_size)
  buffer.table.micros.reserve_exact(rows)
  buffer.table.nanos.reserve_exact(rows)
  buffer.table.lines.reserve_exact(rows)
  buffer.table.starts.reserve_exact(rows)
  buffer
}

// Has room for this much text, if its entries aren't unusually short.
pub fn Buffer.for_text(size: Size) -> Buffer { Buffer.with_capacity(size + padding, size / 64) }

pub fn Buffer.spans(self) -> Spans { @table.spans() }

pub spec fn Buffer.entry(self, at: Int, source: Int) -> Whole {
  row(
    at,
    source,
    @table.micros,
    @table.nanos,
    @table.lines,
    @table.starts,
    @text[..min(@size, @text.size)],
  )
}

pub spec fn Buffer.entries(self, from: Int, to: Int, source: Int) -> [Whole] {
  range_list(from, to).map(at => @entry(at, source))
}

// Whether the entries from `from` to `to` are all there.
pub spec fn Buffer.has_rows(self, from: Int, to: Int) -> Bool {
  to <= @table.count and every at in from..to { @entry(at, 0).line >= 0 }
}

// Whether it still has the entries that it had.
pub spec fn Buffer.keeps(self, earlier: Buffer) -> Bool {
  earlier.table.count <= @table.count and every at in 0..earlier.table.count {
    if earlier.entry(at, 0).line >= 0 { @entry(at, 0) == earlier.entry(at, 0) }
  }
}

// Starts again from the top, for `extend` or `push` to write over what's there. The old text and
// rows stay as spare room, so that it needn't be filled again.
pub fn Buffer.rewind(edit self) { (@size, @table.count) = (0, 0) }

// Drops the spare rows and the padding too, but keeps the memory.
pub fn Buffer.clear_for_append(edit self) {
  claim @table.count == 0

  @rewind()
  @text.clear()
  @table.micros.clear()
  @table.nanos.clear()
  @table.lines.clear()
  @table.starts.truncate(1)
}

// Adds room for this much text, and returns it to be filled.
pub fn Buffer.extend(edit self, bytes: Size) -> edit [u8] {
  @size += bytes
  @text.grow_to(@size + padding, 0)
  @text[@size - bytes..@size]
}

// Copies in one entry.
pub fn Buffer.push(edit self, time: Instant, line: Size, text: [u8]) {
  require @table.end() == @size
  claim @keeps(old self) and @table.count == old @table.count + 1
  claim every source: Size {
    @entry(old @table.count, source) == whole(Key { time, source, line }, text)
  }

  @extend(text.size).copy_from(text)
  @table.begin_entry(time, line)
  @table.end_at(@size)
}

// Gives the last entry a newline if it has none, as may be so at the end of a log.
pub fn Buffer.end_last_line(edit self) {
  if @text[@size - 1] != '\n' {
    @extend(1).fill('\n')
    @table.end_at(@size)
  }
}

// Copies in some entries of another buffer. This one mustn't have spare rows or padding, so it has
// to be new or cleared by `clear_for_append`, and filled only in this way.
pub fn Buffer.append(edit self, spans: Spans, text: [u8]) {
  require @text.size == @size, @table.is_full(), @table.end() == @size
  claim @keeps(old self) and @table.count == old @table.count + spans.count()
  claim every at in 0..spans.count() {
    @entry(old @table.count + at, 0) == spans.entry(at, 0, text)
      and spans.entry(at, 0, text).line >= 0
  }

  first = spans.starts[0]
  @text.extend(text[first..first + spans.text_size()])
  @table.micros.extend(spans.micros)
  @table.nanos.extend(spans.nanos)
  @table.lines.extend(spans.lines)
  for at in 0..spans.count() {
    invariant @table.starts.size == old @table.starts.size + at
    invariant every i in 0..=at {
      @table.starts[old @table.count + i] == spans.starts[i] - first + @size
        and first <= spans.starts[i] <= spans.starts[at]
    }

    if spans.starts[at + 1] < spans.starts[at] { panic("an entry's text follows the last one's") }
    @table.starts.push(spans.starts[at + 1] - first + @size)
  }

  (@size, @table.count) = (@text.size, @table.micros.size)
}

// Drops the first entries, and returns how much text they had.
pub fn Buffer.drop_first(edit self, count: Size) -> Size {
  edit table = @table
  (dropped, kept) = (table.starts[count], table.count - count)
  table.micros.copy_items(count, 0, kept)
  table.nanos.copy_items(count, 0, kept)
  table.lines.copy_items(count, 0, kept)
  for at in 0..=kept { table.starts[at] = table.starts[count + at] - dropped }
  table.count = kept
  @size -= dropped
  @text.copy_items(dropped, 0, @size)
  dropped
}
