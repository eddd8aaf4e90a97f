// The windows, in which the entries that were read before their slice wait for it.
//
// A log's waiting entries all come above some entry that's due already and isn't a straggler, or
// else share its block. So they weigh no more than the window's capacity and one block, and usually
// far less.
import ./instant { Instant }
import ./jumps { Jump }
import ./pieces { Piece, Run, Segment }
import ./pools { Sized, Spares }
import ./spans { Buffer }

// With less text than this, a buffer's overhead would be more than the entries' weights allow for.
// Such loose entries are written as records instead, on pages that are used again and again.
const least_parcel_bytes = 4096

// Thousands of slices may each have a page that's nearly empty, so pages are small.
const page_bytes = 4096

// A record is these words, and then the entry's text. A block is known by its first line.
type Word = size | source | block_line | micros | nanos | line | jump
const header_bytes = 7 * 8

fn word(record: [u8], which: Word) -> Int { Int.wrap(record.load_le64(8 * Int(which))) }

// A copy of the entries that a block has for one slice.
pub type Parcel { source: Size, store: Sized, jumps: List<Jump> = [] }

pub fn Parcel.piece(self) -> Piece {
  Piece { source: @source, text: @store.buffer.text, spans: @store.buffer.spans(), jumps: @jumps }
}

// What's on its way into the windows. `loose` has the slice for each of the records.
pub type Deposit {
  parcels: List<(Size, Parcel)> = [],
  records: List<u8> = [],
  loose: List<Size> = [],
}

pub fn Deposit.new() -> Deposit { Deposit {} }

// Copies some runs of a whole block. They have to be in order of their slices.
pub fn Deposit.add(edit self, block: Piece, early: [Run]) {
  for runs in early.chunks_by(run => run.slice) {
    text_size = runs.sum(run => block.spans.starts[run.to] - block.spans.starts[run.from])
    if text_size >= least_parcel_bytes {
      @parcels.push((runs[0].slice, parcel_of(block, runs, text_size)))
    } else {
      for run in runs {
        for at in run.from..run.to { @add_loose(block, at, run.slice) }
      }
    }
  }
}

fn Deposit.add_loose(edit self, block: Piece, at: Size, slice: Size) {
  (key, text) = (block.key(at), block.text_of(at))
  header = [
    text.size,
    key.source,
    block.spans.lines[0],
    key.time.micros,
    key.time.nanos,
    key.line,
    block.jump(at).micros(),
  ]
  for value in header { @records.put_le_i64(value) }
  @records.extend(text)
  @loose.push(slice)
}

fn first_record(records: [u8]) -> [u8] { records[..header_bytes + word(records, :size)] }

fn parcel_of(block: Piece, runs: [Run], text_size: Size) -> Parcel {
  store = pools.buffer_for(text_size, runs.sum(run => run.to - run.from))
  var parcel = Parcel { source: block.source, store }
  for run in runs {
    parcel.store.buffer.append(block.spans.part(run.from, run.to), block.text)
    parcel.jumps.extend(block.jumps_between(run.from, run.to))
  }

  parcel
}

// What waits for one slice.
pub type Waiting { pub readonly parcels: List<Parcel> = [], pages: List<List<u8>> = [] }

pub fn Waiting.new() -> Waiting { Waiting {} }

// Copies the loose entries to the end of the buffer, and adds a segment for each block's.
pub fn Waiting.unpack_loose(self, edit buffer: Buffer, edit segments: List<Segment>) {
  var block = (-1, -1)
  for page in @pages {
    var rest = page[..]
    while not rest.is_empty() {
      record = first_record(rest)
      rest = rest[record.size..]
      (source, line, count) = (word(record, :source), word(record, :line), buffer.table.count)
      if block != (source, word(record, :block_line)) {
        block = (source, word(record, :block_line))
        segments.push(Segment { source, from: count, to: count, jumps: [] })
      }

      buffer.extend(record.size - header_bytes).copy_from(record[header_bytes..])
      buffer.table.begin_entry(
        Instant { micros: word(record, :micros), nanos: word(record, :nanos) },
        line,
      )
      buffer.table.end_at(buffer.size)
      edit segment = segments[segments.size - 1]
      segment.to += 1
      if word(record, :jump) != 0 {
        segment.jumps.push(Jump { line, by: word(record, :jump) * 1us })
      }
    }
  }
}

pub fn Waiting.recycle_parcels(edit self) {
  while @parcels.pop() is some(parcel) { Spares.give_back(take parcel.store) }
}

// The windows of all the logs, filed by the slice that their entries wait for.
pub type Windows { by_slice: Map<Size, Waiting> = Map(), spare_pages: List<List<u8>> = [] }

pub fn Windows.new() -> Windows { Windows {} }

// Empties the deposit from a slice's blocks into the windows. Then takes back what's in `released`,
// and puts there what was waiting for this slice.
pub fn Windows.exchange(edit self, slice: Size, edit deposit: Deposit, edit released: Waiting) {
  @spare_pages.append(released.pages.take())
  for (later, parcel) in take deposit.parcels.take() {
    @by_slice.get_or_insert(later, Waiting {}).parcels.push(parcel)
  }

  var at = 0
  for later in deposit.loose {
    record = first_record(deposit.records[at..])
    @file(later, record)
    at += record.size
  }

  deposit.records.clear()
  deposit.loose.clear()
  released = @by_slice.swap_remove(slice) else Waiting {}
}

fn Windows.file(edit self, slice: Size, record: [u8]) {
  edit pages = @by_slice.get_or_insert(slice, Waiting {}).pages
  if pages.is_empty() or pages[pages.size - 1].size + record.size > page_bytes {
    var page = @spare_pages.pop() else []
    page.clear()
    page.reserve_exact(page_bytes)
    pages.push(page)
  }

  pages[pages.size - 1].extend(record)
}
