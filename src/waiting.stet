// The windows, in which the entries that were read before their slice wait for it.
part proofs/waiting

import ./blocks { Index }
import ./entries { Whole, total_weight }
import ./jumps { Jump }
import ./pieces { Piece, Strip, Segment }
import ./pools { Sized, Spares }
import ./records { Records }
import ./spans { Buffer }

// With less text than this, a buffer's overhead would be more than the entries' weights allow for.
// Such loose entries are written as records instead, on pages that are used again and again.
const least_parcel_bytes = 4096

// Thousands of slices may each have a page that's nearly empty, so pages are small.
const page_bytes = 4096

// A page that has less than this is stretched to fit a record, so as not to be left half empty.
const full_page_bytes = page_bytes - page_bytes / 16

// Pages are copied when their slice comes, and a whole window may be waiting for one slice. So once
// it has this many, they're unpacked into a bundle, which needs no copying.
const pages_per_bundle = 256

// A copy of the entries that a block has for one slice.
pub type Parcel { source: Size, store: Sized, jumps: List<Jump> = [] }
  claim @store.buffer.has_rows(0, @store.buffer.table.count)

pub spec fn Parcel.entries(self) -> [Whole] {
  @store.buffer.entries(0, @store.buffer.table.count, @source)
}

pub fn Parcel.piece(self) -> Piece {
  claim result.entries(0, result.spans.count()) == @entries()

  Piece { source: @source, text: @store.buffer.text, spans: @store.buffer.spans(), jumps: @jumps }
}

fn Parcel.weight(self) -> Size {
  claim result == total_weight(@entries())

  spans = @store.buffer.spans()
  proof weighs_as_its_text(@store.buffer, spans.count(), @source)
  entries.weight_of(spans.text_size(), spans.count())
}

// What's on its way into the windows. `loose` has the slice for each of the records.
pub type Deposit {
  parcels: List<(Size, Parcel)> = [],
  records: Records = Records.new(),
  loose: List<Size> = [],
}
  claim @loose.size == @records.each.size

pub fn Deposit.new() -> Deposit { Deposit {} }

// How many copies of an entry it has for a slice.
pub spec fn Deposit.copies(self, entry: Whole, slice: Int) -> Int {
  copies_in_parcels(@parcels, entry, slice) + @loose_copies(@loose.size, entry, slice)
}

spec fn copies_in_parcels(parcels: [(Size, Parcel)], entry: Whole, slice: Int) -> Int {
  parcels.sum(each => if each.0 == slice { each.1.entries().count_of(entry) } else { 0 })
}

// Looks at just the first `count` records.
spec fn Deposit.loose_copies(self, count: Int, entry: Whole, slice: Int) -> Int {
  range_list(0, count).count(at => @loose.get(at) == slice and @records.entries().get(at) == entry)
}

// How many times the strips for a slice have an entry.
pub spec fn copies_in_strips(block: Piece, strips: [Strip], entry: Whole, slice: Int) -> Int {
  strips.sum(strip => if strip.slice == slice {
    block.entries(strip.from, strip.to).count_of(entry)
  } else {
    0
  })
}

// Copies some strips of a whole block. They have to be in order of their slices.
pub fn Deposit.add(edit self, block: Piece, early: [Strip]) {
  claim every entry: Whole {
    every slice: Size {
      @copies(entry, slice)
        == (old self).copies(entry, slice) + copies_in_strips(block, early, entry, slice)
    }
  }

  var from = 0
  while from < early.size {
    to = from
      + (early[from..].find_where(strip => strip.slice != early[from].slice) else early.size - from)
    @add_for_one_slice(block, early[from..to], early[from].slice)
    from = to
  }
}

fn Deposit.add_for_one_slice(edit self, block: Piece, strips: [Strip], later: Size) {
  proved require every strip in strips { strip.slice == later }
  claim every entry: Whole {
    every slice: Size {
      @copies(entry, slice)
        == (old self).copies(entry, slice) + copies_in_strips(block, strips, entry, slice)
    }
  }

  proof counts_by_strip(block, strips, later)
  text_size = strips.sum(strip => block.spans.starts[strip.to] - block.spans.starts[strip.from])
  if text_size >= least_parcel_bytes {
    return @parcels.push((later, parcel_of(block, strips, text_size)))
  }

  for strip in strips { @add_loose(block, strip) }
}

fn Deposit.add_loose(edit self, block: Piece, strip: Strip) {
  claim every entry: Whole {
    every slice: Size {
      @copies(entry, slice)
        == (old self).copies(entry, slice) + copies_in_strips(block, [strip], entry, slice)
    }
  }

  for at in strip.from..strip.to {
    invariant every entry: Whole {
      every slice: Size {
        @copies(entry, slice)
          == (old self).copies(entry, slice)
            + if slice == strip.slice { block.entries(strip.from, at).count_of(entry) } else { 0 }
      }
    }

    @add_record(block, at, strip.slice)
  }
}

fn Deposit.add_record(edit self, block: Piece, at: Size, later: Size) {
  claim every entry: Whole {
    every slice: Size {
      @copies(entry, slice)
        == (old self).copies(entry, slice)
          + Int(slice == later and entry == block.spans.entry(at, block.source, block.text))
    }
  }

  @records.add(block.key(at), block.text_of(at), block.jump(at), block.spans.lines[0])
  @loose.push(later)
}

fn parcel_of(block: Piece, strips: [Strip], text_size: Size) -> Parcel {
  claim result.entries() == strips.flat_map(strip => block.entries(strip.from, strip.to))

  var store = pools.buffer_for(text_size, strips.sum(strip => strip.to - strip.from))
  var jumps = List<Jump>()
  for done, strip in strips {
    invariant store.buffer.entries(0, store.buffer.table.count, block.source)
      == strips[..done].flat_map(each => block.entries(each.from, each.to))

    copy_strip(block, strip, edit store.buffer)
    jumps.extend(block.jumps_between(strip.from, strip.to))
  }

  Parcel { source: block.source, store, jumps }
}

fn copy_strip(block: Piece, strip: Strip, edit buffer: Buffer) {
  proved require buffer.has_rows(0, buffer.table.count)
  claim buffer.has_rows(0, buffer.table.count)
  claim buffer.entries(0, buffer.table.count, block.source)
    == (old buffer).entries(0, old buffer.table.count, block.source)
      + block.entries(strip.from, strip.to)

  spec count = buffer.table.count
  buffer.append(block.spans.part(strip.from, strip.to), block.text)
  prove every at in count..buffer.table.count {
    buffer.entry(at, block.source)
        == block.spans.entry(strip.from + at - count, block.source, block.text)
      and buffer.entry(at, 0).line >= 0
  }
}

// Loose entries that have been unpacked.
pub type Bundle { pub readonly buffer: Buffer, pub readonly segments: List<Segment> }
  claim are_unpacked(@entries(), @segments, @buffer)

pub spec fn Bundle.entries(self) -> [Whole] { entries_of(@segments, @buffer) }

// What waits for one slice. `loose_weight` is that of the entries on its pages.
pub type Waiting {
  pub readonly parcels: List<Parcel> = [],
  pub readonly bundles: List<Bundle> = [],
  pages: List<Records> = [],
  loose_weight: Size = 0,
  weight: Size = 0,
}
  claim @loose_weight == total_weight(@pages.flat_map(page => page.entries()))
  claim @weight
    == @parcels.sum(parcel => total_weight(parcel.entries()))
      + @bundles.sum(bundle => total_weight(bundle.entries()))
      + @loose_weight

pub fn Waiting.new() -> Waiting { Waiting {} }

pub spec fn Waiting.loose(self) -> [Whole] { @pages.flat_map(page => page.entries()) }

pub spec fn Waiting.copies(self, entry: Whole) -> Int {
  @parcels.sum(parcel => parcel.entries().count_of(entry))
    + @bundles.sum(bundle => bundle.entries().count_of(entry))
    + @loose().count_of(entry)
}

fn Waiting.add_loose(edit self, record: [u8], edit spare_pages: List<Records>) {
  proved require records.is_record(record)
  claim @loose() == old @loose() + [records.decoded(record)] and identical(@parcels, old @parcels)
  claim @weight == old @weight + weight_of(record) and identical(@bundles, old @bundles)

  if @pages.is_empty() or @pages[@pages.size - 1].bytes.size >= full_page_bytes {
    var page = spare_pages.pop() else Records.new()
    page.clear(room: page_bytes)
    @pages.push(page)
  }

  @pages[@pages.size - 1].add_copy(record)
  @loose_weight += weight_of(record)
  @weight += weight_of(record)
}

fn Waiting.bundle_if_due(edit self, edit spare_pages: List<Records>) {
  claim every entry: Whole { @copies(entry) == (old self).copies(entry) }
  claim @weight == old @weight

  // However much waits for a slice, little is left to be copied.
  claim @pages.size < pages_per_bundle

  if @pages.size < pages_per_bundle { return }
  var buffer = Buffer.for_text(@pages.sum(page => page.bytes.size))
  segments = @unpack_loose(edit buffer)
  @bundles.push(Bundle { buffer, segments })
  keep_spare(@pages.take(), edit spare_pages)
  @loose_weight = 0
}

// One that was stretched would waste its extra room.
fn keep_spare(take used: List<Records>, edit spare_pages: List<Records>) {
  spare_pages.append(used.into_filtered(page => page.bytes.size <= page_bytes))
}

fn weight_of(record: [u8]) -> Size { entries.weight_of(records.text(record).size) }

fn Waiting.add_parcel(edit self, take parcel: Parcel) {
  @weight += parcel.weight()
  @parcels.push(parcel)
}

// Copies the loose entries to the end of the buffer, and returns a segment for each block's.
pub fn Waiting.unpack_loose(self, edit buffer: Buffer) -> List<Segment> {
  claim are_unpacked(@loose(), result, buffer) and buffer.keeps(old buffer)

  var segments = List<Segment>(), block_line = 0
  for number, page in @pages {
    spec above = @pages[..number].flat_map(each => each.entries())
    spec var done = 0
    var offset: Size = 0
    while page.at(offset, proof_only(done)) is some(record) {
      invariant are_unpacked(above + page.entries()[..done], segments, buffer)

      unpack(record, records.block_line(record) == block_line, edit buffer, edit segments)
      (block_line, offset) = (records.block_line(record), offset + record.size)
      spec done += 1
    }
  }

  segments
}

// Whether the segments have just these entries, and end where the buffer does.
pub spec fn are_unpacked(all: [Whole], segments: [Segment], buffer: Buffer) -> Bool {
  entries_of(segments, buffer) == all
    and (every segment in segments {
      segment.due is none
        and segment.from <= segment.to
        and buffer.has_rows(segment.from, segment.to)
    })
    and if segments.last() is some(last) { last.to == buffer.table.count }
}

spec fn entries_of(segments: [Segment], buffer: Buffer) -> [Whole] {
  segments.flat_map(segment => segment.entries(buffer))
}

// Adds an entry to the last segment if it's from the same block, and otherwise to a new one.
fn unpack(
  record: [u8],
  has_same_block_line: Bool,
  edit buffer: Buffer,
  edit segments: List<Segment>,
) {
  proved require are_unpacked(entries_of(segments, buffer), segments, buffer)
  claim buffer.keeps(old buffer)
  claim are_unpacked(
    entries_of(old segments, old buffer) + [records.decoded(record)],
    segments,
    buffer,
  )

  (key, count) = (records.key(record), buffer.table.count)
  if not has_same_block_line or segments.last()?.source != key.source {
    segments.push(Segment { source: key.source, from: count, to: count, jumps: [] })
  }

  spec (earlier, begun) = (buffer, segments)
  buffer.push(key.time, key.line, records.text(record))
  edit segment = segments[segments.size - 1]
  segment.to += 1
  if records.jump(record) != 0s {
    segment.jumps.push(Jump { line: key.line, by: records.jump(record) })
  }

  proof grows_last_segment(earlier, begun, buffer, segments)
}

// Gives up all but the pages, which go back to the windows at the next exchange.
pub fn Waiting.recycle(edit self) {
  parcels = @parcels.take()
  @bundles.clear()
  @weight = @loose_weight
  for parcel in take parcels { Spares.give_back(take parcel.store) }
}

// The windows of all the logs, filed by the slice that their entries wait for.
pub type Windows {
  limit: Size,
  weight: Size = 0,
  by_slice: Map<Size, Waiting> = Map(),
  spare_pages: List<Records> = [],
}
  claim @weight == @by_slice.values().sum(waiting => waiting.weight)

// Every block that has been read has its floor in a slice that's due. So a log's waiting entries
// are in its last such block that isn't all stragglers, or else above the entry at that block's
// floor and later than it. That entry fits the window, so those weigh no more than its capacity.
pub fn most_waiting(indexes: [Index], capacities: [Size]) -> Size {
  capacities.sum() + indexes.sum(index => index.heaviest_block())
}

// What waits from one slice to the next may weigh up to `limit`.
pub fn Windows.new(limit: Size) -> Windows {
  claim result.limit == limit
  claim every entry: Whole {
    every slice: Size { result.copies(entry, slice) == 0 }
  }

  Windows { limit }
}

// How many copies of an entry wait for a slice.
pub spec fn Windows.copies(self, entry: Whole, slice: Size) -> Int {
  if @by_slice.get(slice) is some(waiting) { waiting.copies(entry) } else { 0 }
}

// Empties the deposit from a slice's blocks into the windows. Then takes back what's in `released`,
// and puts there what was waiting for this slice.
pub fn Windows.exchange(edit self, slice: Size, edit deposit: Deposit, edit released: Waiting) {
  // No entry is lost, repeated or altered, and each comes out for the slice that it was left for.
  claim every entry: Whole {
    every other: Size {
      had = (old self).copies(entry, other) + (old deposit).copies(entry, other)
      deposit.copies(entry, other) == 0
        and if other == slice {
          released.copies(entry) == had and @copies(entry, other) == 0
        } else {
          @copies(entry, other) == had
        }
    }
  }

  claim @weight <= @limit and @limit == old @limit

  var used = replace(edit released, Waiting {})
  keep_spare(take used.pages, edit @spare_pages)
  @file_loose(deposit)
  @file_parcels(deposit.parcels.take())
  deposit.records.clear()
  deposit.loose.clear()
  released = @by_slice.swap_remove(slice) else Waiting {}
  @weight -= released.weight
  if @weight > @limit {
    panic("the windows should hold no more than their shares and a block each")
  }
}

fn Windows.file_parcels(edit self, take parcels: List<(Size, Parcel)>) {
  claim every entry: Whole {
    every slice: Size {
      @copies(entry, slice)
        == (old self).copies(entry, slice) + copies_in_parcels(old parcels, entry, slice)
    }
  }

  for done, (later, parcel) in take parcels {
    invariant every entry: Whole {
      every slice: Size {
        @copies(entry, slice)
          == (old self).copies(entry, slice)
            + copies_in_parcels((old parcels)[..done], entry, slice)
      }
    }

    @weight += parcel.weight()
    @by_slice.get_or_insert(later, Waiting {}).add_parcel(parcel)
  }
}

fn Windows.file_loose(edit self, deposit: Deposit) {
  claim every entry: Whole {
    every slice: Size {
      @copies(entry, slice)
        == (old self).copies(entry, slice) + deposit.loose_copies(deposit.loose.size, entry, slice)
    }
  }

  var offset: Size = 0
  for done, later in deposit.loose {
    invariant every entry: Whole {
      every slice: Size {
        @copies(entry, slice)
          == (old self).copies(entry, slice) + deposit.loose_copies(done, entry, slice)
      }
    }

    record = deposit.records.at(offset, proof_only(done)) else panic("each has a record")
    edit waiting = @by_slice.get_or_insert(later, Waiting {})
    waiting.add_loose(record, edit @spare_pages)
    waiting.bundle_if_due(edit @spare_pages)
    @weight += weight_of(record)
    offset += record.size
  }
}
