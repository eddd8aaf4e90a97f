// The first pass divides a log into blocks of whole entries, and lists them in an index. Later
// passes can then read any block by itself, in any order and on any core.
import crc
import ./entries
import ./gauges { Extent }
import ./instant { Instant, Micros }
import ./jumps
import ./logs { Log }
import ./pieces { Piece }
import ./spans { Scanner, Span, padding }

// The first pass reads this many blocks' worth of bytes at a time.
const blocks_per_read = 8

// Cuts a log into blocks, from its start to its end.
pub type Cutter {
  scanner: Scanner,

  // The first `size` bytes of `text` are the log's from `offset` on.
  text: List<u8> = [],
  offset: Size = 0,
  size: Size = 0,

  // The entries in the text, of which the last may have more lines. The current block is those from
  // `first` to `end`.
  found: List<Span> = [],
  first: Size = 0,
  end: Size = 0,
}

pub fn Cutter.new(log: Log) -> Cutter { Cutter { scanner: Scanner.new(log, 1) } }

pub fn Cutter.spans(self) -> [Span] { @found[@first..@end] }

// Moves on to a block of about `bytes`, or returns false at the end of the log.
pub fn Cutter.next_block(edit self, log: Log, bytes: Size) -> Bool {
  @first = @end
  loop {
    if count_in_block(@found[@first..], bytes) is some(count) {
      @end = @first + count
      return true
    }

    if @offset + @size == log.size {
      @end = @found.size
      return @first < @end
    }

    @drop_cut_blocks()
    @read_more(log, blocks_per_read * bytes)
  }
}

// Returns how many of these entries make a block, or none if it takes more of them to tell.
fn count_in_block(spans: [Span], bytes: Size) -> Size? {
  start = (try spans.first()).start
  count = spans.partition_point(span => span.start - start < bytes)
  if count < spans.size { count } else { none }
}

fn Cutter.drop_cut_blocks(edit self) {
  if @first == 0 { return }
  dropped = @found[@first].start
  @text.copy_items(dropped, 0, @size - dropped)
  (@offset, @size) = (@offset + dropped, @size - dropped)
  @scanner.move_back(dropped)
  @found.remove_range(0, @first)
  for edit span in @found {
    (span.start, span.end) = (span.start - dropped, span.end - dropped)
  }

  (@first, @end) = (0, 0)
}

fn Cutter.read_more(edit self, log: Log, bytes: Size) {
  (from, to) = (@size, min(@size + bytes, log.size - @offset))
  @text.grow_to(to + padding, 0)
  log.read(@offset + from, edit @text[from..to])
  @size = to
  @scanner.scan(log, @text, from, to, edit @found)
  if @offset + to == log.size { @scanner.finish(log, @text, to, edit @found) }
}

// `start` is the block's offset in its log, and `line` is its first line. Any of its entries that
// are earlier than `floor` are in the side sort, and none is in a later microsecond than `latest`.
// The gauge measured no distances in it above `second_farthest`, apart from one, `farthest`.
pub data Block {
  start: Size,
  line: Size,
  floor: Instant,
  latest: Micros,
  weight: Size,
  farthest: Size,
  second_farthest: Size,
  checksum: u32,
}

const block_record_bytes = 72

pub type Index { pub readonly blocks: List<Block> = [], jumps: jumps.Record, has_heading: Bool }

pub fn Index.new(log: Log) -> Index {
  Index { jumps: jumps.Record.new(log.settings.jump_threshold), has_heading: log.has_heading }
}

// How large the next block should be. Blocks grow with the index, so that both take memory in
// proportion to the square root of the log's size.
pub fn Index.block_bytes(self, least: Size) -> Size {
  max(least, (@blocks.size * block_record_bytes + @jumps.bytes()) / 32)
}

// What the gauge found in a block.
pub data Measures { extent: Extent, farthest: Size, second_farthest: Size }

// Lists the cutter's current block.
pub fn Index.add(edit self, cutter: Cutter, measures: Measures) {
  spans = cutter.spans()
  (first, last) = (spans[0], spans[spans.size - 1])
  @jumps.add_block(spans[@headings_in(@blocks.size)..], cutter.offset)
  @blocks.push(Block {
    start: cutter.offset + first.start,
    line: first.line,
    floor: measures.extent.earliest,
    latest: measures.extent.latest.micros,
    weight: entries.weight_of(last.end - first.start, spans.size),
    farthest: measures.farthest,
    second_farthest: measures.second_farthest,
    checksum: crc.crc32c(0, cutter.text[first.start..last.end]),
  })
}

// A heading has no timestamp of its own, so it plays no part in a jump.
fn Index.headings_in(self, number: Size) -> Size { Int(number == 0 and @has_heading) }

pub fn Index.finish(edit self) {
  @jumps.finish()
  @blocks.shrink_to_fit()
}

pub fn Index.raise_floor(edit self, number: Size, floor: Instant) { @blocks[number].floor = floor }

pub fn Index.jump_count(self) -> Size { @jumps.count }

// Reads a whole block into `piece`, and fails unless it has the bytes that the first pass read.
pub fn Index.read(self, log: Log, number: Size, edit piece: Piece) {
  block = @blocks[number]
  size = (@blocks.get(number + 1)?.start else log.size) - block.start
  piece.text.grow_to(size + padding, 0)
  log.read(block.start, edit piece.text[..size])
  if crc.crc32c(0, piece.text[..size]) != block.checksum { fail log.unusable(:changed) }

  var scanner = Scanner.new(log, block.line)
  piece.source = log.source
  piece.spans.clear()
  scanner.scan(log, piece.text, 0, size, edit piece.spans)
  scanner.finish(log, piece.text, size, edit piece.spans)
  piece.jumps = @jumps.jumps_in(piece.spans[@headings_in(number)..], block.start)
}
