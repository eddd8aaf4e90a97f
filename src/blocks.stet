// The first pass divides a log into blocks of whole entries, and lists them in an index. Later
// passes can then read any block by itself, in any order and on any core.
import crc
import ./entries
import ./gauges { Extent }
import ./instant { Instant, Micros, ShortNanos }
import ./jump_index { JumpIndex }
import ./jumps { Jump }
import ./logs { Log }
import ./scanning { Scanner }
import ./spans { Buffer, Spans }
import ./zones { Reading }

// The first pass reads this many blocks' worth of bytes at a time.
const blocks_per_read = 8

// This many entries in a row from some time on suggest that there are no more before it.
const settling_entries = 8

// Cuts a log into blocks, from its start to its end. The buffer has the log's bytes from `offset`
// on, and its last entry may have more lines. The current block is its entries `first` to `end`.
pub type Cutter {
  scanner: Scanner,
  buffer: Buffer,
  offset: Size = 0,
  first: Size = 0,
  end: Size = 0,
}

// The buffer has room for one read and the start of a block, until blocks outgrow `least` bytes.
pub fn Cutter.new(log: Log, least: Size) -> Cutter {
  Cutter {
    scanner: Scanner.new(log, 1, :earlier),
    buffer: Buffer.for_text(min((blocks_per_read + 3) * least, log.size)),
  }
}

pub fn Cutter.spans(self) -> Spans { @buffer.spans().part(@first, @end) }

// Moves on to a block of about `bytes`, or returns false at the end of the log.
pub fn Cutter.next_block(edit self, log: Log, bytes: Size) -> Bool {
  @first = @end
  loop {
    if count_in_block(@buffer.spans().from(@first), bytes) is some(count) {
      @end = @first + count
      return true
    }

    if @offset + @buffer.size == log.size {
      @end = @buffer.table.count
      return @first < @end
    }

    if @first > 0 { @offset += @buffer.drop_first(@first) }
    (@first, @end) = (0, 0)
    @read_more(log, blocks_per_read * bytes)
  }
}

// Returns how many of these entries make a block, or none if it takes more of them to tell.
//
// A block is read for its earliest entry, and the rest may have to wait. So it has at most three
// times `bytes`, unless it's one entry alone. Within that, it has at least `bytes`, and ends at a
// round time if it can. Logs then tend to end their blocks together, and few entries wait.
fn count_in_block(spans: Spans, bytes: Size) -> Size? {
  most = max(spans.starts[1..].partition_point(end => end - spans.starts[0] <= 3 * bytes), 1)
  least = min(spans.starts.partition_point(start => start - spans.starts[0] < bytes), most)
  if least >= spans.count() { return none }

  // The block takes in the jumble around that time, and ends once that seems to be over.
  reached = spans.micros[least - 1]
  step = round_step(reached - spans.micros[0])
  round_time = (reached.floor_div(step) + 1) * step
  var count = least
  for at in least..most {
    if spans.micros[at] < round_time {
      count = at + 1
    } else if at - count == settling_entries {
      return count
    }
  }

  if most < spans.count() { least } else { none }
}

// Returns a second times a power of two, which is more than `micros`.
fn round_step(micros: Int) -> Int {
  sixty_fourth = 15_625
  sixty_fourth << u64(max(micros, 0) / sixty_fourth).bit_width()
}

fn Cutter.read_more(edit self, log: Log, bytes: Size) {
  from = @buffer.size
  left = log.size - @offset - from
  log.read(@offset + from, edit @buffer.extend(min(bytes, left)))
  @scanner.scan(edit @buffer, from)
  if left <= bytes { @scanner.finish(edit @buffer) }
}

// `start` is the block's offset in its log, and `line` is its first line. Any of its entries that
// are earlier than its floor are in the side sort, and none is in a later microsecond than
// `latest`. If it has times from a repeated hour, the first takes `first_reading`, and the rest
// follow from that.
pub data Block {
  start: Size,
  line: Size,
  floor_micros: Micros,
  latest: Micros,
  count: u32,
  checksum: u32,
  floor_nanos: ShortNanos,
  bands: FarthestBands,
  first_reading: Reading,
}

// The bands of the two longest distances that the gauge measured in a block.
pub data FarthestBands { first: u8, second: u8 }

pub fn Block.floor(self) -> Instant { Instant { micros: @floor_micros, nanos: @floor_nanos } }

const block_record_bytes = 48

// Blocks grow once they're smaller than this part of the index.
const index_per_block = 32

pub type Index {
  pub readonly blocks: List<Block> = [],
  jumps: JumpIndex,
  log_size: Size,
  has_heading: Bool,
}

// Apart from the last, the blocks will have at least `least` bytes on average.
pub fn Index.new(log: Log, least: Size) -> Index {
  var index = Index {
    jumps: JumpIndex.new(log.settings.jump_threshold),
    log_size: log.size,
    has_heading: log.has_heading(),
  }

  // A list that grows leaves its old memory in use, but room that's never touched costs none.
  index.blocks.reserve_exact(
    min(log.size / least + 1, least * index_per_block / block_record_bytes)
  )
  index
}

// How large the next block should be. Blocks grow with the index, so that both take memory in
// proportion to the square root of the log's size.
pub fn Index.block_bytes(self, least: Size) -> Size {
  max(least, (@blocks.size * block_record_bytes + @jumps.bytes()) / index_per_block)
}

// What the gauge found in a block.
pub data Measures { extent: Extent, bands: FarthestBands }

// Lists the cutter's current block.
pub fn Index.add(edit self, edit cutter: Cutter, measures: Measures) {
  first_reading = cutter.scanner.first_reading_from(cutter.spans().lines[0])
  spans = cutter.spans()
  (start, size) = (spans.starts[0], spans.text_size())
  @jumps.add_block(spans.from(@headings_in(@blocks.size)), cutter.offset)
  @blocks.push(Block {
    start: cutter.offset + start,
    line: spans.lines[0],
    floor_micros: measures.extent.earliest.micros,
    floor_nanos: u16(measures.extent.earliest.nanos),
    latest: measures.extent.latest.micros,
    count: u32(spans.count()),
    bands: measures.bands,
    first_reading,
    checksum: crc.crc32c(0, cutter.buffer.text[start..start + size]),
  })
}

// A heading has no timestamp of its own, so it plays no part in a jump.
fn Index.headings_in(self, number: Size) -> Size { Int(number == 0 and @has_heading) }

pub fn Index.finish(edit self) { @jumps.finish() }

pub fn Index.raise_floor(edit self, number: Size, floor: Instant) {
  (@blocks[number].floor_micros, @blocks[number].floor_nanos) = (floor.micros, u16(floor.nanos))
}

fn Index.size_of(self, number: Size) -> Size {
  (@blocks.get(number + 1)?.start else @log_size) - @blocks[number].start
}

pub fn Index.weight_of(self, number: Size) -> Size {
  entries.weight_of(@size_of(number), @blocks[number].count)
}

pub fn Index.heaviest_block(self) -> Size {
  var most: Size = 0
  for number in 0..@blocks.size { most = max(most, @weight_of(number)) }
  most
}

// The latest microsecond that has an entry.
pub fn Index.latest(self) -> Micros? { @blocks.max_by(block => block.latest)?.latest }

pub fn Index.jump_count(self) -> Size { @jumps.count }

// Adds a block's entries to the buffer, and returns the jumps at them. Fails unless it has the
// bytes that the first pass read.
pub fn Index.read(self, log: Log, number: Size, edit buffer: Buffer) -> List<Jump> {
  block = @blocks[number]
  (from, first) = (buffer.size, buffer.table.count)
  edit text = buffer.extend(@size_of(number))
  log.read(block.start, edit text)
  if crc.crc32c(0, text) != block.checksum { fail log.unusable(:changed) }

  var scanner = Scanner.new(log, block.line, block.first_reading)
  scanner.scan(edit buffer, from)
  scanner.finish(edit buffer)
  @jumps.jumps_in(buffer.spans().from(first + @headings_in(number)), block.start - from)
}
