// Entries that are packed into bytes, for the windows and the side sort.
//
// A record is a header of 64-bit words, and then the entry's text.
part proofs/records

import ./entries { Key, Whole, whole }
import ./instant { Instant }

// A block is known by its first line.
type Word = size | source | block_line | micros | nanos | line | jump
pub const header_bytes = 7 * 8

fn word(record: [u8], which: Word) -> Int { Int.wrap(record.load_le64(8 * Int(which))) }

// The size of the record that these bytes begin with.
pub fn size_of(record: [u8]) -> Size { header_bytes + word(record, :size) }

pub fn key(record: [u8]) -> Key {
  require record.size >= header_bytes
  claim whole(result, text(record)) == decoded(record)

  time = Instant { micros: word(record, :micros), nanos: word(record, :nanos) }
  Key { time, source: word(record, :source), line: word(record, :line) }
}

pub fn text(record: [u8]) -> [u8] { record[header_bytes..] }

pub fn jump(record: [u8]) -> Duration { word(record, :jump) * 1us }

pub fn block_line(record: [u8]) -> Size { word(record, :block_line) }

spec fn field(record: [u8], which: Word) -> Int {
  if record.size < header_bytes { 0 } else { Int.wrap(record.load_le64(8 * Int(which))) }
}

pub spec fn is_record(bytes: [u8]) -> Bool {
  bytes.size >= header_bytes and bytes.size == header_bytes + field(bytes, :size)
}

pub spec fn decoded(record: [u8]) -> Whole {
  Whole {
    micros: field(record, :micros),
    nanos: field(record, :nanos),
    source: field(record, :source),
    line: field(record, :line),
    text: record[min(header_bytes, record.size)..],
  }
}

// Records that follow one another in `bytes`.
pub type Records {
  pub readonly bytes: List<u8> = [],
  pub readonly each: ProofOnly<List<List<u8>>> = proof_only([]),
}
  claim @bytes == @each.flat_map(record => record)
  claim every record in @each { is_record(record) }

pub fn Records.new() -> Records {
  claim result.each == []

  Records {}
}

pub spec fn Records.entries(self) -> [Whole] { @each.map(record => decoded(record)) }

pub fn Records.add(edit self, key: Key, text: [u8], jump: Duration, block_line: Size = 0) {
  claim @entries() == old @entries() + [whole(key, text)]

  spec start = @bytes.size
  header = [
    text.size,
    key.source,
    block_line,
    key.time.micros,
    key.time.nanos,
    key.line,
    jump.micros(),
  ]
  put_header(header, edit @bytes)
  spec head = @bytes[start..]
  @bytes.extend(text)
  @each = proof_only(@each + [head + text])
}

inline fn put_header(words: [Int; 7], edit bytes: List<u8>) {
  claim bytes.size == old bytes.size + header_bytes and bytes[..old bytes.size] == old bytes
  claim every at in 0..7 {
    Int.wrap(bytes[old bytes.size..].load_le64(8 * at)) == words[at]
  }

  for done, value in words {
    invariant bytes.size == old bytes.size + 8 * done and bytes[..old bytes.size] == old bytes

    bytes.put_le_i64(value)
  }
}

// Takes only as much more room as the record needs.
pub fn Records.add_copy(edit self, record: [u8]) {
  proved require is_record(record)
  claim @entries() == old @entries() + [decoded(record)]

  @bytes.reserve_exact(record.size)
  @bytes.extend(record)
  @each = proof_only(@each + [record])
}

// Keeps the memory, and makes sure that it has this much room.
pub fn Records.clear(edit self, room: Size = 0) {
  claim @each == []

  @bytes.clear()
  @bytes.reserve_exact(room)
  @each = proof_only([])
}

// Whether the first `count` records end at `offset`.
pub spec fn Records.is_place(self, offset: Int, count: Int) -> Bool {
  0 <= count <= @each.size and offset == @each[..count].flat_map(record => record).size
}

// Returns the record at `offset`, which has `count` above it, or none at the end.
pub fn Records.at(self, offset: Size, count: ProofOnly<Int>) -> [u8]? {
  proved require @is_place(offset, count)
  claim (result is none) == (count == @each.size)
  claim if result is some(record) {
    record == @each[count] and @is_place(offset + record.size, count + 1)
  }

  proof splits_at(@each, count)
  if offset == @bytes.size { return none }
  @bytes[offset..offset + size_of(@bytes[offset..])]
}
