// Entries, and their order in the timeline.
import ./instant { Instant }

// `source` is the log's place on the command line, and `line` is the entry's first line.
pub data Key { time: Instant, source: Size, line: Size }

pub fn Key.is_before(self, other: Key) -> Bool {
  claim result
    == ((@time.micros, @time.nanos, @source, @line)
      < (other.time.micros, other.time.nanos, other.source, other.line))

  if @time != other.time { return @time.is_before(other.time) }
  if @source != other.source { @source < other.source } else { @line < other.line }
}

// Whether each key is before all those after it, so that none is there twice.
pub spec fn are_ascending(keys: [Key]) -> Bool {
  every later in 0..keys.size {
    every earlier in 0..later { keys[earlier].is_before(keys[later]) }
  }
}

// `text` is all of the entry's lines, with their line endings. `jump` is how far the log's clock
// seems to have jumped just before it, or 0s.
pub data Entry { key: Key, text: List<u8>, jump: Duration = 0s }

pub spec fn is_in_order(all: [Entry]) -> Bool { all.sorted((a, b) => a.key.is_before(b.key)) }

// An entry's full key and its text, in whichever form they're kept.
pub spec data Whole { micros: Int, nanos: Int, source: Int, line: Int, text: List<u8> }

pub spec fn whole(key: Key, text: [u8]) -> Whole {
  Whole { micros: key.time.micros, nanos: key.time.nanos, source: key.source, line: key.line, text }
}

// What holding an entry costs beyond its text: its record, spare room in the list that has it, and
// the allocator's rounding.
pub const overhead_bytes = 128

// The memory that entries with this much text in all are counted as taking.
pub fn weight_of(text_size: Size, count: Size = 1) -> Size { text_size + count * overhead_bytes }

pub fn Entry.weight(self) -> Size { weight_of(@text.size) }

pub spec fn total_weight(all: [Whole]) -> Int { all.sum(entry => entry.text.size + overhead_bytes) }
