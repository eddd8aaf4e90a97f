// Entries for the tests of several modules.
import ./entries { Entry, Key }
import ./instant { Instant }

// Makes a log's entries from their times. Their sizes vary, and each has its own text.
pub fn entries_at(times: [u8]) -> List<Entry> {
  List.filled_by(times.size, index => Entry {
    key: Key { time: Instant { micros: times[index] }, source: 0, line: index + 1 },
    text: "entry {index}\n".repeat(1 + index % 7).into_bytes(),
  })
}

// How far an entry strays: the weight of the entries above it in its log that have later times.
pub fn exact_distance(log: [Entry], index: Size) -> Int {
  micros = log[index].key.time.micros
  log[..index].sum(above => if above.key.time.micros > micros { above.weight() } else { 0 })
}
