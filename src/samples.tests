// Entries for the tests of several modules.
import ./entries { Entry, Key }
import ./instant { Instant }

// Makes a log's entries from their times. Their sizes vary, and each has its own text.
pub fn entries_at(times: [u8]) -> List<Entry> {
  List.filled_by(times.size, index => Entry {
    key: Key { time: Instant { micros: times[index] }, source: 0, line: index + 1 },
    text: "entry {index}\n".repeat(1 + index % 7).into_bytes(),
  })
}
