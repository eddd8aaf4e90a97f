// Decides which entries `--match` keeps.

// With no texts, it keeps every entry.
pub data Search { texts: List<List<u8>> = [] }

pub fn Search.keeps_all(self) -> Bool { @texts.is_empty() }

// `entry` is all of an entry's lines. No text has a newline, so none is found across two of them.
pub fn Search.keeps(self, entry: [u8]) -> Bool {
  @keeps_all() or @texts.any(text => entry.contains(text))
}
