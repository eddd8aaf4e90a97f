// Decides which entries `--match` keeps.

// With no texts, it keeps every entry.
pub data Search { texts: List<List<u8>> = [] }

pub fn Search.keeps_all(self) -> Bool { @texts.is_empty() }

// `entry` is all of an entry's lines. No text has a newline, so none is found across two of them.
pub fn Search.keeps(self, entry: [u8]) -> Bool {
  claim result == (@texts.size == 0 or any text in @texts { entry.contains(text) })

  @keeps_all() or @texts.any(text => entry.contains(text))
}

// No line that contains a text is lost, wherever it is in its entry.
pub proof fn keeps_every_mention(search: Search, entry: [u8], from: Int, to: Int, text: List<u8>) {
  require search.texts.has(text), 0 <= from <= to <= entry.size, entry[from..to].contains(text)
  claim search.keeps(entry)
}
