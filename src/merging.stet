// Merges ordered streams of entries into one.
part proofs/merging

import ./entries { Entry, Key, is_in_order }

type Head { entry: Entry, stream: Size }

fn comes_first(a: Head, b: Head) -> Bool { a.entry.key.is_before(b.entry.key) }

// Holds the first entry of each stream that has one. The caller keeps the streams, and passes in
// their entries.
pub type Merge { heads: Heap<Head> = Heap() }
  claim is_heap(@heads.items(), comes_first)

pub fn Merge.new() -> Merge { Merge {} }

pub fn Merge.add_stream(edit self, stream: Size, take first: Entry?) {
  if take first is some(entry) { @heads.push(Head { entry, stream }, comes_first) }
}

pub fn Merge.first_key(self) -> Key? { @heads.peek()?.entry.key }

pub fn Merge.first_stream(self) -> Size? { @heads.peek()?.stream }

// Removes the first entry. `next` is the one after it in its stream.
pub fn Merge.advance(edit self, take next: Entry?) -> Entry {
  claim result.key == (old self).first_key()
  claim (old @heads.items()).first() is some(top)
    and result == top.entry
    and (every head in old @heads.items() { not comes_first(head, top) })
    and is_permutation(@heads.items() + [top], old @heads.items() + heads_of(old next, top.stream))

  stream = @first_stream() else panic("there's an entry")
  first = match take next {
    some(entry) => @heads.replace_first(Head { entry, stream }, comes_first)
    none => @heads.pop(comes_first) else panic("there's an entry")
  }

  first.entry
}

spec fn heads_of(next: Entry?, stream: Size) -> [Head] {
  if next is some(entry) { [Head { entry, stream }] } else { [] }
}
