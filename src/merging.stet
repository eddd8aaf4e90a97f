// Merges ordered streams of entries into one.
import ./entries { Entry, Key }

type Head { entry: Entry, stream: Size }

fn comes_first(a: Head, b: Head) -> Bool { a.entry.key.is_before(b.entry.key) }

// Holds the first entry of each stream that has one. The caller keeps the streams, and passes a
// function that pulls the next entry from the stream with a given number.
pub type Merge { heads: Heap<Head> }

pub fn start<E>(stream_count: Size, pull: fn(Size) -> Entry? fails E) -> Merge {
  var heads = Heap<Head>()
  for stream in 0..stream_count {
    if pull(stream) is some(entry) { heads.push(Head { entry, stream }, comes_first) }
  }

  Merge { heads }
}

pub fn Merge.first_key(self) -> Key? { @heads.peek()?.entry.key }

pub fn Merge.next<E>(edit self, pull: fn(Size) -> Entry? fails E) -> Entry? {
  stream = (try @heads.peek()).stream
  first = if pull(stream) is some(entry) {
    @heads.replace_first(Head { entry, stream }, comes_first)
  } else {
    try @heads.pop(comes_first)
  }

  first.entry
}
