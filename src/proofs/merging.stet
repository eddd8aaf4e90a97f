// States what a merge does, by running one on streams that are in memory.
part of merging

pub fn merged(streams: [List<Entry>]) -> List<Entry> {
  // Each entry comes out once, and unchanged.
  claim every entry: Entry { result.count_of(entry) == copies_in(streams, entry) }

  // They come out in order if each stream was.
  claim if streams.all(stream => is_in_order(stream)) { is_in_order(result) }

  var left = copy streams, output = List<Entry>(), merge = Merge.new()
  for number in 0..streams.size {
    invariant left.size == streams.size and merge.has_heads(left, number)

    invariant if streams.all(stream => is_in_order(stream)) { merge.leads(left) }

    merge.add_stream(number, pull(edit left[number]))
  }

  while merge.first_stream() is some(number) {
    invariant merge.has_heads(left, left.size)
    invariant every each: Entry {
      output.count_of(each) + merge.copies(each) + copies_in(left, each) == copies_in(streams, each)
    }

    invariant if streams.all(stream => is_in_order(stream)) {
      is_in_order(output) and merge.leads(left) and every out in output {
        every head in merge.heads.items() { not head.entry.key.is_before(out.key) }
      }
    }

    spec (earlier, had) = (merge, left)
    output.push(merge.advance(pull(edit left[number])))
    proof moves_on(earlier, had, merge, left, had[number].first())
  }

  output
}

fn pull(edit stream: List<Entry>) -> Entry? {
  if stream.is_empty() { none } else { stream.remove(0) }
}

spec fn copies_in(streams: [List<Entry>], entry: Entry) -> Int {
  streams.sum(stream => stream.count_of(entry))
}

spec fn Merge.copies(self, entry: Entry) -> Int {
  @heads.items().count(head => head.entry == entry)
}

// Whether each of the first `count` streams has one head, unless it has ended.
spec fn Merge.has_heads(self, left: [List<Entry>], count: Int) -> Bool {
  (every head in @heads.items() { head.stream < count }) and every number, stream in left {
    if number < count and stream.size > 0 {
      any head in @heads.items() { head.stream == number }
    }
  }
}

// Whether each head comes before the rest of its stream, which is in order.
spec fn Merge.leads(self, left: [List<Entry>]) -> Bool {
  every number, stream in left {
    is_in_order(stream) and every head in @heads.items() {
      if head.stream == number {
        every entry in stream { not entry.key.is_before(head.entry.key) }
      }
    }
  }
}

proof fn moves_on(
  earlier: Merge,
  had: [List<Entry>],
  merge: Merge,
  left: [List<Entry>],
  next: Entry?,
) {
  require earlier.heads.size > 0, earlier.has_heads(had, had.size)

  spec top = earlier.heads.items()[0]

  require is_permutation(
    merge.heads.items() + [top],
    earlier.heads.items() + heads_of(next, top.stream),
  )
  require every head in earlier.heads.items() { not comes_first(head, top) }
  require next == had[top.stream].first()
  require left == had.with_item_at(top.stream, had[top.stream][min(1, had[top.stream].size)..])

  claim every each: Entry {
    Int(each == top.entry) + merge.copies(each) + copies_in(left, each)
      == earlier.copies(each) + copies_in(had, each)
  }

  claim if earlier.leads(had) {
    merge.leads(left) and every head in merge.heads.items() { not comes_first(head, top) }
  }

  prove every head in merge.heads.items() {
    earlier.heads.items().has(head) or (next == head.entry and head.stream == top.stream)
  }
}
