import ./entries { Entry }
import ./instant { Instant }
import ./pools { Pool }

test "when a whole window waits for one slice, most of it comes back in bundles" {
  count = 3 * pages_per_bundle * page_bytes / 1000
  var windows = Windows.new(1 << 30), deposit = Deposit.new(), released = Waiting.new()
  var expected = List<Entry>()
  for first in 1..count by 3 {
    var buffer = Buffer {}
    for line in first..first + 3 {
      buffer.push(Instant { micros: line }, line, "{line}\n".pad_start(300))
    }

    jumps = [Jump { line: first + 1, by: 1h }]
    block = Piece { source: first % 2, text: buffer.text, spans: buffer.spans(), jumps }
    with Spares = Pool.new(0) { deposit.add(block, [Strip { from: 0, to: 3, slice: 1 }]) }
    for at in 0..3 { expected.push(block.entry(at)) }
    windows.exchange(0, edit deposit, edit released)
  }

  windows.exchange(1, edit deposit, edit released)
  var rest = Buffer {}, found = List<Entry>()
  for bundle in released.bundles { found.append(entries_in(bundle.segments, bundle.buffer)) }
  expect found.size > count / 2
  segments = released.unpack_loose(edit rest)
  expect found + entries_in(segments, rest) == expected
}

fn entries_in(segments: [Segment], buffer: Buffer) -> List<Entry> {
  segments.flat_map(segment => {
    List.filled_by(segment.to - segment.from, at => segment.piece(buffer).entry(at))
  })
}

test "each entry that waits comes back unchanged, for its own slice" {
  count = 100
  var buffer = Buffer {}
  for at in 0..count { buffer.push(Instant { micros: at }, at + 1, "entry {at}\n") }

  jumps = [Jump { line: count, by: -1h }]
  block = Piece { source: 3, text: buffer.text, spans: buffer.spans(), jumps }

  // The first entry is due at once, and the rest just fit.
  limit = entries.weight_of(block.spans.from(1).text_size(), count - 1)
  var windows = Windows.new(limit), deposit = Deposit.new(), released = Waiting.new()
  with Spares = Pool.new(0) {
    deposit.add(block, List.filled_by(count, at => Strip { from: at, to: at + 1, slice: at }))
  }

  for slice in 0..count {
    windows.exchange(slice, edit deposit, edit released)
    var unpacked = Buffer {}
    segments = released.unpack_loose(edit unpacked)
    expect unpacked.table.count == 1
    expect segments.map(each => each.piece(unpacked).entry(0)) == [block.entry(slice)]
  }
}
