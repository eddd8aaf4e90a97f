import ./instant { Instant }
import ./pools { Pool }

test "each entry that waits comes back unchanged, for its own slice" {
  count = 100
  var buffer = Buffer {}
  for at in 0..count { buffer.push(Instant { micros: at }, at + 1, "entry {at}\n") }

  jumps = [Jump { line: count, by: -1h }]
  block = Piece { source: 3, text: buffer.text, spans: buffer.spans(), jumps }

  // The first entry is due at once, and the rest just fit.
  limit = entries.weight_of(block.spans.from(1).text_size(), count - 1)
  var windows = Windows.new(limit), deposit = Deposit.new(), released = Waiting.new()
  with Spares = Pool.new(0) {
    deposit.add(block, List.filled_by(count, at => Run { from: at, to: at + 1, slice: at }))
  }

  for slice in 0..count {
    windows.exchange(slice, edit deposit, edit released)
    var unpacked = Buffer {}
    segments = released.unpack_loose(edit unpacked)
    expect unpacked.table.count == 1
    expect segments.map(each => each.piece(unpacked).entry(0)) == [block.entry(slice)]
  }
}
