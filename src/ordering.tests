import ./instant { Instant }

// Times that are far apart, and others that differ only in what a ticket may have to leave out.
table Era | micros: Int {
  ancient | -60_000_000_000_000_000
  past    | -10_000_000_000_000_000
  present | 0
  future  | 250_000_000_000_000_000
}

type Near = Int where 0 <= it <= 2
data Time { era: Era, micros: Near, nanos: Near }

// The pieces are made in the reverse of their source order.
test "a slice's entries come out in the order of their keys" (all: List<List<Time>>) {
  var pieces = List<Piece>(), keys = List<Key>(), line = 100_000
  for number, times in all {
    line -= times.size
    var piece = Piece { source: number % 2 }
    for index, each in times {
      time = Instant { micros: each.era.micros + each.micros, nanos: each.nanos }
      piece.spans.push(Span { time, line: line + index, start: 0, end: 0 })
      keys.push(Key { time, source: piece.source, line: line + index })
    }

    pieces.push(piece)
  }

  keys.sort_with((a, b) => a.is_before(b))
  [first, ..] = keys else return
  order = Order.new(pieces, [])
  var tickets: List<u64> = [7]
  order.sort(first, Key { ..keys[keys.size - 1], source: 2 }, edit tickets)
  expect tickets.map(ticket => order.key(ticket)) == keys
}
