import ./instant { Instant }
import ./spans { Table }

// Times that are far apart, and others that differ only in what a ticket may have to leave out.
table Era | micros: Int {
  ancient | -60_000_000_000_000_000
  past    | -10_000_000_000_000_000
  present | 0
  future  | 250_000_000_000_000_000
}

type Near = Int where 0 <= it <= 2
data Time { era: Era, micros: Near, nanos: Near }

// The pieces are made in the reverse of their source order.
test "a slice's entries come out in the order of their keys" (all: List<List<Time>>) {
  var tables = List<Table>(), keys = List<Key>(), line = 100_000
  for number, times in all {
    line -= times.size
    var table = Table {}
    for index, each in times {
      time = Instant { micros: each.era.micros + each.micros, nanos: each.nanos }
      table.begin_entry(time, line + index)
      keys.push(Key { time, source: number % 2, line: line + index })
    }

    tables.push(table)
  }

  keys.sort_with((a, b) => a.is_before(b))
  [first, ..] = keys else return
  runs =
    tables.map(table => List.filled_by(table.count, at => Run { from: at, to: at + 1, slice: 0 }))
  var parts = List<Part>()
  for number, table in tables {
    piece = Piece { source: number % 2, text: [], spans: table.spans(), jumps: [] }
    parts.push(Part { piece, runs: runs[number] })
  }

  order = Order.new(parts, first, Key { ..keys[keys.size - 1], source: 2 })
  var tickets: List<u64> = [7]
  count = order.sort(edit tickets)
  expect tickets[..count].map(ticket => order.key(ticket)) == keys
}
