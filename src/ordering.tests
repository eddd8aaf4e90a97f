import ./instant { Instant }
import ./spans { Table }

// Times that are far apart, and others that differ only in what a ticket may have to leave out.
table Era | micros: Int {
  ancient | -60_000_000_000_000_000
  past    | -10_000_000_000_000_000
  present | 0
  future  | 250_000_000_000_000_000
}

type Near = Int where 0 <= it <= 2
data Time { era: Era, micros: Near, nanos: Near }

// The pieces are made in the reverse of their source order.
test "a slice's entries come out in the order of their keys" (all: List<List<Time>>) {
  var tables = List<Table>(), keys = List<Key>(), line = 100_000
  for number, times in all {
    line -= times.size
    var table = Table {}
    for index, each in times {
      time = Instant { micros: each.era.micros + each.micros, nanos: each.nanos }
      table.begin_entry(time, line + index)
      keys.push(Key { time, source: number % 2, line: line + index })
    }

    tables.push(table)
  }

  keys.sort_with((a, b) => a.is_before(b))
  [first, ..] = keys else return
  strips =
    tables.map(table => List.filled_by(table.count, at => Strip { from: at, to: at + 1, slice: 0 }))
  var parts = List<Part>()
  for number, table in tables {
    piece = Piece { source: number % 2, text: [], spans: table.spans(), jumps: [] }
    parts.push(Part { piece, strips: strips[number] })
  }

  order = Order.new(parts, first, Key { ..keys[keys.size - 1], source: 2 })
  var tickets: List<u64> = [7]
  count = order.sort(edit tickets)
  expect tickets[..count].map(ticket => order.key(ticket)) == keys
}

fn table_at(lines: [Size]) -> Table {
  var table = Table {}
  for line in lines { table.begin_entry(Instant { micros: 0 }, line) }
  table
}

fn part_of_log(source: Size, table: Table, strips: [Strip]? = none) -> Part {
  Part { piece: Piece { source, text: [], spans: table.spans(), jumps: [] }, strips }
}

test "parts that have an entry twice, or out of its log's order, are noticed" {
  (low, high, jumbled) = (table_at([1, 2]), table_at([2, 3]), table_at([2, 1]))
  overlapping = [Strip { from: 0, to: 2, slice: 0 }, Strip { from: 1, to: 2, slice: 0 }]
  expect is_in_source_order([part_of_log(0, high), part_of_log(1, low)])
  expect not is_in_source_order([part_of_log(0, low), part_of_log(0, high)])
  expect not is_in_source_order([part_of_log(0, jumbled)])
  expect not is_in_source_order([part_of_log(0, low, overlapping[..])])
}
