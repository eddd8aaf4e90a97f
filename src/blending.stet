// Merges a slice's own entries with the stragglers that belong among them.
//
// A straggler that's above its block's floor has a ticket too, and is written just by that.
import ./entries { Entry, Key }
import ./ordering { Order }
import ./timeline { Sheet, Writer }

// Writes the stragglers, and the entries from ticket `done` on that come before the last of them.
pub fn add_all(
  stragglers: [Entry],
  sheet: Sheet,
  tickets: [u64],
  edit done: Size,
  edit writer: Writer,
) {
  proved require sheet.order.are_in_order(tickets), done <= tickets.size

  // No entry is lost, and none is made up.
  claim if succeeds {
    done <= tickets.size and every key: Key {
      is_due(key, sheet, tickets[done..], writer)
        == (is_due(key, sheet, tickets[old done..], old writer)
          or any entry in stragglers { entry.key == key })
    }
  }

  for at, straggler in stragglers {
    invariant done <= tickets.size and every key: Key {
      is_due(key, sheet, tickets[done..], writer)
        == (is_due(key, sheet, tickets[old done..], old writer)
          or any entry in stragglers[..at] { entry.key == key })
    }

    done += add(straggler, sheet, tickets[done..], edit writer)
  }
}

// Whether an entry has been written, or has one of the tickets that are left.
pub spec fn is_due(key: Key, sheet: Sheet, left: [u64], writer: Writer) -> Bool {
  writer.ledger.keys.has(key) or sheet.order.keys_of(left).has(key)
}

// Writes the entries that come before a straggler, and then that. Returns how many came before.
fn add(straggler: Entry, sheet: Sheet, tickets: [u64], edit writer: Writer) -> Size {
  proved require sheet.order.are_in_order(tickets)
  claim if succeeds {
    keys = sheet.order.keys_of(tickets)
    own = if keys.has(straggler.key) { [] } else { [straggler.key] }
    result <= keys.size
      and (every at, key in keys { key.is_before(straggler.key) == (at < result) })
      and writer.ledger.keys == old writer.ledger.keys + keys[..result] + own
  }

  count = count_before(sheet.order, tickets, straggler.key)
  writer.add_all(sheet, tickets[..count])
  if count == tickets.size or sheet.order.key(tickets[count]) != straggler.key {
    writer.add(straggler.key, straggler.text, straggler.jump)
  }

  count
}

fn count_before(order: Order, tickets: [u64], key: Key) -> Size {
  proved require order.are_in_order(tickets)
  claim result <= tickets.size
  claim every at, ticket in tickets { order.key_of(ticket).is_before(key) == (at < result) }

  // Stragglers often come in a row.
  if tickets.is_empty() or not order.key(tickets[0]).is_before(key) { return 0 }
  tickets.partition_point(ticket => order.key(ticket).is_before(key))
}
