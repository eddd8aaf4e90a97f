// Keeps account of the entries that are written, and stops the run if one is out of order.
//
// Keys that always rise can't repeat. So a timeline that also has as many entries as the logs can't
// have lost one and doubled another.
import ./entries { Key, are_ascending }
import ./ordering { Order }

// Stands for a stretch of the timeline, which has these `keys`.
pub type Ledger {
  pub readonly count: Size = 0,
  ends: (Key, Key)? = none,
  pub readonly keys: ProofOnly<List<Key>> = proof_only([]),
}
  claim are_ascending(@keys) and @count == @keys.size
  claim match @ends {
    some((first, last)) => @keys.first() == first and @keys.last() == last
    none => @count == 0
  }

pub fn Ledger.new() -> Ledger {
  claim result.keys == []

  Ledger {}
}

pub fn Ledger.add(edit self, key: Key) {
  claim @keys == old @keys + [key]

  @append(Ledger { count: 1, ends: (key, key), keys: proof_only([key]) })
}

// Only the first of these has to be checked.
pub fn Ledger.add_all(edit self, order: Order, tickets: [u64]) {
  proved require order.are_in_order(tickets)
  claim @keys == old @keys + order.keys_of(tickets)

  if tickets.is_empty() { return }
  @append(Ledger {
    count: tickets.size,
    ends: (order.key(tickets[0]), order.key(tickets[tickets.size - 1])),
    keys: proof_only(order.keys_of(tickets)),
  })
}

pub fn Ledger.append(edit self, later: Ledger) {
  claim @keys == old @keys + later.keys

  if not @may_precede(later) {
    panic("the timeline should be in order, with no entry twice")
  }

  (first, last) = later.ends else return
  self = Ledger {
    count: @count + later.count,
    ends: (@ends?.0 else first, last),
    keys: proof_only(@keys + later.keys),
  }
}

fn Ledger.may_precede(self, later: Ledger) -> Bool {
  claim result == are_ascending(@keys + later.keys)

  (some((_, last)), some((next, _))) = (@ends, later.ends) else return true
  last.is_before(next)
}
