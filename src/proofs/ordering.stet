// Why tickets sort as their keys do.
part of ordering

spec fn low_bits(ticket: u64, bits: Bits) -> u64 { ticket & ((u64(1) << bits) - 1) }

proof fn splits_place(ticket: u64, number: Size, at: Size, span_bits: Bits, place_bits: Bits) {
  require span_bits <= place_bits, at < 1 << span_bits
  require low_bits(ticket, place_bits) == (number << span_bits) + at
  claim low_bits(ticket, place_bits) >> span_bits == number
  claim low_bits(ticket, span_bits) == at
}

proof fn unpacks(time: u64, most: u64, place: u64, bits: Bits) {
  require time <= most, most.leading_zeros() >= bits, place < 1 << bits
  claim ((time <<% bits) | place) >> bits == time by bits
  claim ((time <<% bits) | place) & ((u64(1) << bits) - 1) == place by bits
}

// Numbers compare as their fields do, from the highest down.
proof fn compares_fields(a: u64, b: u64, span_bits: Bits, place_bits: Bits) {
  require a < b, span_bits <= place_bits
  claim (a >> place_bits, low_bits(a, place_bits) >> span_bits, low_bits(a, span_bits))
    < (b >> place_bits, low_bits(b, place_bits) >> span_bits, low_bits(b, span_bits)) by bits
}

// A lower ticket has an earlier key, unless the two tie in times that aren't exact.
proof fn compares_keys(order: Order, a: u64, b: u64) {
  require order.is_ticket(a), order.is_ticket(b)
  claim if a <= b { a >> order.place_bits <= b >> order.place_bits }
  claim if a >> order.place_bits < b >> order.place_bits or (order.is_exact and a < b) {
    order.key_of(a).is_before(order.key_of(b))
  }

  if a < b { compares_fields(a, b, order.span_bits, order.place_bits) }
}

proof fn keys_differ(order: Order, a: u64, b: u64) {
  require order.is_ticket(a), order.is_ticket(b), a != b
  claim order.key_of(a) != order.key_of(b)

  compares_fields(min(a, b), max(a, b), order.span_bits, order.place_bits)
}

// Whether these are the tickets of just the entries above a place, with none twice.
spec fn Order.are_issued(self, tickets: [u64], number: Int, end: Int) -> Bool {
  (every ticket in tickets {
    @is_ticket(ticket) and (@part_of(ticket), @span_of(ticket)) < (number, end)
  })
    and are_distinct(tickets)
    and every p, part in @parts {
      every at in 0..part.piece.spans.count() {
        if part.has(at) and (p, at) < (number, end) { @has_ticket(tickets, p, at) }
      }
    }
}

proof fn issues_on(order: Order, earlier: [u64], more: [u64], number: Int, end: Int, strip: Strip) {
  require 0 <= number < order.parts.size, order.are_issued(earlier, number, end)
  require end <= strip.from, every at in end..strip.from { not order.parts[number].has(at) }
  require more.size == strip.to - strip.from
  require every at, ticket in more {
    order.is_ticket(ticket)
      and order.part_of(ticket) == number
      and order.span_of(ticket) == strip.from + at
  }

  claim order.are_issued(earlier + more, number, strip.to)

  prove every at in strip.from..strip.to { order.has_ticket(earlier + more, number, at) } by {
    prove (earlier + more)[earlier.size + at - strip.from] == more[at - strip.from]
  }
}

proof fn still_tickets(order: Order, before: [u64], after: [u64]) {
  require order.are_tickets(before), are_distinct(before), is_permutation(after, before)
  claim order.are_tickets(after) and are_distinct(after)
}

// Whether the tickets are in order of their times, and those above `end` are in their final places.
spec fn Order.are_settled(self, tickets: [u64], end: Int) -> Bool {
  every j in 0..tickets.size {
    every i in 0..j {
      tickets[i] >> @place_bits <= tickets[j] >> @place_bits
        and if i < end { @key_of(tickets[i]).is_before(@key_of(tickets[j])) }
    }
  }
}

proof fn sorted_but_for_ties(order: Order, tickets: [u64]) {
  require every ticket in tickets { order.is_ticket(ticket) }
  require are_distinct(tickets), every i in 1..tickets.size { tickets[i - 1] <= tickets[i] }
  claim order.are_settled(tickets, if order.is_exact { tickets.size } else { 0 })

  prove every j in 0..tickets.size {
    every i in 0..j { tickets[i] < tickets[j] }
  }

  prove every j in 0..tickets.size {
    every i in 0..j {
      tickets[i] >> order.place_bits <= tickets[j] >> order.place_bits
        and if order.is_exact { order.key_of(tickets[i]).is_before(order.key_of(tickets[j])) }
    }
  } by {
    compares_keys(order, tickets[i], tickets[j])
  }
}

proof fn settles_ties(order: Order, before: [u64], after: [u64], from: Int, to: Int) {
  require 0 <= from < to <= before.size, after.size == before.size
  require every ticket in after { order.is_ticket(ticket) }
  require order.are_settled(before, from), are_ties(before, from, to, order.place_bits)
  require after[..from] == before[..from], after[to..] == before[to..]
  require is_permutation(after[from..to], before[from..to]), order.are_in_order(after[from..to])
  claim order.are_settled(after, to)

  prove every j in from..after.size {
    every i in from..min(j, to) { order.key_of(after[i]).is_before(order.key_of(after[j])) }
  }
}
