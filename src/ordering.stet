// Puts a slice's entries in order.
//
// Each entry is packed into one number, a ticket: its time within the slice, then its piece's place
// in order of source position, and then its own place in the piece. Sorting those is much faster
// than comparing keys.
part proofs/ordering

import cpu/simd512
import sorted/numbers
import ./entries { Key }
import ./instant { Instant, Micros }
import ./pieces { Piece, Strip }
import ./spans { Spans }

pub type Bits = Int where 0 <= it < 64

// The entries of a piece that belong to the slice, which is all of them if `strips` is none.
pub data Part { piece: Piece, strips: [Strip]? = none }

pub spec fn Part.has(self, at: Int) -> Bool {
  0 <= at < @piece.spans.count() and match @strips {
    some(strips) => any strip in strips { strip.from <= at < strip.to }
    none => true
  }
}

// A ticket's time is counted from the microsecond `first`. If it's exact it's in nanoseconds, and
// otherwise it's in microseconds, without the last `lost_bits`.
pub type Order {
  pub readonly parts: List<Part>,
  first: Micros,
  span_bits: Bits,
  place_bits: Bits,
  is_exact: Bool,
  lost_bits: Bits,
}
  claim are_in_source_order(@parts)
  claim every part in @parts {
    if part.strips is some(strips) { are_apart(strips) }
  }

  // Every entry's place fits in its ticket.
  claim @span_bits <= @place_bits and @parts.size <= 1 << (@place_bits - @span_bits)
  claim every part in @parts { part.piece.spans.count() <= 1 << @span_bits }

// The entries have to be from `start` up to `end`.
pub fn Order.new(take parts: List<Part>, start: Key, end: Key) -> Order {
  claim is_permutation(result.parts, (old parts).filter(part => part.strips?.size != 0))

  parts.retain(part => part.strips?.size != 0)
  parts.sort_by(part => (part.piece.source, part.piece.spans.lines[0]))
  if not is_in_source_order(parts) { panic("a slice has each entry once, in its log's order") }
  span_bits = bit_width(parts.map(part => part.piece.spans.count() - 1).max() else 0)
  place_bits = span_bits + bit_width(max(parts.size - 1, 0))
  spare_bits = 63 - place_bits - bit_width(end.time.micros - start.time.micros)
  Order {
    parts,
    first: start.time.micros,
    span_bits,
    place_bits,
    is_exact: spare_bits >= 10,
    lost_bits: max(-spare_bits, 0),
  }
}

// Tickets break ties by their places, so those have to be in order of source position.
fn is_in_source_order(parts: [Part]) -> Bool {
  claim if result { are_in_source_order(parts) }
  claim if result {
    every part in parts {
      if part.strips is some(strips) { are_apart(strips) }
    }
  }

  var last = (-1, 0)
  for number, Part { piece, strips } in parts {
    invariant every part in parts[..number] {
      every line in part.piece.spans.lines { (part.piece.source, line) <= last }
    }

    lines = piece.spans.lines
    if (piece.source, lines[0]) <= last or not are_rising(lines) { return false }
    if strips is some(all) and not strips_are_apart(all) { return false }
    last = (piece.source, lines[lines.size - 1])
  }

  true
}

simd fn are_rising(lines: [Size]) -> Bool {
  require not lines.is_empty()
  claim if result {
    every j in 0..lines.size {
      every i in 0..j { lines[i] < lines[j] }
    }
  }

  simd512.enable()
  (above, below) = (lines[..lines.size - 1], lines[1..])
  for at in 0..below.size {
    if below[at] <= above[at] { return false }
  }

  true
}

fn strips_are_apart(strips: [Strip]) -> Bool {
  claim if result { are_apart(strips) }

  var end = 0
  for strip in strips {
    if not (end <= strip.from <= strip.to) { return false }
    end = strip.to
  }

  true
}

spec fn are_apart(strips: [Strip]) -> Bool {
  every j in 0..strips.size {
    strips[j].from <= strips[j].to and every i in 0..j { strips[i].to <= strips[j].from }
  }
}

spec fn are_in_source_order(parts: [Part]) -> Bool {
  every q, later in parts {
    every j, line in later.piece.spans.lines {
      (every i in 0..j { later.piece.spans.lines[i] < line }) and every p in 0..q {
        every above in parts[p].piece.spans.lines {
          (parts[p].piece.source, above) < (later.piece.source, line)
        }
      }
    }
  }
}

pub fn bit_width(number: Int) -> Int {
  claim 0 <= result < 64 and number < 1 << result

  u64(number).bit_width()
}

pub inline fn Order.part_of(self, ticket: u64) -> Int {
  Int((ticket & ((u64(1) << @place_bits) - 1)) >> @span_bits)
}

pub inline fn Order.span_of(self, ticket: u64) -> Int { Int(ticket & ((u64(1) << @span_bits) - 1)) }

pub fn Order.key(self, ticket: u64) -> Key { @parts[@part_of(ticket)].piece.key(@span_of(ticket)) }

// A ticket's time is `time_of(ticket) - origin` nanoseconds after this microsecond. Returns none
// if the tickets don't tell.
pub fn Order.origin(self, micros: Int) -> Int? {
  if @is_exact { (micros - @first) * 1000 } else { none }
}

pub inline fn Order.time_of(self, ticket: u64) -> Int { Int(ticket >> @place_bits) }

// Writes the entries' tickets at the start of the list, in order, and returns how many there are.
pub fn Order.sort(self, edit tickets: List<u64>) -> Size {
  // There's a ticket for each of the slice's entries, and for nothing else.
  claim result <= tickets.size and @are_tickets(tickets[..result])

  // They're in the order of their full keys, and no key is there twice.
  claim @are_in_order(tickets[..result])

  count = @issue_all(edit tickets)
  @sort_issued(edit tickets[..count])
  count
}

pub spec fn Order.are_tickets(self, tickets: [u64]) -> Bool {
  (every ticket in tickets { @is_ticket(ticket) }) and every number, part in @parts {
    every at in 0..part.piece.spans.count() {
      if part.has(at) { @has_ticket(tickets, number, at) }
    }
  }
}

spec fn Order.has_ticket(self, tickets: [u64], number: Int, at: Int) -> Bool {
  any ticket in tickets { @part_of(ticket) == number and @span_of(ticket) == at }
}

// Whether a number names one of the slice's entries, and has that entry's time.
pub spec fn Order.is_ticket(self, ticket: u64) -> Bool {
  part = @parts.get(@part_of(ticket)) else return false
  (spans, at) = (part.piece.spans, @span_of(ticket))
  part.has(at) and @is_time_of(ticket >> @place_bits, spans.micros[at], spans.nanos[at])
}

// The same as `key`, but with a value for every number.
pub spec fn Order.key_of(self, ticket: u64) -> Key {
  if @parts.get(@part_of(ticket)) is some(part) and @span_of(ticket) < part.piece.spans.count() {
    @key(ticket)
  } else {
    Key { time: Instant { micros: 0 }, source: 0, line: 0 }
  }
}

pub spec fn Order.keys_of(self, tickets: [u64]) -> [Key] { tickets.map(ticket => @key_of(ticket)) }

pub spec fn Order.are_in_order(self, tickets: [u64]) -> Bool {
  every j in 0..tickets.size {
    every i in 0..j { @key_of(tickets[i]).is_before(@key_of(tickets[j])) }
  }
}

fn Order.issue_all(self, edit tickets: List<u64>) -> Size {
  claim result <= tickets.size and @are_tickets(tickets[..result])
  claim are_distinct(tickets[..result])

  var count: Size = 0
  for number, part in @parts {
    invariant count <= tickets.size and @are_issued(tickets[..count], number, 0)

    whole = [Strip { from: 0, to: part.piece.spans.count(), slice: 0 }]
    strips = part.strips else whole[..]
    for index, strip in strips {
      invariant @are_issued(
        tickets[..count],
        number,
        if index == 0 { 0 } else { strips[index - 1].to },
      )

      spec earlier = tickets[..count]
      spec reached = if index == 0 { 0 } else { strips[index - 1].to }
      end = count + strip.to - strip.from
      tickets.grow_to(end, 0)
      @issue_strip(number, strip, edit tickets[count..end])
      proof issues_on(self, earlier, tickets[count..end], number, reached, strip)
      count = end
    }
  }

  count
}

fn Order.issue_strip(self, number: Size, strip: Strip, edit tickets: [u64]) {
  require tickets.size == strip.to - strip.from
  claim strip.to <= @parts[number].piece.spans.count()
  claim every at, ticket in tickets {
    @part_of(ticket) == number
      and @span_of(ticket) == strip.from + at
      and if @parts[number].has(strip.from + at) { @is_ticket(ticket) }
  }

  spans = @parts[number].piece.spans.part(strip.from, strip.to)
  @issue(spans, (number << @span_bits) + strip.from, edit tickets)
  prove every at, ticket in tickets {
    @part_of(ticket) == number and @span_of(ticket) == strip.from + at
  } by {
    splits_place(ticket, number, strip.from + at, @span_bits, @place_bits)
  }
}

fn Order.sort_issued(self, edit tickets: [u64]) {
  proved require @are_tickets(tickets), are_distinct(tickets)
  claim @are_tickets(tickets) and @are_in_order(tickets)

  spec issued = tickets
  numbers.sort_u64s(edit tickets)
  proof still_tickets(self, issued, tickets)
  proof sorted_but_for_ties(self, tickets)
  if @is_exact { return }

  var from = 0
  while from < tickets.size {
    // Only tickets whose times tie can still be out of order.
    invariant @are_settled(tickets, from)

    to = end_of_ties(tickets, from, @place_bits)
    spec before = tickets
    @sort_in_full(edit tickets[from..to])
    proof still_tickets(self, before, tickets)
    proof settles_ties(self, before, tickets, from, to)
    from = to
  }
}

fn Order.sort_in_full(self, edit tickets: [u64]) {
  proved require are_distinct(tickets), every ticket in tickets { @is_ticket(ticket) }
  claim is_permutation(tickets, old tickets) and @are_in_order(tickets)

  if tickets.size > 1 { tickets.sort_with((a, b) => @key(a).is_before(@key(b))) }
  prove every ticket in tickets { @is_ticket(ticket) }
  prove every j in 0..tickets.size {
    every i in 0..j { @key_of(tickets[i]).is_before(@key_of(tickets[j])) }
  } by {
    keys_differ(self, tickets[i], tickets[j])
  }
}

spec fn are_distinct(tickets: [u64]) -> Bool {
  every j in 0..tickets.size {
    every i in 0..j { tickets[i] != tickets[j] }
  }
}

type ExactMicros = Int where 0 <= it < 1 << 53

simd fn Order.issue(self, spans: Spans, place: Size, edit tickets: [u64]) {
  require tickets.size == spans.micros.size
  proved require place + tickets.size <= 1 << @place_bits
  claim every at, ticket in tickets {
    @place_of(ticket) == place + at
      and @is_time_of(ticket >> @place_bits, spans.micros[at], spans.nanos[at])
  }

  simd512.enable()
  if @is_exact {
    for at in 0..tickets.size {
      micros: ExactMicros = spans.micros[at] - @first
      tickets[at] = u64(micros * 1000 + spans.nanos[at])
    }
  } else {
    for at in 0..tickets.size { tickets[at] = u64(spans.micros[at] - @first) >> @lost_bits }
  }

  // Vectors can't guard each shift, so all the times are tested together.
  spec times = tickets
  var all_bits: u64 = 0
  for at in 0..tickets.size {
    all_bits |= tickets[at]
    tickets[at] = (tickets[at] <<% @place_bits) | u64(place + at)
  }

  if all_bits.leading_zeros() < @place_bits { panic("a slice's times fit in its tickets") }
  prove every at, ticket in tickets {
    @place_of(ticket) == place + at and ticket >> @place_bits == times[at]
  } by {
    unpacks(times[at], all_bits, u64(place + at), @place_bits)
  }
}

spec fn Order.place_of(self, ticket: u64) -> Int { Int(ticket & ((u64(1) << @place_bits) - 1)) }

spec fn Order.is_time_of(self, time: Int, micros: Int, nanos: Int) -> Bool {
  micros >= @first
    and time
      == if @is_exact { (micros - @first) * 1000 + nanos } else { (micros - @first) >> @lost_bits }
}

// Returns the end of the tickets from `from` on whose times are too close for them to tell apart.
pub fn end_of_ties(tickets: [u64], from: Size, place_bits: Bits) -> Size {
  require from < tickets.size
  claim from < result <= tickets.size and are_ties(tickets, from, result, place_bits)

  var to = from + 1
  while to < tickets.size and tickets[to] >> place_bits == tickets[from] >> place_bits { to += 1 }

  to
}

spec fn are_ties(tickets: [u64], from: Int, to: Int, place_bits: Bits) -> Bool {
  (every i in from..to { tickets[i] >> place_bits == tickets[from] >> place_bits })
    and (to == tickets.size or tickets[to] >> place_bits != tickets[from] >> place_bits)
}
