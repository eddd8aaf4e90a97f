// Puts a slice's entries in order.
//
// Each entry is packed into one number, a ticket: its time within the slice, then its piece's place
// in order of source position, and then its own place in the piece. Sorting those is much faster
// than comparing keys.
import cpu/simd512
import sorted/numbers
import ./entries { Key }
import ./instant { Micros }
import ./pieces { Piece, Run }
import ./spans { Spans }

pub type Bits = Int where 0 <= it < 64

// The entries of a piece that belong to the slice, which is all of them if `runs` is none.
pub data Part { piece: Piece, runs: [Run]? = none }

// A ticket's time is counted from the microsecond `first`. If it's exact it's in nanoseconds, and
// otherwise it's in microseconds, without the last `lost_bits`.
pub type Order {
  pub readonly parts: List<Part>,
  first: Micros,
  span_bits: Bits,
  place_bits: Bits,
  is_exact: Bool,
  lost_bits: Bits,
}

// The entries have to be from `start` up to `end`.
pub fn Order.new(take parts: List<Part>, start: Key, end: Key) -> Order {
  parts.retain(part => part.runs?.size != 0)
  parts.sort_by(part => (part.piece.source, part.piece.spans.lines[0]))
  span_bits = bit_width(parts.map(part => part.piece.spans.count() - 1).max() else 0)
  place_bits = span_bits + bit_width(max(parts.size - 1, 0))
  spare_bits = 63 - place_bits - bit_width(end.time.micros - start.time.micros)
  Order {
    parts,
    first: start.time.micros,
    span_bits,
    place_bits,
    is_exact: spare_bits >= 10,
    lost_bits: max(-spare_bits, 0),
  }
}

pub fn bit_width(number: Int) -> Int { u64(number).bit_width() }

pub inline fn Order.part_of(self, ticket: u64) -> Int {
  Int((ticket & ((u64(1) << @place_bits) - 1)) >> @span_bits)
}

pub inline fn Order.span_of(self, ticket: u64) -> Int { Int(ticket & ((u64(1) << @span_bits) - 1)) }

pub fn Order.key(self, ticket: u64) -> Key { @parts[@part_of(ticket)].piece.key(@span_of(ticket)) }

// A ticket's time is `time_of(ticket) - origin` nanoseconds after this microsecond. Returns none
// if the tickets don't tell.
pub fn Order.origin(self, micros: Int) -> Int? {
  if @is_exact { (micros - @first) * 1000 } else { none }
}

pub inline fn Order.time_of(self, ticket: u64) -> Int { Int(ticket >> @place_bits) }

// Writes the entries' tickets at the start of the list, in order, and returns how many there are.
pub fn Order.sort(self, edit tickets: List<u64>) -> Size {
  var count = 0
  for number, part in @parts {
    whole = [Run { from: 0, to: part.piece.spans.count(), slice: 0 }]
    for run in part.runs else whole[..] {
      end = count + run.to - run.from
      tickets.grow_to(end, 0)
      place = (number << @span_bits) + run.from
      @issue(part.piece.spans.part(run.from, run.to), place, edit tickets[count..end])
      count = end
    }
  }

  numbers.sort_u64s(edit tickets[..count])
  if not @is_exact {
    sort_ties(edit tickets[..count], @place_bits, (a, b) => @key(a).is_before(@key(b)))
  }

  count
}

type ExactMicros = Int where 0 <= it < 1 << 53

simd fn Order.issue(self, spans: Spans, place: Size, edit tickets: [u64]) {
  require tickets.size == spans.micros.size

  simd512.enable()
  if @is_exact {
    for at in 0..tickets.size {
      micros: ExactMicros = spans.micros[at] - @first
      tickets[at] = u64(micros * 1000 + spans.nanos[at])
    }
  } else {
    for at in 0..tickets.size { tickets[at] = u64(spans.micros[at] - @first) >> @lost_bits }
  }

  // Vectors can't guard each shift, so all the times are tested together.
  var all_bits: u64 = 0
  for at in 0..tickets.size {
    all_bits |= tickets[at]
    tickets[at] = (tickets[at] <<% @place_bits) | u64(place + at)
  }

  if all_bits.leading_zeros() < @place_bits { panic("a slice's times fit in its tickets") }
}

// Sorts tickets whose times are too close for them to tell apart, by comparing them in full.
pub fn sort_ties(edit tickets: [u64], place_bits: Bits, is_before: fn(u64, u64) -> Bool) {
  var from = 0
  for to in 1..=tickets.size {
    if to == tickets.size or tickets[to] >> place_bits != tickets[from] >> place_bits {
      if to - from > 1 { tickets[from..to].sort_with(is_before) }
      from = to
    }
  }
}
