// Puts a slice's entries in order.
//
// Each entry is packed into one number, a ticket: its time within the slice, then its piece's place
// in order of source position, and then its own place in the piece. Sorting those is much faster
// than comparing keys.
import sorted/numbers
import ./entries { Key }
import ./pieces { Piece }
import ./spans { Span }

type Bits = Int where 0 <= it < 64

pub type Order { pub readonly pieces: List<read Piece>, span_bits: Bits, place_bits: Bits }

pub fn Order.new(loaded: [Piece], released: [Piece]) -> Order {
  var pieces = List<read Piece>()
  for piece in loaded {
    if not piece.spans.is_empty() { pieces.push(piece) }
  }

  for piece in released { pieces.push(piece) }
  pieces.sort_by(piece => (piece.source, piece.spans[0].line))
  span_bits = bit_width(pieces.map(piece => piece.spans.size - 1).max() else 0)
  Order { pieces, span_bits, place_bits: span_bits + bit_width(max(pieces.size - 1, 0)) }
}

fn bit_width(number: Int) -> Int { u64(number).bit_width() }

pub inline fn Order.piece_of(self, ticket: u64) -> Int {
  Int((ticket & ((u64(1) << @place_bits) - 1)) >> @span_bits)
}

pub inline fn Order.span_of(self, ticket: u64) -> Int { Int(ticket & ((u64(1) << @span_bits) - 1)) }

pub fn Order.key(self, ticket: u64) -> Key {
  piece = @pieces[@piece_of(ticket)]
  piece.key(piece.spans[@span_of(ticket)])
}

// Replaces `tickets` with those of the entries, in order. They're all from `start` up to `end`.
pub fn Order.sort(self, start: Key, end: Key, edit tickets: List<u64>) {
  first = start.time.micros
  excess_bits = bit_width(end.time.micros - first) + 10 + @place_bits - 63
  if excess_bits <= 0 {
    @issue(edit tickets, span => (span.time.micros - first) * 1000 + span.time.nanos)
    numbers.sort_u64s(edit tickets)
  } else {
    // The slice is too long for exact times, so close ones are compared by their keys afterward.
    shift: Bits = max(excess_bits - 10, 0)
    @issue(edit tickets, span => (span.time.micros - first) >> shift)
    numbers.sort_u64s(edit tickets)
    @sort_ties(edit tickets)
  }
}

inline fn Order.issue(self, edit tickets: List<u64>, time_of: fn(Span) -> Int) {
  tickets.clear()
  for number, piece in @pieces {
    place = u64(number) << @span_bits
    for index, span in piece.spans {
      tickets.push((u64(time_of(span)) << @place_bits) | place | u64(index))
    }
  }
}

fn Order.sort_ties(self, edit tickets: [u64]) {
  var from = 0
  for to in 1..=tickets.size {
    if to == tickets.size or tickets[to] >> @place_bits != tickets[from] >> @place_bits {
      if to - from > 1 {
        tickets[from..to].sort_with((a, b) => @key(a).is_before(@key(b)))
      }

      from = to
    }
  }
}
