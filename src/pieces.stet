// The entries that have been read, and the windows in which they wait for their slices.
//
// A log's window holds the entries that were read before their slice began. They all come above
// some entry that's due already and isn't a straggler, or else share its block. So they weigh no
// more than the window's capacity and one block, and usually far less.
import ./entries { Entry, Key }
import ./instant { Instant }
import ./jumps { Jump }
import ./slices { Plan }
import ./spans { Span }

// Some of one block's entries, in the log's order, with the clock jumps at them.
pub data Piece {
  source: Size = 0,
  text: List<u8> = [],
  spans: List<Span> = [],
  jumps: List<Jump> = [],
}

pub fn Piece.key(self, span: Span) -> Key {
  Key { time: span.time, source: @source, line: span.line }
}

// How far the clock jumped just before an entry, or 0s.
pub fn Piece.jump(self, span: Span) -> Duration {
  jump = @jumps.get(@jumps.partition_point(each => each.line < span.line)) else return 0s
  if jump.line == span.line { jump.by } else { 0s }
}

pub fn Piece.entry(self, span: Span) -> Entry {
  Entry { key: @key(span), text: @text[span.start..span.end], jump: @jump(span) }
}

// Gives a log's last entry its newline, in the padding after a block that has just been read.
pub fn Piece.end_last_line(edit self) {
  edit last = @spans[@spans.size - 1]
  if @text[last.end - 1] != '\n' {
    @text[last.end] = '\n'
    last.end += 1
  }
}

// A piece that waits for a later slice.
pub data Parcel { slice: Size, piece: Piece }

type Early { slice: Size, span: Span }

// Keeps the entries that belong to `slice`, and moves those of later slices into parcels. What's
// below the block's floor is dropped, since the side sort has it.
pub fn Piece.keep_slice(
  edit self,
  floor: Instant,
  plan: Plan,
  slice: Size,
  edit parcels: List<Parcel>,
) {
  end = plan.end(slice)
  var kept = @spans.find_where(
    span => span.time.is_before(floor) or span.time.micros >= end.time.micros
  ) else return
  var early = List<Early>(), guess = slice
  early.reserve(@spans.size - kept)
  for index in kept..@spans.size {
    span = copy @spans[index]
    if span.time.is_before(floor) { continue }
    if @key(span).is_before(end) {
      @spans[kept] = span
      kept += 1
    } else {
      guess = plan.slice_of(@key(span), guess)
      early.push(Early { slice: guess, span })
    }
  }

  @spans.truncate(kept)
  if not early.is_sorted_by(each => each.slice) { early.sort_by_int(each => each.slice) }
  for group in early.chunks_by(each => each.slice) {
    parcels.push(Parcel { slice: group[0].slice, piece: @copy_out(group) })
  }
}

// Copies the text of entries that are side by side all at once.
fn Piece.copy_out(self, chosen: [Early]) -> Piece {
  var part = Piece { source: @source }
  part.text.reserve_exact(chosen.sum(each => each.span.end - each.span.start))
  part.spans.reserve_exact(chosen.size)
  var from = chosen[0].span.start, to = from
  for Early { span, .. } in chosen {
    if span.start != to {
      part.text.extend(@text[from..to])
      from = span.start
    }

    to = span.end
    part.spans.push(Span {
      ..span,
      start: part.text.size + span.start - from,
      end: part.text.size + to - from,
    })
  }

  part.text.extend(@text[from..to])
  if not @jumps.is_empty() {
    part.jumps = part.spans
      .map(span => Jump { line: span.line, by: @jump(span) })
      .into_filtered(jump => jump.by != 0s)
  }

  part
}

// The windows of all the logs, filed by the slice that each piece waits for.
pub type Windows { waiting: Map<Size, List<Piece>> = Map() }

pub fn Windows.new() -> Windows { Windows {} }

// Takes in the parcels from a slice's blocks, and releases the pieces that were waiting for it.
pub fn Windows.exchange(edit self, slice: Size, take parcels: List<Parcel>) -> List<Piece> {
  for parcel in take parcels {
    @waiting.get_or_insert(parcel.slice, []).push(take parcel.piece)
  }

  @waiting.swap_remove(slice) else []
}
