// The entries that have been read, and the windows in which they wait for their slices.
//
// A log's window holds the entries that were read before their slice began. They all come above
// some entry that's due already and isn't a straggler, or else share its block. So they weigh no
// more than the window's capacity and one block, and usually far less.
import cpu/simd512
import ./entries { Entry, Key }
import ./instant { Instant, Micros }
import ./jumps { Jump }
import ./pools { Sized, Spares }
import ./slices { Plan }
import ./spans { Spans }

// Some of one block's entries, in the log's order, with the clock jumps at them.
pub data Piece { source: Size, text: [u8], spans: Spans, jumps: [Jump] }

pub fn Piece.key(self, at: Size) -> Key {
  Key { time: @spans.time(at), source: @source, line: @spans.lines[at] }
}

pub fn Piece.text_of(self, at: Size) -> [u8] { @text[@spans.starts[at]..@spans.starts[at + 1]] }

// How far the clock jumped just before an entry, or 0s.
pub fn Piece.jump(self, at: Size) -> Duration { @jumps_between(at, at + 1).first()?.by else 0s }

fn Piece.jumps_between(self, from: Size, to: Size) -> [Jump] {
  first = @jumps.partition_point(jump => jump.line < @spans.lines[from])
  @jumps[first..@jumps.partition_point(jump => jump.line <= @spans.lines[to - 1])]
}

pub fn Piece.entry(self, at: Size) -> Entry {
  Entry { key: @key(at), text: @text_of(at), jump: @jump(at) }
}

// Entries that are side by side in a piece, and belong to the same slice.
pub data Run { from: Size, to: Size, slice: Size }

// Returns the runs that belong to `slice`, and copies those of later slices into parcels. What's
// below the block's floor is left out, since the side sort has it.
pub fn Piece.divide(
  self,
  floor: Instant,
  plan: Plan,
  slice: Size,
  edit parcels: List<Parcel>,
) -> List<Run> {
  var due = List<Run>(), early = List<Run>(), at = 0, target = slice
  while at < @spans.count() {
    key = @key(at)
    if key.time.is_before(floor) {
      at += 1
      continue
    }

    // Only a time in the same microsecond as a limit needs a closer look.
    target = plan.slice_of(key, target)
    low = max(floor.micros, plan.start(target).time.micros)
    to = at + 1 + count_between(@spans.micros[at + 1..], low, plan.end(target).time.micros)
    edit runs = if target == slice { due } else { early }
    if edit runs.last() is some(last) and last.to == at and last.slice == target {
      last.to = to
    } else {
      runs.push(Run { from: at, to, slice: target })
    }

    at = to
  }

  if not early.is_sorted_by(run => run.slice) { early.sort_by_int(run => run.slice) }
  for runs in early.chunks_by(run => run.slice) { parcels.push(@copy_out(runs)) }
  due
}

// Counts the times at the start that are strictly between two others.
simd fn count_between(all: [Micros], low: Int, high: Int) -> Size {
  simd512.enable()
  for at, micros in all {
    if (micros <= low) | (micros >= high) { return at }
  }

  all.size
}

// A copy of a piece, which waits for its slice.
pub type Parcel { slice: Size, source: Size, store: Sized, jumps: List<Jump> = [] }

pub fn Parcel.piece(self) -> Piece {
  Piece { source: @source, text: @store.buffer.text, spans: @store.buffer.spans(), jumps: @jumps }
}

pub fn recycle(take parcels: List<Parcel>) {
  for parcel in take parcels { Spares.give_back(take parcel.store) }
}

fn Piece.copy_out(self, runs: [Run]) -> Parcel {
  text_size = runs.sum(run => @spans.starts[run.to] - @spans.starts[run.from])
  store = pools.buffer_for(text_size, runs.sum(run => run.to - run.from))
  var parcel = Parcel { slice: runs[0].slice, source: @source, store }
  for run in runs {
    parcel.store.buffer.append(@spans.part(run.from, run.to), @text)
    parcel.jumps.extend(@jumps_between(run.from, run.to))
  }

  parcel
}

// The windows of all the logs, filed by the slice that each parcel waits for.
pub type Windows { waiting: Map<Size, List<Parcel>> = Map() }

pub fn Windows.new() -> Windows { Windows {} }

// Takes in the parcels from a slice's blocks, and releases those that were waiting for it.
pub fn Windows.exchange(edit self, slice: Size, take parcels: List<Parcel>) -> List<Parcel> {
  for parcel in take parcels { @waiting.get_or_insert(parcel.slice, []).push(parcel) }

  @waiting.swap_remove(slice) else []
}
