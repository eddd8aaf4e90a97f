// Entries that have been read, and the slices that they belong to.
import cpu/simd512
import ./entries { Entry, Key, Whole, whole }
import ./instant { Instant, Micros }
import ./jumps { Jump }
import ./slices { Plan }
import ./spans { Buffer, Spans }

// Some of one block's entries, in the log's order, with the clock jumps at them.
pub data Piece { source: Size, text: [u8], spans: Spans, jumps: [Jump] }

pub fn Piece.key(self, at: Size) -> Key {
  Key { time: @spans.time(at), source: @source, line: @spans.lines[at] }
}

pub fn Piece.text_of(self, at: Size) -> [u8] { @text[@spans.starts[at]..@spans.starts[at + 1]] }

pub spec fn Piece.entries(self, from: Int, to: Int) -> [Whole] {
  range_list(from, to).map(at => @spans.entry(at, @source, @text))
}

// How far the clock jumped just before an entry, or 0s.
pub fn Piece.jump(self, at: Size) -> Duration { @jumps_between(at, at + 1).first()?.by else 0s }

pub fn Piece.jumps_between(self, from: Size, to: Size) -> [Jump] {
  first = @jumps.partition_point(jump => jump.line < @spans.lines[from])
  @jumps[first..@jumps.partition_point(jump => jump.line <= @spans.lines[to - 1])]
}

pub fn Piece.entry(self, at: Size) -> Entry {
  Entry { key: @key(at), text: @text_of(at), jump: @jump(at) }
}

// Entries that are side by side in a piece, and belong to the same slice.
pub data Strip { from: Size, to: Size, slice: Size }

// How many of the strips have an entry.
pub spec fn times_in(strips: [Strip], at: Int) -> Int {
  strips.count(strip => strip.from <= at < strip.to)
}

// Whether all of a strip's entries belong to its slice.
pub spec fn Piece.is_strip(self, strip: Strip, plan: Plan) -> Bool {
  strip.from < strip.to <= @spans.count()
    and every at in strip.from..strip.to { plan.has(strip.slice, @key(at)) }
}

// Returns the strips that belong to `slice`, and then those of later slices, in order of their
// slices. What's below the block's floor is left out, since the side sort has it.
pub fn Piece.divide(self, floor: Instant, plan: Plan, slice: Size) -> (List<Strip>, List<Strip>) {
  // Each entry is in just one strip, unless it's below the floor.
  claim every at in 0..@spans.count() {
    times_in(result.0, at) + times_in(result.1, at) == Int(not @spans.time(at).is_before(floor))
  }

  // That strip is for the entry's own slice.
  claim every strip in result.0 { @is_strip(strip, plan) and strip.slice == slice }
  claim every strip in result.1 { @is_strip(strip, plan) and strip.slice != slice }

  var due = List<Strip>(), early = List<Strip>(), at = 0, target = slice
  while at < @spans.count() {
    invariant every strip in due { @is_strip(strip, plan) and strip.slice == slice }
    invariant every strip in early { @is_strip(strip, plan) and strip.slice != slice }
    invariant every i in 0..@spans.count() {
      times_in(due, i) + times_in(early, i) == Int(i < at and not @spans.time(i).is_before(floor))
    }

    key = @key(at)
    if key.time.is_before(floor) {
      at += 1
      continue
    }

    // Only a time in the same microsecond as a limit needs a closer look.
    target = plan.slice_of(key, target)
    low = max(floor.micros, plan.start(target).time.micros)
    to = at + 1 + count_between(@spans.micros[at + 1..], low, plan.end(target).time.micros)
    strip = Strip { from: at, to, slice: target }
    if target == slice { add_strip(strip, edit due) } else { add_strip(strip, edit early) }
    at = to
  }

  if not early.is_sorted_by(strip => strip.slice) { early.sort_by_int(strip => strip.slice) }
  (due, early)
}

// Joins the strip to the last one if it can.
inline fn add_strip(strip: Strip, edit strips: List<Strip>) {
  if edit strips.last() is some(last) and last.to == strip.from and last.slice == strip.slice {
    last.to = strip.to
  } else {
    strips.push(strip)
  }
}

// Counts the times at the start that are strictly between two others.
simd fn count_between(all: [Micros], low: Int, high: Int) -> Size {
  claim result <= all.size and every micros in all[..result] { low < micros < high }

  simd512.enable()
  for at, micros in all {
    if (micros <= low) | (micros >= high) { return at }
  }

  all.size
}

// A piece that's entries `from` to `to` of a buffer which may still grow. Unless `due` says which,
// they all belong to the slice at hand.
pub data Segment { source: Size, from: Size, to: Size, jumps: List<Jump>, due: List<Strip>? = none }

pub spec fn Segment.entries(self, buffer: Buffer) -> [Whole] { buffer.entries(@from, @to, @source) }

pub fn Segment.piece(self, buffer: Buffer) -> Piece {
  claim if buffer.has_rows(@from, @to) {
    result.entries(0, result.spans.count()) == @entries(buffer)
  }

  Piece {
    source: @source,
    text: buffer.text,
    spans: buffer.spans().part(@from, @to),
    jumps: @jumps,
  }
}
