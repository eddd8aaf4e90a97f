// Measures how far each entry of a log strays, in a few kilobytes however long the log is.
//
// An entry's distance is the weight of the entries above it in the log that have later times.
// That's exactly the capacity that a window needs to put it in its place. The gauge's is never too
// low, and is 0 just for an entry that's in order. It may be a little high, since older entries are
// kept only as coarse marks, which round their times up.
//
// Entries are taken in batches. Each is compared with its neighbors in the batch by vectors, which
// gives both its distance and its place among the marks, with no branch that depends on the times.
import cpu/simd512
import ./entries
import ./instant { Instant, Micros }
import ./spans { Spans }

// Marks are joined while they weigh no more than an eighth of all that's later than them.
const precision_bits = 3

// Marks are joined each time this many have been added, so a batch never has more.
const batch = 128

const lanes = 16

// Times from 1685 to 2255 are kept as nanoseconds, which compare faster than pairs do.
const near_micros = 1 << 53
type NearMicros = Int where -near_micros <= it < near_micros

pub type Gauge = near(Marks<Int>) | wide(Marks<(Int, Int)>)

pub fn Gauge.new() -> Gauge { :near(Marks.new(Int.min_value())) }

// The earliest and the latest of some times.
pub data Extent { earliest: Instant, latest: Instant }

pub fn Extent.including(self, other: Extent) -> Extent {
  Extent {
    earliest: if other.earliest.is_before(@earliest) { other.earliest } else { @earliest },
    latest: if @latest.is_before(other.latest) { other.latest } else { @latest },
  }
}

// Takes in the next entries, and returns their extent. Adds their distances to `distances`, apart
// from those that are 0, in no particular order.
pub fn Gauge.measure(edit self, spans: Spans, edit distances: List<Size>) -> Extent {
  require spans.count() > 0

  if self is :near(marks) and not are_near(spans.micros) { self = :wide(widen(marks)) }
  match edit self {
    :near(marks) => marks.add_all(spans, pack, unpack, edit distances)
    :wide(marks) => marks.add_all(spans, split, join, edit distances)
  }
}

simd fn are_near(all: [Micros]) -> Bool {
  simd512.enable()
  var least = 0, most = 0
  for micros in all { (least, most) = (min(least, micros), max(most, micros)) }
  is_near(least) and is_near(most)
}

inline fn is_near(micros: Int) -> Bool { -near_micros <= micros < near_micros }

inline fn pack(micros: Micros, nanos: u16) -> Int {
  near: NearMicros = micros
  near * 1000 + nanos
}

fn unpack(nanos: Int) -> Instant {
  Instant { micros: nanos.floor_div(1000), nanos: nanos.floor_mod(1000) }
}

fn split(micros: Micros, nanos: u16) -> (Int, Int) { (micros, nanos) }

fn join(pair: (Int, Int)) -> Instant { Instant { micros: pair.0, nanos: pair.1 } }

fn widen(marks: Marks<Int>) -> Marks<(Int, Int)> {
  Marks {
    ..Marks.new((Int.min_value(), 0)),
    times: marks.times.map(time => (time.floor_div(1000), time.floor_mod(1000))),
    totals: copy marks.totals,
    count: marks.count,
    unjoined: marks.unjoined,
  }
}

// A weight times 256, plus a count of entries, so that one sum adds up both. An entry is in memory,
// so it can't weigh too much for this.
type Tally = Int where 0 <= it <= max_tally
const max_tally = 1 << 55
type HeldBytes = Int where 0 <= it <= 1 << 46

// The entries of a batch, which start at `batch` in `times` and `tallies`. What's on either side of
// them has a tally of 0, so it can be compared with them and add nothing.
type Batch<T> {
  times: [T; 3 * batch],
  tallies: [Tally; 3 * batch] = [0; 3 * batch],

  // The latest time so far, which is laid out like `times`, and the tally so far.
  peaks: [T; 2 * batch],
  sums: [Tally; batch] = [0; batch],

  // The tally of the later entries above each, and of those up to it once they're in order.
  later: [Int; batch] = [0; batch],
  ranks: [Int; batch] = [0; batch],

  // These are in order of time.
  distances: [Size; batch] = [0; batch],
}

// Mark i stands for entries that are no later than `times[i]`, and `totals[i]` is the weight of
// those and all the earlier ones. Recent marks are single entries, and older ones are ever coarser.
// The first `count` are in use, and mark 0 is only there to have a total of 0.
type Marks<T> {
  times: List<T>,
  totals: List<Size> = [0],
  count: Size = 1,
  unjoined: Size = 0,
  scratch: Box<Batch<T>>,
}

// `lowest` is earlier than any time.
fn Marks.new<T: Plain>(lowest: T) -> Marks<T> {
  Marks {
    times: [lowest],
    scratch: Box.of(Batch { times: [lowest; 3 * batch], peaks: [lowest; 2 * batch] }),
  }
}

simd fn Marks.add_all<T: Ordered + Plain>(
  edit self,
  spans: Spans,
  encode: fn(Micros, u16) -> T,
  decode: fn(T) -> Instant,
  edit distances: List<Size>,
) -> Extent {
  simd512.enable()
  var earliest = encode(spans.micros[0], spans.nanos[0]), latest = earliest, done = 0
  while done < spans.count() {
    size = min(spans.count() - done, batch - @unjoined)
    @scratch.fill(spans.part(done, done + size), encode)
    (first, last) = @add_batch(size, edit distances)
    (earliest, latest, done) = (min(earliest, first), max(latest, last), done + size)
  }

  Extent { earliest: decode(earliest), latest: decode(latest) }
}

// Takes in the batch that's in the scratch space, and returns its earliest and latest times.
inline fn Marks.add_batch<T: Ordered + Plain>(
  edit self,
  size: Size,
  edit distances: List<Size>,
) -> (T, T) {
  edit scratch = @scratch
  scratch.compare_neighbors(size)

  (old_count, count) = (@count, @count + size)
  @times.grow_to(count, @times[0])
  @totals.grow_to(count, 0)
  scratch.put_in_order(
    @totals[old_count - 1],
    edit @times[old_count..count],
    edit @totals[old_count..count],
  )
  extent = (@times[old_count], @times[count - 1])
  merge_with_old(old_count, edit @times[..count], edit @totals[..count], edit scratch)
  keep_nonzero(scratch.distances[..size], edit distances)

  (@count, @unjoined) = (count, (@unjoined + size) % batch)
  if @unjoined == 0 {
    @count = join_marks(edit @times[..count], edit @totals[..count])
  }

  extent
}

inline fn Batch.fill<T: Ordered + Plain>(edit self, spans: Spans, encode: fn(Micros, u16) -> T) {
  require 0 < spans.micros.size <= batch

  size = spans.micros.size
  for at in 0..size {
    @times[batch + at] = encode(spans.micros[at], spans.nanos[at])
  }

  (first, ends) = (spans.starts[0], spans.starts[1..])
  for at in 0..size { @sums[at] = tally(ends[at] - first, at + 1) }
  @tallies[batch] = @sums[0]
  for at in 1..size { @tallies[batch + at] = @sums[at] - @sums[at - 1] }
  @tallies[batch + size..2 * batch].fill(0)
  var peak = @times[batch]
  for at in batch..batch + size {
    peak = max(peak, @times[at])
    @peaks[at] = peak
  }
}

inline fn tally(text_size: HeldBytes, count: Size) -> Tally {
  require count <= batch

  entries.weight_of(text_size, count) * 256 + count
}

simd fn Batch.compare_neighbors<T: Ordered + Plain>(edit self, size: Size) {
  require size <= batch

  simd512.enable()
  var reach: Size = 0
  while reach + 1 < size and @has_later_beyond(reach, size) {
    reach += if reach < 8 { 2 } else { reach }
  }

  for row in 0..size by lanes {
    var own = [@times[0]; lanes], later = [0; lanes], earlier = [0; lanes]
    for k in 0..lanes { own[k] = @times[batch + row + k] }
    for apart in 1..=min(reach, batch - 1) {
      invariant every k in 0..lanes {
        0 <= later[k] <= (apart - 1) * max_tally and 0 <= earlier[k] <= (apart - 1) * max_tally
      }

      (above, below) = (batch + row - apart, batch + row + apart)
      for k in 0..lanes {
        later[k] += if own[k] < @times[above + k] { @tallies[above + k] } else { 0 }
      }

      for k in 0..lanes {
        earlier[k] += if @times[below + k] < own[k] { @tallies[below + k] } else { 0 }
      }
    }

    for k in 0..lanes {
      @later[row + k] = later[k]
      @ranks[row + k] = @sums[row + k] - later[k] + earlier[k]
    }
  }
}

// Whether any entry has a later one more than `reach` places above it.
inline fn Batch.has_later_beyond<T: Ordered + Plain>(self, reach: Size, size: Size) -> Bool {
  require reach < size <= batch

  var found = [Tally(0); lanes]
  for row in 0..size by lanes {
    (own, above) = (batch + row, batch + row - reach - 1)
    for k in 0..lanes {
      found[k] = if @times[own + k] < @peaks[above + k] {
        max(found[k], @tallies[own + k])
      } else {
        found[k]
      }
    }
  }

  var any = 0
  for k in 0..lanes { any |= found[k] }
  any != 0
}

// Writes the batch's marks in order, as if they were all later than old ones of this total weight.
fn Batch.put_in_order<T: Plain>(edit self, old_total: Size, edit times: [T], edit totals: [Size]) {
  require times.size == totals.size <= batch

  for at in 0..times.size {
    place = (@ranks[at] & 255) - 1
    times[place] = @times[batch + at]
    totals[place] = old_total + (@ranks[at] >> 8)
    @distances[place] = @later[at] >> 8
  }
}

// Moves down the new marks that are earlier than some old one, and adds to their distances.
fn merge_with_old<T: Ordered + Plain>(
  old_count: Size,
  edit times: [T],
  edit totals: [Size],
  edit scratch: Batch<T>,
) {
  if old_count == 1 { return }
  (old_latest, old_total) = (times[old_count - 1], totals[old_count - 1])
  var overlap = 0
  while old_count + overlap < times.size and times[old_count + overlap] < old_latest {
    scratch.times[overlap] = times[old_count + overlap]
    scratch.ranks[overlap] = totals[old_count + overlap]
    overlap += 1
  }

  var top = old_count - 1
  for new in reverse 0..overlap {
    (time, total) = (scratch.times[new], scratch.ranks[new])
    while top > 0 and time < times[top] {
      times[top + new + 1] = times[top]
      totals[top + new + 1] = totals[top] + total - old_total
      top -= 1
    }

    passed = old_total - totals[top]
    (times[top + new + 1], totals[top + new + 1]) = (time, total - passed)
    scratch.distances[new] += passed
  }
}

fn keep_nonzero(found: [Size], edit distances: List<Size>) {
  var count = distances.size
  distances.extend(found)
  for distance in found {
    distances[count] = distance
    count += Int(distance != 0)
  }

  distances.truncate(count)
}

// Works from the latest mark down, and drops each that can join the one that was kept above it.
// Returns how many are left.
simd fn join_marks<T: Plain>(edit times: [T], edit totals: [Size]) -> Size {
  require times.size == totals.size >= 2

  simd512.enable()
  whole = totals[totals.size - 1]

  // Most of the older marks can't join yet, and stay where they are.
  var settled = totals.size - 1
  for at in 2..totals.size {
    if totals[at - 2] >= lowest_joined(totals[at], whole) {
      settled = at - 1
      break
    }
  }

  var kept = totals.size, floor = whole + 1, total = whole
  for at in reverse settled..totals.size {
    below = totals[at - 1]
    is_kept = below < floor
    (times[kept - 1], totals[kept - 1]) = (times[at], total)
    kept -= Int(is_kept)
    floor = if is_kept { lowest_joined(total, whole) } else { floor }
    total = below
  }

  times.copy_items(kept, settled, totals.size - kept)
  totals.copy_items(kept, settled, totals.size - kept)
  settled + totals.size - kept
}

// A mark with this total can take in those below it, as long as what's left weighs this much.
inline fn lowest_joined(total: Size, whole: Size) -> Int {
  total - ((whole - total) >> precision_bits)
}
