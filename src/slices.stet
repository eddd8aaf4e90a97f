// Divides the timeline into slices of time, each of which can be put in order by itself.
//
// Blocks are read in order of their floors, so a slice's entries are all in its own blocks or in
// earlier ones. Every block is read just once.
import sorted/numbers
import ./blocks { Index }
import ./entries { Key }
import ./instant { Instant }
import ./ordering { Bits, bit_width }

pub data Place { source: Size, number: Size }

// All the blocks in order of their floors, as tickets like an entry's: a time, and then a place.
type Sequence { tickets: List<u64> = [], number_bits: Bits, place_bits: Bits }

fn Sequence.new(indexes: [Index]) -> Sequence {
  number_bits = bit_width(indexes.map(index => index.blocks.size).max() else 0)
  var sequence = Sequence { number_bits, place_bits: number_bits + bit_width(indexes.size) }
  var first = Int.max_value(), last = Int.min_value(), tickets = List<u64>()
  for index in indexes {
    for block in index.blocks {
      (first, last) = (min(first, block.floor_micros), max(last, block.floor_micros))
    }
  }

  if last < first { return sequence }
  lost_bits: Bits = max(bit_width(last - first) + sequence.place_bits - 64, 0)
  tickets.reserve_exact(indexes.sum(index => index.blocks.size))
  for source, index in indexes {
    for number, block in index.blocks {
      time = u64(block.floor_micros - first) >> lost_bits
      tickets.push((time << sequence.place_bits) | u64((source << number_bits) + number))
    }
  }

  numbers.sort_u64s(edit tickets)
  var from = 0
  while from < tickets.size {
    to = ordering.end_of_ties(tickets, from, sequence.place_bits)
    tickets[from..to].sort_with((a, b) => {
      first_key(indexes, sequence.place_of(a)).is_before(first_key(indexes, sequence.place_of(b)))
    })

    from = to
  }

  sequence.tickets = tickets
  sequence
}

fn Sequence.place_of(self, ticket: u64) -> Place {
  place = Int(ticket & ((u64(1) << @place_bits) - 1))
  Place { source: place >> @number_bits, number: place & ((1 << @number_bits) - 1) }
}

fn Sequence.at(self, position: Size) -> Place { @place_of(@tickets[position]) }

// The lowest key that an entry of a block can have, unless it's in the side sort.
fn first_key(indexes: [Index], place: Place) -> Key {
  block = indexes[place.source].blocks[place.number]
  Key { time: block.floor(), source: place.source, line: block.line }
}

// A slice has the keys from `start` on, and reads the blocks from `first_block` on, in both cases
// up to the next slice's.
type Border { start: Key, first_block: Size }

// The last border only ends the last slice.
pub type Plan { sequence: Sequence, borders: List<Border> }
  // The slices follow one another, in their keys and in their blocks.
  claim are_in_order(@borders)

spec fn are_in_order(borders: [Border]) -> Bool {
  every j in 0..borders.size {
    every i in 0..j {
      borders[i].start.is_before(borders[j].start)
        and borders[i].first_block <= borders[j].first_block
    }
  }
}

// Whether a key belongs to a slice.
pub spec fn Plan.has(self, slice: Int, key: Key) -> Bool {
  0 <= slice < @slice_count() and not key.is_before(@start(slice)) and key.is_before(@end(slice))
}

// Whatever an earlier slice has comes before whatever a later one has, so no key is in two.
pub proof fn slices_are_in_order(plan: Plan, earlier: Int, a: Key, later: Int, b: Key) {
  require plan.has(earlier, a), plan.has(later, b), earlier < later
  claim a.is_before(b)
}

// Gives each slice blocks of up to about this total weight. `capacities` are the logs' windows'.
pub fn plan(indexes: [Index], slice_weight: Size, capacities: [Size]) -> Plan {
  sequence = Sequence.new(indexes)
  var cuts = Deque.of(draining_cuts(indexes, slice_weight, capacities))
  var borders = List<Border>(), at = 0
  borders.reserve_exact(sequence.tickets.size / 4)
  while at < sequence.tickets.size {
    start = first_key(indexes, sequence.at(at))
    add_border(Border { start, first_block: at }, edit cuts, edit borders)
    at = sequence.end_of_slice(indexes, at, slice_weight, cuts.first())
  }

  if indexes.filter_map(index => index.latest()).max() is some(latest) {
    end = Key { time: Instant { micros: latest, nanos: 999 }, source: indexes.size, line: 0 }
    add_border(Border { start: end, first_block: at }, edit cuts, edit borders)
  }

  Plan { sequence, borders }
}

// Each cut that comes before the border begins a slice that has no blocks.
fn add_border(border: Border, edit cuts: Deque<Key>, edit borders: List<Border>) {
  proved require are_in_order(borders)
  claim are_in_order(borders)

  while cuts.first() is some(start) and start.is_before(border.start) {
    push_in_order(Border { ..border, start }, edit borders)
    _ = cuts.pop_front()
  }

  push_in_order(border, edit borders)
}

fn push_in_order(border: Border, edit borders: List<Border>) {
  proved require are_in_order(borders)
  claim are_in_order(borders)

  if borders.last() is some(last)
      and not (last.start.is_before(border.start) and last.first_block <= border.first_block) {
    panic("each slice comes after the one before")
  }

  borders.push(border)
}

// A window may be full after its log's last block, and one slice would have to copy all of that.
// So these keys, which are in order, share out the time that's left in each log.
fn draining_cuts(indexes: [Index], slice_weight: Size, capacities: [Size]) -> List<Key> {
  var times = List<Int>()
  for source, index in indexes {
    from = index.blocks.max_by(block => block.floor_micros)?.floor_micros else continue

    // The latest tenth are left out, in case a few entries are from the far future.
    ends = index.blocks.filter(block => block.latest >= from).map(block => block.latest).sorted()
    left = ends[ends.size - 1 - ends.size / 10] - from
    step = left / (capacities[source] / slice_weight + 1) + 1
    for part in 1..=left / step { times.push(from + part * step) }
  }

  times.sort()
  times.dedup()
  times.map(micros => Key { time: Instant { micros }, source: 0, line: 0 })
}

// Ends a slice at the widest gap between floors, once it's half full. What its blocks have beyond
// that has to wait in the windows, so the later the next floor is, the better. It ends at
// `cut` at the latest, since all of a block that's read beyond that would have to wait.
fn Sequence.end_of_slice(
  self,
  indexes: [Index],
  from: Size,
  slice_weight: Size,
  cut: Key?,
) -> Size {
  var weight = 0, best = @tickets.size, widest = -1
  for end in from + 1..@tickets.size {
    (last, next) = (@at(end - 1), @at(end))
    weight += indexes[last.source].weight_of(last.number)
    if weight > slice_weight and widest >= 0 { return best }
    if cut is some(key) and key.is_before(first_key(indexes, next)) { return end }
    gap = first_key(indexes, next).time.micros - first_key(indexes, last).time.micros
    if 2 * weight >= slice_weight and gap >= widest { (best, widest) = (end, gap) }
  }

  best
}

pub fn Plan.slice_count(self) -> Size { max(@borders.size - 1, 0) }

pub fn Plan.blocks(self, slice: Size) -> List<Place> {
  tickets = @sequence.tickets[@borders[slice].first_block..@borders[slice + 1].first_block]
  tickets.map(ticket => @sequence.place_of(ticket))
}

// No block has a key before the first slice's start, but a straggler may.
pub fn Plan.start(self, slice: Size) -> Key { @borders[slice].start }

pub fn Plan.end(self, slice: Size) -> Key { @borders[slice + 1].start }

// Returns the slice that has a key from a block. `guess` is tried first.
pub fn Plan.slice_of(self, key: Key, guess: Size) -> Size {
  claim @has(result, key)

  if not key.is_before(@start(guess)) and key.is_before(@end(guess)) { return guess }
  next = @borders.partition_point(border => not key.is_before(border.start))
  if next == @borders.size { panic("the last slice ends after every entry") }
  next - 1
}
