// Divides the timeline into slices of time, each of which can be put in order by itself.
//
// Blocks are read in order of their floors, so a slice's entries are all in its own blocks or in
// earlier ones. Every block is read just once.
import ./blocks { Block, Index }
import ./entries { Key }
import ./instant { Instant }

pub data Place { source: u32, number: u32 }

// A slice has the keys from `start` on, and reads the blocks from `first_block` on, in both cases
// up to the next slice's.
type Border { start: Key, first_block: Size }

// The last border only ends the last slice.
pub type Plan { order: List<Place>, borders: List<Border> }

// Gives each slice blocks of up to about this total weight.
pub fn plan(indexes: [Index], slice_weight: Size) -> Plan {
  order = in_order_of_floors(indexes)
  var borders = List<Border>(), at = 0
  while at < order.size {
    block = block_at(indexes, order[at])
    start = Key { time: block.floor, source: order[at].source, line: block.line }
    borders.push(Border { start, first_block: at })
    at += count_in_slice(indexes, order[at..], slice_weight)
  }

  latest = indexes.filter_map(index => index.latest()).max() else 0
  if not order.is_empty() {
    end = Key { time: Instant { micros: latest, nanos: 999 }, source: indexes.size, line: 0 }
    borders.push(Border { start: end, first_block: order.size })
  }

  Plan { order, borders }
}

fn block_at(indexes: [Index], place: Place) -> read Block {
  indexes[place.source].blocks[place.number]
}

// Ends a slice at the widest gap between floors, once it's half full. What its blocks have beyond
// that has to wait in the windows, so the later the next floor is, the better.
fn count_in_slice(indexes: [Index], order: [Place], slice_weight: Size) -> Size {
  var weight = 0, best = order.size, widest = -1
  for count in 1..order.size {
    last = block_at(indexes, order[count - 1])
    weight += last.weight
    if weight > slice_weight and widest >= 0 { return best }
    gap = block_at(indexes, order[count]).floor.micros - last.floor.micros
    if 2 * weight >= slice_weight and gap >= widest { (best, widest) = (count, gap) }
  }

  best
}

// The sorts are stable, so ties stay in order of source position.
fn in_order_of_floors(indexes: [Index]) -> List<Place> {
  var order = List<Place>()
  order.reserve_exact(indexes.sum(index => index.blocks.size))
  for source, index in indexes {
    for number in 0..index.blocks.size {
      order.push(Place { source: u32(source), number: u32(number) })
    }
  }

  if indexes.any(index => index.blocks.any(block => block.floor.nanos != 0)) {
    order.sort_by_int(place => block_at(indexes, place).floor.nanos)
  }

  order.sort_by_int(place => block_at(indexes, place).floor.micros)
  order
}

pub fn Plan.slice_count(self) -> Size { max(@borders.size - 1, 0) }

pub fn Plan.blocks(self, slice: Size) -> [Place] {
  @order[@borders[slice].first_block..@borders[slice + 1].first_block]
}

// No block has a key before the first slice's start, but a straggler may.
pub fn Plan.start(self, slice: Size) -> Key { @borders[slice].start }

pub fn Plan.end(self, slice: Size) -> Key { @borders[slice + 1].start }

// Returns the slice that has a key from a block. `guess` is tried first.
pub fn Plan.slice_of(self, key: Key, guess: Size) -> Size {
  if not key.is_before(@start(guess)) and key.is_before(@end(guess)) { return guess }
  @borders.partition_point(border => not key.is_before(border.start)) - 1
}
