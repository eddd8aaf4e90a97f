// Keeps used buffers for the cores to fill again.
//
// The allocator is slow to reuse memory that one core allocated and another freed, so without this
// the windows would take several times what they hold.
import ./spans { Buffer }

// Beyond this many spares, the oldest are dropped.
const max_spares = 128

// A buffer that has room for this much text.
pub data Sized { buffer: Buffer, room: Size }

// Keeps no buffer with more than `max_room`.
pub type Pool { max_room: Size, spares: List<Sized> = [] }

pub fn Pool.new(max_room: Size) -> Pool { Pool { max_room } }

// Returns the smallest spare that has this much room, unless it's much too large.
pub fn Pool.borrow(edit self, size: Size) -> Sized? {
  best =
    try @spares.find_min_by(spare => if spare.room < size { Int.max_value() } else { spare.room })
  if size <= @spares[best].room <= 2 * size + 1024 { @spares.remove(best) } else { none }
}

pub fn Pool.give_back(edit self, take used: Sized) {
  if used.room > @max_room { return }
  if @spares.size == max_spares { @spares.remove(0) }
  used.buffer.empty()
  @spares.push(used)
}

pub locked port Spares = Pool { borrow, give_back }

// Returns an empty buffer for entries with this much text, of which there are `count`.
pub fn buffer_for(size: Size, count: Size) -> Sized {
  room = size + size / 8
  Spares.borrow(size) else Sized { buffer: Buffer.with_capacity(room, count + count / 4), room }
}

test "a pool lends the best fit, once" {
  var pool = Pool.new(10_000)
  for room in [3000, 2000, 9000, 20_000] { pool.give_back(Sized { buffer: Buffer {}, room }) }
  expect [1500, 1500, 1500, 15_000].map(size => pool.borrow(size)?.room) == [2000, 3000, none, none]
}
