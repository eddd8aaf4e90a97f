// Keeps used buffers for the cores to fill again.
//
// The allocator is slow to reuse memory that one core allocated and another freed, so without this
// the windows would take several times what they hold.
import ./spans { Buffer }

// There are four sizes of buffer to each doubling, from this one up.
const least_room = 2048
const classes_per_doubling = 4

type Class = Int where 0 <= it < 200

fn room_of(class: Class) -> Size {
  (least_room + least_room / 4 * (class % classes_per_doubling)) << (class / classes_per_doubling)
}

// Returns the smallest class that has this much room.
fn class_for(size: Size) -> Class {
  var class = classes_per_doubling * max(u64(size / least_room).bit_width() - 1, 0)
  while room_of(class) < size { class += 1 }
  class
}

pub type Sized { pub buffer: Buffer, class: Class }

// `spares` has a list for each class. The room in all of them is `held`, and at most `limit`.
pub type Pool { limit: Size, held: Size = 0, spares: List<List<Sized>> = [] }

pub fn Pool.new(limit: Size) -> Pool { Pool { limit } }

// Returns the smallest spare that has this much room, unless it's over twice too large.
pub fn Pool.borrow(edit self, size: Size) -> Sized? {
  least = class_for(size)
  for class in least..min(least + classes_per_doubling, @spares.size) {
    if @spares[class].pop() is some(spare) {
      @held -= room_of(class)
      return spare
    }
  }

  none
}

pub fn Pool.give_back(edit self, take used: Sized) {
  if @held + room_of(used.class) > @limit { return }
  @held += room_of(used.class)
  @spares.grow_to(used.class + 1, [])
  @spares[used.class].push(used)
}

pub locked port Spares = Pool { borrow, give_back }

// Returns an empty buffer for entries with this much text, of which there are `count`.
pub fn buffer_for(size: Size, count: Size) -> Sized {
  claim result.buffer.table.count == 0

  class = class_for(size)
  var sized = Spares.borrow(size)
    else Sized { buffer: Buffer.with_capacity(room_of(class), count + count / 2), class }
  sized.buffer.clear_for_append()
  sized
}

test "a class has room, and wastes at most a quarter" (size: u32) {
  expect size <= room_of(class_for(size)) <= max(Int(size) + size / 4, least_room)
}

test "a pool lends the best fit, once, and keeps within its limit" {
  var pool = Pool.new(20_000)
  for room in [2560, 2048, 8192, 16_384] {
    pool.give_back(Sized { buffer: Buffer {}, class: class_for(room) })
  }

  lent =
    [1700, 1700, 1700, 16_000].map(size => pool.borrow(size).map(spare => room_of(spare.class)))
  expect lent == [2048, 2560, none, none]
}
