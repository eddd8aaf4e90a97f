// The last pass, which takes the logs through their windows a slice at a time, and merges them with
// the stragglers.
import io
import ./blocks { Index }
import ./entries { Entry }
import ./logs { Log }
import ./ordering { Order }
import ./pieces { Parcel, Piece, Windows }
import ./side_sort { Sorted }
import ./slices { Plan }
import ./timeline { Writer }

// Returns how many entries it wrote.
pub fn write_timeline(
  sources: [Log],
  indexes: [Index],
  slice_weight: Size,
  take stragglers: Sorted,
  add: fn([u8]) fails io.Error,
) -> Size {
  plan = slices.plan(indexes, slice_weight)
  names: List<Text> = sources.map(log => log.name)
  var windows = Windows.new(), writer = Writer.new(names, 2 * slice_weight), written = 0
  var buffers = List<Piece>(), tickets = List<u64>()
  for slice in 0..plan.slice_count() {
    released = windows.exchange(slice, load(sources, indexes, plan, slice, edit buffers))
    order = Order.new(buffers[..plan.blocks(slice).size], released)
    end = plan.end(slice)
    order.sort(plan.start(slice), end, edit tickets)
    var done = 0
    while stragglers.has_before(end) {
      for entry in stragglers.take_before(end, slice_weight) {
        written += add_straggler(entry, order, tickets, edit done, edit writer, add)
      }
    }

    writer.add_all(order, tickets[done..], add)
    writer.flush(add)
    written += tickets.size
  }

  written
}

// Reads a slice's blocks into the first of the buffers, and returns what belongs to later slices.
fn load(
  sources: [Log],
  indexes: [Index],
  plan: Plan,
  slice: Size,
  edit buffers: List<Piece>,
) -> List<Parcel> {
  var parcels = List<Parcel>()
  buffers.grow_to(plan.blocks(slice).size, Piece {})
  for at, place in plan.blocks(slice) {
    index = indexes[place.source]
    edit piece = buffers[at]
    index.read(sources[place.source], place.number, edit piece)
    piece.end_last_line()
    piece.keep_slice(index.blocks[place.number].floor, plan, slice, edit parcels)
  }

  parcels
}

// Writes the entries from `done` on that come before a straggler, and then that. A straggler that's
// above its block's floor has a ticket too, and is left to be written by that. Returns 1 if it
// wrote the straggler.
fn add_straggler<E>(
  entry: Entry,
  order: Order,
  tickets: [u64],
  edit done: Int,
  edit writer: Writer,
  emit: fn([u8]) fails E,
) -> Size {
  if done < tickets.size and order.key(tickets[done]).is_before(entry.key) {
    count = tickets[done..].partition_point(ticket => order.key(ticket).is_before(entry.key))
    writer.add_all(order, tickets[done..done + count], emit)
    done += count
  }

  if done < tickets.size and order.key(tickets[done]) == entry.key { return 0 }
  writer.add(entry.key, entry.text, entry.jump, emit)
  1
}
