// The last pass, which takes the logs through their windows a slice at a time, and merges them with
// the stragglers.
//
// The cores take the slices in rotation. Each reads, orders and formats its own, so the text stays
// in its cache. They only take turns to visit the windows and to write.
import cores
import io
import queue
import ./blocks { Index }
import ./entries { Entry, Key }
import ./logs { Log }
import ./ordering { Order }
import ./pieces { Parcel, Piece, Windows }
import ./side_sort { Sorted }
import ./slices { Plan }
import ./timeline { Writer }
import ./turns { Turns }

// What the earlier slices have left for the later ones.
type Pending { windows: Windows, stragglers: Sorted }

locked port Backlog = Turns<Pending>

// Whoever has this turn may write. It passes on how many entries have been written.
locked port Output = Turns<Size>

// Only the core that opened --out can write to it, so the others send it their output.
locked port Outbox = queue.Queue<List<u8>> { handle }

fn outbox(take request: queue.Request<List<u8>>) -> queue.Response<List<u8>> {
  Outbox.handle(request)
}

pub data Job {
  sources: [Log],
  indexes: [Index],
  entry_count: Size,
  cores: Size,
  slice_weight: Size,
  out: Path?,
}

pub fn write_timeline(job: Job, take stragglers: Sorted) {
  plan = slices.plan(job.indexes, job.slice_weight)
  workers = min(min(job.cores, cores.most_threads), plan.slice_count())
  with Backlog = turns.new(Pending { windows: Windows.new(), stragglers }),
      Output = turns.new(Size(0)),
      Outbox = queue.Queue<List<u8>>.new(2) {
    if workers == 0 { finish(job, 0) }
    cores.each(workers + Int(job.out is not none), core => {
      if core < workers { write_slices(job, plan, core, workers) } else { save_outbox(job.out) }
    }) catch turns.Canceled(_) {
      panic("a wait is canceled only after another core has failed")
    }
  }
}

fn finish(job: Job, written: Size) {
  if written != job.entry_count {
    panic("the timeline should have as many entries as the logs")
  }

  queue.close(outbox)
}

fn save_outbox(out: Path?) {
  io.save_or_print(
    out,
    add => loop {
      match queue.pop(outbox) {
        :ok(bytes) => add(bytes)
        :done => return
        :not_yet => fail turns.Canceled {}
      }
    },
  )
}

// What a core keeps from one slice to the next, so as not to allocate it again.
type Desk { buffers: List<Piece> = [], tickets: List<u64> = [], writer: Writer }

fn write_slices(job: Job, plan: Plan, first: Size, stride: Size) {
  var desk = Desk { writer: Writer.new(job.sources.map(log => log.name[..]), 2 * job.slice_weight) }
  for slice in first..plan.slice_count() by stride {
    // A slice whose output outgrows the writer has to take its turn early.
    var earlier: Size? = none
    count = desk.write_slice(job, plan, slice, bytes => {
      if earlier is none { earlier = turns.wait(Output, slice) }
      emit(job, bytes)
    })

    written = count + (earlier else panic("every slice ends with a flush"))
    if slice + 1 == plan.slice_count() { finish(job, written) }
    Output.pass(written)
  }
}

fn emit(job: Job, bytes: [u8]) {
  if job.out is none {
    io.with_stdout(add => add(bytes))
  } else if not queue.put(outbox, copy bytes) {
    fail turns.Canceled {}
  }
}

// Returns how many entries it wrote.
fn Desk.write_slice<E>(
  edit self,
  job: Job,
  plan: Plan,
  slice: Size,
  emit: fn([u8]) fails E,
) -> Size {
  parcels = load(job, plan, slice, edit @buffers)
  end = plan.end(slice)
  var pending = turns.wait(Backlog, slice)
  released = pending.windows.exchange(slice, parcels)
  var (stragglers, unfinished) = take_stragglers(pending, end, job.slice_weight)

  order = Order.new(@buffers[..plan.blocks(slice).size], released)
  order.sort(plan.start(slice), end, edit @tickets)
  var done = 0, count = @tickets.size
  loop {
    for entry in stragglers {
      count += add_straggler(entry, order, @tickets, edit done, edit @writer, emit)
    }

    rest = take unfinished else break
    (stragglers, unfinished) = take_stragglers(rest, end, job.slice_weight)
  }

  @writer.add_all(order, @tickets[done..], emit)
  @writer.flush(emit)
  count
}

// Takes the stragglers before `end`, and passes the backlog on. If they weigh more than `limit`, it
// takes only some, and returns the backlog for another call.
fn take_stragglers(take pending: Pending, end: Key, limit: Size) -> (List<Entry>, Pending?) {
  taken = pending.stragglers.take_before(end, limit)
  if pending.stragglers.has_before(end) { return (taken, pending) }
  Backlog.pass(pending)
  (taken, none)
}

// Reads a slice's blocks into the first of the buffers, and returns what belongs to later slices.
fn load(job: Job, plan: Plan, slice: Size, edit buffers: List<Piece>) -> List<Parcel> {
  var parcels = List<Parcel>()
  buffers.grow_to(plan.blocks(slice).size, Piece {})
  for at, place in plan.blocks(slice) {
    index = job.indexes[place.source]
    edit piece = buffers[at]
    index.read(job.sources[place.source], place.number, edit piece)
    piece.end_last_line()
    piece.keep_slice(index.blocks[place.number].floor, plan, slice, edit parcels)
  }

  parcels
}

// Writes the entries from `done` on that come before a straggler, and then that. A straggler that's
// above its block's floor has a ticket too, and is left to be written by that. Returns 1 if it
// wrote the straggler.
fn add_straggler<E>(
  entry: Entry,
  order: Order,
  tickets: [u64],
  edit done: Int,
  edit writer: Writer,
  emit: fn([u8]) fails E,
) -> Size {
  if done < tickets.size and order.key(tickets[done]).is_before(entry.key) {
    count = tickets[done..].partition_point(ticket => order.key(ticket).is_before(entry.key))
    writer.add_all(order, tickets[done..done + count], emit)
    done += count
  }

  if done < tickets.size and order.key(tickets[done]) == entry.key { return 0 }
  writer.add(entry.key, entry.text, entry.jump, emit)
  1
}
