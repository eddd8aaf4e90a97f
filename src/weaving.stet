// The last pass, which takes the logs through their windows a slice at a time, and merges them with
// the stragglers.
//
// The cores take the slices in rotation. Each reads, orders and formats its own, so the text stays
// in its cache. They only take turns to visit the windows and to write.
import cores
import io
import queue
import ./blocks { Index }
import ./entries { Entry, Key }
import ./jumps { Jump }
import ./logs { Log }
import ./ordering { Order, Part }
import ./pieces { Parcel, Piece, Run, Windows }
import ./side_sort { Sorted }
import ./slices { Plan }
import ./spans { Buffer }
import ./timeline { Label, Sheet, Writer }
import ./turns { Turns }

// What the earlier slices have left for the later ones.
type Pending { windows: Windows, stragglers: Sorted }

locked port Backlog = Turns<Pending>

// Whoever has this turn may write. It passes on how many entries have been written.
locked port Output = Turns<Size>

// Only the core that opened --out can write to it, so the others send it their output.
locked port Outbox = queue.Queue<List<u8>> { handle }

fn outbox(take request: queue.Request<List<u8>>) -> queue.Response<List<u8>> {
  Outbox.handle(request)
}

pub data Job {
  sources: [Log],
  indexes: [Index],
  entry_count: Size,
  cores: Size,
  slice_weight: Size,
  out: Path?,
}

pub fn write_timeline(job: Job, take stragglers: Sorted) {
  plan = slices.plan(job.indexes, job.slice_weight)
  workers = min(min(job.cores, cores.most_threads), plan.slice_count())
  with Backlog = turns.new(Pending { windows: Windows.new(), stragglers }),
      Output = turns.new(Size(0)),
      Outbox = queue.Queue<List<u8>>.new(2) {
    if workers == 0 { finish(job, 0) }
    cores.each(workers + Int(job.out is not none), core => {
      if core < workers { write_slices(job, plan, core, workers) } else { save_outbox(job.out) }
    }) catch turns.Canceled(_) {
      panic("a wait is canceled only after another core has failed")
    }
  }
}

fn finish(job: Job, written: Size) {
  if written != job.entry_count {
    panic("the timeline should have as many entries as the logs")
  }

  queue.close(outbox)
}

fn save_outbox(out: Path?) {
  io.save_or_print(
    out,
    add => loop {
      match queue.pop(outbox) {
        :ok(bytes) => add(bytes)
        :done => return
        :not_yet => fail turns.Canceled {}
      }
    },
  )
}

// What a core keeps from one slice to the next, so as not to allocate it again.
type Desk {
  labels: [Label],
  writer: Writer,
  buffer: Buffer = Buffer {},
  tickets: List<u64> = [],
  line_digits: List<u64> = [],
}

fn write_slices(job: Job, plan: Plan, first: Size, stride: Size) {
  labels = job.sources.map(log => Label.new(log.name))
  var desk = Desk { labels, writer: Writer.new(labels, 2 * job.slice_weight) }
  for slice in first..plan.slice_count() by stride {
    // A slice whose output outgrows the writer has to take its turn early.
    var earlier: Size? = none
    count = desk.write_slice(job, plan, slice, bytes => {
      if earlier is none { earlier = turns.wait(Output, slice) }
      emit(job, bytes)
    })

    written = count + (earlier else panic("every slice ends with a flush"))
    if slice + 1 == plan.slice_count() { finish(job, written) }
    Output.pass(written)
  }
}

fn emit(job: Job, bytes: [u8]) {
  if job.out is none {
    io.with_stdout(add => add(bytes))
  } else if not queue.put(outbox, copy bytes) {
    fail turns.Canceled {}
  }
}

// Returns how many entries it wrote.
fn Desk.write_slice<E>(
  edit self,
  job: Job,
  plan: Plan,
  slice: Size,
  emit: fn([u8]) fails E,
) -> Size {
  var parcels = List<Parcel>()
  loaded = load(job, plan, slice, edit @buffer, edit parcels)
  end = plan.end(slice)
  var pending = turns.wait(Backlog, slice)
  released = pending.windows.exchange(slice, parcels)
  var (stragglers, unfinished) = take_stragglers(pending, end, job.slice_weight)

  whole_runs = released.map(parcel => Run { from: 0, to: parcel.piece().spans.count(), slice })
  var parts = loaded.map(block => Part { piece: block.piece(@buffer), runs: block.due })
  for at, parcel in released {
    parts.push(Part { piece: parcel.piece(), runs: whole_runs[at..=at] })
  }

  order = Order.new(parts, plan.start(slice), end)
  var count = order.sort(edit @tickets), done = 0
  tickets = @tickets[..count]
  timeline.spell_all_lines(order, edit @line_digits)
  sheet = Sheet.new(order, @labels, @line_digits)
  loop {
    for entry in stragglers {
      count += add_straggler(entry, sheet, tickets, edit done, edit @writer, emit)
    }

    rest = take unfinished else break
    (stragglers, unfinished) = take_stragglers(rest, end, job.slice_weight)
  }

  @writer.add_all(sheet, tickets[done..], emit)
  @writer.flush(emit)
  count
}

// Takes the stragglers before `end`, and passes the backlog on. If they weigh more than `limit`, it
// takes only some, and returns the backlog for another call.
fn take_stragglers(take pending: Pending, end: Key, limit: Size) -> (List<Entry>, Pending?) {
  taken = pending.stragglers.take_before(end, limit)
  if pending.stragglers.has_before(end) { return (taken, pending) }
  Backlog.pass(pending)
  (taken, none)
}

// A block whose entries are `from` to `to` in a buffer. Those in the runs belong to this slice.
type Loaded { source: Size, from: Size, to: Size, jumps: List<Jump>, due: List<Run> = [] }

fn Loaded.piece(self, buffer: Buffer) -> Piece {
  Piece {
    source: @source,
    text: buffer.text,
    spans: buffer.spans().part(@from, @to),
    jumps: @jumps,
  }
}

// Reads a slice's blocks into the buffer, and copies what belongs to later slices into parcels.
fn load(
  job: Job,
  plan: Plan,
  slice: Size,
  edit buffer: Buffer,
  edit parcels: List<Parcel>,
) -> List<Loaded> {
  buffer.clear()
  plan.blocks(slice).map(place => {
    (index, from) = (job.indexes[place.source], buffer.table.count)
    jumps_found = index.read(job.sources[place.source], place.number, edit buffer)
    buffer.end_last_line()
    var block = Loaded { source: place.source, from, to: buffer.table.count, jumps: jumps_found }
    floor = index.blocks[place.number].floor
    block.due = block.piece(buffer).divide(floor, plan, slice, edit parcels)
    block
  })
}

// Writes the entries from `done` on that come before a straggler, and then that. A straggler that's
// above its block's floor has a ticket too, and is left to be written by that. Returns 1 if it
// wrote the straggler.
fn add_straggler<E>(
  entry: Entry,
  sheet: Sheet,
  tickets: [u64],
  edit done: Int,
  edit writer: Writer,
  emit: fn([u8]) fails E,
) -> Size {
  order = sheet.order
  if done < tickets.size and order.key(tickets[done]).is_before(entry.key) {
    count = tickets[done..].partition_point(ticket => order.key(ticket).is_before(entry.key))
    writer.add_all(sheet, tickets[done..done + count], emit)
    done += count
  }

  if done < tickets.size and order.key(tickets[done]) == entry.key { return 0 }
  writer.add(entry.key, entry.text, entry.jump, emit)
  1
}
