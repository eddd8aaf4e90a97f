// The last pass, which takes the logs through their windows a slice at a time, and merges them with
// the stragglers.
//
// Each core reads, orders and formats a whole slice, so the text stays in its cache. The slices
// take turns only to visit the windows and to be written. While one waits to be written, its core
// reads the next.
import cores
import tasks
import ./blending
import ./blocks { Index }
import ./entries { Entry, Key }
import ./ledgers { Ledger }
import ./logs { Log }
import ./ordering { Order, Part }
import ./outlets { Outbox, Outlet, Output, Target }
import ./pieces { Segment }
import ./pools { Pool, Spares }
import ./searches { Search }
import ./side_sort { Sorted }
import ./slices { Place, Plan }
import ./spans { Buffer }
import ./timeline { Label, Sheet, Writer }
import ./turns { Turns }
import ./waiting { Deposit, Waiting, Windows }

// What the earlier slices have left for the later ones.
type Pending { windows: Windows, stragglers: Sorted }

locked port Backlog = Turns<Pending>

// Hands out the slices in order.
type Dealer { dealt: Size = 0, count: Size }

fn Dealer.deal(edit self) -> Size? {
  if @dealt == @count { return none }
  @dealt += 1
  @dealt - 1
}

locked port Slices = Dealer { deal }

pub data Job {
  sources: [Log],
  indexes: [Index],
  entry_count: Size,
  capacities: [Size],  // of the windows
  cores: Size,
  slice_weight: Size,
  search: Search,
  out: Path?,
}

pub fn write_timeline(job: Job, take stragglers: Sorted) {
  plan = slices.plan(job.indexes, job.slice_weight, job.capacities)
  workers = min(min(job.cores, cores.most_threads), plan.slice_count())
  target = Target {
    slice_count: plan.slice_count(),
    entry_count: job.entry_count,
    has_outbox: job.out is not none,
  }

  windows = Windows.new(waiting.most_waiting(job.indexes, job.capacities))
  with Slices = Dealer { count: plan.slice_count() },
      Backlog = turns.new(Pending { windows, stragglers }),
      Spares = Pool.new(4 * job.slice_weight),
      Output = turns.new(Ledger.new()),
      Outbox = outlets.Mail.new() {
    if workers == 0 { target.finish(Ledger.new()) }
    outlets.clean_up_at_signal(
      job.out,
      () => cores.each(workers + Int(target.has_outbox), core => {
        if core < workers { write_slices(job, plan, target) } else { outlets.save_outbox(job.out) }
      }) catch turns.Canceled(_) {
        if not tasks.is_canceled() {
          panic("only a signal or another core's failure cancels a wait")
        }
      },
    )
  }
}

// What a core keeps from one slice to the next, so as not to allocate it again.
type Desk {
  labels: [Label],
  writer: Writer,
  buffer: Buffer,
  deposit: Deposit = Deposit.new(),
  released: Waiting = Waiting.new(),
  tickets: List<u64> = [],
  line_digits: List<u64> = [],
}

fn write_slices(job: Job, plan: Plan, target: Target) {
  labels = job.sources.map(log => Label.new(log.name))
  var desk = Desk {
    labels,
    writer: Writer.new(labels, job.search, 2 * job.slice_weight),
    buffer: Buffer.for_text(job.slice_weight),
  }

  desk.tickets.reserve_exact(job.slice_weight / 128)
  desk.line_digits.reserve_exact(job.slice_weight / 128)
  while Slices.deal() is some(slice) { desk.weave(job, plan, target, slice) }
  desk.writer.deliver()
}

// Leaves a slice's entries in the writer, which may still have the one before.
fn Desk.weave(edit self, job: Job, plan: Plan, target: Target, slice: Size) {
  @buffer.rewind()
  var segments = plan.blocks(slice).map(place => {
    @writer.deliver_if_due()
    load(job, place, plan, slice, edit @buffer, edit @deposit)
  })

  // Whoever has the backlog may be waiting for what's in the writer.
  var pending = Backlog.try_take(slice) else {
    @writer.deliver()
    turns.wait(Backlog, slice)
  }

  end = plan.end(slice)
  pending.windows.exchange(slice, edit @deposit, edit @released)
  stragglers = take_stragglers(pending, end, job.slice_weight)

  segments.append(@released.unpack_loose(edit @buffer))
  var parts = segments.map(each => Part { piece: each.piece(@buffer), strips: each.due })
  for parcel in @released.parcels { parts.push(Part { piece: parcel.piece() }) }
  for bundle in @released.bundles {
    for segment in bundle.segments { parts.push(Part { piece: segment.piece(bundle.buffer) }) }
  }

  order = Order.new(parts, plan.start(slice), end)
  @writer.deliver_if_due()
  count = order.sort(edit @tickets)
  tickets = @tickets[..count]
  timeline.spell_all_lines(order, edit @line_digits)
  sheet = Sheet.new(order, @labels, @line_digits)

  @writer.begin_slice(Outlet.new(target, slice))
  write_merged(sheet, tickets, stragglers, end, job.slice_weight, edit @writer)
  @released.recycle()
}

// Some of a slice's stragglers. If there are more, the backlog is held until they're taken.
type Stragglers { entries: List<Entry>, unfinished: Pending? = none }

// Takes the stragglers before `end`, and passes the backlog on. If they weigh more than `limit`, it
// takes only some.
fn take_stragglers(take pending: Pending, end: Key, limit: Size) -> Stragglers {
  taken = pending.stragglers.take_before(end, limit)
  if pending.stragglers.has_before(end) {
    return Stragglers { entries: taken, unfinished: pending }
  }

  Backlog.pass(pending)
  Stragglers { entries: taken }
}

// Writes a slice's own entries, and its stragglers from `first` on.
fn write_merged(
  sheet: Sheet,
  tickets: [u64],
  take first: Stragglers,
  end: Key,
  limit: Size,
  edit writer: Writer,
) {
  proved require sheet.order.are_in_order(tickets)

  // No entry is left out.
  claim if succeeds {
    (every key in sheet.order.keys_of(tickets) { writer.ledger.keys.has(key) })
      and (every entry in (old first).entries { writer.ledger.keys.has(entry.key) })
      and every take_stragglers(_, _, _) returned more {
        every entry in more.entries { writer.ledger.keys.has(entry.key) }
      }
  }

  var stragglers = take first, done: Size = 0
  blending.add_all(stragglers.entries, sheet, tickets, edit done, edit writer)
  while take stragglers.unfinished is some(rest) {
    invariant every key in sheet.order.keys_of(tickets) {
      blending.is_due(key, sheet, tickets[done..], writer)
    }

    invariant every entry in (old first).entries {
      blending.is_due(entry.key, sheet, tickets[done..], writer)
    }

    invariant every take_stragglers(_, _, _) returned more {
      every entry in more.entries { blending.is_due(entry.key, sheet, tickets[done..], writer) }
    }

    stragglers = take_stragglers(rest, end, limit)
    blending.add_all(stragglers.entries, sheet, tickets, edit done, edit writer)
  }

  writer.add_all(sheet, tickets[done..])
}

// Reads one of a slice's blocks into the buffer, and copies what belongs to later slices into
// the deposit.
fn load(
  job: Job,
  place: Place,
  plan: Plan,
  slice: Size,
  edit buffer: Buffer,
  edit deposit: Deposit,
) -> Segment {
  (index, from) = (job.indexes[place.source], buffer.table.count)
  jumps_found = index.read(job.sources[place.source], place.number, edit buffer)
  buffer.end_last_line()
  var block = Segment { source: place.source, from, to: buffer.table.count, jumps: jumps_found }
  floor = index.blocks[place.number].floor()
  (due, early) = block.piece(buffer).divide(floor, plan, slice)
  deposit.add(block.piece(buffer), early)
  block.due = due
  block
}
