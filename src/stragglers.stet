// The second pass, which finds the entries that fit no window.
//
// A straggler at the end of a log may belong at the start of the timeline, so all of them have to
// be found before anything is written. The result is just as if every entry had gone through the
// window, but a block goes in as one item, and is only read if that's not enough to decide.
import cores
import io
import ./blocks { Index }
import ./entries { Entry }
import ./instant { Instant }
import ./logs { Log }
import ./pieces { Piece }
import ./side_sort { SideSort }
import ./spans { Buffer, Spans }
import ./surveys { Survey }
import ./windows { Held, Window }

// `judged` has the blocks that were read, each without what's below its new floor.
data Spill { count: Size = 0, judged: List<Held> = [] }

// The cores share one side sort, and so one budget.
type Collector { side: SideSort }

fn Collector.add_all(edit self, take found: List<Entry>) fails io.Error {
  for entry in take found { @side.add(entry) }
}

fn Collector.swap(edit self, edit side: SideSort) { swap(edit @side, edit side) }

locked port Collected = Collector { add_all, swap }

// Sends the logs' stragglers to the side sort, and raises the floors of their blocks. Returns how
// many each log had.
pub fn spill(
  sources: [Log],
  measured: [Survey],
  edit indexes: [Index],
  capacities: [Size],
  edit side: SideSort,
) -> List<Size> {
  with Collected = Collector { side: SideSort.new(0) } {
    Collected.swap(edit side)
    spills = cores.map(
      sources,
      log => spill_log(log, measured[log.source], indexes[log.source], capacities[log.source]),
    )
    for source, found in spills {
      for whole in found.judged {
        indexes[source].raise_floor(whole.block else panic("it's a block"), whole.time)
      }
    }

    Collected.swap(edit side)
    spills.map(found => found.count)
  }
}

fn spill_log(log: Log, survey: Survey, index: Index, capacity: Size) -> Spill {
  var result = Spill {}, buffer = Buffer {}
  reach = survey.last_band_within(capacity)
  if index.blocks.all(block => block.bands.first <= reach) { return result }
  var judge = Judge { log, index, exact: Window.new(capacity), rough: Window.new(capacity) }
  for number, block in index.blocks {
    if block.bands.first <= reach {
      judge.pass_roughly(unread(index, number))
      continue
    }

    // Usually just one entry can be a straggler, and it's much too late for there to be any doubt.
    buffer.clear()
    jumps = index.read(log, number, edit buffer)
    spans = buffer.spans()
    var verdicts = List.filled_by(spans.count(), at => judge.is_surely_late(spans.time(at)))
    if block.bands.second > reach or not verdicts.has(true) {
      judge.skip_to(number, result.judged)
      for at in 0..spans.count() { verdicts[at] = judge.try_entry(held(spans, at)) }
    }

    whole = summarize(number, spans, verdicts)
    judge.pass_roughly(whole)
    result.judged.push(whole)

    piece = Piece { source: log.source, text: buffer.text, spans, jumps }
    var found = List<Entry>()
    for at, is_late in verdicts {
      if is_late { found.push(piece.entry(at)) }
    }

    result.count += found.size
    Collected.add_all(found)
  }

  result
}

// Returns the block's floor, and the weight of its entries from there on. If they're all
// stragglers, the floor is the latest of them.
fn summarize(block: Size, spans: Spans, is_late: [Bool]) -> Held {
  var floor = spans.time(is_late.find(false) else 0)
  if is_late.has(false) {
    for at in 0..spans.count() {
      if spans.time(at).is_before(floor) and not is_late[at] { floor = spans.time(at) }
    }
  } else {
    for at in 0..spans.count() {
      if floor.is_before(spans.time(at)) { floor = spans.time(at) }
    }
  }

  var weight = entries.weight_of(spans.text_size(), spans.count())
  for at in 0..spans.count() {
    if is_late[at] and spans.time(at).is_before(floor) { weight -= spans.weight(at) }
  }

  Held { time: floor, weight, block }
}

fn unread(index: Index, block: Size) -> Held {
  Held { time: index.blocks[block].floor(), weight: index.weight_of(block), block }
}

fn held(spans: Spans, at: Size) -> Held { Held { time: spans.time(at), weight: spans.weight(at) } }

// `rough` has only whole blocks, as if each one's entries were all at its floor. So it lags behind
// the real window, and what doesn't fit it is certainly a straggler. `exact` has only seen the
// first `exact_blocks`, until it has to judge an entry. It then takes in the rest whole, and opens
// only those that come to its front.
type Judge {
  log: read Log,
  index: read Index,
  exact: Window,
  rough: Window,
  exact_blocks: Size = 0,
  opened: Buffer = Buffer {},
}

fn Judge.is_surely_late(self, time: Instant) -> Bool { not @rough.fits(time) }

fn Judge.has_surely_left(self, block: Size) -> Bool {
  @is_surely_late(Instant { micros: @index.blocks[block].latest, nanos: 999 })
}

// Gets ready to try the entries of this block. `judged` has the blocks that were read before it.
fn Judge.skip_to(edit self, block: Size, judged: [Held]) {
  for number in @exact_blocks..block {
    if @has_surely_left(number) { continue }
    whole = match judged.get(judged.partition_point(each => (each.block else 0) < number)) {
      some(found) if found.block == number => copy found
      else => unread(@index, number)
    }

    if @exact.fits(whole.time) { @exact.add(whole) }
  }

  @exact_blocks = block + 1
}

fn Judge.pass_roughly(edit self, whole: Held) {
  if @rough.fits(whole.time) { @rough.add(whole) }
  while @rough.is_overfull() { _ = @rough.release() }
}

// Takes in an entry, unless it's a straggler, and returns whether it is.
fn Judge.try_entry(edit self, entry: Held) -> Bool {
  while @exact.is_overfull() and @exact.release() is some(front) {
    if front.block is some(number) { @open(number, front.time) }
  }

  if not @exact.fits(entry.time) { return true }
  @exact.add(entry)
  false
}

// Puts a block's entries back in its place.
fn Judge.open(edit self, number: Size, floor: Instant) {
  if @has_surely_left(number) { return }
  @opened.clear()
  _ = @index.read(@log, number, edit @opened)
  spans = @opened.spans()
  for at in 0..spans.count() {
    if not spans.time(at).is_before(floor) { @exact.add(held(spans, at)) }
  }
}
