// Decides which of a log's entries fit no window.
//
// The result is just as if every entry had gone through the window, but a block goes in as one
// item, and is only read if that's not enough to decide.
import ./blocks { Index }
import ./entries
import ./instant { Instant }
import ./logs { Log }
import ./spans { Buffer, Spans }
import ./windows { Held, Window }

// `rough` has only whole blocks, as if each one's entries were all at its floor. So it lags behind
// the real window, and what doesn't fit it is certainly a straggler. `exact` has only seen the
// first `exact_blocks`, until it has to judge an entry. It then takes in the rest whole, and opens
// only those that come to its front.
pub type Judge {
  log: read Log,
  index: read Index,
  exact: Window,
  rough: Window,
  exact_blocks: Size = 0,
  opened: Buffer = Buffer {},

  // The blocks that were tried, each without what's below its new floor.
  pub readonly judged: List<Held> = [],
}

pub fn Judge.new(log: Log, index: Index, capacity: Size) -> Judge {
  Judge { log, index, exact: Window.new(capacity), rough: Window.new(capacity) }
}

// Takes in the next block, which has no stragglers.
pub fn Judge.pass_unread(edit self, number: Size) { @pass_roughly(unread(@index, number)) }

// Takes in the next block, and returns whether each of its entries is a straggler.
pub fn Judge.try_block(edit self, number: Size, spans: Spans, has_one_at_most: Bool) -> List<Bool> {
  // Usually just one entry can be a straggler, and it's much too late for there to be any doubt.
  var verdicts = List.filled_by(spans.count(), at => @is_surely_late(spans.time(at)))
  if not (has_one_at_most and verdicts.has(true)) {
    @skip_to(number)
    for at in 0..spans.count() { verdicts[at] = @try_entry(held(spans, at)) }
  }

  whole = summarize(number, spans, verdicts)
  @pass_roughly(whole)
  @judged.push(whole)
  verdicts
}

fn Judge.is_surely_late(self, time: Instant) -> Bool { not @rough.fits(time) }

fn Judge.has_surely_left(self, block: Size) -> Bool {
  @is_surely_late(Instant { micros: @index.blocks[block].latest, nanos: 999 })
}

// Gets ready to try the entries of this block.
fn Judge.skip_to(edit self, block: Size) {
  for number in @exact_blocks..block {
    if @has_surely_left(number) { continue }
    whole = match @judged.get(@judged.partition_point(each => (each.block else 0) < number)) {
      some(found) if found.block == number => copy found
      else => unread(@index, number)
    }

    if @exact.fits(whole.time) { @exact.add(whole) }
  }

  @exact_blocks = block + 1
}

fn Judge.pass_roughly(edit self, whole: Held) {
  if @rough.fits(whole.time) { @rough.add(whole) }
  while @rough.is_overfull() { _ = @rough.release() }
}

// Takes in an entry, unless it's a straggler, and returns whether it is.
fn Judge.try_entry(edit self, entry: Held) -> Bool {
  while @exact.is_overfull() and @exact.release() is some(front) {
    if front.block is some(number) { @open(number, front.time) }
  }

  if not @exact.fits(entry.time) { return true }
  @exact.add(entry)
  false
}

// Puts a block's entries back in its place.
fn Judge.open(edit self, number: Size, floor: Instant) {
  if @has_surely_left(number) { return }
  @opened.clear()
  _ = @index.read(@log, number, edit @opened)
  spans = @opened.spans()
  for at in 0..spans.count() {
    if not spans.time(at).is_before(floor) { @exact.add(held(spans, at)) }
  }
}

// Returns the block's floor, and the weight of its entries from there on. If they're all
// stragglers, the floor is the latest of them.
fn summarize(block: Size, spans: Spans, is_late: [Bool]) -> Held {
  var floor = spans.time(is_late.find(false) else 0)
  if is_late.has(false) {
    for at in 0..spans.count() {
      if spans.time(at).is_before(floor) and not is_late[at] { floor = spans.time(at) }
    }
  } else {
    for at in 0..spans.count() {
      if floor.is_before(spans.time(at)) { floor = spans.time(at) }
    }
  }

  var weight = entries.weight_of(spans.text_size(), spans.count())
  for at in 0..spans.count() {
    if is_late[at] and spans.time(at).is_before(floor) { weight -= spans.weight(at) }
  }

  Held { time: floor, weight, block }
}

fn unread(index: Index, block: Size) -> Held {
  Held { time: index.blocks[block].floor(), weight: index.weight_of(block), block }
}

fn held(spans: Spans, at: Size) -> Held { Held { time: spans.time(at), weight: spans.weight(at) } }
