// Finds the places in a log where its clock seems to have jumped.
//
// A jump is a large step in time from one entry to the next. But a straggler or a buffered burst
// begins with such a step too, so each step is kept in doubt for a while, to see if it's undone.
import cpu/simd512
import ./instant { Instant, Micros }
import ./spans { Spans }

// A step is a jump once the log has gone on for this long, or has taken this many more large steps.
const horizon_bytes = 1 << 17
const max_doubts = 8

// A large step to the entry at `line`, with the detector's state just before it.
type Doubt { by: Duration, line: Size, offset: Size, from: Instant, before: Progress }

// How many entries there have been, and about how much time went by over them, apart from jumps.
type Progress { count: Size = 0, elapsed: Duration = 0s }

pub data Jump { line: Size, by: Duration }

pub type Detector {
  threshold: Duration,
  previous: Instant? = none,
  progress: Progress = Progress {},
  doubts: List<Doubt> = [],
  found: Deque<Jump> = Deque(),
}

pub fn Detector.new(threshold: Duration) -> Detector { Detector { threshold } }

// Takes in the next entry, which is `offset` bytes into its log.
pub fn Detector.observe(edit self, time: Instant, line: Size, offset: Size) {
  while @doubts.first() is some(doubt)
      and offset - doubt.offset > horizon_bytes
      and @has_follower(doubt) {
    @settle_oldest()
  }

  var from = @previous else time
  step = time.since(from)
  if @doubts.find_where(doubt => doubt.is_undone(time, step, @progress.count)) is some(index) {
    // Carry on as if the entries in between weren't there.
    from = @doubts[index].from
    @progress = @doubts[index].before
    @doubts.truncate(index)
  }

  // Half the threshold is enough for a doubt. Otherwise a straggler that's just under it could be
  // followed by a return that's just over it, and the return would look like a jump.
  by = time.since(from)
  if by.abs() > @threshold / 2 {
    if @doubts.size == max_doubts { @settle_oldest() }
    @doubts.push(Doubt { by, line, offset, from, before: @progress })
  }

  if by > -@threshold { @progress.elapsed += min(by, @threshold) }
  @progress.count += 1
  @previous = time
}

// Whether an entry, which is `step` after the one above it, shows that this was no jump.
fn Doubt.is_undone(self, time: Instant, step: Duration, count: Size) -> Bool {
  has_leapt_back = step.abs() >= @by.abs() / 2 and time.since(@from).abs() <= @by.abs() / 4
  if has_leapt_back { return true }
  if @by > 0s or time.is_before(@from) { return false }

  // A clock that's set back catches up at the log's usual pace, and a burst does so much sooner.
  usual_gap = @before.elapsed / @before.count
  usual_gap * (count - @before.count) < @by.abs() / 2
}

fn Detector.has_follower(self, doubt: Doubt) -> Bool { @progress.count > doubt.before.count + 1 }

// A first or last entry that's alone on its side of a step is more likely to be misplaced.
fn Detector.settle_oldest(edit self) {
  doubt = @doubts.remove(0)
  if doubt.by.abs() >= @threshold and doubt.before.count > 1 and @has_follower(doubt) {
    @found.push_back(Jump { line: doubt.line, by: doubt.by })
  }
}

pub fn Detector.finish(edit self) {
  while not @doubts.is_empty() { @settle_oldest() }
}

// Returns how far the clock jumped at a settled entry. Call it for each of them, in order.
pub fn Detector.take_jump(edit self, line: Size) -> Duration? {
  if @found.first()?.line == line { @found.pop_front()?.by } else { none }
}

// Does what `observe` does for each span. `text_offset` is where their text is in the log.
fn Detector.observe_all(edit self, spans: Spans, text_offset: Int) {
  var at = 0
  while at < spans.count() {
    @observe(spans.time(at), spans.lines[at], text_offset + spans.starts[at])
    at += 1
    if @doubts.is_empty() { at += @pass_small_steps(spans.from(at - 1)) }
  }
}

// Takes in the small steps that follow the first span all at once, and returns how many there were.
fn Detector.pass_small_steps(edit self, spans: Spans) -> Size {
  // A Duration is clamped at its limit, and near that it matters how the steps are added up.
  if @progress.elapsed.abs() > (1 << 59) * 1us { return 0 }
  count = count_small_steps(spans.micros, (@threshold / 2).micros())
  @progress.elapsed += spans.time(count).since(spans.time(0))
  @progress.count += count
  @previous = spans.time(count)
  count
}

simd fn count_small_steps(micros: [Micros], limit: Int) -> Size {
  require not micros.is_empty()

  simd512.enable()
  (before, after) = (micros[..micros.size - 1], micros[1..])
  for at in 0..after.size {
    if (after[at] - before[at]).abs() > limit { return at }
  }

  after.size
}

const jump_bytes = 16
const snapshot_bytes = 700

// The detector as it was before the block that begins at `line`.
type Snapshot { line: Size, detector: Detector }

// What later passes need to find the jumps in any one block. Every entry could be a jump, so if
// a block has many, they're found again from a snapshot. It then lists only those that were still
// in doubt at the block's end.
pub type Record {
  detector: Detector,
  listed: List<Jump> = [],
  snapshots: List<Snapshot> = [],
  pub readonly count: Size = 0,
}

pub fn Record.new(threshold: Duration) -> Record { Record { detector: Detector.new(threshold) } }

// Takes in the next block's entries, apart from a heading.
pub fn Record.add_block(edit self, spans: Spans, text_offset: Int) {
  line = spans.lines.first() else return

  // A copy of the empty `found` would keep all the room that it has ever needed.
  before = Snapshot { line, detector: Detector { ..@detector, found: Deque() } }
  @detector.observe_all(spans, text_offset)
  if @detector.found.size * jump_bytes > snapshot_bytes {
    @snapshots.push(before)
    @list_found_above(line)
  } else {
    @list_found_above(Size.largest())
  }
}

pub fn Record.finish(edit self) {
  @detector.finish()
  @list_found_above(Size.largest())
}

fn Record.list_found_above(edit self, line: Size) {
  while @detector.found.pop_front() is some(jump) {
    @count += 1
    if jump.line < line { @listed.push(jump) }
  }
}

// About how much memory this takes.
pub fn Record.bytes(self) -> Size { @listed.size * jump_bytes + @snapshots.size * snapshot_bytes }

// Returns the jumps in a block, in order. The arguments are what `add_block` was given.
pub fn Record.jumps_in(self, spans: Spans, text_offset: Int) -> List<Jump> {
  if @count == 0 or spans.count() == 0 { return [] }
  (first, last) = (spans.lines[0], spans.lines[spans.count() - 1])
  var found = List<Jump>()
  if @snapshots.get(@snapshots.partition_point(each => each.line < first)) is some(snapshot)
      and snapshot.line == first {
    var detector = copy snapshot.detector
    detector.observe_all(spans, text_offset)
    found = detector.found.into_list().into_filtered(jump => jump.line >= first)
  }

  from = @listed.partition_point(jump => jump.line < first)
  found.extend(@listed[from..@listed.partition_point(jump => jump.line <= last)])
  found
}
