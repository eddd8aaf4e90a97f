// Finds the places in a log where its clock seems to have jumped.
//
// A jump is a large step in time from one entry to the next. But a straggler or a buffered burst
// begins with such a step too, so each step is kept in doubt for a while, to see if it's undone.
import ./instant { Instant }

// A step is a jump once the log has gone on for this long, or has taken this many more large steps.
// A reader holds back the entries that are in doubt, so the first of these bounds its buffer.
const horizon_bytes = 1 << 17
const max_doubts = 8

// A large step to the entry at `line`, with the detector's state just before it.
type Doubt { by: Duration, line: Size, offset: Size, from: Instant, before: Progress }

// How many entries there have been, and about how much time went by over them, apart from jumps.
type Progress { count: Size = 0, elapsed: Duration = 0s }

type Jump { line: Size, by: Duration }

pub type Detector {
  threshold: Duration,
  previous: Instant? = none,
  progress: Progress = Progress {},
  doubts: List<Doubt> = [],
  found: Deque<Jump> = Deque(),
}

pub fn Detector.new(threshold: Duration) -> Detector { Detector { threshold } }

// Takes in the next entry, which is `offset` bytes into its log.
pub fn Detector.observe(edit self, time: Instant, line: Size, offset: Size) {
  while @doubts.first() is some(doubt)
      and offset - doubt.offset > horizon_bytes
      and @has_follower(doubt) {
    @settle_oldest()
  }

  var from = @previous else time
  step = time.since(from)
  if @doubts.find_where(doubt => doubt.is_undone(time, step, @progress.count)) is some(index) {
    // Carry on as if the entries in between weren't there.
    from = @doubts[index].from
    @progress = @doubts[index].before
    @doubts.truncate(index)
  }

  // Half the threshold is enough for a doubt. Otherwise a straggler that's just under it could be
  // followed by a return that's just over it, and the return would look like a jump.
  by = time.since(from)
  if by.abs() > @threshold / 2 {
    if @doubts.size == max_doubts { @settle_oldest() }
    @doubts.push(Doubt { by, line, offset, from, before: @progress })
  }

  if by > -@threshold { @progress.elapsed += min(by, @threshold) }
  @progress.count += 1
  @previous = time
}

// Whether an entry, which is `step` after the one above it, shows that this was no jump.
fn Doubt.is_undone(self, time: Instant, step: Duration, count: Size) -> Bool {
  has_leapt_back = step.abs() >= @by.abs() / 2 and time.since(@from).abs() <= @by.abs() / 4
  if has_leapt_back { return true }
  if @by > 0s or time.is_before(@from) { return false }

  // A clock that's set back catches up at the log's usual pace, and a burst does so much sooner.
  usual_gap = @before.elapsed / @before.count
  usual_gap * (count - @before.count) < @by.abs() / 2
}

fn Detector.has_follower(self, doubt: Doubt) -> Bool { @progress.count > doubt.before.count + 1 }

// A first or last entry that's alone on its side of a step is more likely to be misplaced.
fn Detector.settle_oldest(edit self) {
  doubt = @doubts.remove(0)
  if doubt.by.abs() >= @threshold and doubt.before.count > 1 and @has_follower(doubt) {
    @found.push_back(Jump { line: doubt.line, by: doubt.by })
  }
}

pub fn Detector.finish(edit self) {
  while not @doubts.is_empty() { @settle_oldest() }
}

// Whether it's known if the clock jumped at an entry that has been observed.
pub fn Detector.has_settled(self, line: Size) -> Bool {
  oldest = @doubts.first() else return true
  line < oldest.line
}

// Returns how far the clock jumped at a settled entry. Call it for each of them, in order.
pub fn Detector.take_jump(edit self, line: Size) -> Duration? {
  if @found.first()?.line == line { @found.pop_front()?.by } else { none }
}
