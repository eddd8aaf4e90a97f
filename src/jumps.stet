// Finds the places in a log where its clock seems to have jumped, by the rule in README.md.
//
// A large step from one entry to the next is a jump, unless the log *soon* comes *back* to where it
// left off, having *leapt* or *hurried* over the time in between. So each large step is kept in
// doubt for a while, to see if it's undone. The rule comes first here, and then the detector, which
// applies it to one entry after another.
part small_steps

import ./instant { Instant }

pub data Jump { line: Size, by: Duration }

// *Soon* is within this much of the log, and this many more large steps.
const horizon_bytes = 1 << 17
const max_doubts = 8

// A burst from the future is at least this many of the log's usual gaps ahead.
const least_gaps_ahead = 4

// A step in time to the entry at `line`, with the log's progress just before it.
type Step { by: Duration, line: Size, offset: Size, from: Instant, before: Progress }

// The entries since a step: the last one's time, about the latest, and how many there are.
type Way { last: Instant, reached: Instant, count: Size }

// Whether the next entry, which has this time, shows that the step was no jump.
//
// Once the log is back, a stretch of time has been crossed twice. If the clock was set back, the
// log went through it at its usual pace both times. A burst leaps over most of it, or hurries.
fn Step.is_undone(self, time: Instant, way: Way) -> Bool {
  if @by < 0s { @began_late_burst(time, way) } else { @began_early_burst(time, way) }
}

// After a step back, the log may come back to any time beyond where it left off. That part is no
// leap, and a log that hurries has to get all the way.
fn Step.began_late_burst(self, time: Instant, way: Way) -> Bool {
  (size, beyond) = (@by.abs(), time.since(@from))
  if not is_back(-beyond, size) { return false }
  leap = time.since(way.reached) - max(beyond, 0s)
  has_leapt(leap, size) or (beyond >= 0s and @has_hurried(size, way))
}

// After a step forward, it's the step itself that may have leapt.
fn Step.began_early_burst(self, time: Instant, way: Way) -> Bool {
  if not is_back(time.since(@from).abs(), @by) { return false }

  // A clock that was set back further passes here too, but on its way up.
  if way.last.since(time) < back_margin(@by) { return false }

  // A step back may land by any of a quiet log's gaps, and an ordinary one began no burst.
  if @by < @before.usual_gap(@by) * least_gaps_ahead { return false }
  stretch = way.reached.since(time)
  has_leapt(@by, stretch) or @has_hurried(stretch, way)
}

// *Back* is to within a quarter of the step.
fn is_back(distance: Duration, step_size: Duration) -> Bool { distance <= back_margin(step_size) }

fn back_margin(step_size: Duration) -> Duration { step_size / 4 }

// *Leapt* is over half of the stretch in one step.
fn has_leapt(leap: Duration, stretch: Duration) -> Bool { leap > stretch / 2 }

// *Hurried* is through the stretch at over twice the usual pace.
fn Step.has_hurried(self, stretch: Duration, way: Way) -> Bool {
  @before.usual_gap(stretch) * way.count < stretch / 2
}

// How many entries there have been, and how much time went by in steps under the threshold and in
// the longer gaps.
type Progress { count: Size = 0, elapsed: Duration = 0s, silent: Duration = 0s, silences: Size = 0 }

fn Progress.add(edit self, step: Duration, threshold: Duration) {
  @count += 1
  if step >= threshold {
    @silent += step
    @silences += 1
  } else if step > -threshold {
    @elapsed += step
  } else {
    // A jumbled log's long gaps only make up for its steps back, and mustn't make it seem quiet.
    @silences /= 2
  }
}

// The mean gap, with the silences taken to be `longest` at most. So they set a quiet log's pace,
// but a jump of years doesn't set a busy one's.
fn Progress.usual_gap(self, longest: Duration) -> Duration {
  (@elapsed + min(@silent, longest * @silences)) / max(@count - 1, 1)
}

// An entry that's `offset` bytes into its log.
type Sighting { time: Instant, line: Size, offset: Size }

// A large step that may yet be undone. If it isn't, and it's notable, it's a jump.
type Doubt { step: Step, is_notable: Bool }

// An entry that may be a lone stray is held in `behind` or `ahead`, until the next one shows
// whether it is. If so, it's passed over, and has no bearing on any step. Late ones are sifted out
// first, since the entry above a late one looks early. `previous` is the last to get through.
// `found` has the jumps in order, until the caller takes them.
pub type Detector {
  threshold: Duration,
  behind: Sighting? = none,
  ahead: Sighting? = none,
  previous: Instant? = none,
  progress: Progress = Progress {},
  doubts: Deque<Doubt> = Deque(),
  pub found: Deque<Jump> = Deque(),
}

pub fn Detector.new(threshold: Duration) -> Detector { Detector { threshold } }

// A plain copy would keep all the room that `found` has ever needed.
pub fn Detector.copy_without_found(self) -> Detector { Detector { ..self, found: Deque() } }

// Half the threshold is enough. Otherwise a straggler that's just under it could be followed by a
// return that's just over it, and the return would look like a jump.
fn Detector.largest_small_step(self) -> Duration { @threshold / 2 }

fn Detector.is_large(self, by: Duration) -> Bool { by.abs() > @largest_small_step() }

// Takes in the next entry, which is `offset` bytes into its log.
pub fn Detector.observe(edit self, time: Instant, line: Size, offset: Size) {
  if @behind.take() is some(held) and not @is_lone_late(held.time, time) { @sift_early(held) }
  entry = Sighting { time, line, offset }
  if time.since(@above() else time) < 0s { @behind = entry } else { @sift_early(entry) }
}

// The time of the last entry that's known not to be a lone late one.
fn Detector.above(self) -> Instant? { @ahead?.time else @previous }

fn Detector.is_lone_late(self, held: Instant, next: Instant) -> Bool {
  above = @above() else panic("a held entry is behind another")
  (lag, leap) = (above.since(held), next.since(held))
  is_back(above.since(next), lag) and @is_large(max(lag, leap))
}

fn Detector.sift_early(edit self, entry: Sighting) {
  if @ahead.take() is some(held) and not @is_lone_early(held, entry.time) { @follow(held) }
  by = entry.time.since(@previous else entry.time)
  if by > 0s and @is_large(by) { @ahead = entry } else { @follow(entry) }
}

fn Detector.is_lone_early(self, held: Sighting, next: Instant) -> Bool {
  @step_to(held).is_undone(next, Way { last: held.time, reached: held.time, count: 1 })
}

fn Detector.step_to(self, entry: Sighting) -> Step {
  Sighting { time, line, offset } = entry
  from = @previous else time
  Step { by: time.since(from), line, offset, from, before: @progress }
}

// This counts the step's own entry.
fn Detector.entries_since(self, step: Step) -> Size { @progress.count - step.before.count }

// Takes in an entry that's no lone stray.
fn Detector.follow(edit self, entry: Sighting) {
  while @doubts.first() is some(oldest) and not @is_soon_after(oldest.step, entry) {
    @settle_oldest()
  }

  @undo_steps(entry.time)
  step = @step_to(entry)
  if @is_large(step.by) { @doubt(step) }
  @progress.add(step.by, @threshold)
  @previous = entry.time
}

// The very next entry always is, however long the step's own entry is.
fn Detector.is_soon_after(self, step: Step, entry: Sighting) -> Bool {
  entry.offset - step.offset <= horizon_bytes or @entries_since(step) == 1
}

// Carries on as if the entries since each step that's undone weren't there. The latest steps go
// first, so that the return from a burst isn't taken for the return from a jump above it.
fn Detector.undo_steps(edit self, time: Instant) {
  var last = @previous else return

  // Most of a quiet log's steps are large, but one forward can only undo one back.
  if last.is_before(time) and @doubts.all(doubt => doubt.step.by > 0s) { return }
  var reached = last
  for index in reverse 0..@doubts.size {
    step = @doubts[index].step
    if step.is_undone(time, Way { last, reached, count: @entries_since(step) }) {
      (last, reached, @progress) = (step.from, step.from, step.before)
      while @doubts.size > index { @doubts.pop_back() }
    } else if reached.is_before(step.from) {
      reached = step.from
    }
  }

  @previous = last
}

fn Detector.settle_oldest(edit self) {
  Doubt { step, is_notable } = @doubts.pop_front() else panic("there is a doubt")
  if is_notable { @found.push_back(Jump { line: step.line, by: step.by }) }
}

// A log's first and last entries are each alone on their side of a step, so they're more likely to
// be misplaced than to show a jump. Only the two functions below treat them apart.

// The step after the first entry is never noted. If it's forward, that entry is taken to be late,
// so the log can't come back to it.
fn Detector.doubt(edit self, step: Step) {
  is_after_first = step.before.count == 1
  if is_after_first and step.by > 0s { return }
  if @doubts.size == max_doubts { @settle_oldest() }
  @doubts.push_back(Doubt { step, is_notable: step.by.abs() >= @threshold and not is_after_first })
}

// The step before the last entry is never noted. If that entry is held `behind`, it's taken to be
// late and left there, so it undoes no step.
pub fn Detector.finish(edit self) {
  if @ahead.take() is some(held) { @follow(held) }
  if @doubts.last() is some(latest) and @entries_since(latest.step) == 1 { @doubts.pop_back() }
  while not @doubts.is_empty() { @settle_oldest() }
}
