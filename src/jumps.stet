// Finds the places in a log where its clock seems to have jumped.
//
// A jump is a large step in time from one entry to the next. But a straggler or a buffered burst
// begins with such a step too, so each step is kept in doubt for a while, to see if it's undone.
part small_steps

import ./instant { Instant }

// A step is a jump once the log has gone on for this long, or has taken this many more large steps.
const horizon_bytes = 1 << 17
const max_doubts = 8

// A burst from the future is at least this many of the log's usual gaps ahead.
const least_gaps_ahead = 4

// A large step to the entry at `line`, with the detector's state just before it.
type Doubt { by: Duration, line: Size, offset: Size, from: Instant, before: Progress }

// How many entries there have been, and how much time went by in steps under the threshold and in
// the longer gaps.
type Progress { count: Size = 0, elapsed: Duration = 0s, silent: Duration = 0s, silences: Size = 0 }

fn Progress.add(edit self, step: Duration, threshold: Duration) {
  @count += 1
  if step >= threshold {
    @silent += step
    @silences += 1
  } else if step > -threshold {
    @elapsed += step
  } else {
    // A jumbled log's long gaps only make up for its steps back, and mustn't make it seem quiet.
    @silences /= 2
  }
}

// The mean gap, with the silences taken to be `longest` at most. So they set a quiet log's pace,
// but a jump of years doesn't set a busy one's.
fn Progress.usual_gap(self, longest: Duration) -> Duration {
  (@elapsed + min(@silent, longest * @silences)) / max(@count - 1, 1)
}

pub data Jump { line: Size, by: Duration }

// An entry that's `offset` bytes into its log.
type Sighting { time: Instant, line: Size, offset: Size }

// An entry that may be a lone stray is held in `behind` or `ahead`, until the next one shows
// whether it is. If so, it's passed over, and has no bearing on any step. Late ones are sifted out
// first, since the entry above a late one looks early. `previous` is the last to get through.
// `found` has the jumps in order, until the caller takes them.
pub type Detector {
  threshold: Duration,
  behind: Sighting? = none,
  ahead: Sighting? = none,
  previous: Instant? = none,
  progress: Progress = Progress {},
  doubts: Deque<Doubt> = Deque(),
  pub found: Deque<Jump> = Deque(),
}

pub fn Detector.new(threshold: Duration) -> Detector { Detector { threshold } }

// A plain copy would keep all the room that `found` has ever needed.
pub fn Detector.copy_without_found(self) -> Detector { Detector { ..self, found: Deque() } }

// Half the threshold is enough. Otherwise a straggler that's just under it could be followed by a
// return that's just over it, and the return would look like a jump.
fn Detector.is_large(self, step: Duration) -> Bool { step.abs() > @threshold / 2 }

// Takes in the next entry, which is `offset` bytes into its log.
pub fn Detector.observe(edit self, time: Instant, line: Size, offset: Size) {
  if @behind.take() is some(held) and not @is_lone_late(held.time, time) { @sift_early(held) }
  entry = Sighting { time, line, offset }
  if time.since(@above() else time) < 0s { @behind = entry } else { @sift_early(entry) }
}

// The time of the last entry that's known not to be a lone late one.
fn Detector.above(self) -> Instant? { @ahead?.time else @previous }

fn Detector.is_lone_late(self, held: Instant, next: Instant) -> Bool {
  above = @above() else panic("a held entry is behind another")
  (lag, leap) = (above.since(held), next.since(held))
  above.since(next) <= lag / 4 and @is_large(max(lag, leap))
}

fn Detector.sift_early(edit self, entry: Sighting) {
  if @ahead.take() is some(held) and not @is_lone_early(held, entry.time) { @follow(held) }
  step = entry.time.since(@previous else entry.time)
  if step > 0s and @is_large(step) { @ahead = entry } else { @follow(entry) }
}

fn Detector.is_lone_early(self, held: Sighting, next: Instant) -> Bool {
  @step_to(held).is_undone(next, Way { last: held.time, reached: held.time, count: 1 })
}

fn Detector.step_to(self, entry: Sighting) -> Doubt {
  Sighting { time, line, offset } = entry
  from = @previous else time
  Doubt { by: time.since(from), line, offset, from, before: @progress }
}

// Takes in an entry that's no lone stray.
fn Detector.follow(edit self, entry: Sighting) {
  while @doubts.first() is some(doubt)
      and entry.offset - doubt.offset > horizon_bytes
      and @has_follower(doubt) {
    @settle_oldest()
  }

  @undo_steps(entry.time)
  step = @step_to(entry)

  // A first entry that's far behind the second is taken to be late.
  if @is_large(step.by) and (step.by < 0s or @progress.count > 1) {
    if @doubts.size == max_doubts { @settle_oldest() }
    @doubts.push_back(step)
  }

  @progress.add(step.by, @threshold)
  @previous = entry.time
}

// Carries on as if the entries since each step that's undone weren't there. The latest steps go
// first, so that the return from a burst isn't taken for the return from a jump above it.
fn Detector.undo_steps(edit self, time: Instant) {
  var last = @previous else return

  // Most of a quiet log's steps are large, but one forward can only undo one back.
  if last.is_before(time) and @doubts.all(doubt => doubt.by > 0s) { return }
  var reached = last
  for index in reverse 0..@doubts.size {
    doubt = @doubts[index]
    if doubt.is_undone(time, Way { last, reached, count: @progress.count - doubt.before.count }) {
      (last, reached, @progress) = (doubt.from, doubt.from, doubt.before)
      while @doubts.size > index { @doubts.pop_back() }
    } else if reached.is_before(doubt.from) {
      reached = doubt.from
    }
  }

  @previous = last
}

// The entries since a step: the last one's time, about the latest, and how many there are.
type Way { last: Instant, reached: Instant, count: Size }

// Whether the next entry shows that this was no jump.
//
// It has to be back where the log left off. Then a stretch of time has been crossed twice, and if
// the clock was set back, the log went through it at its usual pace both times. A burst leaps over
// most of it, or hurries through.
fn Doubt.is_undone(self, time: Instant, way: Way) -> Bool {
  (size, past) = (@by.abs(), time.since(@from))
  if past < -size / 4 { return false }
  if @by < 0s {
    leap = time.since(way.reached) - max(past, 0s)
    return leap > size / 2 or (past >= 0s and @is_hurried(size, way))
  }

  // A clock that was set back further passes here too, but on its way up.
  if past > size / 4 or way.last.since(time) < size / 4 { return false }

  // A step back may land by any of a quiet log's gaps, and an ordinary one began no burst.
  if size < @before.usual_gap(size) * least_gaps_ahead { return false }
  stretch = way.reached.since(time)
  size > stretch / 2 or @is_hurried(stretch, way)
}

fn Doubt.is_hurried(self, stretch: Duration, way: Way) -> Bool {
  @before.usual_gap(stretch) * way.count < stretch / 2
}

fn Detector.has_follower(self, doubt: Doubt) -> Bool { @progress.count > doubt.before.count + 1 }

// A first or last entry that's alone on its side of a step is more likely to be misplaced.
fn Detector.settle_oldest(edit self) {
  doubt = @doubts.pop_front() else panic("there is a doubt")
  if doubt.by.abs() >= @threshold and doubt.before.count > 1 and @has_follower(doubt) {
    @found.push_back(Jump { line: doubt.line, by: doubt.by })
  }
}

// A last entry that's behind the one above is taken to be late.
pub fn Detector.finish(edit self) {
  if @ahead.take() is some(held) { @follow(held) }
  while not @doubts.is_empty() { @settle_oldest() }
}
