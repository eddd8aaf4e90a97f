import random { Rng }

// Returns the line and the seconds of each jump, in a log with entries at these seconds.
fn jumps_in(seconds: [Int], entry_bytes: Size = 100) -> List<(Int, Int)> {
  var detector = Detector.new(1m)
  for index, second in seconds {
    detector.observe(Instant { micros: second * 1_000_000 }, index + 1, index * entry_bytes)
  }

  detector.finish()
  detector.found.map(jump => (jump.line, jump.by.seconds()))
}

test "a step that lasts is a jump" {
  expect jumps_in([0, 1, 61, 62]) == [(3, 60)]
  expect jumps_in([0, 1, 60, 61]) == []
  expect jumps_in([3600, 3601, 1, 2, 3]) == [(3, -3600)]
  expect jumps_in([0, 1, 1001, 1002, 9002, 9003]) == [(3, 1000), (5, 8000)]
}

test "stragglers aren't jumps, wherever they are and however long" {
  entry_bytes = each(100, 10 * horizon_bytes)
  expect jumps_in([5000, 5001, 1, 5002, 5003], entry_bytes) == []
  expect jumps_in([0, 1, 5000, 2, 3], entry_bytes) == []
  expect jumps_in([5000, 1, 5002, 5003], entry_bytes) == []
  expect jumps_in([1, 5000, 5001, 2], entry_bytes) == []
  expect jumps_in([99, 100, 41, 102, 103], entry_bytes) == []
}

test "stragglers side by side aren't jumps" {
  expect jumps_in([9000, 9001, 5000, 1000, 9002, 9003]) == []
  expect jumps_in([9000, 9001, 1000, 6000, 9002, 9003]) == []
}

test "a straggler doesn't hide a jump" {
  expect jumps_in([0, 1, 1001, 1002, -9000, 1003, 1004]) == [(3, 1000)]

  // The jump is measured from the entry above the stragglers.
  expect jumps_in([300, 301, 1, 2, 602, 603]) == [(5, 301)]
}

test "two stragglers side by side don't hide a clock that was set back and has about caught up" {
  steady = List.filled_by(900, i => i - 300 * Int(i > 300))
  (at, first, second) = each((590, 100, 110), (800, 290, 300), (800, 100, 290))
  expect jumps_in(steady[..at] + [first, second] + steady[at..]) == [(302, -299)]
}

test "an entry that's only just late gets no note, though the step after it is large" {
  expect jumps_in([0, 45, 90, 70, 135, 180]) == []
}

test "a buffered burst is told from a clock that's set back by how soon it catches up" {
  steady = List.filled_by(301, i => i)
  expect jumps_in(steady + List.filled_by(40, i => i * 10)) == []
  expect jumps_in(steady + List.filled_by(400, i => i)) == [(302, -300)]
}

test "a jump of years doesn't make a busy log seem quiet" {
  years = 1_000_000_000
  steady = List.filled_by(301, i => i + years * Int(i > 10))
  expect jumps_in(steady + List.filled_by(40, i => years + i * 10)) == [(12, years + 1)]
}

test "shuffling a busy log doesn't make it seem quiet" {
  expect jumps_in(List.filled_by(7200, i => i * 4451 % 7200)).size < 72
}

test "entries from the future aren't jumps, even far apart" {
  (first, second) = each((2000, 9000), (9000, 2000), (5000, 2000))
  expect jumps_in([0, 1, first, second, 2, 3]) == []
}

test "a clock that's catching up doesn't undo the silences that it passes" {
  found = jumps_in([0, 1, 2, 102, 103] + List.filled_by(400, i => i - 200))
  expect found == [(4, 100), (6, -303)]
}

// Times alone can't tell these from a clock that's set back to where the log turned quiet.
test "sparse entries after busy ones, and a return to those, are a burst from the future" {
  expect jumps_in([0, 1, 2, 600, 1200, 1800, 2400, 3, 4]) == []
}

test "a second entry may be from the future, since the log has shown no pace yet" {
  expect jumps_in([0, 600, 1, 2, 1200, 1201]) == [(5, 1198)]
}

test "an entry from the future is a stray from four usual gaps ahead" {
  expect jumps_in([0, 50, 100, 300, 101, 102]) == []
  expect jumps_in([0, 50, 100, 299, 101, 102]) == [(4, 199), (5, -198)]
}

test "a step that's undone beyond the horizon is two jumps" {
  expect jumps_in([0, 1, 5001, 5002, 2, 3], horizon_bytes) == [(3, 5000), (5, -5000)]
}

// These two give the limits as numbers, so that a change to the constants shows.
test "a step is undone 128 KiB later, and not a byte after that" {
  away = each(5000, -5000)
  expect jumps_in([0, 1, away, away + 1, 2, 3], 131_072 / 2) == []
  expect jumps_in([0, 1, away, away + 1, away + 2, 2, 3], 131_073 / 3)
    == [(3, away - 1), (6, -away)]
}

test "a step is undone by the eighth large step after it, and not by the ninth" {
  away = each(5000, -5000)
  burst = List.filled_by(9, i => away + 120 * i)
  expect jumps_in([0, 1] + burst[..8] + [2, 3]) == []
  expect jumps_in([0, 1] + burst + [2, 3])
    == [(3, away - 1)] + List.filled_by(8, i => (4 + i, 120)) + [(12, 2 - burst[8])]
}

test "in an ordered log, the jumps are the long gaps" (gaps: List<u8>) {
  seconds = List.filled_by(gaps.size, i => gaps[..=i].sum(gap => Int(gap)))
  var expected = List<(Int, Int)>()
  for index in 2..gaps.size - 1 {
    if gaps[index] >= 60 { expected.push((index + 1, gaps[index])) }
  }

  expect jumps_in(seconds) == expected
}

// A log's times, and the line and the seconds of each jump that it was built with.
type Story { seconds: List<Int> = [], jumps: List<(Int, Int)> = [] }

// Adds the entries that follow one at `now`, and returns the last one's time.
fn Story.go_on(edit self, now: Int, count: Size, gap: Int) -> Int {
  for index in 1..=count { @seconds.push(now + index * gap) }
  now + count * gap
}

// How far from `now` a stray entry is. The worst place for one is about where a jump left off.
fn any_stray(now: Int, left: Int, edit rng: Rng) -> Int {
  match rng.below(4) {
    0 => -1 - rng.below(1 << rng.below(20))
    1 => -1 - rng.below(2 * (now - left).abs() + 1)
    2 if (now - left).abs() > 200 => left - now - 30 + rng.below(61)
    else => if rng.below(4) == 0 { 200 + rng.below(10_000) } else { -1 - rng.below(600) }
  }
}

// This knows where the clock jumped, and nothing of how that's found.
test "a lone stray entry neither removes nor moves a jump's note, and gets none" (seed: u32) {
  var rng = random.new(seed), story = Story {}
  gap = [1, 1, 5, 25][rng.below(4)]
  by = [-1, 0, 1][rng.below(3)] * gap * (100 + rng.below(200))
  var now = 0, left = 0
  if rng.below(4) == 0 { story.seconds.push(-rng.below(2 * by.abs() + 100)) }

  // An entry from the future is only a stray if it's far ahead of the pace that these set.
  now = story.go_on(now, 30, gap)
  for part in 0..2 {
    if part == 1 and by != 0 {
      story.jumps.push((story.seconds.size + 1, by + gap))
      (left, now) = (now, now + by)
    }

    for _ in 0..1 + rng.below(12) {
      now = story.go_on(now, 3 + rng.below(1 << rng.below(9)), gap)
      story.seconds.push(now + any_stray(now, left, edit rng))
    }

    now = story.go_on(now, 3, gap)
  }

  if rng.below(4) == 0 { story.seconds.push(min(left, now - 1)) }
  expect jumps_in(story.seconds, entry_bytes: 14) == story.jumps
}

const paces = [1, 20, 31, 45, 59, 60, 61, 600, 3600, 86_400]

// The entries come in clusters of 1 to 10, a second apart, as a timer's jobs might write them. The
// log has shown its pace by the place where the clock lands.
test "a clock that's set back is noted at any pace, wherever it lands" (seed: u32) {
  var rng = random.new(seed), story = Story {}, now = 0
  (gap, cluster) = (paces[rng.below(paces.size)], [1, 1, 2, 10][rng.below(4)])
  period = gap + cluster - 1
  for _ in 0..1 + rng.below(3) {
    for _ in 0..17 + rng.below(30) { now = story.go_on(story.go_on(now, 1, gap), cluster - 1, 1) }
    by = -60 - period * (4 + rng.below(8)) - [0, rng.below(period)][rng.below(2)]
    story.jumps.push((story.seconds.size + 1, by + gap))
    now += by
    for _ in 0..=-by / period { now = story.go_on(story.go_on(now, 1, gap), cluster - 1, 1) }
  }

  // The usual gaps may be noted too, as silences.
  expect jumps_in(story.seconds, entry_bytes: 14).filter(((_, by)) => by != gap) == story.jumps
}

test "late entries, alone or buffered, change no note at any pace" (seed: u32) {
  var rng = random.new(seed), story = Story {}
  gap = paces[rng.below(paces.size)]
  now = story.go_on(0, 3 + rng.below(30), gap)
  (above, count) = (story.seconds.size, 1 + rng.below(6))

  // They often land by an earlier entry. It takes a large step back to begin a burst.
  least = if count == 1 { 1 } else { 31 }
  lag = max([rng.below(20 * gap), gap * rng.below(20)][rng.below(2)], least)
  _ = story.go_on(now - lag - 1, count, 1)
  _ = story.go_on(now, 2 + rng.below(10), gap)
  lines = List.filled_by(story.seconds.size, at => at + 1)[2..story.seconds.size - 1]
  silences = lines.filter(line => gap >= 60 and not (above < line <= above + count))
  expect jumps_in(story.seconds, entry_bytes: 14) == silences.map(line => (line, gap))
}
