// Reads local times, in a zone whose clocks may change.
import time
import zone { LocalTime, Zone }
import ./instant { Fraction, Instant }

// In seconds. No zone is as much as a day from UTC.
const day = 86_400

// A time that the clocks showed twice has both of these.
pub type Reading = earlier | later

// How a time was read. It only has a `reading` if it was repeated. If the choice holds all minute,
// any times of the same minute that come next are read with the same offset.
pub data Choice { reading: Reading? = none, holds_all_minute: Bool = true }

// The local times from `from` to `to` are all `ahead` of UTC in their earlier reading, and their
// later one is `repeat` after that. These are all in seconds.
type Stretch { from: Int = 0, to: Int = 0, ahead: Int = 0, repeat: Int = 0 }

// Reads one log's local times, in the order of its lines.
pub type Reader {
  zone: Frozen<Zone>,
  first_reading: Reading,
  last_repeated: Instant? = none,
  stretch: Stretch = Stretch {},
}

// The first repeated time takes `first_reading`, which is the earlier at the top of a log.
pub fn Reader.new(take zone: Frozen<Zone>, first_reading: Reading) -> Reader {
  Reader { zone, first_reading }
}

// `local` is in seconds since the clocks showed 1970. Returns none outside the years 0000 to 9999.
pub fn Reader.read(edit self, local: Int, fraction: Fraction) -> (Instant, Choice)? {
  if not (@stretch.from <= local < @stretch.to) { @stretch = stretch_at(@zone.value, local) }
  Stretch { from, to, ahead, repeat } = @stretch
  earlier = try Instant.of(local - ahead, fraction)
  minute = local - local.floor_mod(60)
  is_whole_minute = from <= minute and minute + 60 <= to
  if repeat == 0 {
    return (earlier, Choice { holds_all_minute: is_whole_minute })
  }

  later = try Instant.of(local - ahead + repeat, fraction)
  reading = if @last_repeated is some(last) { nearer(earlier, later, last) } else { @first_reading }
  chosen = if reading is :earlier { earlier } else { later }
  @last_repeated = chosen

  // The rest of the minute is nearer to this than its other readings are, unless those are close.
  (chosen, Choice { reading, holds_all_minute: is_whole_minute and repeat >= 2 * 60 })
}

// Returns the reading that's nearer to the last one chosen, and the later on a tie.
fn nearer(earlier: Instant, later: Instant, last: Instant) -> Reading {
  require earlier.is_before(later)
  spec repeat = later.in_nanos() - earlier.in_nanos()
  claim (result is :later) == (apart(later, last) <= apart(earlier, last))

  // Whichever is the true one is chosen, unless the log was silent or late by half the repeat.
  claim if 2 * apart(earlier, last) < repeat { result is :earlier }
  claim if 2 * apart(later, last) < repeat { result is :later }

  if last.nanos_since(earlier) < later.nanos_since(last) { :earlier } else { :later }
}

spec fn apart(first: Instant, second: Instant) -> Int {
  max(first.in_nanos() - second.in_nanos(), second.in_nanos() - first.in_nanos())
}

// Returns the part of a local time's day that's read as that time is.
fn stretch_at(rules: Zone, local: Int) -> Stretch {
  shown = Moment.from_seconds(local)
  wall = LocalTime { date: time.date(shown), time: time.time_of_day(shown) }
  (earlier, later) = match rules.to_moment(wall) {
    :unique(only) => (only, only)
    :ambiguous(first, second) => (first, second)
    :skipped(_, by_old_offset) => (by_old_offset, by_old_offset)
  }

  midnight = local - local.floor_mod(day)
  var from = midnight, to = midnight + day, searched = Moment.from_seconds(midnight - day)
  while rules.next_change(searched) is some(change) and change.seconds() < midnight + 2 * day {
    // The time that the clocks left, and the one that they were set to.
    for moment in [change - 1s, change] {
      edge = change.seconds() + rules.offset_at(moment).seconds
      if edge <= local { from = max(from, edge) } else { to = min(to, edge) }
    }

    searched = change
  }

  Stretch { from, to, ahead: local - earlier.seconds(), repeat: (later - earlier).seconds() }
}
