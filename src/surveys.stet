// The first pass, which measures how disordered a log is.
import ./gauges { Gauge }
import ./instant { Instant }
import ./logs { Log }

// Entries that stray about equally far. A window whose capacity is `farthest` repairs them all.
pub data Band { count: Size = 0, farthest: Size = 0 }

// How long before the latest time above it an entry's own time is.
pub data Lag { behind: Duration, line: Size }

// `bands` go from near to far, and an ordered log has none.
pub data Survey {
  entry_count: Size,
  jump_count: Size,
  bands: List<Band>,
  worst_lag: Lag?,
  checksum: u32,
}

pub fn survey(log: Log) -> Survey {
  var reader = log.reader(), gauge = Gauge.new(), bands = List<Band>()
  var entry_count = 0, jump_count = 0
  var latest: Instant? = none, worst_lag: Lag? = none
  while reader.next_span() is some(span) {
    entry_count += 1
    if span.jump != 0s { jump_count += 1 }
    time = span.key.time
    distance = gauge.measure(time, span.weight())
    if latest is some(top) and time.is_before(top) {
      count_in_band(distance, edit bands)
      lag = Lag { behind: top.since(time), line: span.key.line }
      if lag.behind > (worst_lag?.behind else -1us) { worst_lag = lag }
    } else {
      latest = time
    }
  }

  bands.retain(band => band.count > 0)
  Survey { entry_count, jump_count, bands, worst_lag, checksum: reader.checksum }
}

fn count_in_band(distance: Size, edit bands: List<Band>) {
  index = band_index(distance)
  bands.grow_to(index + 1, Band {})
  edit band = bands[index]
  band.count += 1
  band.farthest = max(band.farthest, distance)
}

// There are four bands to each doubling of the distance.
fn band_index(distance: Size) -> Size {
  shift = max(u64(distance).bit_width() - 3, 0)
  4 * shift + (distance >> shift)
}

// A window of this capacity leaves the log no stragglers.
pub fn Survey.farthest(self) -> Size { @bands.last()?.farthest else 0 }

expect List.filled_by(5000, distance => band_index(distance)).is_sorted()
expect band_index(1 << 40) == band_index(1 << 39) + 4
