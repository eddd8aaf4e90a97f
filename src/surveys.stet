// The first pass, which measures how disordered a log is, and divides it into blocks.
import ./blocks { Cutter, Index }
import ./gauges { Gauge }
import ./instant { Instant }
import ./logs { Log }
import ./spans { Span }

// Entries that stray about equally far. A window whose capacity is `farthest` repairs them all.
pub data Band { count: Size = 0, farthest: Size = 0 }

// How long before the latest time above it an entry's own time is.
pub data Lag { behind: Duration, line: Size }

// `bands` go from near to far, and an ordered log has none.
pub data Survey { entry_count: Size, jump_count: Size, bands: List<Band>, worst_lag: Lag? }

type Surveyor {
  gauge: Gauge = Gauge.new(),
  entry_count: Size = 0,
  bands: List<Band> = [],
  latest: Instant? = none,
  worst_lag: Lag? = none,
  distances: List<Size> = [],  // of the last block's entries that are out of order
}

pub fn survey(log: Log, block_bytes: Size) -> (Survey, Index) {
  var surveyor = Surveyor {}, cutter = Cutter.new(log), index = Index.new(log)
  while cutter.next_block(log, index.block_bytes(block_bytes)) {
    surveyor.measure(cutter.spans())
    index.add(cutter, surveyor.distances)
  }

  index.finish()
  Surveyor { entry_count, bands, worst_lag, .. } = take surveyor
  used_bands = bands.into_filtered(band => band.count > 0)
  (Survey { entry_count, jump_count: index.jump_count(), bands: used_bands, worst_lag }, index)
}

fn Surveyor.measure(edit self, block: [Span]) {
  @entry_count += block.size
  @distances.clear()
  for span in block {
    distance = @gauge.measure(span.time, span.weight())
    if @latest is some(top) and span.time.is_before(top) {
      count_in_band(distance, edit @bands)
      @distances.push(distance)
      lag = Lag { behind: top.since(span.time), line: span.line }
      if lag.behind > (@worst_lag?.behind else -1us) { @worst_lag = lag }
    } else {
      @latest = span.time
    }
  }
}

fn count_in_band(distance: Size, edit bands: List<Band>) {
  index = band_index(distance)
  bands.grow_to(index + 1, Band {})
  edit band = bands[index]
  band.count += 1
  band.farthest = max(band.farthest, distance)
}

// There are four bands to each doubling of the distance.
fn band_index(distance: Size) -> Size {
  shift = max(u64(distance).bit_width() - 3, 0)
  4 * shift + (distance >> shift)
}

// A window of this capacity leaves the log no stragglers.
pub fn Survey.farthest(self) -> Size { @bands.last()?.farthest else 0 }

expect List.filled_by(5000, distance => band_index(distance)).is_sorted()
expect band_index(1 << 40) == band_index(1 << 39) + 4
