// The first pass, which measures how disordered a log is, and divides it into blocks.
import ./blocks { Cutter, FarthestBands, Index, Measures }
import ./gauges { Extent, Gauge }
import ./logs { Log }
import ./spans { Spans }

// Entries that stray about equally far. A window whose capacity is `farthest` repairs them all.
pub data Band { count: Size = 0, farthest: Size = 0 }

// How long before the latest time above it an entry's own time is.
pub data Lag { nanos: i128, line: Size }

// `bands` go from near to far, and an ordered log has none.
pub data Survey { entry_count: Size, jump_count: Size, bands: List<Band>, worst_lag: Lag? }

type Surveyor {
  gauge: Gauge = Gauge.new(),
  entry_count: Size = 0,
  bands: List<Band> = List.filled(band_index(Size.largest()) + 1, Band {}),
  extent: Extent? = none,
  worst_lag: Lag? = none,
  distances: List<Size> = [],  // of the last block's entries that are out of order
}

pub fn survey(log: Log, block_bytes: Size) -> (Survey, Index) {
  var surveyor = Surveyor {}
  var cutter = Cutter.new(log, block_bytes)
  var index = Index.new(log, block_bytes)
  while cutter.next_block(log, index.block_bytes(block_bytes)) {
    measures = surveyor.measure(cutter.spans())
    index.add(edit cutter, measures)
  }

  log.check_first_stamp()
  index.finish()
  Surveyor { entry_count, bands, worst_lag, .. } = take surveyor
  used_bands = bands.into_filtered(band => band.count > 0)
  (Survey { entry_count, jump_count: index.jump_count(), bands: used_bands, worst_lag }, index)
}

// Takes in the next block.
fn Surveyor.measure(edit self, block: Spans) -> Measures {
  @entry_count += block.count()
  @distances.clear()
  extent = @gauge.measure(block, edit @distances)
  var farthest = 0, second_farthest = 0
  for distance in @distances {
    edit band = @bands[band_index(distance)]
    band.count += 1
    band.farthest = max(band.farthest, distance)
    second_farthest = max(second_farthest, min(farthest, distance))
    farthest = max(farthest, distance)
  }

  so_far = extent.including(@extent else extent)
  if farthest > 0 and so_far.latest.nanos_since(extent.earliest) > @worst_lag_so_far() {
    @find_lags(block)
  }

  @extent = so_far
  Measures {
    extent,
    bands: FarthestBands {
      first: u8(band_index(farthest)),
      second: u8(band_index(second_farthest)),
    },
  }
}

fn Surveyor.worst_lag_so_far(self) -> i128 { @worst_lag?.nanos else 0 }

fn Surveyor.find_lags(edit self, block: Spans) {
  var latest = @extent?.latest else block.time(0)
  for at in 0..block.count() {
    time = block.time(at)
    nanos = latest.nanos_since(time)
    if nanos > @worst_lag_so_far() { @worst_lag = Lag { nanos, line: block.lines[at] } }
    if latest.is_before(time) { latest = time }
  }
}

// Returns the farthest band that a window of this capacity repairs in full. Band 0 has the entries
// that are in order.
pub fn Survey.last_band_within(self, capacity: Size) -> Size {
  band_index(@bands.last_where(band => band.farthest <= capacity)?.farthest else 0)
}

// There are four bands to each doubling of the distance.
fn band_index(distance: Size) -> Size {
  shift = max(u64(distance).bit_width() - 3, 0)
  4 * shift + (distance >> shift)
}

expect List.filled_by(5000, distance => band_index(distance)).is_sorted()
expect band_index(1 << 40) == band_index(1 << 39) + 4
