// Shares the memory among the logs' windows.
import ./surveys { Band, Survey }

// `windows` has a capacity for each log.
pub data Shares { windows: List<Size>, side_sort: Size }

// A way to widen one log's window, and how many entries that would save from spilling for each
// byte.
type Offer { log: Size, extra: Size, worth: F64 }

fn is_better(a: Offer, b: Offer) -> Bool { a.worth > b.worth }

// Keeps widening whichever window saves the most entries for its bytes. So an ordered log gets
// nothing, and one far straggler can't take the memory that many nearer ones need. The side sort
// has a quarter of the memory, and whatever the windows leave.
pub fn share(measured: [Survey], memory: Size) -> Shares {
  claim result.windows.size == measured.size
  claim result.windows.sum() + result.side_sort == memory
  claim every log, survey in measured {
    if survey.bands.is_empty() { result.windows[log] == 0 }
  }

  reserved = memory / 4
  var windows: List<Size> = List.filled(measured.size, 0), left: Size = memory - reserved
  var offers = Heap<Offer>()
  for log, survey in measured {
    if best_offer(log, survey.bands, 0, left) is some(offer) { offers.push(offer, is_better) }
  }

  while offers.pop(is_better) is some(Offer { log, extra, .. }) {
    invariant every made in offers.items() { is_for_disorder(made, measured) }

    // Other logs may have taken the memory since this offer was made.
    if extra <= left {
      windows[log] += extra
      left -= extra
    }

    next = best_offer(log, measured[log].bands, windows[log], left) else continue
    offers.push(next, is_better)
  }

  Shares { windows, side_sort: reserved + left }
}

spec fn is_for_disorder(offer: Offer, measured: [Survey]) -> Bool {
  offer.log < measured.size and not measured[offer.log].bands.is_empty()
}

fn best_offer(log: Size, bands: [Band], capacity: Size, left: Size) -> Offer? {
  claim if result is some(made) { made.log == log and not bands.is_empty() }

  var best: Offer? = none, saved = 0
  for band in bands {
    extra = band.farthest - capacity
    if not (0 < extra <= left) { continue }
    saved += band.count
    offer = Offer { log, extra, worth: F64(saved) / F64(extra) }
    if offer.worth > (best?.worth else 0.0) { best = offer }
  }

  best
}
