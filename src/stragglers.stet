// The second pass, which finds the entries that fit no window.
//
// A straggler at the end of a log may belong at the start of the timeline, so all of them have to
// be found before anything is written.
import ./blocks { Index }
import ./logs { Log }
import ./pieces { Piece }
import ./side_sort { SideSort }
import ./windows { Held, Window }

// Sends a log's stragglers to the side sort, and returns how many there were. Each block's floor
// becomes the earliest time among its other entries.
pub fn spill(log: Log, edit index: Index, capacity: Size, edit side: SideSort) -> Size {
  var window = Window.new(capacity), piece = Piece {}, count = 0
  for number in 0..index.blocks.size {
    index.read(log, number, edit piece)
    var floor = (piece.spans.max_by(span => (span.time.micros, span.time.nanos))
      else panic("a block has an entry")).time
    for span in piece.spans {
      if window.fits(span.time) {
        window.add(Held { time: span.time, weight: span.weight() })
        while window.is_overfull() { _ = window.release() }
        if span.time.is_before(floor) { floor = span.time }
      } else {
        side.add(piece.entry(span))
        count += 1
      }
    }

    index.raise_floor(number, floor)
  }

  count
}
