// The passes that take the logs through their windows.
//
// A straggler at the end of a log may belong at the start of the timeline, so all of them have to
// be found before anything is written. A log therefore goes through the same window twice: once to
// keep what doesn't fit, and once to keep what does.
import io
import ./entries { Entry }
import ./logs { Log }
import ./merging
import ./side_sort { Run, SideSort }
import ./surveys { Survey }
import ./timeline
import ./windows { Held, Window }

// Sends a log's stragglers to the side sort, and returns how many there were.
pub fn spill_stragglers(log: Log, survey: Survey, capacity: Size, edit side: SideSort) -> Size {
  if survey.farthest() <= capacity { return 0 }
  var reader = log.reader(), window = Window.new(capacity), count = 0
  while reader.next_span() is some(span) {
    if window.fits(span.key) {
      window.add(Held { entry: Entry { key: span.key, text: [] }, weight: span.weight() })
      while window.is_overfull() { _ = window.release() }
    } else {
      side.add(reader.entry(span))
      count += 1
    }
  }

  count
}

// A log's entries in order, without its stragglers.
type Lane { reader: logs.Reader, window: Window }

fn Lane.next_entry(edit self) -> Entry? {
  while not @window.is_overfull() and @reader.next_span() is some(span) {
    if @window.fits(span.key) {
      @window.add(Held { entry: @reader.entry(span), weight: span.weight() })
    }
  }

  (try @window.release()).entry
}

// Merges the logs with the runs of their stragglers. `capacities` must be what those were found
// with. Returns how many entries it wrote.
pub fn write_timeline(
  sources: [Log],
  capacities: [Size],
  take runs: List<Run>,
  add: fn([u8]) fails io.Error,
) -> Size {
  require capacities.size == sources.size

  var streams = Streams { lanes: [], runs }
  for index, log in sources {
    streams.lanes.push(Lane { reader: log.reader(), window: Window.new(capacities[index]) })
  }

  var merge = merging.start(streams.lanes.size + streams.runs.size, stream => streams.pull(stream))
  timeline.write(
    sources.map(log => log.name),
    () => merge.next(stream => streams.pull(stream)),
    add,
  )
}

type Streams { lanes: List<Lane>, runs: List<Run> }

fn Streams.pull(edit self, stream: Size) -> Entry? {
  if stream < @lanes.size {
    @lanes[stream].next_entry()
  } else {
    @runs[stream - @lanes.size].next_entry()
  }
}
