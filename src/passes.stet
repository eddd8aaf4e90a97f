// The passes that take the logs through their windows.
//
// A straggler at the end of a log may belong at the start of the timeline, so all of them have to
// be found before anything is written. A log therefore goes through the same window twice: once to
// keep what doesn't fit, and once to keep what does.
import io
import ./blocks { Index, Piece }
import ./entries { Entry }
import ./logs { Log }
import ./merging
import ./side_sort { Run, SideSort }
import ./surveys { Survey }
import ./timeline
import ./windows { Held, Window }

// Goes through a log's entries, a block at a time.
type Reader {
  log: read Log,
  index: read Index,
  piece: Piece = Piece {},
  blocks: Size = 0,
  taken: Size = 0,
}

fn Reader.next_entry(edit self) -> Entry? {
  if @taken == @piece.spans.size {
    if @blocks == @index.blocks.size { return none }
    @index.read(@log, @blocks, edit @piece)
    (@blocks, @taken) = (@blocks + 1, 0)
  }

  @taken += 1
  @piece.entry(@piece.spans[@taken - 1])
}

// Sends a log's stragglers to the side sort, and returns how many there were.
pub fn spill_stragglers(
  log: Log,
  index: Index,
  survey: Survey,
  capacity: Size,
  edit side: SideSort,
) -> Size {
  if survey.farthest() <= capacity { return 0 }
  var reader = Reader { log, index }, window = Window.new(capacity), count = 0
  while reader.next_entry() is some(entry) {
    if window.fits(entry.key) {
      window.add(Held { entry: Entry { key: entry.key, text: [] }, weight: entry.weight() })
      while window.is_overfull() { _ = window.release() }
    } else {
      side.add(entry)
      count += 1
    }
  }

  count
}

// A log's entries in order, without its stragglers.
type Lane { reader: Reader, window: Window }

fn Lane.next_entry(edit self) -> Entry? {
  while not @window.is_overfull() and @reader.next_entry() is some(entry) {
    if @window.fits(entry.key) { @window.add(Held { weight: entry.weight(), entry }) }
  }

  (try @window.release()).entry
}

// Merges the logs with the runs of their stragglers. `capacities` must be what those were found
// with. Returns how many entries it wrote.
pub fn write_timeline(
  sources: [Log],
  indexes: [Index],
  capacities: [Size],
  take runs: List<Run>,
  add: fn([u8]) fails io.Error,
) -> Size {
  require capacities.size == sources.size

  var streams = Streams { lanes: [], runs }
  for index, log in sources {
    streams.lanes.push(Lane {
      reader: Reader { log, index: indexes[index] },
      window: Window.new(capacities[index]),
    })
  }

  var merge = merging.start(streams.lanes.size + streams.runs.size, stream => streams.pull(stream))
  timeline.write(
    sources.map(log => log.name),
    () => merge.next(stream => streams.pull(stream)),
    add,
  )
}

type Streams { lanes: List<Lane>, runs: List<Run> }

fn Streams.pull(edit self, stream: Size) -> Entry? {
  if stream < @lanes.size {
    @lanes[stream].next_entry()
  } else {
    @runs[stream - @lanes.size].next_entry()
  }
}
