// The second pass, which finds the entries that fit no window.
//
// A straggler at the end of a log may belong at the start of the timeline, so all of them have to
// be found before anything is written.
import cores
import io
import ./blocks { Index }
import ./distances { Outline }
import ./entries { Entry }
import ./judging { Judge }
import ./logs { Log }
import ./pieces { Piece }
import ./side_sort { SideSort }
import ./sieves { Held }
import ./spans { Buffer }
import ./surveys { Survey }

// `judged` has the blocks that were read, each without what's below its new floor.
data Findings { count: Size = 0, judged: List<Held> = [] }

// The cores share one side sort, and so one budget. Their port owns it meanwhile, and has to hand
// it back, because finishing it waits for the disk, which can't be done under a lock.
type Collector { side: SideSort? }

fn Collector.add_all(edit self, take found: List<Entry>) fails io.Error {
  edit side = @side else panic("it's handed back last")
  for entry in take found { side.add(entry) }
}

fn Collector.hand_back(edit self) -> SideSort { @side.take() else panic("it's handed back once") }

locked port Collected = Collector { add_all, hand_back }

// The side sort that has the stragglers, and how many each log had.
pub data Spilled { side: SideSort, counts: List<Size> }

// Sends the logs' stragglers to a side sort with this budget, and raises their blocks' floors.
pub fn spill(
  sources: [Log],
  measured: [Survey],
  edit indexes: [Index],
  capacities: [Size],
  budget: Size,
) -> Spilled {
  with Collected = Collector { side: SideSort.new(budget) } {
    spills = cores.map(
      sources,
      log => spill_log(log, measured[log.source], indexes[log.source], capacities[log.source]),
    )
    for source, found in spills {
      for whole in found.judged {
        indexes[source].raise_floor(whole.block else panic("it's a block"), whole.time)
      }
    }

    Spilled { side: Collected.hand_back(), counts: spills.map(found => found.count) }
  }
}

fn spill_log(log: Log, survey: Survey, index: Index, capacity: Size) -> Findings {
  reach = survey.last_band_within(capacity)
  if index.blocks.all(block => block.bands.first <= reach) { return Findings {} }

  // The judge's claims hold whatever the outline is, and the code never looks at it.
  var judge = Judge.new(log, index, capacity, proof_only(Outline { blocks: [] }))
  var buffer = Buffer {}, count = 0
  for number, block in index.blocks {
    // The judge takes in each block once, and in order.
    invariant judge.is_at(number)

    if block.bands.first <= reach {
      judge.pass_unread(number)
      continue
    }

    buffer.rewind()
    jumps = index.read(log, number, edit buffer)
    piece = Piece { source: log.source, text: buffer.text, spans: buffer.spans(), jumps }
    var found = List<Entry>()
    for at, is_late in judge.try_block(number, piece.spans, block.bands.second <= reach) {
      if is_late { found.push(piece.entry(at)) }
    }

    count += found.size
    Collected.add_all(found)
  }

  Findings { count, judged: judge.judged }
}
