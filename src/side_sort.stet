// Sorts the stragglers: in memory while they fit, and otherwise as sorted runs in a temporary file.
//
// A run is a series of records. The file has no name, so it's gone however the program ends.
import file_changes
import io
import ./entries { Entry, Key }
import ./merging { Merge }
import ./records { Records, header_bytes }

const flush_bytes = 1 << 16

// Each run that's being merged has a read buffer, so more than this are merged in rounds.
const max_open_runs = 32

pub type SideSort {
  budget: Size,
  folder: Path,
  held: List<Entry> = [],
  held_weight: Size = 0,
  disk: RunFile? = none,
}

pub fn SideSort.new(budget: Size) -> SideSort { SideSort { budget, folder: io.temp_folder() } }

pub fn SideSort.add(edit self, take entry: Entry) {
  @held_weight += entry.weight()
  @held.push(entry)
  if @held_weight > @budget { @write_run() }
}

fn SideSort.sort_held(edit self) { @held.sort_with((a, b) => a.key.is_before(b.key)) }

fn SideSort.write_run(edit self) {
  @sort_held()
  var disk = @disk.take() else RunFile.create(@folder)
  for entry in @held { disk.add(entry) }
  disk.end_run()
  @disk = disk
  @held.clear()
  @held_weight = 0
}

pub fn SideSort.finish(edit self) -> Sorted {
  while @disk is some(disk) and disk.runs.size > max_open_runs {
    @disk = disk.with_fewer_runs(@folder)
  }

  @sort_held()
  in_memory = Run.in_memory(Deque.of(@held.take()))
  var runs = if @disk is some(disk) { disk.open(disk.runs) } else { [] }
  runs.push(in_memory)
  Sorted.new(runs)
}

// Gives back every entry that was added, in order.
pub type Sorted { runs: List<Run>, merge: Merge }

fn Sorted.new(take runs: List<Run>) -> Sorted {
  var merge = Merge.new()
  for number in 0..runs.size { merge.add_stream(number, runs[number].next_entry()) }
  Sorted { runs, merge }
}

fn Sorted.next(edit self) -> Entry? {
  number = try @merge.first_stream()
  @merge.advance(@runs[number].next_entry())
}

pub fn Sorted.has_before(self, end: Key) -> Bool {
  @merge.first_key() is some(key) and key.is_before(end)
}

// Removes the entries that come before `end`, but stops once they weigh more than `limit`.
pub fn Sorted.take_before(edit self, end: Key, limit: Size) -> List<Entry> {
  claim if succeeds {
    (every entry in result { entry.key.is_before(end) })
      and (not @has_before(end) or result.sum(entry => entry.weight()) > limit)
  }

  var taken = List<Entry>(), weight = 0
  while weight <= limit and @has_before(end) {
    entry = @next() else panic("it has an entry")
    weight += entry.weight()
    taken.push(entry)
  }

  taken
}

type Run = in_memory(Deque<Entry>) | on_disk(io.Reader)

fn Run.next_entry(edit self) -> Entry? {
  match edit self {
    :in_memory(held) => held.pop_front()
    :on_disk(reader) => read_record(edit reader)
  }
}

type Extent { start: Size, end: Size }

type RunFile {
  file: io.File,
  runs: List<Extent> = [],
  written: Size = 0,
  unwritten: Records = Records.new(),
}

fn RunFile.create(folder: Path) -> RunFile { RunFile { file: file_changes.create_unnamed(folder) } }

fn RunFile.add(edit self, entry: Entry) {
  @unwritten.add(entry.key, entry.text, entry.jump)
  if @unwritten.bytes.size >= flush_bytes { @flush() }
}

fn RunFile.flush(edit self) {
  @file.write_at(@written, @unwritten.bytes)
  @written += @unwritten.bytes.size
  @unwritten.clear()
}

fn RunFile.end_run(edit self) {
  @flush()
  @runs.push(Extent { start: @runs.last()?.end else 0, end: @written })
}

fn RunFile.open(self, runs: [Extent]) -> List<Run> {
  runs.map(run => Run.on_disk(@file.reader(at: run.start, max_bytes: run.end - run.start)))
}

fn RunFile.with_fewer_runs(self, folder: Path) -> RunFile {
  var merged = RunFile.create(folder)
  for group in @runs.chunks(max_open_runs) {
    var sorted = Sorted.new(@open(group))
    while sorted.next() is some(entry) { merged.add(entry) }
    merged.end_run()
  }

  merged
}

fn read_record(edit reader: io.Reader) -> Entry? {
  if reader.fill(header_bytes) == 0 { return none }
  size = records.size_of(reader.buffered())
  if reader.fill(size) < size { panic("a run has only whole records") }
  record = reader.buffered()[..size]
  entry = Entry { key: records.key(record), text: records.text(record), jump: records.jump(record) }
  reader.skip(size)
  entry
}
