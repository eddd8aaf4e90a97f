// Sorts the stragglers: in memory while they fit, and otherwise as sorted runs in a temporary file.
//
// A run is a series of records, and then a trailer that says where it starts, so that the runs take
// no memory however many there are. The file has no name, so it's gone however the program ends.
import file_changes
import io
import ./entries { Entry, Key, Whole, is_in_order, whole }
import ./merging { Merge }
import ./records { Records, header_bytes }

const flush_bytes = 1 << 16

// Each run that's being merged has a read buffer, so more than this are merged in rounds.
const max_open_runs = 32

// A merge may hold this much of its runs' entries, however small the budget is.
const least_merge_bytes = 1 << 20

// A run's start, and the weight of its heaviest entry.
const trailer_bytes = 16

pub type SideSort {
  budget: Size,
  folder: Path,
  held: List<Entry> = [],
  held_weight: Size = 0,
  disk: RunFile? = none,
}
  claim @held_weight == @held.sum(entry => entry.weight())

// What has been handed to the file, and then what's in memory.
pub spec fn SideSort.entries(self) -> [Whole] {
  (if @disk is some(disk) { disk.entries() } else { [] }) + wholes(@held)
}

spec fn wholes(all: [Entry]) -> [Whole] { all.map(entry => whole(entry.key, entry.text)) }

pub fn SideSort.new(budget: Size) -> SideSort { SideSort { budget, folder: io.temp_folder() } }

pub fn SideSort.add(edit self, take entry: Entry) {
  claim if succeeds {
    is_permutation(@entries(), old @entries() + wholes([old entry]))
  }

  claim if succeeds { @held_weight <= @budget }

  @held_weight += entry.weight()
  @held.push(entry)
  if @held_weight > @budget { @write_run() }
}

fn SideSort.sort_held(edit self) {
  claim is_in_order(@held) and is_permutation(@held, old @held)

  @held.sort_with((a, b) => a.key.is_before(b.key))
}

fn SideSort.write_run(edit self) {
  claim if succeeds {
    is_permutation(@entries(), old @entries()) and @held.is_empty()
  }

  @sort_held()
  var disk = @disk.take() else RunFile.create(@folder)
  disk.add_run(@held)
  @disk = disk
  @held.clear()
  @held_weight = 0
}

pub fn SideSort.finish(edit self) -> Sorted {
  // What's in memory stays there only if it leaves room for the merge.
  if @disk is some(disk) and not disk.fits_one_merge(@budget - @held_weight) { @write_run() }
  while @disk is some(disk) and not disk.fits_one_merge(@budget) {
    @disk = disk.with_fewer_runs(@folder, @budget)
  }

  @sort_held()
  in_memory = Run.of(@held.take())
  @held_weight = 0
  var runs = if @disk is some(disk) {
    disk.open(disk.group_before(disk.written, @budget))
  } else {
    []
  }

  runs.push(in_memory)
  Sorted.new(runs)
}

// Gives back every entry that was added, in order.
pub type Sorted { runs: List<Run>, merge: Merge }

fn Sorted.new(take runs: List<Run>) -> Sorted {
  var merge = Merge.new()
  for number in 0..runs.size { merge.add_stream(number, runs[number].next_entry()) }
  Sorted { runs, merge }
}

fn Sorted.next(edit self) -> Entry? {
  number = try @merge.first_stream()
  @merge.advance(@runs[number].next_entry())
}

pub fn Sorted.has_before(self, end: Key) -> Bool {
  @merge.first_key() is some(key) and key.is_before(end)
}

// Removes the entries that come before `end`, but stops once they weigh more than `limit`.
pub fn Sorted.take_before(edit self, end: Key, limit: Size) -> List<Entry> {
  claim if succeeds {
    (every entry in result { entry.key.is_before(end) })
      and (not @has_before(end) or result.sum(entry => entry.weight()) > limit)
  }

  var taken = List<Entry>(), weight = 0
  while weight <= limit and @has_before(end) {
    entry = @next() else panic("it has an entry")
    weight += entry.weight()
    taken.push(entry)
  }

  taken
}

type Run = in_memory(Deque<Entry>) | on_disk(io.Reader)

fn Run.of(take all: List<Entry>) -> Run {
  proved require is_in_order(all)

  :in_memory(Deque.of(all))
}

fn Run.next_entry(edit self) -> Entry? {
  match edit self {
    :in_memory(held) => held.pop_front()
    :on_disk(reader) => read_record(edit reader)
  }
}

// Where a run's records are, and the weight of the heaviest.
type StoredRun { start: Size, end: Size, heaviest: Size }

// `run_start` and `heaviest` are those of the run that's being written.
type RunFile {
  file: io.File,
  written: Size = 0,
  run_start: Size = 0,
  heaviest: Size = 0,
  unwritten: Records = Records.new(),
  flushed: ProofOnly<List<Whole>> = proof_only([]),
}

spec fn RunFile.entries(self) -> [Whole] { @flushed + @unwritten.entries() }

fn RunFile.create(folder: Path) -> RunFile { RunFile { file: file_changes.create_unnamed(folder) } }

fn RunFile.add_run(edit self, all: [Entry]) {
  proved require is_in_order(all)
  claim if succeeds {
    @entries() == old @entries() + wholes(all) and @unwritten.each == []
  }

  for done, entry in all {
    invariant @entries() == old @entries() + wholes(all[..done])

    @add(entry)
  }

  @end_run()
}

fn RunFile.add(edit self, entry: Entry) {
  @heaviest = max(@heaviest, entry.weight())
  @unwritten.add(entry.key, entry.text, entry.jump)
  if @unwritten.bytes.size >= flush_bytes { @flush() }
}

fn RunFile.flush(edit self) {
  // The records go just after those that were written before.
  claim before io.File.write_at(_, at, bytes) {
    at == old @written and bytes == old @unwritten.bytes
  }

  claim if succeeds {
    io.File.write_at returned _ and @written == old @written + old @unwritten.bytes.size
  }

  @file.write_at(@written, @unwritten.bytes)
  @written += @unwritten.bytes.size
  @flushed = proof_only(@entries())
  @unwritten.clear()
}

fn RunFile.end_run(edit self) {
  @flush()
  @file.write_at(@written, concat([u64(@run_start).le_bytes(), u64(@heaviest).le_bytes()]))
  @written += trailer_bytes
  (@run_start, @heaviest) = (@written, 0)
}

// Returns the run whose trailer ends at `offset`.
fn RunFile.run_before(self, offset: Size) -> StoredRun {
  end = offset - trailer_bytes
  trailer = @file.read_exact(end, trailer_bytes) else panic("each run has a trailer")
  StoredRun { start: Int(trailer.load_le64(0)), end, heaviest: Int(trailer.load_le64(8)) }
}

// Returns as many of the runs before `offset` as can be merged within the budget, from the last one
// back. It takes two even if they're too heavy, or else there would never be fewer.
fn RunFile.group_before(self, offset: Size, budget: Size) -> List<StoredRun> {
  var group: List<StoredRun> = [@run_before(offset)]
  while group.size < max_open_runs and start_of(group) > 0 {
    run = @run_before(start_of(group))

    // A run's next entry is held both in its read buffer and in the merge.
    needed = 2 * (group.sum(each => each.heaviest) + run.heaviest)
    if group.size >= 2 and needed > max(budget, least_merge_bytes) { break }
    group.push(run)
  }

  group
}

fn start_of(group: [StoredRun]) -> Size { group[group.size - 1].start }

fn RunFile.fits_one_merge(self, budget: Size) -> Bool {
  start_of(@group_before(@written, budget)) == 0
}

fn RunFile.open(self, runs: [StoredRun]) -> List<Run> {
  runs.map(run => Run.on_disk(@file.reader(at: run.start, max_bytes: run.end - run.start)))
}

fn RunFile.with_fewer_runs(self, folder: Path, budget: Size) -> RunFile {
  var merged = RunFile.create(folder), offset = @written
  while offset > 0 {
    group = @group_before(offset, budget)
    offset = start_of(group)
    var sorted = Sorted.new(@open(group))
    while sorted.next() is some(entry) { merged.add(entry) }
    merged.end_run()
  }

  merged
}

fn read_record(edit reader: io.Reader) -> Entry? {
  if reader.fill(header_bytes) == 0 { return none }
  size = records.size_of(reader.buffered())
  if reader.fill(size) < size { panic("a run has only whole records") }
  record = reader.buffered()[..size]
  entry = Entry { key: records.key(record), text: records.text(record), jump: records.jump(record) }
  reader.skip(size)
  entry
}
