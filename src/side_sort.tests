import system { FakeDisk, FakeEnv }
import ./samples { entries_at }

with Fs, Disk, FileInfo, FileControl = FakeDisk.new(), Env = FakeEnv.new()

fn sort(unsorted: [Entry], budget: Size) -> List<Entry> {
  var side = SideSort.new(budget), sorted = List<Entry>()
  for entry in unsorted { side.add(entry) }
  var output = side.finish()
  expect output.runs.size <= max_open_runs + 1
  while output.next() is some(entry) { sorted.push(entry) }

  sorted
}

test "the side sort sorts, whatever its budget" (times: List<u8>, budget: u16) {
  unsorted = entries_at(times)
  expect sort(unsorted, budget) == unsorted.sorted_by(entry => entry.key.time.micros)
}

test "a great many runs are merged in several rounds" {
  unsorted = entries_at(List.filled_by(max_open_runs * max_open_runs + 1, i => u8.wrap(i * 37)))
  expect sort(unsorted, 0) == unsorted.sorted_by(entry => entry.key.time.micros)
}

// These weigh up to 400 KB, and the budget has room for up to ten of those.
type Heavy = List<(u8, u8)> where it.size <= 40

test "heavy entries are merged only as many at a time as the budget has room for" (
  drawn: Heavy,
  room: u8,
) {
  var unsorted = entries_at(drawn.map(each => each.0)), side = SideSort.new(Int(room) << 14)
  for at, (_, size) in drawn { unsorted[at].text.grow_by(1600 * Int(size), 'x') }
  for entry in unsorted { side.add(entry) }
  var output = side.finish(), held = 0, sorted = List<Entry>()
  on_disk = output.runs.count(run => run is :on_disk(_))
  if side.disk is some(disk) {
    runs = disk.group_before(disk.written, Size.largest())
    expect runs.size == on_disk
    held = 2 * runs.sum(run => run.heaviest)
  }

  expect on_disk <= 2 or held <= max(side.budget, least_merge_bytes)
  while output.next() is some(entry) { sorted.push(entry) }
  expect sorted == unsorted.sorted_by(entry => entry.key.time.micros)
}

test "the side sort needs the disk only once it's over budget" {
  Fs.free_bytes = 0
  expect sort(entries_at([3, 2, 1]), 1000).size == 3
  expect sort(entries_at([3, 2, 1]), 100) fails io.Error { reason: :full, .. }
}

test "any entry comes back from the disk as it was" (entry: Entry) {
  expect sort([entry], 0) == [entry]
}
