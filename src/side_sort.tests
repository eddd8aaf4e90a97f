import system { FakeDisk, FakeEnv }
import ./samples { entries_at }

with Fs, Disk, FileInfo, FileControl = FakeDisk.new(), Env = FakeEnv.new()

fn sort(unsorted: [Entry], budget: Size) -> List<Entry> {
  var side = SideSort.new(budget), sorted = List<Entry>()
  for entry in unsorted { side.add(entry) }
  var output = side.finish()
  expect output.runs.size <= max_open_runs + 1
  while output.next() is some(entry) { sorted.push(entry) }

  sorted
}

test "it sorts, whatever its budget" (times: List<u8>, budget: u16) {
  unsorted = entries_at(times)
  expect sort(unsorted, budget) == unsorted.sorted_by(entry => entry.key.time.micros)
}

test "a great many runs are merged in several rounds" {
  unsorted = entries_at(List.filled_by(max_open_runs * max_open_runs + 1, i => u8.wrap(i * 37)))
  expect sort(unsorted, 0) == unsorted.sorted_by(entry => entry.key.time.micros)
}

test "it needs the disk only once it's over budget" {
  Fs.free_bytes = 0
  expect sort(entries_at([3, 2, 1]), 1000).size == 3
  expect sort(entries_at([3, 2, 1]), 100) fails io.Error { reason: :full, .. }
}

test "any entry comes back from the disk as it was" (entry: Entry) {
  expect sort([entry], 0) == [entry]
}
