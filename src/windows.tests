import ./samples { entries_at, exact_distance }

// Returns the entries that came out of the window, and the stragglers.
fn pass_through(log: [Entry], capacity: Size) -> (List<Entry>, List<Entry>) {
  var window = Window.new(capacity), released = List<Entry>(), stragglers = List<Entry>()
  for entry in log {
    if window.fits(entry.key) {
      window.add(Held { entry, weight: entry.weight() })
    } else {
      stragglers.push(entry)
    }

    while window.is_overfull() and window.release() is some(held) { released.push(held.entry) }
  }

  while window.release() is some(held) { released.push(held.entry) }
  (released, stragglers)
}

type Capacity = Int where 0 <= it <= 2000

test "it sorts all but the entries that stray further than its capacity" (
  times: List<u8>,
  capacity: Capacity,
) {
  log = entries_at(times)
  (released, stragglers) = pass_through(log, capacity)
  near = log.filter(entry => exact_distance(log, entry.key.line - 1) <= capacity)
  expect released == near.sorted_by(entry => entry.key.time.micros)
  expect stragglers == log.filter(entry => not near.has(entry))
}

test "an entry that strays exactly as far as the capacity still fits" {
  log = entries_at([2, 3, 1])
  distance = exact_distance(log, 2)
  expect pass_through(log, distance).1 == []
  expect pass_through(log, distance - 1).1 == [log[2]]
}

test "an entry from the future waits in the window while the rest pass" {
  log = entries_at([1, 255] + List.filled_by(200, i => u8(i + 2)))
  (released, stragglers) = pass_through(log, log[1].weight())
  expect stragglers == [] and released.last() == log[1]
}
