import ./entries { Entry }
import ./samples { entries_at, exact_distance }

fn held(entry: Entry) -> Held { Held { time: entry.key.time, weight: entry.weight() } }

// Returns what came out of the sieve, and the stragglers.
fn pass_through(log: [Entry], capacity: Size) -> (List<Held>, List<Entry>) {
  var sieve = Sieve.new(capacity), released = List<Held>(), stragglers = List<Entry>()
  for entry in log {
    if sieve.fits(entry.key.time) { sieve.add(held(entry)) } else { stragglers.push(entry) }

    while sieve.is_overfull() and sieve.release() is some(out) { released.push(out) }
  }

  while sieve.release() is some(out) { released.push(out) }
  (released, stragglers)
}

type Capacity = Int where 0 <= it <= 2000

test "a sieve sorts all but the entries that stray further than its capacity" (
  times: List<u8>,
  capacity: Capacity,
) {
  log = entries_at(times)
  (released, stragglers) = pass_through(log, capacity)
  near = log.filter(entry => exact_distance(log, entry.key.line - 1) <= capacity)
  expect released.is_sorted_by(out => out.time.micros)
  expect released.sorted_by(out => (out.time.micros, out.weight))
    == near.map(held).sorted_by(out => (out.time.micros, out.weight))
  expect stragglers == log.filter(entry => not near.has(entry))
}

test "an entry that strays exactly as far as the capacity still fits" {
  log = entries_at([2, 3, 1])
  distance = exact_distance(log, 2)
  expect pass_through(log, distance).1 == []
  expect pass_through(log, distance - 1).1 == [log[2]]
}

test "an entry from the future waits in the sieve while the rest pass" {
  log = entries_at([1, 255] + List.filled_by(200, i => u8(i + 2)))
  (released, stragglers) = pass_through(log, log[1].weight())
  expect stragglers == [] and released.last() == held(log[1])
}
