import random
import ./entries { Entry, Key }
import ./plain
import ./samples { entries_at, exact_distance }
import ./spans { Table }

type Shape = ordered | reversed | shuffled | jittered | burst_from_the_future

fn time_of(shape: Shape, index: Int, edit rng: random.Rng) -> Int {
  match shape {
    :ordered => index / 4
    :reversed => 255 - index / 4
    :shuffled => rng.below(256)
    :jittered => index / 4 + rng.below(30)
    :burst_from_the_future => if 100 <= index < 300 { 255 } else { index / 4 }
  }
}

fn table_of(log: [Entry]) -> Table {
  var table = Table {}
  for entry in log {
    table.begin_entry(entry.key.time, entry.key.line)
    table.end_at(table.end() + entry.text.size)
  }

  table
}

fn measure_one(edit gauge: Gauge, entry: Entry) -> Size {
  var distances = List<Size>()
  _ = gauge.measure(table_of([entry]).spans(), edit distances)
  distances.sum()
}

test "batches of any size get the plain version's distances" (shape: Shape, seed: u8) {
  var rng = random.new(seed), gauge = Gauge.new(), done = 0
  var log = entries_at(List.filled_by(900, index => u8(time_of(shape, index, edit rng))))
  for edit entry in log { entry.key.time.nanos = rng.below(2) }
  if seed % 2 == 1 {
    log[rng.below(log.size)].key.time.micros = near_micros * (Int(seed % 4) - 2) * 2
  }

  expected = plain.distances(log)
  while done < log.size {
    end = min(done + 1 + rng.below(300), log.size)
    var distances = List<Size>()
    extent = gauge.measure(table_of(log[done..end]).spans(), edit distances)
    expect distances.sorted() == expected[done..end].filter(distance => distance > 0).sorted()
    times =
      log[done..end].map(entry => (Int(entry.key.time.micros), Int(entry.key.time.nanos))).sorted()
    expect extent == Extent { earliest: join(times[0]), latest: join(times[times.size - 1]) }
    done = end
  }
}

test "a distance is never too low, and at most half again too high" (shape: Shape, seed: u8) {
  var rng = random.new(seed), gauge = Gauge.new()
  log = entries_at(List.filled_by(800, index => u8(time_of(shape, index, edit rng))))
  for index, entry in log {
    exact = exact_distance(log, index)
    expect exact <= measure_one(edit gauge, entry) <= exact + exact / 2
  }
}

test "a long log needs few marks" {
  var rng = random.new(1), gauge = Gauge.new()
  shape = each(Shape.all)
  for index in 0..40_000 {
    time = Instant { micros: time_of(shape, index / 50, edit rng) }
    _ = measure_one(edit gauge, Entry {
      key: Key { time, source: 0, line: 1 },
      text: List.filled(72, 0),
    })
  }

  expect gauge is :near(marks) and marks.count - 1 < 300
}
