import random
import ./samples { entries_at, exact_distance }

type Shape = ordered | reversed | shuffled | jittered | burst_from_the_future

fn time_of(shape: Shape, index: Int, edit rng: random.Rng) -> Int {
  match shape {
    :ordered => index / 4
    :reversed => 255 - index / 4
    :shuffled => rng.below(256)
    :jittered => index / 4 + rng.below(30)
    :burst_from_the_future => if 100 <= index < 300 { 255 } else { index / 4 }
  }
}

test "a distance is never too low, and at most half again too high" (shape: Shape, seed: u8) {
  var rng = random.new(seed), gauge = Gauge.new()
  log = entries_at(List.filled_by(800, index => u8(time_of(shape, index, edit rng))))
  for index, entry in log {
    exact = exact_distance(log, index)
    expect exact <= gauge.measure(entry.key.time, entry.weight()) <= exact + exact / 2
  }
}

test "a long log needs few marks" {
  var rng = random.new(1), gauge = Gauge.new()
  shape = each(Shape.all)
  for index in 0..40_000 {
    _ = gauge.measure(Instant { micros: time_of(shape, index / 50, edit rng) }, 200)
  }

  expect gauge.marks.size < 300
}
