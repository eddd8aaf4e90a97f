import random
import system { FakeDisk, FakeEnv }
import ./entries { Key }
import ./incidents
import ./instant { Instant }
import ./logs
import ./plain
import ./surveys

with Fs, Disk, FileInfo, FileControl = FakeDisk.new(), Env = FakeEnv.new()

test "the stragglers are just those that stray further than the capacity" (seed: u16) {
  var rng = random.new(seed)
  sample = incidents.any_log(rng.below(600), edit rng)
  io.save("log", sample.text)
  sources = [logs.open("log", "log", 0, sample.settings)]
  all = plain.entries_of(sample.text, 0, sample.settings)
  (survey, index) = surveys.survey(sources[0], 1 << rng.below(13))
  for capacity in [0, rng.below(1000), rng.below(10_000), rng.below(100_000)] {
    var indexes = [copy index]
    var spilled = spill(sources, [survey], edit indexes, [capacity], budget: 1 << 20)
    var sorted = spilled.side.finish()
    end = Key { time: Instant { micros: 253_402_300_799_999_999 }, source: 1, line: 0 }
    expected = plain.stragglers(all, capacity)
    expect sorted.take_before(end, 1 << 30).sorted_by(entry => entry.key.line) == expected
    expect spilled.counts == [expected.size]
  }
}
