import io
import random
import system { FakeDisk, FakeEnv }
import ./entries { Entry }
import ./incidents
import ./layouts { Layout }
import ./logs { Settings }
import ./plain
import ./stragglers
import ./surveys

with Fs, Disk, FileInfo, FileControl = FakeDisk.new(), Env = FakeEnv.new()

const settings = Settings { jump_threshold: 1m, layout: Layout { format: :unix } }
const shuffled = List.filled_by(1000, at => "{1_700_000_000 + at * 387 % 1000}\n").join("")

fn indexes_of(texts: [Text]) -> List<Index> {
  var indexes = List<Index>()
  for source, text in texts {
    io.save("log", text)
    indexes.push(surveys.survey(logs.open("log", "log", source, settings), 200).1)
  }

  indexes
}

test "a full window drains over many slices, whichever log has an entry from the far future" {
  future = "9000000000\n"
  texts: List<Text> = if each(true, false) { [shuffled + future] } else { [shuffled, future] }
  indexes = indexes_of(texts)
  all = plain.entries_of(shuffled, 0, settings)
  capacities: List<Size> = [all.sum(entry => entry.weight()), 0]
  slices = plan(indexes, capacities[0] / 20, capacities[..texts.size])
  for slice in 0..slices.slice_count() {
    expect all.count(entry => slices.slice_of(entry.key, slice) == slice) <= all.size / 10
  }
}

test "no block is read before the slice that has its floor, while another log's window drains" {
  ordered = List.filled_by(1000, at => "{1_700_000_000 + at}\n").join("")
  indexes = indexes_of([shuffled, ordered])
  slices = plan(indexes, 30_000, [140_000, 0])
  for slice in 0..slices.slice_count() {
    for place in slices.blocks(slice) {
      expect slices.slice_of(first_key(indexes, place), slice) == slice
    }
  }
}

// A run checks only the total for all the logs.
test "each block is read once, and no log has more waiting than its share and a small block" (
  seed: u16,
) {
  var rng = random.new(seed)
  samples = List.filled_by(1 + rng.below(3), _ => incidents.any_log(rng.below(300), edit rng))
  capacities: List<Size> = samples.map(_ => rng.below(1 << rng.below(17)))
  block_bytes = 1 << rng.below(11)
  indexes = spilled_indexes(samples, capacities, block_bytes)
  slices = plan(indexes, 32 * block_bytes, capacities)
  for source, sample in samples {
    (all, index) = (plain.entries_of(sample.text, source, sample.settings), indexes[source])
    var waiting = List<Entry>(), read = List<Size>()
    for slice in 0..slices.slice_count() {
      for place in slices.blocks(slice).filter(each => each.source == source) {
        block = index.blocks[place.number]
        own = all[all.partition_point(entry => entry.key.line < block.line)..][..block.count]
        waiting.append(own.filter(entry => not entry.key.time.is_before(block.floor())))
        read.push(place.number)
      }

      expect not waiting.any(entry => entry.key.is_before(slices.start(slice)))
      waiting.retain(entry => not entry.key.is_before(slices.end(slice)))
      expect waiting.sum(entry => entry.weight()) <= capacities[source] + index.heaviest_block()

      // That block is small, however large the entries are.
      expect waiting.sum(entry => entry.text.size)
        <= capacities[source] + 3 * index.block_bytes(block_bytes)
    }

    expect waiting == [] and read.sorted() == List.filled_by(index.blocks.size, number => number)
  }
}

// The indexes as the last pass gets them, with their floors raised above the stragglers.
fn spilled_indexes(
  samples: [incidents.Sample],
  capacities: [Size],
  block_bytes: Size,
) -> List<Index> {
  var sources = List<logs.Log>(), measured = List<surveys.Survey>(), indexes = List<Index>()
  for source, sample in samples {
    io.save("log{source}", sample.text)
    sources.push(logs.open("log{source}", "log", source, sample.settings))
    (survey, index) = surveys.survey(sources[source], block_bytes)
    measured.push(survey)
    indexes.push(index)
  }

  _ = stragglers.spill(sources, measured, edit indexes, capacities, budget: 1 << 20)
  indexes
}
