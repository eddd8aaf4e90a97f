import io
import system { FakeDisk }
import ./logs { Settings }
import ./plain
import ./stamps { Layout }
import ./surveys

with Fs, Disk, FileInfo, FileControl = FakeDisk.new()

const settings = Settings { jump_threshold: 1m, layout: Layout { format: :unix } }
const shuffled = List.filled_by(1000, at => "{1_700_000_000 + at * 387 % 1000}\n").join("")

fn indexes_of(texts: [Text]) -> List<Index> {
  var indexes = List<Index>()
  for source, text in texts {
    io.save("log", text)
    indexes.push(surveys.survey(logs.open("log", "log", source, settings), 200).1)
  }

  indexes
}

test "a full window drains over many slices, whichever log has an entry from the far future" {
  future = "9000000000\n"
  texts: List<Text> = if each(true, false) { [shuffled + future] } else { [shuffled, future] }
  indexes = indexes_of(texts)
  all = plain.entries_of(shuffled, 0, settings)
  capacities: List<Size> = [all.sum(entry => entry.weight()), 0]
  slices = plan(indexes, capacities[0] / 20, capacities[..texts.size])
  for slice in 0..slices.slice_count() {
    expect all.count(entry => slices.slice_of(entry.key, slice) == slice) <= all.size / 10
  }
}

test "no block is read before the slice that has its floor, while another log's window drains" {
  ordered = List.filled_by(1000, at => "{1_700_000_000 + at}\n").join("")
  indexes = indexes_of([shuffled, ordered])
  slices = plan(indexes, 30_000, [140_000, 0])
  for slice in 0..slices.slice_count() {
    for place in slices.blocks(slice) {
      expect slices.slice_of(first_key(indexes, place), slice) == slice
    }
  }
}
