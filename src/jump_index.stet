// Keeps the jumps that the first pass finds in a log, for the later passes.
import ./jumps { Detector, Jump }
import ./spans { Spans }

const jump_bytes = 16
const snapshot_bytes = 900

// The detector as it was before the block that begins at `line`.
type Snapshot { line: Size, detector: Detector }

// What later passes need to find the jumps in any one block. Every entry could be a jump, so if
// a block has many, they're found again from a snapshot. It then lists only those that were still
// in doubt at the block's end.
pub type JumpIndex {
  detector: Detector,
  listed: List<Jump> = [],
  snapshots: List<Snapshot> = [],
  pub readonly count: Size = 0,
}

pub fn JumpIndex.new(threshold: Duration) -> JumpIndex {
  JumpIndex { detector: Detector.new(threshold) }
}

// Takes in the next block's entries, apart from a heading.
pub fn JumpIndex.add_block(edit self, spans: Spans, text_offset: Int) {
  line = spans.lines.first() else return
  before = Snapshot { line, detector: @detector.copy_without_found() }
  @detector.observe_all(spans, text_offset)
  if @detector.found.size * jump_bytes > snapshot_bytes {
    @snapshots.push(before)
    @list_found_above(line)
  } else {
    @list_found_above(Size.largest())
  }
}

pub fn JumpIndex.finish(edit self) {
  @detector.finish()
  @list_found_above(Size.largest())
}

fn JumpIndex.list_found_above(edit self, line: Size) {
  while @detector.found.pop_front() is some(jump) {
    @count += 1
    if jump.line < line { @listed.push(jump) }
  }
}

// About how much memory this takes.
pub fn JumpIndex.bytes(self) -> Size {
  @listed.size * jump_bytes + @snapshots.size * snapshot_bytes
}

// Returns the jumps in a block, in order. The arguments are what `add_block` was given.
pub fn JumpIndex.jumps_in(self, spans: Spans, text_offset: Int) -> List<Jump> {
  if @count == 0 or spans.count() == 0 { return [] }
  (first, last) = (spans.lines[0], spans.lines[spans.count() - 1])
  var found = List<Jump>()
  if @snapshots.get(@snapshots.partition_point(each => each.line < first)) is some(snapshot)
      and snapshot.line == first {
    var detector = copy snapshot.detector
    detector.observe_all(spans, text_offset)
    found = detector.found.into_list().into_filtered(jump => jump.line >= first)
  }

  from = @listed.partition_point(jump => jump.line < first)
  found.extend(@listed[from..@listed.partition_point(jump => jump.line <= last)])
  found
}
