// Why the windows give back just what they were given.
part of waiting

proof fn counts_by_strip(block: Piece, strips: [Strip], later: Size) {
  require every strip in strips { strip.slice == later }
  claim every entry: Whole {
    every slice: Size {
      copies_in_strips(block, strips, entry, slice)
        == if slice == later {
          strips.flat_map(strip => block.entries(strip.from, strip.to)).count_of(entry)
        } else {
          0
        }
    }
  }

  if strips.size > 0 { counts_by_strip(block, strips[..strips.size - 1], later) }
}

proof fn grows_last_segment(
  earlier: Buffer,
  begun: [Segment],
  buffer: Buffer,
  segments: [Segment],
) {
  require are_unpacked(entries_of(begun, earlier), begun, earlier), buffer.keeps(earlier)
  require segments.size == begun.size > 0, segments[..begun.size - 1] == begun[..begun.size - 1]
  require buffer.table.count == earlier.table.count + 1,
    buffer.entry(earlier.table.count, 0).line >= 0
  require segments.last() is some(last)
    and begun.last() is some(was)
    and (last.source, last.from, last.to) == (was.source, was.from, was.to + 1)
    and last.due is none
  claim are_unpacked(
    entries_of(begun, earlier)
      + [buffer.entry(earlier.table.count, segments[segments.size - 1].source)],
    segments,
    buffer,
  )

  spec end = begun.size - 1
  prove every segment in begun {
    segment.entries(buffer) == segment.entries(earlier)
      and buffer.has_rows(segment.from, segment.to)
  }

  flat_map_same(
    segments[..end],
    segment => segment.entries(buffer),
    begun[..end],
    segment => segment.entries(earlier),
  )
  prove segments[end].entries(buffer)
    == begun[end].entries(buffer) + [buffer.entry(earlier.table.count, segments[end].source)]
}

proof fn weighs_as_its_text(buffer: Buffer, count: Int, source: Int) {
  require 0 <= count < buffer.table.starts.size, buffer.has_rows(0, count)
  claim total_weight(buffer.entries(0, count, source))
    == buffer.table.starts[count] - buffer.table.starts[0] + count * entries.overhead_bytes

  if count > 0 { weighs_as_its_text(buffer, count - 1, source) }
}
