// Divides a log's text into entries.
//
// Lines are found 64 bytes at a time. One that matches the pattern of an earlier timestamp is read
// by that, and only the others go to the parser.
import hint
import masks
import cpu/simd512
import ./clocks
import ./entries
import ./instant { Instant }
import ./logs { Log }
import ./patterns { Pattern, reach }
import ./stamps

// A buffer should have this many spare bytes after its text, or its last lines take the slow path.
pub const padding = 256

// Text is scanned in stretches that stay in the fastest cache.
const stretch_bytes = 8192

// An entry whose text is still in a buffer, from `start` to `end`.
pub data Span { time: Instant, line: Size, start: Size, end: Size }

pub fn Span.weight(self) -> Size { entries.weight_of(@end - @start) }

// `line` is the number of the first line whose end hasn't been seen, and `line_start` is its place.
// The pattern includes the log's corrections, so it only holds as far as `last_line_alike`.
pub type Scanner {
  parser: stamps.Parser,
  line: Size,
  line_start: Size = 0,
  pattern: Pattern? = none,
  last_line_alike: Int = 0,
}

// The buffer has to begin with an entry, whose line this is.
pub fn Scanner.new(log: Log, line: Size) -> Scanner {
  Scanner { parser: stamps.Parser.new(log.settings.layout), line }
}

// Takes in the lines that end between `from` and `to`, which is the new part of the buffer.
pub fn Scanner.scan(edit self, log: Log, text: [u8], from: Size, to: Size, edit spans: List<Span>) {
  var ends = [u16(0); stretch_bytes + 2]
  for base in from..to by stretch_bytes {
    count = find_line_ends(text[base..min(base + stretch_bytes, to)], edit ends)
    var done = 0
    while done < count {
      if @pattern is some(pattern) and @line <= @last_line_alike {
        alike = ends[done..done + min(count - done, @last_line_alike - @line + 1)]
        marker = log.settings.layout.marker.bytes
        lines = Lines { first: @line, start: @line_start, base, ends: alike }
        taken = if marker.is_empty() {
          match_at_start(pattern, text, lines, edit spans)
        } else {
          match_at_marker(pattern, marker, text, lines, edit spans)
        }

        if taken > 0 {
          (@line, @line_start) = (@line + taken, base + alike[taken - 1])
        }

        done += taken
      }

      if done < count {
        @add_line(log, text, base + ends[done], edit spans)
        done += 1
      }
    }
  }
}

// Takes in a last line that has no newline, if there is one.
pub fn Scanner.finish(edit self, log: Log, text: [u8], end: Size, edit spans: List<Span>) {
  if @line_start < end { @add_line(log, text, end, edit spans) }
}

// Follows the text after this many bytes have been dropped from the start of the buffer.
pub fn Scanner.move_back(edit self, bytes: Size) { @line_start -= bytes }

fn Scanner.add_line(edit self, log: Log, text: [u8], end: Size, edit spans: List<Span>) {
  (line, start) = (@line, @line_start)
  if @parser.parse(text[start..end]) is some(stamp) {
    time = log.corrected(stamp, line)
    spans.push(Span { time, line, start, end })
    @learn(log, text[start..end], time)
  } else if edit spans.last() is some(span) {
    span.end = end
  } else {
    // The lines above the first timestamp are an entry of their own, which borrows that time.
    time = log.first_time else panic("a log with a line has a first time")
    spans.push(Span { time, line, start, end })
  }

  (@line, @line_start) = (line + 1, end)
}

fn Scanner.learn(edit self, log: Log, line: [u8], time: Instant) {
  layout = log.settings.layout
  marker_at = line.find_bytes(layout.marker) else panic("a timestamp follows its marker")
  @pattern = patterns.learn(line[marker_at..], layout, time)
  @last_line_alike = clocks.last_line_alike(@line, log.settings.corrections)
}

// Lists the place after each newline, and returns how many there are.
simd fn find_line_ends(text: [u8], edit ends: [u16; stretch_bytes + 2]) -> Size {
  require text.size <= stretch_bytes

  simd512.enable()
  var at: Size = 0, count: Size = 0
  while at + 64 <= text.size {
    invariant count <= at

    // Writing two ends whether or not they're there saves a branch that can't be predicted.
    var found = masks.bitmask_x64(k => text[at + k] == '\n')
    here = found.count_ones()
    ends[count] = u16(at + found.trailing_zeros() + 1)
    found = masks.clear_first_set_bit(found)
    ends[count + 1] = u16(at + found.trailing_zeros() + 1)
    if here > 2 {
      hint.cold_path()
      for more in 2..here {
        found = masks.clear_first_set_bit(found)
        ends[count + more] = u16(at + found.trailing_zeros() + 1)
      }
    }

    (at, count) = (at + 64, count + here)
  }

  for place in at..text.size {
    ends[count] = u16(place + 1)
    count += Int(text[place] == '\n')
  }

  count
}

// Lines that follow one another from `start`, with their ends counted from `base`.
type Lines { first: Size, start: Size, base: Size, ends: [u16] }

// Takes in lines until one needs the parser, and returns how many it took.
simd fn match_at_start(pattern: Pattern, text: [u8], lines: Lines, edit spans: List<Span>) -> Size {
  simd512.enable()
  var start = lines.start
  for index, offset in lines.ends {
    end = lines.base + offset
    if start + reach > text.size { return index }
    window = text[start..start + reach]
    if pattern.mismatches(window) == 0 {
      spans.push(Span { time: pattern.time(window), line: lines.first + index, start, end })
    } else if stamps.may_begin_with(window[0]) {
      return index
    } else {
      spans[spans.size - 1].end = end
    }

    start = end
  }

  lines.ends.size
}

// Does the same for a log whose timestamps follow a marker.
simd fn match_at_marker(
  pattern: Pattern,
  marker: [u8],
  text: [u8],
  lines: Lines,
  edit spans: List<Span>,
) -> Size {
  require 0 < marker.size < patterns.width

  simd512.enable()
  var start = lines.start
  for index, offset in lines.ends {
    end = lines.base + offset
    if end + 2 * reach > text.size { return index }
    at = find_marker(pattern, marker, text, start, end)
    if at < end {
      window = text[at..at + reach]
      if pattern.mismatches(window) != 0 { return index }
      spans.push(Span { time: pattern.time(window), line: lines.first + index, start, end })
    } else {
      spans[spans.size - 1].end = end
    }

    start = end
  }

  lines.ends.size
}

// Returns where the marker first is from `start` on, or any place from `end` on if that's too late.
// Two of its bytes pick the candidates, and the pattern, which begins with it, checks them.
inline fn find_marker(pattern: Pattern, marker: [u8], text: [u8], start: Size, end: Size) -> Size {
  require 0 < marker.size < patterns.width

  (near, far) = (marker.size / 4, marker.size - 1)
  marker_bits = (u64(1) << marker.size) - 1
  for from in start..end by 64 {
    row = text[from..from + 128]
    var candidates = masks.bitmask_x64(k => row[near + k] == marker[near])
      & masks.bitmask_x64(k => row[far + k] == marker[far])
    while candidates != 0 {
      at = from + candidates.trailing_zeros()
      if pattern.mismatches(text[at..at + reach]) & marker_bits == 0 { return at }
      candidates = masks.clear_first_set_bit(candidates)
    }
  }

  end
}
