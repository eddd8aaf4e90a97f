// Divides a log's text into entries.
import ./entries
import ./instant { Instant }
import ./logs { Log }
import ./stamps

// An entry whose text is still in a buffer, from `start` to `end`.
pub data Span { time: Instant, line: Size, start: Size, end: Size }

pub fn Span.weight(self) -> Size { entries.weight_of(@end - @start) }

// `line` is the number of the first line whose end hasn't been seen, and `line_start` is its place.
pub type Scanner { parser: stamps.Parser, line: Size, line_start: Size = 0 }

// The buffer has to begin with an entry, whose line this is.
pub fn Scanner.new(log: Log, line: Size) -> Scanner {
  Scanner { parser: stamps.Parser.new(log.settings.layout), line }
}

// Takes in the lines that end between `from` and `to`, which is the new part of the buffer.
pub fn Scanner.scan(edit self, log: Log, text: [u8], from: Size, to: Size, edit spans: List<Span>) {
  var at = from
  while text[at..to].find('\n') is some(distance) {
    at += distance + 1
    @add_line(log, text, at, edit spans)
  }
}

// Takes in a last line that has no newline, if there is one.
pub fn Scanner.finish(edit self, log: Log, text: [u8], end: Size, edit spans: List<Span>) {
  if @line_start < end { @add_line(log, text, end, edit spans) }
}

// Follows the text after this many bytes have been dropped from the start of the buffer.
pub fn Scanner.move_back(edit self, bytes: Size) { @line_start -= bytes }

fn Scanner.add_line(edit self, log: Log, text: [u8], end: Size, edit spans: List<Span>) {
  (line, start) = (@line, @line_start)
  if @parser.parse(text[start..end]) is some(stamp) {
    spans.push(Span { time: log.corrected(stamp, line), line, start, end })
  } else if edit spans.last() is some(span) {
    span.end = end
  } else {
    // The lines above the first timestamp are an entry of their own, which borrows that time.
    time = log.first_time else panic("a log with a line has a first time")
    spans.push(Span { time, line, start, end })
  }

  (@line, @line_start) = (line + 1, end)
}
